// What it means to have a path through the zoo. Only claims use this module.
import ./interlock { Hazard }
import ./zoo { Door, Grant, Zoo }

pub spec fn is_between(door: Door, a: Str, b: Str) -> Bool {
  (door.from == a and door.to == b) or (door.from == b and door.to == a)
}

// The door with this name has this grant.
pub spec fn stands(zoo: Zoo, name: Str, grant: Grant) -> Bool {
  zoo.doors.row(name) is some(door) and door.grants.has(grant)
}

// There's an open door between the two areas.
pub spec fn joins(zoo: Zoo, a: Str, b: Str) -> Bool {
  any name: Text {
    zoo.doors.row(name) is some(door) and door.is_open() and is_between(door, a, b)
  }
}

// The areas that a walk leaves, in order.
pub spec data Walk { via: List<Text> }

pub spec fn leads(zoo: Zoo, from: Str, via: [Text], to: Str) -> Bool {
  last = via.last() else return from == to
  leads(zoo, from, via[..via.size - 1], last) and joins(zoo, last, to)
}

// A chain of open doors, of any length, leads from one area to the other.
pub spec fn reaches(zoo: Zoo, from: Str, to: Str) -> Bool {
  any walk: Walk { leads(zoo, from, walk.via, to) }
}

// A closing may have shut the animal in on this side of its door.
pub spec fn is_extra_start(zoo: Zoo, name: Str, area: Str) -> Bool {
  zoo.extra_starts.row(name) is some(areas) and areas.has(area)
}

// The area where it was last recorded has come off its list since.
pub spec fn has_left(zoo: Zoo, name: Str) -> Bool {
  zoo.animals.row(name) is some(animal) and animal.has_left
}

// The animal was last recorded in this area and hasn't left, or a closing has added the area since.
pub spec fn is_start(zoo: Zoo, name: Str, area: Str) -> Bool {
  zoo.animals.row(name) is some(animal)
    and ((animal.area == area and not animal.has_left) or is_extra_start(zoo, name, area))
}

// The area is on this animal's list.
pub spec fn may_be_in(zoo: Zoo, name: Str, area: Str) -> Bool {
  any start: Text { is_start(zoo, name, start) and reaches(zoo, start, area) }
}

pub spec fn is_somewhere(zoo: Zoo, name: Str) -> Bool {
  any area: Text { may_be_in(zoo, name, area) }
}

pub spec fn has_same_list(before: Zoo, after: Zoo, name: Str) -> Bool {
  every area: Text {
    may_be_in(after, name, area) == may_be_in(before, name, area)
  }
}

// The animal is recorded in this area, and its list is just what open doors join to that.
pub spec fn is_placed_in(zoo: Zoo, name: Str, area: Str) -> Bool {
  zoo.animals.row(name)?.area == area
    and not has_left(zoo, name)
    and every other: Text { may_be_in(zoo, name, other) == reaches(zoo, area, other) }
}

// Each animal that may have been on either side of the door has gained all that open doors now join
// to it, and no list has changed in any other way.
pub spec fn spreads_through(before: Zoo, after: Zoo, door: Door) -> Bool {
  every name: Text, area: Text {
    may_be_in(after, name, area)
      == (may_be_in(before, name, area)
        or ((may_be_in(before, name, door.from) or may_be_in(before, name, door.to))
          and reaches(after, door.from, area)))
  }
}

pub spec fn is_shut(zoo: Zoo, area: Str) -> Bool {
  every other: Text { not joins(zoo, area, other) }
}

// The animal's list loses this area if it's found empty: no door of it is open, and the list has
// another.
pub spec fn is_ruled_out(zoo: Zoo, name: Str, area: Str) -> Bool {
  is_shut(zoo, area)
    and may_be_in(zoo, name, area)
    and any other: Text { other != area and may_be_in(zoo, name, other) }
}

// The animal's list has this area and no other.
pub spec fn is_only_in(zoo: Zoo, name: Str, area: Str) -> Bool {
  may_be_in(zoo, name, area)
    and not any other: Text { other != area and may_be_in(zoo, name, other) }
}

// Those lists have lost the area, and no list has changed in any other way.
pub spec fn clears(before: Zoo, after: Zoo, area: Str) -> Bool {
  every name: Text, other: Text {
    may_be_in(after, name, other)
      == (may_be_in(before, name, other)
        and not (other == area and is_ruled_out(before, name, area)))
  }
}

pub spec fn is_dangerous(zoo: Zoo, name: Str) -> Bool {
  zoo.animals.row(name) is some(animal) and animal.is_dangerous
}

pub spec fn is_missing(zoo: Zoo, name: Str) -> Bool {
  zoo.animals.row(name) is some(animal) and animal.is_missing
}

// Some dangerous animal is missing.
pub spec fn has_danger_missing(zoo: Zoo) -> Bool {
  any name: Text { is_dangerous(zoo, name) and is_missing(zoo, name) }
}

pub spec fn is_dangerous_in(zoo: Zoo, name: Str, area: Str) -> Bool {
  zoo.animals.row(name) is some(animal) and animal.is_dangerous and animal.area == area
}

pub spec fn is_surely_in(zoo: Zoo, name: Str, area: Str) -> Bool {
  is_dangerous_in(zoo, name, area) and not has_left(zoo, name)
}

pub spec fn is_occupied(zoo: Zoo, name: Str) -> Bool {
  zoo.areas.row(name) is some(area) and not area.check_ins.is_empty()
}

pub spec fn is_checked_in(zoo: Zoo, person: Str, name: Str) -> Bool {
  zoo.areas.row(name) is some(area) and area.check_ins.has(person)
}

// The number of this person's latest check-in to the area, if they're still there.
pub spec fn check_in_of(zoo: Zoo, person: Str, name: Str) -> Int? {
  area = try zoo.areas.row(name)
  area.check_ins.get(person)
}

// These are just the people who are checked in to the area.
pub spec fn are_all_in(zoo: Zoo, people: [Text], name: Str) -> Bool {
  zoo.areas.row(name) is some(area) and area.check_ins.keys() == people
}

// A dangerous animal may be in this area.
pub spec fn is_threatened(zoo: Zoo, area: Str) -> Bool {
  any name: Text { is_dangerous(zoo, name) and may_be_in(zoo, name, area) }
}

// One can get here from where it was last recorded, and that area has stayed on its list.
pub spec fn is_surely_threatened(zoo: Zoo, area: Str) -> Bool {
  any name: Text {
    zoo.animals.row(name) is some(animal)
      and animal.is_dangerous
      and not animal.has_left
      and reaches(zoo, animal.area, area)
  }
}

// Open doors join this area to an occupied one.
pub spec fn leads_to_person(zoo: Zoo, area: Str) -> Bool {
  any other: Text { is_occupied(zoo, other) and reaches(zoo, other, area) }
}

// If it were open, this door would be on a path from a dangerous animal to a person.
pub spec fn is_unsafe(zoo: Zoo, door: Door) -> Bool {
  (is_threatened(zoo, door.from) and leads_to_person(zoo, door.to))
    or (is_threatened(zoo, door.to) and leads_to_person(zoo, door.from))
}

pub spec fn is_surely_unsafe(zoo: Zoo, door: Door) -> Bool {
  (is_surely_threatened(zoo, door.from) and leads_to_person(zoo, door.to))
    or (is_surely_threatened(zoo, door.to) and leads_to_person(zoo, door.from))
}

// The harm itself: this animal is dangerous, and may be in this occupied area.
pub spec fn endangers(zoo: Zoo, name: Str, area: Str) -> Bool {
  is_dangerous(zoo, name) and is_occupied(zoo, area) and may_be_in(zoo, name, area)
}

pub spec fn is_a_threat(zoo: Zoo, name: Str) -> Bool {
  any area: Text { endangers(zoo, name, area) }
}

pub spec fn adds_no_danger(before: Zoo, after: Zoo) -> Bool {
  every name: Text, area: Text {
    if endangers(after, name, area) { endangers(before, name, area) }
  }
}

// Wherever an animal can get to a person, that animal could already get to them there.
pub spec fn puts_nobody_in_danger(before: Zoo, after: Zoo) -> Bool {
  every name: Text, who: Text, area: Text {
    if endangers(after, name, area) and is_checked_in(after, who, area) {
      endangers(before, name, area) and is_checked_in(before, who, area)
    }
  }
}

// The hazard's animal is dangerous and was last recorded where it says, and its people are all who
// are in its area.
pub spec fn has_true_names(zoo: Zoo, hazard: Hazard) -> Bool {
  is_dangerous_in(zoo, hazard.animal, hazard.animal_area)
    and is_occupied(zoo, hazard.area)
    and are_all_in(zoo, hazard.people, hazard.area)
}

// That animal has a path to this area, from where it was last recorded unless it's unconfirmed. It
// has to be unconfirmed if the animal has left there.
pub spec fn gets_to(zoo: Zoo, hazard: Hazard, area: Str) -> Bool {
  if hazard.unconfirmed {
    may_be_in(zoo, hazard.animal, area)
  } else {
    reaches(zoo, hazard.animal_area, area) and not has_left(zoo, hazard.animal)
  }
}

// That animal can get to those people now.
pub spec fn is_real(zoo: Zoo, hazard: Hazard) -> Bool {
  has_true_names(zoo, hazard) and gets_to(zoo, hazard, hazard.area)
}

// That animal can get to one side of the door, and from the other side to those people.
pub spec fn is_through(zoo: Zoo, door: Door, hazard: Hazard) -> Bool {
  has_true_names(zoo, hazard)
    and ((gets_to(zoo, hazard, door.from) and reaches(zoo, door.to, hazard.area))
      or (gets_to(zoo, hazard, door.to) and reaches(zoo, door.from, hazard.area)))
}

// The rest of this file is lemmas.

proof fn walk_reaches(zoo: Zoo, from: Str, walk: Walk, to: Str) {
  require leads(zoo, from, walk.via, to)
  claim reaches(zoo, from, to)
}

pub proof fn reaches_itself(zoo: Zoo, area: Str) { claim reaches(zoo, area, area) }

pub proof fn reaches_next(zoo: Zoo, from: Str, area: Text, next: Str) {
  require reaches(zoo, from, area), joins(zoo, area, next)
  claim reaches(zoo, from, next)
  prove every walk: Walk {
    if leads(zoo, from, walk.via, area) { reaches(zoo, from, next) }
  } by {
    prove (walk.via + [area])[..walk.via.size] == walk.via
    walk_reaches(zoo, from, Walk { via: walk.via + [area] }, next)
  }
}

// No open door leads out of these areas.
pub spec fn is_sealed(zoo: Zoo, areas: Map<Text, Text>) -> Bool {
  every a: Text {
    every b: Text {
      if areas.has(a) and joins(zoo, a, b) { areas.has(b) }
    }
  }
}

proof fn walk_stays_in(zoo: Zoo, areas: Map<Text, Text>, from: Text, via: [Text], to: Text) {
  require is_sealed(zoo, areas), areas.has(from), leads(zoo, from, via, to)
  claim areas.has(to)

  if via.last() is some(last) { walk_stays_in(zoo, areas, from, via[..via.size - 1], last) }
}

pub proof fn stays_in(zoo: Zoo, areas: Map<Text, Text>) {
  require is_sealed(zoo, areas)
  claim every from: Text, to: Text {
    if areas.has(from) and reaches(zoo, from, to) { areas.has(to) }
  }

  prove every from: Text, to: Text, walk: Walk {
    if areas.has(from) and leads(zoo, from, walk.via, to) { areas.has(to) }
  } by {
    walk_stays_in(zoo, areas, from, walk.via, to)
  }
}

proof fn walk_from_next(zoo: Zoo, previous: Text, from: Text, via: [Text], to: Text) {
  require joins(zoo, previous, from), leads(zoo, from, via, to)
  claim reaches(zoo, previous, to)

  if via.last() is some(last) {
    walk_from_next(zoo, previous, from, via[..via.size - 1], last)
    reaches_next(zoo, previous, last, to)
  } else {
    reaches_itself(zoo, previous)
  }
}

proof fn walk_back(zoo: Zoo, from: Text, via: [Text], to: Text) {
  require leads(zoo, from, via, to)
  claim reaches(zoo, to, from)

  if via.last() is some(last) {
    walk_back(zoo, from, via[..via.size - 1], last)
    prove every walk: Walk {
      if leads(zoo, last, walk.via, from) { reaches(zoo, to, from) }
    } by {
      walk_from_next(zoo, to, last, walk.via, from)
    }
  }
}

pub proof fn reaches_back(zoo: Zoo, from: Text, to: Text) {
  claim if reaches(zoo, from, to) { reaches(zoo, to, from) }
  prove every walk: Walk {
    if leads(zoo, from, walk.via, to) { reaches(zoo, to, from) }
  } by {
    walk_back(zoo, from, walk.via, to)
  }
}

proof fn walk_on(zoo: Zoo, from: Text, middle: Text, via: [Text], to: Text) {
  require reaches(zoo, from, middle), leads(zoo, middle, via, to)
  claim reaches(zoo, from, to)

  if via.last() is some(last) {
    walk_on(zoo, from, middle, via[..via.size - 1], last)
    reaches_next(zoo, from, last, to)
  }
}

pub proof fn reaches_by_way_of(zoo: Zoo, from: Text, middle: Text, to: Text) {
  require reaches(zoo, from, middle), reaches(zoo, middle, to)
  claim reaches(zoo, from, to)
  prove every walk: Walk {
    if leads(zoo, middle, walk.via, to) { reaches(zoo, from, to) }
  } by {
    walk_on(zoo, from, middle, walk.via, to)
  }
}

// `door` is the only one that's open in `after` and wasn't in `before`.
pub spec fn opens_only(before: Zoo, after: Zoo, door: Door) -> Bool {
  every a: Text, b: Text {
    if joins(after, a, b) { joins(before, a, b) or is_between(door, a, b) }
  }
}

// A walk that needs the new door comes to one side of it, and goes on from the other.
proof fn walk_splits(before: Zoo, after: Zoo, door: Door, from: Text, via: [Text], to: Text) {
  require opens_only(before, after, door), leads(after, from, via, to)
  claim reaches(before, from, to)
    or (reaches(before, from, door.from) and reaches(before, door.to, to))
    or (reaches(before, from, door.to) and reaches(before, door.from, to))

  reaches_itself(before, to)
  if via.last() is some(last) {
    walk_splits(before, after, door, from, via[..via.size - 1], last)

    // A last step through an old door extends whichever of the three cases held before it.
    if joins(before, last, to) {
      if reaches(before, from, last) { reaches_next(before, from, last, to) }
      if reaches(before, door.from, last) { reaches_next(before, door.from, last, to) }
      if reaches(before, door.to, last) { reaches_next(before, door.to, last, to) }
    }
  }
}

// The interlock's rule is enough to prevent the harm.
pub proof fn safe_door_adds_no_danger(before: Zoo, after: Zoo, door: Door) {
  require opens_only(before, after, door), not is_unsafe(before, door)
  require identical(before.animals, after.animals), identical(before.areas, after.areas)
  require identical(before.extra_starts, after.extra_starts)
  claim adds_no_danger(before, after)
  prove every from: Text, to: Text, walk: Walk {
    if leads(after, from, walk.via, to) {
      reaches(before, from, to)
        or (reaches(before, from, door.from) and reaches(before, to, door.to))
        or (reaches(before, from, door.to) and reaches(before, to, door.from))
    }
  } by {
    walk_splits(before, after, door, from, walk.via, to)

    // The walk goes from the door to the person, and `leads_to_person` goes the other way.
    reaches_back(before, door.from, to)
    reaches_back(before, door.to, to)
  }
}

pub spec fn opens_nothing(before: Zoo, after: Zoo) -> Bool {
  every a: Text, b: Text {
    if joins(after, a, b) { joins(before, a, b) }
  }
}

proof fn walk_was_open(before: Zoo, after: Zoo, from: Text, via: [Text], to: Text) {
  require opens_nothing(before, after), leads(after, from, via, to)
  claim leads(before, from, via, to)

  if via.last() is some(last) {
    walk_was_open(before, after, from, via[..via.size - 1], last)
  }
}

// Unless a door opens, there's no new path.
pub proof fn no_new_paths(before: Zoo, after: Zoo) {
  require opens_nothing(before, after)
  claim every from: Text, to: Text {
    if reaches(after, from, to) { reaches(before, from, to) }
  }

  prove every from: Text, to: Text, walk: Walk {
    if leads(after, from, walk.via, to) { reaches(before, from, to) }
  } by {
    walk_was_open(before, after, from, walk.via, to)
  }
}

// An area with no open door can't be reached from any other.
pub proof fn needs_a_door(zoo: Zoo, area: Str) {
  require every other: Text { not joins(zoo, other, area) }
  claim every from: Text {
    if reaches(zoo, from, area) { from == area }
  }
}

// A shut area is on a list just if it's a start, and the rest of the list comes from other starts.
proof fn shut_area_stands_alone(zoo: Zoo, area: Text) {
  require is_shut(zoo, area)
  claim every other: Text {
    reaches(zoo, other, area) == (other == area) and reaches(zoo, area, other) == (other == area)
  } by {
    needs_a_door(zoo, area)
    reaches_back(zoo, area, other)
  }
}

pub spec fn has_other_start(zoo: Zoo, name: Str, area: Str) -> Bool {
  any other: Text { other != area and is_start(zoo, name, other) }
}

pub proof fn starts_decide_search(zoo: Zoo, area: Text) {
  require is_shut(zoo, area)
  claim every name: Text {
    is_ruled_out(zoo, name, area)
      == (is_start(zoo, name, area) and has_other_start(zoo, name, area))
  }

  claim every name: Text { may_be_in(zoo, name, area) == is_start(zoo, name, area) }

  shut_area_stands_alone(zoo, area)
}

// Dropping a shut area from an animal's starts takes just that area off its list.
pub proof fn dropping_starts_clears(before: Zoo, after: Zoo, area: Text) {
  require identical(before.doors, after.doors)
  require every name: Text, start: Text {
    is_start(after, name, start)
      == (is_start(before, name, start)
        and not (start == area and is_ruled_out(before, name, area)))
  }

  claim clears(before, after, area)

  no_new_paths(before, after)
  if is_shut(before, area) { shut_area_stands_alone(before, area) }
}

// Areas that open doors join all lead to the same places.
pub proof fn shares_region(zoo: Zoo) {
  claim every a: Text, b: Text, area: Text {
    if reaches(zoo, a, b) { reaches(zoo, a, area) == reaches(zoo, b, area) }
  } by {
    reaches_back(zoo, a, b)
    if reaches(zoo, a, area) { reaches_by_way_of(zoo, b, a, area) }
  }
}

// An animal can't walk off its list, by any chain of open doors.
pub proof fn stays_on_list(zoo: Zoo, name: Text, from: Text, to: Text) {
  claim if may_be_in(zoo, name, from) and reaches(zoo, from, to) { may_be_in(zoo, name, to) }
  prove every start: Text {
    if reaches(zoo, start, from) and reaches(zoo, from, to) { reaches(zoo, start, to) }
  } by {
    reaches_by_way_of(zoo, start, from, to)
  }
}

// `wider` has the same open doors as `narrower`, and this one, which may be in both.
pub spec fn adds_door(narrower: Zoo, wider: Zoo, door: Door) -> Bool {
  opens_only(narrower, wider, door)
    and opens_nothing(wider, narrower)
    and joins(wider, door.from, door.to)
}

proof fn paths_with_door(narrower: Zoo, wider: Zoo, door: Door, from: Text, to: Text) {
  require adds_door(narrower, wider, door)
  claim reaches(wider, from, to)
    == (reaches(narrower, from, to)
      or ((reaches(narrower, from, door.from) or reaches(narrower, from, door.to))
        and (reaches(narrower, door.from, to) or reaches(narrower, door.to, to))))

  prove every walk: Walk {
    if leads(wider, from, walk.via, to) {
      reaches(narrower, from, to)
        or (reaches(narrower, from, door.from) and reaches(narrower, door.to, to))
        or (reaches(narrower, from, door.to) and reaches(narrower, door.from, to))
    }
  } by {
    walk_splits(narrower, wider, door, from, walk.via, to)
  }

  no_new_paths(wider, narrower)
  if reaches(wider, from, door.to) { reaches_next(wider, from, door.to, door.from) }
  if reaches(wider, from, door.from) {
    if reaches(wider, door.from, to) { reaches_by_way_of(wider, from, door.from, to) }

    // Or the path goes through the door,
    reaches_next(wider, from, door.from, door.to)

    // and on from its other side.
    if reaches(wider, door.to, to) { reaches_by_way_of(wider, from, door.to, to) }
  }
}

// A grant lengthens the lists as it should, though it changes no animal's starts.
pub proof fn opening_spreads(before: Zoo, after: Zoo, door: Door) {
  require adds_door(before, after, door)
  require identical(before.animals, after.animals),
    identical(before.extra_starts, after.extra_starts)
  claim spreads_through(before, after, door)

  reaches_itself(before, door.from)
  prove every start: Text, area: Text {
    reaches(after, start, area)
      == (reaches(before, start, area)
        or ((reaches(before, start, door.from) or reaches(before, start, door.to))
          and reaches(after, door.from, area)))
  } by {
    paths_with_door(before, after, door, start, area)
    paths_with_door(before, after, door, door.from, area)
  }
}

// This is the one side of the door that the animal can't get to, though it may be on the other.
pub spec fn is_cut_off(zoo: Zoo, door: Door, name: Str, area: Str) -> Bool {
  may_be_in(zoo, name, door.from) != may_be_in(zoo, name, door.to)
    and area == if may_be_in(zoo, name, door.from) { door.to } else { door.from }
}

pub spec fn adds_cut_off_starts(shut: Zoo, after: Zoo, door: Door) -> Bool {
  every name: Text, area: Text {
    is_start(after, name, area)
      == (is_start(shut, name, area) or is_cut_off(shut, door, name, area))
  }
}

// Those starts make up for just the paths that shutting the door took away.
pub proof fn closing_keeps_lists(before: Zoo, shut: Zoo, after: Zoo, door: Door) {
  require adds_door(shut, before, door), adds_cut_off_starts(shut, after, door)
  require identical(before.animals, shut.animals), identical(before.extra_starts, shut.extra_starts)
  require identical(shut.doors, after.doors)
  claim every name: Text { has_same_list(before, after, name) }

  no_new_paths(shut, after)
  no_new_paths(after, shut)
  opening_spreads(shut, before, door)
  reaches_itself(shut, door.from)
  prove every name: Text, area: Text {
    may_be_in(after, name, area) == may_be_in(before, name, area)
  } by {
    paths_with_door(shut, before, door, door.from, area)
    stays_on_list(shut, name, door.from, area)
    stays_on_list(shut, name, door.to, area)
  }
}

// While the same doors are open, an animal's list only depends on its starts.
pub proof fn same_doors_keep_lists(before: Zoo, after: Zoo) {
  require opens_nothing(before, after), opens_nothing(after, before)
  claim every name: Text {
    if before.animals.row(name)?.area == after.animals.row(name)?.area
        and has_left(before, name) == has_left(after, name)
        and before.extra_starts.row(name) == after.extra_starts.row(name) {
      has_same_list(before, after, name)
    }
  }

  no_new_paths(before, after)
}
