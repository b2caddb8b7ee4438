// Facts that the proofs rest on. To know what the claims mean, read paths.stet and terms.stet.
import ./paths { Walk, is_between, is_shut, joins, leads, reaches }
import ./terms {
  adds_cut_off_starts, adds_no_danger, clears, has_left, has_same_list, is_ruled_out, is_start,
  is_unsafe, may_be_in, spreads_through,
}
import ./zoo { Door, Zoo }

// ---- Conditions that only these lemmas use ----

// No open door leads out of these areas.
spec fn is_sealed(zoo: Zoo, areas: Map<Text, Text>) -> Bool {
  every a: Text {
    every b: Text {
      if areas.has(a) and joins(zoo, a, b) { areas.has(b) }
    }
  }
}

// `door` is the only one that's open in `after` and wasn't in `before`.
spec fn opens_only(before: Zoo, after: Zoo, door: Door) -> Bool {
  every a: Text, b: Text {
    if joins(after, a, b) { joins(before, a, b) or is_between(door, a, b) }
  }
}

spec fn opens_nothing(before: Zoo, after: Zoo) -> Bool {
  every a: Text, b: Text {
    if joins(after, a, b) { joins(before, a, b) }
  }
}

// `wider` has the same open doors as `narrower`, and this one, which may be in both.
spec fn adds_door(narrower: Zoo, wider: Zoo, door: Door) -> Bool {
  opens_only(narrower, wider, door)
    and opens_nothing(wider, narrower)
    and joins(wider, door.from, door.to)
}

spec fn has_other_start(zoo: Zoo, name: Str, area: Str) -> Bool {
  any other: Text { other != area and is_start(zoo, name, other) }
}

// ---- Paths in one zoo ----

proof fn walk_reaches(zoo: Zoo, from: Str, walk: Walk, to: Str) {
  require leads(zoo, from, walk.via, to)
  claim reaches(zoo, from, to)
}

pub proof fn reaches_itself(zoo: Zoo, area: Str) { claim reaches(zoo, area, area) }

pub proof fn reaches_next(zoo: Zoo, from: Str, area: Text, next: Str) {
  require reaches(zoo, from, area), joins(zoo, area, next)
  claim reaches(zoo, from, next)
  prove every walk: Walk {
    if leads(zoo, from, walk.via, area) { reaches(zoo, from, next) }
  } by {
    prove (walk.via + [area])[..walk.via.size] == walk.via
    walk_reaches(zoo, from, Walk { via: walk.via + [area] }, next)
  }
}

proof fn walk_stays_in(zoo: Zoo, areas: Map<Text, Text>, from: Text, via: [Text], to: Text) {
  require is_sealed(zoo, areas), areas.has(from), leads(zoo, from, via, to)
  claim areas.has(to)

  if via.last() is some(last) { walk_stays_in(zoo, areas, from, via[..via.size - 1], last) }
}

pub proof fn stays_in(zoo: Zoo, areas: Map<Text, Text>) {
  require is_sealed(zoo, areas)
  claim every from: Text, to: Text {
    if areas.has(from) and reaches(zoo, from, to) { areas.has(to) }
  }

  prove every from: Text, to: Text, walk: Walk {
    if areas.has(from) and leads(zoo, from, walk.via, to) { areas.has(to) }
  } by {
    walk_stays_in(zoo, areas, from, walk.via, to)
  }
}

proof fn walk_from_next(zoo: Zoo, previous: Text, from: Text, via: [Text], to: Text) {
  require joins(zoo, previous, from), leads(zoo, from, via, to)
  claim reaches(zoo, previous, to)

  if via.last() is some(last) {
    walk_from_next(zoo, previous, from, via[..via.size - 1], last)
    reaches_next(zoo, previous, last, to)
  } else {
    reaches_itself(zoo, previous)
  }
}

proof fn walk_back(zoo: Zoo, from: Text, via: [Text], to: Text) {
  require leads(zoo, from, via, to)
  claim reaches(zoo, to, from)

  if via.last() is some(last) {
    walk_back(zoo, from, via[..via.size - 1], last)
    prove every walk: Walk {
      if leads(zoo, last, walk.via, from) { reaches(zoo, to, from) }
    } by {
      walk_from_next(zoo, to, last, walk.via, from)
    }
  }
}

pub proof fn reaches_back(zoo: Zoo, from: Text, to: Text) {
  claim if reaches(zoo, from, to) { reaches(zoo, to, from) }
  prove every walk: Walk {
    if leads(zoo, from, walk.via, to) { reaches(zoo, to, from) }
  } by {
    walk_back(zoo, from, walk.via, to)
  }
}

proof fn walk_on(zoo: Zoo, from: Text, middle: Text, via: [Text], to: Text) {
  require reaches(zoo, from, middle), leads(zoo, middle, via, to)
  claim reaches(zoo, from, to)

  if via.last() is some(last) {
    walk_on(zoo, from, middle, via[..via.size - 1], last)
    reaches_next(zoo, from, last, to)
  }
}

pub proof fn reaches_by_way_of(zoo: Zoo, from: Text, middle: Text, to: Text) {
  require reaches(zoo, from, middle), reaches(zoo, middle, to)
  claim reaches(zoo, from, to)
  prove every walk: Walk {
    if leads(zoo, middle, walk.via, to) { reaches(zoo, from, to) }
  } by {
    walk_on(zoo, from, middle, walk.via, to)
  }
}

// Areas that open doors join all lead to the same places.
pub proof fn shares_region(zoo: Zoo) {
  claim every a: Text, b: Text, area: Text {
    if reaches(zoo, a, b) { reaches(zoo, a, area) == reaches(zoo, b, area) }
  } by {
    reaches_back(zoo, a, b)
    if reaches(zoo, a, area) { reaches_by_way_of(zoo, b, a, area) }
  }
}

// An area with no open door can't be reached from any other.
pub proof fn needs_a_door(zoo: Zoo, area: Str) {
  require every other: Text { not joins(zoo, other, area) }
  claim every from: Text {
    if reaches(zoo, from, area) { from == area }
  }
}

// A shut area is on a list just if it's a start, and the rest of the list comes from other starts.
proof fn shut_area_stands_alone(zoo: Zoo, area: Text) {
  require is_shut(zoo, area)
  claim every other: Text {
    reaches(zoo, other, area) == (other == area) and reaches(zoo, area, other) == (other == area)
  } by {
    needs_a_door(zoo, area)
    reaches_back(zoo, area, other)
  }
}

// ---- Paths before and after a door opens or closes ----

proof fn walk_was_open(before: Zoo, after: Zoo, from: Text, via: [Text], to: Text) {
  require opens_nothing(before, after), leads(after, from, via, to)
  claim leads(before, from, via, to)

  if via.last() is some(last) {
    walk_was_open(before, after, from, via[..via.size - 1], last)
  }
}

// Unless a door opens, there's no new path.
pub proof fn no_new_paths(before: Zoo, after: Zoo) {
  require opens_nothing(before, after)
  claim every from: Text, to: Text {
    if reaches(after, from, to) { reaches(before, from, to) }
  }

  prove every from: Text, to: Text, walk: Walk {
    if leads(after, from, walk.via, to) { reaches(before, from, to) }
  } by {
    walk_was_open(before, after, from, walk.via, to)
  }
}

// A walk that needs the new door comes to one side of it, and goes on from the other.
proof fn walk_splits(before: Zoo, after: Zoo, door: Door, from: Text, via: [Text], to: Text) {
  require opens_only(before, after, door), leads(after, from, via, to)
  claim reaches(before, from, to)
    or (reaches(before, from, door.from) and reaches(before, door.to, to))
    or (reaches(before, from, door.to) and reaches(before, door.from, to))

  reaches_itself(before, to)
  if via.last() is some(last) {
    walk_splits(before, after, door, from, via[..via.size - 1], last)

    // A last step through an old door extends whichever of the three cases held before it.
    if joins(before, last, to) {
      if reaches(before, from, last) { reaches_next(before, from, last, to) }
      if reaches(before, door.from, last) { reaches_next(before, door.from, last, to) }
      if reaches(before, door.to, last) { reaches_next(before, door.to, last, to) }
    }
  }
}

proof fn paths_with_door(narrower: Zoo, wider: Zoo, door: Door, from: Text, to: Text) {
  require adds_door(narrower, wider, door)
  claim reaches(wider, from, to)
    == (reaches(narrower, from, to)
      or ((reaches(narrower, from, door.from) or reaches(narrower, from, door.to))
        and (reaches(narrower, door.from, to) or reaches(narrower, door.to, to))))

  prove every walk: Walk {
    if leads(wider, from, walk.via, to) {
      reaches(narrower, from, to)
        or (reaches(narrower, from, door.from) and reaches(narrower, door.to, to))
        or (reaches(narrower, from, door.to) and reaches(narrower, door.from, to))
    }
  } by {
    walk_splits(narrower, wider, door, from, walk.via, to)
  }

  no_new_paths(wider, narrower)
  if reaches(wider, from, door.to) { reaches_next(wider, from, door.to, door.from) }
  if reaches(wider, from, door.from) {
    if reaches(wider, door.from, to) { reaches_by_way_of(wider, from, door.from, to) }

    // Or the path goes through the door,
    reaches_next(wider, from, door.from, door.to)

    // and on from its other side.
    if reaches(wider, door.to, to) { reaches_by_way_of(wider, from, door.to, to) }
  }
}

// The interlock's rule is enough to prevent the harm.
pub proof fn safe_door_adds_no_danger(before: Zoo, after: Zoo, door: Door) {
  require opens_only(before, after, door), not is_unsafe(before, door)
  require identical(before.animals, after.animals), identical(before.areas, after.areas)
  require identical(before.extra_starts, after.extra_starts)
  claim adds_no_danger(before, after)
  prove every from: Text, to: Text, walk: Walk {
    if leads(after, from, walk.via, to) {
      reaches(before, from, to)
        or (reaches(before, from, door.from) and reaches(before, to, door.to))
        or (reaches(before, from, door.to) and reaches(before, to, door.from))
    }
  } by {
    walk_splits(before, after, door, from, walk.via, to)

    // The walk goes from the door to the person, and `leads_to_person` goes the other way.
    reaches_back(before, door.from, to)
    reaches_back(before, door.to, to)
  }
}

// ---- Animals' lists ----

// An animal can't walk off its list, by any chain of open doors.
pub proof fn stays_on_list(zoo: Zoo, name: Text, from: Text, to: Text) {
  claim if may_be_in(zoo, name, from) and reaches(zoo, from, to) { may_be_in(zoo, name, to) }
  prove every start: Text {
    if reaches(zoo, start, from) and reaches(zoo, from, to) { reaches(zoo, start, to) }
  } by {
    reaches_by_way_of(zoo, start, from, to)
  }
}

// A grant lengthens the lists as it should, though it changes no animal's starts.
pub proof fn opening_spreads(before: Zoo, after: Zoo, door: Door) {
  require adds_door(before, after, door)
  require identical(before.animals, after.animals),
    identical(before.extra_starts, after.extra_starts)
  claim spreads_through(before, after, door)

  reaches_itself(before, door.from)
  prove every start: Text, area: Text {
    reaches(after, start, area)
      == (reaches(before, start, area)
        or ((reaches(before, start, door.from) or reaches(before, start, door.to))
          and reaches(after, door.from, area)))
  } by {
    paths_with_door(before, after, door, start, area)
    paths_with_door(before, after, door, door.from, area)
  }
}

// Those starts make up for just the paths that shutting the door took away.
pub proof fn closing_keeps_lists(before: Zoo, shut: Zoo, after: Zoo, door: Door) {
  require adds_door(shut, before, door), adds_cut_off_starts(shut, after, door)
  require identical(before.animals, shut.animals), identical(before.extra_starts, shut.extra_starts)
  require identical(shut.doors, after.doors)
  claim every name: Text { has_same_list(before, after, name) }

  no_new_paths(shut, after)
  no_new_paths(after, shut)
  opening_spreads(shut, before, door)
  reaches_itself(shut, door.from)
  prove every name: Text, area: Text {
    may_be_in(after, name, area) == may_be_in(before, name, area)
  } by {
    paths_with_door(shut, before, door, door.from, area)
    stays_on_list(shut, name, door.from, area)
    stays_on_list(shut, name, door.to, area)
  }
}

// While the same doors are open, an animal's list only depends on its starts.
pub proof fn same_doors_keep_lists(before: Zoo, after: Zoo) {
  require opens_nothing(before, after), opens_nothing(after, before)
  claim every name: Text {
    if before.animals.row(name)?.area == after.animals.row(name)?.area
        and has_left(before, name) == has_left(after, name)
        and before.extra_starts.row(name) == after.extra_starts.row(name) {
      has_same_list(before, after, name)
    }
  }

  no_new_paths(before, after)
}

pub proof fn starts_decide_search(zoo: Zoo, area: Text) {
  require is_shut(zoo, area)
  claim every name: Text {
    is_ruled_out(zoo, name, area)
      == (is_start(zoo, name, area) and has_other_start(zoo, name, area))
  }

  claim every name: Text { may_be_in(zoo, name, area) == is_start(zoo, name, area) }

  shut_area_stands_alone(zoo, area)
}

// Dropping a shut area from an animal's starts takes just that area off its list.
pub proof fn dropping_starts_clears(before: Zoo, after: Zoo, area: Text) {
  require identical(before.doors, after.doors)
  require every name: Text, start: Text {
    is_start(after, name, start)
      == (is_start(before, name, start)
        and not (start == area and is_ruled_out(before, name, area)))
  }

  claim clears(before, after, area)

  no_new_paths(before, after)
  if is_shut(before, area) { shut_area_stands_alone(before, area) }
}
