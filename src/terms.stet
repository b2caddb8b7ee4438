// What the words in the claims mean, apart from those in paths.stet. Only claims use this module.
import ./interlock { Hazard }
import ./paths { is_shut, reaches }
import ./zoo { Door, Grant, Zoo }

// ---- Grants and check-ins ----

// The door with this name has this grant.
pub spec fn stands(zoo: Zoo, name: Str, grant: Grant) -> Bool {
  zoo.doors.row(name) is some(door) and door.grants.has(grant)
}

pub spec fn is_occupied(zoo: Zoo, name: Str) -> Bool {
  zoo.areas.row(name) is some(area) and not area.check_ins.is_empty()
}

pub spec fn is_checked_in(zoo: Zoo, person: Str, name: Str) -> Bool {
  zoo.areas.row(name) is some(area) and area.check_ins.has(person)
}

// The number of this person's latest check-in to the area, if they're still there.
pub spec fn check_in_of(zoo: Zoo, person: Str, name: Str) -> Int? {
  area = try zoo.areas.row(name)
  area.check_ins.get(person)
}

// These are just the people who are checked in to the area.
pub spec fn are_all_in(zoo: Zoo, people: [Text], name: Str) -> Bool {
  zoo.areas.row(name) is some(area) and area.check_ins.keys() == people
}

// ---- Where an animal may be, which whereabouts.stet explains ----

// A closing may have shut the animal in on this side of its door.
pub spec fn is_extra_start(zoo: Zoo, name: Str, area: Str) -> Bool {
  zoo.extra_starts.row(name) is some(areas) and areas.has(area)
}

// The area where it was last recorded has come off its list since.
pub spec fn has_left(zoo: Zoo, name: Str) -> Bool {
  zoo.animals.row(name) is some(animal) and animal.has_left
}

// The animal was last recorded in this area and hasn't left, or a closing has added the area since.
pub spec fn is_start(zoo: Zoo, name: Str, area: Str) -> Bool {
  zoo.animals.row(name) is some(animal)
    and ((animal.area == area and not animal.has_left) or is_extra_start(zoo, name, area))
}

// The area is on this animal's list.
pub spec fn may_be_in(zoo: Zoo, name: Str, area: Str) -> Bool {
  any start: Text { is_start(zoo, name, start) and reaches(zoo, start, area) }
}

pub spec fn is_somewhere(zoo: Zoo, name: Str) -> Bool {
  any area: Text { may_be_in(zoo, name, area) }
}

// ---- How requests change the lists ----

pub spec fn has_same_list(before: Zoo, after: Zoo, name: Str) -> Bool {
  every area: Text {
    may_be_in(after, name, area) == may_be_in(before, name, area)
  }
}

// The animal is recorded in this area, and its list is just what open doors join to that.
pub spec fn is_placed_in(zoo: Zoo, name: Str, area: Str) -> Bool {
  zoo.animals.row(name)?.area == area
    and not has_left(zoo, name)
    and every other: Text { may_be_in(zoo, name, other) == reaches(zoo, area, other) }
}

// Each animal that may have been on either side of the door has gained all that open doors now join
// to it, and no list has changed in any other way.
pub spec fn spreads_through(before: Zoo, after: Zoo, door: Door) -> Bool {
  every name: Text, area: Text {
    may_be_in(after, name, area)
      == (may_be_in(before, name, area)
        or ((may_be_in(before, name, door.from) or may_be_in(before, name, door.to))
          and reaches(after, door.from, area)))
  }
}

// This is the one side of the door that the animal can't get to, though it may be on the other.
pub spec fn is_cut_off(zoo: Zoo, door: Door, name: Str, area: Str) -> Bool {
  may_be_in(zoo, name, door.from) != may_be_in(zoo, name, door.to)
    and area == if may_be_in(zoo, name, door.from) { door.to } else { door.from }
}

// Each animal has gained that side as a start, if it has one, and no other start has changed.
pub spec fn adds_cut_off_starts(shut: Zoo, after: Zoo, door: Door) -> Bool {
  every name: Text, area: Text {
    is_start(after, name, area)
      == (is_start(shut, name, area) or is_cut_off(shut, door, name, area))
  }
}

// The animal's list loses this area if it's found empty: no door of it is open, and the list has
// another.
pub spec fn is_ruled_out(zoo: Zoo, name: Str, area: Str) -> Bool {
  is_shut(zoo, area)
    and may_be_in(zoo, name, area)
    and any other: Text { other != area and may_be_in(zoo, name, other) }
}

// The animal's list has this area and no other.
pub spec fn is_only_in(zoo: Zoo, name: Str, area: Str) -> Bool {
  may_be_in(zoo, name, area)
    and not any other: Text { other != area and may_be_in(zoo, name, other) }
}

// Those lists have lost the area, and no list has changed in any other way.
pub spec fn clears(before: Zoo, after: Zoo, area: Str) -> Bool {
  every name: Text, other: Text {
    may_be_in(after, name, other)
      == (may_be_in(before, name, other)
        and not (other == area and is_ruled_out(before, name, area)))
  }
}

// ---- Dangerous and missing animals ----

pub spec fn is_dangerous(zoo: Zoo, name: Str) -> Bool {
  zoo.animals.row(name) is some(animal) and animal.is_dangerous
}

pub spec fn is_missing(zoo: Zoo, name: Str) -> Bool {
  zoo.animals.row(name) is some(animal) and animal.is_missing
}

// Some dangerous animal is missing.
pub spec fn has_danger_missing(zoo: Zoo) -> Bool {
  any name: Text { is_dangerous(zoo, name) and is_missing(zoo, name) }
}

pub spec fn is_dangerous_in(zoo: Zoo, name: Str, area: Str) -> Bool {
  zoo.animals.row(name) is some(animal) and animal.is_dangerous and animal.area == area
}

pub spec fn is_surely_in(zoo: Zoo, name: Str, area: Str) -> Bool {
  is_dangerous_in(zoo, name, area) and not has_left(zoo, name)
}

// ---- Danger to people ----

// A dangerous animal may be in this area.
pub spec fn is_threatened(zoo: Zoo, area: Str) -> Bool {
  any name: Text { is_dangerous(zoo, name) and may_be_in(zoo, name, area) }
}

// One can get here from where it was last recorded, and that area has stayed on its list.
pub spec fn is_surely_threatened(zoo: Zoo, area: Str) -> Bool {
  any name: Text {
    zoo.animals.row(name) is some(animal)
      and animal.is_dangerous
      and not animal.has_left
      and reaches(zoo, animal.area, area)
  }
}

// Open doors join this area to an occupied one.
pub spec fn leads_to_person(zoo: Zoo, area: Str) -> Bool {
  any other: Text { is_occupied(zoo, other) and reaches(zoo, other, area) }
}

// If it were open, this door would be on a path from a dangerous animal to a person.
pub spec fn is_unsafe(zoo: Zoo, door: Door) -> Bool {
  (is_threatened(zoo, door.from) and leads_to_person(zoo, door.to))
    or (is_threatened(zoo, door.to) and leads_to_person(zoo, door.from))
}

pub spec fn is_surely_unsafe(zoo: Zoo, door: Door) -> Bool {
  (is_surely_threatened(zoo, door.from) and leads_to_person(zoo, door.to))
    or (is_surely_threatened(zoo, door.to) and leads_to_person(zoo, door.from))
}

// The harm itself: this animal is dangerous, and may be in this occupied area.
pub spec fn endangers(zoo: Zoo, name: Str, area: Str) -> Bool {
  is_dangerous(zoo, name) and is_occupied(zoo, area) and may_be_in(zoo, name, area)
}

pub spec fn is_a_threat(zoo: Zoo, name: Str) -> Bool {
  any area: Text { endangers(zoo, name, area) }
}

pub spec fn adds_no_danger(before: Zoo, after: Zoo) -> Bool {
  every name: Text, area: Text {
    if endangers(after, name, area) { endangers(before, name, area) }
  }
}

// Wherever an animal can get to a person, that animal could already get to them there.
pub spec fn puts_nobody_in_danger(before: Zoo, after: Zoo) -> Bool {
  every name: Text, who: Text, area: Text {
    if endangers(after, name, area) and is_checked_in(after, who, area) {
      endangers(before, name, area) and is_checked_in(before, who, area)
    }
  }
}

// ---- When a hazard is true ----

// The hazard's animal is dangerous and was last recorded where it says, and its people are all who
// are in its area.
pub spec fn has_true_names(zoo: Zoo, hazard: Hazard) -> Bool {
  is_dangerous_in(zoo, hazard.animal, hazard.animal_area)
    and is_occupied(zoo, hazard.area)
    and are_all_in(zoo, hazard.people, hazard.area)
}

// That animal has a path to this area, from where it was last recorded unless it's unconfirmed. It
// has to be unconfirmed if the animal has left there.
pub spec fn gets_to(zoo: Zoo, hazard: Hazard, area: Str) -> Bool {
  if hazard.unconfirmed {
    may_be_in(zoo, hazard.animal, area)
  } else {
    reaches(zoo, hazard.animal_area, area) and not has_left(zoo, hazard.animal)
  }
}

// That animal can get to those people now.
pub spec fn is_real(zoo: Zoo, hazard: Hazard) -> Bool {
  has_true_names(zoo, hazard) and gets_to(zoo, hazard, hazard.area)
}

// That animal can get to one side of the door, and from the other side to those people.
pub spec fn is_through(zoo: Zoo, door: Door, hazard: Hazard) -> Bool {
  has_true_names(zoo, hazard)
    and ((gets_to(zoo, hazard, door.from) and reaches(zoo, door.to, hazard.area))
      or (gets_to(zoo, hazard, door.to) and reaches(zoo, door.from, hazard.area)))
}
