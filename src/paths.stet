// What it means to have a path through the zoo. Only claims use this module.
import ./zoo { Door, Zoo }

pub spec fn is_between(door: Door, a: Str, b: Str) -> Bool {
  (door.from == a and door.to == b) or (door.from == b and door.to == a)
}

// There's an open door between the two areas.
pub spec fn joins(zoo: Zoo, a: Str, b: Str) -> Bool {
  any name: Text {
    zoo.doors.row(name) is some(door) and door.is_open() and is_between(door, a, b)
  }
}

// No door of this area is open.
pub spec fn is_shut(zoo: Zoo, area: Str) -> Bool {
  every other: Text { not joins(zoo, area, other) }
}

// The areas that a walk leaves, in order.
pub spec data Walk { via: List<Text> }

pub spec fn leads(zoo: Zoo, from: Str, via: [Text], to: Str) -> Bool {
  last = via.last() else return from == to
  leads(zoo, from, via[..via.size - 1], last) and joins(zoo, last, to)
}

// A chain of open doors, of any length, leads from one area to the other.
pub spec fn reaches(zoo: Zoo, from: Str, to: Str) -> Bool {
  any walk: Walk { leads(zoo, from, walk.via, to) }
}
