// What people can ask for, and how each request is decided.
import json { Json }
import ./access { Role }
import ./zoo { Kind, Name, Reason, Zoo }

pub type Action = set_area(SetArea) | remove_area(OfArea) | set_door(SetDoor) | remove_door(OfDoor)

pub Action is Json { tag = :member("action") }

pub data SetArea { area: Name, kind: Kind }
pub data OfArea { area: Name }
pub data SetDoor { door: Name, from: Name, to: Name }
pub data OfDoor { door: Name }

pub type Decision = recorded | refused(Refused)
pub Decision is Json { tag = :member("outcome") }

pub data Refused { reason: Reason }

fn Action.is_for_supervisors(self) -> Bool {
  match self {
    :set_area(_) | :remove_area(_) | :set_door(_) | :remove_door(_) => true
  }
}

// Decides a request, and changes the zoo to match.
pub fn decide(edit zoo: Zoo, role: Role, action: Action) -> Decision {
  if action.is_for_supervisors() and role is not :supervisor {
    return :refused(Refused { reason: :supervisors_only })
  }

  carry_out(edit zoo, action) catch reason { :refused(Refused { reason }) }
}

fn carry_out(edit zoo: Zoo, action: Action) -> Decision {
  match action {
    :set_area(SetArea { area, kind }) => zoo.set_area(area, kind)
    :remove_area(OfArea { area }) => zoo.remove_area(area)
    :set_door(SetDoor { door, from, to }) => zoo.set_door(door, from, to)
    :remove_door(OfDoor { door }) => zoo.remove_door(door)
  }

  :recorded
}
