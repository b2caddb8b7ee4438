// What people can ask for, and how each request is decided.
import json { Json }
import ./access { Role }
import ./zoo { Kind, Name, Zoo }

pub type Action = set_area(SetArea)
pub Action is Json { tag = :member("action") }

pub data SetArea { area: Name, kind: Kind }

pub type Decision = recorded | refused(Refused)
pub Decision is Json { tag = :member("outcome") }

pub data Refused { reason: Reason }
pub type Reason = supervisors_only

fn Action.is_for_supervisors(self) -> Bool {
  match self {
    :set_area(_) => true
  }
}

// Decides a request, and changes the zoo to match.
pub fn decide(edit zoo: Zoo, role: Role, action: Action) -> Decision {
  if action.is_for_supervisors() and role is not :supervisor {
    return :refused(Refused { reason: :supervisors_only })
  }

  match action {
    :set_area(SetArea { area, kind }) => zoo.set_area(area, kind)
  }

  :recorded
}
