// What people can ask for, and how each request is decided.
import json { Json }
import ./access { Role }
import ./interlock { Hazard }
import ./lemmas
import ./paths
import ./terms {
  adds_no_danger, check_in_of, is_a_threat, is_checked_in, is_dangerous, is_missing, is_real,
  is_threatened, is_through, is_unsafe, may_be_in, stands,
}
import ./zoo { Animal, Door, Grant, Kind, Name, Reason, Zoo }

pub type Action =
  | set_area(SetArea)
  | remove_area(OfArea)
  | set_door(SetDoor)
  | remove_door(OfDoor)
  | open_door(OfDoor)
  | close_door(CloseDoor)
  | add_animal(AddAnimal)
  | remove_animal(OfAnimal)
  | mark_animal(MarkAnimal)
  | move_animal(MoveAnimal)
  | sight_animals(SightAnimals)
  | report_empty(OfArea)
  | check_in(OfArea)
  | check_out(CheckOut)
  | check_out_other(OfPerson)
  | unreadable(Unreadable)

pub Action is Json { tag = :member("action") }

pub data SetArea { area: Name, kind: Kind }
pub data OfArea { area: Name }
pub data SetDoor { door: Name, from: Name, to: Name }
pub data OfDoor { door: Name }
pub data AddAnimal { animal: Name, area: Name, dangerous: Bool }
pub data OfAnimal { animal: Name }
pub data MarkAnimal { animal: Name, dangerous: Bool }
pub data MoveAnimal { animal: Name, to: Name }
pub data SightAnimals { area: Name, animals: List<Name> }
pub data OfPerson { area: Name, person: Text }
pub data Unreadable { method: Text, path: Text }

// `grant` is only none in old entries, from before a closing had to name one.
pub data CloseDoor { door: Name, grant: Int? = none }

// `check_in` is only none in old entries, from before a check-out had to name one.
pub data CheckOut { area: Name, check_in: Int? = none }

// An `alarm` is a report that was recorded, and that reveals danger. A request is `repeated`
// if it was sent again under the same idempotency key, and so just got its first answer.
pub type Decision = granted | recorded | alarm(Alarm) | refused(Refused) | repeated
pub Decision is Json { tag = :member("outcome") }

// It has either a hazard, or the name of a dangerous animal that's missing.
pub data Alarm { hazard: Hazard? = none, missing: Text? = none }

pub data Refused { reason: Reason, hazard: Hazard? = none }

fn Action.is_for_supervisors(self) -> Bool {
  match self {
    :set_area(_) | :remove_area(_) | :set_door(_) | :remove_door(_) => true
    :add_animal(_) | :remove_animal(_) | :mark_animal(_) | :check_out_other(_) => true
    :open_door(_) | :close_door(_) | :move_animal(_) | :sight_animals(_) => false
    :report_empty(_) | :check_in(_) | :check_out(_) | :unreadable(_) => false
  }
}

// Where the request says that this animal is now, if it says.
spec fn Action.area_of(self, name: Str) -> Text? {
  match self {
    :add_animal(added) if added.animal == name => added.area
    :move_animal(moved) if moved.animal == name => moved.to
    :sight_animals(seen) if seen.animals.any(it => it == name) => seen.area
    else => none
  }
}

// Decides a request, and changes the zoo to match. `number` is the one that its entry will have.
pub fn decide(edit zoo: Zoo, number: Int, person: Str, role: Role, action: Action) -> Decision {
  // ---- Every request ----

  // The harm itself: whatever is asked, nobody is put in danger without an alarm.
  claim result is :alarm(Alarm { hazard: some(_), .. }) or terms.puts_nobody_in_danger(old zoo, zoo)

  // A refusal changes nothing.
  claim if result is :refused(_) { identical(zoo, old zoo) }

  // A keeper may do just these seven things, and a supervisor is never turned away for their role.
  claim if action is not :unreadable(_) {
    (result is :refused(Refused { reason: :supervisors_only, .. }))
      == (role is :keeper
        and action is not :open_door(_)
          | :close_door(_)
          | :move_animal(_)
          | :sight_animals(_)
          | :report_empty(_)
          | :check_in(_)
          | :check_out(_))
  }

  // ---- Openings ----

  // An opening is granted exactly when it's safe, unless it's a keeper's while a dangerous animal
  // is missing.
  claim (result is :granted)
    == (action is :open_door(asked)
      and (old zoo).doors.row(asked.door) is some(door)
      and not is_unsafe(old zoo, door)
      and (role is :supervisor or not terms.has_danger_missing(old zoo)))

  // An opening is either refused or granted, and a granted door counts as open.
  claim if action is :open_door(asked) {
    if result is :granted {
      zoo.doors.row(asked.door)?.is_open() == true
    } else {
      result is :refused(_)
    }
  }

  // A door that's unsafe is refused with a hazard, which opening it would make true. A safe one is
  // only refused because an animal is missing.
  claim if action is :open_door(asked)
      and (old zoo).doors.row(asked.door) is some(door)
      and result is :refused(refused) {
    if is_unsafe(old zoo, door) {
      refused.reason is :unsafe and refused.hazard is some(hazard) and is_through(zoo, door, hazard)
    } else {
      refused.reason is :animal_missing and refused.hazard is none
    }
  }

  // A grant moves nobody, and gives no animal a path to a person.
  claim if result is :granted {
    identical(zoo.animals, (old zoo).animals)
      and identical(zoo.extra_starts, (old zoo).extra_starts)
      and identical(zoo.areas, (old zoo).areas)
      and adds_no_danger(old zoo, zoo)
  }

  // ---- Grants and closings ----

  // A door only opens by a grant.
  claim every name: Text {
    if zoo.doors.row(name)?.is_open() == true and (old zoo).doors.row(name)?.is_open() != true {
      result is :granted and action is :open_door(asked) and asked.door == name
    }
  }

  // A grant only appears for the person who asked for that door, and was granted it.
  claim every name: Text, grant: Grant {
    if stands(zoo, name, grant) and not stands(old zoo, name, grant) {
      result is :granted
        and action is :open_door(asked)
        and asked.door == name
        and grant.by == person
    }
  }

  // A new grant has its entry's number, and is the only one that its holder has of that door.
  claim if action is :open_door(asked) and result is :granted {
    every grant: Grant {
      if grant.by == person { stands(zoo, asked.door, grant) == (grant.number == number) }
    }
  }

  // The harm to whoever has a door open: their grant stands until a closing of that door names it,
  // or they're granted that door again.
  claim every name: Text, grant: Grant {
    if stands(old zoo, name, grant) and not stands(zoo, name, grant) {
      match action {
        :close_door(closed) => closed.door == name and closed.grant == grant.number
        :open_door(asked) => asked.door == name and result is :granted and grant.by == person
        else => false
      }
    }
  }

  // An open door stays open, between the same areas, until it's reported closed.
  claim every name: Text {
    if (old zoo).doors.row(name) is some(door) and door.is_open() {
      zoo.doors.row(name) is some(now)
        and (now.from, now.to) == (door.from, door.to)
        and (now.is_open() or (action is :close_door(closed) and closed.door == name))
    }
  }

  // A closing is recorded exactly when it names a standing grant of that door, which then ends.
  claim if action is :close_door(closed) and closed.grant is some(named) {
    if (old zoo).doors.row(closed.door) is some(was) {
      if was.grants.any(grant => grant.number == named) {
        result is :recorded
          and zoo.doors.row(closed.door) is some(now)
          and now.grants.all(grant => grant.number != named)
      } else {
        result is :refused(Refused { reason: :no_such_grant, .. })
      }
    } else {
      result is :refused(Refused { reason: :no_such_door, .. })
    }
  }

  // ---- The layout ----

  // A door, open or closed, joins the areas that a supervisor last gave it.
  claim every name: Text {
    if zoo.doors.row(name)?.from != (old zoo).doors.row(name)?.from
        or zoo.doors.row(name)?.to != (old zoo).doors.row(name)?.to {
      role is :supervisor
        and ((action is :set_door(given) and given.door == name)
          or (action is :remove_door(removed) and removed.door == name))
    }
  }

  claim if action is :set_door(given) and result is not :refused(_) {
    zoo.doors.row(given.door) == Door { from: given.from, to: given.to, grants: Frozen.of([]) }
  }

  // An area can't be removed while it's an animal's own, or is on its list.
  claim every name: Text {
    if action is :remove_area(place)
        and (may_be_in(old zoo, name, place.area)
          or (old zoo).animals.row(name)?.area == place.area) {
      result is :refused(_)
    }
  }

  // ---- Check-ins and check-outs ----

  // Danger never keeps a check-in from being recorded, and always makes it an alarm.
  claim if action is :check_in(place) and (old zoo).areas.has(place.area) {
    check_in_of(zoo, person, place.area) == number
      and (result is :alarm(_)) == is_threatened(zoo, place.area)
  }

  // Nobody is checked in by anyone else.
  claim every who: Text, area: Text {
    if is_checked_in(zoo, who, area) and not is_checked_in(old zoo, who, area) {
      action is :check_in(place) and place.area == area and who == person
    }
  }

  // The harm to whoever is in an area: their check-in stands until their own check-out names it, a
  // supervisor checks them out, or they check in there again.
  claim every who: Text, area: Text {
    if check_in_of(old zoo, who, area) is some(latest) and check_in_of(zoo, who, area) != latest {
      match action {
        :check_out(left) => left.area == area and who == person and left.check_in == latest
        :check_out_other(other) =>
          other.area == area and other.person == who and role is :supervisor
        :check_in(place) => place.area == area and who == person
        else => false
      }
    }
  }

  // A check-out is recorded exactly when it names its sender's latest check-in there.
  claim if action is :check_out(left) and left.check_in is some(named) {
    if not (old zoo).areas.has(left.area) {
      result is :refused(Refused { reason: :no_such_area, .. })
    } else if not is_checked_in(old zoo, person, left.area) {
      result is :refused(Refused { reason: :not_checked_in, .. })
    } else if check_in_of(old zoo, person, left.area) != named {
      result is :refused(Refused { reason: :no_such_check_in, .. })
    } else {
      result is :recorded and not is_checked_in(zoo, person, left.area)
    }
  }

  // ---- Adding, marking, moving and sighting animals ----
  // Danger never keeps one of these from being recorded, and always makes it an alarm.

  // A supervisor can add an animal under a free name, to any area, if there's room for it.
  claim if action is :add_animal(added) {
    (result is not :refused(_))
      == (role is :supervisor
        and (old zoo).areas.has(added.area)
        and not (old zoo).animals.has(added.animal)
        and (old zoo).animals.size() < 10_000)
  }

  claim if action is :add_animal(added) and result is not :refused(_) {
    zoo.animals.row(added.animal) == Animal { area: added.area, is_dangerous: added.dangerous }
      and (result is :alarm(_)) == is_a_threat(zoo, added.animal)
  }

  // No animal appears unless it's added.
  claim every name: Text {
    if zoo.animals.has(name) and not (old zoo).animals.has(name) {
      action is :add_animal(added) and added.animal == name
    }
  }

  // A supervisor can mark any animal. If it's then both a threat and missing, the alarm has the
  // hazard.
  claim if action is :mark_animal(marked)
      and role is :supervisor
      and (old zoo).animals.row(marked.animal) is some(animal) {
    zoo.animals.row(marked.animal) == Animal { ..animal, is_dangerous: marked.dangerous }
      and if is_a_threat(zoo, marked.animal) {
        result is :alarm(Alarm { hazard: some(_), .. })
      } else if marked.dangerous and animal.is_missing {
        result is :alarm(Alarm { missing: some(name), .. }) and name == marked.animal
      } else {
        result is :recorded
      }
  }

  // Any animal can be moved to any area, and keeps its mark.
  claim if action is :move_animal(moved)
      and (old zoo).animals.row(moved.animal) is some(animal)
      and (old zoo).areas.has(moved.to) {
    zoo.animals.row(moved.animal) == Animal { area: moved.to, is_dangerous: animal.is_dangerous }
      and (result is :alarm(_)) == is_a_threat(zoo, moved.animal)
  }

  // A sighting is only refused for naming something that doesn't exist.
  claim if action is :sight_animals(seen) {
    if not (old zoo).areas.has(seen.area) {
      result is :refused(Refused { reason: :no_such_area, .. })
    } else if not seen.animals.all(name => (old zoo).animals.has(name)) {
      result is :refused(Refused { reason: :no_such_animal, .. })
    } else if any name in seen.animals { is_a_threat(zoo, name) } {
      result is :alarm(_)
    } else {
      result is :recorded
    }
  }

  // No animal is forgotten. It keeps its area until it's moved or seen, and its mark until a
  // supervisor changes that, unless a supervisor removes it.
  claim every name: Text {
    if (old zoo).animals.row(name) is some(was) {
      if zoo.animals.row(name) is some(now) {
        (now.area == was.area or action.area_of(name) == now.area)
          and (now.is_dangerous == was.is_dangerous
            or (action is :mark_animal(marked) and marked.animal == name and role is :supervisor))
      } else {
        action is :remove_animal(removed) and removed.animal == name and role is :supervisor
      }
    }
  }

  // ---- Animals' lists ----

  // Adding, moving or sighting an animal sets its list.
  claim every name: Text {
    if action.area_of(name) is some(area) and result is not :refused(_) {
      terms.is_placed_in(zoo, name, area)
    }
  }

  // A grant lengthens the list of each animal that may be at its door.
  claim if action is :open_door(asked)
      and (old zoo).doors.row(asked.door) is some(door)
      and result is :granted {
    terms.spreads_through(old zoo, zoo, door)
  }

  // No other request changes the list of an animal that stays in the zoo, except a report that an
  // area is empty.
  claim every name: Text {
    if result is not :granted
        and action is not :report_empty(_)
        and action.area_of(name) is none
        and zoo.animals.has(name) {
      terms.has_same_list(old zoo, zoo, name)
    }
  }

  // The harm of losing an animal: if it's really in an area on its list, and the request doesn't
  // say that it's somewhere else or that the area is empty, that area is still on its list.
  // `lemmas.stays_on_list` covers its wandering between requests.
  claim every name: Text, really: Text {
    if may_be_in(old zoo, name, really)
        and (action.area_of(name) else really) == really
        and not (action is :report_empty(searched) and searched.area == really) {
      may_be_in(zoo, name, really) or not zoo.animals.has(name)
    }
  }

  // Even if a report is false, no animal comes to be nowhere, which would make every door look
  // safe.
  claim every name: Text {
    if zoo.animals.has(name)
        and (terms.is_somewhere(old zoo, name) or not (old zoo).animals.has(name)) {
      terms.is_somewhere(zoo, name)
    }
  }

  // ---- Empty areas ----

  // A report that an area is empty is refused exactly when the area is unknown or has an open door.
  // Otherwise it takes the area off each list that has another.
  claim if action is :report_empty(searched) {
    if not (old zoo).areas.has(searched.area) {
      result is :refused(Refused { reason: :no_such_area, .. })
    } else if not paths.is_shut(old zoo, searched.area) {
      result is :refused(Refused { reason: :door_is_open, .. })
    } else {
      result is :recorded | :alarm(_) and terms.clears(old zoo, zoo, searched.area)
    }
  }

  // The harm of a search that misleads: if it's just recorded, no dangerous animal may be there.
  claim if action is :report_empty(searched) and result is :recorded {
    not is_threatened(zoo, searched.area)
  }

  // An animal has left just from when its own area comes off its list, until it's next placed.
  claim every name: Text {
    if (old zoo).animals.row(name) is some(was) and zoo.animals.row(name) is some(now) {
      now.has_left
        == ((action.area_of(name) is none or result is :refused(_))
          and (was.has_left
            or (action is :report_empty(searched)
              and result is not :refused(_)
              and searched.area == was.area
              and terms.is_ruled_out(old zoo, name, was.area))))
    }
  }

  // ---- Missing animals ----

  // An animal is missing just from when the only area on its list is reported empty, until it's
  // next placed.
  claim every name: Text {
    if zoo.animals.has(name) {
      is_missing(zoo, name)
        == if result is :refused(_) {
          is_missing(old zoo, name)
        } else if action is :report_empty(searched) {
          is_missing(old zoo, name) or terms.is_only_in(old zoo, name, searched.area)
        } else {
          is_missing(old zoo, name) and action.area_of(name) is none
        }
    }
  }

  // A report that an area is empty is an alarm exactly when it finds a dangerous animal nowhere,
  // and names one of those.
  claim if action is :report_empty(searched) and result is not :refused(_) {
    if result is :alarm(alarm) {
      alarm.missing is some(name) and terms.is_only_in(old zoo, name, searched.area)
    } else {
      every name: Text {
        not (is_dangerous(old zoo, name) and terms.is_only_in(old zoo, name, searched.area))
      }
    }
  }

  // The harm of a lion on the loose: no request leaves a dangerous animal newly missing without an
  // alarm.
  claim every name: Text {
    if is_dangerous(zoo, name) and is_missing(zoo, name) {
      result is :alarm(_) or (is_dangerous(old zoo, name) and is_missing(old zoo, name))
    }
  }

  // While a dangerous animal is missing, no request of a keeper's makes a grant appear.
  claim every name: Text, grant: Grant {
    if role is :keeper and terms.has_danger_missing(old zoo) and stands(zoo, name, grant) {
      stands(old zoo, name, grant)
    }
  }

  // ---- What alarms and hazards say ----

  // An alarm has a hazard, or else names a dangerous animal that's missing. Only an empty area or a
  // mark gives the second kind.
  claim if result is :alarm(alarm) {
    if alarm.missing is some(name) {
      alarm.hazard is none
        and is_dangerous(zoo, name)
        and is_missing(zoo, name)
        and action is :report_empty(_) | :mark_animal(_)
    } else {
      alarm.hazard is not none
    }
  }

  // An alarm's hazard is true, and is about the person or the animal's area in the report.
  claim if result is :alarm(Alarm { hazard: some(hazard), .. }) {
    is_real(zoo, hazard) and match action {
      :check_in(place) => hazard.area == place.area and hazard.people.has(person)
      :add_animal(added) => hazard.animal_area == added.area
      :mark_animal(marked) => zoo.animals.row(marked.animal)?.area == hazard.animal_area
      :move_animal(moved) => hazard.animal_area == moved.to
      :sight_animals(seen) => hazard.animal_area == seen.area
      else => false
    }
  }

  // A hazard, in a refusal or an alarm, is unconfirmed exactly when there would be none if each
  // animal were where it was last recorded, not counting those that have left there.
  claim if action is :open_door(asked)
      and (old zoo).doors.row(asked.door) is some(door)
      and result is :refused(Refused { hazard: some(hazard), .. }) {
    hazard.unconfirmed == not terms.is_surely_unsafe(zoo, door)
  }

  claim if result is :alarm(Alarm { hazard: some(hazard), .. }) {
    hazard.unconfirmed
      == if action is :check_in(place) {
        not terms.is_surely_threatened(zoo, place.area)
      } else {
        (action is :mark_animal(marked) and terms.has_left(zoo, marked.animal))
          or not terms.leads_to_person(zoo, hazard.animal_area)
      }
  }

  // ---- The decision ----

  if action.is_for_supervisors() and role is not :supervisor {
    return :refused(Refused { reason: :supervisors_only })
  }

  decision = carry_out(edit zoo, number, person, role, action) catch failure {
    return :refused(match failure {
      Reason(reason) => Refused { reason }
      Hazard(hazard) => Refused { reason: :unsafe, hazard }
    })
  }

  // `Zoo.open_door` and `Zoo.close_door` claim what they do to the lists. Any other request leaves
  // the same doors open, so the claims about lists only need to follow each animal's starts.
  if action is not :open_door(_) | :close_door(_) {
    proof lemmas.same_doors_keep_lists(old zoo, zoo)
  }

  // An area leads to itself, so an animal's starts are on its list, and it's never nowhere.
  prove every area: Text { paths.reaches(zoo, area, area) }
  decision
}

fn carry_out(edit zoo: Zoo, number: Int, person: Str, role: Role, action: Action) -> Decision {
  match action {
    :set_area(SetArea { area, kind }) => zoo.set_area(area, kind)
    :remove_area(OfArea { area }) => zoo.remove_area(area)
    :set_door(SetDoor { door, from, to }) => zoo.set_door(door, from, to)
    :remove_door(OfDoor { door }) => zoo.remove_door(door)
    :open_door(OfDoor { door }) => {
      zoo.open_door(door, number, person, role)
      return :granted
    }
    :close_door(CloseDoor { door, grant }) => zoo.close_door(door, grant else fail Reason.malformed)
    :add_animal(AddAnimal { animal, area, dangerous }) => zoo.add_animal(animal, area, dangerous)
    :remove_animal(OfAnimal { animal }) => zoo.remove_animal(animal)
    :mark_animal(MarkAnimal { animal, dangerous }) => zoo.mark_animal(animal, dangerous)
    :move_animal(MoveAnimal { animal, to }) => zoo.move_animal(animal, to)
    :sight_animals(SightAnimals { area, animals }) => zoo.sight_animals(area, animals)
    :report_empty(OfArea { area }) => {
      found_nowhere = zoo.report_empty(area)
      return alarm_if_missing(zoo, found_nowhere)
    }
    :check_in(OfArea { area }) => zoo.check_in(person, area, number)
    :check_out(CheckOut { area, check_in }) =>
      zoo.check_out(person, area, check_in else fail Reason.malformed)
    :check_out_other(other) => zoo.remove_person(other.person, other.area)
    :unreadable(_) => fail Reason.malformed
  }

  if hazard_revealed(zoo, action) is some(hazard) { return :alarm(Alarm { hazard }) }
  if action is :mark_animal(marked) { return alarm_if_missing(zoo, [marked.animal]) }
  :recorded
}

// The hazard that the person or the animal in a report is part of, once it has been recorded.
fn hazard_revealed(zoo: Zoo, action: Action) -> Hazard? {
  match action {
    :check_in(place) => {
      proof lemmas.reaches_itself(zoo, place.area)
      interlock.hazard_at(zoo, place.area)
    }
    :add_animal(added) => interlock.hazard_from(zoo, added.animal)
    :mark_animal(marked) => interlock.hazard_from(zoo, marked.animal)
    :move_animal(moved) => interlock.hazard_from(zoo, moved.animal)
    // They're all in one area now, so any dangerous one can get to the same people.
    :sight_animals(seen) => {
      name = try seen.animals.first_where(it => zoo.animals.get(it)?.is_dangerous == true)
      interlock.hazard_from(zoo, name)
    }
    else => none
  }
}

// A report about these animals is an alarm for the first that's dangerous and missing, if any is.
fn alarm_if_missing(zoo: Zoo, names: [Text]) -> Decision {
  missing = names.first_where(name => {
    zoo.animals.get(name) is some(animal) and animal.is_dangerous and animal.is_missing
  })

  if missing is some(name) { :alarm(Alarm { missing: name }) } else { :recorded }
}
