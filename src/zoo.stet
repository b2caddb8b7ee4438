// The zoo as it was last reported.
import json { Json }
import server/store
import ./access { Role }
import ./interlock
import ./lemmas
import ./paths
import ./terms
import ./walks
import ./whereabouts { Search }

// There's one spelling of each name, so "Den" can't be mistaken for a second "den".
pub type Name = Text where is_name(it), "must be 1 to 64 lower-case letters, digits, - or _"

fn is_name(text: Str) -> Bool {
  1 <= text.size <= 64 and text.bytes.all(byte => byte is 'a'..='z' | '0'..='9' | '-' | '_')
}

pub type Kind = den | yard | corridor
pub Kind is Json

// `check_ins` has everyone who is checked in, in the order that they came, with the number of their
// latest check-in's entry in the log.
pub data Area { kind: Kind, check_ins: Map<Text, Int> = Map() }

pub Area is store.Row {
  version = 2

  // No entry has the number 0, so a check-out that names it can't end a newer check-in.
  fn upgrade(take old: AreaV1) -> Area {
    Area { kind: old.kind, check_ins: Map.of(old.people, person => (person, 0)) }
  }
}

// An area as it was saved before check-ins had numbers.
data AreaV1 { kind: Kind, people: List<Text> = [] }
pub AreaV1 is store.Row

// `area` is where it was last recorded. It `has_left` if that area has come off its list since,
// even if a grant has put it back. It `is_missing` if the only area on its list has been reported
// empty since.
pub data Animal { area: Text, is_dangerous: Bool, has_left: Bool = false, is_missing: Bool = false }

// Permission to have a door open. `number` is its entry's, in the log.
pub data Grant { number: Int, by: Text? }
pub Grant is Json { writes_null = true }

// A door can be passed in both directions. `grants` are those that stand, oldest first. They're
// Frozen so that a search of the zoo, which copies each door that it passes, doesn't copy them.
pub data Door { from: Text, to: Text, grants: Frozen<List<Grant>> = Frozen.of([]) }

pub fn Door.is_open(self) -> Bool {
  // No grant's holder is overlooked. The claims about open doors all rest on this.
  claim every grant: Grant {
    if @grants.has(grant) { result }
  }

  not @grants.is_empty()
}

pub Door is store.Row {
  version = 2

  // An open door's grant is nobody's, so that no new one replaces it. No entry has the number 0.
  fn upgrade(take old: DoorV1) -> Door {
    grants: List<Grant> = if old.is_open { [Grant { number: 0, by: none }] } else { [] }
    Door { from: old.from, to: old.to, grants: Frozen.of(grants) }
  }
}

// A door as it was saved before its grants were kept.
data DoorV1 { from: Text, to: Text, is_open: Bool = false }
pub DoorV1 is store.Row

pub data DoorIndexes { area: store.Index<Text> }

pub DoorIndexes is store.Indexes<Text, Door> {
  fn add_keys(edit self, _name: Text, door: Door) {
    @area.add(door.from)
    @area.add(door.to)
  }
}

// Each table is keyed by name.
pub type Zoo {
  pub readonly areas: store.Table<Text, Area> = store.Table(),
  pub readonly doors: store.Table<Text, Door, store.InMemory, DoorIndexes> = store.Table(),
  pub readonly animals: store.Table<Text, Animal> = store.Table(),
  // Where closings may have shut each animal in, since it was last recorded. See whereabouts.stet.
  pub readonly extra_starts: store.Table<Text, List<Text>> = store.Table(),
}

pub Zoo is store.Tables { extra_starts as "left_in" }

pub fn Zoo.new() -> Zoo { Zoo {} }

// The most rows that each table may have.
pub const max_rows = 10_000

// Why a request was refused. The methods below fail with one before they change anything.
pub table Reason   | status: u16 {
  unsafe           | 409
  supervisors_only | 403
  no_such_area     | 404
  no_such_door     | 404
  no_such_animal   | 404
  no_such_grant    | 409
  name_taken       | 409
  not_checked_in   | 409
  malformed        | 400
  bad_key          | 409
  same_area        | 400
  area_in_use      | 409
  door_is_open     | 409
  too_many         | 409
  animal_missing   | 409
  no_such_check_in | 409
}

pub Reason is Json

// Adds an area, or changes its kind.
pub fn Zoo.set_area(edit self, name: Name, kind: Kind) {
  if @areas.update(name, area => area.kind = kind) { return }
  if @areas.size() >= max_rows { fail Reason.too_many }
  @areas.insert(name, Area { kind })
}

pub fn Zoo.remove_area(edit self, name: Str) {
  claim every animal: Text {
    if terms.may_be_in(old self, animal, name) or (old @animals).row(animal)?.area == name { fails }
  }

  area = @areas.get(name) else fail Reason.no_such_area
  is_in_use = not area.check_ins.is_empty()
    or @doors.count_by(it => it.area, name) > 0
    or @animals.all().to_list().any(((_, animal)) => animal.area == name)
    or @animals.all().keys().any(animal => whereabouts.starts(self, animal).has(name))

  if is_in_use { fail Reason.area_in_use }
  proof lemmas.needs_a_door(self, name)
  @areas.remove(name)
}

// Adds a closed door, or changes which areas a closed door joins.
pub fn Zoo.set_door(edit self, name: Name, from: Str, to: Str) {
  if from == to { fail Reason.same_area }
  if not (@areas.has(from) and @areas.has(to)) { fail Reason.no_such_area }
  match @doors.get(name) {
    some(door) => if door.is_open() { fail Reason.door_is_open }
    none => if @doors.size() >= max_rows { fail Reason.too_many }
  }

  @doors.put(name, Door { from, to })
}

pub fn Zoo.remove_door(edit self, name: Str) {
  door = @doors.get(name) else fail Reason.no_such_door
  if door.is_open() { fail Reason.door_is_open }
  @doors.remove(name)
}

// This is the only way that a door opens. It fails with the Hazard if that isn't safe. The new
// grant takes the place of any that this person had.
pub fn Zoo.open_door(edit self, name: Str, number: Int, person: Str, role: Role) {
  claim succeeds
    == ((old @doors).row(name) is some(was)
      and not terms.is_unsafe(old self, was)
      and (role is :supervisor or not terms.has_danger_missing(old self)))

  claim if succeeds { terms.adds_no_danger(old self, self) } else { identical(self, old self) }
  claim if succeeds and (old @doors).row(name) is some(was) {
    terms.spreads_through(old self, self, was)
  }

  claim if fails interlock.Hazard(hazard) {
    @doors.row(name) is some(door)
      and terms.is_through(self, door, hazard)
      and hazard.unconfirmed == not terms.is_surely_unsafe(self, door)
  }

  door = @doors.get(name) else fail Reason.no_such_door
  if interlock.hazard_of_opening(self, door) is some(hazard) { fail hazard }

  // A missing animal's list may be wrong. A supervisor still goes by it, so as to lead the search.
  if role is not :supervisor and not whereabouts.dangerous_and_missing(self).is_empty() {
    fail Reason.animal_missing
  }

  spec opened = door
  others = door.grants.filter(grant => grant.by != person)
  @doors.put(name, Door { ..door, grants: Frozen.of(others + [Grant { number, by: person }]) })
  proof lemmas.safe_door_adds_no_danger(old self, self, opened)
  proof lemmas.opening_spreads(old self, self, opened)
}

// Ends one grant. The door stays open if it has another.
pub fn Zoo.close_door(edit self, name: Str, number: Int) {
  claim every animal: Text { terms.has_same_list(old self, self, animal) }

  door = @doors.get(name) else fail Reason.no_such_door
  if not door.grants.any(grant => grant.number == number) { fail Reason.no_such_grant }
  others = door.grants.filter(grant => grant.number != number)
  @doors.put(name, Door { ..door, grants: Frozen.of(others) })
  spec shut = self
  if others.is_empty() {
    @add_extra_starts(door)
    proof lemmas.closing_keeps_lists(old self, shut, self, door)
  } else {
    proof lemmas.same_doors_keep_lists(old self, self)
  }
}

// Any animal that could get to this door before it closed may now be on either side of it.
fn Zoo.add_extra_starts(edit self, door: Door) {
  claim terms.adds_cut_off_starts(old self, self, door)
  claim identical(self, Zoo { ..old self, extra_starts: @extra_starts })

  cut_off = whereabouts.cut_off_by(self, door)
  for done, (name, side) in cut_off {
    invariant every other: Text, area: Text {
      terms.is_extra_start(self, other, area)
        == (terms.is_extra_start(old self, other, area) or cut_off[..done].has((other, area)))
    }

    @extra_starts.put(name, (@extra_starts.get(name) else []) + [side])
  }
}

pub fn Zoo.add_animal(edit self, name: Name, area: Str, is_dangerous: Bool) {
  if @animals.has(name) { fail Reason.name_taken }
  if not @areas.has(area) { fail Reason.no_such_area }
  if @animals.size() >= max_rows { fail Reason.too_many }
  @place_animal(name, area, is_dangerous)
}

// Records where an animal is now, and forgets its extra starts.
fn Zoo.place_animal(edit self, name: Str, area: Str, is_dangerous: Bool) {
  @animals.put(name, Animal { area, is_dangerous, has_left: false, is_missing: false })
  @extra_starts.remove(name)
}

pub fn Zoo.remove_animal(edit self, name: Str) {
  if not @animals.has(name) { fail Reason.no_such_animal }
  @animals.remove(name)
  @extra_starts.remove(name)
}

pub fn Zoo.mark_animal(edit self, name: Str, is_dangerous: Bool) {
  animal = @animals.get(name) else fail Reason.no_such_animal
  @animals.put(name, Animal { ..animal, is_dangerous })
}

// It needs no open door, since an animal may be crated, or may have got there by itself.
pub fn Zoo.move_animal(edit self, name: Str, to: Str) {
  animal = @animals.get(name) else fail Reason.no_such_animal
  if not @areas.has(to) { fail Reason.no_such_area }
  @place_animal(name, to, animal.is_dangerous)
}

// Seeing animals in an area is as good as moving each of them there.
pub fn Zoo.sight_animals(edit self, area: Str, names: [Name]) {
  claim if succeeds { has_placed(old self, self, area, names) } else { identical(self, old self) }

  if not @areas.has(area) { fail Reason.no_such_area }
  if not names.all(name => @animals.has(name)) { fail Reason.no_such_animal }
  for done, name in names {
    invariant has_placed(old self, self, area, names[..done])

    animal = @animals.get(name) else panic("every name was just found")
    @place_animal(name, area, animal.is_dangerous)
  }
}

// Each of these animals has this area as its only start, and no other has changed.
spec fn has_placed(before: Zoo, after: Zoo, area: Str, names: [Name]) -> Bool {
  every name: Text {
    if names.any(it => it == name) {
      after.animals.row(name) is some(now)
        and now.area == area
        and not now.has_left
        and not now.is_missing
        and before.animals.row(name)?.is_dangerous == now.is_dangerous
        and after.extra_starts.row(name) is none
    } else {
      is_unchanged(before, after, name)
    }
  }
}

// Nothing that's saved about this animal has changed.
spec fn is_unchanged(before: Zoo, after: Zoo, name: Str) -> Bool {
  after.animals.row(name) == before.animals.row(name)
    and after.extra_starts.row(name) == before.extra_starts.row(name)
}

// Takes an area that has been searched off the animals' lists. An animal that has no other area
// is missing, but keeps this one, since one that was nowhere would make every door look safe.
// Returns the animals that were found nowhere, in order of their names.
pub fn Zoo.report_empty(edit self, area: Str) -> List<Text> {
  claim succeeds == ((old @areas).has(area) and paths.is_shut(old self, area))
  claim if succeeds { terms.clears(old self, self, area) } else { identical(self, old self) }
  claim if succeeds {
    every name: Text { result.has(name) == terms.is_only_in(old self, name, area) }
  }

  claim identical(self, Zoo { ..old self, animals: @animals, extra_starts: @extra_starts })
  claim every name: Text {
    if succeeds and terms.is_only_in(old self, name, area) {
      has_gone_missing(old self, self, name)
    } else if succeeds and terms.is_ruled_out(old self, name, area) {
      has_lost_start(old self, self, name, area)
    } else {
      is_unchanged(old self, self, name)
    }
  }

  if not @areas.has(area) { fail Reason.no_such_area }

  // Any animal that may have been here may be beyond that door, and could walk straight back in.
  if not walks.neighbors(self, area).is_empty() { fail Reason.door_is_open }
  Search { ruled_out, found_nowhere } = whereabouts.search(self, area)
  for done, name in ruled_out {
    invariant every other: Text {
      if ruled_out[..done].has(other) {
        has_lost_start(old self, self, other, area)
      } else {
        is_unchanged(old self, self, other)
      }
    }

    @rule_out(name, area)
  }

  @count_as_missing(found_nowhere)
  proof lemmas.dropping_starts_clears(old self, self, area)
  found_nowhere
}

// The area is no longer one of this animal's starts, and the animal is otherwise the same.
spec fn has_lost_start(before: Zoo, after: Zoo, name: Str, area: Str) -> Bool {
  (was, now) = (before.animals.row(name), after.animals.row(name))
  (was_extra, now_extra) = (before.extra_starts.row(name), after.extra_starts.row(name))
  now
      == (if was is some(animal) and animal.area == area {
        Animal { ..animal, has_left: true }
      } else {
        was
      })
    and now_extra
      == (if was_extra is some(areas) and areas.has(area) {
        areas.filter(other => other != area)
      } else {
        was_extra
      })
}

// The area stops being one of this animal's starts.
fn Zoo.rule_out(edit self, name: Str, area: Str) {
  if @animals.get(name) is some(animal) and animal.area == area {
    @animals.put(name, Animal { ..animal, has_left: true })
  }

  if @extra_starts.get(name) is some(areas) and areas.has(area) {
    @extra_starts.put(name, areas.filter(other => other != area))
  }
}

// This animal is missing, and is otherwise the same.
spec fn has_gone_missing(before: Zoo, after: Zoo, name: Str) -> Bool {
  (was, now) = (before.animals.row(name), after.animals.row(name))
  now == (if was is some(animal) { Animal { ..animal, is_missing: true } } else { was })
    and after.extra_starts.row(name) == before.extra_starts.row(name)
}

fn Zoo.count_as_missing(edit self, names: [Text]) {
  claim identical(self, Zoo { ..old self, animals: @animals })
  claim every name: Text {
    if names.has(name) {
      has_gone_missing(old self, self, name)
    } else {
      is_unchanged(old self, self, name)
    }
  }

  for done, name in names {
    invariant every other: Text {
      if names[..done].has(other) {
        has_gone_missing(old self, self, other)
      } else {
        is_unchanged(old self, self, other)
      }
    }

    animal = @animals.get(name) else panic("the search was of this zoo")
    if not animal.is_missing { @animals.put(name, Animal { ..animal, is_missing: true }) }
  }
}

// This replaces their earlier check-in there. It doesn't check them out of anywhere else, since
// they may be on the threshold, or may turn back.
pub fn Zoo.check_in(edit self, person: Str, name: Str, number: Int) {
  var area = @areas.get(name) else fail Reason.no_such_area
  area.check_ins[person] = number
  @areas.put(name, area)
}

// It has to name their latest check-in there, since they may have come back while it was on its
// way.
pub fn Zoo.check_out(edit self, person: Str, name: Str, number: Int) {
  area = @areas.get(name) else fail Reason.no_such_area
  latest = area.check_ins.get(person) else fail Reason.not_checked_in
  if latest != number { fail Reason.no_such_check_in }
  @remove_person(person, name)
}

// Checks someone out, whichever check-in they have.
pub fn Zoo.remove_person(edit self, person: Str, name: Str) {
  var area = @areas.get(name) else fail Reason.no_such_area
  if not area.check_ins.has(person) { fail Reason.not_checked_in }
  area.check_ins.retain((other, _) => other != person)
  @areas.put(name, area)
}
