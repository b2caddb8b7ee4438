// The stored data, and the rules that every change to it has to pass.
import json { Json }
import server/saved_state { Tx }
import server/store
import ./access { Role, Supervisor }
import ./actions { Action, Decision, Refused }
import ./terms
import ./zoo { Animal, Zoo }

// One request, and what was decided.
pub data Entry is Json { at: Moment, by: Text, role: Role, request: Action, decision: Decision }

pub type State {
  pub readonly zoo: Zoo = Zoo.new(),
  // Entries are numbered from 1, in the order that they were decided. The log never stops growing,
  // so it's on disk. Other modules can only read it by `entries_after`.
  log: store.Table<Int, Entry, store.OnDisk> = store.Table(),
  pub readonly last_entry: Int = 0,
}

pub State is store.Tables

pub const database = saved_state.Database<State>.new()

// The log's entries after that number, with theirs. Only sign-in can make a Supervisor.
pub fn State.entries_after(
  self,
  _supervisor: Supervisor,
  number: Int,
  limit: Size,
) -> List<(Int, Entry)> {
  @log.all().after(number).limit(limit).to_list()
}

// Decides a request for the change's caller, and returns its entry in the log.
pub fn State.decide_and_log(edit self, tx: Tx, request: Action) -> Entry {
  // `decide` is asked once, about this request by this caller, in the zoo as it stands.
  claim actions.decide.calls.size == 1
  claim before actions.decide(zoo, number, person, role, action) {
    identical(zoo, old @zoo)
      and number == old @last_entry + 1
      and person == tx.user_id
      and role.rank == tx.role
      and action == request
  }

  // The zoo is as `decide` left it, and the log has what it decided.
  claim every actions.decide(zoo, _, _, _, _) returned decision {
    identical(@zoo, zoo) and adds_entry(old self, self, tx, request, decision)
  }

  claim @log.row(@last_entry) == result

  decision = actions.decide(edit @zoo, @last_entry + 1, tx.user_id, Role.of_rank(tx.role), request)
  @add_entry(tx, request, decision)
}

// Why a request never got as far as being decided. None of these can pass for a permission.
pub table Undecided | decision: Decision {
  malformed         | :refused(Refused { reason: :malformed })
  bad_key           | :refused(Refused { reason: :bad_key })
  over_limit        | :refused(Refused { reason: :too_many })
  repeated          | :repeated
}

pub fn State.log_only(edit self, tx: Tx, request: Action, why: Undecided) {
  claim identical(@zoo, old @zoo) and adds_entry(old self, self, tx, request, why.decision)

  _ = @add_entry(tx, request, why.decision)
}

// The log has one more entry, with this request and decision, and the change's caller and time.
spec fn adds_entry(
  before: State,
  after: State,
  tx: Tx,
  request: Action,
  decision: Decision,
) -> Bool {
  after.last_entry == before.last_entry + 1
    and after.log.differs_only_at(before.log, after.last_entry)
    and after.log.row(after.last_entry) is some(entry)
    and entry.request == request
    and entry.decision == decision
    and entry.by == tx.user_id
    and entry.role.rank == tx.role
    and entry.at == tx.now
}

// Adds an entry to the log, under the number that `last_entry` then has.
fn State.add_entry(edit self, tx: Tx, request: Action, decision: Decision) -> Entry {
  entry = Entry { at: tx.now, by: tx.user_id, role: Role.of_rank(tx.role), request, decision }
  @last_entry += 1
  @log.insert(@last_entry, entry)
  entry
}

// Whether any row was added, edited or removed.
fn has_changed<V: Copy + Owned + Equal, By: store.Indexes<Text, V>>(
  before: store.Table<Text, V, store.InMemory, By>,
  after: store.Table<Text, V, store.InMemory, By>,
) -> Bool {
  not after.all_changes(before, (_, old_row, new_row) => old_row == new_row)
}

fn log_only_grows(before: State, after: State) -> Bool {
  before.last_entry <= after.last_entry
    and after.log.all_changes(before.log, (number, old_entry, _) => {
      old_entry is none and before.last_entry < number <= after.last_entry
    })
}

fn changes_are_logged(before: State, after: State) -> Bool {
  is_accepted = after.last_entry > before.last_entry
    and after.log.get(after.last_entry) is some(entry)
    and entry.decision is :granted | :recorded | :alarm(_)

  zoo_has_changed = has_changed(before.zoo.areas, after.zoo.areas)
    or has_changed(before.zoo.doors, after.zoo.doors)
    or has_changed(before.zoo.animals, after.zoo.animals)
    or has_changed(before.zoo.extra_starts, after.zoo.extra_starts)

  is_accepted or not zoo_has_changed
}

fn has_same_layout(before: Zoo, after: Zoo) -> Bool {
  after.areas.all_changes(before.areas, (_, was, now) => was?.kind == now?.kind)
    and after.doors.all_changes(before.doors, (_, was, now) => {
      was?.from == now?.from and was?.to == now?.to
    })
}

fn has_same_marks(before: Zoo, after: Zoo) -> Bool {
  after.animals.all_changes(before.animals, (_, was, now) => was?.is_dangerous == now?.is_dangerous)
}

fn others_stay(before: Zoo, after: Zoo, caller: Str) -> Bool {
  after.areas.all_changes(before.areas, (_, was, now) => {
    old_area = was else return true
    old_area.check_ins.all(
      (person, number) => person == caller or now?.check_ins.get(person) == number
    )
  })
}

// `Zoo.open_door` decides what may open. This ties each door's state to the change's log entry.
fn doors_are_as_logged(before: State, after: State) -> Bool {
  after.zoo.doors.all_changes(before.zoo.doors, (name, was, now) => {
    (was_open, is_open) = (was?.is_open() == true, now?.is_open() == true)
    if was_open == is_open { return true }
    match after.log.get(after.last_entry)?.request {
      some(:open_door(opened)) => is_open and opened.door == name
      some(:close_door(closed)) => was_open and closed.door == name
      else => false
    }
  })
}

// A lion that's forgotten would make every later opening look safe.
fn animals_are_as_logged(before: State, after: State) -> Bool {
  after.zoo.animals.all_changes(before.zoo.animals, (name, was, now) => {
    match after.log.get(after.last_entry)?.request {
      some(:add_animal(added)) => added.animal == name and was is none
      some(:remove_animal(removed)) => removed.animal == name and now is none
      some(:mark_animal(marked)) => {
        marked.animal == name
          and was is some(animal)
          and now == Animal { ..animal, is_dangerous: marked.dangerous }
      }
      some(:move_animal(moved)) => moved.animal == name and was?.is_dangerous == now?.is_dangerous
      some(:sight_animals(seen)) => {
        seen.animals.any(it => it == name) and was?.is_dangerous == now?.is_dangerous
      }
      some(:report_empty(searched)) => {
        was is some(animal)
          and (now == Animal { ..animal, is_missing: true }
            or (animal.area == searched.area and now == Animal { ..animal, has_left: true }))
      }
      else => false
    }
  })
}

// So would forgetting one of its extra starts.
fn extra_starts_are_as_logged(before: State, after: State) -> Bool {
  request = after.log.get(after.last_entry)?.request
  after.zoo.extra_starts.all_changes(before.zoo.extra_starts, (name, was, now) => match request {
    some(:close_door(_)) => (now?.size else 0) > (was?.size else 0)
    some(:add_animal(added)) => added.animal == name
    some(:remove_animal(removed)) => removed.animal == name
    some(:move_animal(moved)) => moved.animal == name
    some(:sight_animals(seen)) => seen.animals.any(it => it == name)
    some(:report_empty(searched)) => now == was?.filter(area => area != searched.area)
    else => false
  })
}

// The change adds just one entry, which has the caller's name, and so can't hide a second request.
fn adds_own_entry(before: State, after: State, tx: Tx) -> Bool {
  after.last_entry == before.last_entry + 1
    and after.log.get(after.last_entry) is some(entry)
    and entry.by == tx.user_id
    and entry.role.rank == tx.role
}

// Each door's grants are in the order of their numbers, which are all from the past. So a number
// means one grant of a door, and a late closing can never name a newer one.
spec fn has_grants_in_order(state: State) -> Bool {
  every name: Text {
    if state.zoo.doors.row(name) is some(door) {
      door.grants.all(grant => grant.number <= state.last_entry)
        and every i in 0..door.grants.size {
          every j in 0..i { door.grants[j].number < door.grants[i].number }
        }
    }
  }
}

pub proof fn new_state_has_grants_in_order() { claim has_grants_in_order(State {}) }

spec fn logs_alarm(after: State) -> Bool {
  after.log.row(after.last_entry)?.decision is some(:alarm(alarm))
    and alarm.hazard is some(hazard)
    and terms.is_real(after.zoo, hazard)
}

pub State is saved_state.Stored {
  // Anything but a grant may use the room that the store keeps for when it's full. So grants stop
  // long before the reports that they depend on do.
  fn add_to_change(_before: State, edit after: State, edit tx: Tx) {
    if after.log.get(after.last_entry)?.decision is not some(:granted) { tx.allow_when_full() }
  }

  // It's proved that no route breaks one of these, and each is checked on every change too. A
  // change that broke one would get 500, and save nothing.
  fn rules(before: State, after: State, edit tx: Tx) {
    kept_log = tx.keeps_rule("the log only grows, at its end", log_only_grows(before, after))
    proved require kept_log

    is_own = after.last_entry == before.last_entry or adds_own_entry(before, after, tx)
    kept_entry = tx.keeps_rule("a change logs one request, as its caller's", is_own)
    proved require kept_entry

    is_logged = changes_are_logged(before, after)
    kept_zoo = tx.keeps_rule("the zoo only changes by a logged request", is_logged)
    proved require kept_zoo

    doors_match = doors_are_as_logged(before, after)
    kept_doors = tx.keeps_rule("a door only opens or closes by a request to do so", doors_match)
    proved require kept_doors

    animals_match = animals_are_as_logged(before, after)
    kept_animals = tx.keeps_rule("an animal only changes by a request about it", animals_match)
    proved require kept_animals

    starts_match = extra_starts_are_as_logged(before, after)
    kept_starts = tx.keeps_rule(
      "an animal's extra starts only change by a closing, a search or a request about it",
      starts_match,
    )
    proved require kept_starts

    is_supervisor = tx.role == Role.supervisor.rank
    layout_is_fair = is_supervisor or has_same_layout(before.zoo, after.zoo)
    kept_layout = tx.keeps_rule("only supervisors edit the layout", layout_is_fair)
    proved require kept_layout

    marks_are_fair = is_supervisor or has_same_marks(before.zoo, after.zoo)
    kept_marks = tx.keeps_rule("only supervisors say which animals are dangerous", marks_are_fair)
    proved require kept_marks

    people_are_fair = is_supervisor or others_stay(before.zoo, after.zoo, tx.user_id)
    kept_people = tx.keeps_rule("only supervisors check someone else out", people_are_fair)
    proved require kept_people

    // These would take a search of the whole zoo, so they're proved but never run.
    if not tx.skips_proof {
      proved require terms.puts_nobody_in_danger(before.zoo, after.zoo) or logs_alarm(after)
      proved require if has_grants_in_order(before) { has_grants_in_order(after) }
    }
  }
}
