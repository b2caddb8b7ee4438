// The stored data, and the rules that every change to it has to pass.
import json { Json }
import server/saved_state { Tx }
import server/store
import ./access { Role }
import ./actions { Action, Decision }
import ./zoo { Zoo }

// One request, and what was decided.
pub data Entry is Json { at: Moment, by: Text, role: Role, request: Action, decision: Decision }

pub type State {
  pub zoo: Zoo = Zoo.new(),
  // Entries are numbered from 1, in the order that they were decided. The log never stops growing,
  // so it's on disk.
  pub log: store.Table<Int, Entry, store.OnDisk> = store.Table(),
  pub last_entry: Int = 0,
}

pub State is store.Tables

pub const database = saved_state.Database<State>.new()

// Adds an entry to the log, under the number that `last_entry` then has.
pub fn State.add_entry(edit self, tx: Tx, request: Action, decision: Decision) -> Entry {
  entry = Entry { at: tx.now, by: tx.user_id, role: Role.of_rank(tx.role), request, decision }
  @last_entry += 1
  @log.insert(@last_entry, entry)
  entry
}

// Whether any row was added, edited or removed.
fn has_changed<V: Copy + Owned + Equal, By: store.Indexes<Text, V>>(
  before: store.Table<Text, V, store.InMemory, By>,
  after: store.Table<Text, V, store.InMemory, By>,
) -> Bool {
  not after.all_changes(before, (_, old_row, new_row) => old_row == new_row)
}

fn guard_log(before: State, after: State, edit tx: Tx) {
  only_grows = before.last_entry <= after.last_entry
    and after.log.all_changes(before.log, (number, old_entry, _) => {
      old_entry is none and before.last_entry < number <= after.last_entry
    })

  tx.guard_rule("the log only grows, at its end", only_grows)

  is_accepted = after.last_entry > before.last_entry
    and after.log.get(after.last_entry) is some(entry)
    and entry.decision is :granted | :recorded | :alarm(_)

  zoo_has_changed = has_changed(before.zoo.areas, after.zoo.areas)
    or has_changed(before.zoo.doors, after.zoo.doors)
    or has_changed(before.zoo.animals, after.zoo.animals)

  tx.guard_rule("the zoo only changes by a logged request", is_accepted or not zoo_has_changed)
}

fn guard_roles(before: Zoo, after: Zoo, edit tx: Tx) {
  if tx.role == Role.supervisor.rank { return }
  same_areas = after.areas.all_changes(before.areas, (_, was, now) => was?.kind == now?.kind)
  same_doors = after.doors.all_changes(before.doors, (_, was, now) => {
    was?.from == now?.from and was?.to == now?.to
  })

  tx.guard_rule("only supervisors edit the layout", same_areas and same_doors)

  same_marks = after.animals.all_changes(before.animals, (_, was, now) => {
    was?.is_dangerous == now?.is_dangerous
  })

  tx.guard_rule("only supervisors say which animals are dangerous", same_marks)

  others_stay = after.areas.all_changes(before.areas, (_, was, now) => {
    old_area = was else return true
    old_area.people.all(person => person == tx.user_id or now?.people.has(person) == true)
  })

  tx.guard_rule("only supervisors check someone else out", others_stay)
}

// `Zoo.open_door` decides what may open. This ties each door's state to the change's log entry.
fn guard_doors(before: State, after: State, edit tx: Tx) {
  as_logged = after.zoo.doors.all_changes(before.zoo.doors, (name, was, now) => {
    (was_open, is_open) = (was?.is_open == true, now?.is_open == true)
    if was_open == is_open { return true }
    match after.log.get(after.last_entry)?.request {
      some(:open_door(opened)) => is_open and opened.door == name
      some(:close_door(closed)) => was_open and closed.door == name
      else => false
    }
  })

  tx.guard_rule("a door only opens or closes by a request to do so", as_logged)
}

pub State is saved_state.Stored {
  // No route should ever break one of these. A change that does gets 500, and saves nothing.
  fn rules(before: State, after: State, edit tx: Tx) {
    guard_log(before, after, edit tx)
    guard_doors(before, after, edit tx)
    guard_roles(before.zoo, after.zoo, edit tx)
  }
}
