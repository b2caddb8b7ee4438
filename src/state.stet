// The stored data, and the rules that every change to it has to pass.
import server/saved_state { Tx }
import server/store
import ./access { Role }
import ./zoo { Zoo }

pub type State { pub zoo: Zoo = Zoo.new() }
pub State is store.Tables

pub const database = saved_state.Database<State>.new()

pub State is saved_state.Stored {
  fn rules(before: State, after: State, edit tx: Tx) {
    same_layout = after.zoo.areas.all_changes(before.zoo.areas, (_, _, _) => false)
    tx.guard_rule(
      "only supervisors edit the layout",
      same_layout or tx.role == Role.supervisor.rank,
    )
  }
}
