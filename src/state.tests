// These tests break each rule in `State.rules` on purpose. The routes never do, so nothing else
// would notice if a rule were weakened or removed.
import ./actions { OfArea, OfDoor, Refused }

fn note(edit state: State, decision: Decision, action: Action = :check_in(OfArea { area: "den" })) {
  tx = saved_state.fake_tx("sue", Moment.epoch(), Role.supervisor.rank)
  _ = state.add_entry(tx, action, decision)
}

fn small_zoo() -> State {
  var state = State {}
  state.zoo.set_area("den", :den)
  state.zoo.set_area("hall", :corridor)
  state.zoo.set_door("gate", "den", "hall")
  state.zoo.add_animal("leo", "den", is_dangerous: true)
  state.zoo.set_door("hatch", "den", "hall")
  state.zoo.open_door("hatch")
  state.zoo.check_in("ann", "hall")
  note(edit state, :recorded)
  state
}

// Returns the rule that this edit of `small_zoo` breaks, if it's logged with `decision`.
fn broken_rule(role: Role, decision: Decision?, make_edit: fn(edit State)) -> Text? {
  before = small_zoo()
  var after = copy before, tx = saved_state.fake_tx("someone", Moment.epoch(), role.rank)
  make_edit(edit after)
  if decision is some(logged) { note(edit after, logged) }
  saved_state.run_rules(before, after, edit tx)
  (tx.broken_rule?.text()).map(line => copy Str(line))
}

test "the log only grows, at its end" {
  rule = "the log only grows, at its end"
  expect broken_rule(:keeper, :recorded, _ => {}) is none
  expect broken_rule(:supervisor, none, state => state.log.remove(1)) == rule
  expect broken_rule(:supervisor, none, state => state.last_entry = 0) == rule
  expect broken_rule(:supervisor, none, state => {
    _ = state.log.update(1, entry => entry.by = "bo")
  }) == rule
}

test "the zoo only changes by a logged request" {
  decision = each(
    none,
    some(Decision.repeated),
    some(Decision.refused(Refused { reason: :supervisors_only })),
  )
  expect broken_rule(:supervisor, decision, state => state.zoo.set_area("yard", :yard))
    == "the zoo only changes by a logged request"
}

test "only supervisors edit the layout" {
  rule = "only supervisors edit the layout"
  expect broken_rule(:supervisor, :recorded, state => state.zoo.set_area("yard", :yard)) is none
  expect broken_rule(:keeper, :recorded, state => state.zoo.set_area("yard", :yard)) == rule
  expect broken_rule(:keeper, :recorded, state => state.zoo.set_area("den", :yard)) == rule
  expect broken_rule(:keeper, :recorded, state => state.zoo.remove_door("gate")) == rule
}

test "only supervisors say which animals are dangerous" {
  rule = "only supervisors say which animals are dangerous"
  expect broken_rule(:keeper, :recorded, state => state.zoo.move_animal("leo", "hall")) is none
  expect broken_rule(:keeper, :recorded, state => state.zoo.mark_animal("leo", false)) == rule
  expect broken_rule(:keeper, :recorded, state => state.zoo.remove_animal("leo")) == rule
}

test "only supervisors check someone else out" {
  expect broken_rule(:supervisor, :recorded, state => state.zoo.check_out("ann", "hall")) is none
  expect broken_rule(:keeper, :recorded, state => state.zoo.check_out("ann", "hall"))
    == "only supervisors check someone else out"
}

test "a door only opens or closes by a request to do so" {
  rule = "a door only opens or closes by a request to do so"
  close_hatch_as = each("hatch", "gate")
  broken = broken_rule(:keeper, none, state => {
    state.zoo.close_door("hatch")
    note(edit state, :recorded, :close_door(OfDoor { door: close_hatch_as }))
  })

  expect if close_hatch_as == "hatch" { broken is none } else { broken == rule }
  expect broken_rule(:keeper, :recorded, state => state.zoo.close_door("hatch")) == rule
  expect broken_rule(:supervisor, :recorded, state => {
    state.zoo.mark_animal("leo", false)
    state.zoo.open_door("gate")
  }) == rule
}
