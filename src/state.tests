// These tests break each rule in `State.rules` on purpose. The routes never do, so nothing else
// would notice if a rule were weakened or removed.
import ./actions {
  AddAnimal, CloseDoor, MarkAnimal, MoveAnimal, OfAnimal, OfArea, Refused, SightAnimals,
}
import ./zoo { Name }

fn tx_of(role: Role, name: Str = "someone") -> Tx {
  saved_state.fake_tx(name, Moment.epoch(), role.rank)
}

fn some_request() -> Action { :check_in(OfArea { area: "den" }) }

fn small_zoo() -> State {
  var state = State {}
  state.zoo.set_area("den", :den)
  state.zoo.set_area("hall", :corridor)
  state.zoo.set_door("gate", "den", "hall")
  state.zoo.add_animal("leo", "den", is_dangerous: true)
  state.zoo.open_door("gate", 1, "ann", :keeper)
  state.zoo.close_door("gate", 1)
  state.zoo.set_door("hatch", "den", "hall")
  state.zoo.open_door("hatch", 1, "ann", :keeper)
  state.zoo.check_in("ann", "hall", 1)
  state.log_only(tx_of(:keeper), some_request(), :repeated)
  state
}

// Both doors are closed, and Leo may be on either side of them.
fn shut_zoo() -> State {
  var state = small_zoo()
  state.zoo.close_door("hatch", 1)
  state
}

// Returns the rule that this edit of `small_zoo` breaks, if it's logged with `decision`.
fn broken_rule(role: Role, decision: Decision?, make_edit: fn(edit State)) -> Text? {
  broken_as(role, some_request(), decision, make_edit)
}

// The same, with `request` in the log's entry.
fn broken_as(role: Role, request: Action, decision: Decision?, make_edit: fn(edit State)) -> Text? {
  broken_from(small_zoo(), role, request, decision, make_edit)
}

fn broken_from(
  before: State,
  role: Role,
  request: Action,
  decision: Decision?,
  make_edit: fn(edit State),
) -> Text? {
  var after = copy before, tx = tx_of(role)
  make_edit(edit after)
  if decision is some(logged) { _ = after.add_entry(tx, request, logged) }
  saved_state.run_rules(before, after, edit tx)
  (tx.broken_rule?.text()).map(line => copy Str(line))
}

test "the log only grows, at its end" {
  rule = "the log only grows, at its end"
  expect broken_rule(:keeper, :recorded, _ => {}) is none
  expect broken_rule(:supervisor, none, state => state.log.remove(1)) == rule
  expect broken_rule(:supervisor, none, state => state.last_entry = 0) == rule
  expect broken_rule(:supervisor, none, state => {
    _ = state.log.update(1, entry => entry.by = "bo")
  }) == rule
}

test "a change logs one request, as its caller's" {
  (role, name, count) =
    each((Role.supervisor, "someone", 1), (Role.keeper, "bo", 1), (Role.keeper, "someone", 2))
  expect broken_rule(:keeper, none, state => {
    for _ in 0..count { state.log_only(tx_of(role, name), some_request(), :repeated) }
  }) == "a change logs one request, as its caller's"
}

test "the zoo only changes by a logged request" {
  decision = each(
    none,
    some(Decision.repeated),
    some(Decision.refused(Refused { reason: :supervisors_only })),
  )
  expect broken_rule(:supervisor, decision, state => state.zoo.set_area("yard", :yard))
    == "the zoo only changes by a logged request"
}

test "only supervisors edit the layout" {
  rule = "only supervisors edit the layout"
  expect broken_rule(:supervisor, :recorded, state => state.zoo.set_area("yard", :yard)) is none
  expect broken_rule(:keeper, :recorded, state => state.zoo.set_area("yard", :yard)) == rule
  expect broken_rule(:keeper, :recorded, state => state.zoo.set_area("den", :yard)) == rule
  expect broken_rule(:keeper, :recorded, state => state.zoo.remove_door("gate")) == rule
}

test "only supervisors say which animals are dangerous" {
  rule = "only supervisors say which animals are dangerous"
  (move, mark, remove) = requests_about("leo")
  expect broken_as(:keeper, move, :recorded, state => state.zoo.move_animal("leo", "hall")) is none
  expect broken_as(:keeper, mark, :recorded, state => state.zoo.mark_animal("leo", false)) == rule
  expect broken_as(:keeper, remove, :recorded, state => state.zoo.remove_animal("leo")) == rule
}

fn requests_about(animal: Name) -> (Action, Action, Action) {
  (
    :move_animal(MoveAnimal { animal, to: "hall" }),
    :mark_animal(MarkAnimal { animal, dangerous: false }),
    :remove_animal(OfAnimal { animal }),
  )
}

fn sighting_of(animal: Name) -> Action {
  :sight_animals(SightAnimals { area: "hall", animals: [animal] })
}

test "an animal only changes by a request about it" {
  animal: Name = each("leo", "zara")
  (move, mark, remove) = requests_about(animal)
  add = Action.add_animal(AddAnimal { animal, area: "den", dangerous: true })
  request = each(move, sighting_of(animal), mark, remove, add, some_request())
  done = each("move", "mark", "remove", "add")
  broken = broken_as(:supervisor, request, :recorded, state => match done {
    "move" => state.zoo.move_animal("leo", "hall")
    "mark" => state.zoo.mark_animal("leo", false)
    "remove" => state.zoo.remove_animal("leo")
    else => state.zoo.add_animal("zara", "den", is_dangerous: true)
  })

  is_as_logged = (done, animal, request) is ("move", "leo", :move_animal(_) | :sight_animals(_))
    | ("mark", "leo", :mark_animal(_))
    | ("remove", "leo", :remove_animal(_))
    | ("add", "zara", :add_animal(_))

  expect if is_as_logged {
    broken is none
  } else {
    broken == "an animal only changes by a request about it"
  }
}

test "an animal's extra starts only change by a closing, a search or a request about it" {
  animal: Name = each("leo", "ox")
  (move, _, _) = requests_about(animal)
  request = each(move, sighting_of(animal))
  broken = broken_as(:keeper, request, :recorded, state => state.zoo.move_animal("leo", "den"))
  rule = "an animal's extra starts only change by a closing, a search or a request about it"
  expect if animal == "leo" { broken is none } else { broken == rule }
}

test "a report that an area is empty settles nothing about any other" {
  (area, rule) = each(
    ("hall", "an animal's extra starts only change by a closing, a search or a request about it"),
    ("den", "an animal only changes by a request about it"),
  )

  logged: Name = each("hall", "den")
  request = Action.report_empty(OfArea { area: logged })
  broken = broken_from(shut_zoo(), :keeper, request, :recorded, state => {
    _ = state.zoo.report_empty(area)
  })

  expect if logged == area { broken is none } else { broken == rule }
}

test "a mark or a check-in can't make an animal missing" {
  var before = shut_zoo()
  before.zoo.move_animal("leo", "den")
  (_, mark, _) = requests_about("leo")
  request = each(Action.report_empty(OfArea { area: "den" }), mark, some_request())
  broken =
    broken_from(before, :keeper, request, :recorded, state => { _ = state.zoo.report_empty("den") })
  rule = "an animal only changes by a request about it"
  expect if request is :report_empty(_) { broken is none } else { broken == rule }
}

test "only supervisors check someone else out" {
  expect broken_rule(:supervisor, :recorded, state => state.zoo.check_out("ann", "hall", 1)) is none
  expect broken_rule(:keeper, :recorded, state => state.zoo.check_out("ann", "hall", 1))
    == "only supervisors check someone else out"

  // Nor may a keeper renumber her check-in, which would let a stale check-out end it.
  expect broken_rule(:keeper, :recorded, state => state.zoo.check_in("ann", "hall", 0))
    == "only supervisors check someone else out"
}

test "a door only opens or closes by a request to do so" {
  rule = "a door only opens or closes by a request to do so"
  close_hatch_as = each("hatch", "gate")
  request = Action.close_door(CloseDoor { door: close_hatch_as, grant: 1 })
  broken = broken_as(:keeper, request, :recorded, state => state.zoo.close_door("hatch", 1))

  expect if close_hatch_as == "hatch" { broken is none } else { broken == rule }
  expect broken_rule(:keeper, :recorded, state => state.zoo.close_door("hatch", 1)) == rule
  expect broken_rule(:supervisor, :recorded, state => {
    state.zoo.mark_animal("leo", false)
    state.zoo.open_door("gate", 1, "ann", :keeper)
  }) == rule
}
