// Compares decisions with a slow model, written from the spec, that uses none of the real code.
import ./views
import ./whereabouts

type Place = Int where 0 <= it < 5
type Gate = Int where 0 <= it < 7
type Beast = Int where 0 <= it < 2
type Keeper = Int where 0 <= it < 2

// A ring of five areas, with a shortcut, and two doors side by side.
const ends: List<(Int, Int)> = [(0, 1), (1, 2), (3, 2), (3, 4), (4, 0), (1, 3), (1, 0)]

// A closing names the number of a keeper's latest grant of that gate, which may have ended already.
// A check-out names their latest check-in there, unless it's late, and names the one before. Keeper
// 0 is a supervisor too.
type Step =
  | open(Keeper, Gate)
  | close(Keeper, Gate)
  | enter(Keeper, Place)
  | leave(Keeper, Place, is_late: Bool)
  | move(Beast, Place)
  | sight(Beast, Beast, Place)
  | search(Place)
  | mark(Beast, Bool)

data Model {
  granted: List<(Int, Int)> = [],  // each is a keeper and a gate
  beast_at: List<Int> = [0, 2],
  has_left: List<Bool> = [false, false],  // whether that place has come off its list since
  is_missing: List<Bool> = [false, false],
  may_be_in: List<Set<Int>> = [Set.of([0]), Set.of([2])],
  dangerous: List<Bool> = [true, false],
  present: List<(Int, Int)> = [],  // each is a keeper and a place
}

fn Model.connects(self, from: Int, to: Int) -> Bool {
  var seen = Set.of([from])
  for _ in 0..5 {
    for gate, (a, b) in ends {
      if @granted.any(((_, held)) => held == gate) and (seen.has(a) or seen.has(b)) {
        seen.extend([a, b])
      }
    }
  }

  seen.has(to)
}

fn Model.joined_to(self, place: Int) -> Set<Int> {
  Set.of([0, 1, 2, 3, 4].filter(other => @connects(place, other)))
}

fn Model.can_reach(self, beast: Int, place: Int) -> Bool {
  @may_be_in[beast].any(at => @connects(at, place))
}

fn Model.is_threatened(self, place: Int) -> Bool {
  [0, 1].any(beast => @dangerous[beast] and @can_reach(beast, place))
}

fn Model.leads_to_keeper(self, place: Int) -> Bool {
  @present.any(((_, at)) => @connects(place, at))
}

// Each dangerous animal, with each occupied place that it can get to.
fn Model.dangers(self) -> Set<(Int, Int)> {
  var found = Set<(Int, Int)>()
  for beast in 0..2 {
    for (_, place) in @present {
      if @dangerous[beast] and @can_reach(beast, place) { found.add((beast, place)) }
    }
  }

  found
}

fn Model.missing_dangers(self) -> List<Int> {
  [0, 1].filter(beast => @dangerous[beast] and @is_missing[beast])
}

fn Model.is_unsafe(self, a: Int, b: Int) -> Bool {
  (@is_threatened(a) and @leads_to_keeper(b)) or (@is_threatened(b) and @leads_to_keeper(a))
}

// Says whether a danger would still be there if each animal were just where it was last recorded.
// One that has left there counts for nothing.
fn Model.certainty(self, has_danger: fn(Model) -> Bool) -> Text {
  places =
    [0, 1].map(beast => if @has_left[beast] { Set<Int>() } else { Set.of([@beast_at[beast]]) })
  as_recorded = Model { ..self, may_be_in: places }
  if has_danger(as_recorded) { "confirmed" } else { "unconfirmed" }
}

fn Model.alarm_if(self, has_danger: fn(Model) -> Bool) -> Text {
  if has_danger(self) { "alarm {@certainty(has_danger)}" } else { "recorded" }
}

fn Model.report_on(self, beasts: [Int]) -> Text {
  @alarm_if(model => model.dangers().any(((beast, _)) => beasts.has(beast)))
}

fn Model.place(edit self, beasts: [Int], place: Int) -> Text {
  for beast in beasts {
    @beast_at[beast] = place
    @has_left[beast] = false
    @is_missing[beast] = false
    @may_be_in[beast] = @joined_to(place)
  }

  @report_on(beasts)
}

// Takes the step, and returns its outcome.
fn Model.apply(edit self, step: Step) -> Text {
  match step {
    :open(keeper, gate) => {
      (a, b) = ends[gate]
      if @is_unsafe(a, b) {
        return "refused {@certainty(model => model.is_unsafe(a, b))}"
      }

      if keeper != 0 and not @missing_dangers().is_empty() { return "refused" }
      @granted.push((keeper, gate))
      joined = @joined_to(a)
      for edit places in @may_be_in {
        if places.has(a) or places.has(b) { places.add_all(joined) }
      }

      "granted"
    }
    :close(keeper, gate) => {
      if not @granted.has((keeper, gate)) { return "refused" }
      @granted.retain(pair => pair != (keeper, gate))
      "recorded"
    }
    :enter(keeper, place) => {
      @present.push((keeper, place))
      @alarm_if(model => model.is_threatened(place))
    }
    :leave(keeper, place, is_late) => {
      if is_late or not @present.has((keeper, place)) { return "refused" }
      @present.retain(pair => pair != (keeper, place))
      "recorded"
    }
    :move(beast, place) => @place([beast], place)
    :sight(beast, other, place) => @place([beast, other], place)
    :search(place) => {
      if @joined_to(place).size > 1 { return "refused" }
      found_nowhere = [0, 1].filter(beast => @may_be_in[beast].all(other => other == place))
      for beast in found_nowhere { @is_missing[beast] = true }

      // Rule 5 in NOTES.md: no list is left empty.
      for beast in 0..2 {
        others = @may_be_in[beast].keys().filter(other => other != place)
        if others.is_empty() { continue }
        @may_be_in[beast] = Set.of(others)
        if @beast_at[beast] == place { @has_left[beast] = true }
      }

      first = found_nowhere.first_where(beast => @dangerous[beast]) else return "recorded"
      "alarm for b{first}"
    }
    :mark(beast, is_dangerous) => {
      @dangerous[beast] = is_dangerous
      outcome = @report_on([beast])
      if outcome == "recorded" and @missing_dangers().has(beast) {
        "alarm for b{beast}"
      } else {
        outcome
      }
    }
  }
}

fn ring_zoo() -> Zoo {
  var zoo = Zoo.new()
  for place in 0..5 { zoo.set_area("a{place}", :yard) }
  for gate, (a, b) in ends { zoo.set_door("d{gate}", "a{a}", "a{b}") }
  zoo.add_animal("b0", "a0", is_dangerous: true)
  zoo.add_animal("b1", "a2", is_dangerous: false)
  zoo
}

fn certainty_of(hazard: Hazard) -> Text {
  if hazard.unconfirmed { "unconfirmed" } else { "confirmed" }
}

// The numbers that each keeper has been told.
data Told {
  grant: Map<(Int, Int), Int> = Map(),            // their latest, of each gate
  check_ins: Map<(Int, Int), List<Int>> = Map(),  // to each place, latest first
}

fn take_step(edit zoo: Zoo, edit told: Told, number: Int, step: Step) -> Text {
  action: Action = match step {
    :open(_, gate) => :open_door(OfDoor { door: "d{gate}" })
    :close(keeper, gate) => {
      :close_door(CloseDoor { door: "d{gate}", grant: (told.grant.get((keeper, gate)) else 0) })
    }
    :enter(keeper, place) => {
      told.check_ins.get_or_insert((keeper, place), []).insert(0, number)
      :check_in(OfArea { area: "a{place}" })
    }
    :leave(keeper, place, is_late) => {
      named = told.check_ins.get((keeper, place))?.get(if is_late { 1 } else { 0 })
      :check_out(CheckOut { area: "a{place}", check_in: (named else 0) })
    }
    :move(beast, place) => :move_animal(MoveAnimal { animal: "b{beast}", to: "a{place}" })
    :sight(beast, other, place) => {
      :sight_animals(SightAnimals { area: "a{place}", animals: ["b{beast}", "b{other}"] })
    }
    :search(place) => :report_empty(OfArea { area: "a{place}" })
    :mark(beast, dangerous) => :mark_animal(MarkAnimal { animal: "b{beast}", dangerous })
  }

  person = if step is :open(keeper, _) | :enter(keeper, _) | :leave(keeper, _, _) {
    "k{keeper}"
  } else {
    "sue"
  }

  role: Role = if person == "k1" { :keeper } else { :supervisor }
  match decide(edit zoo, number, person, role, action) {
    :granted => {
      if step is :open(keeper, gate) { told.grant[(keeper, gate)] = number }
      "granted"
    }
    :recorded => "recorded"
    :alarm(Alarm { hazard: some(hazard), missing: none }) => "alarm {certainty_of(hazard)}"
    :alarm(Alarm { hazard: none, missing: some(name) }) => "alarm for {name}"
    :alarm(_) => "alarm of neither kind"
    :refused(Refused { hazard: some(hazard), .. }) => "refused {certainty_of(hazard)}"
    :refused(_) => "refused"
    :repeated => "repeated"
  }
}

fn expect_agreement(steps: [Step]) {
  var zoo = ring_zoo(), model = Model {}, told = Told {}
  for i, step in steps {
    dangers = model.dangers()
    expect take_step(edit zoo, edit told, i + 1, step) == model.apply(step)
    if step is :open(_, _) { expect dangers.has_all(model.dangers()) }

    in_danger = Set.of(model.dangers().keys().map(((_, place)) => place)).keys().sorted()
    expect interlock.hazards(zoo).map(hazard => "{hazard.area} {certainty_of(hazard)}")
      == in_danger.map(place => "a{place} {model.certainty(it => it.is_threatened(place))}")

    expect views.of_zoo(zoo).animals.map(animal => copy animal.may_be_in)
      == model.may_be_in.map(places => places.keys().sorted().map(place => "a{place}"))

    expect views.of_zoo(zoo).animals.map(animal => animal.missing) == model.is_missing
    expect whereabouts.dangerous_and_missing(zoo)
      == model.missing_dangers().map(beast => "b{beast}")
  }
}

test "decisions and alarms agree with the model" (steps: List<Step>) { expect_agreement(steps) }

// A drawn closing seldom names a grant that stands, so here each one does.
test "they agree when a door is opened and closed between steps" (rounds: List<(Gate, Step)>) {
  expect_agreement(rounds.flat_map(((gate, step)) => [Step.open(0, gate), :close(0, gate), step]))
}

// A drawn search seldom finds an area that's on a list, so here it's at one end of that door.
test "they agree when an area is searched after each closing" (rounds: List<(Gate, Bool, Step)>) {
  expect_agreement(rounds.flat_map(((gate, is_near_side, step)) => {
    place = if is_near_side { ends[gate].0 } else { ends[gate].1 }
    [Step.open(0, gate), :close(0, gate), :search(place), step]
  }))
}

test "they agree for every set of open doors, wherever a keeper is and whichever door is next" {
  set_time_limit(120s)
  for mask in 0..128 {
    opened = [0, 1, 2, 3, 4, 5, 6].filter(gate => ((mask >> gate) & 1) == 1)
    for place in 0..5 {
      for gate in 0..7 {
        expect_agreement(
          opened.map(other => Step.open(0, other)) + [:enter(0, place), :open(1, gate)]
        )
      }
    }
  }
}
