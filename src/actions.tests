// Compares decisions with a slow model, written from the spec, that uses none of the real code.

type Place = Int where 0 <= it < 5
type Gate = Int where 0 <= it < 7
type Beast = Int where 0 <= it < 2
type Keeper = Int where 0 <= it < 2

// A ring of five areas, with a shortcut, and two doors side by side.
const ends: List<(Int, Int)> = [(0, 1), (1, 2), (3, 2), (3, 4), (4, 0), (1, 3), (1, 0)]

// A closing names the number of a keeper's latest grant of that gate, which may have ended already.
type Step =
  | open(Keeper, Gate)
  | close(Keeper, Gate)
  | enter(Keeper, Place)
  | leave(Keeper, Place)
  | move(Beast, Place)
  | mark(Beast, Bool)

data Model {
  granted: List<(Int, Int)> = [],  // each is a keeper and a gate
  beast_at: List<Int> = [0, 2],
  dangerous: List<Bool> = [true, false],
  present: List<(Int, Int)> = [],  // each is a keeper and a place
}

fn Model.connects(self, from: Int, to: Int) -> Bool {
  var seen = Set.of([from])
  for _ in 0..5 {
    for gate, (a, b) in ends {
      if @granted.any(((_, held)) => held == gate) and (seen.has(a) or seen.has(b)) {
        seen.extend([a, b])
      }
    }
  }

  seen.has(to)
}

fn Model.is_threatened(self, place: Int) -> Bool {
  [0, 1].any(beast => @dangerous[beast] and @connects(@beast_at[beast], place))
}

fn Model.leads_to_keeper(self, place: Int) -> Bool {
  @present.any(((_, at)) => @connects(place, at))
}

// Each dangerous animal, with each occupied place that it can get to.
fn Model.dangers(self) -> Set<(Int, Int)> {
  var found = Set<(Int, Int)>()
  for beast in 0..2 {
    for (_, place) in @present {
      if @dangerous[beast] and @connects(@beast_at[beast], place) { found.add((beast, place)) }
    }
  }

  found
}

fn Model.report_on(self, beast: Int) -> Str {
  if @dangerous[beast] and @leads_to_keeper(@beast_at[beast]) { "alarm" } else { "recorded" }
}

// Takes the step, and returns its outcome.
fn Model.apply(edit self, step: Step) -> Text {
  match step {
    :open(keeper, gate) => {
      (a, b) = ends[gate]
      if @is_threatened(a) and @leads_to_keeper(b) { return "refused" }
      if @is_threatened(b) and @leads_to_keeper(a) { return "refused" }
      @granted.push((keeper, gate))
      "granted"
    }
    :close(keeper, gate) => {
      if not @granted.has((keeper, gate)) { return "refused" }
      @granted.retain(pair => pair != (keeper, gate))
      "recorded"
    }
    :enter(keeper, place) => {
      @present.push((keeper, place))
      if @is_threatened(place) { "alarm" } else { "recorded" }
    }
    :leave(keeper, place) => {
      if not @present.has((keeper, place)) { return "refused" }
      @present.retain(pair => pair != (keeper, place))
      "recorded"
    }
    :move(beast, place) => {
      @beast_at[beast] = place
      @report_on(beast)
    }
    :mark(beast, is_dangerous) => {
      @dangerous[beast] = is_dangerous
      @report_on(beast)
    }
  }
}

fn ring_zoo() -> Zoo {
  var zoo = Zoo.new()
  for place in 0..5 { zoo.set_area("a{place}", :yard) }
  for gate, (a, b) in ends { zoo.set_door("d{gate}", "a{a}", "a{b}") }
  zoo.add_animal("b0", "a0", is_dangerous: true)
  zoo.add_animal("b1", "a2", is_dangerous: false)
  zoo
}

// `latest` has the number of each keeper's latest grant of each gate.
fn take_step(edit zoo: Zoo, edit latest: Map<(Int, Int), Int>, number: Int, step: Step) -> Str {
  action: Action = match step {
    :open(_, gate) => :open_door(OfDoor { door: "d{gate}" })
    :close(keeper, gate) => {
      :close_door(CloseDoor { door: "d{gate}", grant: (latest.get((keeper, gate)) else 0) })
    }
    :enter(_, place) => :check_in(OfArea { area: "a{place}" })
    :leave(_, place) => :check_out(OfArea { area: "a{place}" })
    :move(beast, place) => :move_animal(MoveAnimal { animal: "b{beast}", to: "a{place}" })
    :mark(beast, dangerous) => :mark_animal(MarkAnimal { animal: "b{beast}", dangerous })
  }

  person = if step is :open(keeper, _) | :enter(keeper, _) | :leave(keeper, _) {
    "k{keeper}"
  } else {
    "sue"
  }

  match decide(edit zoo, number, person, :supervisor, action) {
    :granted => {
      if step is :open(keeper, gate) { latest[(keeper, gate)] = number }
      "granted"
    }
    :recorded => "recorded"
    :alarm(_) => "alarm"
    :refused(_) => "refused"
    :repeated => "repeated"
  }
}

fn expect_agreement(steps: [Step]) {
  var zoo = ring_zoo(), model = Model {}, latest = Map<(Int, Int), Int>()
  for i, step in steps {
    dangers = model.dangers()
    expect take_step(edit zoo, edit latest, i + 1, step) == model.apply(step)
    if step is :open(_, _) { expect dangers.has_all(model.dangers()) }

    in_danger = Set.of(model.dangers().keys().map(((_, place)) => "a{place}")).keys()
    expect interlock.hazards(zoo).map(hazard => copy hazard.area) == in_danger.sorted()
  }
}

test "decisions and alarms agree with the model" (steps: List<Step>) { expect_agreement(steps) }

test "they agree for every set of open doors, wherever a keeper is and whichever door is next" {
  set_time_limit(120s)
  for mask in 0..128 {
    opened = [0, 1, 2, 3, 4, 5, 6].filter(gate => ((mask >> gate) & 1) == 1)
    for place in 0..5 {
      for gate in 0..7 {
        expect_agreement(
          opened.map(other => Step.open(0, other)) + [:enter(0, place), :open(1, gate)]
        )
      }
    }
  }
}
