// Animals that are found nowhere.
import json
import tasks
import server/scenarios { Reply, power_loss, start }
import ../main { with_server }
import ./helpers {
  AnimalName, AreaName, DoorName, Person, add_animal, animal_named, be_granted, build_zoo,
  build_zoo_with_hatch, confirmed_hazard, cycle, door_named, expect_hazard, expect_missing_alarm,
  missing_animals, outcome, report_closed, report_empty, sight, signed_in, unconfirmed_hazard,
  whereabouts_of,
}

with scenarios

test "a lion that's found nowhere raises an alarm, and no keeper gets a door until he's seen" {
  with_server(() => {
    build_zoo_with_hatch()
    (ann, bo, sue) = (signed_in("ann"), signed_in("bo"), signed_in("sue"))
    _ = ann.post("/areas/hall/check-in", "")
    cycle(ann, "slide")
    expect outcome(report_empty(ann, "den")) == "200 recorded"
    expect_missing_alarm(report_empty(ann, "yard"), "leo")
    for _ in 0..2 {
      expect animal_named("leo").json_at("missing") == "true"
      expect whereabouts_of("leo") == `den ["yard"]`
      expect ann.get("/alarms").body == `{"alarms":[],"missing":["leo"]}`
      start([])
    }

    expect outcome(bo.post("/doors/hatch/open", "")) == "409 animal_missing"
    for person in [bo, sue] {
      expect outcome(person.post("/doors/gate/open", "")) == "409 unsafe"
    }

    expect outcome(sight(ann, "den", ["leo"])) == "200 recorded"
    expect ann.get("/alarms").body == `{"alarms":[],"missing":[]}`
    _ = be_granted(bo, "gate")
  })
}

test "keepers wait just while a dangerous animal is missing, and a supervisor doesn't" {
  with_server(() => {
    build_zoo_with_hatch()
    (ann, sue) = (signed_in("ann"), signed_in("sue"))
    add_animal("kai", "den", dangerous: true)
    add_animal("dot", "den", dangerous: false)
    expect_missing_alarm(report_empty(ann, "den"), "kai")
    expect missing_animals() == ["dot", "kai", "leo"]
    expect ann.get("/alarms").json_at("missing") == `["kai","leo"]`
    refused = ann.post("/doors/gate/open", "")
    expect outcome(refused) == "409 animal_missing"
    expect refused.json_at("decision") == `{"outcome":"refused","reason":"animal_missing"}`
    expect outcome(report_closed(ann, "gate", be_granted(sue, "gate"))) == "200 recorded"

    expect outcome(ann.post("/animals/kai/move", `{"to":"den"}`)) == "200 recorded"
    expect outcome(sue.post("/animals/leo/mark", `{"dangerous":false}`)) == "200 recorded"
    expect missing_animals() == ["dot", "leo"]
    expect be_granted(ann, "gate") == 16

    expect_missing_alarm(sue.post("/animals/dot/mark", `{"dangerous":true}`), "dot")
    expect outcome(ann.post("/doors/gate/open", "")) == "409 animal_missing"
    expect door_named("gate").json_at("grants") == `[{"number":16,"by":"ann"}]`
    expect outcome(sue.delete("/animals/dot")) == "200 recorded"
    _ = be_granted(ann, "gate")
  })
}

test "a harmless animal goes missing with no alarm, and a mark's hazard comes first" {
  with_server(() => {
    build_zoo_with_hatch()
    (ann, bo, sue) = (signed_in("ann"), signed_in("bo"), signed_in("sue"))
    add_animal("dot", "hall", dangerous: false)
    expect outcome(report_empty(ann, "hall")) == "200 recorded"
    expect missing_animals() == ["dot"] and whereabouts_of("dot") == `hall ["hall"]`
    expect ann.get("/alarms").body == `{"alarms":[],"missing":[]}`
    expect outcome(bo.post("/areas/hall/check-in", "")) == "200 recorded"

    marked = sue.post("/animals/dot/mark", `{"dangerous":true}`)
    hazard = confirmed_hazard("dot", "bo", "hall", from: "hall")
    expect outcome(marked) == "200 alarm"
    expect marked.json_at("decision") == "\{\"outcome\":\"alarm\",\"hazard\":{hazard}\}"
    expect ann.get("/alarms").body == "\{\"alarms\":[{hazard}],\"missing\":[\"dot\"]\}"
  })
}

test "an animal keeps the last area on its list, though the others lose it" {
  with_server(() => {
    build_zoo_with_hatch()
    (ann, sue) = (signed_in("ann"), signed_in("sue"))
    cycle(ann, "slide")
    _ = sue.post("/animals", `{"name":"nala","area":"den","dangerous":true}`)
    _ = ann.post("/areas/hall/check-in", "")
    for (area, missing) in [("den", "nala"), ("yard", "leo")] {
      expect_missing_alarm(report_empty(ann, area), missing)
      expect whereabouts_of("leo") == `den ["yard"]` and whereabouts_of("nala") == `den ["den"]`
    }

    gate = ann.post("/doors/gate/open", "")
    expect_hazard(gate, "409 unsafe", unconfirmed_hazard("leo", "ann", "hall"))
    confirmed = confirmed_hazard("nala", "ann", "hall")
    expect_hazard(ann.post("/doors/hatch/open", ""), "409 unsafe", confirmed)
  })
}

test "an animal stays missing while a search lengthens and shortens its list" {
  with_server(() => {
    build_zoo()
    (ann, sue) = (signed_in("ann"), signed_in("sue"))
    for _ in 0..2 { expect_missing_alarm(report_empty(ann, "den"), "leo") }
    cycle(sue, "slide")
    expect whereabouts_of("leo") == `den ["den","yard"]` and missing_animals() == ["leo"]
    expect outcome(report_empty(ann, "den")) == "200 recorded"
    expect whereabouts_of("leo") == `den ["yard"]` and missing_animals() == ["leo"]
    expect outcome(ann.post("/doors/gate/open", "")) == "409 animal_missing"
  })
}

test "a closing counts while a lion is missing, and a late retry doesn't lose him again" {
  with_server(() => {
    build_zoo_with_hatch()
    (ann, bo) = (signed_in("ann"), signed_in("bo"))
    k1 = ann.with_header("idempotency-key", "k1")
    expect be_granted(bo, "gate") == 8
    lost = report_empty(k1, "den")
    expect_missing_alarm(lost, "leo")
    expect lost.int_at("number") == 9
    expect outcome(bo.post("/doors/flap/open", "")) == "404 no_such_door"
    expect outcome(report_closed(bo, "gate", 8)) == "200 recorded"

    expect outcome(sight(ann, "den", ["leo"])) == "200 recorded"
    expect report_empty(k1, "den").body == lost.body
    expect missing_animals().is_empty()
    _ = be_granted(bo, "gate")
  })
}

test "a new animal takes nothing over from a missing one that had its name" {
  with_server(() => {
    build_zoo_with_hatch()
    (ann, sue) = (signed_in("ann"), signed_in("sue"))
    cycle(ann, "slide")
    expect outcome(report_empty(ann, "den")) == "200 recorded"
    expect_missing_alarm(report_empty(ann, "yard"), "leo")
    expect outcome(sue.delete("/animals/leo")) == "200 recorded"
    add_animal("leo", "den", dangerous: true)
    start([])

    expect animal_named("leo").body
      == `{"name":"leo","area":"den","dangerous":true,"may_be_in":["den"],"missing":false}`

    entered = ann.post("/areas/den/check-in", "")
    expect_hazard(entered, "200 alarm", confirmed_hazard("leo", "ann", "den"))
  })
}

test "if both of an animal's areas are reported empty at once, it keeps the later one" {
  with_server(() => {
    build_zoo()
    cycle(signed_in("ann"), "slide")
    numbers = simulate(only: [], () => {
      tasks.map([("ann", "den"), ("bo", "yard")], ((name, area)) => {
        report_empty(signed_in(name), area).int_at("number")
      })
    })

    expect whereabouts_of("leo")
      == if numbers[0] < numbers[1] { `den ["yard"]` } else { `den ["den"]` }
  })
}

test "if an opening races the report that loses a lion, it's only granted by coming first" {
  with_server(() => {
    build_zoo()
    (opening, report) = simulate(
      only: [],
      () => tasks.all(
        () => signed_in("bo").post("/doors/gate/open", ""),
        () => report_empty(signed_in("ann"), "den"),
      ),
    )

    expect_missing_alarm(report, "leo")
    is_first = opening.int_at("number") < report.int_at("number")
    expect outcome(opening) == if is_first { "200 granted" } else { "409 animal_missing" }
  })
}

type SearchStep =
  | search(AreaName)
  | pass_through(Person, DoorName)
  | see(AnimalName, AreaName)
  | mark(AnimalName, is_dangerous: Bool)
  | lose_power

// The animals with nowhere but this area on their lists.
fn only_in(area: AreaName) -> List<AnimalName> {
  AnimalName.all.filter(animal => animal_named(animal.name).json_at("may_be_in") == "[\"{area}\"]")
}

// The reply is an alarm for the first of these animals, or if there are none, is recorded.
fn expect_alarm_for_first(reply: Reply, animals: [AnimalName]) {
  match animals.first() {
    some(animal) => expect_missing_alarm(reply, animal.name)
    none => expect outcome(reply) == "200 recorded"
  }
}

// Nobody is checked in, so there's never a hazard, and every door would be safe.
test "whatever arrives, an animal that's found nowhere is missing until it's seen" (
  steps: [SearchStep; 16],
) {
  set_time_limit(120s)
  with_server(() => {
    build_zoo()
    (ann, sue) = (signed_in("ann"), signed_in("sue"))
    add_animal("kai", "yard", dangerous: true)
    var missing = Set<AnimalName>(), dangerous = Set.of(AnimalName.all)
    for step in steps {
      match step {
        :search(area) => {
          found_nowhere = only_in(area)
          missing.extend(found_nowhere)
          reply = report_empty(ann, area.name)
          expect_alarm_for_first(reply, found_nowhere.filter(animal => dangerous.has(animal)))
        }
        :pass_through(person, door) => if person is :sue or not missing.has_any(dangerous) {
          cycle(signed_in(person.name), door.name)
        } else {
          reply = signed_in(person.name).post("/doors/{door}/open", "")
          expect outcome(reply) == "409 animal_missing"
        }
        :see(animal, area) => {
          expect outcome(sight(ann, area.name, [animal.name])) == "200 recorded"
          missing.retain(other => other != animal)
        }
        :mark(animal, is_dangerous) => {
          body = json.object().put("dangerous", is_dangerous).finish()
          reply = sue.post("/animals/{animal}/mark", body)
          expect_alarm_for_first(reply, [animal].filter(it => is_dangerous and missing.has(it)))
          if is_dangerous { dangerous.add(animal) } else { dangerous.retain(it => it != animal) }
        }
        :lose_power => {
          power_loss()
          start([])
        }
      }
    }

    for animal in AnimalName.all {
      expect animal_named(animal.name).json_at("missing") == "{missing.has(animal)}"
    }

    named = AnimalName.all.filter(animal => missing.has(animal) and dangerous.has(animal))
    expect ann.get("/alarms").json_at("missing") == json.encode(named.map(animal => "{animal}"))
  })
}
