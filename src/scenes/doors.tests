// Grants and closings.
import tasks
import server/scenarios { day, move_clock, power_loss, start }
import ../main { with_server }
import ./helpers {
  DoorName, Person, be_granted, build_zoo, confirmed_hazard, door_named, expect_hazard, outcome,
  report_closed, row_named, sight, signed_in,
}

with scenarios

test "a granted door counts as open until it's reported closed, even after a power loss" {
  with_server(() => {
    build_zoo()
    (ann, bo) = (signed_in("ann"), signed_in("bo"))
    expect outcome(bo.post("/areas/hall/check-in", "")) == "200 recorded"
    grant = be_granted(ann, "slide")
    power_loss()
    start([])
    move_clock(day * 400)

    refused = bo.post("/doors/gate/open", "")
    expect_hazard(refused, "409 unsafe", confirmed_hazard("leo", "bo", "hall"))

    expect signed_in("sue").get("/log").contains(refused.body)
    expect outcome(report_closed(ann, "slide", grant)) == "200 recorded"
    expect outcome(sight(ann, "den", ["leo"])) == "200 recorded"
    expect outcome(bo.post("/doors/gate/open", "")) == "200 granted"
    expect outcome(bo.post("/doors/nowhere/open", "")) == "404 no_such_door"
  })
}

test "one keeper's closing doesn't end another's grant" {
  with_server(() => {
    build_zoo()
    (ann, bo, cat) = (signed_in("ann"), signed_in("bo"), signed_in("cat"))
    _ = cat.post("/areas/hall/check-in", "")
    expect be_granted(ann, "gate") == 8 and be_granted(bo, "gate") == 9
    closing = report_closed(ann, "gate", 8)
    expect outcome(closing) == "200 recorded"

    refused = ann.post("/doors/slide/open", "")
    expect_hazard(refused, "409 unsafe", confirmed_hazard("leo", "cat", "hall"))

    expect closing.json_at("request") == `{"action":"close_door","door":"gate","grant":8}`
    expect door_named("gate").body
      == `{"name":"gate","from":"yard","to":"hall","open":true,"grants":[{"number":9,"by":"bo"}]}`

    expect outcome(report_closed(cat, "gate", 9)) == "200 recorded"
    expect door_named("gate").body
      == `{"name":"gate","from":"yard","to":"hall","open":false,"grants":[]}`

    expect outcome(ann.post("/doors/slide/open", "")) == "200 granted"
  })
}

test "an earlier grant outlasts a later one's closing, and a restart" {
  with_server(() => {
    build_zoo()
    (ann, bo) = (signed_in("ann"), signed_in("bo"))
    _ = signed_in("cat").post("/areas/hall/check-in", "")
    expect be_granted(ann, "gate") == 8 and be_granted(bo, "gate") == 9
    expect outcome(report_closed(bo, "gate", 9)) == "200 recorded"
    start([])

    expect door_named("gate").json_at("open") == "true"
    expect door_named("gate").json_at("grants") == `[{"number":8,"by":"ann"}]`
    expect outcome(bo.post("/doors/slide/open", "")) == "409 unsafe"
    expect outcome(signed_in("sue").delete("/doors/gate")) == "409 door_is_open"
  })
}

test "a new grant replaces only its holder's, and a closing has to name one that stands" {
  with_server(() => {
    build_zoo()
    (ann, bo) = (signed_in("ann"), signed_in("bo"))
    expect [ann, bo, ann].map(person => be_granted(person, "gate")) == [7, 8, 9]
    grants = `[{"number":8,"by":"bo"},{"number":9,"by":"ann"}]`
    expect door_named("gate").json_at("grants") == grants

    expect outcome(report_closed(ann, "gate", 7)) == "409 no_such_grant"
    expect outcome(report_closed(ann, "slide", 9)) == "409 no_such_grant"
    expect outcome(report_closed(ann, "hatch", 9)) == "404 no_such_door"
    expect outcome(report_closed(ann, "gate", Int.max_value())) == "409 no_such_grant"
    malformed = [
      "",
      `{}`,
      `{"grant":-1}`,
      `{"grant":"x"}`,
      `{"grant":"9"}`,
      `{"grant":null}`,
      `{"grant":8.5}`,
      `{"grant":8,"grant":9}`,
      `{"grant":9,"door":"slide"}`,
      "9",
    ]

    for body in malformed { expect ann.post("/doors/gate/close", body).status() == 400 }

    log = signed_in("sue").get("/log?after=9")
    expect log.int_at("entries.size") == 4 + malformed.size
    expect log.body.count(`"reason":"malformed"`) == malformed.size
    expect door_named("gate").json_at("grants") == grants
  })
}

// `simulate` runs this many times, with the server's tasks in different orders.
test "of two openings that are unsafe together, exactly one is granted" {
  with_server(() => {
    build_zoo()
    _ = signed_in("bo").post("/areas/hall/check-in", "")
    requests = [("ann", "/doors/slide/open"), ("bo", "/doors/gate/open")]
    outcomes = simulate(only: [], () => {
      tasks.map(requests, ((name, path)) => outcome(signed_in(name).post(path, "")))
    })

    expect outcomes.sorted() == ["200 granted", "409 unsafe"]
  })
}

test "if a closing races other openings of its door, their grants stand" {
  with_server(() => {
    build_zoo()
    first = be_granted(signed_in("ann"), "gate")
    (_, grants) = simulate(
      only: [],
      () => tasks.all(
        () => report_closed(signed_in("cat"), "gate", first),
        () => tasks.map(["ann", "bo"], name => be_granted(signed_in(name), "gate")),
      ),
    )

    gate = door_named("gate")
    expect gate.int_at("grants.size") == 2
    for i, number in grants.sorted() { expect gate.int_at("grants.{i}.number") == number }
  })
}

// A closing names one of the numbers that were answered so far, counting back from the latest. So
// it may be of a grant that has ended, of another door's, or of an entry that's no grant at all.
type DoorStep = ask(Person, DoorName) | close(Person, DoorName, back: u8) | lose_power

test "whatever arrives, a door is open just while someone's latest grant of it hasn't been closed" (
  steps: [DoorStep; 16],
) {
  set_time_limit(120s)
  with_server(() => {
    build_zoo()
    _ = signed_in("cat").post("/areas/hall/check-in", "")
    var held = Map<(DoorName, Person), Int>(), answered: List<Int> = [0]
    for step in steps {
      match step {
        :ask(person, door) => {
          reply = signed_in(person.name).post("/doors/{door}/open", "")
          answered.push(reply.int_at("number"))
          if reply.status() == 200 { held[(door, person)] = reply.int_at("number") }
        }
        :close(person, door, back) => {
          grant = answered.reversed()[Int(back) % answered.size]
          _ = report_closed(signed_in(person.name), door.name, grant)
          held.retain((key, number) => (key.0, number) != (door, grant))
        }
        :lose_power => {
          power_loss()
          start([])
        }
      }

      zoo = signed_in("cat").get("/zoo")
      may_be_open = DoorName.all.filter(door => held.any((key, _) => key.0 == door))
      for door in DoorName.all {
        expect row_named(zoo, "doors", door.name).json_at("open") == "{may_be_open.has(door)}"
      }

      // With both of them open, Leo could get to Cat.
      expect may_be_open != [:gate, :slide]
    }
  })
}
