// How doors lengthen an animal's list, and how moves and sightings settle it.
import tasks
import server/scenarios { power_loss, start }
import ../main { with_server }
import ./helpers {
  area_named, be_granted, build_zoo, confirmed_hazard, cycle, door_between, expect_hazard, outcome,
  report_closed, sight, signed_in, unconfirmed_hazard, whereabouts_of,
}

with scenarios

test "an animal may be beyond doors that were never open together, until it's moved" {
  with_server(() => {
    build_zoo()
    (ann, sue) = (signed_in("ann"), signed_in("sue"))
    cycle(ann, "gate")
    expect whereabouts_of("leo") == `den ["den"]`
    cycle(ann, "slide")
    expect whereabouts_of("leo") == `den ["den","yard"]`
    cycle(ann, "gate")
    expect whereabouts_of("leo") == `den ["den","hall","yard"]`

    expect outcome(sue.put("/doors/gate", door_between("den", "yard"))) == "200 recorded"
    expect outcome(sue.post("/animals/leo/mark", `{"dangerous":false}`)) == "200 recorded"
    expect outcome(sue.delete("/areas/hall")) == "409 area_in_use"
    power_loss()
    start([])
    expect whereabouts_of("leo") == `den ["den","hall","yard"]`

    expect outcome(ann.post("/animals/leo/move", `{"to":"den"}`)) == "200 recorded"
    expect whereabouts_of("leo") == `den ["den"]`
    expect outcome(sue.delete("/areas/hall")) == "200 recorded"
  })
}

test "once a door has been open, the next is refused until the animal has been seen" {
  with_server(() => {
    build_zoo()
    ann = signed_in("ann")
    expect whereabouts_of("leo") == `den ["den"]`
    _ = ann.post("/areas/hall/check-in", "")
    cycle(ann, "slide")
    expect whereabouts_of("leo") == `den ["den","yard"]`
    start([])
    expect whereabouts_of("leo") == `den ["den","yard"]`
    refused = ann.post("/doors/gate/open", "")
    expect_hazard(refused, "409 unsafe", unconfirmed_hazard("leo", "ann", "hall"))

    seen = sight(ann, "den", ["leo"])
    expect outcome(seen) == "200 recorded"
    expect seen.json_at("request") == `{"action":"sight_animals","area":"den","animals":["leo"]}`
    expect whereabouts_of("leo") == `den ["den"]`
    _ = be_granted(ann, "gate")
    expect outcome(ann.post("/areas/yard/check-in", "")) == "200 recorded"
  })
}

test "a move or a sighting settles nothing while the door is still open" {
  with_server(() => {
    build_zoo()
    ann = signed_in("ann")
    _ = ann.post("/areas/hall/check-in", "")
    grant = be_granted(ann, "slide")
    confirmed = confirmed_hazard("leo", "ann", "hall")
    expect_hazard(ann.post("/doors/gate/open", ""), "409 unsafe", confirmed)

    expect outcome(ann.post("/animals/leo/move", `{"to":"yard"}`)) == "200 recorded"
    expect outcome(sight(ann, "den", ["leo"])) == "200 recorded"
    expect outcome(report_closed(ann, "slide", grant)) == "200 recorded"
    expect whereabouts_of("leo") == `den ["den","yard"]`
    refused = ann.post("/doors/gate/open", "")
    expect_hazard(refused, "409 unsafe", unconfirmed_hazard("leo", "ann", "hall"))

    expect outcome(ann.post("/animals/leo/move", `{"to":"den"}`)) == "200 recorded"
    expect whereabouts_of("leo") == `den ["den"]`
    _ = be_granted(ann, "gate")
  })
}

test "each animal has to be seen, and a sighting that's refused settles none of them" {
  with_server(() => {
    build_zoo()
    (ann, sue) = (signed_in("ann"), signed_in("sue"))
    _ = sue.post("/animals", `{"name":"nala","area":"den","dangerous":true}`)
    _ = ann.post("/areas/hall/check-in", "")
    cycle(ann, "slide")
    seen = sight(ann, "den", ["leo"]).int_at("number")
    refused = ann.post("/doors/gate/open", "")
    expect_hazard(refused, "409 unsafe", unconfirmed_hazard("nala", "ann", "hall"))

    expect outcome(sight(ann, "den", ["nala", "zed"])) == "404 no_such_animal"
    expect outcome(sight(ann, "pond", ["nala", "zed"])) == "404 no_such_area"
    expect sight(ann, "den", List.filled_by(101, _ => "nala")).status() == 400
    malformed = [
      "",
      `{}`,
      `{"animals":[]}`,
      `{"animals":null}`,
      `{"animals":"nala"}`,
      `["nala"]`,
      `{"animals":["nala",7]}`,
      `{"animals":["nala","Leo"]}`,
      `{"animals":["nala"],"area":"den"}`,
    ]

    for body in malformed { expect ann.post("/areas/den/sighting", body).status() == 400 }
    log = sue.get("/log?after={seen + 1}")
    expect log.int_at("entries.size") == 3 + malformed.size
    expect log.body.count(`"reason":"malformed"`) == 1 + malformed.size
    expect whereabouts_of("nala") == `den ["den","yard"]`

    both = sight(ann, "den", ["nala", "leo", "nala"])
    expect outcome(both) == "200 recorded"
    expect both.json_at("request.animals") == `["nala","leo","nala"]`
    expect be_granted(ann, "gate") == log.int_at("last") + 2
  })
}

test "a sighting is saved wherever it is, and is an alarm only for the animals that it names" {
  with_server(() => {
    build_zoo()
    (ann, sue) = (signed_in("ann"), signed_in("sue"))
    _ = sue.post("/animals", `{"name":"ox","area":"den","dangerous":false}`)
    _ = sue.post("/areas/hall/check-in", "")
    expect outcome(sight(ann, "hall", ["ox", "leo"])) == "200 alarm"
    expect whereabouts_of("leo") == `hall ["hall"]` and whereabouts_of("ox") == `hall ["hall"]`
    expect outcome(sight(ann, "hall", List.filled_by(100, _ => "ox"))) == "200 recorded"
    expect area_named("hall").json_at("people") == `["sue"]`
  })
}

test "if a sighting races a closing, it only settles where the animal is by coming last" {
  with_server(() => {
    build_zoo()
    grant = be_granted(signed_in("ann"), "slide")
    (closed, seen) = simulate(
      only: [],
      () => tasks.all(
        () => report_closed(signed_in("ann"), "slide", grant).int_at("number"),
        () => sight(signed_in("bo"), "den", ["leo"]).int_at("number"),
      ),
    )

    expect whereabouts_of("leo") == if closed < seen { `den ["den"]` } else { `den ["den","yard"]` }
  })
}
