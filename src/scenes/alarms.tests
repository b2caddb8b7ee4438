// Reports that reveal a hazard. missing.tests has the other kind of alarm.
import tasks
import server/scenarios { anonymous }
import ../main { with_server }
import ./helpers {
  add_animal, animal_named, be_granted, build_zoo, build_zoo_with_hatch, check_in, confirmed_hazard,
  cycle, door_named, expect_hazard, outcome, report_closed, sight, signed_in, unconfirmed_hazard,
  whereabouts_of,
}

with scenarios

test "a check-in that reveals danger is recorded, and its alarm lasts as long as the danger" {
  with_server(() => {
    build_zoo()
    (ann, bo) = (signed_in("ann"), signed_in("bo"))
    grant = be_granted(ann, "slide")
    alarm = bo.post("/areas/yard/check-in", "")
    hazard = confirmed_hazard("leo", "bo", "yard")
    expect_hazard(alarm, "200 alarm", hazard)
    expect ann.get("/alarms").json_at("alarms") == "[{hazard}]"
    expect anonymous().get("/alarms").status() == 401

    // A refusal leaves her grant standing.
    expect outcome(ann.post("/doors/slide/open", "")) == "409 unsafe"
    expect door_named("slide").json_at("grants") == `[{"number":7,"by":"ann"}]`

    expect outcome(report_closed(ann, "slide", grant)) == "200 recorded"
    unconfirmed = unconfirmed_hazard("leo", "bo", "yard")
    expect ann.get("/alarms").json_at("alarms") == "[{unconfirmed}]"

    expect outcome(sight(ann, "den", ["leo"])) == "200 recorded"
    expect ann.get("/alarms").json_at("alarms") == "[]"
    expect outcome(ann.post("/doors/slide/open", "")) == "409 unsafe"
  })
}

test "a check-in where an animal may be is an alarm, until it's seen somewhere else" {
  with_server(() => {
    build_zoo()
    (ann, bo) = (signed_in("ann"), signed_in("bo"))
    for door in ["gate", "slide", "gate"] { cycle(ann, door) }
    hazard = unconfirmed_hazard("leo", "bo", "hall")
    expect_hazard(bo.post("/areas/hall/check-in", ""), "200 alarm", hazard)
    expect ann.get("/alarms").json_at("alarms") == "[{hazard}]"

    expect outcome(sight(ann, "yard", ["leo"])) == "200 recorded"
    expect whereabouts_of("leo") == `yard ["yard"]` and ann.get("/alarms").json_at("alarms") == "[]"

    confirmed = confirmed_hazard("leo", "bo", "hall", from: "hall")
    expect_hazard(sight(ann, "hall", ["leo"]), "200 alarm", confirmed)
    expect whereabouts_of("leo") == `hall ["hall"]`
  })
}

test "moving, adding or marking a dangerous animal raises an alarm if it can get to someone" {
  with_server(() => {
    build_zoo()
    (ann, sue) = (signed_in("ann"), signed_in("sue"))
    _ = ann.post("/areas/hall/check-in", "")
    _ = ann.post("/doors/gate/open", "")
    expect outcome(ann.post("/animals/leo/move", `{"to":"yard"}`)) == "200 alarm"
    expect animal_named("leo").text_at("area") == "yard"

    ox = `{"name":"ox","area":"hall","dangerous":false}`
    expect outcome(sue.post("/animals", ox)) == "200 recorded"
    expect outcome(ann.post("/animals/leo/move", `{"to":"den"}`)) == "200 recorded"
    expect outcome(sue.post("/animals/ox/mark", `{"dangerous":true}`)) == "200 alarm"
    zara = `{"name":"zara","area":"yard","dangerous":true}`
    expect outcome(sue.post("/animals", zara)) == "200 alarm"
  })
}

test "marking an animal counts where it may be, and a confirmed hazard comes first" {
  with_server(() => {
    build_zoo()
    (ann, bo, sue) = (signed_in("ann"), signed_in("bo"), signed_in("sue"))
    _ = sue.post("/animals/leo/mark", `{"dangerous":false}`)
    cycle(ann, "slide")
    expect outcome(bo.post("/areas/yard/check-in", "")) == "200 recorded"
    expect whereabouts_of("leo") == `den ["den","yard"]`
    marked = sue.post("/animals/leo/mark", `{"dangerous":true}`)
    expect_hazard(marked, "200 alarm", unconfirmed_hazard("leo", "bo", "yard"))

    kai = `{"name":"kai","area":"yard","dangerous":true}`
    expect outcome(sue.post("/animals", kai)) == "200 alarm"
    confirmed = confirmed_hazard("kai", "bo", "yard", from: "yard")
    expect ann.get("/alarms").json_at("alarms") == "[{confirmed}]"
  })
}

test "if a check-in races an opening, either the door is refused or the alarm is raised" {
  with_server(() => {
    build_zoo()
    requests = [("ann", "/doors/slide/open"), ("bo", "/areas/yard/check-in")]
    outcomes = simulate(only: [], () => {
      tasks.map(requests, ((name, path)) => outcome(signed_in(name).post(path, "")))
    })

    expect outcomes == ["409 unsafe", "200 recorded"] or outcomes == ["200 granted", "200 alarm"]
  })
}

test "of the dangerous animals in one area, a hazard names the last by name" {
  with_server(() => {
    build_zoo_with_hatch()
    (ann, bo) = (signed_in("ann"), signed_in("bo"))
    for animal in ["zara", "kai"] { add_animal(animal, "den", dangerous: true) }
    _ = check_in(ann, "yard")
    refused = bo.post("/doors/slide/open", "")
    expect_hazard(refused, "409 unsafe", confirmed_hazard("zara", "ann", "yard"))

    seen = sight(ann, "yard", ["kai", "leo"])
    expect_hazard(seen, "200 alarm", confirmed_hazard("leo", "ann", "yard", from: "yard"))
  })
}
