// Data that earlier builds wrote still opens.
import json
import server/scenarios { start, write_file }
import ../main { with_stopped_server }
import ./helpers {
  animal_named, area_named, be_granted, check_in, check_out, confirmed_hazard, door_named,
  expect_hazard, outcome, report_closed, report_empty, signed_in, unconfirmed_hazard,
  whereabouts_of,
}

with scenarios

// Runs the scene on a copy of an old data folder. `log` is what GET /log gave for it then. That has
// to be the whole log at first, and still be the start of it after the scene.
fn with_old_data(folder: [(Str, [u8])], log: Str, scene: fn()) {
  with_stopped_server(() => {
    for (name, bytes) in folder { write_file("data/{name}", bytes) }
    start([])
    sue = signed_in("sue")
    expect sue.get("/log").body == log

    scene()

    old_log = json.parse(log)
    expect sue.get("/log?limit={old_log.at("last").int()}").json_at("entries")
      == old_log.at("entries").json()
  })
}

// The server wrote this folder before it kept grants. After `build_zoo`, Ann was granted the gate,
// closed it and was granted it again.
const data_before_grants = embed "../../test/before-grants/data/"
const log_before_grants: Str = embed "../../test/before-grants/log.json"

test "a door that was saved as open has a grant that's nobody's, and old entries read as before" {
  with_old_data(data_before_grants, log_before_grants, () => {
    ann = signed_in("ann")
    expect door_named("gate").json_at("grants") == `[{"number":0,"by":null}]`
    expect door_named("slide").json_at("grants") == "[]"

    expect be_granted(ann, "gate") == 10
    start([])
    expect door_named("gate").json_at("grants")
      == `[{"number":0,"by":null},{"number":10,"by":"ann"}]`

    expect outcome(report_closed(ann, "gate", 10)) == "200 recorded"
    expect door_named("gate").json_at("open") == "true"
    expect outcome(report_closed(ann, "gate", 0)) == "200 recorded"
    start([])
    expect door_named("gate").json_at("open") == "false"
  })
}

// The server wrote this folder before it knew where an animal may be. After `build_zoo`, Ann was
// granted the slide, and Bo checked in to the hall and was refused the gate.
const data_before_lists = embed "../../test/before-lists/data/"
const log_before_lists: Str = embed "../../test/before-lists/log.json"

test "in old data, an animal may be wherever open doors lead, even once they've closed" {
  with_old_data(data_before_lists, log_before_lists, () => {
    ann = signed_in("ann")
    expect whereabouts_of("leo") == `den ["den","yard"]`
    closing = report_closed(ann, "slide", 7)
    expect outcome(closing) == "200 recorded" and closing.int_at("number") == 10
    expect whereabouts_of("leo") == `den ["den","yard"]`
    start([])
    expect whereabouts_of("leo") == `den ["den","yard"]`

    refused = ann.post("/doors/gate/open", "")
    expect_hazard(refused, "409 unsafe", unconfirmed_hazard("leo", "bo", "hall"))
  })
}

// The server wrote this folder before an area could be reported empty. After `build_zoo`, Sue added
// an ox to the den, Ann cycled the slide and sighted the ox in the yard, and Bo checked in to the
// hall and was refused the gate.
const data_before_empty = embed "../../test/before-empty/data/"
const log_before_empty: Str = embed "../../test/before-empty/log.json"
const zoo_before_empty: Str = embed "../../test/before-empty/zoo.json"

test "data from before areas were reported empty opens with the same lists and the same log" {
  with_old_data(data_before_empty, log_before_empty, () => {
    ann = signed_in("ann")

    // `zoo_before_empty` is what GET /zoo gave then. It has since gained `missing` and `check_ins`,
    // so those are taken out, but only where they have the values that an upgrade should give.
    zoo = ann.get("/zoo").body.replace(`,"missing":false`, "").replace(`,"check_ins":[]`, "")
    expect zoo.replace(`,"check_ins":[{"number":0,"by":"bo"}]`, "") == zoo_before_empty

    confirmed = confirmed_hazard("leo", "ann", "den")
    expect_hazard(ann.post("/areas/den/check-in", ""), "200 alarm", confirmed)
    expect outcome(report_empty(ann, "den")) == "200 recorded"
    start([])
    expect whereabouts_of("leo") == `den ["yard"]` and whereabouts_of("ox") == `yard ["yard"]`
  })
}

// The server wrote this folder before an animal could be missing, or a check-in had a number. After
// `build_zoo_with_hatch`, Ann checked in to the yard. Bo checked in to the hall, checked out and
// reported the den empty. Sue and then Cat checked in to the den, which raised two alarms.
const data_before_missing = embed "../../test/before-missing/data/"
const log_before_missing: Str = embed "../../test/before-missing/log.json"

test "data from before animals went missing opens with the same people and the same log" {
  with_old_data(data_before_missing, log_before_missing, () => {
    (ann, sue) = (signed_in("ann"), signed_in("sue"))
    expect area_named("den").json_at("people") == `["sue","cat"]`
    expect area_named("yard").json_at("people") == `["ann"]`
    expect animal_named("leo").json_at("missing") == "false"
    expect area_named("yard").json_at("check_ins") == `[{"number":0,"by":"ann"}]`

    expect outcome(check_out(ann, "yard", 8)) == "409 no_such_check_in"
    expect outcome(check_out(ann, "yard", 0)) == "200 recorded"
    expect check_in(sue, "den") == 16
    expect outcome(check_out(sue, "den", 0)) == "409 no_such_check_in"
    start([])
    expect area_named("den").json_at("people") == `["sue","cat"]`
    expect area_named("den").json_at("check_ins")
      == `[{"number":0,"by":"cat"},{"number":16,"by":"sue"}]`
  })
}
