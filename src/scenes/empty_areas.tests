// Reports that an area is empty. missing.tests has those that find an animal nowhere.
import tasks
import server/scenarios { power_loss, start }
import ../main { with_server }
import ./helpers {
  area_named, be_granted, build_zoo, build_zoo_with_hatch, confirmed_hazard, cycle, expect_hazard,
  expect_malformed, missing_animals, outcome, report_closed, report_empty, sight, signed_in,
  unconfirmed_hazard, whereabouts_of,
}

with scenarios

test "a door is granted once the area behind it has been reported empty" {
  with_server(() => {
    build_zoo_with_hatch()
    ann = signed_in("ann")
    _ = ann.post("/areas/hall/check-in", "")
    cycle(ann, "slide")
    expect outcome(ann.post("/doors/gate/open", "")) == "409 unsafe"
    report = report_empty(ann, "yard")
    expect outcome(report) == "200 recorded"
    expect report.json_at("request") == `{"action":"report_empty","area":"yard"}`
    expect whereabouts_of("leo") == `den ["den"]`
    start([])
    expect whereabouts_of("leo") == `den ["den"]`

    confirmed = confirmed_hazard("leo", "ann", "hall")
    expect_hazard(ann.post("/doors/hatch/open", ""), "409 unsafe", confirmed)
    _ = be_granted(ann, "gate")
  })
}

test "an empty area comes off every list, and no other area does, and nobody is checked out" {
  with_server(() => {
    build_zoo_with_hatch()
    (ann, bo) = (signed_in("ann"), signed_in("bo"))
    _ = signed_in("sue").post("/animals", `{"name":"dot","area":"den","dangerous":false}`)
    for door in ["slide", "gate"] { cycle(ann, door) }
    for animal in ["dot", "leo"] { expect whereabouts_of(animal) == `den ["den","hall","yard"]` }
    expect outcome(bo.post("/areas/yard/check-in", "")) == "200 alarm"

    expect outcome(bo.post("/areas/yard/empty", `{}`)) == "200 recorded"
    for animal in ["dot", "leo"] { expect whereabouts_of(animal) == `den ["den","hall"]` }
    expect ann.get("/alarms").json_at("alarms") == "[]"
    expect area_named("yard").json_at("people") == `["bo"]`
  })
}

test "once its own area is reported empty, decisions go by an animal's list alone" {
  with_server(() => {
    build_zoo_with_hatch()
    ann = signed_in("ann")
    _ = ann.post("/areas/hall/check-in", "")
    cycle(ann, "slide")
    expect outcome(report_empty(ann, "den")) == "200 recorded"
    expect whereabouts_of("leo") == `den ["yard"]`
    power_loss()
    start([])
    expect whereabouts_of("leo") == `den ["yard"]`

    refused = ann.post("/doors/gate/open", "")
    expect_hazard(refused, "409 unsafe", unconfirmed_hazard("leo", "ann", "hall"))
    _ = be_granted(ann, "hatch")
    expect outcome(ann.post("/areas/den/check-in", "")) == "200 recorded"
    expect ann.get("/alarms").json_at("alarms") == "[]"
    slide = ann.post("/doors/slide/open", "")
    expect_hazard(slide, "409 unsafe", unconfirmed_hazard("leo", "ann", "den"))
  })
}

test "an animal that may be back in its own area is unconfirmed until it's seen" {
  with_server(() => {
    build_zoo_with_hatch()
    (ann, bo, sue) = (signed_in("ann"), signed_in("bo"), signed_in("sue"))
    cycle(ann, "slide")
    _ = report_empty(ann, "den")
    cycle(ann, "slide")
    expect whereabouts_of("leo") == `den ["den","yard"]`
    hazard = unconfirmed_hazard("leo", "bo", "den")
    expect_hazard(bo.post("/areas/den/check-in", ""), "200 alarm", hazard)

    start([])
    expect ann.get("/alarms").json_at("alarms") == "[{hazard}]"
    expect_hazard(sue.post("/animals/leo/mark", `{"dangerous":true}`), "200 alarm", hazard)

    confirmed = confirmed_hazard("leo", "bo", "den")
    expect_hazard(sight(ann, "den", ["leo"]), "200 alarm", confirmed)
    expect whereabouts_of("leo") == `den ["den"]`
  })
}

test "an animal's own area can't be removed, even once it's off its list" {
  with_server(() => {
    build_zoo_with_hatch()
    (ann, sue) = (signed_in("ann"), signed_in("sue"))
    cycle(ann, "slide")
    _ = report_empty(ann, "den")
    for door in ["slide", "hatch"] {
      expect outcome(sue.delete("/doors/{door}")) == "200 recorded"
    }

    expect outcome(sue.delete("/areas/den")) == "409 area_in_use"
    _ = sight(ann, "yard", ["leo"])
    expect outcome(sue.delete("/areas/den")) == "200 recorded"
  })
}

test "an area stays on the lists while an animal could walk into it" {
  area = each("den", "yard")
  with_server(() => {
    build_zoo()
    (ann, bo) = (signed_in("ann"), signed_in("bo"))
    _ = ann.post("/areas/hall/check-in", "")
    cycle(ann, "slide")
    grant = be_granted(ann, "slide")
    expect outcome(report_empty(ann, area)) == "409 door_is_open"
    expect whereabouts_of("leo") == `den ["den","yard"]`

    confirmed = confirmed_hazard("leo", "ann", "hall")
    expect_hazard(ann.post("/doors/gate/open", ""), "409 unsafe", confirmed)
    expect outcome(bo.post("/areas/{area}/check-in", "")) == "200 alarm"
    _ = report_closed(ann, "slide", grant)
    expect whereabouts_of("leo") == `den ["den","yard"]`
  })
}

test "a report that an area is empty is refused while a door of it counts as open" {
  with_server(() => {
    build_zoo_with_hatch()
    (ann, bo) = (signed_in("ann"), signed_in("bo"))
    (k1, k2) = (ann.with_header("idempotency-key", "k1"), ann.with_header("idempotency-key", "k2"))
    unchanged = `den ["den","yard"]`
    expect be_granted(bo, "slide") == 8
    refused = report_empty(k1, "den")
    expect outcome(refused) == "409 door_is_open" and refused.int_at("number") == 9
    expect whereabouts_of("leo") == unchanged

    expect outcome(report_closed(bo, "slide", 8)) == "200 recorded"
    again = report_empty(k1, "den")
    expect again.status() == 409
      and again.body == refused.body
      and whereabouts_of("leo") == unchanged

    expect outcome(report_empty(k2, "den")) == "200 recorded"
    expect whereabouts_of("leo") == `den ["yard"]` and missing_animals().is_empty()

    // It makes no difference that no animal could be there.
    _ = be_granted(bo, "hatch")
    for area in ["den", "hall"] {
      expect outcome(report_empty(ann, area)) == "409 door_is_open"
    }
  })
}

test "if a report races a closing, it only clears the area by coming last" {
  with_server(() => {
    build_zoo()
    grant = be_granted(signed_in("ann"), "slide")
    (closed, searched) = simulate(
      only: [],
      () => tasks.all(
        () => report_closed(signed_in("ann"), "slide", grant).int_at("number"),
        () => report_empty(signed_in("bo"), "yard"),
      ),
    )

    is_last = closed < searched.int_at("number")
    expect outcome(searched) == if is_last { "200 recorded" } else { "409 door_is_open" }
    expect whereabouts_of("leo") == if is_last { `den ["den"]` } else { `den ["den","yard"]` }
  })
}

test "a report that's repeated, refused or about an area on no list changes no list" {
  with_server(() => {
    build_zoo_with_hatch()
    (ann, sue) = (signed_in("ann"), signed_in("sue"))
    k1 = ann.with_header("idempotency-key", "k1")
    cycle(ann, "slide")
    first = report_empty(k1, "yard")
    expect outcome(first) == "200 recorded" and first.int_at("number") == 10
    cycle(ann, "slide")

    unchanged = `den ["den","yard"]`
    expect report_empty(k1, "yard").body == first.body and whereabouts_of("leo") == unchanged
    expect outcome(report_empty(ann, "pond")) == "404 no_such_area"
    expect whereabouts_of("leo") == unchanged
    malformed = [`{"animals":["leo"]}`, `{"animals":[]}`, "[]", "null", " ", "empty"]
    for body in malformed {
      expect ann.post("/areas/yard/empty", body).status() == 400
        and whereabouts_of("leo") == unchanged
    }

    expect outcome(report_empty(ann, "hall")) == "200 recorded"
      and whereabouts_of("leo") == unchanged

    log = sue.get("/log?after=12")
    expect log.int_at("entries.size") == 3 + malformed.size
    expect log.text_at("entries.0.decision.outcome") == "repeated"
    expect log.body.count(`"reason":"malformed"`) == malformed.size
  })
}

test "a report that names an animal in its query doesn't clear the area of the others" {
  with_server(() => {
    build_zoo()
    ann = signed_in("ann")
    cycle(ann, "slide")
    reply = ann.post("/areas/den/empty?animals=nala", "")
    expect whereabouts_of("leo") == `den ["den","yard"]`
    expect_malformed(reply)
  })
}

table QueryPart | written: Str {
  animals       | "animals"
  person        | "person=ann"
  nala          | "nala"
  equals        | "="
  ampersand     | "&"
  semicolon     | ";"
  question_mark | "?"
  space         | "%20"
  not_utf_8     | "%FF"
  cut_off       | "%"
}

test "a report only counts if it says nothing but that the area is empty" (
  reports: [([QueryPart?; 3], Bool); 8],
) {
  set_time_limit(120s)
  with_server(() => {
    build_zoo()
    ann = signed_in("ann")
    for (parts, has_body) in reports {
      cycle(ann, "slide")
      query = parts.filter_map(part => part?.written).join("")
      reply = ann.post("/areas/den/empty?{query}", if has_body { `{}` } else { "" })
      if query.is_empty() {
        expect outcome(reply) == "200 recorded" and whereabouts_of("leo") == `den ["yard"]`
      } else {
        expect whereabouts_of("leo") == `den ["den","yard"]`
        expect_malformed(reply)
      }
    }
  })
}
