// Requests that are sent again under an idempotency key.
import server/scenarios
import ../main { with_server }
import ./helpers {
  be_granted, build_zoo, cycle, door_named, outcome, report_closed, sight, signed_in,
  whereabouts_of,
}

with scenarios

test "an idempotency key never replays a grant" {
  with_server(() => {
    build_zoo()
    (ann, bo) = (signed_in("ann").with_header("idempotency-key", "k"), signed_in("bo"))
    _ = report_closed(bo, "slide", be_granted(ann, "slide"))
    _ = bo.post("/areas/yard/check-in", "")
    expect outcome(ann.post("/doors/slide/open", "")) == "409 unsafe"
  })
}

test "a late retry of a closing is logged, and doesn't close a door that was granted since" {
  with_server(() => {
    build_zoo()
    ann = signed_in("ann")
    (k1, k2) = (ann.with_header("idempotency-key", "k1"), ann.with_header("idempotency-key", "k2"))
    first = report_closed(k1, "gate", be_granted(ann, "gate"))
    expect outcome(first) == "200 recorded" and first.int_at("number") == 8
    expect be_granted(ann, "gate") == 9
    expect report_closed(k1, "gate", 7).body == first.body
    expect report_closed(k1, "slide", 7).status() == 409
    expect outcome(report_closed(k2, "gate", 7)) == "409 no_such_grant"
    expect door_named("gate").json_at("open") == "true"
    expect door_named("gate").json_at("grants") == `[{"number":9,"by":"ann"}]`

    log = signed_in("sue").get("/log?after=9")
    expect log.text_at("entries.0.decision.outcome") == "repeated"
    expect log.text_at("entries.1.decision.reason") == "bad_key"
  })
}

test "a late retry of a sighting doesn't settle where an animal is" {
  with_server(() => {
    build_zoo()
    (ann, sue) = (signed_in("ann"), signed_in("sue"))
    (k1, k2) = (ann.with_header("idempotency-key", "k1"), ann.with_header("idempotency-key", "k2"))
    first = sight(k1, "den", ["leo"])
    expect outcome(first) == "200 recorded" and first.int_at("number") == 7
    cycle(ann, "slide")
    expect sight(k1, "den", ["leo"]).body == first.body
    for door in ["slide", "gate"] {
      expect outcome(sue.delete("/doors/{door}")) == "200 recorded"
    }

    expect whereabouts_of("leo") == `den ["den","yard"]`
    expect outcome(sue.delete("/areas/yard")) == "409 area_in_use"

    expect outcome(sight(k2, "den", ["leo"])) == "200 recorded"
    expect outcome(sue.delete("/areas/yard")) == "200 recorded"
  })
}

// README.md's advice on resending rests on this.
test "a refused report stays refused under its key, and counts under a new one" {
  (path, body) = each(
    ("/areas/pen/check-in", ""),
    ("/areas/pen/sighting", `{"animals":["leo"]}`),
    ("/areas/pen/empty", ""),
    ("/animals/leo/move", `{"to":"pen"}`),
  )

  with_server(() => {
    build_zoo()
    ann = signed_in("ann")
    (k1, k2) = (ann.with_header("idempotency-key", "k1"), ann.with_header("idempotency-key", "k2"))
    refused = k1.post(path, body)
    expect outcome(refused) == "404 no_such_area"
    _ = signed_in("sue").put("/areas/pen", `{"kind":"den"}`)

    before = ann.get("/zoo").body
    again = k1.post(path, body)
    expect again.status() == 404 and again.body == refused.body and ann.get("/zoo").body == before
    expect outcome(k2.post(path, body)) == "200 recorded"
  })
}
