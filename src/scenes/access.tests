// Who may call each route, what a keeper may learn, and that no caller can break a rule.
import json
import server/access_test { Customer }
import server/request_search
import server/scenarios { anonymous }
import server/two_worlds
import ../main { with_server }
import ./helpers {
  be_granted, build_zoo, check_in, check_out, door_between, outcome, report_closed, report_empty,
  sight, signed_in,
}

with scenarios

test "only a supervisor adds an area" {
  with_server(() => {
    den = `{"kind":"den"}`
    expect anonymous().put("/areas/den", den).status() == 401
    expect signed_in("mallory").put("/areas/den", den).status() == 401
    expect signed_in("ann").put("/areas/den", den).status() == 403
    expect signed_in("sue").put("/areas/den", den).status() == 200
  })
}

test "only a supervisor reads the log, a page at a time" {
  with_server(() => {
    sue = signed_in("sue")
    for i in 1..=5 { _ = sue.put("/areas/den-{i}", `{"kind":"den"}`) }
    expect anonymous().get("/log").status() == 401
    expect signed_in("ann").get("/log").status() == 403

    page = sue.get("/log?after=2&limit=2")
    expect page.int_at("entries.size") == 2 and page.int_at("last") == 5
    expect page.text_at("entries.0.request.area") == "den-3"
    expect sue.get("/log?after=5").int_at("entries.size") == 0
    expect sue.get("/log?{each("limit=0", "limit=201", "after=-1")}").status() == 400
  })
}

// Sends each write once, to show the search below a request that works. The zoo has no customers
// to keep apart, so `name` only makes each call's names different.
fn use_every_route(name: Str) -> Customer {
  (ann, sue) = (signed_in("ann"), signed_in("sue"))
  (den, yard, slide, leo) = ("{name}-den", "{name}-yard", "{name}-slide", "{name}-leo")
  for area in [den, yard, "spare"] { _ = sue.put("/areas/{area}", `{"kind":"den"}`) }
  for door in [slide, "spare"] { _ = sue.put("/doors/{door}", door_between(den, yard)) }
  for animal in [leo, "spare"] {
    body = json.object().put("name", animal).put("area", yard).put("dangerous", false).finish()
    _ = sue.post("/animals", body)
  }

  for table in ["areas", "doors", "animals"] { _ = sue.delete("/{table}/spare") }
  _ = sue.post("/animals/{leo}/mark", `{"dangerous":true}`)
  _ = ann.post("/animals/{leo}/move", json.object().put("to", den).finish())
  _ = report_closed(ann, slide, be_granted(ann, slide))
  _ = report_empty(ann, yard)
  _ = sight(ann, den, [leo])
  _ = check_out(ann, yard, check_in(ann, yard))
  _ = check_in(ann, yard)
  _ = sue.delete("/areas/{yard}/people/ann")
  Customer { people: [sue, ann] }
}

test "each route needs a real token, and only keepers' routes take a keeper's" {
  set_time_limit(5m)
  access_test.run(with_server, with_roles, [:shared("/*")])
}

// A route that's added later is for supervisors, until it's listed here.
fn with_roles(name: Str) -> Customer {
  for_keepers = [
    "/doors/:door/open", "/doors/:door/close", "/areas/:area/check-in", "/areas/:area/check-out",
    "/animals/:animal/move", "/areas/:area/sighting", "/areas/:area/empty", "/zoo", "/alarms",
  ]

  refused = (signed_in("ann"), "/* except {for_keepers.join(" ")}")
  Customer { ..use_every_route(name), refused: [refused] }
}

// A refusal changes nothing in the zoo, so only the log knows what was asked.
test "a keeper can't tell what's in someone else's entry in the log" {
  set_time_limit(5m)
  two_worlds.run(with_server, worlds => {
    build_zoo()
    (ann, bo) = (signed_in("ann"), signed_in("bo"))
    _ = worlds.secretly_either(
      owner: signed_in("sue"),
      outsiders: [bo, anonymous()],
      () => ann.post("/animals/leo/mark", `{"dangerous":false}`),
      () => ann.delete("/doors/slide"),
    )

    expect outcome(bo.post("/doors/nowhere/open", "")) == "404 no_such_door"
    expect outcome(bo.delete("/areas/den")) == "403 supervisors_only"
    expect outcome(check_out(bo, "den", 1)) == "409 not_checked_in"
    expect outcome(report_empty(bo, "yard")) == "200 recorded"
  })
}

test "no sequence of requests breaks a rule, panics or gets a 500" (seed: request_search.Seed) {
  request_search.run(with_server, seed, use_every_route)
}
