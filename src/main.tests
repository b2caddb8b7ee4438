// These tests run the real server on a simulated network, disk and clock.
import json
import random
import tasks
import server/access_test { Customer }
import server/request_search
import server/scenarios {
  anonymous, main_host, power_loss, run_command, set_disk_fault, start, wait,
}
import server/two_worlds
import ./scenes/helpers {
  add_animal, animal_named, area_named, be_granted, build_zoo, build_zoo_with_hatch, check_in,
  check_out, door_between, names_in, outcome, report_closed, report_empty, row_named, sight,
  signed_in, token_of, token_settings,
}

with scenarios

pub fn with_server(scene: fn()) { with_tokens(token_settings(), scene) }

pub fn with_tokens(settings: [Str], scene: fn()) { scenarios.run(main, settings: settings, scene) }

// The scene starts it, by `start([])`.
pub fn with_stopped_server(scene: fn()) {
  scenarios.run(main, autostart: false, settings: token_settings(), scene)
}

test "only a supervisor adds an area" {
  with_server(() => {
    den = `{"kind":"den"}`
    expect anonymous().put("/areas/den", den).status() == 401
    expect signed_in("mallory").put("/areas/den", den).status() == 401
    expect signed_in("ann").put("/areas/den", den).status() == 403
    expect signed_in("sue").put("/areas/den", den).status() == 200
  })
}

test "the server doesn't start if one token has both roles" {
  scenarios.run(main, autostart: false, () => {
    token = token_of("ann")
    expect run_command("KEEPER_TOKENS=ann:{token} SUPERVISOR_TOKENS=sue:{token}").exit_code == 2
  })
}

test "requests and refusals stay in the log through a power loss" {
  with_server(() => {
    (ann, sue) = (signed_in("ann"), signed_in("sue"))
    added = sue.put("/areas/den", `{"kind":"den"}`)
    refused = ann.put("/areas/yard", `{"kind":"yard"}`)
    power_loss()
    start([])

    expect sue.get("/log").body == "\{\"entries\":[{added.body},{refused.body}],\"last\":2}"
    expect refused.int_at("number") == 2 and refused.text_at("at").starts_with("2027-03-01T09:")
    expect refused.text_at("by") == "ann" and refused.text_at("role") == "keeper"
    expect refused.json_at("request") == `{"action":"set_area","area":"yard","kind":"yard"}`
    expect refused.json_at("decision") == `{"outcome":"refused","reason":"supervisors_only"}`
  })
}

test "only a supervisor reads the log, a page at a time" {
  with_server(() => {
    sue = signed_in("sue")
    for i in 1..=5 { _ = sue.put("/areas/den-{i}", `{"kind":"den"}`) }
    expect anonymous().get("/log").status() == 401
    expect signed_in("ann").get("/log").status() == 403

    page = sue.get("/log?after=2&limit=2")
    expect page.int_at("entries.size") == 2 and page.int_at("last") == 5
    expect page.text_at("entries.0.request.area") == "den-3"
    expect sue.get("/log?after=5").int_at("entries.size") == 0
    expect sue.get("/log?{each("limit=0", "limit=201", "after=-1")}").status() == 400
  })
}

test "a supervisor edits the layout, and a keeper can only see it" {
  with_server(() => {
    build_zoo()
    (ann, sue) = (signed_in("ann"), signed_in("sue"))
    expect outcome(ann.put("/doors/gate", door_between("den", "hall"))) == "403 supervisors_only"
    expect outcome(ann.delete("/doors/gate")) == "403 supervisors_only"
    expect outcome(ann.delete("/areas/hall")) == "403 supervisors_only"
    expect outcome(sue.delete("/areas/hall")) == "409 area_in_use"
    expect sue.delete("/doors/gate").status() == 200
    expect sue.delete("/areas/hall").status() == 200

    zoo = ann.get("/zoo")
    expect zoo.int_at("areas.size") == 2 and area_named("yard").text_at("kind") == "yard"
    expect zoo.json_at("doors")
      == `[{"name":"slide","from":"den","to":"yard","open":false,"grants":[]}]`
    expect anonymous().get("/zoo").status() == 401
  })
}

test "GET /zoo lists the areas, the doors and the animals in order of their names" {
  with_server(() => {
    build_zoo_with_hatch()
    add_animal("nala", "den", dangerous: true)
    add_animal("dot", "yard", dangerous: false)
    zoo = signed_in(each("ann", "sue")).get("/zoo")
    expect names_in(zoo, "areas") == ["den", "hall", "yard"]
    expect names_in(zoo, "doors") == ["gate", "hatch", "slide"]
    expect names_in(zoo, "animals") == ["dot", "leo", "nala"]
  })
}

test "keepers move animals, and supervisors add, mark and remove them" {
  with_server(() => {
    build_zoo()
    (ann, sue) = (signed_in("ann"), signed_in("sue"))
    (goat, harmless) = (`{"name":"goat","area":"yard","dangerous":false}`, `{"dangerous":false}`)
    expect outcome(ann.post("/animals", goat)) == "403 supervisors_only"
    expect outcome(ann.post("/animals/leo/mark", harmless)) == "403 supervisors_only"
    expect outcome(ann.delete("/animals/leo")) == "403 supervisors_only"
    expect sue.post("/animals", `{"name":"goat","area":"yard"}`).status() == 400

    expect ann.post("/animals/leo/move", `{"to":"yard"}`).status() == 200
    expect ann.get("/zoo").json_at("animals")
      == `[{"name":"leo","area":"yard","dangerous":true,"may_be_in":["yard"],"missing":false}]`
    expect sue.post("/animals/leo/mark", harmless).status() == 200
    expect animal_named("leo").json_at("dangerous") == "false"
    expect sue.delete("/animals/leo").status() == 200
    expect outcome(ann.post("/animals/leo/move", `{"to":"den"}`)) == "404 no_such_animal"
  })
}

test "the server doesn't start with a name that no path can hold" {
  name = each(".", "..", "..;a", "a;.", "a/../b", `a\.`)
  (keeper, supervisor) = each((name, "sue"), ("ann", name))
  scenarios.run(main, autostart: false, () => {
    keepers = "KEEPER_TOKENS='{keeper}:{token_of("ann")}'"
    supervisors = "SUPERVISOR_TOKENS='{supervisor}:{token_of("sue")}'"
    expect run_command("{keepers} {supervisors}").exit_code == 2
  })
}

test "a malformed request is logged too" {
  with_server(() => {
    build_zoo()
    ann = signed_in("ann")
    (path, body, status) = each(
      ("/animals/leo/move", "\{", 400),
      ("/animals/leo/move", `{"to":"The Yard"}`, 400),
      ("/doors/Slide/open", "", 404),
    )

    expect ann.post(path, body).status() == status
    log = signed_in("sue").get("/log?after=6")
    expect log.int_at("entries.size") == 1 and log.text_at("entries.0.by") == "ann"
    expect log.text_at("entries.0.request.path") == path
    expect log.json_at("entries.0.decision") == `{"outcome":"refused","reason":"malformed"}`
  })
}

// This runs many times, each with a different fault inside `simulate`: a crash, a power loss, a
// full disk or a failed sync, at each write and sync in turn.
test "whatever fails, an answer that was sent is in the log, and the doors agree with the log" {
  set_time_limit(5m)
  with_server(() => {
    build_zoo()
    (ann, sue) = (signed_in("ann"), signed_in("sue"))
    _ = ann.post("/areas/hall/check-in", "")
    doors = ["gate", "slide"]
    replies = simulate(() => tasks.map(doors, door => ann.post("/doors/{door}/open", "")))

    (log, zoo) = (sue.get("/log"), sue.get("/zoo"))
    for reply in replies {
      if reply.end is :status(200 | 409) { expect log.contains(reply.body) }
    }

    for door in doors {
      grant = "\"door\":\"{door}\"},\"decision\":\{\"outcome\":\"granted\""
      expect row_named(zoo, "doors", door).json_at("open") == "{log.contains(grant)}"
    }

    expect zoo.body.count(`"open":true`) <= 1
  })
}

// Unlike `set_disk_fault(:full)`, this leaves the store the room that it had set aside.
fn set_free_bytes(count: Int) { main_host().edit_disk(disk => disk.free_bytes = count) }

test "a full disk doesn't let a supervisor open a door on someone who has just checked in" {
  with_server(() => {
    build_zoo()
    set_free_bytes(0)
    entered = signed_in("ann").post("/areas/yard/check-in", "")
    expect outcome(signed_in("sue").post("/doors/slide/open", "")) == "409 unsafe"
    expect outcome(entered) == "200 recorded"
  })
}

// Sends each kind of report that can reveal danger, in each role that may, and then asks for a safe
// door in each role. Returns the statuses of the reports, and of the openings.
fn report_and_open() -> (List<Int>, List<Int>) {
  (ann, sue) = (signed_in("ann"), signed_in("sue"))
  reports = [ann, sue].flat_map(person => [
    person.post("/areas/hall/check-in", "").status(),
    person.post("/animals/leo/move", `{"to":"den"}`).status(),
    sight(person, "den", ["leo"]).status(),
  ])

  mark = sue.post("/animals/leo/mark", `{"dangerous":true}`).status()
  (reports + [mark], [ann, sue].map(person => person.post("/doors/slide/open", "").status()))
}

test "however little room is left, no door is granted while reports are turned away" {
  set_time_limit(5m)
  with_server(() => {
    build_zoo()
    set_free_bytes(0)
    var rng = random.new(1)
    loop {
      (reports, openings) = report_and_open()
      expect reports.all(status => status == 200) or openings == [507, 507]
      if reports.all(status => status == 507) { break }

      // These use up the room sooner, since their paths are logged and can't be compressed.
      for _ in 0..10 {
        door = List.filled_by(100, _ => rng.below(1 << 32).hex(8)).join("")
        _ = signed_in("bo").post("/doors/{door}/close", "")
      }
    }

    set_free_bytes(1 << 30)
    wait(1m)
    expect report_and_open() == ([200, 200, 200, 200, 200, 200, 200], [200, 200])
  })
}

test "no door is granted while the largest sighting is turned away" {
  set_time_limit(5m)
  free_bytes = each(0, 4_000, 16_000, 70_000, 200_000, 1_000_000)
  with_server(() => {
    build_zoo()
    (ann, sue) = (signed_in("ann"), signed_in("sue"))
    var rng = random.new(1)
    herd = List.filled_by(100, _ => List.filled_by(8, _ => rng.below(1 << 32).hex(8)).join(""))
    for name in herd {
      body = json.object().put("name", name).put("area", "den").put("dangerous", true).finish()
      expect sue.post("/animals", body).status() == 200
    }

    set_free_bytes(free_bytes)
    var turned_away = 0
    while turned_away < 3 {
      sighting = sight(ann, "den", herd).status()
      opening = ann.post("/doors/gate/open", "").status()
      if sighting == 200 { continue }
      expect (sighting, opening) == (507, 507)
      wait(50s)
      expect ann.post("/doors/gate/open", "").status() == 507
      turned_away += 1
    }

    set_free_bytes(1 << 30)
    wait(1m)
    expect outcome(sight(ann, "den", herd)) == "200 recorded"
    _ = be_granted(ann, "gate")
  })
}

// There are more of them than the 512 that the server runs at once, so some have to queue.
test "a busy server still records reports whose senders have hung up" {
  with_server(() => {
    build_zoo()
    ann = signed_in("ann").with_timeout(1s)
    set_disk_fault(:slow(2s))
    _ = tasks.map_index(600, 600, _ => ann.post("/animals/leo/move", `{"to":"yard"}`))
    set_disk_fault(:ok)
    wait(1m)
    expect signed_in("sue").get("/log").int_at("last") == 6 + 600
  })
}

// Sends each write once, to show the search below a request that works. The zoo has no customers
// to keep apart, so `name` only makes each call's names different.
fn use_every_route(name: Str) -> Customer {
  (ann, sue) = (signed_in("ann"), signed_in("sue"))
  (den, yard, slide, leo) = ("{name}-den", "{name}-yard", "{name}-slide", "{name}-leo")
  for area in [den, yard, "spare"] { _ = sue.put("/areas/{area}", `{"kind":"den"}`) }
  for door in [slide, "spare"] { _ = sue.put("/doors/{door}", door_between(den, yard)) }
  for animal in [leo, "spare"] {
    body = json.object().put("name", animal).put("area", yard).put("dangerous", false).finish()
    _ = sue.post("/animals", body)
  }

  for table in ["areas", "doors", "animals"] { _ = sue.delete("/{table}/spare") }
  _ = sue.post("/animals/{leo}/mark", `{"dangerous":true}`)
  _ = ann.post("/animals/{leo}/move", json.object().put("to", den).finish())
  _ = report_closed(ann, slide, be_granted(ann, slide))
  _ = report_empty(ann, yard)
  _ = sight(ann, den, [leo])
  _ = check_out(ann, yard, check_in(ann, yard))
  _ = check_in(ann, yard)
  _ = sue.delete("/areas/{yard}/people/ann")
  Customer { people: [sue, ann] }
}

test "no sequence of requests breaks a rule, panics or gets a 500" (seed: request_search.Seed) {
  request_search.run(with_server, seed, use_every_route)
}

test "each route needs a real token, and only keepers' routes take a keeper's" {
  set_time_limit(5m)
  access_test.run(with_server, with_roles, [:shared("/*")])
}

// A route that's added later is for supervisors, until it's listed here.
fn with_roles(name: Str) -> Customer {
  for_keepers = [
    "/doors/:door/open", "/doors/:door/close", "/areas/:area/check-in", "/areas/:area/check-out",
    "/animals/:animal/move", "/areas/:area/sighting", "/areas/:area/empty", "/zoo", "/alarms",
  ]

  refused = (signed_in("ann"), "/* except {for_keepers.join(" ")}")
  Customer { ..use_every_route(name), refused: [refused] }
}

// A refusal changes nothing in the zoo, so only the log knows what was asked.
test "a keeper can't tell what's in someone else's entry in the log" {
  set_time_limit(5m)
  two_worlds.run(with_server, worlds => {
    build_zoo()
    (ann, bo) = (signed_in("ann"), signed_in("bo"))
    _ = worlds.secretly_either(
      owner: signed_in("sue"),
      outsiders: [bo, anonymous()],
      () => ann.post("/animals/leo/mark", `{"dangerous":false}`),
      () => ann.delete("/doors/slide"),
    )

    expect outcome(bo.post("/doors/nowhere/open", "")) == "404 no_such_door"
    expect outcome(bo.delete("/areas/den")) == "403 supervisors_only"
    expect outcome(check_out(bo, "den", 1)) == "409 not_checked_in"
    expect outcome(report_empty(bo, "yard")) == "200 recorded"
  })
}

// The proofs begin with an Action, so this is what ties it to the request that was sent.
test "each route logs just what was sent, as its sender's, whether or not they may do it" {
  (name, role) = each(("ann", "keeper"), ("sue", "supervisor"))
  routes = [
    ("PUT /areas/a", `{"kind":"corridor"}`, `"set_area","area":"a","kind":"corridor"`),
    ("PUT /areas/b", `{"kind":"den"}`, `"set_area","area":"b","kind":"den"`),
    ("PUT /doors/d", `{"from":"a","to":"b"}`, `"set_door","door":"d","from":"a","to":"b"`),
    ("POST /doors/d/open", "", `"open_door","door":"d"`),
    ("POST /doors/d/close", `{"grant":4}`, `"close_door","door":"d","grant":4`),
    ("DELETE /doors/d", "", `"remove_door","door":"d"`),
    (
      "POST /animals",
      `{"name":"x","area":"a","dangerous":true}`,
      `"add_animal","animal":"x","area":"a","dangerous":true`,
    ),
    ("POST /animals/x/mark", `{"dangerous":false}`, `"mark_animal","animal":"x","dangerous":false`),
    ("POST /animals/x/move", `{"to":"b"}`, `"move_animal","animal":"x","to":"b"`),
    (
      "POST /areas/b/sighting",
      `{"animals":["x","x"]}`,
      `"sight_animals","area":"b","animals":["x","x"]`,
    ),
    ("POST /areas/a/empty", "", `"report_empty","area":"a"`),
    ("DELETE /animals/x", "", `"remove_animal","animal":"x"`),
    ("POST /areas/a/check-in", "", `"check_in","area":"a"`),
    ("POST /areas/a/check-out", `{"check_in":13}`, `"check_out","area":"a","check_in":13`),
    ("DELETE /areas/a/people/bo", "", `"check_out_other","area":"a","person":"bo"`),
    ("DELETE /areas/a", "", `"remove_area","area":"a"`),
  ]

  with_server(() => {
    for i, (line, body, logged) in routes {
      (method, path) = line.cut(' ')
      reply = signed_in(name).call(method, path else "", body)
      expect reply.json_at("request") == "\{\"action\":{logged}\}"
      expect reply.text_at("by") == name and reply.text_at("role") == role
      expect (reply.status() == 200) == (reply.text_at("decision.outcome") != "refused")
      expect signed_in("sue").get("/log?after={i}").json_at("entries") == "[{reply.body}]"
    }
  })
}
