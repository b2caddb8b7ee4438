// What the log holds, and that it outlasts crashes and disk faults.
import tasks
import server/scenarios { power_loss, start }
import ../main { with_server }
import ./helpers { build_zoo, row_named, signed_in }

with scenarios

// The proofs begin with an Action, so this is what ties it to the request that was sent.
test "each route logs just what was sent, as its sender's, whether or not they may do it" {
  (name, role) = each(("ann", "keeper"), ("sue", "supervisor"))
  routes = [
    ("PUT /areas/a", `{"kind":"corridor"}`, `"set_area","area":"a","kind":"corridor"`),
    ("PUT /areas/b", `{"kind":"den"}`, `"set_area","area":"b","kind":"den"`),
    ("PUT /doors/d", `{"from":"a","to":"b"}`, `"set_door","door":"d","from":"a","to":"b"`),
    ("POST /doors/d/open", "", `"open_door","door":"d"`),
    ("POST /doors/d/close", `{"grant":4}`, `"close_door","door":"d","grant":4`),
    ("DELETE /doors/d", "", `"remove_door","door":"d"`),
    (
      "POST /animals",
      `{"name":"x","area":"a","dangerous":true}`,
      `"add_animal","animal":"x","area":"a","dangerous":true`,
    ),
    ("POST /animals/x/mark", `{"dangerous":false}`, `"mark_animal","animal":"x","dangerous":false`),
    ("POST /animals/x/move", `{"to":"b"}`, `"move_animal","animal":"x","to":"b"`),
    (
      "POST /areas/b/sighting",
      `{"animals":["x","x"]}`,
      `"sight_animals","area":"b","animals":["x","x"]`,
    ),
    ("POST /areas/a/empty", "", `"report_empty","area":"a"`),
    ("DELETE /animals/x", "", `"remove_animal","animal":"x"`),
    ("POST /areas/a/check-in", "", `"check_in","area":"a"`),
    ("POST /areas/a/check-out", `{"check_in":13}`, `"check_out","area":"a","check_in":13`),
    ("DELETE /areas/a/people/bo", "", `"check_out_other","area":"a","person":"bo"`),
    ("DELETE /areas/a", "", `"remove_area","area":"a"`),
  ]

  with_server(() => {
    for i, (line, body, logged) in routes {
      (method, path) = line.cut(' ')
      reply = signed_in(name).call(method, path else "", body)
      expect reply.json_at("request") == "\{\"action\":{logged}\}"
      expect reply.text_at("by") == name and reply.text_at("role") == role
      expect (reply.status() == 200) == (reply.text_at("decision.outcome") != "refused")
      expect signed_in("sue").get("/log?after={i}").json_at("entries") == "[{reply.body}]"
    }
  })
}

test "a malformed request is logged too" {
  with_server(() => {
    build_zoo()
    ann = signed_in("ann")
    (path, body, status) = each(
      ("/animals/leo/move", "\{", 400),
      ("/animals/leo/move", `{"to":"The Yard"}`, 400),
      ("/doors/Slide/open", "", 404),
    )

    expect ann.post(path, body).status() == status
    log = signed_in("sue").get("/log?after=6")
    expect log.int_at("entries.size") == 1 and log.text_at("entries.0.by") == "ann"
    expect log.text_at("entries.0.request.path") == path
    expect log.json_at("entries.0.decision") == `{"outcome":"refused","reason":"malformed"}`
  })
}

test "requests and refusals stay in the log through a power loss" {
  with_server(() => {
    (ann, sue) = (signed_in("ann"), signed_in("sue"))
    added = sue.put("/areas/den", `{"kind":"den"}`)
    refused = ann.put("/areas/yard", `{"kind":"yard"}`)
    power_loss()
    start([])

    expect sue.get("/log").body == "\{\"entries\":[{added.body},{refused.body}],\"last\":2}"
    expect refused.int_at("number") == 2 and refused.text_at("at").starts_with("2027-03-01T09:")
    expect refused.text_at("by") == "ann" and refused.text_at("role") == "keeper"
    expect refused.json_at("request") == `{"action":"set_area","area":"yard","kind":"yard"}`
    expect refused.json_at("decision") == `{"outcome":"refused","reason":"supervisors_only"}`
  })
}

// This runs many times, each with a different fault inside `simulate`: a crash, a power loss, a
// full disk or a failed sync, at each write and sync in turn.
test "whatever fails, an answer that was sent is in the log, and the doors agree with the log" {
  set_time_limit(5m)
  with_server(() => {
    build_zoo()
    (ann, sue) = (signed_in("ann"), signed_in("sue"))
    _ = ann.post("/areas/hall/check-in", "")
    doors = ["gate", "slide"]
    replies = simulate(() => tasks.map(doors, door => ann.post("/doors/{door}/open", "")))

    (log, zoo) = (sue.get("/log"), sue.get("/zoo"))
    for reply in replies {
      if reply.end is :status(200 | 409) { expect log.contains(reply.body) }
    }

    for door in doors {
      grant = "\"door\":\"{door}\"},\"decision\":\{\"outcome\":\"granted\""
      expect row_named(zoo, "doors", door).json_at("open") == "{log.contains(grant)}"
    }

    expect zoo.body.count(`"open":true`) <= 1
  })
}
