// Fills the built server to its limits, with the longest names, and tries it before and after a
// kill. The areas are in one row, so a dangerous animal's path is as long as it can be.
import exec
import json
import tasks
import web
import ./server {
  add_animal, add_area, add_door, be_granted, call, check, report_closed, sight, signed_in, start,
}

const most = 10_000

fn name(i: Int) -> Text { i.zero_pad(64) }

// Sends the requests for one batch of rows, from several callers at once.
fn each_of(from: Int, to: Int, send: concurrent fn(Int) fails json.Error) {
  _ = tasks.map_index(to - from, 16, i => send(from + i))
}

// Door i leads to area i from the one before. All are open except the last, and door 0, which
// makes the row a ring. Doors are opened as the zoo grows, since that's quicker than at the end.
fn fill(api: web.Client) {
  for from in 0..most by 500 {
    (first_door, to) = (max(from, 1), from + 500)
    each_of(from, to, i => add_area(api, name(i)))
    each_of(first_door, to, i => add_door(api, name(i), name(i - 1), name(i)))
    each_of(first_door, min(to, most - 1), i => { _ = be_granted(api, name(i)) })
  }

  add_door(api, name(0), name(most - 1), name(0))
  each_of(0, most, i => {
    area = if i == 0 { 0 } else { most - 1 }  // Only the first animal has the run of the row.
    add_animal(api, name(i), name(area), dangerous: false)
  })

  _ = call(api, "PUT", "/areas/more", `{"kind":"den"}`, 409)
}

// It's 64 KiB, the most that a request may have, and names the person after a deeply nested list.
fn largest_body(person: Str) -> Text {
  nested = "[".repeat(32_750) + "]".repeat(32_750)
  "\{\"note\":{nested},\"person\":{json.quote(person)}\}".pad_end(65_536)
}

fn main() {
  api = signed_in("sue")
  var process = start(["ann"])
  fill(api)
  _ = call(api, "POST", "/animals/{name(0)}/mark", `{"dangerous":true}`)
  entered = call(api, "POST", "/areas/{name(most - 1)}/check-in").at("number").int()

  _ = exec.stop(process, :kill, 0s)
  process = start(["ann"])
  refused = call(api, "POST", "/doors/{name(most - 1)}/open", status: 409)
  check(refused.at("decision").at("hazard").at("animal").text() == name(0), "the hazard")
  alarm = call(api, "POST", "/areas/{name(most - 2)}/check-in")
  check(alarm.at("decision").at("outcome").text() == "alarm", "the check-in's outcome")
  check(call(api, "GET", "/alarms").at("alarms").items().count() == 1, "the alarms")
  check(call(api, "GET", "/zoo").at("animals").items().count() == most, "the animals")

  log = call(api, "GET", "/log?after=20000&limit=200")
  check(
    log.at("entries").items().count() == 200 and log.at("last").int() == 4 * most + 3,
    "the log",
  )

  _ = call(api, "POST", "/areas/{name(most - 2)}/check-in", largest_body("sue"))
  _ = call(api, "POST", "/areas/{name(most - 2)}/check-in", largest_body("ann"), 400)
  _ = call(api, "POST", "/areas/{name(most - 2)}/check-out", largest_body("ann"), 400)

  // Door 1 is the lion's only way out.
  grant = call(api, "GET", "/zoo").at("doors").item(1).at("grants").item(0).at("number").int()
  report_closed(api, name(1), grant)
  check(call(api, "GET", "/alarms").at("alarms").items().count() == 1, "the alarms after a closing")
  zoo = call(api, "GET", "/zoo")
  check(zoo.at("animals").item(0).at("may_be_in").items().count() == most - 1, "the lion's list")

  // Its own area is shut, and comes off its list. The next has an open door, and is refused.
  _ = call(api, "POST", "/areas/{name(0)}/empty")
  _ = call(api, "POST", "/areas/{name(1)}/empty", status: 409)
  left = call(api, "GET", "/zoo").at("animals").item(0).at("may_be_in").items().count()
  check(left == most - 2, "the lion's list after two areas are reported empty")

  sight(api, name(0), List.filled_by(100, i => name(i)))
  check(call(api, "GET", "/alarms").at("alarms").items().count() == 0, "the alarms once it's seen")

  leaving = json.object().put("check_in", entered).finish().pad_end(65_536)
  _ = call(api, "POST", "/areas/{name(most - 1)}/check-out", leaving)
  check(exec.stop(process, :term, 10s) is :exited(0), "how the server stopped")
}
