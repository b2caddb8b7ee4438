// The most animals that there may be, with the longest names, each of which may be in 20 areas.
// Every closing here lengthens what's saved of them all, and every empty area shortens it.
import exec
import json
import tasks
import web
import ./server { call, check, signed_in, start }

const animals = 10_000
const areas = 20

fn name(i: Int) -> Text { i.zero_pad(64) }

// Door i leads to area i from the one before. There's one more area than the herd will get to.
fn build_zoo(api: web.Client) {
  for i in 0..=areas { _ = call(api, "PUT", "/areas/{name(i)}", `{"kind":"den"}`) }
  for i in 1..=areas {
    ends = json.object().put("from", name(i - 1)).put("to", name(i))
    _ = call(api, "PUT", "/doors/{name(i)}", ends.finish())
  }

  _ = tasks.map_index(animals, 16, i => {
    animal = json.object().put("name", name(i)).put("area", name(0)).put("dangerous", i < 100)
    call(api, "POST", "/animals", animal.finish())
  })
}

// How many animals may be in just this many areas.
fn count_lists(api: web.Client, size: Int) -> Int {
  var count = 0
  for animal in call(api, "GET", "/zoo").at("animals").items() {
    if animal.at("may_be_in").items().count() == size { count += 1 }
  }

  count
}

fn count_missing(api: web.Client) -> Int {
  var count = 0
  for animal in call(api, "GET", "/zoo").at("animals").items() {
    if animal.at("missing").bool() { count += 1 }
  }

  count
}

fn main() {
  api = signed_in("sue")
  var process = start(["ann"])
  build_zoo(api)
  _ = call(api, "POST", "/areas/{name(areas)}/check-in")
  for i in 1..areas {
    grant = call(api, "POST", "/doors/{name(i)}/open").at("number").int()
    _ = call(api, "POST", "/doors/{name(i)}/close", json.object().put("grant", grant).finish())
  }

  _ = exec.stop(process, :kill, 0s)
  process = start(["ann"])
  check(count_lists(api, areas) == animals, "the lists")
  refused = call(api, "POST", "/doors/{name(areas)}/open", status: 409)
  check(refused.at("decision").at("hazard").at("unconfirmed").bool(), "the hazard")

  for i in [0, areas / 2] { _ = call(api, "POST", "/areas/{name(i)}/empty") }
  _ = exec.stop(process, :kill, 0s)
  process = start(["ann"])
  check(count_lists(api, areas - 2) == animals, "the lists after two areas are reported empty")

  dangerous = json.object().put("animals", List.filled_by(100, i => name(i))).finish()
  _ = call(api, "POST", "/areas/{name(0)}/sighting", dangerous)
  check(count_lists(api, 1) == 100, "the lists after a sighting")
  _ = call(api, "POST", "/doors/{name(areas)}/open")

  // Every animal is sighted in one area, and then found nowhere.
  for from in 0..animals by 100 {
    seen = json.object().put("animals", List.filled_by(100, i => name(from + i))).finish()
    _ = call(api, "POST", "/areas/{name(0)}/sighting", seen)
  }

  lost = call(api, "POST", "/areas/{name(0)}/empty")
  check(lost.at("decision").at("missing").text() == name(0), "the alarm")
  _ = exec.stop(process, :kill, 0s)
  process = start(["ann"])
  check(count_missing(api) == animals, "which animals are missing")
  check(call(api, "GET", "/alarms").at("missing").items().count() == 100, "the alarms")
  waiting = call(signed_in("ann"), "POST", "/doors/{name(2)}/open", status: 409)
  check(waiting.at("decision").at("reason").text() == "animal_missing", "the refusal")
  _ = call(api, "POST", "/areas/{name(0)}/sighting", dangerous)
  _ = call(signed_in("ann"), "POST", "/doors/{name(2)}/open")
  check(exec.stop(process, :term, 10s) is :exited(0), "how the server stopped")
}
