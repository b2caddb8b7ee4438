// The most animals that there may be, with the longest names, each of which may be in 20 areas.
// Every closing here lengthens what's saved of them all, and every empty area shortens it.
import exec
import tasks
import web
import ./server {
  add_animal, add_area, add_door, be_granted, call, check, report_closed, sight, signed_in, start,
}

const animals = 10_000
const areas = 20

fn name(i: Int) -> Text { i.zero_pad(64) }

// Door i leads to area i from the one before. There's one more area than the herd will get to.
fn build_zoo(api: web.Client) {
  for i in 0..=areas { add_area(api, name(i)) }
  for i in 1..=areas { add_door(api, name(i), name(i - 1), name(i)) }
  _ = tasks.map_index(animals, 16, i => add_animal(api, name(i), name(0), dangerous: i < 100))
}

// How many animals may be in just this many areas.
fn count_lists(api: web.Client, size: Int) -> Int {
  var count = 0
  for animal in call(api, "GET", "/zoo").at("animals").items() {
    if animal.at("may_be_in").items().count() == size { count += 1 }
  }

  count
}

fn count_missing(api: web.Client) -> Int {
  var count = 0
  for animal in call(api, "GET", "/zoo").at("animals").items() {
    if animal.at("missing").bool() { count += 1 }
  }

  count
}

fn main() {
  api = signed_in("sue")
  var process = start(["ann"])
  build_zoo(api)
  _ = call(api, "POST", "/areas/{name(areas)}/check-in")
  for i in 1..areas { report_closed(api, name(i), be_granted(api, name(i))) }

  _ = exec.stop(process, :kill, 0s)
  process = start(["ann"])
  check(count_lists(api, areas) == animals, "the lists")
  refused = call(api, "POST", "/doors/{name(areas)}/open", status: 409)
  check(refused.at("decision").at("hazard").at("unconfirmed").bool(), "the hazard")

  for i in [0, areas / 2] { _ = call(api, "POST", "/areas/{name(i)}/empty") }
  _ = exec.stop(process, :kill, 0s)
  process = start(["ann"])
  check(count_lists(api, areas - 2) == animals, "the lists after two areas are reported empty")

  dangerous = List.filled_by(100, i => name(i))
  sight(api, name(0), dangerous)
  check(count_lists(api, 1) == 100, "the lists after a sighting")
  _ = be_granted(api, name(areas))

  // Every animal is sighted in one area, and then found nowhere.
  for from in 0..animals by 100 {
    sight(api, name(0), List.filled_by(100, i => name(from + i)))
  }

  lost = call(api, "POST", "/areas/{name(0)}/empty")
  check(lost.at("decision").at("missing").text() == name(0), "the alarm")
  _ = exec.stop(process, :kill, 0s)
  process = start(["ann"])
  check(count_missing(api) == animals, "which animals are missing")
  check(call(api, "GET", "/alarms").at("missing").items().count() == 100, "the alarms")
  waiting = call(signed_in("ann"), "POST", "/doors/{name(2)}/open", status: 409)
  check(waiting.at("decision").at("reason").text() == "animal_missing", "the refusal")
  sight(api, name(0), dangerous)
  _ = be_granted(signed_in("ann"), name(2))
  check(exec.stop(process, :term, 10s) is :exited(0), "how the server stopped")
}
