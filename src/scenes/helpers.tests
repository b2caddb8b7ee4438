// What the scenes in this folder share. A helper that just one file uses is in that file.
import json
import server/scenarios { Reply, TestClient, as_user }

// People.

// Ann, Bo and Cat are keepers, and Sue is a supervisor.
pub fn token_settings() -> List<Text> {
  keepers = "KEEPER_TOKENS=ann:{token_of("ann")},bo:{token_of("bo")},cat:{token_of("cat")}"
  [keepers, "SUPERVISOR_TOKENS=sue:{token_of("sue")}"]
}

pub fn token_of(name: Str) -> Text { "{name}-0123456789abcdef" }

pub fn signed_in(name: Str) -> TestClient {
  as_user(name).with_header("authorization", "Bearer {token_of(name)}")
}

// Names for drawn tests, which need few enough that their steps overlap.

pub type Person = ann | bo | sue
pub type DoorName = gate | slide
pub type AreaName = den | hall | yard
pub type AnimalName = kai | leo

// Setting up.

// den -slide- yard -gate- hall, with Leo the lion in the den.
pub fn build_zoo() {
  sue = signed_in("sue")
  expect sue.put("/areas/den", `{"kind":"den"}`).status() == 200
  expect sue.put("/areas/yard", `{"kind":"yard"}`).status() == 200
  expect sue.put("/areas/hall", `{"kind":"corridor"}`).status() == 200
  expect sue.put("/doors/slide", door_between("den", "yard")).status() == 200
  expect sue.put("/doors/gate", door_between("yard", "hall")).status() == 200
  expect sue.post("/animals", `{"name":"leo","area":"den","dangerous":true}`).status() == 200
}

// The same, with a hatch from the den to the hall.
pub fn build_zoo_with_hatch() {
  build_zoo()
  expect signed_in("sue").put("/doors/hatch", door_between("den", "hall")).status() == 200
}

pub fn door_between(from: Str, to: Str) -> Text {
  json.object().put("from", from).put("to", to).finish()
}

pub fn add_animal(name: Str, area: Str, dangerous: Bool) {
  body = json.object().put("name", name).put("area", area).put("dangerous", dangerous).finish()
  expect outcome(signed_in("sue").post("/animals", body)) == "200 recorded"
}

// Requests.

// Asks for a door that has to be granted, and returns the grant's number.
pub fn be_granted(person: TestClient, door: Str) -> Int {
  reply = person.post("/doors/{door}/open", "")
  expect outcome(reply) == "200 granted"
  reply.int_at("number")
}

pub fn report_closed(person: TestClient, door: Str, grant: Int) -> Reply {
  person.post("/doors/{door}/close", json.object().put("grant", grant).finish())
}

// Is granted a door, and reports it closed.
pub fn cycle(person: TestClient, door: Str) {
  expect outcome(report_closed(person, door, be_granted(person, door))) == "200 recorded"
}

// Checks in, and returns the check-in's number.
pub fn check_in(person: TestClient, area: Str) -> Int {
  reply = person.post("/areas/{area}/check-in", "")
  expect reply.status() == 200
  reply.int_at("number")
}

pub fn check_out(person: TestClient, area: Str, number: Int) -> Reply {
  person.post("/areas/{area}/check-out", check_out_body(number))
}

pub fn check_out_body(number: Int) -> Text { json.object().put("check_in", number).finish() }

pub fn sight(person: TestClient, area: Str, animals: List<Text>) -> Reply {
  person.post("/areas/{area}/sighting", json.object().put("animals", animals).finish())
}

pub fn report_empty(person: TestClient, area: Str) -> Reply {
  person.post("/areas/{area}/empty", "")
}

// Reading GET /zoo.

// `table` is "areas", "doors" or "animals".
pub fn names_in(zoo: Reply, table: Str) -> List<Text> {
  List.filled_by(zoo.int_at("{table}.size"), i => zoo.text_at("{table}.{i}.name"))
}

// One row of that table, as if it were the whole reply.
pub fn row_named(zoo: Reply, table: Str, name: Str) -> Reply {
  position = names_in(zoo, table).find(name) else panic("{name} isn't among the {table}")
  Reply { ..zoo, body: zoo.json_at("{table}.{position}") }
}

pub fn area_named(name: Str) -> Reply { row_named(signed_in("ann").get("/zoo"), "areas", name) }
pub fn door_named(name: Str) -> Reply { row_named(signed_in("ann").get("/zoo"), "doors", name) }
pub fn animal_named(name: Str) -> Reply { row_named(signed_in("ann").get("/zoo"), "animals", name) }

// The animal's `area`, and then its list.
pub fn whereabouts_of(name: Str) -> Text {
  animal = animal_named(name)
  "{animal.text_at("area")} {animal.json_at("may_be_in")}"
}

pub fn missing_animals() -> List<Text> {
  zoo = signed_in("ann").get("/zoo")
  names_in(zoo, "animals")
    .filter(name => row_named(zoo, "animals", name).json_at("missing") == "true")
}

// Checking a reply.

// The status, and then the reason for a refusal, or else the outcome.
pub fn outcome(reply: Reply) -> Text {
  field = if reply.status() == 200 { "decision.outcome" } else { "decision.reason" }
  "{reply.status()} {reply.text_at(field)}"
}

// Expects a request to be malformed, and to be the last entry in the log.
pub fn expect_malformed(reply: Reply, status: Int = 400) {
  expect reply.status() == status
  sue = signed_in("sue")
  log = sue.get("/log?after={sue.get("/log").int_at("last") - 1}")
  expect log.json_at("entries.0.decision") == `{"outcome":"refused","reason":"malformed"}`
}

pub fn expect_hazard(reply: Reply, expected: Str, hazard: Str) {
  expect outcome(reply) == expected and reply.json_at("decision.hazard") == hazard
}

// The JSON of a hazard to one person. `from` is where the animal was last recorded.
pub fn confirmed_hazard(animal: Str, person: Str, area: Str, from: Str = "den") -> Text {
  people: List<Text> = [person]
  of_animal = json.object().put("animal", animal).put("animal_area", from)
  of_animal.put("people", people).put("area", area).finish()
}

// The same, with one more member.
pub fn unconfirmed_hazard(animal: Str, person: Str, area: Str) -> Text {
  confirmed_hazard(animal, person, area).trim_suffix(`}`) + `,"unconfirmed":true}`
}

pub fn expect_missing_alarm(reply: Reply, animal: Str) {
  expect outcome(reply) == "200 alarm"
  expect reply.json_at("decision")
    == json.object().put("outcome", "alarm").put("missing", animal).finish()
}
