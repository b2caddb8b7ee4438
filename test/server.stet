// Starts and calls the built server, for the scripts in this folder.
import exec
import json
import settings
import web

// Each person's token is their name and then this.
const key: Literal = "-0123456789abcdef"

// Sue is the supervisor.
pub fn start(keepers: [Literal]) -> exec.Child {
  program = settings.program("PROGRAM") else panic("PROGRAM isn't set")
  var keeper_tokens: Setting = "{keepers[0]}:{keepers[0]}{key}"
  for name in keepers[1..] { keeper_tokens = "{keeper_tokens},{name}:{name}{key}" }
  options = exec.Start {
    output: :pipe,
    overrides: exec.any_environment(),
    settings: [
      exec.EnvVar { name: "KEEPER_TOKENS", value: keeper_tokens },
      exec.EnvVar { name: "SUPERVISOR_TOKENS", value: "sue:sue{key}" },
    ],
  }

  :started(server) = exec.start(program, options) else panic("the server didn't start")
  if Exec.stream(server, :output)?.next() is none { panic("the server didn't start") }
  server
}

pub fn signed_in(name: Str) -> web.Client {
  url = settings.url("URL") else panic("URL isn't set")
  web.Client { site: web.site(url), auth: web.bearer_from_secret("{name}{key}", url) }
}

// Sends a request, checks its status and returns its body.
pub fn call(
  api: web.Client,
  method: Str,
  path: Url,
  body: Str = "",
  status: Int = 200,
) -> json.Doc {
  request = web.Request { method, body: :bytes("application/json", body) }
  :response(response) = api.send(path, request) else panic("{method} {path} got no answer")
  if response.status != status { panic("{method} {path} got {response.status}") }
  response.json()
}

// These requests have to be accepted.

pub fn add_area(api: web.Client, name: Str, kind: Str = "den") {
  _ = call(api, "PUT", "/areas/{name}", json.object().put("kind", kind).finish())
}

pub fn add_door(api: web.Client, name: Str, from: Str, to: Str) {
  _ = call(api, "PUT", "/doors/{name}", json.object().put("from", from).put("to", to).finish())
}

pub fn add_animal(api: web.Client, name: Str, area: Str, dangerous: Bool) {
  body = json.object().put("name", name).put("area", area).put("dangerous", dangerous)
  _ = call(api, "POST", "/animals", body.finish())
}

// Returns the grant's number.
pub fn be_granted(api: web.Client, door: Str) -> Int {
  call(api, "POST", "/doors/{door}/open").at("number").int()
}

pub fn report_closed(api: web.Client, door: Str, grant: Int) {
  _ = call(api, "POST", "/doors/{door}/close", json.object().put("grant", grant).finish())
}

pub fn sight(api: web.Client, area: Str, animals: List<Text>) {
  _ = call(api, "POST", "/areas/{area}/sighting", json.object().put("animals", animals).finish())
}

pub fn check(is_right: Bool, what: Literal) {
  if not is_right { panic("wrong: {what}") }
}
