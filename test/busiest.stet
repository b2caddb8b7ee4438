// One person sends more reports in a day than the store would keep idempotency keys for by default,
// as a handset that's stuck in a loop might. Their next check-in still has to protect them.
import exec
import tasks
import web
import ./server { add_animal, add_area, add_door, call, check, signed_in, start }

const reports = 100_000

fn report(api: web.Client, path: Url, body: Str, key: Str) {
  headers = [("idempotency-key", key)]
  request = web.Request { method: "POST", headers, body: :bytes("application/json", body) }
  :response(response) = api.send(path, request) else panic("POST {path} got no answer")
  if response.status != 200 { panic("POST {path} got {response.status}") }
}

fn main() {
  (ann, sue) = (signed_in("ann"), signed_in("sue"))
  process = start(["ann"])
  for area in ["den", "yard"] { add_area(sue, area) }
  add_door(sue, "slide", "den", "yard")
  add_animal(sue, "leo", "den", dangerous: true)

  _ = tasks.map_index(reports, 64, i => report(ann, "/animals/leo/move", `{"to":"den"}`, "{i}"))
  report(ann, "/areas/yard/check-in", "", "last")
  _ = call(sue, "POST", "/doors/slide/open", status: 409)
  check(call(sue, "GET", "/log").at("last").int() == reports + 6, "the log")
  check(exec.stop(process, :term, 10s) is :exited(0), "how the server stopped")
}
