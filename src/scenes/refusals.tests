// Where routes differ in what they refuse, and which refusal comes first if several apply.
import server/scenarios
import ../main { with_server }
import ./helpers {
  be_granted, build_zoo_with_hatch, check_in, door_between, expect_malformed, outcome, signed_in,
}

with scenarios

fn with_byte_order_mark(body: Str) -> Text { "\u{FEFF}{body}" }

test "a closing's body may not start with a byte order mark, though a check-out's or a search's may" {
  with_server(() => {
    build_zoo_with_hatch()
    ann = signed_in("ann")
    expect check_in(ann, "hall") == 8 and be_granted(ann, "gate") == 9
    expect_malformed(ann.post("/doors/gate/close", with_byte_order_mark(`{"grant": 9}`)))
    expect outcome(ann.post("/doors/gate/close", `{"grant": 9.0}`)) == "200 recorded"

    path = "/areas/hall/check-out"
    expect_malformed(ann.post(path, with_byte_order_mark(`{"check_in": 8, "note": 1}`)))
    expect outcome(ann.post(path, with_byte_order_mark(`{"check_in": 8}`))) == "200 recorded"
    expect outcome(ann.post("/areas/hall/empty", with_byte_order_mark(`{}`))) == "200 recorded"
  })
}

test "a bad name in the path is refused before a bad body, except in editing a door" {
  (method, path, status) = each(
    ("PUT", "/doors/Slide", 400),
    ("PUT", "/areas/Den", 404),
    ("POST", "/doors/Slide/close", 404),
    ("POST", "/areas/Den/check-out", 404),
    ("POST", "/areas/Den/empty", 404),
  )

  with_server(() => {
    build_zoo_with_hatch()
    expect_malformed(signed_in("sue").call(method, path, "[]"), status)
  })
}

test "what's wrong with a door or an animal is refused before an unknown area" {
  with_server(() => {
    build_zoo_with_hatch()
    sue = signed_in("sue")
    expect outcome(sue.put("/doors/flap", door_between("pond", "pond"))) == "400 same_area"
    leo = `{"name":"leo","area":"pond","dangerous":true}`
    expect outcome(sue.post("/animals", leo)) == "409 name_taken"
    expect outcome(sue.post("/animals/zed/move", `{"to":"pond"}`)) == "404 no_such_animal"
  })
}
