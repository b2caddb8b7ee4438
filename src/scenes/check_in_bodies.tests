// What a check-in's or a check-out's body and query may say. Both act only on their sender.
import json
import server/scenarios { Reply }
import ../main { with_server }
import ./helpers {
  area_named, build_zoo, build_zoo_with_hatch, check_in, check_out, check_out_body,
  confirmed_hazard, expect_hazard, expect_malformed, outcome, row_named, signed_in,
}

with scenarios

// The request is malformed, and the reply says that it can't be for anyone else.
fn expect_only_for_sender(reply: Reply) {
  expect_malformed(reply)
  expect reply.text_at("message").contains("act only on their sender")
}

test "a check-in that names someone else doesn't check in its sender" {
  with_server(() => {
    build_zoo()
    (ann, bo, path) = (signed_in("ann"), signed_in("bo"), "/areas/yard/check-in")
    expect_only_for_sender(ann.post(path, `{"person":"bo"}`))
    expect_only_for_sender(ann.post(path, `{"person":"bo"}`, :text))
    expect signed_in("sue").get("/log").int_at("last") == 8
    expect area_named("yard").json_at("people") == "[]"

    expect outcome(ann.post(path, `{"person":"ann"}`)) == "200 recorded"
    expect outcome(bo.post(path, "hello")) == "200 recorded"
    expect area_named("yard").json_at("people") == `["ann","bo"]`
  })
}

test "a check-out that names someone else doesn't check out its sender" {
  with_server(() => {
    build_zoo()
    (ann, sue) = (signed_in("ann"), signed_in("sue"))
    for person in [sue, ann] { _ = person.post("/areas/yard/check-in", "") }
    for body in [`{"person":"ann"}`, `{"check_in":7,"name":"ann"}`] {
      expect_only_for_sender(sue.post("/areas/yard/check-out", body))
    }

    expect sue.get("/log").int_at("last") == 10
    expect area_named("yard").json_at("people") == `["sue","ann"]`

    expect outcome(check_out(ann, "yard", 8)) == "200 recorded"
    refused = ann.post("/doors/slide/open", "")
    expect_hazard(refused, "409 unsafe", confirmed_hazard("leo", "sue", "yard"))
  })
}

test "a check-out has to name its sender's own check-in, and nothing else" {
  with_server(() => {
    build_zoo_with_hatch()
    (ann, sue) = (signed_in("ann"), signed_in("sue"))
    k1 = ann.with_header("idempotency-key", "k1")
    expect [signed_in("bo"), k1, k1].map(person => check_in(person, "yard")) == [8, 9, 9]
    for number in [0, 8, 10, Int.max_value()] {
      expect outcome(check_out(ann, "yard", number)) == "409 no_such_check_in"
    }

    expect outcome(check_out(ann, "hall", 9)) == "409 not_checked_in"
    expect outcome(check_out(ann, "pond", 9)) == "404 no_such_area"
    malformed = [
      "",
      `{}`,
      `{"check_in":-1}`,
      `{"check_in":"9"}`,
      `{"check_in":null}`,
      `{"check_in":9.5}`,
      `{"check_in":9e0}`,
      `{"check_in":9223372036854775808}`,
      `{"check_in":8,"check_in":9}`,
      `{"check_in":9,"person":"bo"}`,
      `{"check_in":9,"person":"ann"}`,
      "9",
    ]

    for body in malformed {
      expect_only_for_sender(ann.post("/areas/yard/check-out", body))
    }

    expect_only_for_sender(ann.post("/areas/yard/check-out?person=bo", check_out_body(9)))
    expect area_named("yard").json_at("people") == `["bo","ann"]`
    expect area_named("yard").json_at("check_ins")
      == `[{"number":9,"by":"ann"},{"number":8,"by":"bo"}]`

    expect outcome(sue.delete("/areas/yard/people/bo")) == "200 recorded"
    expect outcome(check_out(ann, "yard", 9)) == "200 recorded"
    expect area_named("yard").json_at("check_ins") == "[]"
  })
}

test "a check-out's body may have a byte order mark, and its number may be written as a grant's" {
  body = each("\u{FEFF}\{\"check_in\":7\}", ` { "check_in": 7.0 } `)
  with_server(() => {
    build_zoo()
    expect check_in(signed_in("ann"), "yard") == 7
    expect outcome(signed_in("ann").post("/areas/yard/check-out", body)) == "200 recorded"
  })
}

test "a check-in or a check-out whose query names someone else changes nothing" {
  with_server(() => {
    build_zoo()
    (ann, sue) = (signed_in("ann"), signed_in("sue"))
    for person in [sue, ann] { _ = person.post("/areas/yard/check-in", "") }
    expect_only_for_sender(sue.post("/areas/yard/check-out?person=ann", check_out_body(7)))
    queries = [
      "person=bo", "person=Ann", "person=", "person", "p%65rson=bo", "person=ann&person=bo",
      "person=bo&person=ann", "note=%FF&person=bo", "person=%FF", "person=ann+",
    ]

    for query in queries {
      expect_only_for_sender(ann.post("/areas/hall/check-in?{query}", ""))
    }

    expect sue.get("/log").int_at("last") == 9 + queries.size
    expect area_named("yard").json_at("people") == `["sue","ann"]`
    expect area_named("hall").json_at("people") == "[]"

    for query in ["person=ann", "person=%61nn&person=ann", "", "name=bo", "note=%FF&%FF=%"] {
      entered = ann.post("/areas/yard/check-in?{query}", "")
      left = ann.post("/areas/yard/check-out?{query}", check_out_body(entered.int_at("number")))
      expect outcome(entered) == "200 recorded" and outcome(left) == "200 recorded"
    }
  })
}

table MemberName | written: Str {
  person         | `"person"`
  escaped_person | `"p\u0065rson"`
  note           | `"note"`
}

type MemberValue = sender | other | capitals | null | sender_in_list | nested | deep | latin_1

fn MemberValue.written(self, sender: Str) -> List<u8> {
  match self {
    :sender => copy json.quote(sender).bytes
    :other => copy `"bo"`.bytes
    :capitals => copy json.quote(sender.upper_ascii()).bytes
    :null => copy "null".bytes
    :sender_in_list => concat(["[", json.quote(sender), "]"])
    :nested => copy `{"person":"bo"}`.bytes
    :deep => concat(["[".repeat(12_000), "]".repeat(12_000)])
    :latin_1 => ['"', 'z', 'o', 0xEB, '"']
  }
}

// What's written around an object's members, and whether the body is then a JSON object.
table Wrapping         | before: Str  | after: Str | is_object: Bool {
  plain                | `{`          | `}`        | true
  spaced               | " \{\n"      | "\}\r\n"   | true
  with_byte_order_mark | "\u{FEFF}\{" | `}`        | true
  cut_off              | `{`          | ""         | false
  in_list              | `[{`         | `}]`       | false
  bare                 | ""           | ""         | false
}

table ContentType | header: Str {
  json            | "application/json"
  text            | "text/plain"
  form            | "application/x-www-form-urlencoded"
  multipart       | "multipart/form-data"
  nonsense        | `;;"`
}

data PresenceReport {
  is_supervisor: Bool,
  is_check_in: Bool,
  has_number: Bool,
  members: [(MemberName, MemberValue)?; 2],
  wrapping: Wrapping,
  content_type: ContentType,
}

test "whatever the body, a check-in or a check-out acts on its sender only if it's meant for them" (
  reports: [PresenceReport; 8],
) {
  set_time_limit(120s)
  with_server(() => {
    build_zoo()
    for report in reports {
      name = if report.is_supervisor { "sue" } else { "ann" }
      (members, wrapping) = (report.members.filter_map(member => member), report.wrapping)
      var written = members.map(((key, value)) => concat([key.written, ":", value.written(name)]))
      number = check_in(signed_in(name), "yard")
      if report.is_check_in { _ = check_out(signed_in(name), "yard", number) }
      if report.has_number { written.push(concat([`"check_in":`, "{number}"])) }
      body = concat([wrapping.before, written.join([',']), wrapping.after])
      is_for_sender = if report.is_check_in {
        not wrapping.is_object or members.all(((key, value)) => key is :note or value is :sender)
      } else {
        report.has_number and wrapping.is_object and members.is_empty()
      }

      verb = if report.is_check_in { "in" } else { "out" }
      before = signed_in(name).get("/zoo")
      sender = signed_in(name).with_header("content-type", report.content_type.header)
      reply = sender.call_with_bytes("POST", "/areas/yard/check-{verb}", body)
      after = signed_in(name).get("/zoo")
      if is_for_sender {
        expect outcome(reply) == "200 recorded"
        people = row_named(after, "areas", "yard").json_at("people")
        expect people.contains(name) == report.is_check_in
      } else {
        expect after.body == before.body
        expect_only_for_sender(reply)
      }
    }
  })
}
