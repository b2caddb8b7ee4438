// Reads the bodies and queries that the server library's JSON rules don't suit. Each public
// function takes a request's body and target, and fails with a 400 if they're malformed.
//
// The content type makes no difference here, and a body may start with a byte order mark.
import error
import json

// The number of an entry in the log, which is also that of its grant or its check-in.
pub type EntryNumber = Int where it >= 0

const only_for_sender: Literal = "check-ins and check-outs act only on their sender"

// A check-in ignores whatever doesn't name someone else, so that a stray body loses no check-in.
pub fn read_check_in(body: [u8], target: Str, sender: Str) {
  if body_names_someone_else(body, sender) or query_names_someone_else(target, sender) {
    fail error.bad_request("{only_for_sender}")
  }
}

// Returns the number of the check-in that it names.
pub fn read_check_out(body: [u8], target: Str, sender: Str) -> EntryNumber {
  number = named_check_in(body)
    else fail error.bad_request("the body must be \{\"check_in\": N\}, and {only_for_sender}")

  if query_names_someone_else(target, sender) { fail error.bad_request("{only_for_sender}") }
  number
}

// A report that an area is empty may say nothing more, so that a sighting sent there by mistake
// isn't taken for its opposite, nor a report about one animal for one about them all.
pub fn read_empty_area(body: [u8], target: Str) {
  if not says_nothing(body) { fail error.bad_request(`the body must be empty or {}`) }
  if not query_of(target).is_empty() {
    fail error.bad_request("the report is about every animal, and takes no query")
  }
}

// The number in a body that has `check_in` and nothing else. As in a closing, 9.0 is taken for 9.
fn named_check_in(body: [u8]) -> EntryNumber? {
  document = json.parse(body) catch _ { return none }
  if document.root().as_object()?.count() != 1 { return none }
  document.at("check_in").decode<EntryNumber>() catch _ { return none }
}

// Whether the body is a JSON object with a `person` other than the sender. It's read leniently, so
// that a repeated name, deep nesting or a byte that isn't UTF-8 can't hide one.
fn body_names_someone_else(body: [u8], sender: Str) -> Bool {
  options = json.Options { allow_duplicates: true, keep_deeper_raw: true }
  document = json.parse_with(body.utf8_lossy(), options) catch _ { return false }
  members = document.root().as_object() else return false
  members.any(member => member.name == "person" and member.value.as_text() != sender)
}

// Whether the body is empty, or is `{}` with any spacing.
fn says_nothing(body: [u8]) -> Bool {
  document = json.parse(body) catch _ { return body.is_empty() }
  document.json() == `{}`
}

// Whether the query has a `person` other than the sender. Each field is decoded by itself, so that
// a stray one that can't be decoded neither hides a person nor loses a check-in.
fn query_names_someone_else(target: Str, sender: Str) -> Bool {
  query_of(target).split('&').any(field => {
    (name, value) = field.cut('=')
    name.percent_decode() == "person" and value?.percent_decode(plus_is_space: true) != sender
  })
}

// What follows the `?`, if anything does.
fn query_of(target: Str) -> Str { target.cut('?').1 else "" }
