// Races keepers against each other on the built server, with its real cores and disk.
//
// The areas are in a row, with a lion at one end. Each round opens every door between it and an
// area where someone checks in. Whichever of those requests is decided last would complete the
// path.
import exec
import tasks
import web
import ./server {
  add_animal, add_area, add_door, call, check, report_closed, sight, signed_in, start,
}

const longest = 8

// `entry` is the whole reply.
data Answer { number: Int, outcome: Text, entry: Text }

// Keeper i works door i, which leads from area i to the next.
const names: List<Literal> = ["k0", "k1", "k2", "k3", "k4", "k5", "k6", "k7", "k8"]

fn build_zoo(sue: web.Client) {
  for i in 0..=longest { add_area(sue, "a{i}", kind: "corridor") }
  for i in 0..longest { add_door(sue, "d{i}", "a{i}", "a{i + 1}") }
  add_animal(sue, "leo", "a0", dangerous: true)
}

// The last keeper checks in at the end of the row, and each of the others asks for their door. This
// is none if no answer came.
fn take_part(keepers: [web.Client], i: Int, length: Int) -> Answer? {
  path: Url = if i == length { "/areas/a{i}/check-in" } else { "/doors/d{i}/open" }
  :response(response) = keepers[i].send(path, web.Request { method: "POST" }) else return none
  entry = response.json()
  outcome = entry.at("decision").at("outcome").text()
  check(response.status == if outcome == "refused" { 409 } else { 200 }, "an answer's status")
  Answer { number: entry.at("number").int(), outcome, entry: entry.root().json() }
}

fn open_doors(sue: web.Client) -> List<Text> {
  var found = List<Text>()
  for door in call(sue, "GET", "/zoo").at("doors").items() {
    if door.at("open").bool() { found.push(door.at("name").text()) }
  }

  found
}

fn clear_up(sue: web.Client, length: Int) {
  for door in call(sue, "GET", "/zoo").at("doors").items() {
    for grant in door.at("grants").items() {
      report_closed(sue, door.at("name").text(), grant.at("number").int())
    }
  }

  sight(sue, "a0", ["leo"])
  _ = call(sue, "DELETE", "/areas/a{length}/people/k{length}")
}

// Sends the requests at once, and returns their answers. The check-in is one of them, unless it
// comes first.
fn race(
  sue: web.Client,
  keepers: [web.Client],
  length: Int,
  checks_in_first: Bool,
) -> List<Answer> {
  first = if checks_in_first { take_part(keepers, length, length) } else { none }
  count = if checks_in_first { length } else { length + 1 }
  replies = tasks.map_index(count, count, i => take_part(keepers, i, length))
  answers = (if checks_in_first { replies + [first] } else { replies }).map(
    reply => reply else panic("a request got no answer")
  )

  last = answers.find_max_by(answer => answer.number) else panic("nothing was sent")
  for i, answer in answers {
    (if_last, otherwise) = if i == length { ("alarm", "recorded") } else { ("refused", "granted") }
    check(answer.outcome == if i == last { if_last } else { otherwise }, "who was let through")
  }

  granted = List.filled_by(length, i => i).filter(i => i != last).map(i => "d{i}")
  check(open_doors(sue) == granted, "which doors count as open")
  clear_up(sue, length)
  answers
}

// Each entry that was sent is in the log, as it was sent, and no number is skipped.
fn check_log(sue: web.Client, answers: [Answer]) {
  var log = List<Text>()
  loop {
    page = call(sue, "GET", "/log?after={log.size}&limit=200")
    for entry in page.at("entries").items() {
      check(entry.at("number").int() == log.size + 1, "the log's numbers")
      log.push(entry.json())
    }

    if log.size == page.at("last").int() { break }
    check(page.at("entries").items().count() == 200, "the size of a page")
  }

  check(answers.all(answer => log.get(answer.number - 1) == answer.entry), "the log's entries")
}

fn main() {
  (sue, keepers) = (signed_in("sue"), names.map(name => signed_in(name)))
  var process = start(names), answers = List<Answer>()
  build_zoo(sue)
  for _ in 0..40 {
    for length in [2, 3, longest] { answers += race(sue, keepers, length, checks_in_first: true) }
    for length in [1, longest] {
      answers += race(sue, keepers, length, checks_in_first: false)
    }
  }

  // The server is killed during these rounds, a little later each time.
  for round in 0..20 {
    answers.push(take_part(keepers, longest, longest) else panic("the check-in got no answer"))
    (_, replies) = tasks.all(
      () => {
        _ = tasks.sleep(500us * round)
        _ = exec.stop(process, :kill, 0s)
      },
      () => tasks.map_index(longest, longest, i => take_part(keepers, i, longest)),
    )

    process = start(names)
    open = open_doors(sue)
    check(open.size < longest, "the lion has a path after a kill")
    for i, reply in replies {
      answer = reply else continue
      check(open.has("d{i}") == (answer.outcome == "granted"), "a door after a kill")
      answers.push(answer)
    }

    clear_up(sue, longest)
  }

  check_log(sue, answers)
  check(exec.stop(process, :term, 10s) is :exited(0), "how the server stopped")
}
