// The one way in for requests that change something, so that each of them is logged.
import error
import format
import json { Json }
import server/http { Request, Response, SignedIn }
import server/rules
import server/saved_state
import ./actions { Action, Decision, Unreadable }
import ./room { Room }
import ./state { database, Entry, State, Undecided }

pub data NumberedEntry is Json { number: Int, entry: format.Flat<Entry> }
data Decided is Json { decision: Decision }

// Logs a request with its decision, and replies with the log's entry. `read_action` reads the
// request's inputs, and fails if they're malformed.
pub fn submit(
  caller: SignedIn<Text>,
  request: Request,
  read_action: fn() -> Action fails error.Error,
) -> Response {
  // A request is decided at most once, and only gets an entry in reply once that has been saved.
  claim decide_and_log.calls.size <= 1
  claim if succeeds { decide_and_log returned _ }

  // A request that's turned away or repeated goes to the log too, unless the server is at fault.
  claim decide_and_log called or log_only called
  claim if fails error.Error(e) { e.status >= 500 or log_only called }
  claim after decide_and_log(_, _, action) returned saved {
    if saved.is_repeat { log_only(action: action, why: :repeated) called }
  }

  action = read_action() catch e {
    unreadable = Unreadable { method: request.method, path: request.path }
    log_only(caller, :unreadable(unreadable), :malformed)
    fail e
  }

  saved = decide_and_log(caller, request, action) catch e {
    // The store refuses a key that's malformed or was used for another request, and a change that's
    // over one of its limits, such as CPU time.
    why: Undecided = if e.status is 400 | 409 { :bad_key } else { :over_limit }
    if e.status < 500 { log_only(caller, action, why) }
    if e.status == 507 and action is not :open_door(_) { Room.note_lost_report(Clock.monotonic()) }
    fail e
  }

  if saved.is_repeat { log_only(caller, action, :repeated) }

  // The store discards a change that returns a 4xx, so a refusal only gets its status here.
  body = saved.bytes()?.utf8() else panic("the reply is the entry's JSON")
  decision = json.decode<Decided>(body).decision
  http.json(if decision is :refused(refused) { refused.reason.status } else { 200 }, body)
}

// This is one change. Changes run one after another, so each decision sees all that was decided
// before it, and none is sent until it's on the disk.
fn decide_and_log(caller: SignedIn<Text>, request: Request, action: Action) -> Response {
  claim if succeeds { saved_state.Database.write returned _ }
  claim before State.decide_and_log(_, _, asked) { asked == action }

  // A stored grant must never be replayed, since the door may have been closed in the meantime.
  signed_in = rules.caller(caller)
  author = if action is :open_door(_) { signed_in.ignore_idempotency_key() } else { signed_in }
  is_short_of_room = Room.is_short(Clock.monotonic())
  database.write(request, author, (state, tx) => {
    claim State.decide_and_log.calls.size == 1

    entry = state.decide_and_log(tx, action)
    if is_short_of_room and entry.decision is :granted {
      fail error.new(507, "a report was just turned away for lack of room", code: "full")
    }

    http.json_of(200, NumberedEntry { number: state.last_entry, entry: format.Flat(entry) })
  })
}

fn log_only(caller: SignedIn<Text>, action: Action, why: Undecided) {
  claim if succeeds { State.log_only called }
  claim before State.log_only(_, _, asked, given) { asked == action and given == why }

  database.change(caller, (state, tx) => state.log_only(tx, action, why))
}
