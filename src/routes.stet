// The HTTP API.
import format
import json { Json }
import server/http { Request, Response, SignedIn, Staff }
import server/rules
import server/verbs { Verbs }
import ./access { Role }
import ./actions {
  Action, Decision, AddAnimal, MarkAnimal, MoveAnimal, OfAnimal, OfArea, OfDoor, OfPerson, SetArea,
  SetDoor,
}
import ./interlock { Hazard }
import ./state { database, Entry }
import ./views
import ./zoo { Kind, Name }

pub fn add_routes(edit router: http.Router<Text>) {
  router.write("PUT /areas/:area", set_area)
  router.write("DELETE /areas/:area", remove_area)
  router.write("PUT /doors/:door", set_door)
  router.write("DELETE /doors/:door", remove_door)
  router.write("POST /doors/:door/open", open_door)
  router.write("POST /doors/:door/close", close_door)
  router.write("POST /animals", add_animal)
  router.write("DELETE /animals/:animal", remove_animal)
  router.write("POST /animals/:animal/mark", mark_animal)
  router.write("POST /animals/:animal/move", move_animal)
  router.write("POST /areas/:area/check-in", check_in)
  router.write("POST /areas/:area/check-out", check_out)
  router.write("DELETE /areas/:area/people/:person", check_out_other)
  router.read("GET /zoo", read_zoo)
  router.read("GET /alarms", read_alarms)
  router.read("GET /log", read_log)
}

data NumberedEntry is Json { number: Int, entry: format.Flat<Entry> }
data Decided is Json { decision: Decision }

fn status_of(decision: Decision) -> u16 {
  if decision is :refused(refused) { refused.reason.status } else { 200 }
}

// Decides a request and logs it in one change, and replies with the log's entry. Changes run one
// after another, so each decision sees all that was decided before it.
fn submit(caller: SignedIn<Text>, request: Request, action: Action) -> Response {
  // A stored grant must never be replayed, since the door may have been closed in the meantime.
  signed_in = rules.caller(caller)
  author = if action is :open_door(_) { signed_in.ignore_idempotency_key() } else { signed_in }
  saved = database.write(request, author, (state, tx) => {
    decision = actions.decide(edit state.zoo, tx.user_id, Role.of_rank(tx.role), action)
    entry = state.add_entry(tx, action, decision)
    http.json_of(200, NumberedEntry { number: state.last_entry, entry: format.Flat(entry) })
  })

  // The store discards a change that returns a 4xx, so a refusal only gets its status here.
  body = saved.bytes()?.utf8() else panic("the reply is the entry's JSON")
  http.json(status_of(json.decode<Decided>(body).decision), body)
}

data AreaBody is Json { kind: Kind }

fn set_area(caller: SignedIn<Text>, request: Request, area: Name, body: AreaBody) -> Response {
  submit(caller, request, :set_area(SetArea { area, kind: body.kind }))
}

fn remove_area(caller: SignedIn<Text>, request: Request, area: Name) -> Response {
  submit(caller, request, :remove_area(OfArea { area }))
}

data DoorBody is Json { from: Name, to: Name }

fn set_door(caller: SignedIn<Text>, request: Request, door: Name, body: DoorBody) -> Response {
  submit(caller, request, :set_door(SetDoor { door, from: body.from, to: body.to }))
}

fn remove_door(caller: SignedIn<Text>, request: Request, door: Name) -> Response {
  submit(caller, request, :remove_door(OfDoor { door }))
}

fn open_door(caller: SignedIn<Text>, request: Request, door: Name) -> Response {
  submit(caller, request, :open_door(OfDoor { door }))
}

fn close_door(caller: SignedIn<Text>, request: Request, door: Name) -> Response {
  submit(caller, request, :close_door(OfDoor { door }))
}

// `dangerous` has no default, so an animal is never taken to be harmless by omission.
data AnimalBody is Json { name: Name, area: Name, dangerous: Bool }

fn add_animal(caller: SignedIn<Text>, request: Request, body: AnimalBody) -> Response {
  new = AddAnimal { animal: body.name, area: body.area, dangerous: body.dangerous }
  submit(caller, request, :add_animal(new))
}

fn remove_animal(caller: SignedIn<Text>, request: Request, animal: Name) -> Response {
  submit(caller, request, :remove_animal(OfAnimal { animal }))
}

data MarkBody is Json { dangerous: Bool }

fn mark_animal(caller: SignedIn<Text>, request: Request, animal: Name, body: MarkBody) -> Response {
  submit(caller, request, :mark_animal(MarkAnimal { animal, dangerous: body.dangerous }))
}

data MoveBody is Json { to: Name }

fn move_animal(caller: SignedIn<Text>, request: Request, animal: Name, body: MoveBody) -> Response {
  submit(caller, request, :move_animal(MoveAnimal { animal, to: body.to }))
}

fn check_in(caller: SignedIn<Text>, request: Request, area: Name) -> Response {
  submit(caller, request, :check_in(OfArea { area }))
}

fn check_out(caller: SignedIn<Text>, request: Request, area: Name) -> Response {
  submit(caller, request, :check_out(OfArea { area }))
}

// Without this, someone who went home checked in would keep doors shut for good.
fn check_out_other(caller: SignedIn<Text>, request: Request, area: Name, person: Str) -> Response {
  submit(caller, request, :check_out_other(OfPerson { area, person }))
}

fn read_zoo(_: SignedIn<Text>, request: Request) -> views.ZooView {
  database.read(request, state => views.of_zoo(state.zoo))
}

data Alarms is Json { alarms: List<Hazard> }

fn read_alarms(_: SignedIn<Text>, request: Request) -> Alarms {
  database.read(request, state => Alarms { alarms: interlock.hazards(state.zoo) })
}

type PageSize = Int where 1 <= it <= 200
data LogQuery is http.Query { after: Size = 0, limit: PageSize = 50 }
data LogPage is Json { entries: List<NumberedEntry>, last: Int }

fn read_log(_: Staff<Text>, request: Request, query: LogQuery) -> LogPage {
  database.read(request, state => {
    rows = state.log.all().after(query.after).limit(query.limit)
    entries = rows.map(row => NumberedEntry { number: row.key(), entry: format.Flat(row.value()) })
    LogPage { entries, last: state.last_entry }
  })
}
