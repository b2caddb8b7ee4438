// The HTTP API.
import format
import json { Json }
import server/http { Body, Later, Request, Response, SignedIn, WithSlashes }
import server/verbs { Verbs }
import ./access { Supervisor }
import ./actions {
  AddAnimal, CheckOut, CloseDoor, MarkAnimal, MoveAnimal, OfAnimal, OfArea, OfDoor, OfPerson,
  SetArea, SetDoor, SightAnimals,
}
import ./interlock { Hazard }
import ./raw_input { EntryNumber }
import ./state { database }
import ./submission { NumberedEntry, submit }
import ./views
import ./whereabouts
import ./zoo { Kind, Name }

pub fn add_routes(edit router: http.Router<Text>) {
  // Nobody does anything without a token.
  claim before http.Router.adds(_, route, _) { route.entry is :credential | :staff }

  // A busy server would otherwise skip a report whose sender has hung up.
  router.with(http.Options { slow: :finish }, group => {
    group.write("PUT /areas/:area", set_area)
    group.write("DELETE /areas/:area", remove_area)
    group.write("PUT /doors/:door", set_door)
    group.write("DELETE /doors/:door", remove_door)
    group.write("POST /doors/:door/open", open_door)
    group.write("POST /doors/:door/close", close_door)
    group.write("POST /animals", add_animal)
    group.write("DELETE /animals/:animal", remove_animal)
    group.write("POST /animals/:animal/mark", mark)
    group.write("POST /animals/:animal/move", move)
    group.write("POST /areas/:area/sighting", sight)
    group.write("POST /areas/:area/empty", report_empty)
    group.write("POST /areas/:area/check-in", check_in)
    group.write("POST /areas/:area/check-out", check_out)
    group.write("DELETE /areas/:area/people/:person*", check_out_other)
  })

  router.read("GET /zoo", read_zoo)
  router.read("GET /alarms", read_alarms)
  router.read("GET /log", read_log)
}

// Each handler takes its inputs `Later`, so that a malformed request gets as far as the log.
type Caller = SignedIn<Text>

data AreaBody is Json { kind: Kind }

fn set_area(by: Caller, request: Request, area: Later<Name>, body: Later<AreaBody>) -> Response {
  submit(by, request, () => :set_area(SetArea { area: area.read(), kind: body.read().kind }))
}

fn remove_area(by: Caller, request: Request, area: Later<Name>) -> Response {
  submit(by, request, () => :remove_area(OfArea { area: area.read() }))
}

data DoorBody is Json { from: Name, to: Name }

fn set_door(by: Caller, request: Request, door: Later<Name>, body: Later<DoorBody>) -> Response {
  submit(by, request, () => {
    DoorBody { from, to } = body.read()
    :set_door(SetDoor { door: door.read(), from, to })
  })
}

fn remove_door(by: Caller, request: Request, door: Later<Name>) -> Response {
  submit(by, request, () => :remove_door(OfDoor { door: door.read() }))
}

fn open_door(by: Caller, request: Request, door: Later<Name>) -> Response {
  submit(by, request, () => :open_door(OfDoor { door: door.read() }))
}

data CloseBody is Json { grant: EntryNumber }

fn close_door(by: Caller, request: Request, door: Later<Name>, body: Later<CloseBody>) -> Response {
  submit(by, request, () => :close_door(CloseDoor { door: door.read(), grant: body.read().grant }))
}

// `dangerous` has no default, so an animal is never taken to be harmless by omission.
data AnimalBody is Json { name: Name, area: Name, dangerous: Bool }

fn add_animal(by: Caller, request: Request, body: Later<AnimalBody>) -> Response {
  submit(by, request, () => {
    AnimalBody { name, area, dangerous } = body.read()
    :add_animal(AddAnimal { animal: name, area, dangerous })
  })
}

fn remove_animal(by: Caller, request: Request, animal: Later<Name>) -> Response {
  submit(by, request, () => :remove_animal(OfAnimal { animal: animal.read() }))
}

data MarkBody is Json { dangerous: Bool }

fn mark(by: Caller, request: Request, animal: Later<Name>, body: Later<MarkBody>) -> Response {
  submit(by, request, () => {
    :mark_animal(MarkAnimal { animal: animal.read(), dangerous: body.read().dangerous })
  })
}

data MoveBody is Json { to: Name }

fn move(by: Caller, request: Request, animal: Later<Name>, body: Later<MoveBody>) -> Response {
  submit(by, request, () => :move_animal(MoveAnimal { animal: animal.read(), to: body.read().to }))
}

type Sighted = List<Name> where 1 <= it.size <= 100, "must have 1 to 100 names"
data SightingBody is Json { animals: Sighted }

fn sight(by: Caller, request: Request, area: Later<Name>, body: Later<SightingBody>) -> Response {
  submit(by, request, () => {
    :sight_animals(SightAnimals { area: area.read(), animals: body.read().animals })
  })
}

fn report_empty(by: Caller, request: Request, area: Later<Name>, body: Later<Body>) -> Response {
  submit(by, request, () => {
    place = OfArea { area: area.read() }
    raw_input.read_empty_area(body.read().bytes, request.target())
    :report_empty(place)
  })
}

fn check_in(by: Caller, request: Request, area: Later<Name>, body: Later<Body>) -> Response {
  submit(by, request, () => {
    place = OfArea { area: area.read() }
    raw_input.read_check_in(body.read().bytes, request.target(), by.id)
    :check_in(place)
  })
}

fn check_out(by: Caller, request: Request, area: Later<Name>, body: Later<Body>) -> Response {
  submit(by, request, () => {
    name = area.read()
    number = raw_input.read_check_out(body.read().bytes, request.target(), by.id)
    :check_out(CheckOut { area: name, check_in: number })
  })
}

// Without this, someone who went home checked in would keep doors shut for good.
fn check_out_other(
  by: Caller,
  request: Request,
  area: Later<Name>,
  person: Later<WithSlashes>,
) -> Response {
  submit(by, request, () => :check_out_other(OfPerson {
    area: area.read(),
    person: person.read().text,
  }))
}

fn read_zoo(_: Caller, request: Request) -> views.ZooView {
  database.read(request, state => views.of_zoo(state.zoo))
}

data Alarms is Json { alarms: List<Hazard>, missing: List<Text> }

fn read_alarms(_: Caller, request: Request) -> Alarms {
  database.read(request, state => Alarms {
    alarms: interlock.hazards(state.zoo),
    missing: whereabouts.dangerous_and_missing(state.zoo),
  })
}

type PageSize = Int where 1 <= it <= 200
data LogQuery is http.Query { after: Size = 0, limit: PageSize = 50 }
data LogPage is Json { entries: List<NumberedEntry>, last: Int }

fn read_log(by: Supervisor, request: Request, query: LogQuery) -> LogPage {
  database.read(request, state => {
    rows = state.entries_after(by, query.after, query.limit)
    entries = rows.map(((number, entry)) => NumberedEntry { number, entry: format.Flat(entry) })
    LogPage { entries, last: state.last_entry }
  })
}
