# Enclosure door interlock

An HTTP service that logs a zoo's door openings and animal moves, and refuses any opening that would
give a dangerous animal a path to a person.

## Running it
Build it with `stet build`, and give it each person's token, as comma-separated name:token pairs. Use
random tokens of at least 16 bytes. To add or revoke one, restart it.

    KEEPER_TOKENS=ann:[REDACTED] SUPERVISOR_TOKENS=sue:[REDACTED] tmp/main

It listens on `HOST` and `PORT` (127.0.0.1:8080), and keeps its data in the folder `DATA` (data).

    sue() { curl -H 'Authorization: Bearer [REDACTED]' "127.0.0.1:8080$@"; echo; }
    ann() { curl -H 'Authorization: Bearer [REDACTED]' "127.0.0.1:8080$@"; echo; }

    sue /areas/den -X PUT --json '{"kind": "den"}'
    sue /areas/yard -X PUT --json '{"kind": "yard"}'
    sue /doors/slide -X PUT --json '{"from": "den", "to": "yard"}'
    sue /animals --json '{"name": "leo", "area": "den", "dangerous": true}'
    ann /areas/yard/check-in -X POST
    ann /doors/slide/open -X POST       # refused, since Leo could get to Ann
    ann /areas/yard/check-out -X POST
    ann /doors/slide/open -X POST       # granted
    sue /log

## The API
A supervisor may also do all that a keeper may.

| Who | Request | Body | What it does |
|-|-|-|-|
| keeper | `POST /doors/:door/open` | | Asks to open a door |
| keeper | `POST /doors/:door/close` | | Reports it closed |
| keeper | `POST /areas/:area/check-in` | | Checks the caller in |
| keeper | `POST /areas/:area/check-out` | | Checks the caller out |
| keeper | `POST /animals/:animal/move` | `to` | Records a move |
| keeper | `GET /zoo` | | Lists the areas and who's in them, the doors and the animals |
| keeper | `GET /alarms` | | Lists each occupied area that a dangerous animal can get to now |
| supervisor | `PUT /areas/:area` | `kind`: den, yard or corridor | Adds or edits an area |
| supervisor | `PUT /doors/:door` | `from`, `to` | Adds or edits a door |
| supervisor | `POST /animals` | `name`, `area`, `dangerous` | Adds an animal |
| supervisor | `POST /animals/:animal/mark` | `dangerous` | Says whether it's dangerous |
| supervisor | `DELETE /areas/:area`, `/doors/:door`, `/animals/:animal` | | Removes one |
| supervisor | `DELETE /areas/:area/people/:person` | | Checks someone else out |
| supervisor | `GET /log?after=0&limit=50` | | Lists up to 200 `entries` after that number, and the `last` number |

A write is answered with its entry in the log:

    {"number": 6, "at": "2027-01-06T09:00:00.123Z", "by": "ann", "role": "keeper",
     "request": {"action": "open_door", "door": "slide"},
     "decision": {"outcome": "refused", "reason": "unsafe",
                  "hazard": {"animal": "leo", "animal_area": "den", "people": ["ann"], "area": "yard"}}}

| `outcome` | Status | Meaning |
|-|-|-|
| `granted` | 200 | The door may be opened. **No other answer permits that** |
| `recorded` | 200 | The report or the edit was saved |
| `alarm` | 200 | It was saved, and **someone is in danger now**. `hazard` says who |
| `refused` | 4xx | Nothing changed. `reason` says why |

A refusal has the header `x-partly-done`, which only means that its entry was saved.

A malformed request, a wrong token or a fault of the server gets `{"error": …, "message": …}` instead.

Send a new `Idempotency-Key` header with each report, and keep it for retries. A retry within a day
then gets the first answer, and can't, say, close a door that has been granted again since. An
opening ignores the header, and is always decided afresh.

## What's proved, and what's only tested
These are **proved** of the function that decides each request (`decide` in src/actions.stet), for
any layout and chains of any length. The proofs assume that the store's tables work as documented.
- An opening is granted exactly when the door exists, and it isn't so that a dangerous animal can get
  to one side of it while the other side leads to a person.
- After a grant, no dangerous animal can get to an occupied area that it couldn't get to before.
- A door only opens by a grant. It then stays open, between the same areas, until it's reported closed.
- A check-in or a move that names things which exist is always recorded, and raises an alarm exactly
  when that person can be reached by a dangerous animal, or that animal is dangerous and can reach
  someone.
- People stay checked in until they or a supervisor check them out.
- A refused request changes nothing in the zoo.

It's also proved that the list behind `GET /alarms` has exactly the occupied areas that a dangerous
animal can get to.

These are **checked at run time**, on every change (src/state.stet): the log only grows; the zoo only
changes along with a log entry; a door's state only changes by a request about that door; and only
supervisors edit the layout, mark animals or check others out.

The rest is **only tested**: that simultaneous requests are decided one at a time, which is what
keeps two that are unsafe together from both being granted; that answers and the log survive crashes,
power failures and disk faults; sign-in, and who may read the log; reading requests and writing
replies; which animal and people a hazard names; and the alarms for adding or marking an animal.
test/largest.stet runs the built server at its size limits.
