# Enclosure door interlock

This is an HTTP service for a zoo's keepers. It records which doors are open, and where the animals
and the people are. A keeper asks it before opening a door, and it refuses if that would give a
dangerous animal a path to a person, through any chain of open doors. Each request and decision is
kept in a log.

## Try it
Build the server, and start it with a token for Ann, a keeper, and one for Sue, a supervisor.

    stet build
    KEEPER_TOKENS=ann:[REDACTED] SUPERVISOR_TOKENS=sue:[REDACTED] tmp/main

Then run this in another terminal. The numbers are those of a new log.

    sue() { curl -s -H 'Authorization: Bearer [REDACTED]' "127.0.0.1:8080$@"; echo; }
    ann() { curl -s -H 'Authorization: Bearer [REDACTED]' "127.0.0.1:8080$@"; echo; }

    sue /areas/den -X PUT --json '{"kind": "den"}'
    sue /areas/yard -X PUT --json '{"kind": "yard"}'
    sue /doors/slide -X PUT --json '{"from": "den", "to": "yard"}'
    sue /animals --json '{"name": "leo", "area": "den", "dangerous": true}'
    ann /areas/yard/check-in -X POST    # recorded, as entry 5
    ann /doors/slide/open -X POST       # refused, since Leo could get to Ann
    ann /areas/yard/check-out --json '{"check_in": 5}'
    ann /doors/slide/open -X POST       # granted, as entry 8
    ann /doors/slide/close --json '{"grant": 8}'
    ann /areas/yard/sighting --json '{"animals": ["leo"]}'    # until now, he may be on either side
    sue /log

Each write is answered with its entry in the log. This is Ann's refusal:

    {"number": 6, "at": "2027-01-07T09:00:00.123Z", "by": "ann", "role": "keeper",
     "request": {"action": "open_door", "door": "slide"},
     "decision": {"outcome": "refused", "reason": "unsafe",
                  "hazard": {"animal": "leo", "animal_area": "den", "people": ["ann"], "area": "yard"}}}

The server listens on `HOST` and `PORT` (127.0.0.1:8080), and keeps its data in the folder `DATA`
(data). Each list of tokens is name:token pairs, separated by commas, and is read at startup. Use
random tokens of at least 16 bytes. Tokens with the same name count as one person, so give each
person a different name.

## The API
A supervisor may also do all that a keeper may. [NOTES.md](NOTES.md) has the finer rules.

| Who | Request | Body | What it does |
|-|-|-|-|
| keeper | `POST /doors/:door/open` | | Asks to open a door |
| keeper | `POST /doors/:door/close` | `grant` | Ends that grant of it |
| keeper | `POST /areas/:area/check-in` | | Checks the sender in |
| keeper | `POST /areas/:area/check-out` | `check_in` | Ends that check-in of the sender's |
| keeper | `POST /animals/:animal/move` | `to` | Records a move |
| keeper | `POST /areas/:area/sighting` | `animals`: 1 to 100 names | Says that those animals are there now |
| keeper | `POST /areas/:area/empty` | none, or `{}` | Says that a search found no animal there |
| keeper | `GET /zoo` | | Lists the areas, doors and animals, with their check-ins, grants and whereabouts |
| keeper | `GET /alarms` | | Lists the current hazards as `alarms`, and the missing dangerous animals as `missing` |
| supervisor | `PUT /areas/:area` | `kind`: den, yard or corridor | Adds or edits an area |
| supervisor | `PUT /doors/:door` | `from`, `to` | Adds or edits a door |
| supervisor | `POST /animals` | `name`, `area`, `dangerous` | Adds an animal |
| supervisor | `POST /animals/:animal/mark` | `dangerous` | Says whether it's dangerous |
| supervisor | `DELETE /areas/:area`, `/doors/:door`, `/animals/:animal` | | Removes one |
| supervisor | `DELETE /areas/:area/people/:person` | | Checks someone else out |
| supervisor | `GET /log?after=0&limit=50` | | Lists up to 200 `entries` after that number, and the `last` number |

| `outcome` | Status | Meaning |
|-|-|-|
| `granted` | 200 | The door may be opened. **No other answer permits that** |
| `recorded` | 200 | The report or the edit was saved |
| `alarm` | 200 | It was saved, and **someone is in danger now (`hazard`), or a dangerous animal is `missing`** |
| `refused` | 4xx | Nothing changed, and `reason` says why |

A malformed request, a wrong token or a fault of the server gets `{"error": …, "message": …}` instead.

**Doors.** A grant is known by its entry's `number`, and a door counts as open while any grant of it
stands. Anyone may end a grant, by a closing that names it. A person's new grant of a door replaces
their earlier one, so close with the latest number.

**People.** A check-in is known by its number too, and a check-out has to name its sender's latest
one in that area. `GET /zoo` has the numbers, if you've lost yours.

**Animals.** Each animal has an `area`, where it was last recorded, and a *list* of the areas where it
may be (`may_be_in`). A dangerous animal counts as being in all of them.
- Adding, moving or sighting an animal sets its list to that area, and all that open doors join to it.
- When a door is granted, each animal that may be on either side gains all that open doors now join
  to that door.
- Reporting an area empty takes it off every list. Use that when you can't see the animals to sight
  them. First shut every door of the area and report each one closed, and then search all of it,
  since the report is about every animal, harmless or not.
- An animal whose only area is reported empty keeps that area, and is *missing* until it's moved or
  sighted. While a dangerous animal is missing, only supervisors are granted doors.
- Nothing else changes a list, not even a closing.

A hazard is `unconfirmed` if there would be none with each animal in its `area`, not counting any
whose `area` has come off its list since it was recorded. Go and look.

## Warnings for keepers
- **Check in wherever you are.** Any area that someone is checked in to is protected, and no other is.
- **Nobody can check in for someone else.** A `person` other than the sender gets 400, in the query or
  in a plain JSON body. But a body that names them in any other way (gzip, UTF-16, a trailing comma,
  a form) is ignored, and checks in its sender.
- **Report the door closed first, and then look and report what you see.** While a door counts as
  open, an animal may be on either side, even one that you've just reported. After the closing it
  still may, until someone sights or moves it, or reports one side empty. Name every animal that you
  see.
- **A move, a sighting or a report that an area is empty is taken as true when it arrives.** If it's
  wrong, or an animal has gone through a door since you looked, a door that lets it reach someone may
  be granted. So look again before you resend one.
- **If a report fails and is still true, send it again.** Until then, doors may be granted as if you
  had never sent it. Give each report a new `Idempotency-Key` header. After a 5xx or no answer, retry
  with the same key: if the first try was saved, a retry within a day just gets the first answer.
  After a refusal or any other 4xx, use a new key, since the old one would get the same refusal.
- **An alarm pages nobody.** It names one animal and at most one area, and is only in its sender's
  reply and the log. A retry gets its first answer, even if a lion has been moved in since.
  `GET /alarms` has the current, full list.
- **A grant doesn't mean that nobody is in danger.** Where an animal can already reach someone, a door
  that gives no animal a path to anyone is still granted. It may be a way out, but it lets the animal
  roam further. A way out to an area where you're still checked in is refused. **While a dangerous
  animal is missing, only a supervisor is granted one.**
- **A missing animal's list may be wrong,** and check-ins and supervisors' openings still go by it. So
  neither `recorded` nor `granted` means that the animal isn't there.
- **After a backup is restored, drop your old numbers.** Entry numbers are then used again, so an old
  closing or check-out can end a newer grant or check-in.
- **On a full disk nobody gets a door,** not even a supervisor: a safe opening gets 507. Reports, edits
  and refusals of up to about 1 KB are still saved, until the store's small reserve runs out. A
  sighting, a closing or an empty area that's about many animals or long lists is larger, and gets 507.
- **A report or an edit that gets 507 usually pauses grants for a minute.** A repeated or malformed
  report, or one with a reused key, starts no pause. An opening that's already under way may still be
  granted, and a restart ends the pause.
- **The log holds signed-in requests to change something,** whatever the answer. It doesn't hold reads,
  the body of a malformed request, or a request that couldn't be saved. Nor does it hold what's turned
  away before a route sees it: a missing or wrong token, an unknown route, a path that can't be read,
  an oversized body, or overload.

## Upgrading
Take a backup first, since an earlier build may not start on the data afterwards. Old data opens with
its log unchanged, and what it lacks is filled in:
- A door that was open before grants were kept has the grant `{"number": 0, "by": null}`, and a
  check-in from before they had numbers has the number 0. Name 0 to end either.
- An animal from before lists were kept may be in its area and all that open doors join to it. Doors
  that closed before the upgrade don't count, so check on the animals then.
- In data from before animals could be missing, none is.

## Sizes
There may be 10,000 each of areas, doors and animals. On four cores, with one animal that may be in
10,000 areas, or 10,000 that may each be in 20, every request took under 0.4 s. Longer lists meet
these limits, until sightings shorten them:
- `GET /zoo` gets 507 if its reply needs over 256 MiB to build. It answered with a million areas on
  all the lists together, and not with two million. Decisions and `GET /alarms` still work.
- A closing gets 413 if it would write over 64 MiB, as it does for 10,000 animals in just over 100
  areas. **With little memory it fails sooner.** Under `STET_MEMORY=128M`, one got 500 with 10,000
  animals in 19 areas. Either way, its door still counts as open.
- Reporting an area empty writes as much, and took 1 s for 10,000 animals in 100 areas. If it's
  refused for its size, the lists stay as they were.

## What's proved, and what's only tested
The proofs hold for any layout and chains of any length. They assume that the store and the server
library work as documented. They're about the zoo as it's recorded, so they protect nobody from a
report that's wrong, out of date, turned away or not saved.

**These are proved of each decision,** as claims of `decide` in src/actions.stet. They leave out a
request that's malformed, has a bad key or can't be saved, and a retry that gets its first answer.
- No opening puts anyone within a dangerous animal's reach, and no other request does so without an
  alarm.
- An opening is granted exactly when the door exists, a dangerous animal can't get to one side while
  the other leads to a person, and either a supervisor asks or no dangerous animal is missing.
- A door only opens by a grant. It then counts as open, between the same areas, while any grant
  stands. A grant stands until a closing names it, or its holder is granted that door again.
- People are checked in only by themselves. They stay so until their own check-out names their latest
  check-in there, or a supervisor checks them out.
- Danger never keeps a check-in, a move, a sighting, a mark or a new animal from being recorded. A
  check-in is an alarm exactly when a dangerous animal may be in that area. The others have a hazard
  exactly when an animal that they name is dangerous and can get to someone.
- Lists change just as "Animals" says above, and none is ever left empty. An animal keeps its area
  until it's moved or sighted, and its mark until a supervisor changes that or removes it.
- If a report that an area is empty is `recorded`, that area is on no dangerous animal's list.
- An animal is missing just when "Animals" says. None comes to be both dangerous and missing without
  an alarm.
- A hazard is true. Its animal is dangerous, and can get to those people, or could through the door
  that was refused. It's `unconfirmed` just when this page says.
- A keeper may only make the writes that the table gives to keepers, and a refusal changes nothing in
  the zoo.

It's also proved that an animal can't walk off its list through open doors, and that the functions
behind `GET /alarms` give exactly the occupied areas that a dangerous animal may be in, and exactly the
dangerous animals that are missing. The one behind `may_be_in` gives exactly the animal's list.

**These are proved of every route,** including one that's added later.
- It needs a token, and its caller gets the name and the role of a token that was verified.
- Each change that it saves either makes one decision, on the zoo as it then stands, or just logs the
  request. The log gets that very request, caller and decision. The log only grows.
- The zoo only changes along with an entry that accepts a request. No change puts anyone in danger
  unless its entry is an alarm with a true hazard.
- Only supervisors edit the layout, say which animals are dangerous or check others out.
- Starting from a new zoo, a new grant never takes the number of one that came before it. So a late
  closing can't end a newer grant, unless a backup has been restored.

**These are only tested.**
- Simultaneous requests are decided one at a time. With the proofs above, that's what keeps two that
  are unsafe together from both being granted.
- Answers, the zoo and the log survive crashes, power failures and disk faults, and data from earlier
  builds opens as "Upgrading" says.
- On a full disk, grants stop before small reports do, and pause when a large one is turned away. A
  report is still recorded if its sender has hung up, or has sent 100,000 others that day.
- Each route reads its request rightly, refuses the bodies and queries that it should, acts as the
  person whose token was sent, and replies with the right entry and status. The same goes for retries,
  and for what the three reads show, and in which order.
- Only supervisors can read the log, and no reply to a keeper gives away what someone else was refused.
- Valid edits of the layout, removals and checking someone else out are accepted and take effect, and
  an area with a door can't be removed.
- Where several animals would do, a hazard or an alarm names the expected one.
- The server works with 10,000 areas, doors and animals. The times and the limits beyond that, under
  "Sizes", were measured by hand.

## Finding your way in the code
Run `stet test --fix` after an edit, and `stet prove --thorough` and `stet test --thorough --scripts`
before you land one.

| Where | What's there |
|-|-|
| src/routes.stet, raw_input.stet, views.stet | Reading requests, and showing the zoo |
| src/submission.stet, state.stet | Logging and saving each request, and the rules for every change |
| src/actions.stet, zoo.stet | Deciding a request, and editing the zoo |
| src/interlock.stet, whereabouts.stet, walks.stet | Finding hazards, and where animals may be |
| src/terms.stet, paths.stet | What the claims' words mean. Their lemmas are in lemmas.stet |
| src/scenes/ | Tests of the whole server in simulation, with a file for each subject |
| test/ | Scripts that race and fill the built server, and data from earlier builds |
