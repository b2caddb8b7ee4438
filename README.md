# Enclosure door interlock

An HTTP service that logs a zoo's door openings and animal moves, and refuses any opening that would
give a dangerous animal a path to a person.

## Running it
Build it with `stet build`, and give it each person's token, as comma-separated name:token pairs. Use
random tokens of at least 16 bytes. To add or revoke one, restart it. Give each person a different
name: tokens with the same name count as one person, so either can check the other out.

    KEEPER_TOKENS=ann:[REDACTED] SUPERVISOR_TOKENS=sue:[REDACTED] tmp/main

It listens on `HOST` and `PORT` (127.0.0.1:8080), and keeps its data in the folder `DATA` (data).

    sue() { curl -H 'Authorization: Bearer [REDACTED]' "127.0.0.1:8080$@"; echo; }
    ann() { curl -H 'Authorization: Bearer [REDACTED]' "127.0.0.1:8080$@"; echo; }

    sue /areas/den -X PUT --json '{"kind": "den"}'
    sue /areas/yard -X PUT --json '{"kind": "yard"}'
    sue /doors/slide -X PUT --json '{"from": "den", "to": "yard"}'
    sue /animals --json '{"name": "leo", "area": "den", "dangerous": true}'
    ann /areas/yard/check-in -X POST    # entry 5
    ann /doors/slide/open -X POST       # refused, since Leo could get to Ann
    ann /areas/yard/check-out --json '{"check_in": 5}'
    ann /doors/slide/open -X POST       # granted, as entry 8
    ann /doors/slide/close --json '{"grant": 8}'
    ann /areas/yard/sighting --json '{"animals": ["leo"]}'    # until now, he may be on either side
    sue /log

## The API
A supervisor may also do all that a keeper may.

| Who | Request | Body | What it does |
|-|-|-|-|
| keeper | `POST /doors/:door/open` | | Asks to open a door |
| keeper | `POST /doors/:door/close` | `grant` | Ends that grant of it |
| keeper | `POST /areas/:area/check-in` | | Checks the caller in, and nobody else |
| keeper | `POST /areas/:area/check-out` | `check_in` | Ends that check-in of the caller's, and nobody else's |
| keeper | `POST /animals/:animal/move` | `to` | Records a move |
| keeper | `POST /areas/:area/sighting` | `animals`: 1 to 100 names | Says that those animals are there now |
| keeper | `POST /areas/:area/empty` | none, or `{}` | Says that the caller has searched it, and no animal is there |
| keeper | `GET /zoo` | | Lists the areas and their check-ins, the doors and their grants, and the animals, where they may be and whether they're missing |
| keeper | `GET /alarms` | | Gives as `alarms` each occupied area that a dangerous animal may be in, or can get to now, and as `missing` each dangerous animal that's missing |
| supervisor | `PUT /areas/:area` | `kind`: den, yard or corridor | Adds or edits an area |
| supervisor | `PUT /doors/:door` | `from`, `to` | Adds or edits a door |
| supervisor | `POST /animals` | `name`, `area`, `dangerous` | Adds an animal |
| supervisor | `POST /animals/:animal/mark` | `dangerous` | Says whether it's dangerous |
| supervisor | `DELETE /areas/:area`, `/doors/:door`, `/animals/:animal` | | Removes one |
| supervisor | `DELETE /areas/:area/people/:person` | | Checks someone else out |
| supervisor | `GET /log?after=0&limit=50` | | Lists up to 200 `entries` after that number, and the `last` number |

A write is answered with its entry in the log:

    {"number": 6, "at": "2027-01-06T09:00:00.123Z", "by": "ann", "role": "keeper",
     "request": {"action": "open_door", "door": "slide"},
     "decision": {"outcome": "refused", "reason": "unsafe",
                  "hazard": {"animal": "leo", "animal_area": "den", "people": ["ann"], "area": "yard"}}}

| `outcome` | Status | Meaning |
|-|-|-|
| `granted` | 200 | The door may be opened. **No other answer permits that** |
| `recorded` | 200 | The report or the edit was saved |
| `alarm` | 200 | It was saved, and **someone is in danger now, or a dangerous animal is missing**. Either `hazard` names those in one area, or `missing` names one animal. `GET /alarms` has them all |
| `refused` | 4xx | Nothing changed. `reason` says why |

A refusal has the header `x-partly-done`, which only means that its entry was saved.

A malformed request, a wrong token or a fault of the server gets `{"error": …, "message": …}` instead.

Send a new `Idempotency-Key` header with each report. An opening ignores it, and is always decided
afresh.
- **After a refusal or any other 4xx, send a new report with a new key, if it's still true.** The old
  key would get the same refusal, even once its cause has been mended.
- **After a 5xx or no answer, retry with the same key.** If the first try was saved, a retry within a
  day changes nothing and gets the first answer, which may be out of date by then. If it wasn't saved,
  the retry counts as a new report, so only retry one that's still true.

### Grants
A grant is known by its entry's `number`, and a door counts as open exactly while some grant of it
stands. `GET /zoo` lists each door's `grants`, lowest number first, as `[{"number": 9, "by": "bob"}]`.
- A closing needs the body `{"grant": 9}`, and ends that grant alone. Anyone may send it. If that
  grant of that door doesn't stand, it's refused with 409, `no_such_grant`.
- A person holds at most one grant of a door. A new one replaces their earlier one, so close with the
  latest number. A refused opening leaves every grant standing.
- In data that was saved before grants were kept, each open door has the grant
  `{"number": 0, "by": null}`, which only a closing with grant 0 ends. Take a backup before
  upgrading, since the earlier build can't start on the data afterwards.

### Where an animal may be
`GET /zoo` gives each animal its `area`, where it was last recorded, and `may_be_in`, a sorted list of
areas. Openings, check-ins, marks and `GET /alarms` treat a dangerous animal as being in all of them.
- Adding, moving or sighting an animal sets its list to that area, and all that open doors join to it.
- When a door is granted, each animal that may be on either side gains all that open doors now join
  to that door.
- Reporting an area empty takes it off every list, except that an animal with no other area keeps this
  one, and is then missing.
- Nothing else changes a list. An area that's on one can't be removed, and nor can an animal's `area`.
- An animal's `area` stays even if it comes off its list. The animal has then *left* it, until it's
  next moved or sighted, even if a grant puts that area back on its list.
- A hazard has `"unconfirmed": true` if there would be none with each animal where it was last
  recorded, not counting any that have left. So it always has if it names one of those. Go and look.
  Its `animal_area` is still where that animal was last recorded.
- A sighting is like a move of each animal that it names, in one entry. If the area or any of the
  animals is unknown, it's refused and none of them changes.
- In data that was saved before lists were kept, each starts as the animal's area and all that open
  doors join to it. Doors that closed before the upgrade don't count, so check on the animals then.
  Take a backup first, since the earlier build may not start on the data afterwards.

### When to report an area empty
Use it when you can see that an area is empty, but can't see the animals to sight them. Say the lions
have gone out and the slide is shut, but Leo is hidden in the yard's bushes. Report the den empty, and
its hatch can be granted. If you can see an animal, sight it instead.
1. Shut every door of the area, and report each one closed. Until then, the report is refused with 409,
   `door_is_open`.
2. Search all of it. The report is about every animal, harmless or not.
3. Send `POST /areas/:area/empty`. It checks nobody in or out. It gets 400 if it has any body but
   an empty one or `{}`, or if anything follows a `?`.
4. Read the answer. `recorded` means that the area is now on no dangerous animal's list. `alarm` means
   that a dangerous animal should have been there, and is missing.

### Missing animals
An animal is *missing* from when the only area on its list is reported empty until it's next moved or
sighted. It has been overlooked, there or in an earlier search, or has got out. `GET /zoo` gives each
animal `missing`, true or false. Being missing changes neither its list nor any hazard.
- That report is an alarm if any animal that it finds nowhere is dangerous, and names the first by
  name, as in `{"outcome": "alarm", "missing": "leo"}`. Marking a missing animal dangerous gives that
  alarm too, unless the mark has a hazard.
- `GET /alarms` has every dangerous missing animal in `missing`, sorted by name.
- While there's any, a keeper's opening that would be granted is refused with 409, `animal_missing`.
  Grants that stand aren't ended. A supervisor's opening is decided as usual, so they can lead the
  search.
- **Check-ins and supervisors' openings still go by a list that may be wrong.** While an animal is
  missing, neither `recorded` nor `granted` means that it isn't there.

### Checking in and out
A check-in is known by its entry's `number`, and a new one replaces that person's earlier one in that
area. `GET /zoo` lists each area's `check_ins`, sorted by person, as `[{"number": 9, "by": "ann"}]`.
- A check-out needs the body `{"check_in": 9}`, and any other gets 400. It's refused as `no_such_area`
  or `not_checked_in` if that's so, and otherwise with 409, `no_such_check_in`, unless the number is
  the sender's latest check-in there. So a late check-out can't cancel a newer check-in.
- If you've left and don't know your latest number, find it in `GET /zoo`.
- A supervisor checks someone else out with no number.

Both act only on their sender. A check-in whose body is a JSON object with a `person` that isn't the
caller's name gets 400, and it ignores any other body. The content type makes no difference to either.
Both also get 400 if the query has a `person` that isn't the caller's name. Any other way of naming
someone is ignored.

In data that was saved before check-ins had numbers, each has the number 0, and no animal is missing.
Take a backup before upgrading to this build, since an earlier one may not start on the data afterwards.

## Limits that a keeper needs to know
- **Check in wherever you are.** Any area that anyone is checked in to is protected, be it a den, a
  yard or a corridor, and no other is.
- **Report the door closed first, and then look and report what you see.** While a door counts as
  open, an animal may be on either side, even one that you've just reported. After the closing it
  still may, until someone sights or moves it, or reports one side empty. Name every animal that you
  see.
- **A move, a sighting or a report that an area is empty is taken as true when it arrives.** If it's
  wrong, or an animal has gone through a door since you looked, a door that lets it reach someone may
  be granted. So look again before you resend one.
- **If a report fails and is still true, send it again:** with a new key after a refusal or any other
  4xx, and with the same key after a 5xx or no answer. Until then only you know, and doors may be
  granted as if you had never sent it.
- **An alarm pages nobody.** It names one animal and at most one area, and is only in its sender's
  reply and the log. A retry gets its first answer, even if a lion has been moved in since.
  `GET /alarms` has the current, full list.
- **A grant doesn't mean that nobody is in danger.** Where an animal can already reach someone, a door
  that gives no animal a path to anyone is still granted, to whoever asks. It may be a way out, but it
  lets the animal roam further. A way out to an area where you're still checked in is refused. **While
  a dangerous animal is missing, only a supervisor is granted one.**
- **On a full disk nobody gets a door,** not even a supervisor: a safe opening gets 507. Reports, edits
  and refusals of up to about 1 KB are still saved, until the store's small reserve runs out. A
  sighting, a closing or an empty area that's about many animals or long lists is larger, and gets
  507. For a minute after any report or edit gets 507, so does every safe opening.
- **The log holds signed-in requests to change something,** whatever the answer. It doesn't hold reads,
  the body of a malformed request, or a request that couldn't be saved. Nor does it hold what's turned
  away before a route sees it: a missing or wrong token, an unknown route, a path that can't be read,
  an oversized body, or overload.

## Sizes
These were measured on four cores, with names of 64 bytes. With one animal that may be in 10,000 areas,
or 10,000 that may each be in 20, every request took under 0.4 s. No area is dropped to save room,
so beyond those sizes:
- **`GET /zoo` gets 507** when its reply needs over 256 MiB to build. It answered with a million
  areas on all the lists together, and not with two million. Decisions and `GET /alarms` still work,
  even with 10,000 animals that open doors let into 10,000 areas.
- **A closing gets 413, and its door still counts as open,** if it would write over 64 MiB. For each
  animal that it may have shut in somewhere new, it rewrites every area where closings may have left
  that animal. That's 13 MB for 10,000 animals in 20 areas, and too much at just over 100 areas.
- **Reporting an area empty rewrites as much,** for each animal that a closing left there. It took 1 s
  for 10,000 animals in 100 areas. Past the store's limits it's refused, and the lists stay as they were.

Sightings shorten the lists, which ends all three.

## What's proved, and what's only tested
The proofs hold for any layout and chains of any length. They assume that the store and the server
library work as documented. They're about the zoo as it's recorded, so they protect nobody from a
report that's wrong, out of date, turned away or not saved.

### Proved of each decision
These are claims of `decide`, in src/actions.stet. So "always" and "exactly" leave out a request that's
malformed, has a bad key or can't be saved, and a retry that gets its first answer. An animal counts as
able to get to every area on its list.
- No request puts anyone within a dangerous animal's reach without raising an alarm that has a hazard,
  and an opening never does at all.
- An opening is granted exactly when the door exists, it's safe, and either a supervisor asks or no
  dangerous animal is missing. It's unsafe if a dangerous animal can get to one side of it while the
  other side leads to a person. A safe door that's refused is refused as `animal_missing`.
- While a dangerous animal is missing, no request of a keeper's adds a grant to any door.
- A grant stands until a closing of that door names it, or its holder is granted that door again.
  While any stands, the door counts as open, between the same areas.
- A door only opens by a grant. A new grant has its entry's number, and is its holder's only one of
  that door.
- A closing is recorded exactly when it names a standing grant of that door, which then ends.
- A door joins the areas that a supervisor last gave it.
- An animal keeps its area until it's moved or sighted, and its mark until a supervisor changes that.
  Only a supervisor adds or removes one.
- Adding, moving or sighting an animal sets its list, and a grant lengthens lists, exactly as "Where an
  animal may be" says.
- Reporting an area empty is refused exactly when the area doesn't exist or one of its doors counts as
  open. Otherwise it takes the area off each list that has another, and no other area off any list. If
  it's `recorded`, the area is then on no dangerous animal's list.
- An animal is missing from when the only area on its list is reported empty until it's next moved or
  sighted, and at no other time. That report is an alarm exactly when it finds a dangerous animal
  nowhere, and it names one of those.
- No animal comes to be both dangerous and missing without an alarm.
- No other request changes the list of an animal that stays in the zoo.
- An animal can't walk off its list by any chain of open doors (`stays_on_list`, in src/paths.stet).
- No request leaves an animal with an empty list. After a wrong report, though, the animal may be in
  none of the areas that are left.
- Removing an area is refused if it's an animal's `area`, or is on its list.
- An animal counts as having left its `area` from when a report that it's empty takes it off the list,
  until the animal is next moved or sighted, and at no other time.
- People are checked in only by themselves, and stay so until their own check-out names their latest
  check-in there, or a supervisor checks them out. A check-in has its entry's number, and only that
  person's next check-in there replaces it.
- A check-in, a move, a sighting, or a supervisor's mark or new animal is always recorded, if it names
  things which exist. A new animal also needs a free name, and room under the limit. A person's own
  check-out is recorded exactly when it names their latest check-in there, and they're then out.
- A check-in is an alarm exactly when a dangerous animal can get to that area. It says nothing of other
  areas where that person is still checked in. A move, a sighting, a mark or a new animal is an alarm
  with a hazard exactly when an animal that it names is dangerous and can get to someone. Their only
  other alarm is for marking a missing animal dangerous, which names that animal.
- A hazard is true. Its `animal` is dangerous and was last recorded in `animal_area`, and its `people`
  are all who are in `area`. In an alarm, the animal can get to them now. A door that's refused as
  unsafe comes with a hazard whose animal would get to them through that door. Others may be in danger
  too.
- A hazard is `unconfirmed` exactly when the request would have none if each animal were where it was
  last recorded, not counting any that have left. Otherwise its animal hasn't left, and its path starts
  from `animal_area`.
- A keeper may only open and close doors, report moves, sightings and empty areas, and check themselves
  in and out. A supervisor is never refused for their role, and nor is a keeper who asks for those.
- A refused request changes nothing in the zoo.

The two lists behind `GET /alarms` are proved to have exactly the occupied areas that a dangerous
animal can get to, and exactly the dangerous animals that are missing. Each area has a true hazard,
which is `unconfirmed` by the rule above. The function behind `may_be_in` is proved to give exactly the
areas on the animal's list.

### Proved of every saved change
These cover every route, including one that's added later (src/state.stet and src/main.stet).
- A route can only save by `submit`. Each of its changes either calls `decide` once, or just logs
  the request. `decide` is given the zoo as it stands in the change, with the change's caller and
  role and the next entry's number. The log gets that very request, caller and decision, under that
  number. No module but src/actions.stet may call the methods that edit the zoo.
- `submit` also sends to the log each request that's repeated, or that it turns away with a 4xx. One
  that gets a 5xx, as on a full disk, may not be logged.
- No change puts anyone in danger, unless its entry is an alarm with a true hazard.
- Starting from a new zoo, each door's grants stay in the order of their numbers, and none has the
  number of an entry that's still to come. So a late closing can't end a newer grant.
- The log only grows, at its end. A change adds at most one entry, under its caller's name and role.
- The zoo only changes along with an entry that accepts a request. A door only opens or closes, and an
  animal's area or mark only changes, by a request about it.
- Only supervisors edit the layout, say which animals are dangerous or check others out.

The last three are also checked at run time, on every change.

### Proved of access
- Every route that `add_routes` adds needs a token.
- Whoever signs in gets the name of a token that was verified, and the role of the list that it's in.
  That it's the token which they sent is only tested.
- Outside src/state.stet, the compiler only lets the log's entries be read for a caller whose rank
  the server library has checked. That only supervisors have that rank is only tested.

### Only tested
- That simultaneous requests are decided one at a time. That's the store's job, and with the proofs
  above it's what keeps two that are unsafe together from both being granted. It's tested in
  simulation, and by test/races.stet, where up to nine keepers race on the built server.
- That answers and the log survive crashes, power failures and disk faults. test/races.stet also
  kills the built server in mid-race.
- That on a full disk, grants stop before small reports do, and as soon as a large one is turned away.
- That a report is still recorded if its sender has hung up, or has sent 100,000 others that day.
- That each route reads its request rightly and submits it, that the change's caller is the person
  who sent it, that a reply shows the entry with the right status, and what `GET /zoo` and `GET /log`
  show.
- Which bodies and queries a check-in, a check-out, a closing, a sighting or an empty area is refused
  for. The proofs begin once a request has been read.
- That `may_be_in`, `check_ins` and `missing` are sorted, and that lists, check-ins, and which animals
  have left or are missing, survive a restart.
- Which animal a hazard or an alarm names, where several would do.
- That data from before check-ins had numbers opens with the same log and the same people, each with
  check-in 0, and with no animal missing (test/before-missing).
- That data from before areas were reported empty opens with the same lists and log
  (test/before-empty).
- That data from before lists were kept still opens, with its log unchanged (test/before-lists).
- That data from before grants were kept still opens, with its log unchanged and grant 0 on each open
  door. test/before-grants has some, which the earlier build wrote.
- Retries, that a refused report counts when it's sent under a new key, and that an opening is never
  answered from an earlier one.
- That valid edits of the layout, an animal's removal and checking someone else out are accepted and
  take effect, and that an area with a door can't be removed.
- That no reply to a keeper gives away what someone else was refused.
- The size limits, at which test/largest.stet and test/herd.stet run the built server. The
  times and limits under "Sizes" were measured by hand.
