# Reviews

## 2027-01-06, of 199c5fc: no bug found

### What was tried
All on the built server, except the full disk, which was simulated.
- **Rules.** 40,000 random requests of every kind, with 177 kills, against a model written for this
  review. Every decision, list and alarm agreed with it, and the log held every reply.
- **Input.** Strangers, wrong roles, and odd bodies, paths, queries, headers, keys and people's names.
- **Callers at once.** Eight copies of a report under one key, 100 times. Two reports of empty areas
  against three openings, 400 times. Ten kills under load lost none of 5,592 answered requests.
- **Data.** A second server on the same folder doesn't start. With each file cut short, damaged or
  removed, the server either had its whole log or didn't start. All three sets of old data open with
  their logs unchanged.
- **Sizes.** With 10,000 animals in 20 areas each, the requests that were timed took under 0.3 s.
  Openings, check-ins and `GET /alarms` still worked with three million areas on all the lists.
- **A full disk,** with retries, races and restarts, and too little memory.

### Gaps for the owner to decide
Each was seen, and could hurt someone. Worst first. The zoo is that of the ticket's cases: `slide` joins
den and yard, `gate` yard and hall, and `hatch` den and hall. Leo is in the den. Ann has checked in to
the hall, and has been granted the slide and closed it.

1. **A lion that's found nowhere raises no alarm** (NOTES.md's first question). Ann misses Leo in the
   den and reports it empty, and then truly reports the yard empty. The service has now been told that
   he's in neither place that he could be. Yet both reports are `recorded`, `GET /alarms` is empty, the
   hatch is granted, and her check-in to the den is `recorded`. His list is `["yard"]`, so only the area
   that was searched last is guarded. Should the second report be an alarm, and should the den count
   again?
2. **A report that's out of date clears an area.** Ann finds the den empty. Before she reports it, Bob
   is granted the slide and closes it, and Leo goes in. Her report is `recorded`, the hatch is granted,
   and her check-in to the den is `recorded`. README.md warns of this, but nothing in her reply shows
   that a door has been open since she looked. You accepted it for sightings. Is it right here too?
3. **A report that did nothing looks like one that worked** (NOTES.md's second question). While Bob
   still holds a grant of the slide, Ann reports the den empty: `recorded`, and Leo's list is still
   `["den", "yard"]`. Doors stay refused, which is safe, but neither her reply nor the log says that the
   report was set aside, and she has to send it again after his closing.
4. **An animal that's named in the query is ignored.** `POST /areas/den/empty?animals=nala`, meant as
   "Nala isn't here", is `recorded`. It takes the den off Leo's list, and the hatch is granted. The same
   in the body gets 400, as does another `person` in a check-in's query.
5. **The pause after a 507 misses an opening that's already under way.** With 16 to 28 KB of disk free,
   a sighting of 100 animals with 64-byte names and an opening were sent together, twice. The second
   sighting got 507, and the grant arrived 5 ms later. The two overlapped, so this isn't counted as
   breaking NOTES.md's rule 9. Short of a restart, no opening that was sent after a 507 was granted.
6. **A closing can fail sooner than README.md suggests.** On a full disk, ten wolves and Leo were
   enough for it to get 507. With 10,000 animals, the closing that left them in 19 areas got 500 under
   `STET_MEMORY=128M`, and in 45 areas under 256M. With no such limit it got 413 at just over 100, as
   README.md says.

These gaps, which earlier tickets settled, are as README.md describes them. Each ended in a grant that
could let Leo reach someone: a sighting refused for one misspelled name, a new check-in under an old
key, a check-in with the body `person=bob`, and an opening by a keeper who hadn't checked in.

## 2027-01-06, of a51fb4f: no bug found on a second look

### What was tried
All on the built server, and where the review above didn't look.
- **HTTP.** Chunked and cut-off bodies, pipelined requests from different callers, HTTP/1.0, half-closed
  connections, byte order marks, lone surrogates and huge numbers.
- **Retries.** Two people with one key, the largest sighting, and a token or a role that changes between tries.
- **Load at the largest sizes.** Up to 54 callers against 10,000 animals in 20 areas, and 900 check-ins at
  once among 10,000 areas, which took 37 s in all. Every write was answered and logged. Also 2,000 keepers
  in one area, and one lion let through 9,999 doors in turn, with no opening or closing over 0.1 s.
- **A long log.** A million keyed check-ins under `STET_MEMORY=128M`. It restarted in 0.1 s, every entry was
  there, and a retry of the first request still got its answer.
- **Data in use.** With its folder removed, moved, replaced, overwritten or relinked, the server answered 503
  and accepted nothing. Twelve copies that were taken under load all opened.
- **Signals and failing writes.** SIGTERM, SIGINT, SIGHUP and a 35 s freeze under load lost none of 19,193
  accepted requests. After a check-in got 507 from a real limit on file size, grants paused for the minute.
- **Upgrades.** 42 random histories, taken through the three earlier builds in every combination, with kills
  at startup. Each log and zoo carried over, and 14,163 retries got their first answers. On today's data, an
  earlier build either didn't start or showed the right list, and left the zoo and the log as they were.

Not tried: a change of the clock, a key that's a day old, or a disk that's really full.

### More gaps for the owner to decide
Each was seen. Worst first. The zoo is that of the ticket's cases, fresh each time.

1. **A late check-out cancels a newer check-in.** Ann leaves the yard, and her check-out stalls on the
   network for 20 s. She turns back and checks in again, under a new key: `recorded`. Then the check-out
   arrives. Bob is granted the slide with Ann in the yard, and `GET /alarms` is empty. Her reports were all
   true when sent, and she retried none. README.md says that the proofs don't cover late reports, but its
   warning to keepers leaves out check-outs. Should a check-out name its check-in, as a closing does its grant?
2. **After a backup is restored, an old grant's number can end someone else's.** Back up at entry 7. Ann is
   granted the gate (8). Restore. Bob is granted the gate (8 again), and Cat checks in to the hall. Ann's
   closing with grant 8 is `recorded`, and the slide is granted while Bob has the gate open. README.md says
   to take backups, but not what keepers must do after a restore.
3. **A refused report stays refused under its key.** Ann checks in to a new `pen` before Sue has added it:
   `no_such_area`. Sue adds it, with a door to the den. Ann resends with the same key, and is again told
   `no_such_area`. Bob is granted that door. README.md says to resend after a 4xx, and to keep the key for
   retries. Should it say that a refusal needs a new key?
4. **A check-in for someone else acts on its sender if the body isn't plain JSON.** Ann posts
   `{"person":"bob"}` to the yard's check-in, gzipped with `Content-Encoding: gzip`, or in UTF-16, or with a
   trailing comma. Each is `recorded`, and checks in Ann. Once she checks out, the slide is granted. You
   settled that other bodies are ignored. Does that go for a JSON object in another encoding?
5. **Not every report that gets 507 starts the pause,** though README.md says that any does. While writes
   fail, Ann retries a check-in that was saved earlier, and gets 507 in place of her first answer. Writes work
   again, and 3 s later Bob is granted the slide. The same goes for a malformed report, or one with a reused
   key. This isn't counted as a bug, since none of the three would have changed the zoo, and the ticket says
   to keep the pause as it's built. Should README.md's sentence be narrowed?
