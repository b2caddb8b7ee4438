# Notes

## Rules that must always hold
Each holds whatever else arrives, in any order, and across restarts. README.md says what restoring a
backup undoes.

1. No opening is granted that gives a dangerous animal a path to a person, through any chain of open
   doors, from anywhere that it may be. Two requests that are unsafe together are never both granted.
2. A door that someone was granted counts as open until a closing names their latest grant of it.
3. A person stays checked in to an area until their check-out names their latest check-in there, or
   a supervisor checks them out. A check-in or a check-out changes nothing if its query or its plain
   JSON body names another `person`.
4. Nobody is overlooked. A check-in, a move or a sighting is recorded even if it reveals danger, and
   nobody comes to be where a dangerous animal may be without an alarm.
5. No animal is forgotten. It keeps its area, its mark and each area on its list until a request
   about it changes them, or that very area is reported empty. Its list is never empty, and no area is
   dropped to save room. So if animals only pass through doors that count as open, and the reports
   are true, every animal is in an area on its list.
6. If a report that an area is empty is `recorded`, that area is then on no dangerous animal's list.
7. No keeper is granted a door while a dangerous animal is missing, and `GET /alarms` names it.
8. A hazard is true: the animal that it names is dangerous, was last recorded where it says, and can
   get to the people that it names, or could through the door that was refused. It's `unconfirmed`
   if that path only starts from somewhere else on the animal's list, or if the animal's own area has
   come off its list since it was last recorded.
9. No door is granted while reports are being turned away for lack of room. README.md gives the
   limits of the pause that keeps this.
10. Every signed-in request to change something stays in the log with its decision, unchanged.
11. Only supervisors edit the layout, say which animals are dangerous or read the log, and nobody does
    anything without a token.

## Other rules

### Doors and the layout
- Doors can be passed in both directions. A new door counts as closed.
- An opening ignores its idempotency key, and is decided afresh even if the door is open. It places
  nobody anywhere. A refusal leaves every grant standing, and so does an animal's going missing.
- A keeper's opening is only refused as `animal_missing` if it would otherwise be granted.
- A closing that names no standing grant of that door is refused as `no_such_grant`.
- An open door can't be edited or removed. Nor can an area be removed while it has a door or a
  person, or is an animal's `area` or on its list.

### People
- Checking in to one area doesn't check a person out of another, and a report that an area is empty
  checks nobody in or out.
- A check-out is refused as `no_such_area` or `not_checked_in` if that's so, and otherwise as
  `no_such_check_in` unless it has the right number.

### Animals and alarms
- A move needs no open door, since the animal may be crated or may have escaped.
- A sighting is like a move of each animal that it names, in one entry. If the area or any of the
  animals is unknown, none of them changes.
- A report that an area is empty is refused as `door_is_open` while a door of it counts as open.
- An animal's `area` stays even if it comes off its list. The animal has then *left* it until it's
  next moved or sighted, even if a grant puts that area back on its list.
- Each report that finds a dangerous animal nowhere is an alarm, even if it was missing already, and
  names the first by name. Marking a missing animal dangerous gives that alarm too, unless the mark
  has a hazard. Being missing changes no hazard.
- If dangerous animals share an area, a confirmed hazard names the last by name that hasn't left it,
  whichever of them was reported. An unconfirmed alarm for a mark names the animal that was marked.

### What's malformed
- A name of an area, a door or an animal is 1 to 64 lower-case letters, digits, `-` or `_`. Any other
  is malformed, even in a sighting.
- A closing's body has nothing but `grant`, and a check-out's nothing but `check_in`, even in a retry
  of one that was first sent before it needed a number. 9.0 is taken for 9, but a number of 2^63 or
  more, or one with an exponent, is malformed.
- The `{}` of a report that an area is empty may have any spacing. Any other body is malformed, even
  one of only spaces, and so is anything after a `?`.
- That report, a check-in and a check-out may have any content type, and their bodies may start with
  a byte order mark.
- Each `person` in a check-in's JSON object, or in a check-in's or a check-out's query, has to be
  exactly the sender's name, even one that's null, empty or repeated. Bytes that aren't UTF-8 don't
  stop a body from counting as an object. A query is decoded as a form is, so `+` is a space. A
  check-in ignores the rest of its body, and both ignore the rest of the query.
- A person's name has to fit in a path, so that a supervisor can check them out. A slash is sent as
  `%2F`. The server doesn't start if a name has a dot at its start, or after `/`, `\` or `;`.

### Replies and the log
- `GET /zoo` sorts areas, doors, animals and `may_be_in` by name, `grants` by number and `check_ins`
  by person. An area's `people` are in the order that they came, and checking in again keeps a
  person's place. `GET /alarms` sorts `missing` by name.
- A refusal gets 404 for an unknown area, door or animal, 403 for `supervisors_only`, 400 for
  `same_area`, and otherwise 409. Its header `x-partly-done` only means that its entry was saved.
- A keeper sees the number of their own entry, and so can tell how many requests have been made.
- A retry that got its first answer is logged with the outcome `repeated`.
- A request that's over one of the store's limits, such as CPU time, is logged as refused: `too_many`.
- An opening that got a 5xx or no clear answer may still count as open, and may have replaced its
  sender's grant. So ask again, or find the grant in `GET /zoo` and close with that.
