# Notes

## Open questions about the spec
None.

## Rules that must always hold
1. No opening is granted that gives a dangerous animal a path to a person, through any chain of open
   doors, from anywhere that it may be.
2. Two requests that are unsafe together are never both granted.
3. A door that someone was granted counts as open until a closing names their latest grant of it,
   whatever else arrives, in any order, and across restarts.
4. Nobody is overlooked. A check-in, a move or a sighting is recorded even if it reveals danger, and
   nobody comes to be where a dangerous animal may be without an alarm.
5. Every signed-in request to change something stays in the log with its decision, unchanged, even
   after a restart.
6. Only supervisors edit the layout, say which animals are dangerous or read the log, and nobody does
   anything without a token.
7. No animal is forgotten. It keeps its area, its mark and every area on its list until a request
   about it changes them, or that area is reported empty. Its list is never empty, and no area is
   dropped to save room.
8. A hazard is true: the animal that it names is dangerous, was last recorded where it says, and can
   get to the people that it names, or could through the door that was refused. It's `unconfirmed`
   if that path only starts from somewhere else on the animal's list, or if the animal's own area has
   come off its list since it was last recorded.
9. No door is granted while reports are being turned away for lack of room.
10. A check-in or a check-out whose body or query names another `person` changes nothing.
11. If animals only pass through doors that count as open, and reports of where they are and aren't
    are true, every animal is in an area on its list, across restarts too.
12. Reporting one area empty takes no other area off any list, and what it changed survives a restart.
13. No keeper is granted a door while a dangerous animal is missing, and `GET /alarms` names it,
    across restarts too.
14. A person stays checked in to an area until their check-out names their latest check-in there, or
    a supervisor checks them out, whatever else arrives, in any order.
15. If a report that an area is empty is `recorded`, that area is then on no dangerous animal's list.

## Other rules
- Checking in to one area doesn't check a person out of another. They count as being in both.
- Asking to open a door doesn't place anyone anywhere. Only a check-in does.
- Doors can be passed in both directions. A new door counts as closed.
- Asking to open a door that's already open is decided afresh, and a refusal leaves it open.
- A closing's body may have nothing but `grant`, and a check-out's nothing but `check_in`. A number
  of 2^63 or more, or one that's written with an exponent, is malformed.
- A check-in's or a check-out's body may start with a byte order mark.
- A closing or a check-out that was first sent before it needed a number is malformed if it's retried.
- A report that an area is empty may end in a bare `?`.
- An area's `people` are in the order that they came. Checking in again keeps a person's place.
- The `{}` of a report that an area is empty may have any spacing, but a body of only spaces is
  malformed.
- A check-in is malformed if any `person` of its object isn't exactly the caller's name, even a null
  or a repeated one. Bytes that aren't UTF-8 don't stop the body from counting as an object.
- The same goes for a check-in's or a check-out's query, even if its `person` is empty. It's decoded
  as a form is, so `+` is a space.
- A move needs no open door, since the animal may be crated or may have escaped.
- Adding a dangerous animal, or marking one, is recorded and reveals a hazard just as a move does.
- If dangerous animals share an area, the alarm for moving or sighting one of them may name another.
- An unconfirmed alarm for a mark names the animal that was marked.
- A sighting with a name that no animal could have, such as `Leo`, is malformed.
- A keeper sees the number of their own entry, and so can tell how many requests have been made.
- Each report that finds a dangerous animal nowhere is an alarm, even if it was missing already.
- An alarm leaves `GET /alarms` as soon as the danger ends.
- An open door can't be edited or removed, and nor can an area be removed while it has a door or a
  person, or is an animal's `area` or on its list.
- A name of an area, a door or an animal is 1 to 64 lower-case letters, digits, `-` or `_`. There may
  be 10,000 of each.
- A person's name has to fit in a path, so that a supervisor can check them out. A slash is sent as
  `%2F`. The server doesn't start if a name has a dot at its start, or after `/`, `\` or `;`.
- A restart ends the minute's pause in grants that follows a 507.
- A retry that got its first answer is logged with the outcome `repeated`.
- A request that's over one of the store's limits, such as CPU time, is logged as refused: `too_many`.
- If a request can't be saved, it gets a 5xx and isn't permission. An opening that got no clear answer
  may still count as open, and may have replaced its sender's grant. So ask again, or find the grant
  in `GET /zoo` and close with that.
