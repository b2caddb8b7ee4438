# Notes

## Open questions about the spec
- **Should a person who's named in any other way be refused too?** They aren't. `?person=ann` on a
  check-in or a check-out is ignored, and so is a check-in's body of `person=bob` or `{"name": "bob"}`.
  Each still acts on its sender. An opening ignores its body too, and its grant is the sender's.

## Rules that must always hold
1. No opening is granted that gives a dangerous animal a path to a person, through any chain of open
   doors.
2. Two requests that are unsafe together are never both granted.
3. A door that someone was granted counts as open until a closing names their latest grant of it,
   whatever else arrives, in any order, and across restarts.
4. Nobody is overlooked. A check-in or an animal's move is recorded even if it reveals danger, and it
   raises an alarm.
5. Every signed-in request to change something stays in the log with its decision, unchanged, even
   after a restart.
6. Only supervisors edit the layout, say which animals are dangerous or read the log, and nobody does
   anything without a token.
7. No animal is forgotten. It keeps its area and its mark until a request about it changes them.
8. A hazard is true: the animal that it names is dangerous, is where it says, and can get to the
   people that it names, or could through the door that was refused.
9. No door is granted while reports are being turned away for lack of room.
10. A check-in or a check-out whose body names another `person` changes nothing.

## Other rules
- Checking in to one area doesn't check a person out of another. They count as being in both.
- Asking to open a door doesn't place anyone anywhere. Only a check-in does.
- Doors can be passed in both directions. A new door counts as closed.
- Asking to open a door that's already open is decided afresh, and a refusal leaves it open.
- A closing's body may have nothing but `grant`. A number of 2^63 or more, or one that's written with
  an exponent, is malformed.
- A closing that was first sent with no body, before grants were kept, is malformed if it's retried.
- A check-out's `{}` may have any spacing, but a body of only spaces is malformed.
- A check-in is malformed if any `person` of its object isn't exactly the caller's name, even a null
  or a repeated one. Bytes that aren't UTF-8 don't stop the body from counting as an object.
- A move needs no open door, since the animal may be crated or may have escaped.
- Adding a dangerous animal, or marking one, is recorded and raises an alarm just as a move does.
- If dangerous animals share an area, the alarm for moving one of them may name another.
- A keeper sees the number of their own entry, and so can tell how many requests have been made.
- An alarm leaves `GET /alarms` as soon as the danger ends.
- An open door can't be edited or removed, and nor can an area be removed while it has a door, an
  animal or a person.
- A name of an area, a door or an animal is 1 to 64 lower-case letters, digits, `-` or `_`. There may
  be 10,000 of each.
- A person's name has to fit in a path, so that a supervisor can check them out. A slash is sent as
  `%2F`. The server doesn't start if a name has a dot at its start, or after `/`, `\` or `;`.
- A retry that got its first answer is logged with the outcome `repeated`.
- A request that's over one of the store's limits, such as CPU time, is logged as refused: `too_many`.
- If a request can't be saved, it gets a 5xx and isn't permission. An opening that got no clear answer
  may still count as open, and may have replaced its sender's grant. So ask again, or find the grant
  in `GET /zoo` and close with that.
