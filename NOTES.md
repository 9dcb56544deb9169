# Notes

## Open questions
- **What should happen to a move whose original date the series doesn't have,** say after a split or a new holiday? Showing it could invent an appointment, and dropping it could lose one. So a call that would show it fails and names the move, and other calls ignore it. One such move therefore blanks a whole screen, other series included. The alternative is to warn of it and send the rest.
- **Should a skip follow its occurrence to a new date?** It names a date, and is ignored if that date has no occurrence. So if the month-end audit of 31 March is canceled, and that day is then made a holiday, the audit comes back on 30 March with no warning. The alternative is to report such a skip, as for a move.
- **Should a `start` have to give its time?** One with no time means midnight. So a move to `2027-03-11` puts a 09:00 appointment at 00:00, with no warning. The alternatives are to refuse it, or to keep the usual time.
- **Should a series be able to clash with itself?** If one of its occurrences is moved onto another, both appear, but a search doesn't report them. The spec only speaks of clashes between two series.
- **Should a table of clock changes say how far it reaches?** Its last change holds forever, and the server can't tell a short table from a place that has stopped changing its clocks. Past its end, local times stay right, but their offsets may be wrong.
- **Do two series clash if they're in different rooms?** They may share a dentist, so they do, unless the call names a room.
- **Should the server keep a calendar?** The spec has the screens supply everything, so it saves nothing, shares nothing between connections and has no sign-in.

## Rules that must always hold
1. Every appointment in my room and dates appears exactly once, even if it was moved in from elsewhere or its series was split. One that was skipped or moved away doesn't appear.
2. Appointments arrive in time order.
3. My screen never gets more appointments than it asked for.
4. A 09:00 appointment is still at 09:00 after the clocks change. One in an hour that's skipped or repeated happens once.
5. A rule that never gives a date doesn't hold up my other streams, or anyone else's, and its own stream ends.
6. The clash that I'm told about is real and is the first. If I'm told that there's none, there's none.

## Other rules
- A series' `start` date is an occurrence only if its rule gives that date.
- A skipped or moved occurrence still counts toward `count`. A split's rule counts afresh.
- A split keeps the room and length that were in force before it, and a move keeps those of its original date, unless they give new ones.
- A date that's both skipped and moved is refused.
- An unknown or repeated member is refused, and so is a repeated item in a filter, `skips`, `moves` or `holidays`. An empty filter is the same as none.
- Times are whole minutes, and a `start` at 24:00 is read as 00:00 on the next date.
- `minutes` is time that really passes, so an occurrence that spans a clock change ends at a different local time than usual.
- A time that the clocks jump over, but then go back and show, happens when they show it. One that they jump over twice goes by the first jump.
- An occurrence that spans midnight appears in the ranges on both sides, and a clash that's under way when a range begins is reported.
- A connection with no open call is closed a minute after its last request or reply. One with an open call may stay silent indefinitely, except for a minute at most in the middle of a line.
- A client that leaves its replies unread for a minute, once the network's buffers are full, is reset. To pause a stream, withhold credit.
- A client that closes only its sending side still gets its clash results and what it has credit for.
- A shutdown ends open calls unfinished.
- When the server is nearly out of memory, a connection that sends a large request is reset.
