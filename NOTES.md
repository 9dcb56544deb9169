# Notes

## Open questions
None.

## Rules that must always hold
1. Every appointment in my room and dates appears exactly once, even if it was moved in from elsewhere, shifted in from before or after them, or its series was split. One that was skipped or moved away doesn't appear. If I carry on with `after`, that holds of the two streams together.
2. Appointments arrive in time order, by where they were moved or shifted to.
3. My screen never gets more appointments than it asked for.
4. A 09:00 appointment is still at 09:00 after the clocks change. One in an hour that's skipped or repeated happens once.
5. A rule that never gives a date doesn't hold up my other streams, or anyone else's, and its own stream ends.
6. The clash that I'm told about is real and is the first, wherever the appointments were shifted. If I'm told that there's none, there's none.
7. A stray, which is a skip or a move of a date on which its series has no occurrence, never hides an appointment in my stream, and never adds one.
8. Before my first appointment, I'm told once of every stray that concerns my room and dates, and of nothing that isn't a stray.
9. An appointment that I asked to have shifted is never lost. It's on the working day that I asked for, or I'm told that it's stranded.
10. When I carry on with the same calendar, I'm never sent an appointment that I already had.
11. An appointment that repeats its start's day of the month is never lost because a month is short.
12. The order in which I list my series never changes which appointments I get, or their order, even when I carry on.
13. Adding `working_days_only` to a rule with no `positions` or `count` never gives me an appointment that I didn't have without it.

## Other rules
- A series' `start` date is an occurrence only if its rule gives that date.
- A skipped or moved occurrence still counts toward `count`. A split's rule counts afresh.
- A split keeps the room and length that were in force before it, and a move keeps those of its original date, unless they give new ones.
- `nearest` chooses among the working days that qualify. So at either end of the years 1 to 9990 it goes the other way, if there's a working day within reach there.
- A split's `if_closed` with no `within` has a `within` of 7, whatever was in force. To stop shifting, a split says `keep`.
- If a `clash` call has several stray moves to fail for, it names the first, by the request's order of series and then by date.
- A date that's both skipped and moved is refused.
- An unknown or repeated member is refused, and so is a repeated item in a filter, `skips`, `moves` or `holidays`. An empty filter is the same as none.
- A `start` with no time is refused, however its date is written. An hour alone, as in `T09`, is a time.
- A time of 24:00 is read as 00:00 on the next date.
- A stream's first occurrence waits until all the skips and moves that concern it have been checked. That can take a while if one is centuries after the start of a rule with a `count`.
- An instant may be written in any way that a series' `start` may, so long as an offset or `Z` follows. In RFC 3339's form, it may also have a signed year of six digits, such as `+002027`, or a fraction of over nine zeros.
- Carrying on centuries after the start of a rule with a `count` can take a while, since its dates have to be counted.
- `minutes` is time that really passes, so an occurrence that spans a clock change ends at a different local time than usual.
- A time that the clocks jump over, but then go back and show, happens when they show it. One that they jump over twice goes by the first jump.
- An occurrence that spans midnight appears in the ranges on both sides, and a clash that's under way when a range begins is reported.
- A connection with no open call is closed a minute after its last request or reply. One with an open call may stay silent indefinitely, except for a minute at most in the middle of a line.
- A client that leaves its replies unread for a minute, once the network's buffers are full, is reset. To pause a stream, withhold credit.
- A client that closes only its sending side still gets its clash results and what it has credit for.
- A shutdown ends open calls unfinished.
- A connection that passes 128 MB is reset. Shifts only take it there if thousands of series each have months of dates shifted to one day, and the clocks jump forward by over 24 hours on that day, as no real ones have.
- When the server is nearly out of memory, a connection that sends a large request is reset.
