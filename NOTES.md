# Notes

## Rules that must always hold
1. Every appointment in my room and dates appears exactly once, even if it was moved in from elsewhere, shifted in from before or after them, or its series was split. One that was skipped or moved away doesn't appear. If I carry on with `after` and the same calendar, that holds of the two streams together, so I'm never sent an appointment that I already had.
2. Appointments arrive in time order, by where they were moved or shifted to. The order in which I list my series never changes which I get, or their order, even when I carry on.
3. My screen never gets more appointments than it asked for.
4. A 09:00 appointment is still at 09:00 after the clocks change. One in an hour that's skipped or repeated happens once.
5. A rule that never gives a date doesn't hold up my other streams, or anyone else's, and its own stream ends.
6. The clash that I'm told about is real and is the first, wherever the appointments were shifted. If I'm told that there's none, there's none.
7. A stray, which is a skip or a move of a date on which its series has no occurrence, never hides an appointment in my stream, and never adds one. Before my first appointment, I'm told once of every stray that concerns my room and dates, and of nothing that isn't a stray.
8. An appointment that I asked to have shifted is never lost. It's on the working day that I asked for, or I'm told that it's stranded.
9. An appointment that repeats its start's day of the month is never lost because a month is short.
10. Adding `working_days_only` to a rule with no `positions` or `count` never gives me an appointment that I didn't have without it.

## Other rules
### Series
- A series' `start` date is an occurrence only if its rule gives that date.
- A skipped or moved occurrence still counts toward `count`. A split's rule counts afresh.
- A split keeps the room and length that were in force before it, and a move keeps those of its original date, unless they give new ones.
- `nearest` chooses among the working days that qualify. So at either end of the years 1 to 9990 it goes the other way, if there's a working day within reach there.
- `minutes` is time that really passes, so an occurrence that spans a clock change ends at a different local time than usual.

### Clashes
- A clash that's under way when a range begins is reported.
- If a `clash` call has several stray moves to fail for, it names the first, by the request's order of series and then by date.

### Reading a request
- An unknown or repeated member is refused. So is a repeated item in a filter, `skips`, `moves` or `holidays`, and a date that's both skipped and moved.
- An empty filter is the same as none.
- A `start` needs its time however its date is written, whether as `20270311`, `2027-070` or `2027-W10-4`. An hour alone, as in `T09`, is a time, and 24:00 is read as 00:00 on the next date.
- An instant may be written in any way that a `start` may, so long as an offset or `Z` follows. In RFC 3339's form, it may also have a signed year of six digits, such as `+002027`, or a fraction of over nine zeros.

### Waiting, and connections
- A stream's first occurrence waits until all the skips and moves that concern it have been checked. A rule with a `count` has to be counted from its start, so a skip, a move or an `after` that's centuries later can take a while.
- A connection with no open call is closed a minute after its last request or reply. One with an open call may stay silent indefinitely, except for a minute at most in the middle of a line.
- A client that closes only its sending side still gets its clash results and what it has credit for.
- A connection that passes 128 MB is reset, and so is one that sends a large request when the server is nearly out of memory. Shifts only take a connection to 128 MB if thousands of series each have months of dates shifted to one day, and the clocks jump forward by over 24 hours on that day, as no real ones have.
