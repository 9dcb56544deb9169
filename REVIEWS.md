# Reviews

## 2027-01-08, after "Let a screen carry on where it left off"
I found no wrong, lost or repeated appointment, and no wrong clash. I found one small bug, in when an idle connection is closed.

### What I tried
All of it was on the built server.
- About 35,000 random calendars, three callers at once, against a separate model written from README.md. They mixed rules, splits, skips, moves, closed days and clock changes, in the years 1, 1970, 2027, 2100 and 9990. Each stream that gave anything was also cut off and carried on with `after`, and each pair of series was searched for a clash. All agreed.
- About 120 odd requests: ways to write a date, time or offset, repeated and unknown members, huge numbers, broken Unicode, deep nesting, and lines at the 1 MiB limit.
- A connection's quota filled with each of 12 shapes of request. The server peaked at 95 MB.
- Clients that stop sending, stop in mid-line, read slowly, stay silent, send 100,000 grants before reading, or use another connection's id.
- Long searches. A rule with no dates ends in 0.05 s, two endless daily series get `no_clash` in 0.6 s, and a counted rule carries on in the year 9000 in 0.06 s.

### Bugs
**1. An idle connection can stay open for nearly two minutes, in place of one.** This is minor: nothing is lost, and it does close.

Input: send this line, and read nothing yet.

    {"type":"open","id":"s","from":"2027-01-01","credit":1000000,"series":[{"name":"0","room":"1","start":"2027-01-01T09:00","minutes":30,"repeat":{"every":"day","count":100000}}]}

A second later, send `{"type":"ping","id":"p"}` three times, each in its own write. Wait 45 seconds, read everything up to `end`, and stay silent.

- Right answer: `goodbye` with `idle`, 60 seconds after `end`. NOTES.md says that a connection with no open call is closed a minute after its last request or reply.
- What it did: the `goodbye` came 105 seconds after `end`, on each of four runs. With a wait of 20 or 55 seconds in place of 45, it came after 80 or 115.
- With 0, 1, 2, 4 or 10 pings, or with three sent after 2 seconds or more, it came after 60. So the numbers that show it may differ on another machine.

### For the owner to decide
README.md or NOTES.md names each of these gaps, so they aren't bugs. I tried each, and each could mislead a screen. Dates are in 2027.

1. **A canceled or moved appointment can come back with no warning.** An audit on the last working day skips 31 March, which then becomes a holiday. A stream of 30 March alone shows the audit, and sends no `strays`. Should a stream also name the strays near its dates?
2. **A search can report a clash with that appointment.** A `clash` of March reports that audit against a 16:00 booking on 30 March, with no warning. It does the same if the audit of 31 March had been moved to 1 April. Should a search name its strays too?
3. **Carrying on with the series in another order loses or repeats an appointment.** `a` and `b` are both at 09:00 on 16 March, and the screen reconnects with `b` listed first. If it had only `a`, it gets `end` and never `b`. If it had both, it gets `a` again. Ordering ties by name would avoid that, but would change the usual order. This bears on the open question in NOTES.md.
4. **Carrying on misses what was moved earlier in the meantime.** A screen had got to 09:00 on 16 March, and an appointment that it hadn't had is then moved from 17 March to 08:00 on the 16th. The new stream doesn't mention it. The ticket asks for that, so a screen has to start afresh whenever its calendar changes. Should the server notice?
5. **A series that's booked on top of itself isn't reported.** A daily 09:00 series with an `if_closed` of `next` has three appointments at 09:00 on Monday 29 March. A search against a series at noon says `no_clash`.
6. **A clock table that stops short gives wrong instants with no warning.** With only March's change, 09:00 on 1 December is sent as `09:00:00+01:00`, an hour early for a screen that converts it.
7. **A stream whose credit is exactly enough never ends.** It holds its id and one of the 256 places until it's canceled or given more.

I also saw the reset that NOTES.md describes for a clock jump of over 24 hours. No real calendar meets it, and a jump of just 24 hours was fine.

## 2027-01-08, a second look at the same code
I found no new bug. Bug 1 above is still open, and doesn't need pings: 1 of 150 clients that sent random requests while not reading got its `goodbye` after 79 seconds. It had sent an invalid request, a ping and another invalid request.

### What I tried
The first review covered the calendar's rules, so I looked at what's around them. All of it was on the built server.
- 600 random conversations, six at once, with 674,000 opens, clashes, grants, cancels and bad requests. They reused ids, cut lines anywhere, and ended by closing the sending side. Each call gave just what it gives alone, within its credit, and each refusal had the right code.
- One request in 5,000 spellings, with its members shuffled, its text escaped and spaces added. All got the same answer. I also repeated each of its members, gave it 21 odd values, and put unknown ones beside it.
- Dates with 37 odd endings, as a `start`, an `after`, a clock change, a skip and a holiday. None without a time was taken for midnight. Two oddities do no harm: `09:30:60` is read as 09:31, and `09:30:00.0001` as 09:30.
- A full quota in 17 shapes, and then more 1 MiB requests for it to refuse. The server peaked at 98 MB. It stayed under 50 MB while one connection sent 21,000 opens and kept canceling to make room, and at 3 MB through a stream of 20 million occurrences.
- A full server, which turned newcomers away and kept every open stream. A shutdown while busy, in which all 16 clients got `goodbye`, and then a restart.
- A stream of 3,100 occurrences beside 255 calls whose rules have no dates. It took up to 3 s on their connection, and 0.01 s on another.
- Half a line left waiting during a search, a stream and a pause, and clients that read 5 to 300 replies a second.

### For the owner to decide
These add to the seven above. Each follows from README.md or NOTES.md, so I don't count it as a bug, but each could surprise a user. Dates are in 2027 unless a year is given.

8. **"Every other Tuesday, on working days only" gives every working day of those weeks.** From Tuesday 5 January, `{"every":"week","interval":2,"working_days_only":true}` gives 5, 6, 7, 8 and 18 January, and so on. The screen has to add `weekdays`, or use an `if_closed` of `skip`. Should README.md warn of that?
9. **Leaving out past holidays loses appointments still to come.** A course of 10 working days starts on 21 December 2026. With holidays on 25 and 28 December and 1 January, a stream from 1 January gives 4, 5 and 6 January. If the screen sends only this year's holidays, it gives 4 January and `end`. README.md says which dates a clock table has to cover, but not which the holidays have to.
10. **A course with a `count` can come out short or long.** Three Mondays from 4 January, with an `if_closed` of `skip` and a holiday on the 11th, give two visits. Four Tuesdays from 5 January, split on the 19th with the same rule at a new time, give six.
11. **A monthly series on the 31st misses the shorter months, even if it asks to be shifted.** From 31 January to 30 June with an `if_closed` of `previous`, there's nothing in February, April or June, and nothing is marked `stranded`.
12. **A screen that grants more than it can soon read may be reset, though it never stops reading.** It gets no `end`, so it can tell, and can carry on with `after`. Both cases are a daily series with a credit of a million, and the numbers depend on the network's buffers.
    - With a `count` of 100,000, a client that read 10 replies a second was reset after 872. One that read 20 a second got them all.
    - With a `count` of 1,500, a client that read 10 a second and sent a ping after 70 seconds was reset after 872. Without the ping it got them all. The server had written `end` over a minute before, so to it the connection was idle.
13. **A clock change's `at` needs its seconds, though a `start` doesn't.** `2027-03-28T01:00Z` is refused there, and accepted in `after`. The refusal shows the right form, but README.md only calls it an instant.
