# Repeating Calendar Streams

This is a calendar server for a dental practice. The practice's calendar is full of entries that repeat forever, such as a hygiene visit every other Tuesday, or an audit on the last working day of the month. The server works out the actual appointments for the screens that show them.

A screen connects over TCP and sends some *series*. A series is one repeating entry, with its rule and any dates that were skipped or moved. The server answers with a *stream* of *occurrences*, which are the single appointments, in time order. It allows for holidays and for clock changes. A screen can also ask for the first *clash* between two series, which is the first time that they overlap.

Since a series may never end, the screen says how many occurrences it's ready for. That number is its *credit*. Each occurrence costs one credit, and a stream that has none waits until the screen grants more.

The server saves nothing, and shares nothing between connections, so each call brings its own calendar. It has no sign-in or encryption, so run it on a network that you trust.

## Try it
Build the server and start it. It prints `listening on 127.0.0.1:7070`, and runs until you press Ctrl-C.

    stet build
    tmp/main --listen 127.0.0.1:7070

Then paste this into bash in another terminal. It opens a stream of the hygiene visits and the audits in room 1 from 10 March 2027, with credit for two occurrences, and then grants credit for two more.

```bash
exec 3<>/dev/tcp/127.0.0.1/7070
send() { echo "${1//$'\n'/}" >&3; }
show() { for _ in $(seq "$1"); do read -r line <&3; echo "$line"; done; }

send '{"type":"open","id":"s","from":"2027-03-10","room":"1","credit":2,
  "clock":{"offset":0,"changes":[{"at":"2027-03-28T01:00:00Z","offset":60}]},
  "series":[
    {"name":"hygiene","room":"1","start":"2027-01-05T09:00","minutes":30,
     "repeat":{"every":"week","interval":2},
     "moves":{"2027-03-02":{"start":"2027-03-11T14:00"}}},
    {"name":"audit","room":"1","start":"2027-01-01T16:00","minutes":60,
     "repeat":{"every":"month","working_days_only":true,"positions":[-1]}}]}'
show 3
send '{"type":"credit","id":"s","credit":2}'
show 2
```

It prints these replies. The first occurrence is the visit of 2 March, which was moved to the 11th. The visit on the 30th is still at 09:00, though the clocks have gone forward.

```
{"type":"opened","id":"s"}
{"type":"occurrence","id":"s","series":"hygiene","date":"2027-03-02","room":"1","start":"2027-03-11T14:00:00+00:00","end":"2027-03-11T14:30:00+00:00"}
{"type":"occurrence","id":"s","series":"hygiene","date":"2027-03-16","room":"1","start":"2027-03-16T09:00:00+00:00","end":"2027-03-16T09:30:00+00:00"}
{"type":"occurrence","id":"s","series":"hygiene","date":"2027-03-30","room":"1","start":"2027-03-30T09:00:00+01:00","end":"2027-03-30T09:30:00+01:00"}
{"type":"occurrence","id":"s","series":"audit","date":"2027-03-31","room":"1","start":"2027-03-31T16:00:00+01:00","end":"2027-03-31T17:00:00+01:00"}
```

## What a screen has to take care of
The server has three limits that it gives no warning of.

- **After its calendar changes, a screen has to start afresh.** [Carrying on](#carrying-on) misses whatever was added or moved to before `after`. If a screen had got to 09:00 on 16 March, and an appointment is then moved from the 17th to 08:00 on the 16th, it never hears of that appointment.
- **With `working_days_only` and a `count`, the holidays have to reach back to the rule's start.** The rule is counted from there, so a past holiday that's left out is counted as a working day, and the series ends early. Ten working days from 21 December 2026, with holidays on 25 and 28 December and 1 January, end on 6 January. If the screen sends only 2027's holidays, they end on the 4th.
- **A screen should grant only what it can read within a minute, or it may be reset.** The server writes all that it has credit for. Once the network's buffers are full, it waits a minute at most for room, and a slow reader may not make room in time. The minute after which an idle connection is closed also runs from when `end` was written, and not from when it was read. A screen that's reset gets no `end`, so it can tell, and can carry on. To pause a stream, withhold credit.

## The protocol
Each message is a JSON object on one line, which ends in a newline. A request has a `type` and an `id` of your choice, which its replies carry. A connection's calls run side by side, so replies with different ids are interleaved.

| Request | Its other members | Replies |
|-|-|-|
| `open` | a query, `credit` (0 if left out), and optionally [`after`](#carrying-on) | `opened`, any `strays`, an `occurrence` for each credit, and finally `end` |
| `credit` | `credit`, to add to an open stream | its next occurrences |
| `clash` | a query with exactly two series | `opened`, and later `clash` or `no_clash` |
| `cancel` | | `canceled`, after which the call sends nothing |
| `ping` | | `pong` |

- An `occurrence` is identified by its `series` and `date`. That's the date that the rule gave, even if it was moved or shifted. Occurrences come in order of `start`, then of the series' name, then of `date`. Names are compared by their UTF-8 bytes, so `10` is before `9`, and `B` before `a`.
- A stream with no credit does no work. So `strays` and `end` only come while there's credit left, though they cost none.
- A `clash` has two occurrences, `first` and `second`, in that same order. The overlap begins when `second` does, and no other begins earlier. One that ends as the other starts isn't a clash.
- A series doesn't clash with itself, even if one of its occurrences is moved or shifted onto another. Series in different rooms do clash, since they may share a dentist, unless the call names a room.
- `refused` means that the request changed nothing. It has a `message`, and a `code` of `invalid`, `id_in_use`, `unknown_id` or `over_quota`. A `credit` or `cancel` that crosses with the call's last reply gets `unknown_id`, which you can ignore.
- `failed` ends a `clash` call whose answer couldn't be trusted. Its `code` is `stray_move`: a move into the room and range is from a `date` on which the `series` has no occurrence. A stream never fails.
- `working` has no id. It comes when the server has been searching for a second with nothing else to say.
- `goodbye` comes before the server closes the connection, with a `reason` of `not_json`, `line_too_long`, `idle`, `full` or `shutting_down`.

### A query
| Member | Meaning | If left out |
|-|-|-|
| `from` | The first local date. The range has every occurrence that overlaps it | required |
| `until` | The last local date | no end |
| `room` | Only occurrences that take place there | all rooms |
| `clock` | The `offset` to begin with, in minutes ahead of UTC, and `changes` in time order, each with the instant `at` and the new `offset` | UTC |
| `working_days` | The `weekdays` that are worked, and the dates of `holidays` | `mon` to `fri` |
| `series` | A list of series | required |

### A series
| Member | Meaning |
|-|-|
| `name`, `room` | Any text. Each series needs its own name |
| `start`, `minutes` | The local date and time that it starts from, and each occurrence's length |
| `repeat` | Optional. Without a rule, it happens once |
| `if_closed` | Optional. What happens on a day that isn't a working day. See [Closed days](#closed-days) |
| `splits` | Optional, in date order. From the date `from`, a split's `start` and `repeat` replace the schedule. It may also change `room`, `minutes` and `if_closed` |
| `skips` | Optional. Dates whose occurrences are canceled |
| `moves` | Optional. For an occurrence's date, its new `start`, and any new `room` or `minutes` |

A `start` must give its time, in a series, a split or a move, or the request is refused. Midnight is written `T00:00`.

Every time in a request is a whole minute. Its seconds may be left out, and any but zero are refused, even `:60` or `:00.0001`. An instant, which is a clock change's `at` or the `start` in `after`, also has an offset or `Z`, as in `2027-03-28T01:00Z`. It may be in the years 0 to 9999, as it's written.

### A repeat rule
| Member | Meaning |
|-|-|
| `every` | The period: `day`, `week` (from Monday), `month` or `year`. The rest are optional |
| `interval` | Use every nth period, beginning with the one that has `start` |
| `months` | Only these, from 1 to 12 |
| `month_days` | Only these. -1 is the last day of the month |
| `weekdays` | Only these, from `mon` to `sun` |
| `working_days_only` | If true, only working days. Unless the rule is daily, it needs `weekdays`, `month_days` or `positions` too |
| `positions` | Of the days in a period that pass the filters above, only these. 2 is the second, and -1 the last |
| `until`, `count` | Stop after this date, or after this many dates |

A rule with no `month_days`, `weekdays` or `working_days_only` repeats the weekday, the day of the month or the anniversary of `start` (with `months`, a yearly one takes that day in each of them). Dates before `start` are left out. The second Tuesday of the month is `{"every":"month","weekdays":["tue"],"positions":[2]}`.

If a month is too short for the day that a rule takes from `start`, the rule gives that month's last day. So a monthly series from 31 January is on 28 February, 31 March and 30 April. That day is the occurrence's `date`, for `count`, skips, moves and `if_closed` too. `month_days` is exact, so its 31 leaves out April.

A weekly, monthly or yearly rule with `working_days_only` and no `weekdays`, `month_days` or `positions` is refused as `invalid`, since it could mean two things. An empty list counts as none. Say which you mean:

| Meaning | Rule |
|-|-|
| Every other Tuesday, unless it's closed | `{"every":"week","interval":2,"working_days_only":true,"weekdays":["tue"]}` |
| Every working day of every other week | `{"every":"week","interval":2,"working_days_only":true,"weekdays":["mon","tue","wed","thu","fri","sat","sun"]}` |

### Closed days
A closed day is one that isn't a working day by the call's `working_days`. This six-monthly recall goes to the next working day whenever its rule gives a closed one:

    {"name":"recall","room":"1","start":"2026-09-27T09:00","minutes":30,
     "repeat":{"every":"month","interval":6},"if_closed":{"then":"next","within":14}}

27 March 2027 is a Saturday. If the Monday is a holiday, a stream gives:

    {"type":"occurrence","id":"s","series":"recall","date":"2027-03-27","room":"1","start":"2027-03-30T09:00:00+00:00","end":"2027-03-30T09:30:00+00:00","closed_day":"shifted"}

| `then` | An occurrence on a closed day |
|-|-|
| `keep` | stays there, as it does without `if_closed` |
| `skip` | doesn't take place |
| `next` | is shifted to the first working day after it |
| `previous` | is shifted to the last working day before it |
| `nearest` | is shifted to the nearer of those two, or the later if they tie |

`within` is the furthest that it may be shifted, in calendar days, from 1 to 366. It's 7 if left out, and is refused with `keep` or `skip`. Nothing is shifted outside the years 1 to 9990. If no working day qualifies, the occurrence is stranded, and stays on its own date.

A shifted occurrence has `"closed_day":"shifted"` and a stranded one has `"closed_day":"stranded"`, in a `clash` too. No other has that member.

- Only an occurrence's `date` decides whether it's on a closed day, even if it runs past midnight.
- The rule gives its dates first. So an occurrence may be shifted before `start` or past `until`, and one that `skip` drops still counts toward `count`.
- A shifted occurrence keeps its local start time, room and length. The clock rules, the range, the order and clashes all go by where it lands. Several dates may land on one day, and all appear.
- Skips and moves go by `date`, and come first. A moved occurrence goes just where its move says, even to a closed day, and even if `skip` would have dropped it. A move can't have `if_closed`.
- `if_closed` has no effect on strays. So to cancel the recall above, skip 27 March. A skip of 30 March is a stray.
- A split's `if_closed` replaces the earlier one whole, and a split without one keeps the one in force. An occurrence that's shifted across a split keeps all that was in force on its `date`.

### Strays
A stray is a skip or a move of a date on which its series has no occurrence. Adding a holiday can make one: if 31 March becomes a holiday, an audit on the last working day falls on 30 March, and a move of the 31st no longer applies to it.

A stream gives just the occurrences that it would give without its strays, and tells the screen what to check:

    {"type":"strays","id":"s","series":[{"name":"audit","skips":[],"moves":["2027-03-31"]}]}

That comes once, before the first `occurrence` or `end`, and only if there's something to name. It lists series in the request's order, and dates in date order. It names:
- Each stray move that would land in the stream's room and range.
- Each stray skip or move whose own date is from `from` to `until`. If the stream names a room, that must be the series' room on that date, counting its splits but not the move.

**A stray outside the stream's dates isn't named, though it may still matter.** Above, a stream of 30 March alone shows the audit with no warning.

A `clash` call never sends `strays`. It fails for a stray move into its room and range, and ignores any other stray.

### Carrying on
If a screen's connection drops, it can open the same query again with `after`, which has three members of the last occurrence that it was given:

    "after":{"series":"hygiene","date":"2027-03-16","start":"2027-03-16T09:00:00+00:00"}

The stream gives just the occurrences that come after that one in the usual order. Those that it leaves out cost no credit. With the query in "Try it", it begins with hygiene on 30 March.

- An occurrence that starts at the same instant is given if its series has a later name, or if it's of the same series and has a later `date`. So the series may be listed in any order.
- `start` is an instant, so it may be written with any offset, or with `Z`. It needn't be in the range.
- `after` is taken as given. That occurrence needn't still exist.
- A moved or shifted occurrence goes by where it lands. One that started earlier is left out, even if it's still under way.
- `strays` names just what it would without `after`.

`after` is refused as `invalid` if it lacks a member, its `series` isn't in the request, its `date` isn't a date, or its `start` has no offset or `Z`, or isn't a whole minute. A `clash` can't have it.

### Clock changes
An occurrence keeps its local start time. As in RFC 5545:
- **A time that the clocks skip is later by the length of the jump.** If they go from 01:00 to 02:00, that day's 01:30 happens at 02:30.
- **A time that the clocks repeat happens once,** the first time.

The last clock change holds forever, so a screen's table has to cover the dates that it shows.

### Limits
Dates are in the years 1 to 9990, and an endless series stops there. An occurrence lasts from a minute to 366 days, an interval is at most a million, an offset is under a day, and an id, a name or a room has 1 to 200 bytes. A line has at most 1 MiB. A connection can have 256 calls open, whose requests total 4 MiB, and a stream can hold a billion credits.

## What's proved, and what's tested
The proofs cover what happens between reading a request and writing its replies. Reading and writing are only tested. Nor do the proofs promise that a connection lasts: a shutdown, a minute of unread replies or a lack of memory can cut a call short, so only `end` means that a stream is complete.

These promises are proved for every request that has been read.

- **Exactly once.** A stream gives just the occurrences in its room and range that come after any `after`. It gives them in the order above, passes none over and gives none twice, and `end` means that it has given them all. That covers every repeat rule, skip and split, a move from however far away, and a shift from either side of the range.
- **Carrying on.** If a screen opens the same query `after` the last occurrence that it got, it's given all the rest and none that it had, even where several start at one instant. It's told of the same strays. That needs an unchanged calendar.
- **The order of the series.** However a request lists its series, its stream has the same occurrences in the same order, with or without `after`.
- **Short months.** A rule with no `positions` that takes its day of the month from `start` has a date in every month that it uses, until its `until` or `count` stops it.
- **Working days only.** Adding `working_days_only` to a rule with no `positions` or `count` never gives it a new date.
- **The right time and place.** An occurrence has the start, length and room that its move gives it. If it wasn't moved, it has those of its split or series, on the day that `if_closed` gives it.
- **Closed days.** An occurrence that may be shifted is never lost. Unless it's skipped or moved, it's on the closest working day that its `then` and `within` allow. If there's no such day, it stays on its own date and is marked `stranded`. It's marked `shifted` just when `if_closed` took it to another day.
- **Clock changes.** By the caller's table, a local time happens when the clocks first show it. If they never do, it's read by the offset from before the first jump over it. A range's day begins when the clocks first reach its midnight.
- **Strays.** Strays don't change which occurrences a stream gives, and a stream never sends `failed`. Before its first occurrence or `end`, it names just the strays described above, once and in that order. With none to name, it sends no `strays`.
- **Clashes.** A reported clash is a real overlap of the two series, with `first` and `second` in a stream's order, and none in the room and range begins earlier, wherever they were moved or shifted. `no_clash` means that there's none there.
- **Stray moves in a search.** If a stray move lands in a `clash` call's room and range, the call fails and names such a move, in place of a result. It fails for nothing else, and never sends `strays`.
- **Credit.** A stream spends one credit for each occurrence, never overspends, and does nothing without credit. A grant changes only the credit of the stream that it names.
- **Replies.** Each occurrence, `strays` and result carries its call's id, and is passed on to be written just once.
- **Requests.** One that's refused changes nothing. One that's valid and within the quotas is accepted, if its id is free (to open a call) or in use (to cancel a call, or to grant a stream credit). The quotas on calls and credit are never passed.
- **No search goes on forever.** A connection's calls take turns to work. Every turn ends, and brings its call nearer to its end, even if no rule has a date. No call that has work is passed over, and a flood of requests can't stop the turns. How long any of this takes is only tested.
- **No crash in a search.** Setting up a stream and taking a turn never panic.

The rest is only tested.

- **The proofs' own statement of the rules.** No proof can show that src/rule_spec.stet, src/if_closed_spec.stet and src/series_spec.stet say what this page does. So the code is also compared with a separate, plain model (src/model.tests), on random calendars from any century, with and without an `until`, `if_closed` or `after`, and with clock changes as little as a minute apart. Rules in real time zones are compared with Python's dateutil (test/reference.py).
- **Reading requests.** Tests check the defaults, which requests are refused as `invalid` (such as a `start` with no time, a time with seconds, an unclear `working_days_only`, or a bad `if_closed` or `after`), and that a bad request doesn't close the connection.
- **Writing replies.** Tests check the replies and the times in them, and that a `start` which the server wrote is read back as the same instant. Carrying on depends on that.
- **The socket.** Tests check that `working` and immediate replies such as `opened` are sent, that the server doesn't wait for a request while a call has work, and that connections don't hold each other up. They also check what happens to clients that stall or leave, and when an idle connection is closed.
- **Time and memory.** Tests check that opening a call is quick, and that turns are short, even while looking for strays or for a working day, or carrying on centuries ahead. They also fill a connection's quota with the largest requests.

In reading a request and handling a connection, some indexes and arithmetic are checked at run time, where a failure would end just that connection. The proofs take the libraries' own claims as given, and suppose that formatting a time returns.

## The code
To check a change, run `stet prove --thorough`, and then `stet test --thorough --scripts`. NOTES.md has the rules that must always hold.

### The modules
These are in src/, in the order in which a request passes through them.

1. `talk` handles the socket. `protocol` and `query` read a request, with `times` for the times in it and `days` for its dates.
2. `session` gives a connection's calls their turns, and a `call` spends its credit.
3. A query makes a `calendar`, which has what its series share and turns a date into an `occurrence`. For that, `if_closed` shifts the date past `closures`, `clock` finds the instant, and `ranks` numbers the series by name to break ties. The call's `scope` says which of those occurrences it wants, by room, range and `after`.
4. A stream's `stray_checks` first try the skips and moves that concern it, and put the strays in a `stray_list`.
5. An `expansion` finds one `series`' occurrences. It has `rule` walk through each `period` for dates, between the `search_bounds`.
6. The `stream` merges the expansions through its `lineup`, and `clash` reads a stream to find the first overlap.

The code uses a few words in just one way. A *part* is the stretch of a series from its start or a split to the next split, and `part_index` says which. A `series_index` counts through the request's list of series, while a `rank` counts through their names in order. A `Place` is a point in a stream's order.

### The claims
`rule_spec`, `if_closed_spec` and `series_spec` state the rules for the claims. Like src/model.tests, they resemble the code on purpose, and have to stay separate from it. src/promises/ has promises about whole streams, and src/proofs/ has only lemmas. Read these claims first.

| For | Read |
|-|-|
| Exactly once, and the right time and place | `Stream.step`, and `series_spec.is_due`, which it uses |
| The order, and ties | src/promises/order.stet |
| Carrying on | src/promises/carrying_on.stet |
| Short months, and working days only | `a_short_month_loses_nothing` and `working_days_only_adds_nothing`, in `rule_spec` |
| Closed days | `if_closed_spec.a_shift_loses_nothing` and `series_spec.a_shifted_date_is_due` |
| Clock changes | `clock.instant` |
| Strays | `protocol.stray_report` and `series_spec.strays_change_nothing` |
| Clashes | `ClashSearch.step` |
| Credit, replies, requests and turns | `Call.take_turn`, `Session.receive` and `Session.take_turn` |

### The tests
A module's own tests are in the .tests file beside it, and src/samples.tests makes random calendars for them.

The tests in src/scenes/ run the whole server on a simulated network, with a file for each subject. Three files there are helpers: `requests` writes what a client sends, `client` sends it and shortens the replies, and `practice` has the series that several subjects use. The scenes about reading a time are in src/times.tests, with the other tests of that.

The scripts in test/ run the built server, for what needs real sockets, the largest requests or Python's dateutil.
