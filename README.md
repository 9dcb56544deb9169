# Repeating Calendar Streams

A TCP server that expands endless repeating events only as far as its callers grant credit. A screen sends its repeat rules, exceptions and clock changes, and gets the occurrences in time order. It can also ask for the first clash between two series.

    stet build
    tmp/main --listen 127.0.0.1:7070

It stores nothing, and has no sign-in or encryption, so run it on a network that you trust.

## Try it
In bash, open a stream of every other Tuesday and the last working day of the month, take two occurrences, and then ask for two more:

```bash
exec 3<>/dev/tcp/127.0.0.1/7070
send() { echo "${1//$'\n'/}" >&3; }
show() { for _ in $(seq "$1"); do read -r line <&3; echo "$line"; done; }

send '{"type":"open","id":"s","from":"2027-03-10","room":"1","credit":2,
  "clock":{"offset":0,"changes":[{"at":"2027-03-28T01:00:00Z","offset":60}]},
  "series":[
    {"name":"hygiene","room":"1","start":"2027-01-05T09:00","minutes":30,
     "repeat":{"every":"week","interval":2},
     "moves":{"2027-03-02":{"start":"2027-03-11T14:00"}}},
    {"name":"audit","room":"1","start":"2027-01-01T16:00","minutes":60,
     "repeat":{"every":"month","working_days_only":true,"positions":[-1]}}]}'
show 3
send '{"type":"credit","id":"s","credit":2}'
show 2
```
```
{"type":"opened","id":"s"}
{"type":"occurrence","id":"s","series":"hygiene","date":"2027-03-02","room":"1","start":"2027-03-11T14:00:00+00:00","end":"2027-03-11T14:30:00+00:00"}
{"type":"occurrence","id":"s","series":"hygiene","date":"2027-03-16","room":"1","start":"2027-03-16T09:00:00+00:00","end":"2027-03-16T09:30:00+00:00"}
{"type":"occurrence","id":"s","series":"hygiene","date":"2027-03-30","room":"1","start":"2027-03-30T09:00:00+01:00","end":"2027-03-30T09:30:00+01:00"}
{"type":"occurrence","id":"s","series":"audit","date":"2027-03-31","room":"1","start":"2027-03-31T16:00:00+01:00","end":"2027-03-31T17:00:00+01:00"}
```

## The protocol
Each message is a JSON object on one line, which ends in a newline. A request has a `type` and an `id` of your choice, which its replies carry. A connection's calls run side by side, so replies with different ids are interleaved.

| Request | Its other members | Replies |
|-|-|-|
| `open` | a query, and `credit` (0 if left out) | `opened`, an `occurrence` for each credit, and finally `end` |
| `credit` | `credit`, to add to an open stream | its next occurrences |
| `clash` | a query with exactly two series | `opened`, and later `clash` or `no_clash` |
| `cancel` | | `canceled`, after which the call sends nothing |
| `ping` | | `pong` |

- An `occurrence` is identified by its `series` and `date`. That's the date that the rule gave, even if it was moved. Occurrences come in order of `start`, then of the series in the request, then of `date`.
- A stream with no credit does no work. So `end` only comes while there's credit left, though it costs none.
- A `clash` has two occurrences, `first` and `second`. The overlap begins when `second` does, and no other begins earlier. One that ends as the other starts isn't a clash.
- `refused` means that the request changed nothing. It has a `message`, and a `code` of `invalid`, `id_in_use`, `unknown_id` or `over_quota`. A `credit` or `cancel` that crosses with the call's last reply gets `unknown_id`, which you can ignore.
- `failed` ends a call before its first result. Its `code` is `stray_move`: a move into the range is from a `date` on which the `series` has no occurrence.
- `working` has no id. It comes when the server has been searching for a second with nothing else to say.
- `goodbye` comes before the server closes the connection, with a `reason` of `not_json`, `line_too_long`, `idle`, `full` or `shutting_down`.

### A query
| Member | Meaning | If left out |
|-|-|-|
| `from` | The first local date. The range has every occurrence that overlaps it | required |
| `until` | The last local date | no end |
| `room` | Only occurrences that take place there | all rooms |
| `clock` | The `offset` to begin with, in minutes ahead of UTC, and `changes` in time order, each with the instant `at` and the new `offset` | UTC |
| `working_days` | The `weekdays` that are worked, and the dates of `holidays` | `mon` to `fri` |
| `series` | A list of series | required |

### A series
| Member | Meaning |
|-|-|
| `name`, `room` | Any text. Each series needs its own name |
| `start`, `minutes` | The local date and time that it starts from, and each occurrence's length |
| `repeat` | Optional. Without a rule, it happens once |
| `splits` | Optional, in date order. From the date `from`, a split's `start` and `repeat` replace the schedule. It may also change `room` and `minutes` |
| `skips` | Optional. Dates whose occurrences are canceled |
| `moves` | Optional. For an occurrence's date, its new `start`, and any new `room` or `minutes` |

### A repeat rule
| Member | Meaning |
|-|-|
| `every` | The period: `day`, `week` (from Monday), `month` or `year`. The rest are optional |
| `interval` | Use every nth period, beginning with the one that has `start` |
| `months` | Only these, from 1 to 12 |
| `month_days` | Only these. -1 is the last day of the month |
| `weekdays` | Only these, from `mon` to `sun` |
| `working_days_only` | If true, only working days |
| `positions` | Of the days in a period that pass the filters above, only these. 2 is the second, and -1 the last |
| `until`, `count` | Stop after this date, or after this many dates |

A rule with no `month_days`, `weekdays` or `working_days_only` repeats the weekday, the day of the month or the anniversary of `start` (with `months`, a yearly one takes that day in each of them). Dates before `start` are left out, and so are ones that don't exist, such as 31 April. The second Tuesday of the month is `{"every":"month","weekdays":["tue"],"positions":[2]}`.

### Clock changes
An occurrence keeps its local start time. As in RFC 5545:
- **A time that the clocks skip is later by the length of the jump.** If they go from 01:00 to 02:00, that day's 01:30 happens at 02:30.
- **A time that the clocks repeat happens once,** the first time.

### Limits
Dates are in the years 1 to 9990, and an endless series stops there. An occurrence lasts from a minute to 366 days, an interval is at most a million, an offset is under a day, and an id or a name has 1 to 200 bytes. A line has at most 1 MiB. A connection can have 256 calls open, whose requests total 4 MiB, and a stream can hold a billion credits.

## What's proved, and what's tested
Proved, for every input:
- A stream's occurrences are in time order, and none comes twice, whatever is moved or split. It doesn't end until it has given every one that it found.
- A stream produces one occurrence for each credit that it spends, never overspends, and stands still without credit.
- If the clocks ever show a local start time, it's turned into the instant when they first do.
- A call's turn always ends, and each step through a rule gets nearer to the end of the range, even if the rule has no dates.
- A reported clash is a real overlap of the two series, and is the earliest among the occurrences that the stream gave. After `no_clash`, none of those overlapped.

Only tested:
- That the stream finds just the right occurrences and misses none: the dates that a rule gives, skips, moves, splits, the edges of a range and skipped hours. Random calendars are compared with a plain model (src/model.tests), and rules in real time zones with Python's dateutil (test/reference.py).
- That a search for a clash can stop once one series is over.
- Reading requests and the clock table, writing replies, short and fair turns, the quotas at their largest, and clients that stall or leave.

Some indexes and arithmetic are checked at run time, where a failure would end just that connection.

## The code
In src/, a request passes from `talk` (the socket) through `protocol` and `query` to `session` and `call` (turns and credit). A `stream` merges an `expansion` of each `series` through its `lineup`, and `clash` reads a stream. `rule` finds dates, `clock` turns them into instants, and `scope` says which belong in the range.
