// These tests run the real main on a simulated network and clock.
import json
import random
import tasks
import time
import server/scenarios { checkpoint, send_sigterm, wait, write_bytes }
import ./model
import ./query { Query }
import ./samples

pub fn with_server(scenario: fn()) {
  scenarios.run(main, settings: ["--listen", "127.0.0.1:8090"], scenario)
}

// Sends lines on the named connection, which stays open, and returns the lines that come back.
fn send(connection: Str, lines: List<Text>) -> List<Text> {
  reply = write_bytes(connection, lines.map(line => "{line}\n").join(""), 1s)
  reply.bytes().utf8_lossy().lines().map(line => "{line}")
}

const daily = `{"every":"day"}`

// Builds an object from members that are already JSON.
fn object(members: List<Text>) -> Text { "\{{members.filter(one => one != "").join(",")}}" }

fn series(name: Str, start: Str, repeat: Str, more: Str = "") -> Text {
  object([
    `"name":` + json.quote(name),
    `"room":"1","minutes":30,"start":` + json.quote(start),
    `"repeat":` + repeat,
    more,
  ])
}

fn request(kind: Str, id: Str, more: List<Text> = []) -> Text {
  object([`"type":` + json.quote(kind), `"id":` + json.quote(id)] + more)
}

// Opens a stream from 2027-01-01 of one series, which starts that day.
fn open(id: Str, credit: Int, repeat: Str, more: Str = "") -> Text {
  one = series("checkup", "2027-01-01T09:00", repeat)
  request("open", id, [`"from":"2027-01-01"`, "\"credit\":{credit}", "\"series\":[{one}]", more])
}

fn grant(id: Str, credit: Int) -> Text { request("credit", id, ["\"credit\":{credit}"]) }

// Like `send`, but shortens each reply to its id, its type, and any date or code.
fn exchange(connection: Str, lines: List<Text>) -> List<Text> {
  send(connection, lines).map(line => {
    reply = json.parse(line) catch _ { panic("a reply isn't JSON") }
    ["id", "type", "date", "code"].filter_map(name => reply.at(name).as_text()).join(" ")
  })
}

// Returns each way to put one mistake in a value, at any depth, that leaves it JSON.
fn with_one_mistake(value: json.Node) -> List<Text> {
  too_deep = "[".repeat(200) + "]".repeat(200)
  var ways: List<Text> = ["1e999", `"\ud800"`, `{"a":1,"a":2}`, too_deep]
  if value.as_list() is some(items) {
    for item in items {
      ways.append(with_one_mistake(item).map(wrong => "[{wrong}]"))
    }
  }

  members = (value.as_object() else return ways).list()
  written = members.map(member => "{json.quote(member.name)}:{member.value.json()}")
  for at, member in members {
    ways.push(object(written + [written[at]]))
    for wrong in with_one_mistake(member.value) {
      var changed = copy written
      changed[at] = "{json.quote(member.name)}:{wrong}"
      ways.push(object(changed))
    }
  }

  ways
}

const fortnightly = `{"every":"week","interval":2}`

fn hygiene(more: Str = "") -> Text { series("hygiene", "2027-01-05T09:00", fortnightly, more) }

fn audit(more: Str = "") -> Text {
  month_end = `{"every":"month","working_days_only":true,"positions":[-1]}`
  series("audit", "2027-01-01T16:00", month_end, more).replace(`"minutes":30`, `"minutes":60`)
}

const holiday = `"working_days":{"holidays":["2027-03-31"]}`

// A request about some days of 2027, in which 31 March is a holiday.
fn about(kind: Str, from: Str, until: Str, all_series: List<Text>, more: Str = "") -> Text {
  request(kind, "s", [
    "\"from\":\"2027-{from}\"",
    if until == "" { "" } else { "\"until\":\"2027-{until}\"" },
    if kind == "open" { `"credit":99` } else { "" },
    holiday,
    "\"series\":[{all_series.join(",")}]",
    more,
  ])
}

test "a start with no time is refused, and the message names it" with scenarios {
  moved = hygiene(`"moves":{"2027-03-02":{"start":"2027-03-11"}}`)
  split = hygiene(`"splits":[{"from":"2027-03-10","start":"2027-03-11","repeat":{"every":"week"}}]`)
  mistakes: List<(Text, Text)> = [
    (hygiene().replace("T09:00", ""), "series[0].start"),
    (split, "series[0].splits[0].start"),
    (moved, "series[0].moves.2027-03-02.start"),
  ]

  with_server(() => {
    for kind in ["open", "clash"] {
      for (wrong, member) in mistakes {
        reason = "must be a date and time with no zone, such as 2026-01-02T03:04"
        message = json.quote("{json.quote(member)}: {reason}")
        expect send("a", [about(kind, "03-11", "03-11", [wrong, audit()])])
          == [request("refused", "s", [`"code":"invalid","message":` + message])]
      }
    }

    at_midnight = moved.replace("03-11", "03-11T00:00")
    expect send("a", [about("open", "03-11", "03-11", [at_midnight, audit()])]) == [
      `{"type":"opened","id":"s"}`,
      `{"type":"occurrence","id":"s","series":"hygiene","date":"2027-03-02","room":"1",`
        + `"start":"2027-03-11T00:00:00+00:00","end":"2027-03-11T00:30:00+00:00"}`,
      `{"type":"end","id":"s"}`,
    ]
  })
}

// Like `send`, but shortens an occurrence to its series and start, and gives just the list of
// strays.
fn shown(lines: List<Text>) -> List<Text> {
  send("a", lines).map(line => {
    reply = json.parse(line) catch _ { panic("a reply isn't JSON") }
    match reply.at("type").text() {
      "occurrence" => "{reply.at("series").text()} {reply.at("start").text()[5..10]}"
      "strays" => reply.at("series").json()
      else => reply.at("type").text()
    }
  })
}

const easter = `"working_days":{"holidays":["2027-03-26","2027-03-29"]}`

// A request about some days of 2027, in which Friday 26 and Monday 29 March are holidays.
fn over_easter(kind: Str, from: Str, until: Str, all_series: List<Text>, more: Str = "") -> Text {
  about(kind, from, until, all_series, more).replace(holiday, easter)
}

fn in_march(one: Text, more: Str = "") -> Text {
  over_easter("open", "03-01", "03-31", [one], more)
}

fn one_off(start: Str, choice: Str = "") -> Text {
  series("visit", start, daily, choice).replace(",\"repeat\":{daily}", "")
}

// Returns what a stream gives between `opened` and `end`, like `shown`, but shortens an occurrence
// to its date, its start, its room and any `closed_day`.
fn landed(line: Text) -> List<Text> {
  replies = send("a", [line])
  expect replies.first() == request("opened", "s") and replies.last() == request("end", "s")
  replies[1..replies.size - 1].map(text => {
    reply = json.parse(text)
    if reply.at("type").text() == "strays" { return reply.at("series").json() }
    mark = reply.at("closed_day").opt_text().map(word => " {word}") else ""
    start = reply.at("start").text()[5..16]
    "{reply.at("date").text()[5..]} at {start} in {reply.at("room").text()}{mark}"
  })
}

fn after(name: Str, date: Str, start: Str) -> Text {
  `"after":` + object([
    `"series":` + json.quote(name),
    `"date":` + json.quote(date),
    `"start":` + json.quote(start),
  ])
}

fn change_at(at: Str) -> Text {
  `"clock":{"changes":[` + object([`"at":` + json.quote(at), `"offset":60`]) + "]}"
}

fn on_30_march(more: Str) -> Text {
  about("open", "03-01", "03-31", [one_off("2027-03-30T09:00")], more)
}

test "a clock change needn't give its seconds" with scenarios {
  with_server(() => {
    for at in ["2027-03-28T01:00Z", "2027-03-28T02:00+01:00"] {
      expect send("a", [on_30_march(change_at(at))]) is [_, occurrence, _]
        and json.parse(occurrence).at("start").text() == "2027-03-30T09:00:00+01:00"
    }
  })
}

test "the start in `after` may be anywhere in the years 0 to 9999, as it's written" with scenarios {
  with_server(() => {
    expect shown([on_30_march(after("visit", "2027-03-30", "9999-12-31T23:59:00-00:01"))])
      == ["opened", "end"]
    expect shown([on_30_march(after("visit", "2027-03-30", "0000-01-01T00:00:00+23:59"))])
      == ["opened", "visit 03-30", "end"]
  })
}

test "seconds that aren't exactly zero are refused, wherever there's a time" with scenarios {
  with_server(() => {
    for time_of_day in ["09:30:60", "23:59:60", "09:30:00.0001", "09:30:30"] {
      start = "\"start\":\"2027-03-16T{time_of_day}\""
      for wrong in [
        one_off("2027-03-16T{time_of_day}"),
        hygiene(`"splits":[{"from":"2027-03-10","repeat":{"every":"day"},` + start + "}]"),
        hygiene(`"moves":{"2027-03-02":{` + start + "}}"),
      ] {
        expect send("a", [about("open", "03-01", "03-31", [wrong])]) is [reply]
          and reply.contains(`"code":"invalid"`)
          and reply.ends_with(`.start\": must be a whole minute"}`)
      }
    }

    leap = "2027-03-16T08:59:60Z"
    for wrong in [change_at(leap), after("visit", "2027-03-30", leap)] {
      expect exchange("a", [on_30_march(wrong)]) == ["s refused invalid"]
    }
  })
}

test "a start may have a fraction that's zero, or be at 24:00" with scenarios {
  with_server(() => {
    expect landed(in_march(one_off("2027-03-16T09:30:00.000"))) == ["03-16 at 03-16T09:30 in 1"]
    expect landed(in_march(one_off("2027-03-16T24:00"))) == ["03-17 at 03-17T00:00 in 1"]
  })
}

fn written_time(query: Query, moment: Moment) -> Text {
  shown = model.shown(query.clock, moment)
  minutes = (shown - moment).seconds().abs() / 60
  sign = if shown < moment { "-" } else { "+" }
  "{time.format(shown)[..19]}{sign}{(minutes / 60).zero_pad(2)}:{(minutes % 60).zero_pad(2)}"
}

// A stream as a screen keeps track of it.
data Watched { id: Text, strays: Text?, unsent: List<Text>, owes_end: Bool }

fn watch(screen: Str, id: Str, query: Query) -> Watched {
  encoded = json.encode(query)
  members = encoded[1..encoded.size - 1]
  expect send(screen, [request("open", id, [members])]) == [request("opened", id)]

  unsent = model.occurrences(query).map(one => request("occurrence", id, [
    `"series":` + json.quote(query.series[one.series].name),
    `"date":` + json.quote("{time.Date.from_day_number(one.day)}"),
    `"room":` + json.quote(one.room),
    `"start":` + json.quote(written_time(query, one.start)),
    `"end":` + json.quote(written_time(query, one.end)),
    one.closed_day.map(mark => `"closed_day":` + json.quote(mark.name)) else "",
  ]))
  named = model.strays(query)
  report = request("strays", id, [`"series":` + json.encode(named)])
  Watched {
    id,
    strays: if named.is_empty() { none } else { report },
    unsent,
    owes_end: model.is_followed_to_its_end(query),
  }
}

fn id_of(reply: Text) -> Text {
  (json.parse(reply) catch _ { panic("a reply isn't JSON") }).at("id").as_text() else ""
}

// Grants credit to all of a screen's streams at once, with a request to refuse before each grant.
fn read_in_rounds(screen: Str, seed: u64) {
  var rng = random.new(seed)
  var streams =
    List.filled_by(3, i => watch(screen, "s{i}", samples.query_with_strays(edit rng, 2)))
  while not streams.is_empty() {
    var lines = List<Text>(), expected = List<Text>()
    for edit stream in streams {
      var credit = rng.below([3, 200][rng.below(2)])
      if not stream.owes_end { credit = min(credit, stream.unsent.size) }
      lines.append([open(stream.id, 5, daily), grant(stream.id, credit)])

      refusal = `"code":"id_in_use","message":"a call with this id is still open"`
      expected.push(request("refused", stream.id, [refusal]))
      if credit > 0 and stream.strays.take() is some(report) { expected.push(report) }
      expected.extend(stream.unsent.first_items(credit))
      if credit > stream.unsent.size {
        expected.push(request("end", stream.id))
        stream.owes_end = false
      }

      stream.unsent.remove_range(0, min(credit, stream.unsent.size))
    }

    expect send(screen, lines).sorted_by(id_of) == expected
    streams.retain(stream => stream.owes_end or not stream.unsent.is_empty())
  }
}

test "screens that read at once get the model's lines, however they grant credit" (seed: u64)
    with scenarios {
  with_server(() => {
    _ = tasks.map_index(2, i => read_in_rounds("screen-{i}", seed +% u64(i)))
  })
}
