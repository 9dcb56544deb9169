// How times are read: first by themselves, and then in requests to the server.
import json
import server/scenarios
import ./clock
import ./days { Day, first_day, last_day }
import ./main { with_server }
import ./model
import ./scenes/client { exchange, plenty, refusal, send, whole_stream }
import ./scenes/practice { audit, hygiene, march, weekly }
import ./scenes/requests {
  Query, Raw, Series, Split, find_clash, last_had, member, object, open, text_member,
}

fn read_start(text: Str) -> Text {
  start = json.decode<WallTime>(json.quote(text))
  "{zone.LocalTime { date: start.date, time: start.time }}"
}

test "a date with no time is refused, however it's written" {
  date = each("2027-03-11", "20270311", "2027-070", "2027070", "2027-W10-4", "2027W104")
  after = each("", "T", " ", "Z", " +01", "[Asia/Tokyo]", " [Asia/Tokyo]")
  expect read_start("{date}{after}") fails json.Error { .. }
}

test "a date with a time is read, however it's written" {
  text = each(
    "2027-03-11T00:00",
    "2027-03-11t00:00:00",
    "2027-03-11 00:00",
    "2027-03-11T00",
    "2027-03-10T24:00",
    "20270311T0000",
    "2027-070T00:00",
    "2027-W10-4T00:00",
  )
  expect read_start(text) == "2027-03-11T00:00:00"
}

test "a start is refused if it has seconds or a zone, or its date isn't in the calendar" {
  text = each("2027-01-01T09:00:30", "2027-01-01T09:00Z", "2027-02-30T09:00", "9991-01-01T09:00")
  expect read_start(text) fails json.Error { .. }
}

test "any start that a stream writes is read back as the same instant" (day: Day, minute: u16) {
  offset = each(0, 60, -1439, 1439)
  near = each(day, first_day - 2, last_day - 40)
  moment = Moment.from_seconds(near * 86_400) + 1m * minute
  expect Instant.read(clock.format(clock.ClockTable { offset }, moment)) == Instant { moment }
}

// Reads an instant as `after.start`, and checks that a clock change's `at` is read in the same way.
fn read_instant(text: Str) -> Moment? {
  changes = `{"changes":[{"offset":1,"at":` + json.quote(text) + "}]}"
  start = json.decode<Instant>(json.quote(text)).moment catch _ {
    expect json.decode<clock.ClockTable>(changes) fails json.Error { .. }
    return none
  }

  clocks = json.decode<clock.ClockTable>(changes)
  expect model.shown(clocks, start - 1us) == start - 1us and model.shown(clocks, start) > start
  start
}

test "every time is read as it's written, and only if its seconds are zero" {
  date = each(
    time.Date { year: 0, month: 1, day: 1 },
    time.Date { year: 2026, month: 12, day: 31 },  // It could have had a leap second.
    time.Date { year: 9999, month: 12, day: 31 },
  )
  (hour, minute) = each((0, 0), (9, 30), (23, 59), (24, 0))
  zeros = ["", ":00", ":00.0", ":00,000", ":00.000000000"]
  others = [":01", ":30", ":60", ":60.0", ":00.1", ":00,0001", ":00.000000001", ":00.0000000001"]
  offsets = [("Z", 0), ("+01", 60), ("+23:59", 1439), ("-00:01", -1), ("-2359", -1439)]
  is_basic = each(false, true)

  wall = date.start_of_day() + 1h * hour + 1m * minute
  for seconds in zeros.map(one => "{one}") + others.map(one => "{one}") {
    extended = "{date}T{hour.zero_pad(2)}:{minute.zero_pad(2)}{seconds}"
    local = if is_basic { extended.replace("-", "").replace(":", "") } else { extended }
    for (suffix, offset) in offsets {
      expect read_instant(local + suffix)
        == if zeros.has(seconds) { wall - 1m * offset } else { none }
    }

    if zeros.has(seconds) and date.year == 2026 {
      expect read_start(local) == time.format(wall)[..19]
    } else {
      expect read_start(local) fails json.Error { .. }
    }
  }
}

test "an instant may have a signed year from 0 to 9999, or any number of zeros" {
  for text in ["+002027-03-28T01:00:00Z", "2027-03-28 02:00:00.000000000000+01"] {
    expect read_instant(text) == time.parse("2027-03-28T01:00:00Z")
  }

  expect read_instant("-000000-01-01T00:00:00Z") == time.parse("0000-01-01T00:00:00Z")
  for text in [
    "+010000-01-01T00:00:00+01:00",
    "-000001-12-31T23:59:00-01:00",
    "+002026-12-31T23:59:60Z",
    "2027-03-28T01:00",
    "2027-03-28",
  ] {
    expect read_instant(text) is none
  }
}

const not_a_start = "must be a date and time with no zone, such as 2026-01-02T03:04"

fn visit(start: Text) -> Series { Series { name: "visit", start } }

// Hygiene with one start of each kind, and the path by which a refusal names that start.
fn each_kind_of_start(start: Text) -> List<(Series, Text)> {
  split = Split { from: "2027-03-10", start, repeat: weekly }
  moves = object([member("2027-03-02", object([text_member("start", start)]))])
  [
    (Series { ..hygiene, start }, "series[0].start"),
    (Series { ..hygiene, splits: [split] }, "series[0].splits[0].start"),
    (Series { ..hygiene, moves }, "series[0].moves.2027-03-02.start"),
  ]
}

// A clock that goes forward an hour at this instant.
fn changing_at(at: Str) -> Raw { `{"changes":[{"at":` + json.quote(at) + `,"offset":60}]}` }

test "a start with no time is refused, and the message names it" with scenarios {
  day = "2027-03-11"

  with_server(() => {
    for (wrong, path) in each_kind_of_start(day) {
      query = Query { from: day, until: day, series: [wrong, audit] }
      expect send("a", [open("s", query, plenty)]) == [refusal(path, not_a_start)]
      expect send("a", [find_clash("s", query)]) == [refusal(path, not_a_start)]
    }

    at_midnight = Series { ..hygiene, moves: `{"2027-03-02":{"start":"2027-03-11T00:00"}}` }
    right = Query { from: day, until: day, series: [at_midnight, audit] }
    expect send("a", [open("s", right, plenty)]) == [
      `{"type":"opened","id":"s"}`,
      `{"type":"occurrence","id":"s","series":"hygiene","date":"2027-03-02","room":"1",`
        + `"start":"2027-03-11T00:00:00+00:00","end":"2027-03-11T00:30:00+00:00"}`,
      `{"type":"end","id":"s"}`,
    ]
  })
}

test "a start outside the calendar is refused for its year, even if it has seconds too"
    with scenarios {
  with_server(() => {
    for start in ["0000-12-31T09:00", "9991-01-01T09:00:30", "9990-12-31T24:00"] {
      for (wrong, path) in each_kind_of_start(start) {
        expect send("a", [open("s", march([wrong]), plenty)])
          == [refusal(path, "must be in the years 1 to 9990")]
      }
    }

    // This would be in the year 10000, so it can't be read at all.
    expect send("a", [open("s", march([visit("9999-12-31T24:00")]), plenty)])
      == [refusal("series[0].start", not_a_start)]
  })
}

test "a start may have a fraction that's zero, or be at 24:00" with scenarios {
  with_server(() => {
    expect whole_stream(march([visit("2027-03-16T09:30:00.000")]))
      == ["s visit 2027-03-16 at 09:30"]
    expect whole_stream(march([visit("2027-03-16T24:00")])) == ["s visit 2027-03-17 at 00:00"]
  })
}

test "seconds that aren't exactly zero are refused, wherever there's a time" with scenarios {
  with_server(() => {
    for time_of_day in ["09:30:60", "23:59:60", "09:30:00.0001", "09:30:30"] {
      for (wrong, path) in each_kind_of_start("2027-03-16T{time_of_day}") {
        expect send("a", [open("s", march([wrong]), plenty)])
          == [refusal(path, "must be a whole minute")]
      }
    }

    leap = "2027-03-16T08:59:60Z"
    query = march([visit("2027-03-30T09:00")])
    expect exchange("a", [open("s", Query { ..query, clock: changing_at(leap) }, plenty)])
      == ["s refused invalid"]
    expect exchange("a", [open("s", query, plenty, last_had("visit", "2027-03-30", leap))])
      == ["s refused invalid"]
  })
}

test "a clock change needn't give its seconds" with scenarios {
  with_server(() => {
    for at in ["2027-03-28T01:00Z", "2027-03-28T02:00+01:00"] {
      query = Query { ..march([visit("2027-03-30T09:00")]), clock: changing_at(at) }
      expect send("a", [open("s", query, plenty)]) is [_, occurrence, _]
        and json.parse(occurrence).at("start").text() == "2027-03-30T09:00:00+01:00"
    }
  })
}

test "the start in `after` may be anywhere in the years 0 to 9999, as it's written" with scenarios {
  query = march([visit("2027-03-30T09:00")])

  with_server(() => {
    expect whole_stream(query, last_had("visit", "2027-03-30", "9999-12-31T23:59:00-00:01")) == []
    expect whole_stream(query, last_had("visit", "2027-03-30", "0000-01-01T00:00:00+23:59"))
      == ["s visit 2027-03-30 at 09:00"]
  })
}
