import ./clock
import ./model

fn read_start(text: Str) -> Text { "{json.decode<WallTime>(json.quote(text))}" }

test "a date with no time is refused, however it's written" {
  date = each("2027-03-11", "20270311", "2027-070", "2027070", "2027-W10-4", "2027W104")
  after = each("", "T", " ", "Z", " +01", "[Asia/Tokyo]", " [Asia/Tokyo]")
  expect read_start("{date}{after}") fails json.Error { .. }
}

test "a date with a time is read, however it's written" {
  text = each(
    "2027-03-11T00:00",
    "2027-03-11t00:00:00",
    "2027-03-11 00:00",
    "2027-03-11T00",
    "2027-03-10T24:00",
    "20270311T0000",
    "2027-070T00:00",
    "2027-W10-4T00:00",
  )
  expect read_start(text) == "2027-03-11T00:00:00"
}

test "any start that a stream writes is read back as the same instant" (day: Day, minute: u16) {
  offset = each(0, 60, -1439, 1439)
  near = each(day, first_day - 2, last_day - 40)
  moment = Moment.from_seconds(near * 86_400) + 1m * minute
  expect Instant.read(clock.format(clock.ClockTable { offset }, moment)) == Instant { moment }
}

// Reads an instant as `after.start`, and checks that a clock change's `at` is read in the same way.
fn read_instant(text: Str) -> Moment? {
  changes = `{"changes":[{"offset":1,"at":` + json.quote(text) + "}]}"
  start = json.decode<Instant>(json.quote(text)).moment catch _ {
    expect json.decode<clock.ClockTable>(changes) fails json.Error { .. }
    return none
  }

  clocks = json.decode<clock.ClockTable>(changes)
  expect model.shown(clocks, start - 1us) == start - 1us and model.shown(clocks, start) > start
  start
}

test "every time is read as it's written, and only if its seconds are zero" {
  date = each(
    time.Date { year: 0, month: 1, day: 1 },
    time.Date { year: 2026, month: 12, day: 31 },  // It could have had a leap second.
    time.Date { year: 9999, month: 12, day: 31 },
  )
  (hour, minute) = each((0, 0), (9, 30), (23, 59), (24, 0))
  zeros = ["", ":00", ":00.0", ":00,000", ":00.000000000"]
  others = [":01", ":30", ":60", ":60.0", ":00.1", ":00,0001", ":00.000000001", ":00.0000000001"]
  offsets = [("Z", 0), ("+01", 60), ("+23:59", 1439), ("-00:01", -1), ("-2359", -1439)]
  is_basic = each(false, true)

  wall = date.start_of_day() + 1h * hour + 1m * minute
  for seconds in zeros.map(one => "{one}") + others.map(one => "{one}") {
    extended = "{date}T{hour.zero_pad(2)}:{minute.zero_pad(2)}{seconds}"
    local = if is_basic { extended.replace("-", "").replace(":", "") } else { extended }
    for (suffix, offset) in offsets {
      expect read_instant(local + suffix)
        == if zeros.has(seconds) { wall - 1m * offset } else { none }
    }

    if zeros.has(seconds) and date.year == 2026 {
      expect read_start(local) == time.format(wall)[..19]
    } else {
      expect read_start(local) fails json.Error { .. }
    }
  }
}

test "an instant may have a signed year from 0 to 9999, or any number of zeros" {
  for text in ["+002027-03-28T01:00:00Z", "2027-03-28 02:00:00.000000000000+01"] {
    expect read_instant(text) == time.parse("2027-03-28T01:00:00Z")
  }

  expect read_instant("-000000-01-01T00:00:00Z") == time.parse("0000-01-01T00:00:00Z")
  for text in [
    "+010000-01-01T00:00:00+01:00",
    "-000001-12-31T23:59:00-01:00",
    "+002026-12-31T23:59:60Z",
    "2027-03-28T01:00",
    "2027-03-28",
  ] {
    expect read_instant(text) is none
  }
}
