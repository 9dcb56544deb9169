import random
import ./model
import ./samples

const london =
  `{"changes":[{"at":"2027-03-28T01:00:00Z","offset":60},{"at":"2027-10-31T01:00:00Z","offset":0}]}`

fn resolved(changes: Str, wall_time: Str) -> Text {
  clocks = json.decode<ClockTable>(changes)
  wall = json.decode<times.WallTime>(json.quote(wall_time))
  format(clocks, instant(clocks, days.day_of(wall.date), wall.time))
}

test "a local time stays the same when the clocks change" {
  expect resolved(london, "2027-03-27T09:00") == "2027-03-27T09:00:00+00:00"
  expect resolved(london, "2027-03-28T09:00") == "2027-03-28T09:00:00+01:00"
  expect resolved(london, "2027-10-31T09:00") == "2027-10-31T09:00:00+00:00"
}

test "a skipped time is later by the length of the jump" {
  expect resolved(london, "2027-03-28T00:59") == "2027-03-28T00:59:00+00:00"
  expect resolved(london, "2027-03-28T01:00") == "2027-03-28T02:00:00+01:00"
  expect resolved(london, "2027-03-28T01:59") == "2027-03-28T02:59:00+01:00"
  expect resolved(london, "2027-03-28T02:00") == "2027-03-28T02:00:00+01:00"

  samoa = `{"offset":-600,"changes":[{"at":"2011-12-30T10:00:00Z","offset":840}]}`
  expect resolved(samoa, "2011-12-30T09:00") == "2011-12-31T09:00:00+14:00"
}

test "a repeated time is the first of the two" {
  expect resolved(london, "2027-10-31T01:00") == "2027-10-31T01:00:00+01:00"
  expect resolved(london, "2027-10-31T01:59") == "2027-10-31T01:59:00+01:00"
  expect resolved(london, "2027-10-31T02:00") == "2027-10-31T02:00:00+00:00"
}

test "the largest offsets work at the ends of the calendar" {
  expect resolved(`{"offset":1439}`, "0001-01-01T00:00") == "0001-01-01T00:00:00+23:59"
  expect resolved(`{"offset":-1439}`, "9990-12-31T23:59") == "9990-12-31T23:59:00-23:59"
}

test "an unclear table is refused" {
  unordered = london.replace("10-31", each("03-28", "03-27"))
  expect resolved(unordered, "2027-01-01T09:00") fails json.Error { .. }
  expect resolved(`{"offset":1440}`, "2027-01-01T09:00") fails json.Error { .. }
}

test "times and midnights are the model's, however close together the changes are" (seed: u64) {
  var rng = random.new(seed)
  era = samples.any_era(edit rng, 30)
  clocks = samples.clock_table(edit rng, era)
  for _ in 0..200 {
    date = samples.date(edit rng, era)
    time_of_day = time.TimeOfDay.from_ms_since_midnight(rng.below(48) * 1_800_000)
    expect instant(clocks, days.day_of(date), time_of_day)
      == model.instant(clocks, date.at(time_of_day))
    expect start_of_day(clocks, days.day_of(date)) == model.start_of_day(clocks, date)
  }
}

test "every table of three changes within hours agrees with the model" {
  date = time.Date { year: 2027, month: 3, day: 28 }
  offsets = [-180, -60, 0, 60, 240]
  changes = List.filled_by(3, i => Change {
    at: Instant { moment: date.start_of_day() + 11h + 1h * i },
    offset: 0,
  })

  var clocks = ClockTable { offset: each(offsets), changes }
  for i in 0..3 { clocks.changes[i].offset = each(offsets) }
  for half_hours in 12..36 {
    time_of_day = time.TimeOfDay.from_ms_since_midnight(half_hours * 1_800_000)
    expect instant(clocks, days.day_of(date), time_of_day)
      == model.instant(clocks, date.at(time_of_day))
  }
}

test "times are resolved and written as the zone library does it" (seed: u64) {
  var rng = random.new(seed)
  era = samples.any_era(edit rng, 30)
  clocks = samples.clock_table(edit rng, era)
  changes = clocks.changes.map(change => (change.at.moment, unnamed(change.offset)))
  reference = zone.Zone.from_changes(unnamed(clocks.offset), changes)
  for _ in 0..200 {
    wall = samples.time_on(edit rng, samples.date(edit rng, era))
    expected = match reference.to_moment(zone.LocalTime { date: wall.date, time: wall.time }) {
      :unique(moment) | :ambiguous(moment, _) | :skipped(_, moment) => moment
    }

    moment = instant(clocks, days.day_of(wall.date), wall.time)
    expect format(clocks, moment) == reference.format("%FT%T%:z", expected)
  }
}

fn unnamed(offset: Offset) -> zone.Offset { zone.Offset { seconds: offset * 60, name: "" } }
