const london =
  `{"changes":[{"at":"2027-03-28T01:00:00Z","offset":60},{"at":"2027-10-31T01:00:00Z","offset":0}]}`

fn resolved(changes: Str, wall_time: Str) -> Text {
  clocks = json.decode<ClockTable>(changes).zone()
  wall = json.decode<days.WallTime>(json.quote(wall_time))
  format(clocks, instant(clocks, days.day_of(wall.date), wall.time))
}

test "a local time stays the same when the clocks change" {
  expect resolved(london, "2027-03-27T09:00") == "2027-03-27T09:00:00+00:00"
  expect resolved(london, "2027-03-28T09:00") == "2027-03-28T09:00:00+01:00"
  expect resolved(london, "2027-10-31T09:00") == "2027-10-31T09:00:00+00:00"
}

test "a skipped time is later by the length of the jump" {
  expect resolved(london, "2027-03-28T00:59") == "2027-03-28T00:59:00+00:00"
  expect resolved(london, "2027-03-28T01:00") == "2027-03-28T02:00:00+01:00"
  expect resolved(london, "2027-03-28T01:59") == "2027-03-28T02:59:00+01:00"
  expect resolved(london, "2027-03-28T02:00") == "2027-03-28T02:00:00+01:00"

  samoa = `{"offset":-600,"changes":[{"at":"2011-12-30T10:00:00Z","offset":840}]}`
  expect resolved(samoa, "2011-12-30T09:00") == "2011-12-31T09:00:00+14:00"
}

test "a repeated time is the first of the two" {
  expect resolved(london, "2027-10-31T01:00") == "2027-10-31T01:00:00+01:00"
  expect resolved(london, "2027-10-31T01:59") == "2027-10-31T01:59:00+01:00"
  expect resolved(london, "2027-10-31T02:00") == "2027-10-31T02:00:00+00:00"
}

test "the largest offsets work at the ends of the calendar" {
  expect resolved(`{"offset":1439}`, "0001-01-01T00:00") == "0001-01-01T00:00:00+23:59"
  expect resolved(`{"offset":-1439}`, "9990-12-31T23:59") == "9990-12-31T23:59:00-23:59"
}

test "an unclear table or time is refused" {
  unordered = london.replace("10-31", each("03-28", "03-27"))
  expect resolved(unordered, "2027-01-01T09:00") fails json.Error { .. }
  expect resolved(`{"offset":1440}`, "2027-01-01T09:00") fails json.Error { .. }

  wall_time =
    each("2027-01-01T09:00:30", "2027-01-01T09:00Z", "2027-02-30T09:00", "9991-01-01T09:00")
  expect resolved(london, wall_time) fails json.Error { .. }
}
