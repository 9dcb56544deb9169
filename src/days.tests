import ./clock

fn read_start(text: Str) -> Text { "{json.decode<WallTime>(json.quote(text))}" }

test "a date with no time is refused, however it's written" {
  date = each("2027-03-11", "20270311", "2027-070", "2027070", "2027-W10-4", "2027W104")
  after = each("", "T", " ", "Z", " +01", "[Asia/Tokyo]", " [Asia/Tokyo]")
  expect read_start("{date}{after}") fails json.Error { .. }
}

test "a date with a time is read, however it's written" {
  text = each(
    "2027-03-11T00:00",
    "2027-03-11t00:00:00",
    "2027-03-11 00:00",
    "2027-03-11T00",
    "2027-03-10T24:00",
    "20270311T0000",
    "2027-070T00:00",
    "2027-W10-4T00:00",
  )
  expect read_start(text) == "2027-03-11T00:00:00"
}

test "any start that a stream writes is read back as the same instant" (day: Day, minute: u16) {
  offset = each(0, 60, -1439, 1439)
  near = each(day, first_day - 2, last_day - 40)
  moment = Moment.from_seconds(near * 86_400) + 1m * minute
  expect Instant.read(clock.format(clock.ClockTable { offset }, moment)) == Instant { moment }
}
