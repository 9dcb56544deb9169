import format { Flat }
import json
import random
import time
import ./model
import ./protocol
import ./query { Query }
import ./samples
import ./clock
import ./times

fn take_steps(edit stream: Stream, max_steps: Int, horizon: Moment? = none) -> List<Occurrence> {
  var found = List<Occurrence>()
  for _ in 0..max_steps {
    match stream.step() {
      :found(occurrence) if horizon is some(end) and occurrence.start >= end => break
      :found(occurrence) => found.push(occurrence)
      :searching | :strays => {}
      :ended => break
    }
  }

  found
}

// Lists what a query gives, as "name start" with the start's month, day and local time.
fn listed(query: Str, max_steps: Int = 10_000) -> List<Text> {
  var stream = json.decode_strict<Query>(query).stream(:screen)
  found = take_steps(edit stream, max_steps)
  found.map(one => {
    start = clock.format(stream.scope.calendar.clocks, one.start)
    "{stream.series_name(one)} {start[5..10]} {start[11..16]}"
  })
}

test "series are merged in time order, and a tie goes to the earlier name" {
  query = `{"from":"2027-01-04","until":"2027-01-06","room":"1","series":[`
    + `{"name":"z","room":"1","start":"2020-01-01T09:00","minutes":30,"repeat":{"every":"day"},`
    + `"skips":["2027-01-05"]},`
    + `{"name":"a","room":"1","start":"2027-01-06T09:00","minutes":30},`
    + `{"name":"elsewhere","room":"2","start":"2027-01-05T09:00","minutes":30},`
    + `{"name":"b","room":"1","start":"2027-01-06T08:00","minutes":30}]}`
  expect listed(query) == ["z 01-04 09:00", "b 01-06 08:00", "a 01-06 09:00", "z 01-06 09:00"]
}

test "a range has what reaches into it, and not what only touches it" {
  query = `{"from":"2027-01-04","until":"2027-01-04","series":[`
    + `{"name":"before","room":"1","start":"2027-01-03T23:00","minutes":60},`
    + `{"name":"overnight","room":"1","start":"2027-01-03T23:00","minutes":61},`
    + `{"name":"refit","room":"1","start":"2026-01-03T00:01","minutes":527040},`
    + `{"name":"after","room":"1","start":"2027-01-05T00:00","minutes":60}]}`
  expect listed(query) == ["refit 01-03 00:01", "overnight 01-03 23:00"]
}

test "a rule with no dates doesn't delay the series beside it" {
  query = `{"from":"2027-01-01","series":[`
    + `{"name":"never","room":"1","start":"2027-01-01T09:00","minutes":30,`
    + `"repeat":{"every":"year","months":[2],"month_days":[30]}},`
    + `{"name":"once","room":"1","start":"2027-03-01T09:00","minutes":30}]}`
  expect listed(query, max_steps: 10) == ["once 03-01 09:00"]
}

// A series on Tuesdays at 09:00, as room 1 has it in March 2027.
fn tuesdays_in_march(changes: Str) -> List<Text> {
  query = `{"from":"2027-03-01","until":"2027-03-31","room":"1","series":[{"name":"a","room":"1",`
    + `"start":"2027-01-05T09:00","minutes":30,"repeat":{"every":"week"},`
  listed(query + changes + "}]}").map(line => "{line.trim_prefix("a 03-")}")
}

test "a split's own date belongs to the new schedule alone" {
  later = `"splits":[{"from":"2027-03-16","start":"2027-03-16T11:00","repeat":{"every":"week"}}]`
  expect tuesdays_in_march(later) == ["02 09:00", "09 09:00", "16 11:00", "23 11:00", "30 11:00"]

  thursdays = later.replace("16T", "18T")
  expect tuesdays_in_march(thursdays) == ["02 09:00", "09 09:00", "18 11:00", "25 11:00"]

  elsewhere = later.replace(`"from"`, `"room":"2","from"`)
  expect tuesdays_in_march(elsewhere) == ["02 09:00", "09 09:00"]
}

test "splits that would overlap are refused" {
  split = `{"from":"2027-03-16","start":"2027-03-16T11:00","repeat":{"every":"week"}}`
  expect tuesdays_in_march("\"splits\":[{split},{split}]") fails json.Error { .. }
  expect tuesdays_in_march("\"splits\":[{split.replace("16T", "15T")}]") fails json.Error { .. }
}

test "an occurrence that's moved in appears once, from however far away" {
  origin = each("2027-01-05", "2027-04-06", "9027-01-02")
  moves = `"moves":{"` + origin + `":{"start":"2027-03-01T08:00"}}`
  expect tuesdays_in_march(moves)
    == ["01 08:00", "02 09:00", "09 09:00", "16 09:00", "23 09:00", "30 09:00"]
}

test "an occurrence can move out of the range, out of the room, or onto another" {
  moves = `"moves":{"2027-03-02":{"start":"2027-04-01T09:00"},`
    + `"2027-03-09":{"start":"2027-03-09T09:00","room":"2"},`
    + `"2027-03-30":{"start":"2027-03-16T09:00"}}`
  expect tuesdays_in_march(moves) == ["16 09:00", "16 09:00", "23 09:00"]
}

test "a move of an occurrence that a split took away is left out" {
  changes = `"moves":{"2027-03-23":{"start":"2027-03-03T09:00"}},`
    + `"splits":[{"from":"2027-03-16","start":"2027-03-25T11:00","repeat":{"every":"week"}}]`
  expect tuesdays_in_march(changes) == ["02 09:00", "09 09:00", "25 11:00"]
  expect tuesdays_in_march(changes.replace("03-03T", "02-03T"))
    == ["02 09:00", "09 09:00", "25 11:00"]
}

test "a date can't be moved twice, or both moved and skipped" {
  move = `"2027-03-02":{"start":"2027-03-03T09:00"}`
  expect tuesdays_in_march(`"moves":{` + "{move},{move}}") fails json.Error { .. }
  expect tuesdays_in_march(`"skips":["2027-03-02"],"moves":{` + "{move}}") fails json.Error { .. }
}

// A daily series at 09:00 from 2027, with some more members.
fn daily(name: Str, then: Str, more: Str = "") -> Text {
  `{"name":"`
    + name
    + `","room":"1","start":"2027-01-01T09:00","minutes":30,`
    + `"repeat":{"every":"day"},"if_closed":{"then":"`
    + then
    + `","within":366}`
    + more
    + "}"
}

test "a stream doesn't look a year ahead just because it may shift that far" {
  query = `{"from":"2027-01-01","series":[` + daily("a", "previous") + "]}"
  expect listed(query, max_steps: 12).first_items(4)
    == ["a 01-01 09:00", "a 01-01 09:00", "a 01-01 09:00", "a 01-04 09:00"]
}

test "a year of dates that land together are given as they're found" {
  first = time.Date { year: 2027, month: 1, day: 5 }
  holidays = json.encode(first.through(model.plus(first, 364)))
  then = each("next", "previous", "nearest")
  split = each(
    "",
    `,"splits":[{"from":"2027-12-01","start":"2027-12-01T08:00","repeat":{"every":"day"},`
      + `"if_closed":{"then":"previous","within":366}}]`,
  )
  query = `{"from":"2027-01-01","until":"2028-01-31","working_days":{"holidays":`
    + holidays
    + `},"series":[`
    + daily("a", then, split)
    + ","
    + daily("b", then, split)
    + "]}"

  // Each step finds one occurrence or gives one, so few are waiting if those take turns.
  var stream = json.decode_strict<Query>(query).stream(:screen)
  _ = take_steps(edit stream, 60)
  for _ in 0..12 { expect take_steps(edit stream, 100).size >= 40 }
  compare_with_model(json.decode_strict<Query>(query))
}

test "a shifted occurrence waits for the next day's, if the clocks put that first" {
  query = `{"from":"2027-01-02","until":"2027-01-05","series":[`
    + daily("a", "next")
    + "],"
    + `"clock":{"offset":-1439,"changes":[{"at":"2027-01-05T08:00:00Z","offset":0},`
    + `{"at":"2027-01-05T08:01:00Z","offset":30}]}}`
  expect listed(query) == ["a 01-05 09:00", "a 01-05 09:29", "a 01-05 09:29", "a 01-05 09:29"]
}

test "a stream goes straight to where it carries on, however far off that is" {
  query = json.decode_strict<Query>(`{"from":"2027-01-01","series":[` + daily("a", "next") + "]}")
  wednesday = time.Date { year: 9000, month: 1, day: 1 }
  after = Place { start: wednesday.start_of_day() + 9h, rank: 0, day: wednesday.day_number() }
  var stream = query.stream(:screen, after)

  // It has to look at the year of dates that might be shifted past that.
  expect take_steps(edit stream, 400).first()?.day == after.day + 1
}

fn compare_with_model(query: Query) {
  var stream = query.stream(:screen)
  if model.is_followed_to_its_end(query) {
    expect take_steps(edit stream, 10_000) == model.occurrences(query)
    expect stream.step() is :ended
  } else {
    expect take_steps(edit stream, 10_000, model.horizon(query)) == model.occurrences(query)
  }
}

test "a stream gives the model's occurrences, and ends where its range does" (seed: u64) {
  var rng = random.new(seed)
  for _ in 0..10 {
    compare_with_model(samples.any_query(edit rng, rng.below(5)))
  }
}

test "a stream gives what it would if its strays weren't in the request" (seed: u64) {
  var rng = random.new(seed)
  for _ in 0..5 {
    query = samples.query_with_strays(edit rng, rng.below(5))
    var tidied = query
    for index, edit one in tidied.series {
      given = model.given_dates(query, index)
      one.skips.retain(date => given.has(date))
      one.moves.retain((date, _) => given.has(date))
    }

    var stream = query.stream(:screen), tidied_stream = tidied.stream(:screen)
    expect take_steps(edit stream, 10_000, model.horizon(query))
      == take_steps(edit tidied_stream, 10_000, model.horizon(query))
    compare_with_model(query)
  }
}

test "a stream names the model's strays once, before anything else" (seed: u64) {
  var rng = random.new(seed)
  for _ in 0..5 {
    query = samples.query_with_strays(edit rng, rng.below(5))
    var stream = query.stream(:screen)
    steps = List.filled_by(3000, _ => stream.step()).filter(step => step is not :searching)
    expected = model.strays(query)
    expect steps.count(step => step is :strays) == Int(not expected.is_empty())
    expect expected.is_empty() or steps[0] is :strays
    expect json.encode(protocol.stray_report("s", stream).series) == json.encode(expected)
  }
}

test "a screen that's cut off again and again gets each occurrence once" (seed: u64) {
  var rng = random.new(seed)
  for _ in 0..5 {
    query = samples.any_query(edit rng, rng.below(5))
    var had = List<Occurrence>()
    loop {
      var stream = query.stream(:screen, had.last().map(one => place_of(one)))
      given = take_steps(edit stream, 10_000, model.horizon(query))
      if given.is_empty() { break }
      expect not had.has(given[0])
      had.extend(given.first_items(1 + rng.below(given.size)))
    }

    expect had == model.occurrences(query)
  }
}

// What a screen is given if it asks in this way, and carries on after `last`.
fn entries_after(query: Query, last: protocol.Entry?) -> List<protocol.Entry> {
  after = last.map(one => protocol.After {
    series: one.series,
    date: one.date,
    start: times.Instant.read(one.start) else panic("a start can't be read back"),
  })

  var stream =
    query.stream(:screen, protocol.Open { id: "s", after, query: Flat(query) }.after_place())
  take_steps(edit stream, 10_000, model.horizon(query)).map(one => protocol.entry(stream, one))
}

test "listing the series another way changes nothing, even as a screen carries on" (seed: u64) {
  var rng = random.new(seed)
  for _ in 0..3 {
    var query = samples.any_query(edit rng, 2 + rng.below(4))
    all = entries_after(query, none)
    var had = 0
    loop {
      rng.shuffle(edit query.series)
      expect entries_after(query, all[..had].last()) == all[had..]
      if had == all.size { break }
      had += 1 + rng.below(all.size - had)
    }
  }
}

test "a stream carries on from any place as the model does, and names the same strays" (seed: u64) {
  var rng = random.new(seed)
  for _ in 0..5 {
    query = samples.query_with_strays(edit rng, 1 + rng.below(4))
    after = samples.any_place(edit rng, query)
    var stream = query.stream(:screen, after)
    expect take_steps(edit stream, 10_000, model.horizon(query))
      == model.occurrences_after(query, after)
    expect json.encode(protocol.stray_report("s", stream).series)
      == json.encode(model.strays(query))
  }
}

test "a move that the model has no occurrence for is left out, or fails a search for a clash" (
  seed: u64,
) {
  var rng = random.new(seed)
  var query = Query { ..samples.any_query(edit rng, 1), room: none, clock: clock.ClockTable {} }
  query.series[0].skips.clear()
  booked = model.bookings(query, 0, model.plus_clamped(query.from, 100))
  for _ in 0..10 {
    var changed = query
    date = model.plus_clamped(query.from, rng.below(190) - 90)
    start = times.WallTime { ..query.series[0].start, date: query.from }
    changed.series[0].moves[date] = series.Move { start }

    compare_with_model(changed)
    var stream = changed.stream(:clash)
    if booked.any(booking => booking.date == date) {
      _ = take_steps(edit stream, 10_000, model.horizon(changed))
    } else {
      expect take_steps(edit stream, 10_000) fails stray_checks.StrayMove { .. }
    }
  }
}

// Generated queries reach the limits of each field, which the model is too slow for.
test "any query that's accepted can be stepped through" (query: Query, purpose: Purpose) {
  var stream = query.stream(purpose)
  found = take_steps(edit stream, 300) catch stray_checks.StrayMove(_) {
    expect purpose is :clash
    return
  }

  expect found.map(one => (one.start, query.series[one.series_index].name, one.day)).is_sorted()
}

test "any query can be carried on from any place" (query: Query, after: Place) {
  var stream = query.stream(:screen, after)
  expect take_steps(edit stream, 300).all(one => after.is_before(place_of(one)))
}
