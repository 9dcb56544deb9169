// Random calendars. The dates in each are close together, so that rules and ranges meet.
import random { Rng }
import time { Date }
import ./clock { Change, ClockTable }
import ./days { Weekday, WorkingDays }
import ./if_closed { Action, IfClosed }
import ./lineup { Place }
import ./model
import ./period { Period }
import ./query { Query }
import ./rule { Rule }
import ./series { Move, Series, Split }
import ./times { Instant, WallTime }

// The days that a calendar's dates are drawn from.
pub data Era { first: Date, length: Int }

pub fn any_era(edit rng: Rng, length: Int) -> Era {
  first = match rng.below(8) {
    0 => model.first_date
    1 => model.plus(model.last_date, -length)
    2 => Date { year: 1969, month: 12, day: 1 }  // Days before 1970 have negative numbers.
    3 => Date { year: 2027, month: 12, day: 20 }  // A leap day follows.
    4 => Date { year: 100 * rng.below(99) + 99, month: 12, day: 20 }  // One may or may not.
    else => model.plus(model.first_date, rng.below(3_640_000))
  }

  Era { first, length }
}

fn Era.doubled(self) -> Era { Era { ..self, length: 2 * @length } }

pub fn date(edit rng: Rng, era: Era) -> Date {
  model.plus_clamped(era.first, rng.below(era.length))
}

// Often returns none of them.
fn some_of<T: Key + Copy + Owned>(edit rng: Rng, choices: [T]) -> Set<T> {
  var chosen = Set<T>()
  if rng.below(3) > 0 { return chosen }
  for _ in 0..=rng.below(4) { chosen.add(choices[rng.below(choices.size)]) }
  chosen
}

pub fn repeat_rule(edit rng: Rng, era: Era) -> Rule {
  var made = Rule {
    period: Period.all[rng.below(4)],
    interval: [1, 1, 1, 2, 3, 1 + rng.below(60)][rng.below(6)],
    months: some_of<time.Month>(edit rng, [1, 2, 3, 4, 12]),
    month_days: some_of<rule.MonthDay>(edit rng, [1, 2, 15, 29, 30, 31, -1, -2, -29, -31]),
    weekdays: some_of(edit rng, Weekday.all),
    positions: some_of<rule.Position>(edit rng, [1, 2, 5, -1, -2, -5]),
    until: if rng.below(4) == 0 { date(edit rng, era.doubled()) } else { none },
    count: if rng.below(4) == 0 { 1 + rng.below(20) } else { none },
  }

  says_which = made.weekdays.size + made.month_days.size + made.positions.size > 0
  if made.period is :day or says_which { made.working_days_only = rng.below(3) == 0 }
  made
}

pub fn working_days(edit rng: Rng, era: Era) -> WorkingDays {
  var chosen = WorkingDays {}
  if rng.below(4) == 0 { chosen.weekdays = some_of(edit rng, Weekday.all) }
  for _ in 0..era.length / 8 { chosen.holidays.add(date(edit rng, era)) }
  chosen
}

// These may also close for weeks on end, or work just one day a week.
pub fn working_days_with_closures(edit rng: Rng, era: Era) -> WorkingDays {
  var chosen = working_days(edit rng, era)
  if rng.below(8) == 0 { chosen.weekdays = Set.of([Weekday.all[rng.below(7)]]) }
  for _ in 0..rng.below(3) {
    first = model.plus(date(edit rng, era), -20)
    for n in 0..rng.below(60) { chosen.holidays.add(model.plus(first, n)) }
  }

  chosen
}

pub fn any_if_closed(edit rng: Rng) -> IfClosed {
  then = Action.all[rng.below(5)]
  if then is :keep | :skip or rng.below(4) == 0 { return IfClosed { then } }
  IfClosed { then, within: [1, 2, 3, 1 + rng.below(60), 366][rng.below(5)] }
}

// Times are near midnight, where the clocks change and ranges end, and they often tie.
pub fn time_on(edit rng: Rng, day: Date) -> WallTime {
  hour = [0, 0, 1, 2, 9, 23][rng.below(6)]
  WallTime { date: day, time: time.TimeOfDay { hour, minute: 30 * rng.below(2), second: 0, ms: 0 } }
}

fn room(edit rng: Rng) -> Text { "room {rng.below(2)}" }

fn minutes(edit rng: Rng) -> Int { [1, 30, 30, 60, 90, 1440, 15_000][rng.below(7)] }

// A change may follow the last within minutes, so one time can be both skipped and repeated.
pub fn clock_table(edit rng: Rng, era: Era) -> ClockTable {
  offsets = [0, 0, 60, 60, 30, -300, -600, 840, 1439, -1439]
  var changes = List<Change>(), at = era.first.start_of_day() + 30m * (rng.below(480) - 96)
  for _ in 0..rng.below(30) {
    changes.push(Change { at: Instant { moment: at }, offset: offsets[rng.below(offsets.size)] })
    at += [1m, 30m, 3h, 24h, 24h][rng.below(5)] * (1 + rng.below(13))
  }

  ClockTable { offset: offsets[rng.below(offsets.size)], changes }
}

// Most random rules give few dates, so half of these are plain.
fn busy_rule(edit rng: Rng, era: Era) -> Rule? {
  match rng.below(6) {
    0 => none
    1 | 2 => repeat_rule(edit rng, era)
    3 => Rule { period: :day, interval: 1 + rng.below(3), count: 1 + rng.below(60) }
    else => Rule { period: :day, interval: 1 + rng.below(5) }
  }
}

fn splits(edit rng: Rng, era: Era) -> List<Split> {
  var made = List<Split>(), from = date(edit rng, era)
  for _ in 0..rng.below(4) {
    made.push(Split {
      from,
      start: time_on(edit rng, model.plus_clamped(from, [0, 0, 1, 9][rng.below(4)])),
      repeat: busy_rule(edit rng, era) else Rule { period: :week },
      room: if rng.below(2) == 0 { room(edit rng) } else { none },
      minutes: if rng.below(2) == 0 { minutes(edit rng) } else { none },
    })

    from = model.plus(from, 1 + rng.below(25))
    if from > model.last_date { break }
  }

  made
}

fn one_series(edit rng: Rng, era: Era, name: Str) -> Series {
  days_in = if rng.below(8) == 0 { -rng.below(2000) } else { rng.below(era.length / 2) }
  var made = Series {
    name,
    room: room(edit rng),
    start: time_on(edit rng, model.plus_clamped(era.first, days_in)),
    minutes: minutes(edit rng),
    repeat: busy_rule(edit rng, era),
    splits: splits(edit rng, era),
  }

  for _ in 0..rng.below(10) { made.skips.add(date(edit rng, era)) }
  made
}

fn any_move(edit rng: Rng, era: Era) -> Move {
  Move {
    start: time_on(edit rng, date(edit rng, era)),
    room: if rng.below(3) == 0 { room(edit rng) } else { none },
    minutes: if rng.below(3) == 0 { minutes(edit rng) } else { none },
  }
}

// Moves some of the occurrences that a series has, from inside the range and from both sides of it.
fn add_moves(edit rng: Rng, era: Era, edit made: Query, index: Size) {
  last = model.plus_clamped(made.from, 2 * era.length)
  for booking in model.bookings(made, index, last) {
    if rng.below(8) > 0 { continue }
    made.series[index].moves[booking.date] = any_move(edit rng, era.doubled())
  }
}

// Has some of the series and splits say what happens on a closed day.
fn add_if_closed(edit rng: Rng, era: Era, edit made: Query) {
  made.working_days = working_days_with_closures(edit rng, era)
  for edit one in made.series {
    if rng.below(4) > 0 { one.if_closed = any_if_closed(edit rng) }
    for edit split in one.splits {
      if rng.below(2) == 0 { split.if_closed = any_if_closed(edit rng) }
    }
  }
}

pub fn any_query(edit rng: Rng, series_count: Size) -> Query {
  var names = ["a", "ab", "b", "B", "9", "10", "é"]
  rng.shuffle(edit names)
  era = any_era(edit rng, 90)
  from = date(edit rng, era)
  var made = Query {
    from,
    until: if rng.below(4) == 0 { none } else { model.plus_clamped(from, rng.below(era.length)) },
    room: if rng.below(2) == 0 { room(edit rng) } else { none },
    clock: clock_table(edit rng, era),
    working_days: working_days(edit rng, era),
    series: List.filled_by(series_count, index => one_series(edit rng, era, names[index])),
  }

  if rng.below(2) == 0 { add_if_closed(edit rng, era, edit made) }
  for index in 0..series_count { add_moves(edit rng, era, edit made, index) }
  made
}

// Also skips and moves dates around the range blindly, so that many of them are strays.
pub fn query_with_strays(edit rng: Rng, series_count: Size) -> Query {
  var made = any_query(edit rng, series_count)
  era = Era { first: model.plus_clamped(made.from, -60), length: 160 }
  for edit one in made.series {
    for _ in 0..[0, 2, 30][rng.below(3)] {
      edges: List<Date> =
        [made.from, made.until else made.from] + one.splits.map(split => split.from)
      near_edge = model.plus_clamped(edges[rng.below(edges.size)], rng.below(3) - 1)
      day = if rng.below(4) == 0 and near_edge <= model.plus_clamped(made.from, 100) {
        near_edge
      } else {
        date(edit rng, era)
      }

      if one.skips.has(day) or one.moves.has(day) { continue }
      if rng.below(2) == 0 { one.skips.add(day) } else { one.moves[day] = any_move(edit rng, era) }
    }
  }

  made
}

// How far a screen might say that it got. That occurrence needn't exist, or be in the range.
pub fn any_place(edit rng: Rng, query: Query) -> Place {
  day = date(edit rng, Era { first: model.plus_clamped(query.from, -30), length: 150 })
  given = rng.choice(model.occurrences(query))
  start = if given is some(one) and rng.below(4) > 0 {
    one.start + 1m * [0, 0, 0, -1, 1][rng.below(5)]
  } else {
    day.start_of_day() + 30m * rng.below(48)
  }

  Place { start, rank: rng.below(query.series.size), day: day.day_number() }
}
