// Random calendars. Their dates are close together, so that rules and ranges meet.
import random { Rng }
import time { Date }
import zone
import ./clock { Change, ClockTable }
import ./days { WallTime, Weekday, WorkingDays }
import ./model
import ./period { Period }
import ./query { Query }
import ./rule { Rule }
import ./series { Move, Series, Split }

// The dates cover a new year and a leap day.
pub fn date(edit rng: Rng, spread: Int) -> Date {
  model.plus(Date { year: 2027, month: 12, day: 20 }, rng.below(spread))
}

// Often returns none of them.
fn some_of<T: Key + Copy + Owned>(edit rng: Rng, choices: [T]) -> Set<T> {
  var chosen = Set<T>()
  if rng.below(3) > 0 { return chosen }
  for _ in 0..=rng.below(4) { chosen.add(choices[rng.below(choices.size)]) }
  chosen
}

pub fn repeat_rule(edit rng: Rng, spread: Int) -> Rule {
  Rule {
    period: Period.all[rng.below(4)],
    interval: [1, 1, 2, 3][rng.below(4)],
    months: some_of<time.Month>(edit rng, [1, 2, 3, 4, 12]),
    month_days: some_of<rule.MonthDay>(edit rng, [1, 2, 15, 29, 30, 31, -1, -2, -29, -31]),
    weekdays: some_of(edit rng, Weekday.all),
    working_days_only: rng.below(4) == 0,
    positions: some_of<rule.Position>(edit rng, [1, 2, 5, -1, -2, -5]),
    until: if rng.below(4) == 0 { date(edit rng, spread * 2) } else { none },
    count: if rng.below(4) == 0 { 1 + rng.below(20) } else { none },
  }
}

pub fn working_days(edit rng: Rng, spread: Int) -> WorkingDays {
  var chosen = WorkingDays {}
  if rng.below(4) == 0 { chosen.weekdays = some_of(edit rng, Weekday.all) }
  for _ in 0..spread / 8 { chosen.holidays.add(date(edit rng, spread)) }
  chosen
}

const query_spread = 90

// Times are near midnight, where the clocks change and ranges end, and they often tie.
fn time_on(edit rng: Rng, day: Date) -> WallTime {
  hour = [0, 0, 1, 2, 9, 23][rng.below(6)]
  zone.LocalTime {
    date: day,
    time: time.TimeOfDay { hour, minute: 30 * rng.below(2), second: 0, ms: 0 },
  }
}

fn room(edit rng: Rng) -> Text { "room {rng.below(2)}" }

fn minutes(edit rng: Rng) -> Int { [1, 30, 30, 60, 90, 1440, 15_000][rng.below(7)] }

// The changes are three days apart or more, as the model's reading of a table assumes.
fn clock_table(edit rng: Rng) -> ClockTable {
  offsets = [0, 0, 60, 60, 30, -300, -600, 840, 1439, -1439]
  var changes = List<Change>(), day = date(edit rng, 10)
  for _ in 0..rng.below(20) {
    at = day.at(time_on(edit rng, day).time)
    changes.push(Change { at, offset: offsets[rng.below(offsets.size)] })
    day = model.plus(day, 4 + rng.below(10))
  }

  ClockTable { offset: offsets[rng.below(offsets.size)], changes }
}

// Most random rules give few dates, so half of these are plain.
fn busy_rule(edit rng: Rng) -> Rule? {
  match rng.below(6) {
    0 => none
    1 | 2 => repeat_rule(edit rng, query_spread)
    3 => Rule { period: :day, interval: 1 + rng.below(3), count: 1 + rng.below(60) }
    else => Rule { period: :day, interval: 1 + rng.below(5) }
  }
}

fn splits(edit rng: Rng) -> List<Split> {
  var made = List<Split>(), from = date(edit rng, query_spread)
  for _ in 0..rng.below(4) {
    made.push(Split {
      from,
      start: time_on(edit rng, model.plus(from, [0, 0, 1, 9][rng.below(4)])),
      repeat: busy_rule(edit rng) else Rule { period: :week },
      room: if rng.below(2) == 0 { room(edit rng) } else { none },
      minutes: if rng.below(2) == 0 { minutes(edit rng) } else { none },
    })

    from = model.plus(from, 1 + rng.below(25))
  }

  made
}

fn one_series(edit rng: Rng, name: Str) -> Series {
  var made = Series {
    name,
    room: room(edit rng),
    start: time_on(edit rng, date(edit rng, query_spread / 2)),
    minutes: minutes(edit rng),
    repeat: busy_rule(edit rng),
    splits: splits(edit rng),
  }

  for _ in 0..rng.below(10) { made.skips.add(date(edit rng, query_spread)) }
  made
}

// Moves some of the occurrences that a series has, from inside the range and from both sides of it.
fn add_moves(edit rng: Rng, edit made: Query, index: Size) {
  last = model.plus(made.from, 2 * query_spread)
  for booking in model.bookings(made, index, last) {
    if rng.below(8) > 0 { continue }
    made.series[index].moves[booking.date] = Move {
      start: time_on(edit rng, date(edit rng, 2 * query_spread)),
      room: if rng.below(3) == 0 { room(edit rng) } else { none },
      minutes: if rng.below(3) == 0 { minutes(edit rng) } else { none },
    }
  }
}

pub fn any_query(edit rng: Rng, series_count: Size) -> Query {
  from = date(edit rng, query_spread)
  var made = Query {
    from,
    until: model.plus(from, rng.below(query_spread)),
    room: if rng.below(2) == 0 { room(edit rng) } else { none },
    clock: clock_table(edit rng),
    working_days: working_days(edit rng, query_spread),
    series: List.filled_by(series_count, index => one_series(edit rng, "series {index}")),
  }

  for index in 0..series_count { add_moves(edit rng, edit made, index) }
  made
}
