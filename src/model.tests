// A slow, plain calendar, written from README.md's words, for the tests to compare the code with.
// It shares the code's types, and calls none of its functions.
import json { Json }
import time { Date }
import ./clock { ClockTable }
import ./days { WorkingDays }
import ./if_closed { ClosedDay, IfClosed }
import ./lineup { Place }
import ./occurrence { Occurrence }
import ./period { Period }
import ./query { Query }
import ./rule { Rule }
import ./series { Series }

const weekday_names = ["mon", "tue", "wed", "thu", "fri", "sat", "sun"]

pub fn plus(date: Date, count: Int) -> Date { date.plus_days(count) else panic("no such date") }

pub const first_date = Date { year: 1, month: 1, day: 1 }
pub const last_date = Date { year: 9990, month: 12, day: 31 }

// Like `plus`, but stops at the ends of the calendar.
pub fn plus_clamped(date: Date, count: Int) -> Date {
  plus(date, count.clamp(time.days_between(date, first_date), time.days_between(date, last_date)))
}

fn period_start(period: Period, date: Date) -> Date {
  match period {
    :day => date
    :week => date.monday()
    :month => date.with_day(1)
    :year => plus(date, 1 - date.day_of_year())
  }
}

fn is_working(working_days: WorkingDays, date: Date) -> Bool {
  weekday = weekday_names[date.weekday() - 1]
  working_days.weekdays.any(day => day.name == weekday) and not working_days.holidays.has(date)
}

fn passes_filters(rule: Rule, start: Date, working_days: WorkingDays, date: Date) -> Bool {
  var months = rule.months.map(month => Int(month))
  var month_days = rule.month_days.map(day => Int(day))
  var weekdays = rule.weekdays.map(weekday => "{weekday.name}")
  if month_days.is_empty() and weekdays.is_empty() and not rule.working_days_only {
    if rule.period is :week { weekdays.push(weekday_names[start.weekday() - 1]) }
    if rule.period is :month | :year {
      month_days.push(if start.day > date.year_month().last_day().day { -1 } else { start.day })
    }

    if rule.period is :year and months.is_empty() { months.push(start.month) }
  }

  weekday = weekday_names[date.weekday() - 1]
  from_end = -date.through(date.year_month().last_day()).size

  (months.is_empty() or months.has(date.month))
    and (month_days.is_empty() or month_days.has(date.day) or month_days.has(from_end))
    and (weekdays.is_empty() or weekdays.has(weekday))
    and (is_working(working_days, date) or not rule.working_days_only)
}

// Lists all of a rule's dates up to `last`.
pub fn dates(rule: Rule, start: Date, working_days: WorkingDays, last: Date) -> List<Date> {
  var found = List<Date>(), index = -1
  every_date = period_start(rule.period, start).through(plus(last, 366))
  for period in every_date.chunks_by(date => period_start(rule.period, date)) {
    index += 1
    if index % rule.interval != 0 or period[0] > last { continue }
    candidates = period.filter(date => passes_filters(rule, start, working_days, date))
    for at, date in candidates {
      is_chosen = rule.positions.any(n => at == if n > 0 { n - 1 } else { candidates.size + n })
      if is_chosen or rule.positions.is_empty() { found.push(date) }
    }
  }

  found.retain(date => start <= date <= last and date <= (rule.until else last))
  if rule.count is some(count) { found.truncate(min(count, found.size)) }
  found
}

// Where an occurrence that its rule gives for `date` takes place, if it does.
pub fn landing(choice: IfClosed, working_days: WorkingDays, date: Date) -> (Date, ClosedDay?)? {
  if is_working(working_days, date) { return (date, none) }
  directions: List<Int> = match choice.then {
    :keep => return (date, none)
    :skip => return none
    :next => [1]
    :previous => [-1]
    :nearest => [1, -1]
  }

  for distance in 1..=(choice.within else 7) {
    for direction in directions {
      other = date.plus_days(direction * distance) else continue
      if 1 <= other.year <= 9990 and is_working(working_days, other) { return (other, :shifted) }
    }
  }

  (date, :stranded)
}

pub fn shown(clock: ClockTable, moment: Moment) -> Moment {
  moment
    + 1m
      * (clock.changes.last_where(change => change.at.moment <= moment)?.offset else clock.offset)
}

// Tries each of the table's offsets.
fn first_showing(clock: ClockTable, wall: Moment) -> Moment? {
  guesses = clock.changes.map(change => wall - 1m * change.offset) + [wall - 1m * clock.offset]
  guesses.filter(moment => shown(clock, moment) == wall).min()
}

fn first_change_past(clock: ClockTable, wall: Moment) -> Moment? {
  clock.changes.first_where(change => shown(clock, change.at.moment) > wall)?.at.moment
}

pub fn instant(clock: ClockTable, wall: Moment) -> Moment {
  if first_showing(clock, wall) is some(moment) { return moment }
  before_jump = (first_change_past(clock, wall) else panic("neither shown nor skipped")) - 1m
  before_jump + (wall - shown(clock, before_jump))
}

pub fn start_of_day(clock: ClockTable, date: Date) -> Moment {
  midnight = date.start_of_day()
  ways = [first_showing(clock, midnight), first_change_past(clock, midnight)]
  ways.filter_map(moment => moment).min() else panic("neither shown nor skipped")
}

pub data Booking {
  date: Date,
  room: Text,
  wall: Moment,
  minutes: Int,
  closed_day: ClosedDay? = none,
}

pub fn bookings(query: Query, index: Int, last: Date) -> List<Booking> {
  series = query.series[index]
  given: List<Date> = if series.repeat is some(rule) {
    dates(rule, series.start.date, query.working_days, last)
  } else {
    [series.start.date]
  }

  var room = series.room, minutes = series.minutes
  var booked = given.map(date => Booking { date, room, wall: date.at(series.start.time), minutes })
  for split in series.splits {
    booked.retain(booking => booking.date < split.from)
    room = split.room else room
    minutes = split.minutes else minutes
    for date in dates(split.repeat, split.start.date, query.working_days, last) {
      booked.push(Booking { date, room, wall: date.at(split.start.time), minutes })
    }
  }

  for edit booking in booked {
    move = series.moves.get(booking.date) else continue
    booking.wall = move.start.date.at(move.start.time)
    booking.room = move.room else booking.room
    booking.minutes = move.minutes else booking.minutes
  }

  booked.filter(booking => not series.skips.has(booking.date))
}

// Applies the `if_closed` that was in force on its date, unless it was moved.
fn off_closed_days(query: Query, series: Series, booking: Booking) -> Booking? {
  if series.moves.has(booking.date) { return booking }
  begun = series.splits.filter(split => split.from <= booking.date)
  choice =
    (begun.filter_map(split => split.if_closed).last() else series.if_closed) else return booking
  (date, closed_day) = try landing(choice, query.working_days, booking.date)
  Booking {
    ..booking,
    wall: booking.wall + 24h * time.days_between(booking.date, date),
    closed_day,
  }
}

// The dates that a series' rules give, up to its last skip or move.
pub fn given_dates(query: Query, index: Int) -> Set<Date> {
  series = query.series[index]
  last = (series.skips.keys() + series.moves.keys()).max() else return Set()
  var unchanged = copy query
  unchanged.series[index].skips.clear()
  Set.of(bookings(unchanged, index, last).map(booking => booking.date))
}

// How far the model follows a range. An endless one is cut off after half a year.
fn last_followed(query: Query) -> Date { query.until else plus_clamped(query.from, 183) }

pub fn is_followed_to_its_end(query: Query) -> Bool {
  last_followed(query) == (query.until else last_date)
}

// The model knows of the occurrences that start before this.
pub fn horizon(query: Query) -> Moment { start_of_day(query.clock, plus(last_followed(query), 1)) }

// Expands everything to well past the range, and then filters and sorts it.
pub fn occurrences(query: Query) -> List<Occurrence> {
  until = last_followed(query)
  range_start = start_of_day(query.clock, query.from)
  range_end = horizon(query)

  names = query.series.map(one => one.name).sorted_by(name => copy name.bytes)
  var found = List<Occurrence>()
  for series_index in 0..query.series.size {
    for given in bookings(query, series_index, plus_clamped(until, 400)) {
      booking = off_closed_days(query, query.series[series_index], given) else continue
      start = instant(query.clock, booking.wall)
      end = start + 1m * booking.minutes
      found.push(Occurrence {
        series_index,
        rank: names.find(query.series[series_index].name) else panic("no such series_index"),
        day: booking.date.day_number(),
        room: booking.room,
        start,
        end,
        closed_day: booking.closed_day,
      })
    }
  }

  found.retain(one => one.start < range_end and one.end > range_start)
  if query.room is some(room) { found.retain(one => one.room == room) }
  found.sorted_by(one => (one.start, one.rank, one.day))
}

// Those that a screen hasn't had, if it got as far as `after`.
pub fn occurrences_after(query: Query, after: Place) -> List<Occurrence> {
  occurrences(query).filter(one => {
    (one.start, one.rank, one.day) > (after.start, after.rank, after.day)
  })
}

// A series' room and length on a date, counting its splits.
fn in_force(series: Series, date: Date) -> (Text, Int) {
  begun = series.splits.filter(split => split.from <= date)
  (
    begun.filter_map(split => split.room).last() else series.room,
    begun.filter_map(split => split.minutes).last() else series.minutes,
  )
}

fn concerns(query: Query, series: Series, date: Date) -> Bool {
  until = query.until else last_date
  (room, minutes) = in_force(series, date)
  if query.from <= date <= until and (query.room is none or query.room == room) { return true }

  move = series.moves.get(date) else return false
  start = instant(query.clock, move.start.date.at(move.start.time))
  start < start_of_day(query.clock, plus(until, 1))
    and start + 1m * (move.minutes else minutes) > start_of_day(query.clock, query.from)
    and (query.room is none or query.room == (move.room else room))
}

pub data Named is Json { name: Text, skips: List<Date>, moves: List<Date> }

// The strays that a stream has to name.
pub fn strays(query: Query) -> List<Named> {
  var named = List<Named>()
  for index, series in query.series {
    given = given_dates(query, index)
    dates = (series.skips.keys() + series.moves.keys())
      .filter(date => not given.has(date) and concerns(query, series, date))
      .sorted()
    if dates.is_empty() { continue }
    named.push(Named {
      name: series.name,
      skips: dates.filter(date => series.skips.has(date)),
      moves: dates.filter(date => series.moves.has(date)),
    })
  }

  named
}
