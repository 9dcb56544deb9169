// A slow, plain calendar, written from README.md's words, for the tests to compare the code with.
// It shares the code's types, and calls none of its functions.
import time { Date }
import ./clock { ClockTable }
import ./days { WorkingDays }
import ./period { Period }
import ./query { Query }
import ./rule { Rule }
import ./scope { Occurrence }

const weekday_names = ["mon", "tue", "wed", "thu", "fri", "sat", "sun"]

pub fn plus(date: Date, count: Int) -> Date { date.plus_days(count) else panic("no such date") }

fn period_start(period: Period, date: Date) -> Date {
  match period {
    :day => date
    :week => date.monday()
    :month => date.with_day(1)
    :year => plus(date, 1 - date.day_of_year())
  }
}

fn passes_filters(rule: Rule, start: Date, working_days: WorkingDays, date: Date) -> Bool {
  var months = rule.months.map(month => Int(month))
  var month_days = rule.month_days.map(day => Int(day))
  var weekdays = rule.weekdays.map(weekday => "{weekday.name}")
  if month_days.is_empty() and weekdays.is_empty() and not rule.working_days_only {
    if rule.period is :week { weekdays.push(weekday_names[start.weekday() - 1]) }
    if rule.period is :month | :year { month_days.push(start.day) }
    if rule.period is :year and months.is_empty() { months.push(start.month) }
  }

  weekday = weekday_names[date.weekday() - 1]
  from_end = -date.through(date.year_month().last_day()).size
  is_working =
    working_days.weekdays.any(day => day.name == weekday) and not working_days.holidays.has(date)

  (months.is_empty() or months.has(date.month))
    and (month_days.is_empty() or month_days.has(date.day) or month_days.has(from_end))
    and (weekdays.is_empty() or weekdays.has(weekday))
    and (is_working or not rule.working_days_only)
}

// Lists all of a rule's dates up to `last`.
pub fn dates(rule: Rule, start: Date, working_days: WorkingDays, last: Date) -> List<Date> {
  var found = List<Date>(), index = -1
  every_date = period_start(rule.period, start).through(plus(last, 366))
  for period in every_date.chunks_by(date => period_start(rule.period, date)) {
    index += 1
    if index % rule.interval != 0 or period[0] > last { continue }
    candidates = period.filter(date => passes_filters(rule, start, working_days, date))
    for at, date in candidates {
      is_chosen = rule.positions.any(n => at == if n > 0 { n - 1 } else { candidates.size + n })
      if is_chosen or rule.positions.is_empty() { found.push(date) }
    }
  }

  found.retain(date => start <= date <= last and date <= (rule.until else last))
  if rule.count is some(count) { found.truncate(min(count, found.size)) }
  found
}

// Goes through the table's stretches in order, to the first that shows this time or jumps past it.
// Returns the instant, and for a skipped time also the instant of the jump.
fn resolve(clock: ClockTable, wall: Moment) -> (Moment, Moment?) {
  var offset = 1m * clock.offset
  for change in clock.changes {
    if wall - offset < change.at { break }
    if wall - 1m * change.offset < change.at { return (wall - offset, change.at) }
    offset = 1m * change.offset
  }

  (wall - offset, none)
}

fn start_of_day(clock: ClockTable, date: Date) -> Moment {
  (midnight, jump) = resolve(clock, date.start_of_day())
  jump else midnight
}

pub data Booking { date: Date, room: Text, wall: Moment, minutes: Int }

pub fn bookings(query: Query, index: Int, last: Date) -> List<Booking> {
  series = query.series[index]
  given: List<Date> = if series.repeat is some(rule) {
    dates(rule, series.start.date, query.working_days, last)
  } else {
    [series.start.date]
  }

  var room = series.room, minutes = series.minutes
  var booked = given.map(date => Booking { date, room, wall: date.at(series.start.time), minutes })
  for split in series.splits {
    booked.retain(booking => booking.date < split.from)
    room = split.room else room
    minutes = split.minutes else minutes
    for date in dates(split.repeat, split.start.date, query.working_days, last) {
      booked.push(Booking { date, room, wall: date.at(split.start.time), minutes })
    }
  }

  for edit booking in booked {
    move = series.moves.get(booking.date) else continue
    booking.wall = move.start.date.at(move.start.time)
    booking.room = move.room else booking.room
    booking.minutes = move.minutes else booking.minutes
  }

  booked.filter(booking => not series.skips.has(booking.date))
}

// Expands everything to well past the range, and then filters and sorts it.
pub fn occurrences(query: Query) -> List<Occurrence> {
  until = query.until else panic("the model needs an end")
  range_start = start_of_day(query.clock, query.from)
  range_end = start_of_day(query.clock, plus(until, 1))

  var found = List<Occurrence>()
  for series in 0..query.series.size {
    for booking in bookings(query, series, plus(until, 200)) {
      start = resolve(query.clock, booking.wall).0
      end = start + 1m * booking.minutes
      found.push(Occurrence {
        series,
        day: booking.date.day_number(),
        room: booking.room,
        start,
        end,
      })
    }
  }

  found.retain(one => one.start < range_end and one.end > range_start)
  if query.room is some(room) { found.retain(one => one.room == room) }
  found.sorted_by(one => (one.start, one.series, one.day))
}
