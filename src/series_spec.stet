// Says which occurrences a series has, in README.md's terms. Claims compare a stream with this.
//
// Part 0 of a series is its own schedule, and part n is that of its nth split.
import time
import ./clock
import ./days { Day, WorkingDays }
import ./if_closed { IfClosed }
import ./if_closed_spec
import ./occurrence { Minutes, Name, Occurrence }
import ./rule_spec { Schedule }
import ./scope { Scope }
import ./series { Series }
import ./stray_list { Exception }
import ./times { WallTime }

// Whether a call about `scope` has to give `one` for this series.
pub spec fn is_due(series: Series, scope: Scope, one: Occurrence) -> Bool {
  has_date(series, scope.calendar.working_days, one.day)
    and not is_skipped(series, one.day)
    and is_as_booked(series, scope, one)
    and is_asked_for(scope, one)
    and is_still_to_come(scope, one)
}

pub spec fn is_asked_for(scope: Scope, one: Occurrence) -> Bool {
  one.room == (scope.room else one.room) and one.start < scope.end and one.end > scope.start
}

// Whether it comes later than any `after`, in order of start, then of name, then of date.
pub spec fn is_still_to_come(scope: Scope, one: Occurrence) -> Bool {
  after = scope.after else return true
  (one.start, one.rank, one.day) > (after.start, after.rank, after.day)
}

pub spec fn is_skipped(series: Series, day: Day) -> Bool {
  series.skips.has(time.date_of_epoch_day(day))
}

pub spec fn is_moved(series: Series, day: Day) -> Bool {
  series.moves.has(time.date_of_epoch_day(day))
}

// Whether a move puts it in the range, whatever `after` says. It's only due if the series has its
// date.
pub spec fn is_moved_in(series: Series, scope: Scope, one: Occurrence) -> Bool {
  is_moved(series, one.day) and is_as_booked(series, scope, one) and is_asked_for(scope, one)
}

// Whether a stream about `scope` has to name `exception` as a stray of this series.
pub spec fn must_name(series: Series, scope: Scope, exception: Exception) -> Bool {
  has_exception(series, exception)
    and not has_date(series, scope.calendar.working_days, exception.day)
    and (would_land_in(series, scope, exception) or is_date_asked_for(series, scope, exception.day))
}

pub spec fn has_exception(series: Series, exception: Exception) -> Bool {
  if exception.is_move {
    is_moved(series, exception.day)
  } else {
    is_skipped(series, exception.day)
  }
}

pub spec fn would_land_in(series: Series, scope: Scope, exception: Exception) -> Bool {
  any one: Occurrence { exception.is_about(one) and is_moved_in(series, scope, one) }
}

pub spec fn is_date_asked_for(series: Series, scope: Scope, day: Day) -> Bool {
  room = room_of(series, part_on(series, day))
  scope.from <= day <= scope.until and room == (scope.room else room)
}

pub spec fn has_date(series: Series, working_days: WorkingDays, day: Day) -> Bool {
  part_gives(series, part_on(series, day), working_days, day)
}

pub spec fn part_gives(
  series: Series,
  part_index: Int,
  working_days: WorkingDays,
  day: Day,
) -> Bool {
  opaque

  start = start_of(series, part_index).date
  rule = (series.splits.get(part_index - 1)?.repeat else series.repeat)
    else return day == start.day_number()
  Schedule { rule, start, working_days }.gives(day)
}

// Whether `one` has the start, length and room that its move gives it, or else that its part does
// on the day where it lands. It has its series' rank too.
pub spec fn is_as_booked(series: Series, scope: Scope, one: Occurrence) -> Bool {
  opaque

  if scope.calendar.ranks.get(one.series_index) != one.rank { return false }
  part_index = part_on(series, one.day)
  length = one.end.micros() - one.start.micros()
  if series.moves.get(time.date_of_epoch_day(one.day)) is some(move) {
    one.start == clock.instant(scope.calendar.clocks, days.day_of(move.start.date), move.start.time)
      and length == (move.minutes else minutes_of(series, part_index)) * clock.micros_per_minute
      and one.room == (move.room else room_of(series, part_index))
      and one.closed_day is none
  } else {
    if_closed_spec.landing(if_closed_of(series, part_index), scope.calendar.working_days, one.day)
        is some(landing)
      and one.start
        == clock.instant(scope.calendar.clocks, landing.day, start_of(series, part_index).time)
      and length == minutes_of(series, part_index) * clock.micros_per_minute
      and one.room == room_of(series, part_index)
      and one.closed_day == landing.closed_day
  }
}

pub spec fn part_on(series: Series, day: Day) -> Int {
  opaque

  claim 0 <= result <= series.splits.size

  (series.splits.find_last_where(split => split.from.day_number() <= day) else -1) + 1
}

pub spec fn start_of(series: Series, part_index: Int) -> WallTime {
  series.splits.get(part_index - 1)?.start else series.start
}

pub spec fn room_of(series: Series, part_index: Int) -> Name {
  split = series.splits.get(part_index - 1) else return series.room
  split.room else room_of(series, part_index - 1)
}

pub spec fn minutes_of(series: Series, part_index: Int) -> Minutes {
  split = series.splits.get(part_index - 1) else return series.minutes
  split.minutes else minutes_of(series, part_index - 1)
}

pub spec fn if_closed_of(series: Series, part_index: Int) -> IfClosed {
  split = series.splits.get(part_index - 1)
    else return series.if_closed else IfClosed { then: :keep }
  split.if_closed else if_closed_of(series, part_index - 1)
}

// Adding or removing strays never hides an appointment, and never adds one.
pub proof fn strays_change_nothing(a: Series, b: Series, scope: Scope, one: Occurrence) {
  spec date = time.date_of_epoch_day(one.day)

  require (a.room, a.start, a.minutes, a.if_closed) == (b.room, b.start, b.minutes, b.if_closed)
  require identical(a.repeat, b.repeat) and identical(a.splits, b.splits)
  require not has_date(a, scope.calendar.working_days, one.day)
    or (a.skips.has(date) == b.skips.has(date) and a.moves.get(date) == b.moves.get(date))

  claim is_due(a, scope, one) == is_due(b, scope, one)
}

// A date that may be shifted always has an occurrence, which is due wherever it's asked for,
// unless the screen has carried on from later than that.
pub proof fn a_shifted_date_is_due(series: Series, series_index: Size, scope: Scope, day: Day) {
  spec part_index = part_on(series, day)

  require series_index < scope.calendar.ranks.size
    and has_date(series, scope.calendar.working_days, day)
  require not is_skipped(series, day) and not is_moved(series, day)
  require if_closed_of(series, part_index).then is :next | :previous | :nearest

  claim any one: Occurrence {
    (one.series_index, one.day) == (series_index, day)
      and is_as_booked(series, scope, one)
      and is_due(series, scope, one) == (is_asked_for(scope, one) and is_still_to_come(scope, one))
  }

  landing = if_closed_spec.landing(
    if_closed_of(series, part_index),
    scope.calendar.working_days,
    day,
  ) else return
  start = clock.instant(scope.calendar.clocks, landing.day, start_of(series, part_index).time)
  prove is_as_booked(series, scope, Occurrence {
    series_index,
    rank: scope.calendar.ranks[series_index],
    day,
    room: room_of(series, part_index),
    start,
    end: start + 1m * minutes_of(series, part_index),
    closed_day: landing.closed_day,
  })
}
