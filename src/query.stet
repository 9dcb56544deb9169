// What a caller asks about: some series, the dates and room to look at, and the local customs.
import json { Json }
import ./calendar { Calendar }
import ./clock { ClockTable }
import ./days { Date, WorkingDays }
import ./lineup { Place }
import ./occurrence { Name }
import ./scope { Scope }
import ./series { Series }
import ./stray_checks { Purpose }
import ./stream { Stream }

pub data Query is Json {
  from: Date,
  until: Date? = none,
  room: Name? = none,
  clock: ClockTable = ClockTable {},
  working_days: WorkingDays = WorkingDays {},
  series: List<Series>,
}
  where from <= (until else from), "can't have `until` before `from`",
    Set.of(series.map(one => one.name)).size == series.size, "can't have two series with one name"

// Whether `stream` is about just what this asks, and has given nothing yet.
pub spec fn Query.is_begun_by(self, stream: Stream, purpose: Purpose) -> Bool {
  identical(stream.all_series, @series)
    and stream.checks.purpose == purpose
    and stream.scope.calendar.clocks == @clock
    and identical(stream.scope.calendar.working_days, @working_days)
    and stream.scope.room == @room
    and stream.is_ranked_by_name()
    and stream.scope.from == @from.day_number()
    and stream.scope.until == (@until?.day_number() else days.last_day)
    and stream.lineup.released.is_empty()
    and stream.checks.strays.is_empty()
}

pub fn Query.stream(take self, purpose: Purpose, after: Place? = none) -> Stream {
  claim never panics
  claim @is_begun_by(result, purpose) and result.scope.after == after

  calendar = Calendar(take @clock, take @working_days, @series)
  until = @until else days.date_of(days.last_day)
  Stream(Scope(calendar, take @room, @from, until, after), @series, purpose)
}
