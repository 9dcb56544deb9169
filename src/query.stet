// What a caller asks about: some series, the dates and room to look at, and the local customs.
import json { Json }
import ./clock { ClockTable }
import ./days { Date, WorkingDays }
import ./scope { Name, Scope }
import ./series { Series }
import ./stream { Stream }

pub data Query is Json {
  from: Date,
  until: Date? = none,
  room: Name? = none,
  clock: ClockTable = ClockTable {},
  working_days: WorkingDays = WorkingDays {},
  series: List<Series>,
}
  where from <= (until else from), "can't have `until` before `from`",
    Set.of(series.map(one => one.name)).size == series.size, "can't have two series with one name"

pub fn Query.stream(take self) -> Stream {
  until = @until else days.date_of(days.last_day)
  Stream(Scope(take @clock, take @working_days, take @room, @from, until), @series)
}
