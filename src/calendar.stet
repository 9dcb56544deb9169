// What all of a call's series share, and how that turns one of their dates into an occurrence.
import ./clock { ClockTable }
import ./closures { Closures }
import ./days { Day, WorkingDays }
import ./if_closed { IfClosed, Landing }
import ./if_closed_spec
import ./occurrence { Occurrence, Slot }
import ./ranks
import ./series { Series }

pub type Calendar {
  pub readonly clocks: ClockTable,
  pub readonly working_days: WorkingDays,
  closures: Closures,
  pub readonly ranks: List<Size>,  // for each series in the call's list
}
  claim @closures.are_right(@working_days)

pub fn Calendar.new(
  take clocks: ClockTable,
  take working_days: WorkingDays,
  all_series: [Series],
) -> Calendar {
  proved require all_series.all_distinct(one => one.name)

  may_shift = all_series.any(one => one.may_shift())
  closures = if may_shift { Closures(working_days) } else { Closures.unknown() }
  Calendar { clocks, working_days, closures, ranks: ranks.of_all(all_series) }
}

// Returns where the occurrence for `day` takes place, or none if it doesn't.
pub fn Calendar.land(self, choice: IfClosed, day: Day) -> Landing? {
  claim result == if_closed_spec.landing(choice, @working_days, day)

  choice.land(@working_days, @closures, day)
}

// Whether `one` is in the slot on the landing's day, and has its series' rank.
pub spec fn Calendar.is_in_slot(self, slot: Slot, landing: Landing, one: Occurrence) -> Bool {
  one.start == clock.instant(@clocks, landing.day, slot.time)
    and one.end.micros() - one.start.micros() == slot.minutes * clock.micros_per_minute
    and one.room == slot.room
    and one.closed_day == landing.closed_day
    and @ranks.get(one.series_index) == one.rank
}

// Whether `one` is in the slot, on the day where its date lands.
pub spec fn Calendar.lands_in(self, slot: Slot, choice: IfClosed, one: Occurrence) -> Bool {
  if_closed_spec.landing(choice, @working_days, one.day) is some(landing)
    and @is_in_slot(slot, landing, one)
}

// Returns a series' occurrence for `day`, in a slot where it lands.
pub fn Calendar.book(
  self,
  series_index: Size,
  day: Day,
  landing: Landing,
  slot: Slot,
) -> Occurrence {
  require series_index < @ranks.size
  claim every one: Occurrence {
    (result == one)
      == ((one.series_index, one.day) == (series_index, day) and @is_in_slot(slot, landing, one))
  }

  start = clock.instant(@clocks, landing.day, slot.time)
  Occurrence {
    series_index,
    rank: @ranks[series_index],
    day,
    room: slot.room,
    start,
    end: start + 1m * slot.minutes,
    closed_day: landing.closed_day,
  }
}
