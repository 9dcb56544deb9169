// Which occurrences a call is about.
import ./clock { ClockTable }
import ./closures { Closures }
import ./days { Date, Day, WorkingDays }
import ./if_closed { IfClosed, Landing }
import ./if_closed_spec
import ./lineup { Place, place_of }
import ./occurrence { Name, Occurrence, Slot }
import ./series_spec

pub type Scope {
  pub readonly clocks: ClockTable,
  pub readonly working_days: WorkingDays,
  closures: Closures,
  pub readonly room: Name?,
  pub readonly from: Day,
  pub readonly until: Day,
  pub readonly start: Moment,
  pub readonly end: Moment,
  pub readonly after: Place?,      // how far the screen got in an earlier stream
  pub readonly ranks: List<Size>,  // for each series in the call's list
}
  // The range is from the start of `from` to the end of `until`, by the local clocks.
  claim @start == clock.start_of_day(@clocks, @from)
  claim @end == clock.start_of_day(@clocks, @until + 1)
  claim @closures.are_right(@working_days)

pub fn Scope.new(
  take clocks: ClockTable,
  take working_days: WorkingDays,
  take room: Name?,
  from: Date,
  until: Date,
  after: Place?,
  take ranks: List<Size>,
  may_shift: Bool,
) -> Scope {
  start = clock.start_of_day(clocks, days.day_of(from))
  end = clock.start_of_day(clocks, days.day_of(until) + 1)
  Scope {
    clocks,
    closures: if may_shift { Closures(working_days) } else { Closures.unknown() },
    working_days,
    room,
    from: days.day_of(from),
    until: days.day_of(until),
    start,
    end,
    after,
    ranks,
  }
}

pub fn Scope.has_room(self, room: Str) -> Bool { @room is none or @room == room }

pub fn Scope.includes(self, occurrence: Occurrence) -> Bool {
  claim result == series_spec.is_asked_for(self, occurrence)

  @has_room(occurrence.room) and occurrence.start < @end and @start < occurrence.end
}

// Whether the screen has yet to be given it. Several occurrences may start at one instant, so this
// goes by the whole order, and not just by the start.
pub fn Scope.is_still_to_come(self, occurrence: Occurrence) -> Bool {
  claim result == series_spec.is_still_to_come(self, occurrence)

  place = @after else return true
  place.is_before(place_of(occurrence))
}

// Returns where the occurrence for `day` takes place, or none if it doesn't.
pub fn Scope.land(self, choice: IfClosed, day: Day) -> Landing? {
  claim result == if_closed_spec.landing(choice, @working_days, day)

  choice.land(@working_days, @closures, day)
}

pub spec fn Scope.is_in_slot(self, slot: Slot, landing: Landing, one: Occurrence) -> Bool {
  one.start == clock.instant(@clocks, landing.day, slot.time)
    and one.end.micros() - one.start.micros() == slot.minutes * clock.micros_per_minute
    and one.room == slot.room
    and one.closed_day == landing.closed_day
    and @ranks.get(one.series_index) == one.rank
}

// Whether `one` is in the slot, on the day where its date lands.
pub spec fn Scope.lands_in(self, slot: Slot, choice: IfClosed, one: Occurrence) -> Bool {
  if_closed_spec.landing(choice, @working_days, one.day) is some(landing)
    and @is_in_slot(slot, landing, one)
}

// Puts a series' occurrence for `day` in a slot where it lands, and returns it if the call is
// about it.
pub fn Scope.occurrence_in(
  self,
  series_index: Size,
  day: Day,
  landing: Landing,
  slot: Slot,
) -> Occurrence? {
  require series_index < @ranks.size
  claim every one: Occurrence {
    (result == one)
      == ((one.series_index, one.day) == (series_index, day)
        and @is_in_slot(slot, landing, one)
        and series_spec.is_asked_for(self, one))
  }

  start = clock.instant(@clocks, landing.day, slot.time)
  end = start + 1m * slot.minutes
  occurrence = Occurrence {
    series_index,
    rank: @ranks[series_index],
    day,
    room: slot.room,
    start,
    end,
    closed_day: landing.closed_day,
  }

  if @includes(occurrence) { occurrence } else { none }
}
