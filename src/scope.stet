// Which of a calendar's occurrences a call is about.
import ./calendar { Calendar }
import ./clock
import ./days { Date, Day }
import ./lineup { Place, place_of }
import ./occurrence { Name, Occurrence }
import ./series_spec

pub type Scope {
  pub readonly calendar: Calendar,
  pub readonly room: Name?,
  pub readonly from: Day,
  pub readonly until: Day,
  pub readonly start: Moment,
  pub readonly end: Moment,
  pub readonly after: Place?,  // how far the screen got in an earlier stream
}
  // The range is from the start of `from` to the end of `until`, by the local clocks.
  claim @start == clock.start_of_day(@calendar.clocks, @from)
  claim @end == clock.start_of_day(@calendar.clocks, @until + 1)

pub fn Scope.new(
  take calendar: Calendar,
  take room: Name?,
  from: Date,
  until: Date,
  after: Place?,
) -> Scope {
  start = clock.start_of_day(calendar.clocks, days.day_of(from))
  end = clock.start_of_day(calendar.clocks, days.day_of(until) + 1)
  Scope { calendar, room, from: days.day_of(from), until: days.day_of(until), start, end, after }
}

pub fn Scope.has_room(self, room: Str) -> Bool { @room is none or @room == room }

pub fn Scope.includes(self, occurrence: Occurrence) -> Bool {
  claim result == series_spec.is_asked_for(self, occurrence)

  @has_room(occurrence.room) and occurrence.start < @end and @start < occurrence.end
}

// Whether the screen has yet to be given it. Several occurrences may start at one instant, so this
// goes by the whole order, and not just by the start.
pub fn Scope.is_still_to_come(self, occurrence: Occurrence) -> Bool {
  claim result == series_spec.is_still_to_come(self, occurrence)

  place = @after else return true
  place.is_before(place_of(occurrence))
}
