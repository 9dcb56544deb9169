// Which dates of a series have to be searched, and how early those that are left could start.
import ./calendar { Calendar }
import ./clock
import ./days { Day }
import ./if_closed { IfClosed }
import ./if_closed_spec
import ./occurrence { Minutes, Occurrence, Slot }
import ./scope { Scope }
import ./series_spec

// Two offsets differ by less than two days, so no clock change takes an occurrence further than
// that from the day on which it lands.
const drift_days = 2

// Returns the first date from which an occurrence of this length might reach into the range, and
// still be to come.
pub fn first_day(scope: Scope, minutes: Minutes, choice: IfClosed) -> Day {
  var earliest = scope.from - minutes.ceil_div(1440)
  if scope.after is some(place) {
    earliest = max(earliest, place.start.micros().floor_div(clock.micros_per_day))
  }

  (earliest - drift_days - choice.days_forward()).clamp(days.first_day, days.last_day)
}

pub fn last_day(scope: Scope, choice: IfClosed) -> Day {
  min(scope.until + drift_days + choice.days_back(), days.last_day)
}

pub proof fn searched_days_are_enough(scope: Scope, slot: Slot, choice: IfClosed, one: Occurrence) {
  require scope.calendar.lands_in(slot, choice, one), series_spec.is_asked_for(scope, one)
  require series_spec.is_still_to_come(scope, one)
  claim first_day(scope, slot.minutes, choice) <= one.day
  claim one.day <= last_day(scope, choice)
}

// Returns an instant that nothing in this slot starts before, if its date is `day` or later. Up to
// two years of dates may be shifted to one instant, so for a shifted date this is exact, and each
// can be sent before the next is found.
pub fn earliest_start(calendar: Calendar, slot: Slot, choice: IfClosed, day: Day) -> Moment {
  claim every one: Occurrence {
    if day <= one.day and calendar.lands_in(slot, choice, one) { result <= one.start }
  } by {
    if_closed_spec.landings_are_in_order(choice, calendar.working_days, day, one.day)
  }

  if calendar.land(choice, day) is some(landing) and landing.closed_day == :shifted {
    clock.first_instant_from(calendar.clocks, landing.day, slot.time)
  } else {
    clock.earliest_instant(day)
  }
}
