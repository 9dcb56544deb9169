// Turns times on the wall into instants, by a caller's table of clock changes.
import json { Json }
import time
import zone { LocalTime, Zone }
import ./days { Day }

// Minutes ahead of UTC.
pub type Offset = Int where -1440 < it < 1440

pub data Change { at: Moment, offset: Offset }
  where at.micros() % 60_000_000 == 0, "must be at a whole minute"

// `offset` holds until the first change, and the last change holds forever.
pub data ClockTable is Json { offset: Offset = 0, changes: List<Change> = [] }
  where every i in 1..changes.size { changes[i - 1].at < changes[i].at },
    "must list its changes in time order"

pub fn ClockTable.zone(self) -> Zone {
  Zone.from_changes(unnamed(@offset), @changes.map(change => (change.at, unnamed(change.offset))))
}

fn unnamed(offset: Offset) -> zone.Offset { zone.Offset { seconds: offset * 60, name: "" } }

// Returns when something that's set for this day and time happens. As in RFC 5545, a repeated time
// means the first of the two, and a skipped one is read by the offset from before the jump.
pub fn instant(clocks: Zone, day: Day, time_of_day: time.TimeOfDay) -> Moment {
  spec wall = LocalTime { date: days.date_of(day), time: time_of_day }

  // If the clocks ever show that time, the result is when they first do.
  claim every moment: Moment {
    if clocks.shows(moment, wall) { clocks.shows(result, wall) and result <= moment }
  }

  claim result >= earliest_instant(day)

  match clocks.to_moment(LocalTime { date: days.date_of(day), time: time_of_day }) {
    :unique(moment) | :ambiguous(moment, _) | :skipped(_, moment) => moment
  }
}

// Nothing on this day or a later one happens before the result, in any zone. A table's offsets are
// under a day, but all that the zone library promises is a little over a week.
pub fn earliest_instant(day: time.DayNumber) -> Moment { Moment.from_seconds((day - 8) * 86_400) }

pub fn format(clocks: Zone, moment: Moment) -> Text { clocks.format("%FT%T%:z", moment) }
