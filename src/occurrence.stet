// An occurrence, and the slot that a series or a move gives it.
import time
import ./days { Day }
import ./if_closed { ClosedDay }

// Of a series or a room.
pub type Name = Text where 1 <= it.size <= 200

// How long an occurrence lasts, in time that really passes.
pub type Minutes = Int where 1 <= it <= 366 * 1440

// Where and when in the day something takes place, and for how long.
pub data Slot { room: Name, time: time.TimeOfDay, minutes: Minutes }

pub fn Slot.changed(self, time_of_day: time.TimeOfDay, room: Name?, minutes: Minutes?) -> Slot {
  Slot { room: room else @room, time: time_of_day, minutes: minutes else @minutes }
}

// Its series' index in the call's list and `day`, which is the date that the series gave, identify
// an occurrence wherever it takes place. `rank` is that of the series' name.
pub data Occurrence {
  series_index: Size,
  rank: Size,
  day: Day,
  room: Name,
  start: Moment,
  end: Moment,
  closed_day: ClosedDay? = none,
} where start < end
