// A series as a caller describes it.
import json { Json }
import ./days { Date, WallTime }
import ./rule { Rule }
import ./scope { Minutes, Name, Slot }

pub data Series is Json {
  name: Name,
  room: Name,
  start: WallTime,
  minutes: Minutes,
  repeat: Rule? = none,
  skips: Set<Date> = Set(),
}

// A stretch of a series that follows one rule.
pub data Part { rule: Rule, start: Date, slot: Slot }

pub fn Series.first_part(self) -> Part {
  Part {
    rule: @repeat else Rule { period: :day, count: 1 },
    start: @start.date,
    slot: Slot { room: @room, time: @start.time, minutes: @minutes },
  }
}
