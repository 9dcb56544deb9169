// A series as a caller describes it.
import json { Json }
import ./days { Date, Day, WallTime }
import ./rule { Rule }
import ./scope { Minutes, Name, Slot }

pub data Series is Json {
  name: Name,
  room: Name,
  start: WallTime,
  minutes: Minutes,
  repeat: Rule? = none,
  splits: List<Split> = [],
  skips: Set<Date> = Set(),
  moves: Map<Date, Move> = Map(),
}
  where every i in 1..splits.size { splits[i - 1].from < splits[i].from },
    "must list its splits in date order",
    every date, _ in moves { not skips.has(date) }, "can't both skip and move one date"

// Where one occurrence takes place instead.
pub data Move { start: WallTime, room: Name? = none, minutes: Minutes? = none }

// "This and the following ones": from a date on, a new schedule replaces the old one.
pub data Split {
  from: Date,
  start: WallTime,
  repeat: Rule,
  room: Name? = none,
  minutes: Minutes? = none,
} where from <= start.date, "can't have `start` before `from`"

// A stretch of a series that follows one rule. It's in force until the next part's `from`.
pub data Part { from: Day, rule: Frozen<Rule>, start: Date, slot: Slot }

// Each date belongs to just one of the parts.
pub fn Series.parts(self) -> List<Part> {
  claim result.size == @splits.size + 1
  claim every i in 1..result.size { result[i - 1].from <= result[i].from }

  rule = Frozen.of(@repeat else Rule { period: :day, count: 1 })
  var slot = Slot { room: @room, time: @start.time, minutes: @minutes }
  var parts: List<Part> = [Part { from: days.first_day, rule, start: @start.date, slot }]
  for at, split in @splits {
    invariant parts.size == at + 1 and parts[0].from == days.first_day
    invariant every i in 0..at { parts[i + 1].from == days.day_of(@splits[i].from) }

    slot = slot.changed(split.start.time, split.room, split.minutes)
    parts.push(Part {
      from: days.day_of(split.from),
      rule: Frozen.of(split.repeat),
      start: split.start.date,
      slot,
    })
  }

  parts
}
