// A series as a caller describes it.
import json { Json }
import ./days { Date, Day, WorkingDays }
import ./if_closed { IfClosed }
import ./occurrence { Minutes, Name, Slot }
import ./rule { Rule }
import ./rule_spec { Schedule }
import ./series_spec
import ./times { WallTime }

pub data Series is Json {
  name: Name,
  room: Name,
  start: WallTime,
  minutes: Minutes,
  repeat: Rule? = none,
  if_closed: IfClosed? = none,
  splits: List<Split> = [],
  skips: Set<Date> = Set(),
  moves: Map<Date, Move> = Map(),
}
  where every i in 1..splits.size { splits[i - 1].from < splits[i].from },
    "must list its splits in date order",
    every date, _ in moves { not skips.has(date) }, "can't both skip and move one date"

// Where one occurrence takes place instead.
pub data Move { start: WallTime, room: Name? = none, minutes: Minutes? = none }

// "This and the following ones": from a date on, a new schedule replaces the old one.
pub data Split {
  from: Date,
  start: WallTime,
  repeat: Rule,
  room: Name? = none,
  minutes: Minutes? = none,
  if_closed: IfClosed? = none,
} where from <= start.date, "can't have `start` before `from`"

pub fn Series.may_shift(self) -> Bool {
  @if_closed?.shifts() == true or @splits.any(split => split.if_closed?.shifts() == true)
}

// A stretch of a series that follows one rule. It's in force until the next part's `from`.
pub data Part { from: Day, rule: Frozen<Rule>, start: Date, slot: Slot, if_closed: IfClosed }

pub spec fn Series.has_part(self, part_index: Int, part: Part) -> Bool {
  part.from
      == (@splits.get(part_index - 1).map(split => split.from.day_number()) else days.first_day)
    and part.start == series_spec.start_of(self, part_index).date
    and part.slot.time == series_spec.start_of(self, part_index).time
    and part.slot.room == series_spec.room_of(self, part_index)
    and part.slot.minutes == series_spec.minutes_of(self, part_index)
    and part.if_closed == series_spec.if_closed_of(self, part_index)
    and identical(
      part.rule,
      Frozen.of((@splits.get(part_index - 1)?.repeat else @repeat) else rule.once()),
    )
}

pub spec fn Series.has_parts(self, parts: [Part]) -> Bool {
  opaque

  parts.size == @splits.size + 1 and every part_index, part in parts { @has_part(part_index, part) }
}

pub spec fn Part.schedule(self, working_days: WorkingDays) -> Schedule {
  Schedule { rule: @rule, start: @start, working_days }
}

// Each date belongs to just one of the parts.
pub fn Series.parts(self) -> List<Part> {
  claim result.size == @splits.size + 1
  claim @has_parts(result)
  claim every i in 1..result.size { result[i - 1].from <= result[i].from }

  own_rule = Frozen.of(@repeat else rule.once())
  var slot = Slot { room: @room, time: @start.time, minutes: @minutes }
  var choice = @if_closed else if_closed.keep()
  var parts: List<Part> = [
    Part { from: days.first_day, rule: own_rule, start: @start.date, slot, if_closed: choice },
  ]
  for at, split in @splits {
    invariant parts.size == at + 1 and parts[0].from == days.first_day
    invariant every i in 0..at { parts[i + 1].from == days.day_of(@splits[i].from) }
    invariant slot == parts[at].slot and choice == parts[at].if_closed
    invariant every part_index, part in parts { @has_part(part_index, part) }

    slot = slot.changed(split.start.time, split.room, split.minutes)
    choice = split.if_closed else choice
    parts.push(Part {
      from: days.day_of(split.from),
      rule: Frozen.of(split.repeat),
      start: split.start.date,
      slot,
      if_closed: choice,
    })
  }

  parts
}

pub proof fn part_has_its_dates(
  series: Series,
  parts: [Part],
  part_index: Size,
  working_days: WorkingDays,
) {
  require series.has_parts(parts), part_index < parts.size
  claim every day: Day {
    parts[part_index].schedule(working_days).gives(day)
      == series_spec.part_gives(series, part_index, working_days, day)
  } by {
    rule.once_gives_its_start(series.start.date, working_days, day)
  }
}

pub proof fn part_lasts_until_the_next(series: Series, parts: [Part], part_index: Size) {
  require series.has_parts(parts), part_index < parts.size
  claim parts.size == series.splits.size + 1
  claim every day: Day {
    (parts[part_index].from <= day) == (part_index <= series_spec.part_on(series, day))
  }

  splits_are_in_order(series)
}

proof fn splits_are_in_order(series: Series) {
  claim every j in 0..series.splits.size {
    every i in 0..j {
      series.splits[i].from.day_number() < series.splits[j].from.day_number()
    }
  }
}
