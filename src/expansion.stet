// Finds the occurrences that one series' rules give, a step at a time and in order of date.
import time { DayNumber }
import ./clock
import ./days { Date, Day, WorkingDays }
import ./rule { Walk }
import ./scope { Name, Occurrence, Scope }
import ./series { Move, Part, Series }

pub type Expansion {
  pub readonly name: Name,
  pub readonly exceptions: Set<Day>,  // the dates that were skipped or moved
  parts: List<Part>,
  current: Size = 0,  // the part that `walk` goes through
  walk: Walk,
}
  claim @current < @parts.size
  claim every i in 1..@parts.size { @parts[i - 1].from <= @parts[i].from }

  // A rule is only followed on the dates when it's in force.
  claim @parts[@current].from <= @walk.first
  claim if @current + 1 < @parts.size { @walk.last < @parts[@current + 1].from }

pub fn Expansion.new(series: Series, scope: Scope) -> Expansion {
  claim every date in series.skips { result.exceptions.has(days.day_of(date)) }
  claim every date, _ in series.moves { result.exceptions.has(days.day_of(date)) }

  parts = series.parts()
  walk = start_walk(parts, 0, scope)
  var exceptions = Set<Day>()
  for date in series.skips { exceptions.add(days.day_of(date)) }
  for date, _ in series.moves { exceptions.add(days.day_of(date)) }
  Expansion { name: series.name, exceptions, parts, walk }
}

fn start_walk(parts: [Part], index: Size, scope: Scope) -> Walk {
  part = parts[index]
  first = max(part.from, scope.first_day_to_search(part.slot.minutes))
  var last: Int = scope.last_day_to_search()
  if parts.get(index + 1) is some(next) { last = min(last, next.from - 1) }

  var walk = Walk(part.rule, part.start, scope.working_days, first, last)
  if last < first or not scope.has_room(part.slot.room) { walk.finish() }
  walk
}

pub fn Expansion.is_finished(self) -> Bool { @walk.is_finished() and @current == @parts.size - 1 }

// Returns the earliest date that it might still give.
pub fn Expansion.next_day(self) -> DayNumber {
  max(@parts[@current].from, min(@walk.next, @walk.last + 1))
}

pub spec fn Expansion.is_done_with(self, day: Day) -> Bool {
  day < @next_day() or @exceptions.has(day)
}

// Does a bounded amount of work. `index` is the series' position in the call.
pub fn Expansion.step(edit self, index: Size, scope: Scope) -> Occurrence? {
  claim @next_day() >= (old self).next_day() and identical(@exceptions, old @exceptions)

  // Every step gets nearer to the end.
  claim if (old self).is_finished() {
    @is_finished() and result is none
  } else {
    (@current, @walk.next) > old (@current, @walk.next)
  }

  // No date is given twice, even across a split, and none that was skipped or moved is given.
  claim if result is some(found) {
    (old self).next_day() <= found.day < @next_day() and not @exceptions.has(found.day)
  }

  claim if result is some(found) {
    found.series == index
      and scope.includes(found)
      and found.start >= clock.earliest_instant(found.day)
  }

  if @walk.is_finished() and @current + 1 < @parts.size {
    @current += 1
    @walk = start_walk(@parts, @current, scope)
  }

  day = try @walk.step(scope.working_days)
  if @exceptions.has(day) { return none }
  scope.place(index, day, day, @parts[@current].slot)
}

// Returns the moved occurrences that the call is about, in order of their original dates.
pub fn Expansion.moved(
  self,
  index: Size,
  scope: Scope,
  moves: Map<Date, Move>,
) -> List<Occurrence> {
  claim every j in 0..result.size {
    every i in 0..j { result[i].day < result[j].day }
  }

  claim every one in result {
    one.series == index
      and scope.includes(one)
      and any date, _ in moves { days.day_of(date) == one.day }
  }

  var found = List<Occurrence>()
  dates = moves.keys().sorted()
  prove every j in 0..dates.size {
    every i in 0..j { days.day_of(dates[i]) < days.day_of(dates[j]) }
  }

  for at, date in dates {
    invariant every j in 0..found.size {
      every i in 0..j { found[i].day < found[j].day }
    }

    invariant every one in found {
      one.series == index
        and scope.includes(one)
        and any i in 0..at { days.day_of(dates[i]) == one.day }
    }

    day = days.day_of(date)
    move = moves[date]
    slot = @part_on(day).slot.changed(move.start.time, move.room, move.minutes)
    found.push(scope.place(index, day, days.day_of(move.start.date), slot) else continue)
  }

  found
}

// Returns a walk that gives `day` if the series' rules do, and no other date.
pub fn Expansion.walk_to(self, working_days: WorkingDays, day: Day) -> Walk {
  part = @part_on(day)
  Walk(part.rule, part.start, working_days, day, day)
}

pub fn Expansion.has_split_between(self, a: Day, b: Day) -> Bool {
  @part_on(a).from != @part_on(b).from
}

fn Expansion.part_on(self, day: Day) -> read Part {
  @parts[@parts.partition_point(part => part.from <= day) - 1]
}
