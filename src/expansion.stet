// Finds the occurrences that one series' rules give, a step at a time and in order of date.
part proofs/expansion

import time { DayNumber }
import ./clock
import ./days { Day, WorkingDays }
import ./rule { Walk }
import ./rule_spec { Schedule }
import ./scope { Name, Occurrence, Scope, Slot, searched_days_are_enough }
import ./series { Move, Part, Series, part_has_its_dates, part_lasts_until_the_next }
import ./series_spec {
  has_date, is_asked_for, is_due, is_moved, is_moved_in, is_placed, is_skipped,
}

pub type Expansion {
  pub readonly series: ProofOnly<Series>,
  pub readonly name: Name,
  pub readonly exceptions: Set<Day>,  // the dates that were skipped or moved
  parts: List<Part>,
  current: Size = 0,  // the part that `walk` goes through
  walk: Walk,
}
  claim @name == @series.name and @series.has_parts(@parts)
  claim every day: Day {
    @exceptions.has(day) == (is_skipped(@series, day) or is_moved(@series, day))
  }
  claim @current < @parts.size
  claim every i in 1..@parts.size { @parts[i - 1].from <= @parts[i].from }

  // A rule is only followed on the dates when it's in force.
  claim @parts[@current].from <= @walk.first
  claim if @current + 1 < @parts.size { @walk.last < @parts[@current + 1].from }

// Whether it's due, and is where its rule put it.
pub spec fn is_regular(series: Series, scope: Scope, one: Occurrence) -> Bool {
  is_due(series, scope, one) and not is_moved(series, one.day)
}

// Whether `walk` follows this part's rule, through all the days that matter to the call.
spec fn suits(walk: Walk, part: Part, index: Int, series: Series, scope: Scope) -> Bool {
  walk.is_on_track(scope.working_days)
    and identical(walk.schedule(scope.working_days), part.schedule(scope.working_days))
    and every one: Occurrence {
      if is_regular(series, scope, one) and series_spec.part_on(series, one.day) == index {
        walk.first <= one.day <= walk.last
      }
    }
}

pub spec fn Expansion.is_on_track(self, scope: Scope) -> Bool {
  opaque

  suits(@walk, @parts[@current], @current, @series, scope)
}

pub spec fn Expansion.has_passed(self, day: Day) -> Bool { @is_finished() or day < @next_day() }

pub fn Expansion.new(series: Series, scope: Scope) -> Expansion {
  claim identical(result.series, series)
  claim result.is_on_track(scope) by { unfold result.is_on_track(scope) }
  claim every one: Occurrence {
    if is_regular(series, scope, one) { not result.has_passed(one.day) }
  }

  claim every date in series.skips { result.exceptions.has(days.day_of(date)) }
  claim every date, _ in series.moves { result.exceptions.has(days.day_of(date)) }

  parts = series.parts()
  proof part_lasts_until_the_next(series, parts, 0)
  walk = start_walk(proof_only(series), parts, 0, scope)
  Expansion {
    series: proof_only(series),
    name: series.name,
    exceptions: exceptions_of(series),
    parts,
    walk,
  }
}

fn exceptions_of(series: Series) -> Set<Day> {
  claim every day: Day {
    result.has(day) == (is_skipped(series, day) or is_moved(series, day))
  }

  var exceptions = Set<Day>()
  for date in series.skips {
    invariant every day: Day {
      exceptions.has(day)
        == (is_skipped(series, day) and not _rest.has(time.date_of_epoch_day(day)))
    }

    exceptions.add(days.day_of(date))
  }

  for date, _ in series.moves {
    invariant every day: Day {
      exceptions.has(day)
        == (is_skipped(series, day)
          or (is_moved(series, day) and not _rest.has(time.date_of_epoch_day(day))))
    }

    exceptions.add(days.day_of(date))
  }

  exceptions
}

fn start_walk(series: ProofOnly<Series>, parts: [Part], index: Size, scope: Scope) -> Walk {
  proved require series.has_parts(parts) and index < parts.size
  claim suits(result, parts[index], index, series, scope)
  claim every one: Occurrence {
    if is_regular(series, scope, one) and series_spec.part_on(series, one.day) == index {
      result.next <= one.day
    }
  }

  proof regular_occurrences_of_part(series, parts, index, scope)
  prove every one: Occurrence {
    if parts[index].slot.holds(scope.clocks, one.day, one) and is_asked_for(scope, one) {
      scope.first_day_to_search(parts[index].slot.minutes) <= one.day <= scope.last_day_to_search()
    }
  } by {
    searched_days_are_enough(scope, parts[index].slot, one)
  }

  proof days_of_part(series, parts, index)

  part = parts[index]
  first = max(part.from, scope.first_day_to_search(part.slot.minutes))
  var last: Int = scope.last_day_to_search()
  if parts.get(index + 1) is some(next) { last = min(last, next.from - 1) }

  var walk = Walk(part.rule, part.start, scope.working_days, first, last)
  if last < first or not scope.has_room(part.slot.room) { walk.finish() }
  walk
}

pub fn Expansion.is_finished(self) -> Bool { @walk.is_finished() and @current == @parts.size - 1 }

// Returns the earliest date that it might still give.
pub fn Expansion.next_day(self) -> DayNumber {
  max(@parts[@current].from, min(@walk.next, @walk.last + 1))
}

pub spec fn Expansion.is_done_with(self, day: Day) -> Bool {
  day < @next_day() or @exceptions.has(day)
}

pub spec fn Expansion.work_left(self) -> Int {
  opaque

  claim result >= 0

  (@parts.size - 1 - @current) * rule.step_limit + @walk.work_left()
}

// Does a bounded amount of work. `index` is the series' position in the call.
pub fn Expansion.step(edit self, index: Size, scope: Scope) -> Occurrence? {
  proved require @is_on_track(scope)

  claim never panics
  claim identical(@series, old @series)
  claim @is_on_track(scope)

  // What it finds is due, and it passes nothing else that is, except what was moved.
  claim if result is some(found) { is_regular(@series, scope, found) }
  claim every one: Occurrence {
    if one.series == index and is_regular(@series, scope, one) and @has_passed(one.day) {
      (old self).has_passed(one.day) or result == one
    }
  }

  claim @next_day() >= (old self).next_day() and identical(@exceptions, old @exceptions)

  // Every step gets nearer to the end.
  claim @work_left() <= (old self).work_left() - Int(not (old self).is_finished())

  claim if (old self).is_finished() {
    @is_finished() and result is none
  } else {
    (@current, @walk.next) > old (@current, @walk.next)
  }

  // No date is given twice, even across a split, and none that was skipped or moved is given.
  claim if result is some(found) {
    (old self).next_day() <= found.day < @next_day() and not @exceptions.has(found.day)
  }

  claim if result is some(found) {
    found.series == index
      and scope.includes(found)
      and found.start >= clock.earliest_instant(found.day)
  }

  proof days_of_part(@series, @parts, @current)
  if @walk.is_finished() and @current + 1 < @parts.size {
    @current += 1
    @walk = start_walk(@series, @parts, @current, scope)
  }

  proof days_of_part(@series, @parts, @current)
  proof regular_occurrences_of_part(@series, @parts, @current, scope)
  day = try @walk.step(scope.working_days)
  if @exceptions.has(day) { return none }
  scope.place(index, day, day, @parts[@current].slot)
}

// Returns where the move of `day` would put its occurrence, if the call is about that.
pub fn Expansion.place_move(self, index: Size, scope: Scope, day: Day, move: Move) -> Occurrence? {
  proved require @series.moves.get(time.date_of_epoch_day(day)) == move
  claim every one: Occurrence {
    (result == one) == (one.series == index and one.day == day and is_moved_in(@series, scope, one))
  }

  slot = @part_on(day).slot.changed(move.start.time, move.room, move.minutes)
  proof move_is_placed(@series, @parts, scope, day, move, slot)
  scope.place(index, day, days.day_of(move.start.date), slot)
}

// Whether the call is about this date, and the room that the series' splits give it then.
pub fn Expansion.is_date_asked_for(self, scope: Scope, day: Day) -> Bool {
  claim result == series_spec.is_date_asked_for(@series, scope, day)

  scope.from <= day <= scope.until and scope.has_room(@part_on(day).slot.room)
}

pub spec fn Expansion.schedule_on(self, working_days: WorkingDays, day: Day) -> Schedule {
  opaque

  claim result.gives(day) == has_date(@series, working_days, day)
  claim identical(result.working_days, working_days)

  index = series_spec.part_on(@series, day)
  proof part_lasts_until_the_next(@series, @parts, 0)
  proof part_has_its_dates(@series, @parts, index, working_days)
  @parts[index].schedule(working_days)
}

// Returns a walk that gives `day` if the series' rules do, and no other date.
pub fn Expansion.walk_to(self, working_days: WorkingDays, day: Day) -> Walk {
  claim result.is_looking_for(@schedule_on(working_days, day), day)

  part = @part_on(day)
  Walk(part.rule, part.start, working_days, day, day)
}

pub fn Expansion.has_split_between(self, a: Day, b: Day) -> Bool {
  claim every working_days: WorkingDays {
    result or identical(@schedule_on(working_days, a), @schedule_on(working_days, b))
  }

  proof part_lasts_until_the_next(@series, @parts, series_spec.part_on(@series, a))
  proof part_lasts_until_the_next(@series, @parts, series_spec.part_on(@series, b))
  @part_on(a).from != @part_on(b).from
}

fn Expansion.part_on(self, day: Day) -> read Part {
  claim @parts.get(series_spec.part_on(@series, day)) is some(part) and identical(result, part)

  prove every i, part in @parts {
    (part.from <= day) == (i <= series_spec.part_on(@series, day))
  } by {
    part_lasts_until_the_next(@series, @parts, i)
  }

  @parts[@parts.partition_point(part => part.from <= day) - 1]
}
