// Finds the occurrences that one series' rules give, a step at a time. Each of its parts is
// searched on its own, in order of date.
part proofs/expansion

import time
import ./days { Day, WorkingDays }
import ./if_closed { Landing }
import ./lineup { Place }
import ./occurrence { Name, Occurrence, Slot }
import ./rule { Walk }
import ./rule_spec { Schedule }
import ./scope { Scope }
import ./search_bounds { searched_days_are_enough }
import ./series { Move, Part, Series, part_has_its_dates, part_lasts_until_the_next }
import ./series_spec {
  has_date, is_as_booked, is_asked_for, is_due, is_moved, is_moved_in, is_skipped, is_still_to_come,
}

pub type Expansion {
  pub readonly series: ProofOnly<Series>,
  pub readonly series_index: Size,  // in the call's list
  pub readonly name: Name,
  pub readonly exceptions: Set<Day>,  // the dates that were skipped or moved
  pub readonly parts: List<Part>,
  walks: List<Walk>,  // one for each part
  walks_left: Size,
}
  claim @name == @series.name and @series.has_parts(@parts)
  claim every day: Day {
    @exceptions.has(day) == (is_skipped(@series, day) or is_moved(@series, day))
  }
  claim @walks.size == @parts.size and @walks_left == @walks.count(walk => not walk.is_finished())
  claim every i in 1..@parts.size { @parts[i - 1].from <= @parts[i].from }

// Whether it's due, and is where its rule put it.
pub spec fn is_regular(series: Series, scope: Scope, one: Occurrence) -> Bool {
  is_due(series, scope, one) and not is_moved(series, one.day)
}

// Whether it's regular, and comes from this part of the series.
pub spec fn is_from_part(series: Series, part_index: Int, scope: Scope, one: Occurrence) -> Bool {
  is_regular(series, scope, one) and series_spec.part_on(series, one.day) == part_index
}

// Whether `walk` follows this part's rule, through all the days that matter to the call.
spec fn suits(walk: Walk, part: Part, part_index: Int, series: Series, scope: Scope) -> Bool {
  opaque

  walk.is_on_track(scope.calendar.working_days)
    and identical(
      walk.schedule(scope.calendar.working_days),
      part.schedule(scope.calendar.working_days),
    )
    and (every one: Occurrence {
      if is_from_part(series, part_index, scope, one) { walk.first <= one.day <= walk.last }
    })
    // A rule is only followed on the dates when it's in force.
    and every day: Day {
      if walk.first <= day <= walk.last { series_spec.part_on(series, day) == part_index }
    }
}

pub spec fn Expansion.is_on_track(self, scope: Scope) -> Bool {
  opaque

  every part_index, walk in @walks { suits(walk, @parts[part_index], part_index, @series, scope) }
}

pub spec fn Expansion.has_passed(self, day: Day) -> Bool {
  opaque

  day < @walks[series_spec.part_on(@series, day)].next
}

pub fn Expansion.new(series: Series, series_index: Size, scope: Scope) -> Expansion {
  claim identical(result.series, series) and result.series_index == series_index
  claim result.is_on_track(scope)
  claim every one: Occurrence {
    if is_regular(series, scope, one) { not result.has_passed(one.day) }
  }

  claim every date in series.skips { result.exceptions.has(days.day_of(date)) }
  claim every date, _ in series.moves { result.exceptions.has(days.day_of(date)) }

  parts = series.parts()
  walks = List.filled_by(parts.size, part_index => start_walk(series, parts, part_index, scope))
  Expansion {
    series: proof_only(series),
    series_index,
    name: series.name,
    exceptions: exceptions_of(series),
    parts,
    walks_left: walks.count(walk => not walk.is_finished()),
    walks,
  }
}

fn exceptions_of(series: Series) -> Set<Day> {
  claim every day: Day {
    result.has(day) == (is_skipped(series, day) or is_moved(series, day))
  }

  var exceptions = Set<Day>()
  for date in series.skips {
    invariant every day: Day {
      exceptions.has(day)
        == (is_skipped(series, day) and not _rest.has(time.date_of_epoch_day(day)))
    }

    exceptions.add(days.day_of(date))
  }

  for date, _ in series.moves {
    invariant every day: Day {
      exceptions.has(day)
        == (is_skipped(series, day)
          or (is_moved(series, day) and not _rest.has(time.date_of_epoch_day(day))))
    }

    exceptions.add(days.day_of(date))
  }

  exceptions
}

fn start_walk(series: Series, parts: [Part], part_index: Size, scope: Scope) -> Walk {
  proved require series.has_parts(parts) and part_index < parts.size
  claim suits(result, parts[part_index], part_index, series, scope)
  claim every one: Occurrence {
    if is_from_part(series, part_index, scope, one) { result.next <= one.day }
  }

  part = parts[part_index]
  proof regular_occurrences_of_part(series, parts, part_index, scope)
  prove every one: Occurrence {
    if scope.calendar.lands_in(part.slot, part.if_closed, one)
        and is_asked_for(scope, one)
        and is_still_to_come(scope, one) {
      search_bounds.first_day(scope, part.slot.minutes, part.if_closed) <= one.day
        and one.day <= search_bounds.last_day(scope, part.if_closed)
    }
  } by {
    searched_days_are_enough(scope, part.slot, part.if_closed, one)
  }

  proof days_of_part(series, parts, part_index)

  first = max(part.from, search_bounds.first_day(scope, part.slot.minutes, part.if_closed))
  var last: Int = search_bounds.last_day(scope, part.if_closed)
  if parts.get(part_index + 1) is some(next) { last = min(last, next.from - 1) }

  var walk = Walk(part.rule, part.start, scope.calendar.working_days, first, last)
  if last < first or not scope.has_room(part.slot.room) { walk.finish() }
  walk
}

pub fn Expansion.is_finished(self) -> Bool { @walks_left == 0 }

pub spec fn Expansion.is_finished_with(self, part_index: Int) -> Bool {
  not (@walks.get(part_index) is some(walk) and not walk.is_finished())
}

// Whether it has yet to find `one` in this part.
pub spec fn Expansion.owes(self, part_index: Int, scope: Scope, one: Occurrence) -> Bool {
  is_from_part(@series, part_index, scope, one) and not @has_passed(one.day)
}

// Returns a place in the order that nothing still to be found in this part comes before, or none if
// its search is over.
pub fn Expansion.frontier(self, part_index: Size, scope: Scope) -> Place? {
  proved require @is_on_track(scope)
    and part_index < @parts.size
    and @series_index < scope.calendar.ranks.size
  claim never panics
  claim (result is none) == @is_finished_with(part_index)
  claim if result is some(place) { place.rank == scope.calendar.ranks[@series_index] }
  claim every one: Occurrence {
    if one.series_index == @series_index and @owes(part_index, scope, one) {
      result is some(place) and not lineup.place_of(one).is_before(place)
    }
  }

  proof regular_occurrences_of_part(@series, @parts, part_index, scope)
  walk = @walks[part_index]
  if walk.is_finished() { return none }
  day: Day = max(walk.first, walk.next)
  start = search_bounds.earliest_start(
    scope.calendar,
    @parts[part_index].slot,
    @parts[part_index].if_closed,
    day,
  )
  Place { start, rank: scope.calendar.ranks[@series_index], day }
}

pub spec fn Expansion.is_done_with(self, day: Day) -> Bool {
  @has_passed(day) or @exceptions.has(day)
}

pub spec fn Expansion.work_left(self) -> Int {
  opaque

  claim result >= 0

  @walks.sum(walk => walk.work_left())
}

// Does a bounded amount of work on one part.
pub fn Expansion.step(edit self, part_index: Size, scope: Scope) -> Occurrence? {
  proved require @is_on_track(scope)
    and part_index < @parts.size
    and @series_index < scope.calendar.ranks.size

  claim never panics
  claim identical(@series, old @series) and identical(@parts, old @parts)
  claim identical(@exceptions, old @exceptions) and @series_index == old @series_index
  claim @is_on_track(scope)

  // What it finds is due, and it passes nothing else that is, except what was moved.
  claim if result is some(found) { (old self).owes(part_index, scope, found) }
  claim every one: Occurrence {
    if one.series_index == @series_index
        and is_regular(@series, scope, one)
        and @has_passed(one.day) {
      (old self).has_passed(one.day) or result == one
    }
  }

  // No part's search goes back.
  claim every day: Day {
    if (old self).has_passed(day) { @has_passed(day) }
  }

  claim every other: Size {
    if (old self).is_finished_with(other) { @is_finished_with(other) }
  }

  // Every step gets nearer to the end.
  claim @work_left() <= (old self).work_left() - Int(not (old self).is_finished_with(part_index))
  claim if (old self).is_finished_with(part_index) { result is none }

  // No date is given twice, even across a split, and none that was skipped or moved is given.
  claim if result is some(found) {
    not (old self).is_done_with(found.day) and @has_passed(found.day)
  }

  claim if result is some(found) {
    found.series_index == @series_index and scope.includes(found)
  }

  proof regular_occurrences_of_part(@series, @parts, part_index, scope)
  edit walk = @walks[part_index]
  if walk.is_finished() { return none }
  given = walk.step(scope.calendar.working_days)
  if walk.is_finished() { @walks_left -= 1 }
  day = try given
  if @exceptions.has(day) { return none }
  landing = try scope.calendar.land(@parts[part_index].if_closed, day)
  found = scope.calendar.book(@series_index, day, landing, @parts[part_index].slot)
  if scope.includes(found) and scope.is_still_to_come(found) { found } else { none }
}

// Returns where the move of `day` would put its occurrence, if the call is about that.
pub fn Expansion.moved_occurrence(self, scope: Scope, day: Day, move: Move) -> Occurrence? {
  proved require @series.moves.get(time.date_of_epoch_day(day)) == move
  claim every one: Occurrence {
    (result == one)
      == (one.series_index == @series_index and one.day == day and is_moved_in(@series, scope, one))
  }

  slot = @part_on(day).slot.changed(move.start.time, move.room, move.minutes)
  proof move_is_as_booked(@series, @parts, scope, day, move, slot)
  landing = Landing { day: days.day_of(move.start.date) }
  moved = scope.calendar.book(@series_index, day, landing, slot)
  if scope.includes(moved) { moved } else { none }
}

// Whether the call is about this date, and the room that the series' splits give it then.
pub fn Expansion.is_date_asked_for(self, scope: Scope, day: Day) -> Bool {
  claim result == series_spec.is_date_asked_for(@series, scope, day)

  scope.from <= day <= scope.until and scope.has_room(@part_on(day).slot.room)
}

pub spec fn Expansion.schedule_on(self, working_days: WorkingDays, day: Day) -> Schedule {
  opaque

  claim result.gives(day) == has_date(@series, working_days, day)
  claim identical(result.working_days, working_days)

  part_index = series_spec.part_on(@series, day)
  proof part_lasts_until_the_next(@series, @parts, 0)
  proof part_has_its_dates(@series, @parts, part_index, working_days)
  @parts[part_index].schedule(working_days)
}

// Returns a walk that gives `day` if the series' rules do, and no other date.
pub fn Expansion.walk_to(self, working_days: WorkingDays, day: Day) -> Walk {
  claim result.is_looking_for(@schedule_on(working_days, day), day)

  part = @part_on(day)
  Walk(part.rule, part.start, working_days, day, day)
}

pub fn Expansion.has_split_between(self, a: Day, b: Day) -> Bool {
  claim every working_days: WorkingDays {
    result or identical(@schedule_on(working_days, a), @schedule_on(working_days, b))
  }

  proof part_lasts_until_the_next(@series, @parts, series_spec.part_on(@series, a))
  @part_on(a).from != @part_on(b).from
}

fn Expansion.part_on(self, day: Day) -> read Part {
  claim @parts.get(series_spec.part_on(@series, day)) is some(part) and identical(result, part)

  prove every i, part in @parts {
    (part.from <= day) == (i <= series_spec.part_on(@series, day))
  } by {
    part_lasts_until_the_next(@series, @parts, i)
  }

  @parts[@parts.partition_point(part => part.from <= day) - 1]
}
