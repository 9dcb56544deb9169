// Finds the occurrences that one series' rules give, a step at a time and in order of date.
import ./days { Day }
import ./rule { Walk }
import ./scope { Occurrence, Scope }
import ./series { Part, Series }

pub type Expansion { pub readonly series: Series, part: Part, walk: Walk }

pub fn Expansion.new(take series: Series, scope: Scope) -> Expansion {
  part = series.first_part()
  walk = start_walk(part, scope)
  Expansion { series, part, walk }
}

fn start_walk(part: Part, scope: Scope) -> Walk {
  first = scope.first_day_to_search(part.slot.minutes)
  var walk = Walk(part.rule, part.start, first, scope.last_day_to_search())
  if not scope.has_room(part.slot.room) { walk.finish() }
  walk
}

// Returns the earliest date that it might still give, or none if it has finished.
pub fn Expansion.next_day(self) -> Day? {
  if @walk.is_finished() { none } else { @walk.next }
}

// Does a bounded amount of work. `index` is the series' position in the call.
pub fn Expansion.step(edit self, index: Size, scope: Scope) -> Occurrence? {
  day = try @walk.step(scope.working_days)
  if @series.skips.has(days.date_of(day)) { return none }
  scope.place(index, day, @part.slot)
}
