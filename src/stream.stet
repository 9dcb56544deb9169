// Merges the occurrences of several series in time order, doing a little work at each step.
//
// It can't ask each series for its next occurrence and take the earliest, since a series may never
// have one. Instead it knows how far each has been searched, and always advances the one that's
// furthest behind. An occurrence is released once no search could find an earlier one.
import time { DayNumber }
import ./clock
import ./days
import ./expansion { Expansion }
import ./move_checks { MoveChecks }
import ./scope { Occurrence, Scope }
import ./series { Series }

// A series that has been searched up to, but not including, `day`.
data Search { series: Size, day: DayNumber }

fn is_behind(a: Search, b: Search) -> Bool { a.day < b.day }

fn comes_before(a: Occurrence, b: Occurrence) -> Bool {
  (a.start, a.series, a.day) < (b.start, b.series, b.day)
}

pub type Stream {
  pub readonly scope: Scope,
  expansions: List<Expansion> = [],
  last_ends: Map<Size, Moment> = Map(),  // by series, among the occurrences found so far
  move_checks: MoveChecks = MoveChecks(),
  searches: Heap<Search> = Heap(),
  waiting: Heap<Occurrence> = Heap(),
}

pub type Step = found(Occurrence) | searching | ended

pub fn Stream.new(take scope: Scope, all_series: [Series]) -> Stream {
  var stream = Stream { scope }
  for series in all_series { stream.add(series) }
  stream
}

fn Stream.add(edit self, series: Series) {
  index = @expansions.size
  @expansions.push(Expansion(series, @scope))
  @schedule_search(index)

  // A move may come from any date, so it can't wait for the search to reach that.
  for date in series.moves.keys().sorted() {
    move = series.moves[date]
    moved = @expansions[index].moved(index, @scope, days.day_of(date), move) else continue
    @move_checks.add(index, moved.day)
    @hold(moved)
  }
}

fn Stream.schedule_search(edit self, series: Size) {
  if @expansions[series].is_finished() { return }
  @searches.push(Search { series, day: @expansions[series].next_day() }, is_behind)
}

fn Stream.hold(edit self, take found: Occurrence) {
  edit last_end = @last_ends.get_or_insert(found.series, found.end)
  last_end = max(last_end, found.end)
  @waiting.push(found, comes_before)
}

// Returns true if all of a series' occurrences are known to end by `moment`.
pub fn Stream.is_over_by(self, series: Size, moment: Moment) -> Bool {
  @expansions[series].is_finished() and not (@last_ends.get(series) is some(end) and end > moment)
}

pub fn Stream.series_name(self, occurrence: Occurrence) -> Str {
  @expansions[occurrence.series].name
}

pub fn Stream.step(edit self) -> Step {
  if not @move_checks.is_finished() {
    @move_checks.step(@expansions, @scope.working_days)
    return :searching
  }

  if @can_release() {
    return :found(@waiting.pop(comes_before) else panic("nothing is waiting"))
  }

  series = (@searches.pop(is_behind) else return :ended).series
  if @expansions[series].step(series, @scope) is some(found) { @hold(found) }
  @schedule_search(series)
  :searching
}

fn Stream.can_release(self) -> Bool {
  first = @waiting.peek() else return false
  slowest = @searches.peek() else return true
  first.start < clock.earliest_instant(slowest.day)
}
