// Merges the occurrences of several series in time order, doing a little work at each step.
//
// It can't ask each series for its next occurrence and take the earliest, since a series may never
// have one. Instead it knows how far each has been searched, and always advances the one that's
// furthest behind. An occurrence is released once no search could find an earlier one.
import time { DayNumber }
import ./clock
import ./expansion { Expansion }
import ./lineup { Lineup, is_same }
import ./move_checks { MoveChecks }
import ./scope { Occurrence, Scope }
import ./series { Series }

// A series that has been searched up to, but not including, `day`.
data Search { series: Size, day: DayNumber }

fn is_behind(a: Search, b: Search) -> Bool { a.day < b.day }

pub type Stream {
  pub readonly scope: Scope,
  pub readonly expansions: List<Expansion> = [],
  pub readonly lineup: Lineup = Lineup(),
  move_checks: MoveChecks = MoveChecks(),
  searches: Heap<Search> = Heap(),
}
  claim is_heap(@searches.items(), is_behind)

  // No series is forgotten, or taken to be further on than it is.
  claim every series in 0..@expansions.size {
    @expansions[series].is_finished() or any search in @searches.items() { search.series == series }
  }
  claim every search in @searches.items() {
    search.series < @expansions.size and search.day <= @expansions[search.series].next_day()
  }

  // Nothing is released while a search could still find something earlier.
  claim every search in @searches.items() {
    every gone in @lineup.released { gone.start < clock.earliest_instant(search.day) }
  }

  // What has been found won't be found again.
  claim every one in @lineup.added {
    one.series < @expansions.size and @expansions[one.series].is_done_with(one.day)
  }
  claim every one in @lineup.added { @scope.includes(one) }

pub type Step = found(Occurrence) | searching | ended

pub fn Stream.new(take scope: Scope, all_series: [Series]) -> Stream {
  claim result.lineup.released.is_empty() and result.expansions.size == all_series.size

  var stream = Stream { scope }
  for series in all_series { stream.add(series) }

  stream
}

fn Stream.add(edit self, series: Series) {
  proved require @lineup.released.is_empty()
  claim @lineup.released.is_empty() and @expansions.size == old @expansions.size + 1

  index = @expansions.size
  expansion = Expansion(series, @scope)

  // A move may come from any date, so it can't wait for the search to reach that.
  moved = expansion.moved(index, @scope, series.moves)
  for at, one in moved {
    invariant @lineup.released.is_empty() and @lineup.added == old @lineup.added + moved[..at]

    @move_checks.add(index, one.day)
    @lineup.add(one)
  }

  @searches.push(Search { series: index, day: expansion.next_day() }, is_behind)
  @expansions.push(expansion)
}

// Returns true if all of a series' occurrences are known to end by `moment`.
pub fn Stream.is_over_by(self, series: Size, moment: Moment) -> Bool {
  @expansions[series].is_finished() and @lineup.all_end_by(series, moment)
}

pub fn Stream.series_name(self, occurrence: Occurrence) -> Str {
  @expansions[occurrence.series].name
}

pub fn Stream.step(edit self) -> Step {
  claim @expansions.size == old @expansions.size
  claim if succeeds and result is :found(next) {
    @lineup.released == old @lineup.released + [next]
  } else {
    @lineup.released == old @lineup.released
  }

  // Each occurrence belongs in the stream, is in time order, and hasn't been given before.
  claim if succeeds and result is :found(next) {
    @scope.includes(next) and every gone in old @lineup.released {
      gone.start <= next.start and not is_same(gone, next)
    }
  }

  // It only ends once every series has been searched, and all that was found has been given.
  claim if succeeds and result is :ended {
    @expansions.all(one => one.is_finished()) and is_permutation(@lineup.released, @lineup.added)
  }

  if not @move_checks.is_finished() {
    @move_checks.step(@expansions, @scope.working_days)
    return :searching
  }

  limit = @searches.peek().map(slowest => clock.earliest_instant(slowest.day))
  if @lineup.release_before(limit) is some(next) { return :found(next) }
  if @searches.is_empty() { return :ended }
  @advance_slowest_search()
  :searching
}

fn Stream.advance_slowest_search(edit self) {
  claim @expansions.size == old @expansions.size and @lineup.released == old @lineup.released

  series = (@searches.pop(is_behind) else return).series
  edit expansion = @expansions[series]
  if expansion.step(series, @scope) is some(found) { @lineup.add(found) }
  if not expansion.is_finished() {
    @searches.push(Search { series, day: expansion.next_day() }, is_behind)
  }
}
