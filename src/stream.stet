// Merges the occurrences of several series in time order, doing a little work at each step.
//
// It can't ask each series for its next occurrence and take the earliest, since a series may never
// have one. Instead it knows how far each part of each has been searched, and always advances the
// one that's furthest behind. An occurrence is released once no search could find an earlier one.
part promises/carrying_on, promises/order, proofs/stream

import ./days { Date }
import ./expansion { Expansion, is_regular }
import ./lineup { Lineup, Place, is_in_order, is_same, place_of }
import ./occurrence { Occurrence }
import ./ranks
import ./scope { Scope }
import ./series { Series }
import ./series_spec { is_moved_in }
import ./stray_checks { Purpose, StrayChecks }
import ./stray_list { Exception }

// A part of a series, in which nothing is left to find before `frontier`.
data Search { series_index: Size, part_index: Size, frontier: Place }

fn is_behind(a: Search, b: Search) -> Bool { a.frontier.is_before(b.frontier) }

spec fn Search.is_right(self, expansion: Expansion, scope: Scope) -> Bool {
  @part_index < expansion.parts.size and every one: Occurrence {
    if one.series_index == @series_index and expansion.owes(@part_index, scope, one) {
      not place_of(one).is_before(@frontier)
    }
  }
}

spec fn has_search(searches: [Search], series_index: Int, part_index: Int) -> Bool {
  any search in searches {
    search.series_index == series_index and search.part_index == part_index
  }
}

// Whether a stream of these series has to give `one`.
pub spec fn is_due(all_series: [Series], scope: Scope, one: Occurrence) -> Bool {
  one.series_index < all_series.size
    and series_spec.is_due(all_series[one.series_index], scope, one)
}

// Whether a stream of these series has to name `one` as a stray.
pub spec fn must_name(all_series: [Series], scope: Scope, one: Exception) -> Bool {
  one.series_index < all_series.size
    and series_spec.must_name(all_series[one.series_index], scope, one)
}

// Whether `one` was moved into the range from a date that its series doesn't have.
pub spec fn is_stray_move(all_series: [Series], scope: Scope, one: Occurrence) -> Bool {
  one.series_index < all_series.size
    and is_moved_in(all_series[one.series_index], scope, one)
    and not series_spec.has_date(all_series[one.series_index], scope.calendar.working_days, one.day)
}

pub spec fn has_no_stray_move(all_series: [Series], scope: Scope) -> Bool {
  every one: Occurrence { not is_stray_move(all_series, scope, one) }
}

// Its claims are scaffolding. What a stream promises is on Stream.step, and in src/promises/.
pub type Stream {
  pub readonly all_series: ProofOnly<List<Series>> = proof_only([]),
  pub readonly scope: Scope,
  pub readonly expansions: List<Expansion> = [],
  pub readonly lineup: Lineup = Lineup(),
  pub readonly checks: StrayChecks,
  searches: Heap<Search> = Heap(),
}
  claim is_heap(@searches.items(), is_behind)

  // No part of a series is forgotten, or taken to be further on than it is.
  claim every series_index, expansion in @expansions {
    every part_index: Size {
      expansion.is_finished_with(part_index)
        or has_search(@searches.items(), series_index, part_index)
    }
  }
  claim every search in @searches.items() {
    @expansions.get(search.series_index) is some(expansion) and search.is_right(expansion, @scope)
  }

  // Nothing is released while a search could still find something earlier.
  claim every one: Occurrence {
    if @expansions.get(one.series_index) is some(expansion)
        and is_regular(expansion.series, @scope, one)
        and not expansion.has_passed(one.day) {
      every gone in @lineup.released { is_in_order(gone, one) }
    }
  }

  // What has been found won't be found again.
  claim every one in @lineup.added {
    one.series_index < @expansions.size and @expansions[one.series_index].is_done_with(one.day)
  }

  // Its expansions and its checks are all about the same query.
  claim @all_series.size == @expansions.size <= @scope.calendar.ranks.size
  claim every i, expansion in @expansions {
    identical(expansion.series, @all_series[i])
      and expansion.series_index == i
      and expansion.is_on_track(@scope)
  }
  claim identical(@checks.all_series, @all_series) and identical(@checks.scope, proof_only(@scope))
  claim @checks.is_on_track(@expansions)

  // All that has been found is due, and nothing is released until the checks are over.
  claim every one in @lineup.added {
    is_due(@all_series, @scope, one) and not @checks.is_waiting(one.series_index, one.day)
  }
  claim @checks.is_finished() or @lineup.released.is_empty()

  // All that was moved in and checked has been found, and so has all that a search has passed.
  claim every one: Occurrence {
    if is_due(@all_series, @scope, one)
        and is_moved_in(@all_series[one.series_index], @scope, one) {
      @lineup.added.has(one) or @checks.is_waiting(one.series_index, one.day)
    }
  }
  claim every one: Occurrence {
    if one.series_index < @all_series.size
        and is_regular(@all_series[one.series_index], @scope, one)
        and @expansions[one.series_index].has_passed(one.day) {
      @lineup.added.has(one)
    }
  }

pub spec fn Stream.is_due(self, one: Occurrence) -> Bool { is_due(@all_series, @scope, one) }

pub spec fn Stream.is_ranked_by_name(self) -> Bool {
  ranks.are_right(@scope.calendar.ranks, @all_series)
}

pub spec fn Stream.has_stray_move(self, name: Text, date: Date) -> Bool {
  any one: Occurrence {
    is_stray_move(@all_series, @scope, one)
      and name == @all_series[one.series_index].name
      and date.day_number() == one.day
  }
}

pub spec fn Stream.has_same_query(self, other: Stream) -> Bool {
  identical(@all_series, other.all_series)
    and identical(@scope, other.scope)
    and @checks.purpose == other.checks.purpose
}

// After `strays`, the stream's checks have the whole list of them.
pub type Step = strays | found(Occurrence) | searching | ended

pub fn Stream.new(take scope: Scope, all_series: [Series], purpose: Purpose) -> Stream {
  proved require scope.calendar.ranks.size == all_series.size
  claim result.lineup.released.is_empty() and result.expansions.size == all_series.size
  claim identical(result.scope, scope) and identical(result.all_series[..], all_series)
  claim result.checks.purpose == purpose and result.checks.strays.is_empty()

  var stream = Stream { checks: StrayChecks(proof_only(scope), purpose), scope }
  for series in all_series { stream.add(series) }

  stream
}

fn Stream.add(edit self, series: Series) {
  proved require @lineup.released.is_empty() and @checks.walk is none
  proved require @expansions.size < @scope.calendar.ranks.size
  claim identical(@all_series, old @all_series + [series]) and @checks.walk is none
  claim @lineup.released.is_empty() and @expansions.size == old @expansions.size + 1

  expansion = Expansion(series, @expansions.size, @scope)

  // A move may come from any date, so it can't wait for the search to reach that.
  @checks.add(series, expansion, @scope)
  add_searches(edit @searches, expansion, @scope)
  @expansions.push(expansion)
  @all_series = proof_only(@all_series + [series])
}

fn add_searches(edit searches: Heap<Search>, expansion: Expansion, scope: Scope) {
  spec series_index = expansion.series_index

  proved require is_heap(searches.items(), is_behind) and expansion.is_on_track(scope)
  proved require series_index < scope.calendar.ranks.size
  claim is_heap(searches.items(), is_behind)
  claim every search in old searches.items() { searches.items().has(search) }
  claim every search in searches.items() {
    (old searches).items().has(search)
      or (search.series_index == series_index and search.is_right(expansion, scope))
  }

  claim every part_index: Size {
    expansion.is_finished_with(part_index) or has_search(searches.items(), series_index, part_index)
  }

  for part_index in 0..expansion.parts.size {
    invariant every done in 0..part_index {
      expansion.is_finished_with(done) or has_search(searches.items(), series_index, done)
    }

    frontier = expansion.frontier(part_index, scope) else continue
    searches.push(Search { series_index: expansion.series_index, part_index, frontier }, is_behind)
  }
}

// Returns true if all of a series' occurrences are known to end by `moment`.
pub fn Stream.is_over_by(self, series_index: Size, moment: Moment) -> Bool {
  proved require series_index < @expansions.size and @checks.is_finished()
  claim never panics
  claim every one: Occurrence {
    if result and one.series_index == series_index and @is_due(one) { one.end <= moment }
  }

  prove every one: Occurrence {
    if @expansions[series_index].is_finished()
        and is_regular(@all_series[series_index], @scope, one) {
      @expansions[series_index].has_passed(one.day)
    }
  }

  @expansions[series_index].is_finished() and @lineup.all_end_by(series_index, moment)
}

pub fn Stream.series_name(self, occurrence: Occurrence) -> Str {
  proved require occurrence.series_index < @expansions.size
  claim never panics
  claim @all_series.get(occurrence.series_index)?.name == result

  @expansions[occurrence.series_index].name
}

// A limit on the steps that it can take before it ends.
pub spec fn Stream.work_left(self) -> Int {
  claim result >= 0

  unreleased = @lineup.added.size - @lineup.released.size
  @checks.work_left()
    + 2 * @expansions.sum(one => one.work_left())
    + @searches.items().size
    + unreleased
}

pub fn Stream.step(edit self) -> Step {
  // Each occurrence is due, is in order, and hasn't been given before.
  claim if succeeds and result is :found(next) {
    @is_due(next)
      and every gone in old @lineup.released { is_in_order(gone, next) and not is_same(gone, next) }
  }

  // None is passed over, even if it starts at the same instant. At the end, all have been given.
  claim if succeeds and result is :found(next) {
    every one: Occurrence {
      if @is_due(one) and not is_in_order(next, one) { @lineup.released.has(one) }
    }
  }

  claim if succeeds and result is :ended {
    every one: Occurrence {
      if @is_due(one) { @lineup.released.has(one) }
    }
  }

  // It says `strays` as its checks end, if they found any, and gives nothing before that.
  claim (succeeds and result is :strays)
    == (@checks.has_report() and not (old @checks).has_report())
  claim if (old @checks).is_finished() {
    identical(@checks, old @checks)
  } else {
    fails or result is :searching | :strays
  }

  // It only fails in a search for a clash, for a stray move, which it names. With one, such a
  // search is given nothing.
  claim if fails stray {
    @checks.purpose is :clash and @has_stray_move(stray.series_name, stray.date)
  }

  claim if succeeds and result is not :searching and @checks.purpose is :clash {
    has_no_stray_move(@all_series, @scope)
  }

  // It can't crash, or go on searching forever, even if no rule has a date.
  claim never panics
  claim if succeeds and result is not :ended { @work_left() < (old self).work_left() }

  // The rest are bookkeeping. The query stays the same, `released` records just what was given, and
  // no work is left over at the end.
  claim @has_same_query(old self)
  claim if succeeds and result is :found(next) {
    @lineup.released == old @lineup.released + [next]
  } else {
    @lineup.released == old @lineup.released
  }

  claim if succeeds and result is :ended {
    @expansions.all(one => one.is_finished()) and is_permutation(@lineup.released, @lineup.added)
  }

  if not @checks.is_finished() {
    checked = @checks.step(@expansions, @scope.calendar.working_days)
    if checked is some(moved) and @scope.is_still_to_come(moved) { @lineup.add(moved) }
    return if @checks.has_report() { :strays } else { :searching }
  }

  proof stray_checks.finished_checks_are_complete(@checks)
  proof slowest_search_is_the_limit(self)
  limit = @searches.peek().map(slowest => slowest.frontier)
  if @lineup.release_before(limit) is some(next) { return :found(next) }
  if @searches.is_empty() { return :ended }
  @advance_slowest_search()
  :searching
}

fn Stream.advance_slowest_search(edit self) {
  proved require @checks.is_finished()
  claim @has_same_query(old self)
  claim (old @searches).is_empty() or @work_left() < (old self).work_left()
  claim @expansions.size == old @expansions.size and @lineup.released == old @lineup.released

  Search { series_index, part_index, .. } = @searches.peek() else return
  edit expansion = @expansions[series_index]
  if expansion.step(part_index, @scope) is some(found) { @lineup.add(found) }
  if expansion.frontier(part_index, @scope) is some(frontier) {
    @searches.replace_first(Search { series_index, part_index, frontier }, is_behind)
  } else {
    @searches.pop(is_behind)
  }
}
