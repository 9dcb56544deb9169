// Finds out which of the skips and moves that concern a call are strays. A rule with a count has to
// be followed from its start to tell, so this is done in steps too.
import ./days { Date, Day, WorkingDays }
import ./expansion { Expansion }
import ./occurrence { Occurrence }
import ./rule { Walk }
import ./scope { Scope }
import ./series { Series }
import ./series_spec { has_date, is_moved_in }
import ./stray_list { Exception, StrayList }
import ./stream

// A screen's stream carries on past a stray. A search for a clash couldn't be trusted, so it fails.
pub type Purpose = screen | clash

// A move from a date on which the series has no occurrence.
pub data StrayMove { series_name: Text, date: Date }

// If the exception isn't a stray, the call has to give `moved_in`. That's behind a pointer, since a
// request may be full of skips, which have none.
pub data Suspect { exception: Exception, moved_in: Frozen<Occurrence>? }

// Whether the call has to find out if this is a stray.
spec fn concerns(series: Series, scope: Scope, purpose: Purpose, exception: Exception) -> Bool {
  opaque

  series_spec.has_exception(series, exception)
    and (series_spec.would_land_in(series, scope, exception)
      or (purpose is :screen and series_spec.is_date_asked_for(series, scope, exception.day)))
}

spec fn Suspect.is_right(self, series: Series, scope: Scope, purpose: Purpose) -> Bool {
  concerns(series, scope, purpose, @exception) and every one: Occurrence {
    (@moved_in is some(own) and own.value == one)
      == (@exception.is_about(one) and is_moved_in(series, scope, one))
  }
}

// `walk` is looking for the first of `unchecked`.
pub type StrayChecks {
  pub readonly all_series: ProofOnly<List<Series>> = proof_only([]),
  pub readonly scope: ProofOnly<Scope>,
  pub readonly purpose: Purpose,
  pub readonly unchecked: Deque<Suspect> = Deque(),
  pub readonly walk: Walk? = none,
  pub readonly strays: StrayList = StrayList(),
}
  claim every j in 0..@unchecked.size {
    every i in 0..j {
      @unchecked.items()[i].exception.is_before(@unchecked.items()[j].exception)
    }
  }
  claim every suspect in @unchecked.items() {
    @all_series.get(suspect.exception.series_index) is some(series)
      and suspect.is_right(series, @scope, @purpose)
  }

  // A stray that concerns the call is listed once it has been checked, and nothing else is.
  claim every one: Exception {
    if @strays.has(one) {
      @is_wanted(one) and every suspect in @unchecked.items() { one.is_before(suspect.exception) }
    }
  }
  claim every one: Exception {
    if @is_wanted(one) { @strays.has(one) or @is_waiting(one.series_index, one.day) }
  }
  claim every group in @strays.groups { group.series_index < @all_series.size }
  claim @purpose is :screen or @strays.groups.is_empty()

spec fn StrayChecks.is_wanted(self, one: Exception) -> Bool {
  @all_series.get(one.series_index) is some(series)
    and concerns(series, @scope, @purpose, one)
    and not has_date(series, @scope.calendar.working_days, one.day)
}

pub spec fn StrayChecks.is_waiting(self, series_index: Int, day: Day) -> Bool {
  any suspect in @unchecked.items() {
    suspect.exception.series_index == series_index and suspect.exception.day == day
  }
}

pub spec fn StrayChecks.is_on_track(self, expansions: [Expansion]) -> Bool {
  walk = @walk else return true
  @unchecked.items().first()?.exception is some(first)
    and expansions.get(first.series_index) is some(expansion)
    and walk.is_looking_for(
      expansion.schedule_on(@scope.calendar.working_days, first.day),
      first.day,
    )
}

pub fn StrayChecks.new(scope: ProofOnly<Scope>, purpose: Purpose) -> StrayChecks {
  StrayChecks { scope, purpose }
}

// Adds the call's next series.
pub fn StrayChecks.add(edit self, series: Series, expansion: Expansion, scope: Scope) {
  spec series_index = expansion.series_index

  proved require series_index == @all_series.size and @walk is none
  proved require identical(expansion.series, series) and identical(@scope, scope)
  claim identical(@all_series, old @all_series + [series])
  claim every earlier in 0..series_index {
    every day: Day {
      @is_waiting(earlier, day) == (old self).is_waiting(earlier, day)
    }
  }

  claim every one: Occurrence {
    if one.series_index == series_index and is_moved_in(series, scope, one) {
      @is_waiting(series_index, one.day)
    }
  }

  suspects = suspects_of(series, expansion, scope, @purpose)
  prove every one: Occurrence {
    if one.series_index == series_index and is_moved_in(series, scope, one) {
      any suspect in suspects { suspect.exception == move_of(one) }
    }
  } by {
    a_move_in_concerns_any_call(series, scope, @purpose, one)
  }

  for at, suspect in suspects {
    invariant @unchecked.items() == old @unchecked.items() + suspects[..at]

    @unchecked.push_back(suspect)
  }

  @all_series = proof_only(@all_series + [series])
}

// Returns the series' skips and moves that concern the call, in date order.
fn suspects_of(
  series: Series,
  expansion: Expansion,
  scope: Scope,
  purpose: Purpose,
) -> List<Suspect> {
  spec series_index = expansion.series_index

  proved require identical(expansion.series, series)
  claim every suspect in result {
    suspect.exception.series_index == series_index and suspect.is_right(series, scope, purpose)
  }

  claim every one: Exception {
    if one.series_index == series_index and concerns(series, scope, purpose, one) {
      any suspect in result { suspect.exception == one }
    }
  }

  claim every j in 0..result.size {
    every i in 0..j { result[i].exception.day < result[j].exception.day }
  }

  var found = List<Suspect>()
  dates = expansion.exceptions.keys().sorted()
  for at, day in dates {
    invariant every suspect in found {
      suspect.exception.series_index == series_index
        and suspect.is_right(series, scope, purpose)
        and any i in 0..at { dates[i] == suspect.exception.day }
    }

    invariant every one: Exception {
      if one.series_index == series_index
          and concerns(series, scope, purpose, one)
          and dates[..at].has(one.day) {
        any suspect in found { suspect.exception == one }
      }
    }

    found.push(suspect_on(day, series, expansion, scope, purpose) else continue)
  }

  found
}

// Returns the series' skip or move of `day`, if it concerns the call.
fn suspect_on(
  day: Day,
  series: Series,
  expansion: Expansion,
  scope: Scope,
  purpose: Purpose,
) -> Suspect? {
  spec series_index = expansion.series_index

  proved require identical(expansion.series, series) and expansion.exceptions.has(day)
  claim if result is some(suspect) {
    suspect.exception.series_index == series_index
      and suspect.exception.day == day
      and suspect.is_right(series, scope, purpose)
  }

  claim every one: Exception {
    if one.series_index == series_index
        and one.day == day
        and concerns(series, scope, purpose, one) {
      result?.exception == one
    }
  }

  move = series.moves.get(days.date_of(day))
  exception = Exception { series_index: expansion.series_index, day, is_move: move is not none }
  if move is some(to) and expansion.moved_occurrence(scope, day, to) is some(moved_in) {
    return Suspect { exception, moved_in: Frozen.of(moved_in) }
  }

  if purpose is :clash or not expansion.is_date_asked_for(scope, day) { return none }
  Suspect { exception, moved_in: none }
}

pub fn StrayChecks.is_finished(self) -> Bool { @unchecked.is_empty() }

// Whether the checks are over, and found something to tell the screen.
pub fn StrayChecks.has_report(self) -> Bool { @is_finished() and not @strays.is_empty() }

pub spec fn StrayChecks.work_left(self) -> Int {
  claim result >= 0

  @unchecked.size * (rule.step_limit + 2) + (@walk?.work_left() else rule.step_limit)
}

// Does a bounded amount of work. Returns a moved occurrence once it has turned out to be real.
pub fn StrayChecks.step(
  edit self,
  expansions: [Expansion],
  working_days: WorkingDays,
) -> Occurrence? {
  proved require @is_on_track(expansions) and identical(working_days, @scope.calendar.working_days)
  proved require expansions.size == @all_series.size
    and every i, expansion in expansions { identical(expansion.series, @all_series[i]) }

  claim never panics
  claim @is_on_track(expansions)
  claim if succeeds and not (old self).is_finished() {
    @work_left() + 1 < (old self).work_left() + Int(result is none)
  }

  claim every series_index: Size {
    every day: Day {
      if @is_waiting(series_index, day) { (old self).is_waiting(series_index, day) }
    }
  }

  // It returns each move into the range whose series has its date, as that stops waiting.
  claim every one: Occurrence {
    (succeeds and result == one)
      == (@all_series.get(one.series_index) is some(series)
        and is_moved_in(series, @scope, one)
        and has_date(series, working_days, one.day)
        and (old self).is_waiting(one.series_index, one.day)
        and not @is_waiting(one.series_index, one.day))
  }

  // Only a search for a clash fails, and only for a stray move into its range.
  claim if fails stray {
    @purpose is :clash and any one: Occurrence {
      @all_series.get(one.series_index) is some(series)
        and is_moved_in(series, @scope, one)
        and not has_date(series, working_days, one.day)
        and stray.series_name == series.name
        and stray.date.day_number() == one.day
    }
  }

  claim if fails { identical(@unchecked, old @unchecked) }

  Exception { series_index, day, .. } = (try @unchecked.first()).exception
  var walk = @walk.take() else expansions[series_index].walk_to(working_days, day)
  is_real = walk.step(working_days) is not none
  if not is_real and not walk.is_finished() {
    @walk = walk
    return none
  }

  if not is_real and @purpose is :clash {
    fail StrayMove { series_name: expansions[series_index].name, date: days.date_of(day) }
  }

  checked = try @unchecked.pop_front()
  if @unchecked.first()?.exception is some(next)
      and next.series_index == series_index
      and not expansions[series_index].has_split_between(day, next.day) {
    @walk = walk.continued_to(working_days, next.day)
  }

  if is_real { return checked.moved_in.map(one => one.value) }
  @strays.add(checked.exception)
  none
}

spec fn move_of(one: Occurrence) -> Exception {
  Exception { series_index: one.series_index, day: one.day, is_move: true }
}

proof fn a_move_in_concerns_any_call(
  series: Series,
  scope: Scope,
  purpose: Purpose,
  one: Occurrence,
) {
  claim if is_moved_in(series, scope, one) { concerns(series, scope, purpose, move_of(one)) }
}

// What has been found once the checks are over.
pub proof fn finished_checks_are_complete(checks: StrayChecks) {
  require checks.is_finished()
  claim if checks.purpose is :screen {
    every one: Exception {
      checks.strays.has(one) == stream.must_name(checks.all_series, checks.scope, one)
    }
  } else {
    stream.has_no_stray_move(checks.all_series, checks.scope)
  }

  prove every one: Occurrence {
    if stream.is_stray_move(checks.all_series, checks.scope, one) {
      checks.strays.has(move_of(one))
    }
  } by {
    if one.series_index < checks.all_series.size {
      a_move_in_concerns_any_call(
        checks.all_series[one.series_index],
        checks.scope,
        checks.purpose,
        one,
      )
    }
  }
}
