// Finds out which of the skips and moves that concern a call are strays. A rule with a count has to
// be followed from its start to tell, so this is done in steps too.
import ./days { Date, Day, WorkingDays }
import ./expansion { Expansion, is_moved_in }
import ./rule { Walk }
import ./scope { Occurrence, Scope }
import ./series { Series }
import ./series_spec { has_date }
import ./stray_list { Exception, StrayList }

// A screen's stream carries on past a stray. A search for a clash couldn't be trusted, so it fails.
pub type Purpose = screen | clash

// A move from a date on which the series has no occurrence.
pub data StrayMove { series: Text, date: Date }

// If the exception isn't a stray, the call has to give `moved_in`. That's behind a pointer, since a
// request may be full of skips, which have none.
pub data Suspect { exception: Exception, moved_in: Frozen<Occurrence>? }

// `walk` is looking for the first of `unchecked`.
pub type StrayChecks {
  pub readonly all_series: ProofOnly<List<Series>> = proof_only([]),
  pub readonly scope: ProofOnly<Scope>,
  pub readonly purpose: Purpose,
  pub readonly unchecked: Deque<Suspect> = Deque(),
  pub readonly walk: Walk? = none,
  pub readonly strays: StrayList = StrayList(),
}
  claim every j in 0..@unchecked.size {
    every i in 0..j {
      @unchecked.items()[i].exception.is_before(@unchecked.items()[j].exception)
    }
  }
  claim every suspect in @unchecked.items() { suspect.exception.series < @all_series.size }

pub spec fn StrayChecks.is_waiting(self, series: Int, day: Day) -> Bool {
  any suspect in @unchecked.items() {
    suspect.exception.series == series and suspect.exception.day == day
  }
}

pub spec fn StrayChecks.is_on_track(self, expansions: [Expansion]) -> Bool {
  walk = @walk else return true
  @unchecked.items().first()?.exception is some(first)
    and expansions.get(first.series) is some(expansion)
    and walk.is_looking_for(expansion.schedule_on(@scope.working_days, first.day), first.day)
}

pub fn StrayChecks.new(scope: ProofOnly<Scope>, purpose: Purpose) -> StrayChecks {
  StrayChecks { scope, purpose }
}

// Adds the call's next series.
pub fn StrayChecks.add(edit self, index: Size, series: Series, expansion: Expansion, scope: Scope) {
  for day in expansion.exceptions.keys().sorted() {
    @unchecked.push_back(suspect_on(day, index, series, expansion, scope, @purpose) else continue)
  }

  @all_series = proof_only(@all_series + [series])
}

// Returns the series' skip or move of `day`, if it concerns the call.
fn suspect_on(
  day: Day,
  index: Size,
  series: Series,
  expansion: Expansion,
  scope: Scope,
  purpose: Purpose,
) -> Suspect? {
  move = series.moves.get(days.date_of(day))
  exception = Exception { series: index, day, is_move: move is not none }
  if move is some(to) and expansion.place_move(index, scope, day, to) is some(moved_in) {
    return Suspect { exception, moved_in: Frozen.of(moved_in) }
  }

  if purpose is :clash or not expansion.is_date_asked_for(scope, day) { return none }
  Suspect { exception, moved_in: none }
}

pub fn StrayChecks.is_finished(self) -> Bool { @unchecked.is_empty() }

// Whether the checks are over, and found something to tell the screen.
pub fn StrayChecks.has_report(self) -> Bool { @is_finished() and not @strays.is_empty() }

pub spec fn StrayChecks.work_left(self) -> Int {
  claim result >= 0

  @unchecked.size * (rule.step_limit + 2) + (@walk?.work_left() else rule.step_limit)
}

// Does a bounded amount of work. Returns a moved occurrence once it has turned out to be real.
pub fn StrayChecks.step(
  edit self,
  expansions: [Expansion],
  working_days: WorkingDays,
) -> Occurrence? {
  proved require @is_on_track(expansions)
  claim never panics
  claim @is_on_track(expansions)

  // A move only passes if its series has that date, and only fails if it doesn't.
  claim if succeeds and result is some(one) {
    @all_series.get(one.series) is some(series)
      and is_moved_in(series, @scope, one)
      and has_date(series, working_days, one.day)
  }

  Exception { series, day, .. } = (try @unchecked.first()).exception
  var walk = @walk.take() else expansions[series].walk_to(working_days, day)
  is_real = walk.step(working_days) is not none
  if not is_real and not walk.is_finished() {
    @walk = walk
    return none
  }

  if not is_real and @purpose is :clash {
    fail StrayMove { series: expansions[series].name, date: days.date_of(day) }
  }

  checked = try @unchecked.pop_front()
  if @unchecked.first()?.exception is some(next)
      and next.series == series
      and not expansions[series].has_split_between(day, next.day) {
    @walk = walk.continued_to(working_days, next.day)
  }

  if is_real { return checked.moved_in.map(one => one.value) }
  @strays.add(checked.exception)
  none
}
