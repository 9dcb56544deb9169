// Checks that each move is of an occurrence that its series really has. A rule with a count has to
// be followed from its start to tell, so this is done in steps too.
import ./days { Date, Day, WorkingDays }
import ./expansion { Expansion, is_moved_in }
import ./rule { Walk }
import ./scope { Occurrence, Scope }
import ./series { Series }
import ./series_spec { has_date }

// A screen's stream carries on past a stray. A search for a clash couldn't be trusted, so it fails.
pub type Purpose = screen | clash

// A move from a date on which the series has no occurrence.
pub data StrayMove { series: Text, date: Date }

// A move that may be a stray. If it isn't, the call has to give `moved_in`.
pub data Suspect { series: Size, day: Day, moved_in: Occurrence }

// `walk` is looking for the first of `unchecked`.
pub type StrayChecks {
  pub readonly all_series: ProofOnly<List<Series>> = proof_only([]),
  pub readonly scope: ProofOnly<Scope>,
  pub readonly purpose: Purpose,
  pub readonly unchecked: Deque<Suspect> = Deque(),
  pub readonly walk: Walk? = none,
}
  claim every j in 0..@unchecked.size {
    every i in 0..j { is_before(@unchecked.items()[i], @unchecked.items()[j]) }
  }
  claim every suspect in @unchecked.items() { suspect.series < @all_series.size }

spec fn is_before(a: Suspect, b: Suspect) -> Bool { (a.series, a.day) < (b.series, b.day) }

pub spec fn StrayChecks.is_waiting(self, series: Int, day: Day) -> Bool {
  any suspect in @unchecked.items() { suspect.series == series and suspect.day == day }
}

pub spec fn StrayChecks.is_on_track(self, expansions: [Expansion]) -> Bool {
  walk = @walk else return true
  @unchecked.items().first() is some(suspect)
    and expansions.get(suspect.series) is some(expansion)
    and walk.is_looking_for(expansion.schedule_on(@scope.working_days, suspect.day), suspect.day)
}

pub fn StrayChecks.new(scope: ProofOnly<Scope>, purpose: Purpose) -> StrayChecks {
  StrayChecks { scope, purpose }
}

// Adds the call's next series.
pub fn StrayChecks.add(edit self, index: Size, series: Series, expansion: Expansion, scope: Scope) {
  for moved_in in take expansion.moved(index, scope, series.moves) {
    @unchecked.push_back(Suspect { series: index, day: moved_in.day, moved_in })
  }

  @all_series = proof_only(@all_series + [series])
}

pub fn StrayChecks.is_finished(self) -> Bool { @unchecked.is_empty() }

pub spec fn StrayChecks.work_left(self) -> Int {
  claim result >= 0

  @unchecked.size * (rule.step_limit + 2) + (@walk?.work_left() else rule.step_limit)
}

// Does a bounded amount of work. Returns a moved occurrence once it has turned out to be real.
pub fn StrayChecks.step(
  edit self,
  expansions: [Expansion],
  working_days: WorkingDays,
) -> Occurrence? {
  proved require @is_on_track(expansions)
  claim never panics
  claim @is_on_track(expansions)

  // A move only passes if its series has that date, and only fails if it doesn't.
  claim if succeeds and result is some(one) {
    @all_series.get(one.series) is some(series)
      and is_moved_in(series, @scope, one)
      and has_date(series, working_days, one.day)
  }

  Suspect { series, day, .. } = try @unchecked.first()
  var walk = @walk.take() else expansions[series].walk_to(working_days, day)
  is_real = walk.step(working_days) is not none
  if not is_real and not walk.is_finished() {
    @walk = walk
    return none
  }

  if not is_real and @purpose is :clash {
    fail StrayMove { series: expansions[series].name, date: days.date_of(day) }
  }

  checked = try @unchecked.pop_front()
  if @unchecked.first() is some(next)
      and next.series == series
      and not expansions[series].has_split_between(day, next.day) {
    @walk = walk.continued_to(working_days, next.day)
  }

  if is_real { checked.moved_in } else { none }
}
