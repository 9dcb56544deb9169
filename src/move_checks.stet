// Checks that each move is of an occurrence that its series really has. A rule with a count has to
// be followed from its start to tell, so this is done in steps too.
import ./days { Date, Day, WorkingDays }
import ./expansion { Expansion }
import ./rule { Walk }
import ./series_spec { has_date }

// A move from a date on which the series has no occurrence.
pub data StrayMove { series: Text, date: Date }

pub data Origin { series: Size, day: Day }

// `walk` is looking for the first of `unchecked`.
pub type MoveChecks {
  pub readonly unchecked: Deque<Origin> = Deque(),
  pub readonly walk: Walk? = none,
}
  claim every i in 1..@unchecked.size {
    may_follow(@unchecked.items()[i - 1], @unchecked.items()[i])
  }

// A series' moves are checked in order of date.
spec fn may_follow(earlier: Origin, later: Origin) -> Bool {
  earlier.series != later.series or earlier.day < later.day
}

pub spec fn MoveChecks.is_on_track(
  self,
  expansions: [Expansion],
  working_days: WorkingDays,
) -> Bool {
  walk = @walk else return true
  @unchecked.items().first() is some(origin)
    and expansions.get(origin.series) is some(expansion)
    and walk.is_looking_for(expansion.schedule_on(working_days, origin.day), origin.day)
}

pub spec fn Origin.is_real(self, expansions: [Expansion], working_days: WorkingDays) -> Bool {
  expansions.get(@series) is some(expansion) and has_date(expansion.series, working_days, @day)
}

pub fn MoveChecks.new() -> MoveChecks { MoveChecks {} }

pub fn MoveChecks.add(edit self, series: Size, day: Day) {
  proved require if @unchecked.items().last() is some(last) {
    may_follow(last, Origin { series, day })
  }

  claim @unchecked.items() == old @unchecked.items() + [Origin { series, day }]

  @unchecked.push_back(Origin { series, day })
}

pub fn MoveChecks.is_finished(self) -> Bool { @unchecked.is_empty() }

pub spec fn MoveChecks.work_left(self) -> Int {
  claim result >= 0

  @unchecked.size * (rule.step_limit + 1) + (@walk?.work_left() else rule.step_limit)
}

pub fn MoveChecks.step(edit self, expansions: [Expansion], working_days: WorkingDays) {
  spec waiting = (old @unchecked).items()

  proved require @is_on_track(expansions, working_days)
  proved require every origin in @unchecked.items() { origin.series < expansions.size }
  claim never panics
  claim @is_on_track(expansions, working_days)
  claim if succeeds and not waiting.is_empty() { @work_left() < (old self).work_left() }

  // A move only passes if its series has that date, and only fails if it doesn't.
  claim @unchecked.items() == waiting
    or (waiting.first() is some(passed)
      and passed.is_real(expansions, working_days)
      and @unchecked.items() == waiting[1..])
  claim if fails stray {
    waiting.first() is some(origin)
      and not origin.is_real(expansions, working_days)
      and expansions.get(origin.series)?.name == stray.series
      and stray.date == days.date_of(origin.day)
  }

  Origin { series, day } = @unchecked.first() else return
  var walk = @walk.take() else expansions[series].walk_to(working_days, day)
  if walk.step(working_days) is not none {
    @unchecked.pop_front()
    next = @unchecked.first() else return
    if next.series == series and not expansions[series].has_split_between(day, next.day) {
      @walk = walk.continued_to(working_days, next.day)
    }
  } else if walk.is_finished() {
    fail StrayMove { series: expansions[series].name, date: days.date_of(day) }
  } else {
    @walk = walk
  }
}
