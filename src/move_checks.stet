// Checks that each move is of an occurrence that its series really has. A rule with a count has to
// be followed from its start to tell, so this is done in steps too.
import ./days { Date, Day, WorkingDays }
import ./expansion { Expansion }
import ./rule { Walk }

// A move from a date on which the series has no occurrence.
pub data StrayMove { series: Text, date: Date }

data Origin { series: Size, day: Day }

// `walk` is looking for the first of `unchecked`.
pub type MoveChecks { unchecked: Deque<Origin> = Deque(), walk: Walk? = none }

pub fn MoveChecks.new() -> MoveChecks { MoveChecks {} }

// A series' moves have to be added in order of date.
pub fn MoveChecks.add(edit self, series: Size, day: Day) {
  @unchecked.push_back(Origin { series, day })
}

pub fn MoveChecks.is_finished(self) -> Bool { @unchecked.is_empty() }

pub fn MoveChecks.step(edit self, expansions: [Expansion], working_days: WorkingDays) {
  Origin { series, day } = @unchecked.first() else return
  var walk = @walk.take() else expansions[series].walk_to(working_days, day)
  if walk.step(working_days) is not none {
    @unchecked.pop_front()
    next = @unchecked.first() else return
    if next.series == series and not expansions[series].has_split_between(day, next.day) {
      @walk = walk.continued_to(working_days, next.day)
    }
  } else if walk.is_finished() {
    fail StrayMove { series: expansions[series].name, date: days.date_of(day) }
  } else {
    @walk = walk
  }
}
