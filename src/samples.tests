// Random calendars. Their dates are close together, so that rules and ranges meet.
import random { Rng }
import time { Date }
import ./days { Weekday, WorkingDays }
import ./model
import ./period { Period }
import ./rule { Rule }

// The dates cover a new year and a leap day.
pub fn date(edit rng: Rng, spread: Int) -> Date {
  model.plus(Date { year: 2027, month: 12, day: 20 }, rng.below(spread))
}

// Often returns none of them.
fn some_of<T: Key + Copy + Owned>(edit rng: Rng, choices: [T]) -> Set<T> {
  var chosen = Set<T>()
  if rng.below(3) > 0 { return chosen }
  for _ in 0..=rng.below(4) { chosen.add(choices[rng.below(choices.size)]) }
  chosen
}

pub fn repeat_rule(edit rng: Rng, spread: Int) -> Rule {
  Rule {
    period: Period.all[rng.below(4)],
    interval: [1, 1, 2, 3][rng.below(4)],
    months: some_of<time.Month>(edit rng, [1, 2, 3, 4, 12]),
    month_days: some_of<rule.MonthDay>(edit rng, [1, 2, 15, 29, 30, 31, -1, -2, -29, -31]),
    weekdays: some_of(edit rng, Weekday.all),
    working_days_only: rng.below(4) == 0,
    positions: some_of<rule.Position>(edit rng, [1, 2, 5, -1, -2, -5]),
    until: if rng.below(4) == 0 { date(edit rng, spread * 2) } else { none },
    count: if rng.below(4) == 0 { 1 + rng.below(20) } else { none },
  }
}

pub fn working_days(edit rng: Rng, spread: Int) -> WorkingDays {
  var chosen = WorkingDays {}
  if rng.below(4) == 0 { chosen.weekdays = some_of(edit rng, Weekday.all) }
  for _ in 0..spread / 8 { chosen.holidays.add(date(edit rng, spread)) }
  chosen
}
