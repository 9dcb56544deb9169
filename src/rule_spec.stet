// Says which dates a rule gives, in README.md's terms. Claims compare a walk with this.
import time { DayNumber }
import ./days { Date, Day, Weekday, WorkingDays }
import ./rule { Rule }

// All that decides a rule's dates.
pub spec data Schedule { rule: Rule, start: Date, working_days: WorkingDays }

pub spec fn Schedule.gives(self, day: Day) -> Bool {
  opaque

  @chooses(day)
    and not (@rule.until is some(until) and day > until.day_number())
    and not (@rule.count is some(count) and @chosen_before(day) >= count)
}

// Whether the rule would give this day if it had no `until` or `count`.
pub spec fn Schedule.chooses(self, day: Int) -> Bool {
  opaque

  @start.day_number() <= day <= days.last_day
    and @uses_period(@rule.period.containing(day))
    and @is_candidate(day)
    and @is_in_position(day)
}

pub spec fn Schedule.chosen_before(self, end: Int) -> Int {
  opaque

  range_list(@start.day_number(), end).count(day => @chooses(day))
}

pub spec fn Schedule.uses_period(self, number: Int) -> Bool {
  opaque

  since_start = number - @rule.period.containing(@start.day_number())
  since_start >= 0 and since_start % @rule.interval == 0
}

pub spec fn Schedule.is_candidate(self, day: Int) -> Bool {
  opaque

  date = time.date_of_epoch_day(day)
  weekday = Weekday.all[time.weekday_of(date) - 1]
  days_left = time.month_length(date.year, date.month) - date.day
  is_worked = @working_days.weekdays.has(weekday) and not @working_days.holidays.has(date)
  names_days = @rule.month_days.size + @rule.weekdays.size > 0 or @rule.working_days_only
  is_starts_day = date.day == @start.day or (days_left == 0 and date.day < @start.day)
  repeats_start = match @rule.period {
    :day => true
    :week => time.weekday_of(date) == time.weekday_of(@start)
    :year if @rule.months.is_empty() => date.month == @start.month and is_starts_day
    :month | :year => is_starts_day
  }

  (names_days or repeats_start)
    and (@rule.months.is_empty() or @rule.months.has(date.month))
    and (@rule.weekdays.is_empty() or @rule.weekdays.has(weekday))
    and (@rule.month_days.is_empty()
      or @rule.month_days.has(date.day)
      or @rule.month_days.has(-1 - days_left))
    and (is_worked or not @rule.working_days_only)
}

pub spec fn Schedule.is_in_position(self, day: Int) -> Bool {
  number = @rule.period.containing(day)
  earlier = @candidates(@rule.period.beginning(number), day)
  later = @candidates(day + 1, @rule.period.beginning(number + 1))
  @rule.positions.is_empty() or @rule.positions.has(1 + earlier) or @rule.positions.has(-1 - later)
}

pub spec fn Schedule.candidates(self, from: Int, end: Int) -> Int {
  opaque

  claim 0 <= result <= max(end - from, 0)

  range_list(from, end).count(day => @is_candidate(day))
}

// A rule that repeats its start's day of the month has a date in every month that it uses, however
// short, until its `until` or `count` stops it. `month` is any date in that month.
pub proof fn a_short_month_loses_nothing(schedule: Schedule, month: Date) {
  spec rule = schedule.rule

  require rule.period is :month | :year and not rule.working_days_only
  require rule.month_days.is_empty() and rule.weekdays.is_empty() and rule.positions.is_empty()
  require (month.year, month.month) >= (schedule.start.year, schedule.start.month)
  require schedule.uses_period(rule.period.containing(month.day_number()))
  require rule.months.has(month.month)
    or (rule.months.is_empty() and (rule.period is :month or month.month == schedule.start.month))

  claim any date: Date {
    (date.year, date.month) == (month.year, month.month) and schedule.chooses(date.day_number())
  }

  day = min(schedule.start.day, time.month_length(month.year, month.month))
  prove schedule.chooses(days.day_of(time.Date { ..month, day }))
}

// Without `positions` or `count`, adding `working_days_only` only ever takes dates away.
pub proof fn working_days_only_adds_nothing(schedule: Schedule, day: Day) {
  spec without = Schedule { ..schedule, rule: Rule { ..schedule.rule, working_days_only: false } }

  require schedule.rule.positions.is_empty() and schedule.rule.count is none

  claim if schedule.gives(day) { without.gives(day) }
}
