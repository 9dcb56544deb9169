// Repeat rules, and a walk through a rule's dates that does a little work at a time.
part proofs/rule

import json { Json }
import time { DayNumber }
import ./days { Date, Day, Weekday, WorkingDays }
import ./period { Period }
import ./rule_spec { Schedule }

pub type Interval = Int where 1 <= it <= 1_000_000
pub type Count = Int where it >= 1

// A negative one counts from the end, so -1 is the last.
pub type MonthDay = Int where -31 <= it <= 31 and it != 0, "must be 1 to 31, or -1 to -31"
pub type Position = Int where -366 <= it <= 366 and it != 0, "must be 1 to 366, or -1 to -366"

// A rule looks at every `interval`th period. The days there that pass all of its filters are the
// candidates, and `positions` chooses among those. An empty set doesn't filter.
pub data Rule {
  period: Period,
  interval: Interval = 1,
  months: Set<time.Month> = Set(),
  month_days: Set<MonthDay> = Set(),
  weekdays: Set<Weekday> = Set(),
  working_days_only: Bool = false,
  positions: Set<Position> = Set(),
  until: Date? = none,
  count: Count? = none,
}
  // Otherwise it could mean every working day of the period, or just the start's day if it's one.
  where not working_days_only
      or period is :day
      or not (weekdays.is_empty() and month_days.is_empty() and positions.is_empty()),
    "must add `weekdays`, `month_days` or `positions` to `working_days_only`, to say which days"

pub Rule is Json { period as "every" }

// The rule of a series that doesn't repeat.
pub fn once() -> Rule { Rule { period: :day, count: 1 } }

fn Rule.last_day(self) -> Day { @until.map(date => days.day_of(date)) else days.last_day }

fn Rule.is_candidate(self, start: Date, working_days: WorkingDays, day: DayNumber) -> Bool {
  spec schedule = Schedule { rule: self, start, working_days }
  claim result == schedule.is_candidate(day)

  date = time.Date.from_day_number(day)
  if not (@months.is_empty() or @months.has(date.month)) { return false }
  if @month_days.is_empty() and @weekdays.is_empty() and not @working_days_only {
    return @is_like_start(start, date)
  }

  (@weekdays.is_empty() or @weekdays.has(days.weekday_of(date)))
    and (not @working_days_only or working_days.has(date))
    and (@month_days.is_empty() or @has_month_day(date))
}

// A rule that names no days repeats the day that it starts on.
fn Rule.is_like_start(self, start: Date, date: time.Date) -> Bool {
  match @period {
    :day => true
    :week => date.weekday() == start.weekday()
    :month => is_on_day(date, start.day)
    :year => (date.month == start.month or not @months.is_empty()) and is_on_day(date, start.day)
  }
}

// In a month that's too short to have `day`, the last day stands in for it.
fn is_on_day(date: time.Date, day: Int) -> Bool {
  date.day == min(day, time.days_in_month(date.year, date.month))
}

fn Rule.has_month_day(self, date: time.Date) -> Bool {
  from_end = date.day - time.days_in_month(date.year, date.month) - 1
  @month_days.has(date.day) or @month_days.has(from_end)
}

// Returns whether the rule chooses the `nth` of a period's `total` candidates.
fn Rule.has_position(self, nth: Size, total: Size) -> Bool {
  @positions.is_empty() or @positions.has(nth) or @positions.has(nth - total - 1)
}

// A step gives up after this many days, so that a rule with no dates can't keep the core.
const days_per_step = 32

// The end of a range, which for an empty range may be before the calendar begins.
pub type LastDay = Int where it <= days.last_day

// Finds the dates that a rule gives from `first` to `last`, in order.
pub type Walk {
  rule: Frozen<Rule>,
  start: Date,
  pub readonly first: Day,
  pub readonly last: LastDay,
  pub readonly next: Int = 0,  // the day to look at next
  dates_counted: Size = 0,     // toward the rule's `count`
  period_number: Int = 0,
  period_end: DayNumber = 0,    // the first day after this period
  candidates_passed: Size = 0,  // in this period
  candidate_count: Size = 0,    // how many it has, once one is passed, if the rule has `positions`
}
  claim @next >= days.first_day
  claim not (@rule.until is some(until) and @last > until.day_number())

pub spec fn Walk.schedule(self, working_days: WorkingDays) -> Schedule {
  Schedule { rule: @rule, start: @start, working_days }
}

// Whether the walk's place and counts are right for the day that it has reached.
pub spec fn Walk.is_on_track(self, working_days: WorkingDays) -> Bool {
  @next > days.last_day
    or (@knows_its_period(@schedule(working_days)) and @has_counted(@schedule(working_days)))
}

spec fn Walk.knows_its_period(self, schedule: Schedule) -> Bool {
  period_start = @rule.period.beginning(@period_number)
  @next >= days.first_day
    and @period_number == @rule.period.containing(@next)
    and schedule.uses_period(@period_number)
    and @period_end == @rule.period.beginning(@period_number + 1)
    and period_start <= @next < @period_end
    and @candidates_passed == schedule.candidates(period_start, @next)
    and (@candidates_passed == 0
      or @rule.positions.is_empty()
      or @candidate_count == @candidates_passed + schedule.candidates(@next, @period_end))
}

spec fn Walk.has_counted(self, schedule: Schedule) -> Bool {
  if @dates_counted > @next - days.first_day { return false }
  count = @rule.count else return true
  @dates_counted == schedule.chosen_before(@next) and @dates_counted < count
}

// Whether `day` is one of the dates that the walk has yet to give.
pub spec fn Walk.owes(self, working_days: WorkingDays, day: Day) -> Bool {
  max(@first, @next) <= day <= @last and @schedule(working_days).gives(day)
}

pub spec fn Walk.has_passed_nothing_from(self, schedule: Schedule, from: Int) -> Bool {
  every day: Day {
    if from <= day < @next { not schedule.gives(day) }
  }
}

// Its steps have to be given the same working days.
pub fn Walk.new(
  take rule: Frozen<Rule>,
  start: Date,
  working_days: WorkingDays,
  first: Day,
  last: LastDay,
) -> Walk {
  spec schedule = Schedule { rule: old rule, start, working_days }

  claim never panics
  claim result.first == first and result.last <= last
  claim identical(result.schedule(working_days), schedule) and result.is_on_track(working_days)

  // It owes all of the rule's dates in the range.
  claim every day: Day {
    result.owes(working_days, day) == (first <= day <= last and schedule.gives(day))
  }

  claim result.has_passed_nothing_from(schedule, first)

  var number = rule.period.number_of(days.day_of(start))

  // A rule with a count has to be followed from its start. Any other can jump to the range.
  if rule.count is none and first > days.day_of(start) {
    number += (rule.period.number_of(first) - number).round_up(rule.interval)
    proof nothing_is_chosen_until(schedule, first, number)
  } else {
    proof nothing_is_counted_by_the_start(schedule, rule.period.beginning(number))
  }

  proof period.beginning_divides_days(rule.period, number, first)
  last_allowed = min(last, rule.last_day())
  var walk = Walk { rule, start, first, last: last_allowed, next: days.first_day }
  walk.enter_period(number)
  walk
}

// Whether the walk will give `day` if the schedule does, and no other date.
pub spec fn Walk.is_looking_for(self, schedule: Schedule, day: Day) -> Bool {
  identical(@schedule(schedule.working_days), schedule)
    and @is_on_track(schedule.working_days)
    and @last <= day
    and @first == day
    and (not schedule.gives(day) or @owes(schedule.working_days, day))
    and @has_passed_nothing_from(schedule, day)
}

// Returns a walk whose range is just `day`, which is after this one's. It keeps what this one has
// counted, so that it needn't go back to the start of the rule or of the period.
pub fn Walk.continued_to(take self, working_days: WorkingDays, day: Day) -> Walk {
  spec schedule = (old self).schedule(working_days)

  require day > @last
  claim if @is_on_track(working_days) and @has_passed_nothing_from(schedule, day) {
    result.is_looking_for(schedule, day)
  }

  if @rule.count is none and day >= @period_end {
    return Walk(take @rule, @start, working_days, day, day)
  }

  last = min(day, @rule.last_day())
  Walk { ..self, first: day, last }
}

// More steps than any walk takes.
pub const step_limit = days.last_day - days.first_day + 2

pub spec fn Walk.work_left(self) -> Int {
  claim 0 <= result < step_limit

  max(days.last_day + 1 - @next, 0)
}

pub fn Walk.is_finished(self) -> Bool { @next > @last }

// Returns the next date, or none if it's too far off for one step or there are no more.
pub fn Walk.step(edit self, working_days: WorkingDays) -> Day? {
  spec schedule = (old self).schedule(working_days)

  proved require @is_on_track(working_days)

  // Every step gets nearer to the end, whatever the rule is.
  claim terminates
  claim never panics
  claim @first == old @first and @last == old @last and @next >= old @next
  claim (old self).is_finished() or @next > old @next

  // No date is given twice, or outside the range, or before the rule starts.
  claim if result is some(day) { old @next <= day < @next }
  claim if result is some(day) { @first <= day <= @last and day >= days.day_of(@start) }

  // The result is one of the rule's dates, and no other is passed over.
  claim every day: Day {
    if max(@first, old @next) <= day < @next { schedule.gives(day) == (result == day) }
  }

  claim @is_on_track(working_days)
  claim identical(@rule, old @rule) and @start == old @start

  for _ in 0..days_per_step {
    // It returns at the first date in the range, so none of the days behind it was one.
    invariant every passed: Day {
      if max(@first, old @next) <= passed < @next { not schedule.gives(passed) }
    }

    if @is_finished() { break }
    day: Day = @next
    if @pass(working_days, day) and day >= @first { return day }
  }

  none
}

// Moves on from `day`, and returns whether the rule gives it.
fn Walk.pass(edit self, working_days: WorkingDays, day: Day) -> Bool {
  spec schedule = (old self).schedule(working_days)

  proved require @is_on_track(working_days) and day == @next and day <= @last
  claim never panics
  claim @next > day and (not result or day >= days.day_of(@start))
  claim result == schedule.gives(day) by { unfold schedule.gives(day) }
  claim @is_on_track(working_days)
  claim every passed: Day {
    if day < passed < @next { not schedule.gives(passed) }
  }

  proof candidates_around(schedule, @rule.period.beginning(@period_number), day, @period_end)
  proof one_more_day_is_counted(schedule, day)
  is_given = @is_chosen(working_days, day) and day >= days.day_of(@start)
  prove is_given == schedule.chooses(day) by { unfold schedule.chooses(day) }
  if is_given { @dates_counted += 1 }

  proof if day + 1 == @period_end { unused_periods_give_nothing(schedule, day) }
  proof if @rule.count == @dates_counted { count_ends_the_rule(schedule, day + 1) }
  proof if day + 1 < @period_end and day < days.last_day {
    period.periods_are_in_order(@rule.period, days.first_day, day)
    period.periods_are_in_order(@rule.period, day, day + 1)
    period.beginning_divides_days(@rule.period, @period_number + 1, day + 1)
  }

  @move_on()
  proof no_candidates_in_no_days(schedule, @next)
  prove if @next <= days.last_day { @has_counted(schedule) }
  prove if @next <= days.last_day { @knows_its_period(schedule) }
  is_given
}

// This has to see each day of a period once, in order, since it counts the candidates.
fn Walk.is_chosen(edit self, working_days: WorkingDays, day: Day) -> Bool {
  spec schedule = (old self).schedule(working_days)
  spec is_first = schedule.is_candidate(day)
    and old @candidates_passed == 0
    and not (old @rule).positions.is_empty()

  proved require @candidates_passed < step_limit
  claim never panics
  claim @candidates_passed == old @candidates_passed + Int(schedule.is_candidate(day))
  claim @candidate_count
    == if is_first { schedule.candidates(day, @period_end) } else { old @candidate_count }

  claim result
    == (schedule.is_candidate(day) and @rule.has_position(@candidates_passed, @candidate_count))

  if not @rule.is_candidate(@start, working_days, day) { return false }
  if @candidates_passed == 0 and not @rule.positions.is_empty() {
    @candidate_count = 0
    for later in day..@period_end {
      invariant @candidate_count
        == range_list(day, later).count(each => schedule.is_candidate(each))

      if @rule.is_candidate(@start, working_days, later) { @candidate_count += 1 }
    }
  }

  @candidates_passed += 1
  @rule.has_position(@candidates_passed, @candidate_count)
}

fn Walk.move_on(edit self) {
  proved require @next <= days.last_day and @period_number.abs() < 1 << 31
  proved require @next + 1 != @period_end
    or @rule.period.beginning(@period_number + @rule.interval) > @next

  if @rule.count is some(count) and @dates_counted == count { return @finish() }
  @next += 1
  if @next == @period_end { @enter_period(@period_number + @rule.interval) }
}

fn Walk.enter_period(edit self, number: Int) {
  spec kind = (old @rule).period

  proved require number.abs() < 1 << 32 and kind.beginning(number) >= @next
  claim never panics
  claim if number >= kind.containing(days.first_day) {
    if @next > days.last_day {
      kind.beginning(number) > days.last_day
    } else {
      @next == kind.beginning(number)
        and @period_end == kind.beginning(number + 1)
        and @period_number == number
        and kind.containing(@next) == number
        and @candidates_passed == 0
        and old @next <= @next
        and (@next < days.first_day or @next < @period_end)
    }
  }

  proof if number >= kind.containing(days.first_day) {
    period.beginning_divides_days(kind, number, days.last_day)
  }

  first_day = @rule.period.first_day(number) else return @finish()
  @period_end = @rule.period.first_day(number + 1) else return @finish()
  if first_day < @next { panic("a later period begins on an earlier day") }

  @period_number = number
  @next = first_day
  @candidates_passed = 0
}

pub fn Walk.finish(edit self) { @next = days.last_day + 1 }
