// Repeat rules, and a walk through a rule's dates that does a little work at a time.
import json { Json }
import time { DayNumber }
import ./days { Date, Day, Weekday, WorkingDays }
import ./period { Period }

pub type Interval = Int where 1 <= it <= 1_000_000
pub type Count = Int where it >= 1

// A negative one counts from the end, so -1 is the last.
pub type MonthDay = Int where -31 <= it <= 31 and it != 0, "must be 1 to 31, or -1 to -31"
pub type Position = Int where -366 <= it <= 366 and it != 0, "must be 1 to 366, or -1 to -366"

// A rule looks at every `interval`th period. The days there that pass all of its filters are the
// candidates, and `positions` chooses among those. An empty set doesn't filter.
pub data Rule {
  period: Period,
  interval: Interval = 1,
  months: Set<time.Month> = Set(),
  month_days: Set<MonthDay> = Set(),
  weekdays: Set<Weekday> = Set(),
  working_days_only: Bool = false,
  positions: Set<Position> = Set(),
  until: Date? = none,
  count: Count? = none,
}

pub Rule is Json { period as "every" }

fn Rule.last_day(self) -> Day { @until.map(date => days.day_of(date)) else days.last_day }

fn Rule.is_candidate(self, start: Date, working_days: WorkingDays, day: DayNumber) -> Bool {
  date = time.Date.from_day_number(day)
  if not (@months.is_empty() or @months.has(date.month)) { return false }
  if @month_days.is_empty() and @weekdays.is_empty() and not @working_days_only {
    return @is_like_start(start, date)
  }

  (@weekdays.is_empty() or @weekdays.has(days.weekday_of(date)))
    and (not @working_days_only or working_days.has(date))
    and (@month_days.is_empty() or @has_month_day(date))
}

// A rule that names no days repeats the day that it starts on.
fn Rule.is_like_start(self, start: Date, date: time.Date) -> Bool {
  match @period {
    :day => true
    :week => date.weekday() == start.weekday()
    :month => date.day == start.day
    :year => date.day == start.day and (date.month == start.month or not @months.is_empty())
  }
}

fn Rule.has_month_day(self, date: time.Date) -> Bool {
  from_end = date.day - time.days_in_month(date.year, date.month) - 1
  @month_days.has(date.day) or @month_days.has(from_end)
}

// Returns whether the rule chooses the `rank`th of a period's `total` candidates.
fn Rule.has_position(self, rank: Int, total: Int) -> Bool {
  @positions.is_empty() or @positions.has(rank) or @positions.has(rank - total - 1)
}

// A step gives up after this many days, so that a rule with no dates can't keep the core.
const days_per_step = 32

// The end of a range, which for an empty range may be before the calendar begins.
pub type LastDay = Int where it <= days.last_day

// Finds the dates that a rule gives from `first` to `last`, in order.
pub type Walk {
  rule: Frozen<Rule>,
  start: Date,
  pub readonly first: Day,
  pub readonly last: LastDay,
  pub readonly next: Int = 0,  // the day to look at next
  dates_counted: Size = 0,     // toward the rule's `count`
  period_number: Int = 0,
  period_end: Int = 0,  // the first day after this period
  rank: Size = 0,       // how many of this period's candidates have been passed
  total: Size = 0,      // how many it has, once one is passed, if the rule has `positions`
}

pub fn Walk.new(take rule: Frozen<Rule>, start: Date, first: Day, last: LastDay) -> Walk {
  claim result.first == first and result.last <= last

  var number = rule.period.number_of(days.day_of(start))

  // A rule with a count has to be followed from its start. Any other can jump to the range.
  if rule.count is none and first > days.day_of(start) {
    number += (rule.period.number_of(first) - number).round_up(rule.interval)
  }

  last_allowed = min(last, rule.last_day())
  var walk = Walk { rule, start, first, last: last_allowed, next: days.first_day }
  walk.enter_period(number)
  walk
}

// Returns a walk whose range is just `day`, which is after this one's. It keeps what this one has
// counted, so that it needn't go back to the start.
pub fn Walk.continued_to(take self, day: Day) -> Walk {
  require day > @last

  if @rule.count is none { return Walk(take @rule, @start, day, day) }
  last = min(day, @rule.last_day())
  Walk { ..self, first: day, last }
}

pub fn Walk.is_finished(self) -> Bool { @next > @last }

// Returns the next date, or none if it's too far off for one step or there are no more.
pub fn Walk.step(edit self, working_days: WorkingDays) -> Day? {
  // Every step gets nearer to the end, whatever the rule is.
  claim terminates
  claim @first == old @first and @last == old @last and @next >= old @next
  claim (old self).is_finished() or @next > old @next

  // No date is given twice, or outside the range, or before the rule starts.
  claim if result is some(day) { old @next <= day < @next }
  claim if result is some(day) { @first <= day <= @last and day >= days.day_of(@start) }

  for _ in 0..days_per_step {
    if @is_finished() { break }
    day: Day = @next
    is_given = @is_chosen(working_days, day) and day >= days.day_of(@start)
    if is_given { @dates_counted += 1 }
    @move_on()
    if is_given and day >= @first { return day }
  }

  none
}

// This has to see each day of a period once, in order, since it counts the candidates.
fn Walk.is_chosen(edit self, working_days: WorkingDays, day: Day) -> Bool {
  if not @rule.is_candidate(@start, working_days, day) { return false }
  if @rank == 0 and not @rule.positions.is_empty() {
    @total = 0
    for later in day..@period_end {
      if @rule.is_candidate(@start, working_days, later) { @total += 1 }
    }
  }

  @rank += 1
  @rule.has_position(@rank, @total)
}

fn Walk.move_on(edit self) {
  if @rule.count is some(count) and @dates_counted == count { return @finish() }
  @next += 1
  if @next == @period_end { @enter_period(@period_number + @rule.interval) }
}

fn Walk.enter_period(edit self, number: Int) {
  first_day = @rule.period.first_day(number) else return @finish()
  @period_end = @rule.period.first_day(number + 1) else return @finish()
  if first_day < @next { panic("a later period begins on an earlier day") }
  @period_number = number
  @next = first_day
  @rank = 0
}

pub fn Walk.finish(edit self) { @next = days.last_day + 1 }
