// Finds the next or previous working day in a few steps, however many holidays are in the way.
import ./days { Day, WorkingDays }
import ./if_closed_spec { first_worked, is_closed, last_worked }

// A run of days, none of which is worked.
data Closure { first: Day, last: Day }

// Runs of closed days that a search can jump over, in date order. They only save time, so a call
// that shifts nothing can do without them.
pub type Closures { known: List<Closure> = [] }

pub spec fn Closures.are_right(self, working_days: WorkingDays) -> Bool {
  every run in @known { is_closed(working_days, run.first, run.last) }
}

pub fn Closures.unknown() -> Closures { Closures {} }

// Joins the holidays that have no working day between them.
pub fn Closures.new(working_days: WorkingDays) -> Closures {
  claim result.are_right(working_days)

  if working_days.weekdays.is_empty() {
    return Closures { known: [Closure { first: days.first_day, last: days.last_day }] }
  }

  var known = List<Closure>()
  for holiday in working_days.holidays.filter_map(date => Day.of(date.day_number())).sorted() {
    invariant every run in known { is_closed(working_days, run.first, run.last) }

    if edit known.last() is some(run) and has_none(working_days, run.last + 1, holiday) {
      run.last = holiday
    } else {
      known.push(Closure { first: holiday, last: holiday })
    }
  }

  Closures { known }
}

// Returns whether no day from `first` to `last` is worked.
fn has_none(working_days: WorkingDays, first: Int, last: Day) -> Bool {
  proved require first >= days.first_day
  claim result == is_closed(working_days, first, last)

  for day in first..last + 1 {
    if working_days.has(days.date_of(day)) { return false }
  }

  true
}

// Returns the known run that has a closed day, or else just that day.
fn Closures.around(self, day: Day) -> Closure {
  later = @known.partition_point(run => run.last < day)
  if @known.get(later) is some(run) and run.first <= day {
    run
  } else {
    Closure { first: day, last: day }
  }
}

// Returns the first working day of the `count` days after `day`.
pub fn Closures.next_working(self, working_days: WorkingDays, day: Day, count: Size) -> Day? {
  proved require @are_right(working_days)
  claim result == first_worked(working_days, day + 1, day + count)

  var later: Int = day + 1
  while later <= min(day + count, days.last_day) {
    invariant day < later and is_closed(working_days, day + 1, later - 1)
    decreases days.last_day - later

    if working_days.has(days.date_of(later)) { return later }
    later = @around(later).last + 1
  }

  none
}

// Returns the last working day of the `count` days before `day`.
pub fn Closures.previous_working(self, working_days: WorkingDays, day: Day, count: Size) -> Day? {
  proved require @are_right(working_days)
  claim result == last_worked(working_days, day - count, day - 1)

  var earlier: Int = day - 1
  while earlier >= max(day - count, days.first_day) {
    invariant earlier < day and is_closed(working_days, earlier + 1, day - 1)
    decreases earlier - days.first_day

    if working_days.has(days.date_of(earlier)) { return earlier }
    earlier = @around(earlier).first - 1
  }

  none
}
