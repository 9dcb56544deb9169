// Says where an occurrence on a closed day lands, in README.md's terms. Claims compare the code
// with this.
import time
import ./days { Day, Weekday, WorkingDays }
import ./if_closed { IfClosed, Landing }

// Nothing is shifted outside the calendar, so no day out there counts.
pub spec fn is_worked(working_days: WorkingDays, day: Int) -> Bool {
  opaque

  claim if result { days.first_day <= day <= days.last_day }

  date = time.date_of_epoch_day(day)
  days.first_day <= day <= days.last_day
    and working_days.weekdays.has(Weekday.all[time.weekday_of(date) - 1])
    and not working_days.holidays.has(date)
}

// Whether no day from `first` to `last` is worked.
pub spec fn is_closed(working_days: WorkingDays, first: Int, last: Int) -> Bool {
  every day: Day {
    if first <= day <= last { not is_worked(working_days, day) }
  }
}

pub spec fn first_worked(working_days: WorkingDays, first: Int, last: Int) -> Day? {
  opaque

  decreases last - first + 1
  claim if result is some(day) { first <= day <= last and is_worked(working_days, day) }
  claim is_closed(working_days, first, (result else last + 1) - 1)

  if first > last { return none }
  if is_worked(working_days, first) { first } else { first_worked(working_days, first + 1, last) }
}

pub spec fn last_worked(working_days: WorkingDays, first: Int, last: Int) -> Day? {
  opaque

  decreases last - first + 1
  claim if result is some(day) { first <= day <= last and is_worked(working_days, day) }
  claim is_closed(working_days, (result else first - 1) + 1, last)

  if first > last { return none }
  if is_worked(working_days, last) { last } else { last_worked(working_days, first, last - 1) }
}

// Where the occurrence for `day` takes place, or none if it doesn't.
pub spec fn landing(choice: IfClosed, working_days: WorkingDays, day: Day) -> Landing? {
  opaque

  if is_worked(working_days, day) { return Landing { day } }
  reach = choice.within else 7
  next = first_worked(working_days, day + 1, day + reach)
  previous = last_worked(working_days, day - reach, day - 1)
  match choice.then {
    :keep => Landing { day }
    :skip => none
    :next => shifted(day, next)
    :previous => shifted(day, previous)
    :nearest if next is some(later) and previous is some(earlier) =>
      shifted(day, if later - day <= day - earlier { later } else { earlier })
    :nearest => shifted(day, next else previous)
  }
}

spec fn shifted(day: Day, to: Day?) -> Landing {
  working_day = to else return Landing { day, closed_day: :stranded }
  Landing { day: working_day, closed_day: :shifted }
}

// Whether someone who made this choice would accept `other` in place of `day`.
spec fn will_do(choice: IfClosed, working_days: WorkingDays, day: Day, other: Day) -> Bool {
  is_worked(working_days, other)
    and (other - day).abs() <= (choice.within else 7)
    and not (choice.then is :next and other < day)
    and not (choice.then is :previous and other > day)
}

// An appointment that may be shifted is never lost. It's on the closest day that will do, or it's
// said to be stranded and no day would.
pub proof fn a_shift_loses_nothing(choice: IfClosed, working_days: WorkingDays, day: Day) {
  require choice.then is :next | :previous | :nearest
  claim landing(choice, working_days, day) is not none
  claim if landing(choice, working_days, day) is some(landed) {
    if landed.closed_day == :stranded {
      landed.day == day and every other: Day { not will_do(choice, working_days, day, other) }
    } else {
      will_do(choice, working_days, day, landed.day)
        and (landed.closed_day == :shifted) == (landed.day != day)
        and every other: Day {
          if will_do(choice, working_days, day, other) {
            (landed.day - day).abs() <= (other - day).abs()
          }
        }
    }
  }
}

// One date never overtakes another that has the same choice.
pub proof fn landings_are_in_order(
  choice: IfClosed,
  working_days: WorkingDays,
  earlier: Day,
  later: Day,
) {
  require earlier <= later
  claim if landing(choice, working_days, later) is some(second) {
    (landing(choice, working_days, earlier)?.day else earlier) <= second.day
  }
}
