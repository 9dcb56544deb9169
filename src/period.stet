// The stretches of time that a rule repeats in. Those of each kind are numbered consecutively.
import time { DayNumber }
import ./days { Day }

// Weeks begin on Monday.
pub type Period = day | week | month | year

const days_from_monday_to_day_0 = 3

// The number of the period that a day is in.
pub spec fn Period.containing(self, day: Int) -> Int {
  opaque

  claim result.abs() <= day.abs() + 120_000

  date = time.date_of_epoch_day(day)
  match self {
    :day => day
    :week => (day - time.weekday_of(date) + 4) / 7
    :month => 12 * date.year + date.month - 1
    :year => date.year
  }
}

// A period's first day, or a day past the calendar's end if it has none.
pub spec fn Period.beginning(self, number: Int) -> Int {
  opaque

  match self {
    :day => number
    :week => 7 * number - 3
    :month if 0 <= number < 120_000 =>
      time.epoch_day(time.Date { year: number / 12, month: number % 12 + 1, day: 1 })
    :year if 0 <= number < 10_000 => time.epoch_day(time.Date { year: number, month: 1, day: 1 })
    :month | :year => days.last_day + 1
  }
}

// The days from a period's beginning on are just those of that period and later ones.
pub proof fn beginning_divides_days(period: Period, number: Int, day: Day) {
  require number >= period.containing(days.first_day)
  claim period.beginning(number) >= days.first_day
  claim (day >= period.beginning(number)) == (period.containing(day) >= number)
}

pub proof fn periods_are_in_order(period: Period, earlier: Day, later: Day) {
  require earlier <= later
  claim period.containing(earlier) <= period.containing(later)
}

pub fn Period.number_of(self, day: Day) -> Int {
  claim result == @containing(day)

  match self {
    :day => day
    :week => (day + days_from_monday_to_day_0).floor_div(7)
    :month => {
      date = days.date_of(day)
      date.year * 12 + date.month - 1
    }
    :year => days.date_of(day).year
  }
}

// Returns none if that's after the year 9999.
pub fn Period.first_day(self, number: Int) -> DayNumber? {
  claim if result is some(day) { @containing(day) == number }
  claim if result is some(day) { day == @beginning(number) }
  claim if result is none {
    number < @containing(days.first_day) or number > @containing(days.last_day) + 1
  }

  match self {
    :day => DayNumber.of(number)
    :week => DayNumber.of(number * 7 - days_from_monday_to_day_0)
    :month => (try time.Date.of(number / 12, number % 12 + 1, 1)).day_number()
    :year => (try time.Date.of(number, 1, 1)).day_number()
  }
}

test "a day is inside its own period" (period: Period, day: Day) {
  number = period.number_of(day)
  expect period.first_day(number) is some(first) and first <= day
  expect period.first_day(number + 1) is some(next) and day < next <= day + 366
}
