// The stretches of time that a rule repeats in. Those of each kind are numbered consecutively.
import time { DayNumber }
import ./days { Day }

// Weeks begin on Monday.
pub type Period = day | week | month | year

const days_from_monday_to_day_0 = 3

pub fn Period.number_of(self, day: Day) -> Int {
  match self {
    :day => day
    :week => (day + days_from_monday_to_day_0).floor_div(7)
    :month => {
      date = days.date_of(day)
      date.year * 12 + date.month - 1
    }
    :year => days.date_of(day).year
  }
}

// Returns none if that's after the year 9999.
pub fn Period.first_day(self, number: Int) -> DayNumber? {
  match self {
    :day => DayNumber.of(number)
    :week => DayNumber.of(number * 7 - days_from_monday_to_day_0)
    :month => (try time.Date.of(number / 12, number % 12 + 1, 1)).day_number()
    :year => (try time.Date.of(number, 1, 1)).day_number()
  }
}

test "a day is inside its own period" (period: Period, day: Day) {
  number = period.number_of(day)
  expect period.first_day(number) is some(first) and first <= day
  expect period.first_day(number + 1) is some(next) and day < next <= day + 366
}
