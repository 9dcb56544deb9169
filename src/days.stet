// Dates, and which of them are working days.
import json { Json }
import time

// The calendar stops short of the years 0 and 9999, where the libraries' dates do, so that an
// occurrence's length and the clocks' offset can never take it out of their range.
pub const first_day = -719_162  // 0001-01-01
pub const last_day = 2_929_609  // 9990-12-31

pub type Date = time.Date where 1 <= it.year <= 9990, "must be in the years 1 to 9990"

// A date as a count of days from 1970-01-01.
pub type Day = Int where first_day <= it <= last_day

pub fn day_of(date: Date) -> Day {
  claim never panics
  claim result == time.epoch_day(date) and time.date_of_epoch_day(result) == date

  date.day_number()
}

pub fn date_of(day: Day) -> Date { time.Date.from_day_number(day) }

pub type Weekday = mon | tue | wed | thu | fri | sat | sun

pub fn weekday_of(date: time.Date) -> Weekday { Weekday.all[date.weekday() - 1] }

pub data WorkingDays is Json {
  weekdays: Set<Weekday> = Set.of([Weekday.mon, :tue, :wed, :thu, :fri]),
  holidays: Set<time.Date> = Set(),
}

pub fn WorkingDays.has(self, date: time.Date) -> Bool {
  @weekdays.has(weekday_of(date)) and not @holidays.has(date)
}

expect "{date_of(first_day)} {date_of(last_day)}" == "0001-01-01 9990-12-31"
expect weekday_of(date_of(0)) == :thu
