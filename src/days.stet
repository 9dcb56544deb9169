// Dates, and which of them are working days.
import json { Json }
import time
import zone

// The calendar stops short of the years 0 and 9999, where the libraries' dates do, so that an
// occurrence's length and the clocks' offset can never take it out of their range.
pub const first_day = -719_162  // 0001-01-01
pub const last_day = 2_929_609  // 9990-12-31

pub type Date = time.Date where 1 <= it.year <= 9990, "must be in the years 1 to 9990"

// A date as a count of days from 1970-01-01.
pub type Day = Int where first_day <= it <= last_day

// This is read as a zone.LocalTime is, except that a date alone isn't taken to mean midnight.
pub data DateAndTime { date: time.Date, time: time.TimeOfDay }

pub DateAndTime is Shown {
  fn text(self) -> Text { "{zone.LocalTime { date: @date, time: @time }}" }
}

// ISO 8601 also has 20270311, 2027-070 and 2027-W10-4.
const date_characters = ascii_set("0123456789-W")

pub DateAndTime is FromText {
  misfit = "must be a date and time with no zone, such as 2026-01-02T03:04"

  fn read(text: Str) -> DateAndTime? {
    if text.get(text.skip(0, date_characters)) is not some('T' | 't' | ' ') { return none }
    local = try zone.LocalTime.read(text)
    DateAndTime { date: local.date, time: local.time }
  }
}

// What a calendar and a clock on the wall show.
pub type WallTime = DateAndTime
  where 1 <= it.date.year <= 9990, "must be in the years 1 to 9990",
    it.time.second == 0 and it.time.ms == 0, "must be a whole minute"

// An instant at a whole minute. It's written as a WallTime is, and then has an offset or Z.
pub data Instant { moment: Moment }

pub Instant is Shown {
  fn text(self) -> Text { "{@moment}" }
}

pub Instant is FromText {
  misfit = "must be a whole minute with an offset or Z, such as 2026-01-02T03:04:00Z"

  fn read(text: Str) -> Instant? {
    parsed = try zone.parse_iso8601(text)
    moment = try parsed.moment()
    if parsed.extra_nanos != 0 or moment != moment.round_down(1m) { return none }
    Instant { moment }
  }
}

pub fn day_of(date: Date) -> Day {
  claim never panics
  claim result == time.epoch_day(date) and time.date_of_epoch_day(result) == date

  date.day_number()
}

pub fn date_of(day: Day) -> Date { time.Date.from_day_number(day) }

pub type Weekday = mon | tue | wed | thu | fri | sat | sun

pub fn weekday_of(date: time.Date) -> Weekday { Weekday.all[date.weekday() - 1] }

pub data WorkingDays is Json {
  weekdays: Set<Weekday> = Set.of([Weekday.mon, :tue, :wed, :thu, :fri]),
  holidays: Set<time.Date> = Set(),
}

pub fn WorkingDays.has(self, date: time.Date) -> Bool {
  @weekdays.has(weekday_of(date)) and not @holidays.has(date)
}

expect "{date_of(first_day)} {date_of(last_day)}" == "0001-01-01 9990-12-31"
expect weekday_of(date_of(0)) == :thu
