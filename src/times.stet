// Reads the two kinds of time in a request, which are a local `start` and an instant.
import time
import zone
import ./days { Date }

// What a calendar and a clock on the wall show.
pub data WallTime { date: Date, time: time.TimeOfDay } where time.second == 0 and time.ms == 0

// A reader has just one message for all the text that it can't read. So a start is first read as it
// was written, and is then checked, which gives each kind of mistake a message of its own.
pub WallTime is StandIn {
  As = CheckedTime

  fn stand_in(self) -> CheckedTime { WrittenTime { date: @date, time: @time, has_seconds: false } }

  fn from_stand_in(take checked: CheckedTime) -> WallTime? {
    WallTime { date: checked.date, time: checked.time }
  }
}

type CheckedTime = WrittenTime
  where 1 <= it.date.year <= 9990, "must be in the years 1 to 9990",
    not it.has_seconds, "must be a whole minute"

// This is read as a zone.LocalTime is, except that a date alone isn't taken to mean midnight.
data WrittenTime { date: time.Date, time: time.TimeOfDay, has_seconds: Bool }

pub WrittenTime is Shown {
  fn text(self) -> Text { "{zone.LocalTime { date: @date, time: @time }}" }
}

// ISO 8601 also has 20270311, 2027-070 and 2027-W10-4.
const date_characters = ascii_set("0123456789-W")

pub WrittenTime is FromText {
  misfit = "must be a date and time with no zone, such as 2026-01-02T03:04"

  fn read(text: Str) -> WrittenTime? {
    if text.get(text.skip(0, date_characters)) is not some('T' | 't' | ' ') { return none }
    local = try zone.LocalTime.read(text)
    WrittenTime { date: local.date, time: local.time, has_seconds: has_seconds(text) }
  }
}

// An instant at a whole minute. It's written with an offset or Z, in the years 0 to 9999, though
// the offset may take it outside them.
pub data Instant { moment: Moment } where moment.micros() % 60_000_000 == 0

pub Instant is Shown {
  fn text(self) -> Text { "{@moment}" }
}

pub Instant is FromText {
  misfit = "must be a whole minute with an offset or Z, such as 2026-01-02T03:04:00Z"

  fn read(text: Str) -> Instant? {
    if has_seconds(text) { return none }
    Instant { moment: try (read_iso8601(text) else read_rfc3339(text)) }
  }
}

// `parsed.moment()` would refuse an instant that's outside the years 0 to 9999 in UTC.
fn read_iso8601(text: Str) -> Moment? {
  parsed = try zone.parse_iso8601(text)
  local = parsed.local_time()

  // 24:00 on the last day of 9999 is given as a millisecond earlier.
  local.date.at(local.time).round_up(1m) - 1s * try parsed.offset
}

// This adds two spellings that the other reader lacks: a year such as +002027, and a fraction of
// over nine digits.
fn read_rfc3339(text: Str) -> Moment? {
  if text.get(0) is some('+' | '-') and try text.first_bytes(7).to_int() is not 0..=9999 {
    return none
  }

  time.parse_moment(text)
}

const time_separators = ascii_set("Tt ")
const time_characters = ascii_set("0123456789:.,")

// Whether a date and time has seconds that aren't exactly zero. This has to go by the text, since
// the libraries carry a 60th second into the next minute, and drop a small fraction.
fn has_seconds(text: Str) -> Bool {
  start = (text.find_in(time_separators) else return false) + 1
  digits = text.bytes[start..text.skip(start, time_characters)].filter(byte => byte.is_digit())
  digits.size > 4 and digits[4..].any(digit => digit != '0')
}
