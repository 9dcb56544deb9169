// The rules, series and customs that the scenes of several subjects share.
import ./requests { Query, Raw, Series }

pub const daily = `{"every":"day"}`
pub const weekly = `{"every":"week"}`
pub const february_30 = `{"every":"year","months":[2],"month_days":[30]}`

pub const checkup = Series { name: "checkup", start: "2027-01-01T09:00", repeat: daily }

// An endless query of the checkup alone, with this rule.
pub fn checkups(repeat: Raw) -> Query {
  Query { from: "2027-01-01", series: [Series { ..checkup, repeat }] }
}

// Every other Tuesday. In March 2027, that's the 2nd, the 16th and the 30th.
pub const hygiene = Series {
  name: "hygiene",
  start: "2027-01-05T09:00",
  repeat: `{"every":"week","interval":2}`,
}

// The last working day of the month.
pub const audit = Series {
  name: "audit",
  start: "2027-01-01T16:00",
  minutes: 60,
  repeat: `{"every":"month","working_days_only":true,"positions":[-1]}`,
}

// Its date in March 2027 is Saturday the 27th.
pub fn recall(if_closed: Raw?) -> Series {
  repeat = `{"every":"month","interval":6}`
  Series { name: "recall", start: "2026-09-27T09:00", repeat, if_closed }
}

pub const shift_to_next = `{"then":"next"}`

// Friday 26 and Monday 29 March are holidays.
pub const easter = `{"holidays":["2027-03-26","2027-03-29"]}`

// A clock that goes forward an hour on 28 March.
pub const summer_time = `{"changes":[{"at":"2027-03-28T01:00:00Z","offset":60}]}`

pub fn year_2027(series: List<Series>) -> Query {
  Query { from: "2027-01-01", until: "2027-12-31", series }
}

pub fn march(series: List<Series>) -> Query {
  Query { from: "2027-03-01", until: "2027-03-31", series }
}

pub fn march_with_easter(series: List<Series>) -> Query {
  Query { ..march(series), working_days: easter }
}
