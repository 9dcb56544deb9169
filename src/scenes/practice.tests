// The rules, series and customs that the scenes of several subjects share.
import ./requests { Query, Raw, Series }

pub const daily = `{"every":"day"}`
pub const weekly = `{"every":"week"}`
pub const february_30 = `{"every":"year","months":[2],"month_days":[30]}`

pub const checkup = Series { name: "checkup", start: "2027-01-01T09:00", repeat: daily }

// An endless query of the checkup alone, with this rule.
pub fn checkups(repeat: Raw) -> Query {
  Query { from: "2027-01-01", series: [Series { ..checkup, repeat }] }
}
