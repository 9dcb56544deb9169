// What happens to an occurrence whose rule gives a day that isn't a working day.
import ./closures { Closures }
import ./days { Day, WorkingDays }
import ./if_closed_spec

pub type Action = keep | skip | next | previous | nearest

// How far an occurrence may be shifted, in calendar days.
pub type Reach = Int where 1 <= it <= 366

const default_reach = 7

pub data IfClosed { then: Action, within: Reach? = none }
  where within is none or then is not :keep | :skip, "can't have `within` with `keep` or `skip`"

// What a series does if it doesn't say.
pub fn keep() -> IfClosed { IfClosed { then: :keep } }

pub fn IfClosed.shifts(self) -> Bool { @then is not :keep | :skip }

pub fn IfClosed.days_forward(self) -> Int {
  if @then is :next | :nearest { @within else default_reach } else { 0 }
}

pub fn IfClosed.days_back(self) -> Int {
  if @then is :previous | :nearest { @within else default_reach } else { 0 }
}

pub type ClosedDay = shifted | stranded

// The day on which an occurrence takes place, and what its caller is told about that.
pub data Landing { day: Day, closed_day: ClosedDay? = none }

// Returns where the occurrence for `day` takes place, or none if it doesn't.
pub fn IfClosed.land(self, working_days: WorkingDays, closures: Closures, day: Day) -> Landing? {
  proved require closures.are_right(working_days)
  claim result == if_closed_spec.landing(self, working_days, day)

  if @then is :keep or working_days.has(days.date_of(day)) { return Landing { day } }
  if @then is :skip { return none }

  next = closures.next_working(working_days, day, @days_forward())
  previous = closures.previous_working(working_days, day, @days_back())
  shifted_to = nearer(day, previous, next) else return Landing { day, closed_day: :stranded }
  Landing { day: shifted_to, closed_day: :shifted }
}

fn nearer(day: Day, previous: Day?, next: Day?) -> Day? {
  later = next else return previous
  if previous is some(earlier) and day - earlier < later - day { earlier } else { later }
}
