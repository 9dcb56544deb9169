// Turns times on the wall into instants, by a caller's table of clock changes.
//
// A zone.Zone could do this too, but its claims don't tie it to a table or cover a skipped time.
import json { Json }
import time { DayNumber }
import zone
import ./days { Day }
import ./times { Instant }

// Minutes ahead of UTC.
pub type Offset = Int where -1440 < it < 1440

pub data Change { at: Instant, offset: Offset }

// `offset` holds until the first change, and the last change holds forever.
pub data ClockTable is Json { offset: Offset = 0, changes: List<Change> = [] }
  where every i in 1..changes.size { changes[i - 1].at.moment < changes[i].at.moment },
    "must list its changes in time order"

// Claims count time in microseconds from 1970, both for an instant and for what a clock shows.
pub const micros_per_minute = 60_000_000
pub const micros_per_day = 1440 * micros_per_minute

pub spec fn wall_time(day: Int, time_of_day: time.TimeOfDay) -> Int {
  day * micros_per_day + time_of_day.ms_since_midnight() * 1000
}

spec fn ClockTable.offset_at(self, moment: Moment) -> Offset {
  opaque

  latest = @changes.find_last_where(change => change.at.moment <= moment) else return @offset
  @changes[latest].offset
}

pub spec fn ClockTable.shown_at(self, moment: Moment) -> Int {
  moment.micros() + @offset_at(moment) * micros_per_minute
}

// The changes cut time into stretches that have one offset each. Stretch n follows n changes.
fn ClockTable.offset_in(self, stretch: Size) -> Offset {
  require stretch <= @changes.size

  if stretch == 0 { @offset } else { @changes[stretch - 1].offset }
}

fn ClockTable.is_in(self, stretch: Size, moment: Moment) -> Bool {
  require stretch <= @changes.size

  (stretch == 0 or @changes[stretch - 1].at.moment <= moment)
    and (stretch == @changes.size or moment < @changes[stretch].at.moment)
}

proof fn stretch_has_one_offset(clocks: ClockTable, stretch: Size) {
  require stretch <= clocks.changes.size
  claim every moment: Moment {
    if clocks.is_in(stretch, moment) { clocks.offset_at(moment) == clocks.offset_in(stretch) }
  }
}

fn ClockTable.stretch_at(self, moment: Moment) -> Size {
  claim result <= @changes.size and @is_in(result, moment)

  @changes.partition_point(change => change.at.moment <= moment)
}

// Returns the first instant at which the clocks show `wall` or a later time, and its stretch.
fn ClockTable.first_reaching(self, wall: Wall) -> (Moment, Size) {
  claim never panics
  claim terminates
  claim result.1 <= @changes.size and @is_in(result.1, result.0)
  claim @first_reach(wall.micros(), result.0)
  claim result.0 == wall - 1m * @offset_in(result.1)
    or (result.1 > 0 and result.0 == @changes[result.1 - 1].at.moment)
  claim wall - 24h < result.0 < wall + 24h

  var from = wall - 24h, stretch = @stretch_at(wall - 24h)
  loop {
    invariant stretch <= @changes.size and @is_in(stretch, from) and from < wall + 24h
    invariant every earlier: Moment {
      if earlier < from { @shown_at(earlier) < wall.micros() }
    }

    decreases @changes.size - stretch

    proof stretch_has_one_offset(self, stretch)
    moment = max(from, wall - 1m * @offset_in(stretch))
    if @is_in(stretch, moment) { return (moment, stretch) }
    from = @changes[stretch].at.moment
    stretch += 1
  }
}

// What a clock shows, as the instant at which a clock on UTC would.
type Wall = Moment where time.min_millis * 1000 <= it.micros() <= time.max_millis * 1000

// Whether `moment` is the first at which the clocks show `wall` or a later time.
pub spec fn ClockTable.first_reach(self, wall: Int, moment: Moment) -> Bool {
  @shown_at(moment) >= wall and every earlier: Moment {
    if earlier < moment { @shown_at(earlier) < wall }
  }
}

pub fn start_of_day(clocks: ClockTable, day: DayNumber) -> Moment {
  claim clocks.first_reach(day * micros_per_day, result)
  claim (result.micros() - day * micros_per_day).abs() < micros_per_day

  clocks.first_reaching(Moment.from_seconds(day * 86_400)).0
}

// Returns when something that's set for this day and time happens. As in RFC 5545, a repeated time
// means the first of the two, and a skipped one is read by the offset from before the jump.
pub fn instant(clocks: ClockTable, day: Day, time_of_day: time.TimeOfDay) -> Moment {
  spec wanted = wall_time(day, time_of_day)

  claim never panics
  claim terminates

  // If the clocks ever show that time, the result is when they first do.
  claim every moment: Moment {
    if clocks.shown_at(moment) == wanted { clocks.shown_at(result) == wanted and result <= moment }
  }

  // Otherwise it's when they would have shown it, but for the first jump over it.
  claim clocks.shown_at(result) == wanted or any i, jump in clocks.changes {
    clocks.first_reach(wanted, jump.at.moment)
      and jump.at.moment <= result
      and result.micros() + clocks.offset_in(i) * micros_per_minute == wanted
  }

  claim (result.micros() - wanted).abs() < micros_per_day
  claim result >= earliest_instant(day)

  wall: Wall = Moment.from_ms(day * 86_400_000 + time_of_day.ms_since_midnight())
  (reached, first) = clocks.first_reaching(wall)

  // Clocks that have jumped over a time may yet go back, and show it after all.
  var from = reached, stretch = first
  while from < wall + 24h {
    invariant first <= stretch <= clocks.changes.size and clocks.is_in(stretch, from)
    invariant from == reached or (stretch > 0 and from == clocks.changes[stretch - 1].at.moment)
    invariant every earlier: Moment {
      if earlier < from { clocks.shown_at(earlier) != wanted }
    }

    invariant (stretch == first and from == reached)
      or reached != wall - 1m * clocks.offset_in(first)
    decreases clocks.changes.size - stretch

    proof stretch_has_one_offset(clocks, stretch)
    moment = wall - 1m * clocks.offset_in(stretch)
    if clocks.is_in(stretch, moment) { return moment }
    from = (clocks.changes.get(stretch) else break).at.moment
    stretch += 1
  }

  proof stretch_has_one_offset(clocks, first - 1)
  prove clocks.is_in(first - 1, reached - 1us)
  prove clocks.shown_at(reached - 1us) < wanted
  wall - 1m * clocks.offset_in(first - 1)
}

// Nothing on this day or a later one happens before the result, since an offset is under a day.
pub fn earliest_instant(day: DayNumber) -> Moment { Moment.from_seconds((day - 1) * 86_400) }

// Returns the earliest that this time happens on `day` or a later one. If the clocks jump forward
// by over a day, the next day's may come first.
pub fn first_instant_from(clocks: ClockTable, day: Day, time_of_day: time.TimeOfDay) -> Moment {
  claim every later: Day {
    if day <= later { result <= instant(clocks, later, time_of_day) }
  }

  next_day = min(day + 1, days.last_day)
  min(instant(clocks, day, time_of_day), instant(clocks, next_day, time_of_day))
}

// Writes what the clocks show at `moment`, and their offset.
pub fn format(clocks: ClockTable, moment: Moment) -> Text {
  claim result == format_at(clocks.offset_at(moment), moment)

  stretch = clocks.stretch_at(moment)
  format_at(clocks.offset_in(stretch), moment)
}

fn format_at(offset: Offset, moment: Moment) -> Text {
  zone.Offset { seconds: offset * 60, name: "" }.format("%FT%T%:z", moment)
}
