// The messages that clients and the server exchange. Each is one line of JSON.
import format { Flat }
import json { Json }
import ./clock { ClockTable }
import ./days { Date }
import ./if_closed { ClosedDay }
import ./lineup { Place }
import ./occurrence { Name, Occurrence }
import ./query { Query }
import ./ranks
import ./scope { Scope }
import ./series { Series }
import ./stray_checks
import ./stray_list { Exception, Group, StrayList }
import ./stream { Stream, must_name }
import ./times { Instant }

// The client chooses an id for each call, and the replies carry it.
pub type Id = Text where 1 <= it.size <= 200
pub data Subject { id: Id }

// A number of occurrences that the server may send.
pub const max_credit = 1_000_000_000
pub type Credit = Int where 0 <= it <= max_credit

pub type Request = open(Open) | clash(FindClash) | credit(Grant) | cancel(Subject) | ping(Subject)
pub Request is Json { tag = :member("type") }

pub data Open { id: Id, credit: Credit = 0, after: After? = none, query: Flat<Query> }
  where after is none or query.value.series.any(one => one.name == after?.series),
    "must have the series that `after` names"

// The last occurrence that a screen was given. It needn't still exist.
pub data After { series: Name, date: Date, start: Instant }

// Whether the request says to carry on from `place`, or from the beginning if that's none.
pub spec fn Open.carries_on_from(self, place: Place?) -> Bool {
  after = @after else return place is none
  place is some(Place { start, rank, day })
    and start == after.start.moment
    and rank == ranks.of_name(@query.value.series, after.series)
    and day == after.date.day_number()
}

// Returns the place in the stream's order that `after` names.
pub fn Open.after_place(self) -> Place? {
  claim never panics
  claim @carries_on_from(result)

  after = try @after
  rank = ranks.of_name(@query.value.series, after.series)
  Place { start: after.start.moment, rank, day: days.day_of(after.date) }
}

pub data FindClash { id: Id, query: Flat<Query> }
  where query.value.series.size == 2, "must have exactly two series"

pub data Grant { id: Id, credit: Credit }

pub type Reply =
  | opened(Subject)
  | strays(StrayReport)
  | occurrence(Delivery)
  | end(Subject)
  | clash(ClashReport)
  | no_clash(Subject)
  | failed(Failure)
  | canceled(Subject)
  | pong(Subject)
  | working
  | refused(Refusal)
  | goodbye(Goodbye)

pub Reply is Json { tag = :member("type") }

pub data Delivery { id: Id, entry: Flat<Entry> }
pub data ClashReport { id: Id, first: Entry, second: Entry }

// An occurrence as a client sees it.
pub data Entry is Json {
  series: Text,
  date: Date,
  room: Text,
  start: Text,
  end: Text,
  closed_day: ClosedDay? = none,
}

pub spec fn Entry.describes(
  self,
  one: Occurrence,
  all_series: [Series],
  clocks: ClockTable,
) -> Bool {
  opaque

  all_series.get(one.series_index)?.name == @series
    and @date.day_number() == one.day
    and @room == one.room
    and @start == clock.format(clocks, one.start)
    and @end == clock.format(clocks, one.end)
    and @closed_day == one.closed_day
}

pub fn entry(stream: Stream, occurrence: Occurrence) -> Entry {
  proved require occurrence.series_index < stream.all_series.size
  claim result.describes(occurrence, stream.all_series, stream.scope.calendar.clocks)

  Entry {
    series: stream.series_name(occurrence),
    date: days.date_of(occurrence.day),
    room: occurrence.room,
    start: clock.format(stream.scope.calendar.clocks, occurrence.start),
    end: clock.format(stream.scope.calendar.clocks, occurrence.end),
    closed_day: occurrence.closed_day,
  }
}

pub data StrayReport { id: Id, series: List<SeriesStrays> }
pub data SeriesStrays is Json { name: Text, skips: List<Date>, moves: List<Date> }

spec fn SeriesStrays.describes(self, group: Group, all_series: [Series]) -> Bool {
  all_series.get(group.series_index)?.name == @name
    and @skips.map(date => date.day_number()) == group.skips
    and @moves.map(date => date.day_number()) == group.moves
}

// Whether it lists just what a stream has to name, in a StrayList's order, and isn't empty.
pub spec fn StrayReport.is_right(self, all_series: [Series], scope: Scope) -> Bool {
  opaque

  any list: StrayList {
    @describes(list, all_series)
      and not @series.is_empty()
      and every one: Exception { list.has(one) == must_name(all_series, scope, one) }
  }
}

spec fn StrayReport.describes(self, list: StrayList, all_series: [Series]) -> Bool {
  @series.size == list.groups.size
    and every i, group in list.groups { @series[i].describes(group, all_series) }
}

pub fn stray_report(id: Id, stream: Stream) -> StrayReport {
  claim never panics
  claim result.id == id and result.describes(stream.checks.strays, stream.all_series)
  claim if stream.checks.has_report() { result.is_right(stream.all_series, stream.scope) }

  proof if stream.checks.is_finished() { stray_checks.finished_checks_are_complete(stream.checks) }
  series = stream.checks.strays.groups.map(group => SeriesStrays {
    name: stream.expansions[group.series_index].name,
    skips: group.skips.map(days.date_of),
    moves: group.moves.map(days.date_of),
  })

  StrayReport { id, series }
}

// A call that fails is over.
pub data Failure { id: Id, code: FailureCode, series: Text, date: Date }
pub type FailureCode = | stray_move

// A request that's refused changes nothing.
pub data Refusal { id: Text?, code: RefusalCode, message: Text }
pub type RefusalCode = invalid | id_in_use | unknown_id | over_quota

pub data Goodbye { reason: GoodbyeReason }
pub type GoodbyeReason = not_json | line_too_long | idle | full | shutting_down

// The client may be speaking some other protocol.
pub data NotJson {}

// Repeated names and deep nesting make a bad request, but they're still JSON.
const any_json = json.Options { allow_duplicates: true, keep_deeper_raw: true }

pub fn parse(line: [u8]) -> Request {
  json.decode_strict<Request>(line) catch e {
    message = json.parse_with(line, any_json) catch _ { fail NotJson {} }
    fail Refusal { id: message.at("id").as_text(), code: :invalid, message: e.public_message() }
  }
}

pub fn Reply.line(self) -> Text { "{json.encode(self)}\n" }
