// Writes the lines that a client sends. Nothing is checked here, so a test can send a mistake.
//
// Each field is the member of the same name in README.md, and one that's none is left out. Nothing
// is sent that a test doesn't give, except a series' usual room and length.
import json

// A value that's already written as JSON.
pub type Raw = Text

pub data Query {
  from: Text,
  until: Text? = none,
  room: Text? = none,
  clock: Raw? = none,
  working_days: Raw? = none,
  series: List<Series>,
}

pub data Series {
  name: Text,
  room: Text = "1",
  start: Text,
  minutes: Int = 30,
  repeat: Raw? = none,
  if_closed: Raw? = none,
  splits: List<Split> = [],
  skips: Raw? = none,
  moves: Raw? = none,
}

pub data Split {
  from: Text,
  room: Text? = none,
  start: Text,
  minutes: Int? = none,
  repeat: Raw,
  if_closed: Raw? = none,
}

pub const ping = `{"type":"ping","id":"p"}`

pub fn open(id: Str, query: Query, credit: Int? = none, after: Raw? = none) -> Text {
  own: List<Text?> = [number_member("credit", credit), member("after", after)]
  message("open", id, query.members() + own)
}

pub fn find_clash(id: Str, query: Query) -> Text { message("clash", id, query.members()) }

pub fn grant(id: Str, credit: Int) -> Text {
  message("credit", id, [number_member("credit", credit)])
}

pub fn cancel(id: Str) -> Text { message("cancel", id) }

// The value of an `after`.
pub fn last_had(series: Text, date: Text, start: Text) -> Raw {
  object([text_member("series", series), text_member("date", date), text_member("start", start)])
}

// Replies have this shape too.
pub fn message(kind: Str, id: Str, more: List<Text?> = []) -> Text {
  heading: List<Text?> = [text_member("type", "{kind}"), text_member("id", "{id}")]
  object(heading + more)
}

pub fn object(members: List<Text?>) -> Raw { "\{{members.filter_map(one => one).join(",")}}" }

pub fn member(name: Str, value: Raw?) -> Text? { "{json.quote(name)}:{try value}" }

pub fn text_member(name: Str, value: Text?) -> Text? { member(name, json.quote(try value)) }

fn number_member(name: Str, value: Int?) -> Text? { member(name, "{try value}") }

fn list(items: List<Raw>) -> Raw { "[{items.join(",")}]" }

pub fn Query.members(self) -> List<Text?> {
  [
    text_member("from", @from),
    text_member("until", @until),
    text_member("room", @room),
    member("clock", @clock),
    member("working_days", @working_days),
    member("series", list(@series.map(one => one.json()))),
  ]
}

fn Series.json(self) -> Raw {
  object([
    text_member("name", @name),
    text_member("room", @room),
    text_member("start", @start),
    number_member("minutes", @minutes),
    member("repeat", @repeat),
    member("if_closed", @if_closed),
    if @splits.is_empty() { none } else { member("splits", list(@splits.map(one => one.json()))) },
    member("skips", @skips),
    member("moves", @moves),
  ])
}

fn Split.json(self) -> Raw {
  object([
    text_member("from", @from),
    text_member("room", @room),
    text_member("start", @start),
    number_member("minutes", @minutes),
    member("repeat", @repeat),
    member("if_closed", @if_closed),
  ])
}

test "a request has just what it was given" {
  query = Query { from: "2027-01-01", series: [Series { name: "a", start: "2027-01-05T09:00" }] }
  expect open("s", query, credit: 2)
    == `{"type":"open","id":"s","from":"2027-01-01",`
      + `"series":[{"name":"a","room":"1","start":"2027-01-05T09:00","minutes":30}],"credit":2}`
}
