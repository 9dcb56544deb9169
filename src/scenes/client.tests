// Talks to the server in a scene, and reads its replies.
import json
import server/scenarios { write_bytes }
import ./requests { Query, Raw, message, open, text_member }

pub const pong = `{"type":"pong","id":"p"}`

// More credit than a test's stream needs.
pub const plenty = 99

// Sends lines on the named connection, which stays open, and returns the lines that come back.
pub fn send(connection: Str, lines: List<Text>) -> List<Text> {
  reply = write_bytes(connection, lines.map(line => "{line}\n").join(""), 1s)
  reply.bytes().utf8_lossy().lines().map(line => "{line}")
}

// Like `send`, but shortens each reply.
pub fn exchange(connection: Str, lines: List<Text>) -> List<Text> {
  send(connection, lines).map(line => shorten(line) catch _ { panic("a reply is malformed") })
}

// Opens the stream "s", and returns its shortened replies between `opened` and `end`.
pub fn whole_stream(query: Query, after: Raw? = none) -> List<Text> {
  replies = exchange("a", [open("s", query, plenty, after)])
  expect replies.first() == "s opened" and replies.last() == "s end"
  copy replies[1..replies.size - 1]
}

// The whole line that refuses the call "s" for a mistake in one member.
pub fn refusal(path: Str, reason: Str) -> Text {
  explanation = text_member("message", "{json.quote(path)}: {reason}")
  message("refused", "s", [text_member("code", "invalid"), explanation])
}

// A short reply is its id and type, and then any code or list of strays. An occurrence has its
// details in place of its type.
fn shorten(line: Str) -> Text {
  reply = json.parse(line)
  words = ["id", "type", "code"].filter_map(name => reply.at(name).as_text()).join(" ")
  match reply.at("type").text() {
    "occurrence" => "{reply.at("id").text()} {details(reply.root())}"
    "strays" => "{words} {reply.at("series").json()}"
    else => words
  }
}

// The start's day is left out if it's the occurrence's own date, and so is the room if it's room 1.
fn details(occurrence: json.Node) -> Text {
  date = occurrence.at("date").text()
  start = occurrence.at("start").text()
  var short = "{occurrence.at("series").text()} {date} at {start[11..16]}"
  if not start.starts_with(date) { short.add(" on {start[..10]}") }
  room = occurrence.at("room").text()
  if room != "1" { short.add(" in room {room}") }
  if occurrence.at("closed_day").opt_text() is some(mark) { short.add(" {mark}") }
  short
}

test "a short occurrence only leaves out what's usual" {
  heading = `{"type":"occurrence","id":"s","series":"a","date":"2027-03-27",`
  expect shorten(heading + `"room":"1","start":"2027-03-27T09:00:00+00:00"}`)
    == "s a 2027-03-27 at 09:00"
  expect shorten(heading + `"room":"2","start":"2027-03-30T09:00:00+00:00","closed_day":"shifted"}`)
    == "s a 2027-03-27 at 09:00 on 2027-03-30 in room 2 shifted"
}
