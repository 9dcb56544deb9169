// These tests run the real main on a simulated network and clock.
import json
import random
import tasks
import time
import server/scenarios { checkpoint, send_sigterm, wait, write_bytes }
import ./model
import ./query { Query }
import ./samples

pub fn with_server(scenario: fn()) {
  scenarios.run(main, settings: ["--listen", "127.0.0.1:8090"], scenario)
}

// Sends lines on the named connection, which stays open, and returns the lines that come back.
fn send(connection: Str, lines: List<Text>) -> List<Text> {
  reply = write_bytes(connection, lines.map(line => "{line}\n").join(""), 1s)
  reply.bytes().utf8_lossy().lines().map(line => "{line}")
}

const daily = `{"every":"day"}`

// Builds an object from members that are already JSON.
fn object(members: List<Text>) -> Text { "\{{members.filter(one => one != "").join(",")}}" }

fn series(name: Str, start: Str, repeat: Str, more: Str = "") -> Text {
  object([
    `"name":` + json.quote(name),
    `"room":"1","minutes":30,"start":` + json.quote(start),
    `"repeat":` + repeat,
    more,
  ])
}

fn request(kind: Str, id: Str, more: List<Text> = []) -> Text {
  object([`"type":` + json.quote(kind), `"id":` + json.quote(id)] + more)
}

// Opens a stream from 2027-01-01 of one series, which starts that day.
fn open(id: Str, credit: Int, repeat: Str, more: Str = "") -> Text {
  one = series("checkup", "2027-01-01T09:00", repeat)
  request("open", id, [`"from":"2027-01-01"`, "\"credit\":{credit}", "\"series\":[{one}]", more])
}

fn grant(id: Str, credit: Int) -> Text { request("credit", id, ["\"credit\":{credit}"]) }

// Returns each way to put one mistake in a value, at any depth, that leaves it JSON.
fn with_one_mistake(value: json.Node) -> List<Text> {
  too_deep = "[".repeat(200) + "]".repeat(200)
  var ways: List<Text> = ["1e999", `"\ud800"`, `{"a":1,"a":2}`, too_deep]
  if value.as_list() is some(items) {
    for item in items {
      ways.append(with_one_mistake(item).map(wrong => "[{wrong}]"))
    }
  }

  members = (value.as_object() else return ways).list()
  written = members.map(member => "{json.quote(member.name)}:{member.value.json()}")
  for at, member in members {
    ways.push(object(written + [written[at]]))
    for wrong in with_one_mistake(member.value) {
      var changed = copy written
      changed[at] = "{json.quote(member.name)}:{wrong}"
      ways.push(object(changed))
    }
  }

  ways
}

// Like `send`, but shortens an occurrence to its series and start, and gives just the list of
// strays.
fn shown(lines: List<Text>) -> List<Text> {
  send("a", lines).map(line => {
    reply = json.parse(line) catch _ { panic("a reply isn't JSON") }
    match reply.at("type").text() {
      "occurrence" => "{reply.at("series").text()} {reply.at("start").text()[5..10]}"
      "strays" => reply.at("series").json()
      else => reply.at("type").text()
    }
  })
}

fn written_time(query: Query, moment: Moment) -> Text {
  shown = model.shown(query.clock, moment)
  minutes = (shown - moment).seconds().abs() / 60
  sign = if shown < moment { "-" } else { "+" }
  "{time.format(shown)[..19]}{sign}{(minutes / 60).zero_pad(2)}:{(minutes % 60).zero_pad(2)}"
}

// A stream as a screen keeps track of it.
data Watched { id: Text, strays: Text?, unsent: List<Text>, owes_end: Bool }

fn watch(screen: Str, id: Str, query: Query) -> Watched {
  encoded = json.encode(query)
  members = encoded[1..encoded.size - 1]
  expect send(screen, [request("open", id, [members])]) == [request("opened", id)]

  unsent = model.occurrences(query).map(one => request("occurrence", id, [
    `"series":` + json.quote(query.series[one.series].name),
    `"date":` + json.quote("{time.Date.from_day_number(one.day)}"),
    `"room":` + json.quote(one.room),
    `"start":` + json.quote(written_time(query, one.start)),
    `"end":` + json.quote(written_time(query, one.end)),
    one.closed_day.map(mark => `"closed_day":` + json.quote(mark.name)) else "",
  ]))
  named = model.strays(query)
  report = request("strays", id, [`"series":` + json.encode(named)])
  Watched {
    id,
    strays: if named.is_empty() { none } else { report },
    unsent,
    owes_end: model.is_followed_to_its_end(query),
  }
}

fn id_of(reply: Text) -> Text {
  (json.parse(reply) catch _ { panic("a reply isn't JSON") }).at("id").as_text() else ""
}

// Grants credit to all of a screen's streams at once, with a request to refuse before each grant.
fn read_in_rounds(screen: Str, seed: u64) {
  var rng = random.new(seed)
  var streams =
    List.filled_by(3, i => watch(screen, "s{i}", samples.query_with_strays(edit rng, 2)))
  while not streams.is_empty() {
    var lines = List<Text>(), expected = List<Text>()
    for edit stream in streams {
      var credit = rng.below([3, 200][rng.below(2)])
      if not stream.owes_end { credit = min(credit, stream.unsent.size) }
      lines.append([open(stream.id, 5, daily), grant(stream.id, credit)])

      refusal = `"code":"id_in_use","message":"a call with this id is still open"`
      expected.push(request("refused", stream.id, [refusal]))
      if credit > 0 and stream.strays.take() is some(report) { expected.push(report) }
      expected.extend(stream.unsent.first_items(credit))
      if credit > stream.unsent.size {
        expected.push(request("end", stream.id))
        stream.owes_end = false
      }

      stream.unsent.remove_range(0, min(credit, stream.unsent.size))
    }

    expect send(screen, lines).sorted_by(id_of) == expected
    streams.retain(stream => stream.owes_end or not stream.unsent.is_empty())
  }
}

test "screens that read at once get the model's lines, however they grant credit" (seed: u64)
    with scenarios {
  with_server(() => {
    _ = tasks.map_index(2, i => read_in_rounds("screen-{i}", seed +% u64(i)))
  })
}
