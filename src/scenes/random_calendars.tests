// Several screens at once read random calendars, and get just the lines that the model gives.
import json
import random
import tasks
import time
import server/scenarios
import ../main { with_server }
import ../model
import ../query { Query }
import ../samples
import ./client { send }
import ./practice { checkups, daily }
import ./requests { grant, member, message, open, text_member }

fn written_time(query: Query, moment: Moment) -> Text {
  shown = model.shown(query.clock, moment)
  minutes = (shown - moment).seconds().abs() / 60
  sign = if shown < moment { "-" } else { "+" }
  "{time.format(shown)[..19]}{sign}{(minutes / 60).zero_pad(2)}:{(minutes % 60).zero_pad(2)}"
}

// A stream as a screen keeps track of it.
data Watched { id: Text, strays: Text?, unsent: List<Text>, owes_end: Bool }

fn watch(screen: Str, id: Str, query: Query) -> Watched {
  encoded = json.encode(query)
  members = encoded[1..encoded.size - 1]
  expect send(screen, [message("open", id, [members])]) == [message("opened", id)]

  unsent = model.occurrences(query).map(one => message("occurrence", id, [
    text_member("series", query.series[one.series_index].name),
    text_member("date", "{time.Date.from_day_number(one.day)}"),
    text_member("room", one.room),
    text_member("start", written_time(query, one.start)),
    text_member("end", written_time(query, one.end)),
    text_member("closed_day", one.closed_day?.name),
  ]))
  named = model.strays(query)
  report = message("strays", id, [member("series", json.encode(named))])
  Watched {
    id,
    strays: if named.is_empty() { none } else { report },
    unsent,
    owes_end: model.is_followed_to_its_end(query),
  }
}

fn id_of(reply: Text) -> Text {
  (json.parse(reply) catch _ { panic("a reply isn't JSON") }).at("id").as_text() else ""
}

// Grants credit to all of a screen's streams at once, with a request to refuse before each grant.
fn read_in_rounds(screen: Str, seed: u64) {
  var rng = random.new(seed)
  var streams =
    List.filled_by(3, i => watch(screen, "s{i}", samples.query_with_strays(edit rng, 2)))
  while not streams.is_empty() {
    var lines = List<Text>(), expected = List<Text>()
    for edit stream in streams {
      var credit = rng.below([3, 200][rng.below(2)])
      if not stream.owes_end { credit = min(credit, stream.unsent.size) }
      lines.append([open(stream.id, checkups(daily), credit: 5), grant(stream.id, credit)])

      refusal = `"code":"id_in_use","message":"a call with this id is still open"`
      expected.push(message("refused", stream.id, [refusal]))
      if credit > 0 and stream.strays.take() is some(report) { expected.push(report) }
      expected.extend(stream.unsent.first_items(credit))
      if credit > stream.unsent.size {
        expected.push(message("end", stream.id))
        stream.owes_end = false
      }

      stream.unsent.remove_range(0, min(credit, stream.unsent.size))
    }

    expect send(screen, lines).sorted_by(id_of) == expected
    streams.retain(stream => stream.owes_end or not stream.unsent.is_empty())
  }
}

test "screens that read at once get the model's lines, however they grant credit" (seed: u64)
    with scenarios {
  with_server(() => {
    _ = tasks.map_index(2, i => read_in_rounds("screen-{i}", seed +% u64(i)))
  })
}
