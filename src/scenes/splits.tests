// What a split changes, and what it leaves to the part of the series before it.
import server/scenarios
import ../main { with_server }
import ./client { plenty, send, whole_stream }
import ./practice { weekly, year_2027 }
import ./requests { Query, Series, Split, open }

test "a split's rule counts afresh" with scenarios {
  repeat = `{"every":"week","count":4}`
  split = Split { from: "2027-01-19", start: "2027-01-19T10:00", repeat }
  course = Series { name: "a", start: "2027-01-05T09:00", repeat, splits: [split] }

  with_server(() => {
    expect whole_stream(year_2027([course])) == [
      "s a 2027-01-05 at 09:00",
      "s a 2027-01-12 at 09:00",
      "s a 2027-01-19 at 10:00",
      "s a 2027-01-26 at 10:00",
      "s a 2027-02-02 at 10:00",
      "s a 2027-02-09 at 10:00",
    ]
  })
}

test "a move across a split keeps the room and length of its own date" with scenarios {
  split = Split {
    from: "2027-03-15",
    room: "2",
    start: "2027-03-16T09:00",
    minutes: 60,
    repeat: weekly,
  }

  swapped = Series {
    name: "a",
    start: "2027-03-02T09:00",
    repeat: weekly,
    splits: [split],
    moves: `{"2027-03-09":{"start":"2027-03-18T14:00"},"2027-03-16":{"start":"2027-03-11T14:00"}}`,
  }

  query = Query { from: "2027-03-08", until: "2027-03-21", series: [swapped] }

  with_server(() => {
    expect send("a", [open("s", query, plenty)]) == [
      `{"type":"opened","id":"s"}`,
      `{"type":"occurrence","id":"s","series":"a","date":"2027-03-16","room":"2",`
        + `"start":"2027-03-11T14:00:00+00:00","end":"2027-03-11T15:00:00+00:00"}`,
      `{"type":"occurrence","id":"s","series":"a","date":"2027-03-09","room":"1",`
        + `"start":"2027-03-18T14:00:00+00:00","end":"2027-03-18T14:30:00+00:00"}`,
      `{"type":"end","id":"s"}`,
    ]
  })
}
