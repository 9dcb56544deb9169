// Skips and moves of a date on which their series has no occurrence.
import json
import server/scenarios
import ../main { with_server }
import ./client { exchange, plenty, send, whole_stream }
import ./practice { audit, checkup, checkups, daily, hygiene, march, weekly }
import ./requests { Query, Series, Split, find_clash, grant, open, ping }

// This puts March's audit on the 30th, so that a skip or a move of the 31st is a stray.
const closed_31_march = `{"holidays":["2027-03-31"]}`

const moved_audit = Series { ..audit, moves: `{"2027-03-31":{"start":"2027-04-02T16:00"}}` }
const skipped_audit = Series { ..audit, skips: `["2027-03-31"]` }
const names_the_move = `s strays [{"name":"audit","skips":[],"moves":["2027-03-31"]}]`

const april_with_a_stray = Query {
  from: "2027-04-01",
  until: "2027-04-30",
  working_days: closed_31_march,
  series: [hygiene, moved_audit],
}

test "a holiday that makes a move a stray has it named, and the screen stays filled"
    with scenarios {
  rest: List<Text> = [
    "s hygiene 2027-04-13 at 09:00",
    "s hygiene 2027-04-27 at 09:00",
    "s audit 2027-04-30 at 16:00",
  ]

  with_server(() => {
    expect send("b", [open("s", april_with_a_stray, credit: plenty)])[1]
      == `{"type":"strays","id":"s","series":[{"name":"audit","skips":[],"moves":["2027-03-31"]}]}`
    expect whole_stream(april_with_a_stray) == [names_the_move] + rest
    expect whole_stream(Query { ..april_with_a_stray, working_days: none })
      == ["s audit 2027-03-31 at 16:00 on 2027-04-02"] + rest
  })
}

test "a stray is named where its own date is, and not a day before" with scenarios {
  on_the_30th: List<Text> = ["s hygiene 2027-03-30 at 09:00", "s audit 2027-03-30 at 16:00"]

  with_server(() => {
    expect whole_stream(Query { ..april_with_a_stray, from: "2027-03-29", until: "2027-03-31" })
      == [names_the_move] + on_the_30th
    expect whole_stream(Query { ..april_with_a_stray, from: "2027-03-30", until: "2027-03-30" })
      == on_the_30th
  })
}

test "strays wait for credit, and cost none" with scenarios {
  with_server(() => {
    expect exchange("a", [open("s", april_with_a_stray)]) == ["s opened"]
    expect exchange("a", [ping]) == ["p pong"]
    expect exchange("a", [grant("s", 1)]) == [names_the_move, "s hygiene 2027-04-13 at 09:00"]
    expect exchange("a", [grant("s", 3)])
      == ["s hygiene 2027-04-27 at 09:00", "s audit 2027-04-30 at 16:00", "s end"]
  })
}

test "strays are listed by series and date, for the rooms that they concern" with scenarios {
  changed = Series {
    ..hygiene,
    skips: `["2027-03-10","2027-03-09","2027-03-16"]`,
    moves: `{"2027-03-23":{"start":"2027-03-24T09:00","room":"2"}}`,
  }

  query = Query { ..march([changed, skipped_audit]), working_days: closed_31_march }

  with_server(() => {
    expect whole_stream(Query { ..query, room: "1" }) == [
      `s strays [{"name":"hygiene","skips":["2027-03-09","2027-03-10"],"moves":["2027-03-23"]},`
        + `{"name":"audit","skips":["2027-03-31"],"moves":[]}]`,
      "s hygiene 2027-03-02 at 09:00",
      "s hygiene 2027-03-30 at 09:00",
      "s audit 2027-03-30 at 16:00",
    ]
    expect whole_stream(Query { ..query, room: "2" })
      == [`s strays [{"name":"hygiene","skips":[],"moves":["2027-03-23"]}]`]
  })
}

test "strays go by the request's order of series, and not by name" with scenarios {
  pair = ["b", "a"].map(name => Series { name, start: "2027-03-16T09:00" })
  skipping = pair.map(one => Series { ..one, skips: `["2027-03-17"]` })
  moving = pair.map(one => Series { ..one, moves: `{"2027-03-17":{"start":"2027-03-18T09:00"}}` })

  with_server(() => {
    expect whole_stream(march(skipping))[0]
      == `s strays [{"name":"b","skips":["2027-03-17"],"moves":[]},`
        + `{"name":"a","skips":["2027-03-17"],"moves":[]}]`

    search = find_clash("c", Query { from: "2027-01-01", series: moving })
    expect json.parse(send("a", [search])[1]).at("series").text() == "b"
  })
}

test "a skip past a series' count is a stray, and one within it isn't" with scenarios {
  three = Series {
    ..hygiene,
    repeat: `{"every":"week","interval":2,"count":3}`,
    skips: `["2027-01-19","2027-02-16"]`,
  }

  with_server(() => {
    expect whole_stream(Query { from: "2027-01-01", series: [three] }) == [
      `s strays [{"name":"hygiene","skips":["2027-02-16"],"moves":[]}]`,
      "s hygiene 2027-01-05 at 09:00",
      "s hygiene 2027-02-02 at 09:00",
    ]
  })
}

test "a stray's room is the one that its series' splits give" with scenarios {
  split = Split { from: "2027-03-10", room: "2", start: "2027-03-11T10:00", repeat: weekly }
  changed = Series { ..hygiene, splits: [split], skips: `["2027-03-16"]` }
  query = Query { from: "2027-03-01", until: "2027-03-20", series: [changed] }

  with_server(() => {
    expect whole_stream(Query { ..query, room: "2" }) == [
      `s strays [{"name":"hygiene","skips":["2027-03-16"],"moves":[]}]`,
      "s hygiene 2027-03-11 at 10:00 in room 2",
      "s hygiene 2027-03-18 at 10:00 in room 2",
    ]
    expect whole_stream(Query { ..query, room: "1" }) == ["s hygiene 2027-03-02 at 09:00"]
  })
}

test "a long look for strays lets other calls by" with scenarios {
  far_skip = Series { ..checkup, repeat: `{"every":"day","count":99999}`, skips: `["2400-01-01"]` }
  far = open("far", Query { from: "2027-01-01", series: [far_skip] }, credit: 1)

  with_server(() => {
    expect exchange("a", [far, open("s", checkups(daily), credit: 1), ping]) == [
      "far opened",
      "s opened",
      "p pong",
      "s checkup 2027-01-01 at 09:00",
      `far strays [{"name":"checkup","skips":["2400-01-01"],"moves":[]}]`,
      "far checkup 2027-01-01 at 09:00",
    ]
  })
}

test "a search for a clash fails for a stray move into its range, and for no other stray"
    with scenarios {
  with_server(() => {
    expect send("a", [find_clash("c", april_with_a_stray)]) == [
      `{"type":"opened","id":"c"}`,
      `{"type":"failed","id":"c","code":"stray_move","series":"audit","date":"2027-03-31"}`,
    ]

    for with_stray in [skipped_audit, moved_audit] {
      query = Query { ..march([hygiene, with_stray]), working_days: closed_31_march }
      expect exchange("a", [find_clash("c", query)]) == ["c opened", "c no_clash"]
    }
  })
}

test "a move of an occurrence past the series' count fails a search for a clash, and not a stream"
    with scenarios {
  moves = `{"2030-01-01":{"start":"2027-01-01T08:00"}}`
  too_short = Series { ..checkup, repeat: `{"every":"day","count":1096}`, moves }
  long_enough = Series { ..checkup, repeat: `{"every":"day","count":1097}`, moves }
  noon = Series { name: "b", start: "2027-01-01T12:00", repeat: daily }
  from = "2027-01-01"

  with_server(() => {
    expect send("a", [find_clash("c", Query { from, series: [too_short, noon] })]) == [
      `{"type":"opened","id":"c"}`,
      `{"type":"failed","id":"c","code":"stray_move","series":"checkup","date":"2030-01-01"}`,
    ]
    expect exchange("a", [find_clash("c", Query { from, series: [long_enough, noon] })])
      == ["c opened", "c no_clash"]

    expect exchange("a", [open("s", Query { from, series: [too_short] }, credit: 1)]) == [
      "s opened",
      `s strays [{"name":"checkup","skips":[],"moves":["2030-01-01"]}]`,
      "s checkup 2027-01-01 at 09:00",
    ]
    expect exchange("b", [open("s", Query { from, series: [long_enough] }, credit: 1)])
      == ["s opened", "s checkup 2030-01-01 at 08:00 on 2027-01-01"]
  })
}
