// Searches for a clash. What a stray or a closed day does to one is with those subjects.
import json
import server/scenarios
import ../main { with_server }
import ./client { exchange, send }
import ./practice { audit, checkups, daily, hygiene, summer_time }
import ./requests { Query, Series, find_clash, grant, open }

fn every_day(name: Text, time_of_day: Str) -> Series {
  Series { name, start: "2027-01-01T{time_of_day}", repeat: daily }
}

test "the first clash of alternate Tuesdays with the last working day of the month" with scenarios {
  pair: List<Series> = [
    Series { ..audit, start: "2027-01-01T09:15", minutes: 30 },
    Series { ..hygiene, start: "2027-01-12T09:00" },
  ]

  with_server(() => {
    expect send("a", [find_clash("c", Query { from: "2027-01-01", series: pair })]) == [
      `{"type":"opened","id":"c"}`,
      `{"type":"clash","id":"c","first":{"series":"hygiene","date":"2027-11-30","room":"1",`
        + `"start":"2027-11-30T09:00:00+00:00","end":"2027-11-30T09:30:00+00:00"},`
        + `"second":{"series":"audit","date":"2027-11-30","room":"1",`
        + `"start":"2027-11-30T09:15:00+00:00","end":"2027-11-30T09:45:00+00:00"}}`,
    ]
  })
}

test "a skipped hour can cause a clash" with scenarios {
  query = Query {
    from: "2027-01-01",
    clock: summer_time,
    series: [every_day("a", "01:30"), every_day("b", "02:30")],
  }

  with_server(() => {
    report = json.parse(send("a", [find_clash("c", query)])[1])
    expect report.at("first").at("start").text() == "2027-03-28T02:30:00+01:00"
    expect report.at("second").at("start").text() == "2027-03-28T02:30:00+01:00"
  })
}

test "a clash between series that start together has them in the order of their names"
    with scenarios {
  with_server(() => {
    for names in [["b", "a"], ["a", "b"]] {
      pair = names.map(name => Series { name, start: "2027-03-16T09:00" })
      query = Query { from: "2027-01-01", series: pair }
      report = json.parse(send("a", [find_clash("c", query)])[1])
      expect report.at("first").at("series").text() == "a"
      expect report.at("second").at("series").text() == "b"
    }
  })
}

test "a clash that's under way as the range begins is found, unless the call names a room"
    with scenarios {
  pair: List<Series> = [
    Series { name: "a", start: "2027-03-15T23:00", minutes: 120 },
    Series { name: "b", room: "2", start: "2027-03-15T23:30", minutes: 60 },
  ]
  query = Query { from: "2027-03-16", until: "2027-03-16", series: pair }

  with_server(() => {
    report = json.parse(send("a", [find_clash("c", query)])[1])
    expect report.at("first").at("series").text() == "a"
    expect report.at("second").at("series").text() == "b"

    for room in ["1", "2"] {
      expect exchange("a", [find_clash("c", Query { ..query, room })]) == ["c opened", "c no_clash"]
    }
  })
}

test "a long search for a clash lets a stream by, and takes no credit" with scenarios {
  century = Query {
    from: "2027-01-01",
    until: "2127-01-01",
    series: [every_day("a", "09:00"), every_day("b", "09:30")],
  }

  with_server(() => {
    expect exchange("a", [
      find_clash("c", century),
      grant("c", 1),
      open("s", checkups(daily), credit: 1),
    ])
      == [
        "c opened",
        "c refused invalid",
        "s opened",
        "s checkup 2027-01-01 at 09:00",
        "c no_clash",
      ]
  })
}

test "a search for a clash needs exactly two series" with scenarios {
  with_server(() => {
    for count in [0, 1, 3] {
      several = List.filled_by(count, i => every_day("{i}", "09:00"))
      expect exchange("a", [find_clash("c", Query { from: "2027-01-01", series: several })])
        == ["c refused invalid"]
    }
  })
}
