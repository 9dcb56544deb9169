// The local times that a screen is given when the clocks change.
import server/scenarios
import ../main { with_server }
import ./client { plenty, send }
import ./practice { hygiene, summer_time, year_2027 }
import ./requests { Query, Series, open }

test "every other Tuesday stays at 09:00 when the clocks go forward" with scenarios {
  query = Query { from: "2027-03-10", until: "2027-03-31", clock: summer_time, series: [hygiene] }

  with_server(() => {
    expect send("a", [open("s", query, credit: 5)]) == [
      `{"type":"opened","id":"s"}`,
      `{"type":"occurrence","id":"s","series":"hygiene","date":"2027-03-16","room":"1",`
        + `"start":"2027-03-16T09:00:00+00:00","end":"2027-03-16T09:30:00+00:00"}`,
      `{"type":"occurrence","id":"s","series":"hygiene","date":"2027-03-30","room":"1",`
        + `"start":"2027-03-30T09:00:00+01:00","end":"2027-03-30T09:30:00+01:00"}`,
      `{"type":"end","id":"s"}`,
    ]
  })
}

test "an occurrence that spans a clock change lasts its minutes in real time" with scenarios {
  clock = `{"offset":0,"changes":[{"at":"2027-03-28T01:00Z","offset":60},`
    + `{"at":"2027-10-31T01:00Z","offset":0}]}`
  pair: List<Series> = [
    Series { name: "spring", start: "2027-03-28T00:30", minutes: 60 },
    Series { name: "autumn", start: "2027-10-31T01:30", minutes: 60 },
  ]

  with_server(() => {
    expect send("a", [open("s", Query { ..year_2027(pair), clock }, plenty)]) == [
      `{"type":"opened","id":"s"}`,
      `{"type":"occurrence","id":"s","series":"spring","date":"2027-03-28","room":"1",`
        + `"start":"2027-03-28T00:30:00+00:00","end":"2027-03-28T02:30:00+01:00"}`,
      `{"type":"occurrence","id":"s","series":"autumn","date":"2027-10-31","room":"1",`
        + `"start":"2027-10-31T01:30:00+01:00","end":"2027-10-31T01:30:00+00:00"}`,
      `{"type":"end","id":"s"}`,
    ]
  })
}
