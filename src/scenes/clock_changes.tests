// The local times that a screen is given when the clocks change.
import server/scenarios
import ../main { with_server }
import ./client { send }
import ./practice { hygiene, summer_time }
import ./requests { Query, open }

test "every other Tuesday stays at 09:00 when the clocks go forward" with scenarios {
  query = Query { from: "2027-03-10", until: "2027-03-31", clock: summer_time, series: [hygiene] }

  with_server(() => {
    expect send("a", [open("s", query, credit: 5)]) == [
      `{"type":"opened","id":"s"}`,
      `{"type":"occurrence","id":"s","series":"hygiene","date":"2027-03-16","room":"1",`
        + `"start":"2027-03-16T09:00:00+00:00","end":"2027-03-16T09:30:00+00:00"}`,
      `{"type":"occurrence","id":"s","series":"hygiene","date":"2027-03-30","room":"1",`
        + `"start":"2027-03-30T09:00:00+01:00","end":"2027-03-30T09:30:00+01:00"}`,
      `{"type":"end","id":"s"}`,
    ]
  })
}
