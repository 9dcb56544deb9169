// A request with a mistake is refused, and costs its screen nothing else. The mistakes that are
// peculiar to one subject, such as `if_closed` or `after`, are with that subject.
import json
import server/scenarios
import ../main { with_server }
import ./client { exchange, pong, send }
import ./practice { checkup, checkups, daily, summer_time, weekly }
import ./requests { Query, Series, Split, grant, last_had, object, open, ping }

// Returns each way to put one mistake in a value, at any depth, that leaves it JSON.
fn with_one_mistake(value: json.Node) -> List<Text> {
  too_deep = "[".repeat(200) + "]".repeat(200)
  var ways: List<Text> = ["1e999", `"\ud800"`, `{"a":1,"a":2}`, too_deep]
  if value.as_list() is some(items) {
    for item in items {
      ways.append(with_one_mistake(item).map(wrong => "[{wrong}]"))
    }
  }

  members = (value.as_object() else return ways).list()
  written = members.map(one => requests.member(one.name, one.value.json()))
  for at, member in members {
    ways.push(object(written + [written[at]]))
    for wrong in with_one_mistake(member.value) {
      var changed = copy written
      changed[at] = requests.member(member.name, wrong)
      ways.push(object(changed))
    }
  }

  ways
}

test "a request that isn't understood is refused, and the connection carries on" with scenarios {
  with_server(() => {
    replies = send("a", [`{"type":"dance","id":"x"}`, ping])
    expect replies.size == 2
    expect replies[0].starts_with(`{"type":"refused","id":"x","code":"invalid",`)
    expect replies[1] == pong
  })
}

test "a mistake in a request is refused, and opens nothing" with scenarios {
  namesake = Series { ..checkup, start: "2027-01-02T10:00" }
  mistakes: List<Text> = [
    open("s", checkups(daily), credit: -1),
    open("s", checkups(`{"every":"day","interval":0}`), credit: 1),
    open("s", checkups(`{"every":"day","count":0}`), credit: 1),
    open("s", checkups(`{"every":"month","positions":[0]}`), credit: 1),
    open("s", checkups(`{"every":"week","weekday":["tue"]}`), credit: 1),
    open("s", Query { from: "2027-01-01", until: "2026-12-31", series: [checkup] }, credit: 1),
    open("s", Query { from: "2027-01-01", series: [namesake, checkup] }, credit: 1),
  ]

  with_server(() => {
    for line in mistakes { expect exchange("a", [line]) == ["s refused invalid"] }
    expect exchange("a", [open("s", checkups(daily), credit: 0)]) == ["s opened"]
  })
}

test "a date that's moved twice is refused, and the screen's other streams carry on"
    with scenarios {
  moves = `{"2027-01-02":{"start":"2027-01-03T10:00"},"2027-01-02":{"start":"2027-01-03T10:00"}}`
  moved_twice = Query { from: "2027-01-01", series: [Series { ..checkup, moves }] }

  with_server(() => {
    expect exchange("a", [
      open("s", checkups(daily), credit: 0),
      open("t", moved_twice, credit: 1),
      grant("s", 1),
    ]) == ["s opened", "t refused invalid", "s checkup 2027-01-01 at 09:00"]
  })
}

test "no mistake in a line of JSON costs a screen its other streams" with scenarios {
  changed = Series {
    ..checkup,
    splits: [Split { from: "2027-02-01", start: "2027-02-01T11:00", repeat: weekly }],
    skips: `["2027-01-04"]`,
    moves: `{"2027-01-02":{"start":"2027-01-03T10:00"}}`,
  }

  query = Query {
    from: "2027-01-01",
    clock: summer_time,
    working_days: `{"holidays":["2027-01-01"]}`,
    series: [changed],
  }

  after = last_had("checkup", "2027-01-01", "2027-01-01T09:00:00Z")
  right = open("t", query, credit: 0, after: after)
  mistakes = with_one_mistake(json.parse(right).root())

  with_server(() => {
    expect exchange("a", [open("s", checkups(daily), credit: 0)]) == ["s opened"]
    for line in mistakes {
      expect exchange("a", [line]) is [reply] and reply.ends_with("refused invalid")
    }

    expect exchange("a", [right, grant("s", 1)]) == ["t opened", "s checkup 2027-01-01 at 09:00"]
  })
}
