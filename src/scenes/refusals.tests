// A request with a mistake is refused, and costs its screen nothing else. The mistakes that are
// peculiar to one subject, such as `if_closed` or `after`, are with that subject.
import json
import server/scenarios
import ../main { with_server }
import ./client { exchange, plenty, pong, send, whole_stream }
import ./practice { checkup, checkups, daily, summer_time, weekly, year_2027 }
import ./requests { Query, Series, Split, grant, last_had, object, open, ping }

const visit = Series { name: "a", start: "2027-03-16T09:00" }

// Returns each way to put one mistake in a value, at any depth, that leaves it JSON.
fn with_one_mistake(value: json.Node) -> List<Text> {
  too_deep = "[".repeat(200) + "]".repeat(200)
  var ways: List<Text> = ["1e999", `"\ud800"`, `{"a":1,"a":2}`, too_deep]
  if value.as_list() is some(items) {
    for item in items {
      ways.append(with_one_mistake(item).map(wrong => "[{wrong}]"))
    }
  }

  members = (value.as_object() else return ways).list()
  written = members.map(one => requests.member(one.name, one.value.json()))
  for at, member in members {
    ways.push(object(written + [written[at]]))
    for wrong in with_one_mistake(member.value) {
      var changed = copy written
      changed[at] = requests.member(member.name, wrong)
      ways.push(object(changed))
    }
  }

  ways
}

test "a request that isn't understood is refused, and the connection carries on" with scenarios {
  with_server(() => {
    replies = send("a", [`{"type":"dance","id":"x"}`, ping])
    expect replies.size == 2
    expect replies[0].starts_with(`{"type":"refused","id":"x","code":"invalid",`)
    expect replies[1] == pong
  })
}

test "a mistake in a request is refused, and opens nothing" with scenarios {
  namesake = Series { ..checkup, start: "2027-01-02T10:00" }
  mistakes: List<Text> = [
    open("s", checkups(daily), credit: -1),
    open("s", checkups(`{"every":"day","interval":0}`), credit: 1),
    open("s", checkups(`{"every":"day","count":0}`), credit: 1),
    open("s", checkups(`{"every":"month","positions":[0]}`), credit: 1),
    open("s", checkups(`{"every":"week","weekday":["tue"]}`), credit: 1),
    open("s", Query { from: "2027-01-01", until: "2026-12-31", series: [checkup] }, credit: 1),
    open("s", Query { from: "2027-01-01", series: [namesake, checkup] }, credit: 1),
  ]

  with_server(() => {
    for line in mistakes { expect exchange("a", [line]) == ["s refused invalid"] }
    expect exchange("a", [open("s", checkups(daily), credit: 0)]) == ["s opened"]
  })
}

test "an id, a name and a room each have 1 to 200 bytes" with scenarios {
  longest = "é".repeat(100)
  wrong_sizes: List<Text> = [longest + "a", ""]

  with_server(() => {
    expect exchange("a", [open(longest, year_2027([visit]), plenty)])
      == ["{longest} opened", "{longest} a 2027-03-16 at 09:00", "{longest} end"]
    expect whole_stream(year_2027([Series { ..visit, name: longest }]))
      == ["s {longest} 2027-03-16 at 09:00"]
    expect whole_stream(year_2027([Series { ..visit, room: longest }]))
      == ["s a 2027-03-16 at 09:00 in room {longest}"]

    for wrong in wrong_sizes {
      expect exchange("a", [
        open(wrong, year_2027([visit]), plenty),
        open("s", year_2027([Series { ..visit, name: wrong }]), plenty),
        open("s", year_2027([Series { ..visit, room: wrong }]), plenty),
      ]) == ["{wrong} refused invalid", "s refused invalid", "s refused invalid"]
    }
  })
}

test "an occurrence lasts 366 days at most" with scenarios {
  longest = open("s", year_2027([Series { ..visit, minutes: 527_040 }]), plenty)
  too_long = open("s", year_2027([Series { ..visit, minutes: 527_041 }]), plenty)

  with_server(() => {
    expect json.parse(send("a", [longest])[1]).at("end").text() == "2028-03-16T09:00:00+00:00"
    expect exchange("a", [too_long]) == ["s refused invalid"]
  })
}

test "a weekday, a skip or a holiday that's listed twice is refused" with scenarios {
  mistakes: List<Query> = [
    year_2027([Series { ..visit, repeat: `{"every":"week","weekdays":["tue","tue"]}` }]),
    year_2027([Series { ..visit, skips: `["2027-03-16","2027-03-16"]` }]),
    Query { ..year_2027([visit]), working_days: `{"holidays":["2027-01-01","2027-01-01"]}` },
  ]

  with_server(() => {
    for query in mistakes {
      expect exchange("a", [open("s", query, plenty)]) == ["s refused invalid"]
    }
  })
}

test "a date that's moved twice is refused, and the screen's other streams carry on"
    with scenarios {
  moves = `{"2027-01-02":{"start":"2027-01-03T10:00"},"2027-01-02":{"start":"2027-01-03T10:00"}}`
  moved_twice = Query { from: "2027-01-01", series: [Series { ..checkup, moves }] }

  with_server(() => {
    expect exchange("a", [
      open("s", checkups(daily), credit: 0),
      open("t", moved_twice, credit: 1),
      grant("s", 1),
    ]) == ["s opened", "t refused invalid", "s checkup 2027-01-01 at 09:00"]
  })
}

test "no mistake in a line of JSON costs a screen its other streams" with scenarios {
  changed = Series {
    ..checkup,
    splits: [Split { from: "2027-02-01", start: "2027-02-01T11:00", repeat: weekly }],
    skips: `["2027-01-04"]`,
    moves: `{"2027-01-02":{"start":"2027-01-03T10:00"}}`,
  }

  query = Query {
    from: "2027-01-01",
    clock: summer_time,
    working_days: `{"holidays":["2027-01-01"]}`,
    series: [changed],
  }

  after = last_had("checkup", "2027-01-01", "2027-01-01T09:00:00Z")
  right = open("t", query, credit: 0, after: after)
  mistakes = with_one_mistake(json.parse(right).root())

  with_server(() => {
    expect exchange("a", [open("s", checkups(daily), credit: 0)]) == ["s opened"]
    for line in mistakes {
      expect exchange("a", [line]) is [reply] and reply.ends_with("refused invalid")
    }

    expect exchange("a", [right, grant("s", 1)]) == ["t opened", "s checkup 2027-01-01 at 09:00"]
  })
}
