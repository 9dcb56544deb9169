// Streams that carry on with `after`, and the order of occurrences that start together, on which
// that depends. The ways to write `after.start` are in src/times.tests.
import server/scenarios
import ../main { with_server }
import ./client { exchange, plenty, whole_stream }
import ./practice {
  audit, checkups, daily, hygiene, march, march_with_easter, recall, shift_to_next, summer_time,
  year_2027,
}
import ./requests { Query, Raw, Series, find_clash, grant, last_had, member, message, open }

const moved_hygiene = Series { ..hygiene, moves: `{"2027-03-02":{"start":"2027-03-11T14:00"}}` }

// The query in README.md's example, up to 30 April.
const spring = Query {
  from: "2027-03-10",
  until: "2027-04-30",
  room: "1",
  clock: summer_time,
  series: [moved_hygiene, audit],
}

const all_of_spring: List<Text> = [
  "s hygiene 2027-03-02 at 14:00 on 2027-03-11",
  "s hygiene 2027-03-16 at 09:00",
  "s hygiene 2027-03-30 at 09:00",
  "s audit 2027-03-31 at 16:00",
  "s hygiene 2027-04-13 at 09:00",
  "s hygiene 2027-04-27 at 09:00",
  "s audit 2027-04-30 at 16:00",
]

const after_16_march =
  `{"series":"hygiene","date":"2027-03-16","start":"2027-03-16T09:00:00+00:00"}`

// A query of series that each happen once, at 09:00 on 16 March.
fn tied(names: [Str]) -> Query {
  march(names.map(name => Series { name, start: "2027-03-16T09:00" }))
}

fn replies_for_ties(names: [Str]) -> List<Text> {
  names.map(name => "s {name} 2027-03-16 at 09:00")
}

test "a screen carries on where it left off, and spends no credit on what it had" with scenarios {
  with_server(() => {
    expect whole_stream(spring) == all_of_spring
    expect exchange("a", [open("s", spring, credit: 2, after: after_16_march)])
      == ["s opened"] + all_of_spring[2..4]
    expect exchange("a", [grant("s", 10)]) == all_of_spring[4..] + ["s end"]
  })
}

test "a screen can carry on from a moved occurrence, or from outside the range" with scenarios {
  with_server(() => {
    for (after, left) in [
      (last_had("hygiene", "2027-03-02", "2027-03-11T14:00:00+00:00"), 6),
      (last_had("audit", "2027-04-30", "2027-04-30T16:00:00+01:00"), 0),
      (last_had("hygiene", "2027-01-05", "2027-01-05T09:00:00+00:00"), 7),
      (last_had("hygiene", "9990-12-31", "0000-01-01T00:00:00Z"), 7),
      (last_had("hygiene", "0001-01-01", "9999-12-31T23:59:00Z"), 0),
    ] {
      expect whole_stream(spring, after) == all_of_spring.last_items(left)
    }
  })
}

test "`after` is an instant, whatever offset its start has" with scenarios {
  with_server(() => {
    for start in ["30T09:00:00+01:00", "30T08:00:00Z", "29T08:01:00-23:59", "30T09:00+01:00"] {
      expect whole_stream(spring, last_had("hygiene", "2027-03-30", "2027-03-{start}"))
        == all_of_spring[3..]
    }

    expect whole_stream(spring, last_had("hygiene", "2027-03-30", "2027-03-30T08:59:00+01:00"))
      == all_of_spring[2..]
  })
}

test "`after` needn't still exist, and what began before it is left out" with scenarios {
  skipped = Series { ..moved_hygiene, skips: `["2027-03-16"]` }
  under_way = Series { name: "visit", start: "2027-03-15T09:00", minutes: 2880 }

  with_server(() => {
    expect whole_stream(Query { ..spring, series: [skipped, audit] }, after_16_march)
      == all_of_spring[2..]
    expect whole_stream(Query { ..spring, series: spring.series + [under_way] }, after_16_march)
      == all_of_spring[2..]
  })
}

test "carrying on misses what was moved to before `after`" with scenarios {
  query = year_2027([
    Series {
      name: "a",
      start: "2027-03-16T09:00",
      repeat: `{"every":"day","count":3}`,
      moves: `{"2027-03-17":{"start":"2027-03-16T08:00"}}`,
    },
  ])

  with_server(() => {
    expect whole_stream(query) == [
      "s a 2027-03-17 at 08:00 on 2027-03-16",
      "s a 2027-03-16 at 09:00",
      "s a 2027-03-18 at 09:00",
    ]
    expect whole_stream(query, last_had("a", "2027-03-16", "2027-03-16T09:00Z"))
      == ["s a 2027-03-18 at 09:00"]
  })
}

test "a shifted occurrence is before or after `after` by where it lands" with scenarios {
  query = march_with_easter([
    Series { name: "recall", start: "2027-03-27T10:00", if_closed: shift_to_next },
    Series { name: "urgent", start: "2027-03-28T12:00" },
  ])

  with_server(() => {
    expect whole_stream(query, last_had("urgent", "2027-03-28", "2027-03-28T12:00:00+00:00"))
      == ["s recall 2027-03-27 at 10:00 on 2027-03-30 shifted"]
  })
}

test "strays from before `after` are still named" with scenarios {
  after = last_had("hygiene", "2027-03-30", "2027-03-30T09:00:00+01:00")
  stray_skip = Series { ..moved_hygiene, skips: `["2027-03-17"]` }

  // This one's own date is outside the range, so it's only named for where it would land.
  stray_move = Series { ..hygiene, moves: `{"2027-03-03":{"start":"2027-03-11T14:00"}}` }

  with_server(() => {
    expect whole_stream(Query { ..spring, series: [stray_skip, audit] }, after)
      == [`s strays [{"name":"hygiene","skips":["2027-03-17"],"moves":[]}]`] + all_of_spring[3..]
    expect whole_stream(Query { ..spring, series: [stray_move, audit] }, after)
      == [`s strays [{"name":"hygiene","skips":[],"moves":["2027-03-03"]}]`] + all_of_spring[3..]
  })
}

test "carrying on centuries into a stream lets other calls by" with scenarios {
  huddle = Series { name: "huddle", start: "2027-01-01T08:30", repeat: daily }
  counted = Series { ..huddle, repeat: `{"every":"day","count":9999999}` }
  in_9000 = last_had("huddle", "9000-01-01", "9000-01-01T08:30:00+00:00")
  in_2500 = last_had("huddle", "2500-01-01", "2500-01-01T08:30:00+00:00")
  other = open("s", checkups(daily), credit: 1)

  with_server(() => {
    far = open("far", Query { from: "2027-01-01", series: [huddle] }, credit: 1, after: in_9000)
    expect exchange("a", [far, other]) == [
      "far opened",
      "far huddle 9000-01-02 at 08:30",
      "s opened",
      "s checkup 2027-01-01 at 09:00",
    ]

    // A rule with a count can't jump there.
    slow = open("far", Query { from: "2027-01-01", series: [counted] }, credit: 1, after: in_2500)
    expect exchange("b", [slow, other]) == [
      "far opened",
      "s opened",
      "s checkup 2027-01-01 at 09:00",
      "far huddle 2500-01-02 at 08:30",
    ]
  })
}

test "a mistake in `after` is refused, and so is `after` in a search for a clash" with scenarios {
  endings = ["T09:00", "T09:00:00", "T09:00:30Z", "T09:00:00.001Z", "T09:00:00.000000001Z", "Z"]
  others: List<Raw> = [
    `{"date":"2027-03-16","start":"2027-03-16T09:00:00+00:00"}`,
    `{"series":"hygiene","start":"2027-03-16T09:00:00+00:00"}`,
    `{"series":"hygiene","date":"2027-03-16"}`,
    `{"series":"nobody","date":"2027-03-16","start":"2027-03-16T09:00:00+00:00"}`,
    `{"series":"hygiene","date":"2027-02-30","start":"2027-03-16T09:00:00+00:00"}`,
    `{"series":"hygiene","room":"1","date":"2027-03-16","start":"2027-03-16T09:00:00+00:00"}`,
  ]
  mistakes = endings.map(ending => last_had("hygiene", "2027-03-16", "2027-03-16{ending}")) + others

  with_server(() => {
    for after in mistakes {
      expect exchange("a", [open("s", spring, plenty, after)]) == ["s refused invalid"]
    }

    with_after = message("clash", "c", spring.members() + [member("after", after_16_march)])
    expect exchange("a", [with_after]) == ["c refused invalid"]
    expect exchange("a", [find_clash("c", spring)]) == ["c opened", "c no_clash"]
  })
}

test "occurrences that start together come in the order of their names' bytes" with scenarios {
  with_server(() => {
    expect whole_stream(tied(["b", "a", "B", "9", "10"]))
      == replies_for_ties(["10", "9", "B", "a", "b"])
    expect whole_stream(tied(["😀", "～", "é", "za", "z"]))
      == replies_for_ties(["z", "za", "é", "～", "😀"])
  })
}

test "a screen carries on from a tie, however it lists its series" with scenarios {
  with_server(() => {
    for query in [tied(["b", "a", "B", "9", "10"]), tied(["10", "9", "B", "a", "b"])] {
      expect whole_stream(query, last_had("B", "2027-03-16", "2027-03-16T09:00:00+00:00"))
        == replies_for_ties(["a", "b"])
      expect whole_stream(query, last_had("b", "2027-03-16", "2027-03-16T09:00:00+00:00")) == []
    }
  })
}

test "a screen that was cut off among occurrences that start together gets the rest of them"
    with scenarios {
  course = Series {
    name: "course",
    start: "2027-03-28T09:00",
    repeat: `{"every":"day","count":3}`,
    if_closed: shift_to_next,
  }

  query = march_with_easter([recall(shift_to_next), course])
  all: List<Text> = [
    "s course 2027-03-28 at 09:00 on 2027-03-30 shifted",
    "s course 2027-03-29 at 09:00 on 2027-03-30 shifted",
    "s course 2027-03-30 at 09:00",
    "s recall 2027-03-27 at 09:00 on 2027-03-30 shifted",
  ]

  with_server(() => {
    for at, (name, day) in [("course", 28), ("course", 29), ("course", 30), ("recall", 27)] {
      after = last_had(name, "2027-03-{day}", "2027-03-30T09:00:00+00:00")
      expect whole_stream(query, after) == all[at + 1..]
    }
  })
}
