// The dates that repeat rules give, including in short months and with `working_days_only`.
import server/scenarios
import ../main { with_server }
import ./client { plenty, refusal, send, whole_stream }
import ./practice { audit, february_30, hygiene, shift_to_next, year_2027 }
import ./requests { Query, Raw, Series, Split, find_clash, open }

const month_end_recall = Series {
  name: "a",
  start: "2026-08-31T09:00",
  repeat: `{"every":"month","interval":6}`,
}

// What a stream gives if the series "a" is at 09:00 on just these dates.
fn at_nine(dates: [Str]) -> List<Text> { dates.map(date => "s a {date} at 09:00") }

// January and February of a series from Tuesday 5 January. The 19th is a holiday.
fn two_months(repeat: Raw) -> Query {
  Query {
    from: "2027-01-01",
    until: "2027-02-28",
    working_days: `{"holidays":["2027-01-19"]}`,
    series: [Series { name: "a", start: "2027-01-05T09:00", repeat }],
  }
}

test "a start is only an occurrence if its rule gives that date" with scenarios {
  repeat = `{"every":"week","weekdays":["thu"],"count":2}`

  with_server(() => {
    expect whole_stream(year_2027([Series { name: "a", start: "2027-01-05T09:00", repeat }]))
      == at_nine(["2027-01-07", "2027-01-14"])
  })
}

test "an empty filter is the same as none" with scenarios {
  repeat = `{"every":"week","count":2,"weekdays":[],"months":[],"month_days":[],"positions":[]}`

  with_server(() => {
    expect whole_stream(year_2027([Series { name: "a", start: "2027-03-16T09:00", repeat }]))
      == at_nine(["2027-03-16", "2027-03-23"])
  })
}

test "a recall on the 31st is on the last day of February" with scenarios {
  query = Query { from: "2027-01-01", until: "2028-12-31", series: [month_end_recall] }

  with_server(() => {
    expect whole_stream(query) == at_nine(["2027-02-28", "2027-08-31", "2028-02-29", "2028-08-31"])
  })
}

test "a short month's last day is the date that's shifted, skipped or moved" with scenarios {
  shifted = Series { ..month_end_recall, if_closed: shift_to_next }
  skipped = Series { ..month_end_recall, skips: `["2027-02-28"]` }
  moved = Series { ..month_end_recall, moves: `{"2027-02-28":{"start":"2027-03-02T10:00"}}` }

  with_server(() => {
    expect whole_stream(Query { from: "2027-03-01", until: "2027-03-01", series: [shifted] })
      == ["s a 2027-02-28 at 09:00 on 2027-03-01 shifted"]
    expect whole_stream(year_2027([skipped])) == ["s a 2027-08-31 at 09:00"]
    expect whole_stream(year_2027([moved]))
      == ["s a 2027-02-28 at 10:00 on 2027-03-02", "s a 2027-08-31 at 09:00"]
  })
}

test "a short month counts, in a split too, but month_days stays exact" with scenarios {
  monthly = `{"every":"month"}`
  four = Series { name: "a", start: "2027-01-31T09:00", repeat: `{"every":"month","count":4}` }
  exact = Series { ..four, repeat: `{"every":"month","month_days":[31],"count":4}` }
  split = Split { from: "2027-03-20", start: "2027-03-31T10:00", repeat: monthly }
  changed = Series { name: "a", start: "2027-01-15T09:00", repeat: monthly, splits: [split] }

  with_server(() => {
    expect whole_stream(Query { from: "2027-01-01", series: [four] })
      == at_nine(["2027-01-31", "2027-02-28", "2027-03-31", "2027-04-30"])
    expect whole_stream(Query { from: "2027-01-01", series: [exact] })
      == at_nine(["2027-01-31", "2027-03-31", "2027-05-31", "2027-07-31"])
    expect whole_stream(Query { from: "2027-03-01", until: "2027-06-30", series: [changed] }) == [
      "s a 2027-03-15 at 09:00",
      "s a 2027-03-31 at 10:00",
      "s a 2027-04-30 at 10:00",
      "s a 2027-05-31 at 10:00",
      "s a 2027-06-30 at 10:00",
    ]
  })
}

test "a yearly rule takes the last day of a short month too" with scenarios {
  leap_day = Series { name: "a", start: "2024-02-29T09:00", repeat: `{"every":"year"}` }
  twice = Series { name: "a", start: "2027-01-30T09:00", repeat: `{"every":"year","months":[2,4]}` }
  exact = Series { ..twice, repeat: february_30 }

  with_server(() => {
    expect whole_stream(Query { from: "2027-01-01", until: "2028-12-31", series: [leap_day] })
      == at_nine(["2027-02-28", "2028-02-29"])
    expect whole_stream(year_2027([twice])) == at_nine(["2027-02-28", "2027-04-30"])
    expect whole_stream(Query { from: "2027-01-01", series: [exact] }) == []
  })
}

test "working_days_only is refused if the rule doesn't say which of them" with scenarios {
  unclear: List<Raw> = [
    `{"every":"week","interval":2,"working_days_only":true}`,
    `{"every":"month","working_days_only":true}`,
    `{"every":"year","months":[8],"working_days_only":true}`,
    `{"every":"week","weekdays":[],"working_days_only":true}`,
    `{"every":"month","month_days":[],"positions":[],"count":3,"working_days_only":true}`,
  ]
  reason =
    "must add `weekdays`, `month_days` or `positions` to `working_days_only`, to say which days"

  with_server(() => {
    for repeat in unclear {
      split = Split { from: "2027-02-01", start: "2027-02-02T09:00", repeat }
      for (wrong, path) in [
        (Series { ..hygiene, repeat }, "series[1].repeat"),
        (Series { ..hygiene, splits: [split] }, "series[1].splits[0].repeat"),
      ] {
        query = Query { from: "2027-01-01", until: "2027-02-28", series: [audit, wrong] }
        expect send("a", [open("s", query, plenty)]) == [refusal(path, reason)]
        expect send("a", [find_clash("s", query)]) == [refusal(path, reason)]
      }
    }
  })
}

test "working_days_only is accepted in a daily rule, or one that says which days" with scenarios {
  tuesdays = `{"every":"week","interval":2,"weekdays":["tue"],"working_days_only":true}`
  fortnightly = `{"every":"day","interval":14,"working_days_only":true}`
  month_ends = `{"every":"month","positions":[-1],"working_days_only":true}`
  nineteenths = `{"every":"month","month_days":[19],"working_days_only":true}`
  whole_weeks = `{"every":"week","interval":2,"count":8,"working_days_only":true,`
    + `"weekdays":["mon","tue","wed","thu","fri","sat","sun"]}`

  with_server(() => {
    for repeat in [tuesdays, fortnightly] {
      expect whole_stream(two_months(repeat)) == at_nine(["2027-01-05", "2027-02-02", "2027-02-16"])
    }

    expect whole_stream(two_months(month_ends)) == at_nine(["2027-01-29", "2027-02-26"])
    expect whole_stream(two_months(nineteenths)) == at_nine(["2027-02-19"])
    expect whole_stream(two_months(whole_weeks))
      == at_nine(["2027-01-05", "2027-01-06", "2027-01-07", "2027-01-08"])
        + at_nine(["2027-01-18", "2027-01-20", "2027-01-21", "2027-01-22"])
  })
}

test "a count of working days goes by the holidays from before the range too" with scenarios {
  repeat = `{"every":"day","working_days_only":true,"count":10}`
  query = year_2027([Series { name: "a", start: "2026-12-21T09:00", repeat }])
  since_its_start = `{"holidays":["2026-12-25","2026-12-28","2027-01-01"]}`

  with_server(() => {
    expect whole_stream(Query { ..query, working_days: since_its_start })
      == at_nine(["2027-01-04", "2027-01-05", "2027-01-06"])
    expect whole_stream(Query { ..query, working_days: `{"holidays":["2027-01-01"]}` })
      == at_nine(["2027-01-04"])
  })
}
