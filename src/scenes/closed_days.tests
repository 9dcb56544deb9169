// What `if_closed` does with an occurrence on a day that isn't a working day.
import json
import time
import server/scenarios
import ../main { with_server }
import ./client { exchange, plenty, send, whole_stream }
import ./practice {
  audit, checkups, daily, easter, hygiene, march, march_with_easter, recall, shift_to_next,
  summer_time, weekly,
}
import ./requests { Query, Raw, Series, Split, find_clash, member, object, open }

const shift_to_previous = `{"then":"previous"}`
const shift_to_nearest = `{"then":"nearest"}`
const drop = `{"then":"skip"}`

const recall_on_30th = "s recall 2027-03-27 at 09:00 on 2027-03-30 shifted"
const recall_on_25th = "s recall 2027-03-27 at 09:00 on 2027-03-25 shifted"

// On Fridays in room 1, and from 27 March on Saturdays in room 2.
fn clinic(own_choice: Raw, split_choice: Raw?) -> Series {
  split = Split {
    from: "2027-03-27",
    room: "2",
    start: "2027-03-27T14:00",
    repeat: weekly,
    if_closed: split_choice,
  }

  Series {
    name: "clinic",
    start: "2027-03-19T09:00",
    repeat: weekly,
    if_closed: own_choice,
    splits: [split],
  }
}

test "a recall on a closed day goes where its if_closed says" with scenarios {
  query = march_with_easter([recall(shift_to_next)])

  with_server(() => {
    expect send("a", [open("s", query, plenty)]) == [
      `{"type":"opened","id":"s"}`,
      `{"type":"occurrence","id":"s","series":"recall","date":"2027-03-27","room":"1",`
        + `"start":"2027-03-30T09:00:00+00:00","end":"2027-03-30T09:30:00+00:00",`
        + `"closed_day":"shifted"}`,
      `{"type":"end","id":"s"}`,
    ]

    reply = json.parse(send("a", [open("s", Query { ..query, clock: summer_time }, plenty)])[1])
    expect reply.at("start").text() == "2027-03-30T09:00:00+01:00"

    expect whole_stream(march_with_easter([recall(shift_to_previous)])) == [recall_on_25th]
    expect whole_stream(march_with_easter([recall(shift_to_nearest)])) == [recall_on_25th]
    expect whole_stream(march_with_easter([recall(drop)])) == []
    expect whole_stream(march_with_easter([recall(`{"then":"keep"}`)]))
      == ["s recall 2027-03-27 at 09:00"]
  })
}

test "a shifted occurrence belongs to the range where it lands" with scenarios {
  next = march_with_easter([recall(shift_to_next)])
  previous = march_with_easter([recall(shift_to_previous)])

  with_server(() => {
    expect whole_stream(Query { ..next, from: "2027-03-30", until: "2027-03-30" })
      == [recall_on_30th]
    expect whole_stream(Query { ..next, from: "2027-03-27", until: "2027-03-27" }) == []
    expect whole_stream(Query { ..previous, from: "2027-03-25", until: "2027-03-25" })
      == [recall_on_25th]
  })
}

test "an occurrence with no working day in reach is stranded" with scenarios {
  stranded = "s recall 2027-03-27 at 09:00 stranded"
  never_open = Query { ..march([recall(shift_to_next)]), working_days: `{"weekdays":[]}` }

  with_server(() => {
    expect whole_stream(march_with_easter([recall(`{"then":"next","within":3}`)]))
      == [recall_on_30th]
    expect whole_stream(march_with_easter([recall(`{"then":"next","within":2}`)])) == [stranded]
    expect whole_stream(never_open) == [stranded]
  })
}

test "an occurrence is shifted across a whole summer, if it may go that far" with scenarios {
  dates =
    time.Date { year: 2027, month: 6, day: 1 }.through(time.Date { year: 2027, month: 8, day: 31 })
  working_days = object([member("holidays", json.encode(dates))])
  far = Series {
    name: "visit",
    start: "2027-06-01T09:00",
    if_closed: `{"then":"next","within":92}`,
  }

  short = Series { ..far, if_closed: `{"then":"next","within":91}` }
  until = "2027-09-01"

  with_server(() => {
    expect whole_stream(Query { from: "2027-09-01", until, working_days, series: [far] })
      == ["s visit 2027-06-01 at 09:00 on 2027-09-01 shifted"]
    expect whole_stream(Query { from: "2027-06-01", until, working_days, series: [short] })
      == ["s visit 2027-06-01 at 09:00 stranded"]
  })
}

test "several dates may land on one day, and one that's dropped still counts" with scenarios {
  course = Series { name: "course", start: "2027-03-25T09:00", repeat: `{"every":"day","count":6}` }
  shifting = Series { ..course, if_closed: shift_to_nearest }
  dropping = Series { ..course, if_closed: drop }

  with_server(() => {
    expect whole_stream(march_with_easter([shifting])) == [
      "s course 2027-03-25 at 09:00",
      "s course 2027-03-26 at 09:00 on 2027-03-25 shifted",
      "s course 2027-03-27 at 09:00 on 2027-03-25 shifted",
      "s course 2027-03-28 at 09:00 on 2027-03-30 shifted",
      "s course 2027-03-29 at 09:00 on 2027-03-30 shifted",
      "s course 2027-03-30 at 09:00",
    ]
    expect exchange("a", [find_clash("c", march_with_easter([shifting, audit]))])
      == ["c opened", "c no_clash"]
    expect whole_stream(Query { ..march_with_easter([dropping]), until: "2027-04-30" })
      == ["s course 2027-03-25 at 09:00", "s course 2027-03-30 at 09:00"]
  })
}

test "a series that happens once is shifted too" with scenarios {
  visit = Series { name: "visit", start: "2027-03-10T09:00", if_closed: shift_to_nearest }

  with_server(() => {
    expect whole_stream(Query { ..march([visit]), working_days: `{"holidays":["2027-03-10"]}` })
      == ["s visit 2027-03-10 at 09:00 on 2027-03-11 shifted"]
  })
}

test "skips and moves go by date, and come before if_closed" with scenarios {
  skips_its_date = Series { ..recall(shift_to_next), skips: `["2027-03-27"]` }
  skips_where_it_lands = Series { ..recall(shift_to_next), skips: `["2027-03-30"]` }
  to_sunday = `{"2027-03-27":{"start":"2027-03-28T10:00"}}`

  with_server(() => {
    expect whole_stream(march_with_easter([skips_its_date])) == []
    expect whole_stream(march_with_easter([skips_where_it_lands]))
      == [`s strays [{"name":"recall","skips":["2027-03-30"],"moves":[]}]`, recall_on_30th]

    for choice in [shift_to_next, drop] {
      expect whole_stream(march_with_easter([Series { ..recall(choice), moves: to_sunday }]))
        == ["s recall 2027-03-27 at 10:00 on 2027-03-28"]
    }
  })
}

test "a split keeps or replaces if_closed, and occurrences cross it both ways" with scenarios {
  query = Query { from: "2027-03-20", until: "2027-04-05", working_days: easter, series: [] }

  with_server(() => {
    expect whole_stream(Query { ..query, series: [clinic(shift_to_next, none)] }) == [
      "s clinic 2027-03-26 at 09:00 on 2027-03-30 shifted",
      "s clinic 2027-03-27 at 14:00 on 2027-03-30 in room 2 shifted",
      "s clinic 2027-04-03 at 14:00 on 2027-04-05 in room 2 shifted",
    ]
    expect whole_stream(Query { ..query, series: [clinic(shift_to_next, shift_to_previous)] }) == [
      "s clinic 2027-03-27 at 14:00 on 2027-03-25 in room 2 shifted",
      "s clinic 2027-03-26 at 09:00 on 2027-03-30 shifted",
      "s clinic 2027-04-03 at 14:00 on 2027-04-02 in room 2 shifted",
    ]

    // The split doesn't keep the earlier `within`.
    short_reach = clinic(`{"then":"next","within":1}`, shift_to_next)
    expect whole_stream(Query { ..query, until: "2027-03-31", series: [short_reach] }) == [
      "s clinic 2027-03-26 at 09:00 stranded",
      "s clinic 2027-03-27 at 14:00 on 2027-03-30 in room 2 shifted",
    ]
  })
}

test "a shifted occurrence clashes where it lands" with scenarios {
  later = Series { ..hygiene, start: "2027-01-05T09:15" }

  with_server(() => {
    expect send("a", [find_clash("c", march_with_easter([recall(shift_to_next), later]))]) == [
      `{"type":"opened","id":"c"}`,
      `{"type":"clash","id":"c","first":{"series":"recall","date":"2027-03-27","room":"1",`
        + `"start":"2027-03-30T09:00:00+00:00","end":"2027-03-30T09:30:00+00:00",`
        + `"closed_day":"shifted"},`
        + `"second":{"series":"hygiene","date":"2027-03-30","room":"1",`
        + `"start":"2027-03-30T09:15:00+00:00","end":"2027-03-30T09:45:00+00:00"}}`,
    ]
    expect exchange("a", [find_clash("c", march_with_easter([recall(shift_to_previous), later]))])
      == ["c opened", "c no_clash"]
  })
}

test "a series that's always dropped lets other calls by, and then ends" with scenarios {
  sundays = Series { name: "sundays", start: "2027-01-03T09:00", repeat: weekly, if_closed: drop }
  endless = Query { from: "2027-03-01", working_days: easter, series: [sundays] }

  with_server(() => {
    expect exchange("a", [open("s", endless, plenty), open("t", checkups(daily), credit: 1)])
      == ["s opened", "t opened", "t checkup 2027-01-01 at 09:00", "s end"]
  })
}

test "a mistake in if_closed is refused, and so is one in a move" with scenarios {
  choices: List<Raw> = [
    `{}`,
    `{"then":"later"}`,
    `{"then":"next","within":0}`,
    `{"then":"next","within":367}`,
    `{"then":"skip","within":3}`,
    `{"then":"keep","within":7}`,
  ]
  in_a_move = `{"2027-03-27":{"start":"2027-03-28T10:00","if_closed":{"then":"next"}}}`
  mistakes = choices.map(choice => recall(choice))
    + choices.map(choice => clinic(shift_to_next, choice))
    + [Series { ..recall(none), moves: in_a_move }]

  with_server(() => {
    for wrong in mistakes {
      query = march_with_easter([wrong, audit])
      expect exchange("a", [open("s", query, plenty)]) == ["s refused invalid"]
      expect exchange("a", [find_clash("c", query)]) == ["c refused invalid"]
    }
  })
}
