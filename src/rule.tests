import random
import ./model
import ./samples

fn walked(take walk: Walk, working_days: WorkingDays, limit: Int) -> List<time.Date> {
  var dates = List<time.Date>()
  while not walk.is_finished() and dates.size < limit {
    if walk.step(working_days) is some(day) { dates.push(days.date_of(day)) }
  }

  dates
}

fn date(text: Str) -> Date { time.Date.parse(text) else panic("not a date") }

fn first_three(rule: Str, start: Str, from: Str = "0001-01-01", working_days: Str = "\{}") -> Text {
  parsed = Frozen.of(json.decode_strict<Rule>(rule))
  worked = json.decode<WorkingDays>(working_days)
  walk = Walk(parsed, date(start), worked, days.day_of(date(from)), days.last_day)
  walked(walk, worked, 3).map(found => "{found}").join(" ")
}

test "every other Tuesday keeps its rhythm, wherever the range begins" {
  rule = `{"every":"week","interval":2}`
  expect first_three(rule, "2027-01-05") == "2027-01-05 2027-01-19 2027-02-02"
  expect first_three(rule, "2027-01-05", "2027-01-12") == "2027-01-19 2027-02-02 2027-02-16"
  expect first_three(rule, "2027-01-05", "2827-01-01") == "2827-01-05 2827-01-19 2827-02-02"
}

test "the last working day of the month avoids weekends and holidays" {
  rule = `{"every":"month","working_days_only":true,"positions":[-1]}`
  expect first_three(rule, "2027-05-01") == "2027-05-31 2027-06-30 2027-07-30"

  six_days = `{"weekdays":["mon","tue","wed","thu","fri","sat"],"holidays":["2027-05-31"]}`
  expect first_three(rule, "2027-05-01", working_days: six_days)
    == "2027-05-29 2027-06-30 2027-07-31"
}

test "a position counts the days before the start too" {
  second_tuesday = `{"every":"month","weekdays":["tue"],"positions":[2]}`
  expect first_three(second_tuesday, "2027-01-10") == "2027-01-12 2027-02-09 2027-03-09"
}

test "a month that's too short for the start's day gives its last, unless the rule names the day" {
  expect first_three(`{"every":"month"}`, "2027-01-31") == "2027-01-31 2027-02-28 2027-03-31"
  expect first_three(`{"every":"month"}`, "2027-02-28") == "2027-02-28 2027-03-28 2027-04-28"
  expect first_three(`{"every":"year","interval":4}`, "2096-02-29")
    == "2096-02-29 2100-02-28 2104-02-29"
  expect first_three(`{"every":"year","months":[1,2,3],"positions":[2]}`, "2027-01-30")
    == "2027-02-28 2028-02-29 2029-02-28"

  expect first_three(`{"every":"month","month_days":[31]}`, "2027-01-31")
    == "2027-01-31 2027-03-31 2027-05-31"
  expect first_three(`{"every":"year","months":[2],"month_days":[29]}`, "2096-02-29")
    == "2096-02-29 2104-02-29 2108-02-29"
}

test "a count runs from the start, and `until` includes its date" {
  expect first_three(`{"every":"day","count":10}`, "2027-01-01", "2027-01-10") == "2027-01-10"
  expect first_three(`{"every":"day","until":"2027-01-02"}`, "2027-01-01")
    == "2027-01-01 2027-01-02"
}

test "a rule that never gives a date comes to an end" {
  rule = each(
    `{"every":"year","months":[2],"month_days":[30]}`,
    `{"every":"day","interval":7,"weekdays":["wed"]}`,
    `{"every":"month","weekdays":["mon"],"positions":[6]}`,
    `{"every":"month","weekdays":[],"positions":[2]}`,
  )
  expect first_three(rule, "2027-01-05") == ""
}

test "rules work at the ends of the calendar" {
  expect first_three(`{"every":"week"}`, "0001-01-01") == "0001-01-01 0001-01-08 0001-01-15"

  period = each(Period.all).name
  expect first_three(`{"positions":[-1],"every":"` + period + `"}`, "9990-12-31") == "9990-12-31"
  rare = `{"interval":1000000,"every":"` + period + `"}`
  expect first_three(rare, "9000-01-01") == "9000-01-01"
  expect first_three(rare, "9000-01-01", "9002-01-01") == ""
}

fn compare_with_model(edit rng: random.Rng, start_spread: Int) {
  era = samples.any_era(edit rng, 900)
  rule = samples.repeat_rule(edit rng, era)
  working_days = samples.working_days(edit rng, era)
  start = model.plus_clamped(era.first, 400 - rng.below(start_spread))
  first = samples.date(edit rng, era)
  last = model.plus_clamped(first, rng.below(900))

  walk = Walk(Frozen.of(rule), start, working_days, days.day_of(first), days.day_of(last))
  expected = model.dates(rule, start, working_days, last).filter(found => found >= first)
  expect walked(walk, working_days, Int.max_value()) == expected
}

test "a walk gives the model's dates" (seed: u64) {
  var rng = random.new(seed)
  for _ in 0..10 { compare_with_model(edit rng, 401) }
}

test "a walk gives the model's dates a century after its rule began" (seed: u64) {
  var rng = random.new(seed)
  compare_with_model(edit rng, 40_000)
}
