import json
import random
import time
import ./model
import ./samples

// Says where a date lands, as "date mark".
fn landed(choice: IfClosed, working_days: Str, date: Str) -> Text {
  day = days.day_of(json.decode<days.Date>(json.quote(date)))
  worked = json.decode<WorkingDays>(working_days)
  landing = choice.land(worked, Closures(worked), day) else return "dropped"
  "{days.date_of(landing.day)} {landing.closed_day?.name else "unmarked"}"
}

const easter = `{"holidays":["2027-03-26","2027-03-29"]}`

test "each action does as it says on a closed day, and nothing on a working day" {
  expect Action.all.map(then => landed(IfClosed { then }, easter, "2027-03-27")) == [
    "2027-03-27 unmarked",
    "dropped",
    "2027-03-30 shifted",
    "2027-03-25 shifted",
    "2027-03-25 shifted",
  ]
  expect landed(IfClosed { then: each(Action.all) }, easter, "2027-03-25") == "2027-03-25 unmarked"
}

test "a tie for the nearest goes to the later day" {
  expect landed(IfClosed { then: :nearest }, `{"holidays":["2027-03-10"]}`, "2027-03-10")
    == "2027-03-11 shifted"
}

test "an occurrence is shifted seven days at most, unless it says otherwise" {
  mondays = `{"weekdays":["mon"],"holidays":["2027-03-29"]}`
  expect landed(IfClosed { then: :next }, mondays, "2027-03-29") == "2027-04-05 shifted"
  expect landed(IfClosed { then: :next }, mondays, "2027-03-28") == "2027-03-28 stranded"
  expect landed(IfClosed { then: :next, within: 8 }, mondays, "2027-03-28") == "2027-04-05 shifted"
  expect landed(IfClosed { then: :previous }, mondays, "2027-03-29") == "2027-03-22 shifted"
  expect landed(IfClosed { then: :previous }, mondays, "2027-03-30") == "2027-03-30 stranded"
}

test "nothing is shifted outside the years 1 to 9990" {
  ends = `{"weekdays":["mon","tue","wed","thu","fri","sat","sun"],`
    + `"holidays":["0001-01-01","0001-01-02","9990-12-30","9990-12-31"]}`
  expect landed(IfClosed { then: :previous }, ends, "0001-01-01") == "0001-01-01 stranded"
  expect landed(IfClosed { then: :nearest }, ends, "0001-01-01") == "0001-01-03 shifted"
  expect landed(IfClosed { then: :next }, ends, "9990-12-31") == "9990-12-31 stranded"
  expect landed(IfClosed { then: :nearest }, ends, "9990-12-31") == "9990-12-29 shifted"
}

test "a date lands where the model's does, whether or not the closures are known" (seed: u64) {
  var rng = random.new(seed)
  era = samples.any_era(edit rng, 90)
  working_days = samples.working_days_with_closures(edit rng, era)
  closures = if each(true, false) { Closures(working_days) } else { Closures.unknown() }
  for _ in 0..100 {
    choice = samples.any_if_closed(edit rng)
    date = samples.date(edit rng, era)
    landing = choice.land(working_days, closures, days.day_of(date))
    expect landing.map(one => (time.Date.from_day_number(one.day), one.closed_day))
      == model.landing(choice, working_days, date)
  }
}
