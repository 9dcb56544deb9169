import json

// Lists the runs that are known, as "first to last".
fn runs(working_days: Str) -> List<Text> {
  known = Closures(json.decode<WorkingDays>(working_days)).known
  known.map(run => "{days.date_of(run.first)} to {days.date_of(run.last)}")
}

test "holidays are joined across a weekend, in any order, but not across a working day" {
  expect runs(`{"holidays":["2027-03-31","2027-03-29","2027-03-26","9999-01-01"]}`)
    == ["2027-03-26 to 2027-03-29", "2027-03-31 to 2027-03-31"]
}

test "with no weekdays, the whole calendar is one run" {
  expect runs(`{"weekdays":[],"holidays":["2027-03-26"]}`) == ["0001-01-01 to 9990-12-31"]
}
