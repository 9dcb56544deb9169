import json
import random
import ./model
import ./query { Query }
import ./samples

fn take_steps(edit stream: Stream, max_steps: Int) -> List<Occurrence> {
  var found = List<Occurrence>()
  for _ in 0..max_steps {
    match stream.step() {
      :found(occurrence) => found.push(occurrence)
      :searching => {}
      :ended => break
    }
  }

  found
}

// Lists what a query gives, as "name start" with the start's month, day and local time.
fn listed(query: Str, max_steps: Int = 10_000) -> List<Text> {
  var stream = json.decode_strict<Query>(query).stream()
  found = take_steps(edit stream, max_steps)
  found.map(one => "{stream.series_name(one)} {stream.scope.clocks.format("%m-%d %R", one.start)}")
}

test "series are merged in time order, and a tie goes to the one that's listed first" {
  query = `{"from":"2027-01-04","until":"2027-01-06","room":"1","series":[`
    + `{"name":"z","room":"1","start":"2020-01-01T09:00","minutes":30,"repeat":{"every":"day"},`
    + `"skips":["2027-01-05"]},`
    + `{"name":"a","room":"1","start":"2027-01-06T09:00","minutes":30},`
    + `{"name":"elsewhere","room":"2","start":"2027-01-05T09:00","minutes":30},`
    + `{"name":"b","room":"1","start":"2027-01-06T08:00","minutes":30}]}`
  expect listed(query) == ["z 01-04 09:00", "b 01-06 08:00", "z 01-06 09:00", "a 01-06 09:00"]
}

test "a range has what reaches into it, and not what only touches it" {
  query = `{"from":"2027-01-04","until":"2027-01-04","series":[`
    + `{"name":"before","room":"1","start":"2027-01-03T23:00","minutes":60},`
    + `{"name":"overnight","room":"1","start":"2027-01-03T23:00","minutes":61},`
    + `{"name":"refit","room":"1","start":"2026-01-03T00:01","minutes":527040},`
    + `{"name":"after","room":"1","start":"2027-01-05T00:00","minutes":60}]}`
  expect listed(query) == ["refit 01-03 00:01", "overnight 01-03 23:00"]
}

test "a rule with no dates doesn't delay the series beside it" {
  query = `{"from":"2027-01-01","series":[`
    + `{"name":"never","room":"1","start":"2027-01-01T09:00","minutes":30,`
    + `"repeat":{"every":"year","months":[2],"month_days":[30]}},`
    + `{"name":"once","room":"1","start":"2027-03-01T09:00","minutes":30}]}`
  expect listed(query, max_steps: 10) == ["once 03-01 09:00"]
}

test "a stream gives the model's occurrences, and then ends" (seed: u64) {
  var rng = random.new(seed)
  for _ in 0..10 {
    query = samples.any_query(edit rng, rng.below(5))
    var stream = query.stream()
    expect take_steps(edit stream, 10_000) == model.occurrences(query)
    expect stream.step() is :ended
  }
}
