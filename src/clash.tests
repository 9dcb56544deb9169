import json
import random
import ./model
import ./query { Query }
import ./samples

fn search(query: Query, max_steps: Int) -> ClashStep {
  var clash_search = ClashSearch(query.stream(:clash))
  for _ in 0..max_steps {
    step = clash_search.step()
    if step is not :searching { return step }
  }

  :searching
}

test "a search stops when one series is over, though the other is endless" {
  query = `{"from":"2027-01-01","series":[`
    + `{"name":"a","room":"1","start":"2027-01-01T09:00","minutes":30,"repeat":{"every":"day"}},`
    + `{"name":"b","room":"1","start":"2027-01-10T09:30","minutes":30}]}`
  expect search(json.decode<Query>(query), 100) is :no_clash
}

test "a search finds the earliest overlap of all the model's pairs" (seed: u64) {
  var rng = random.new(seed)
  for _ in 0..10 {
    query = samples.any_query(edit rng, 2)
    all = model.occurrences(query)
    var clashes = List<Clash>()
    for at, second in all {
      for first in all[..at] {
        overlaps = max(first.start, second.start) < min(first.end, second.end)
        if overlaps and first.series_index != second.series_index {
          clashes.push(Clash { first, second })
        }
      }
    }

    outcome = search(query, 10_000)
    if clashes.first() is some(earliest) {
      expect outcome is :clash(found) and clashes.has(found) and found.second == earliest.second
    } else if model.is_followed_to_its_end(query) {
      expect outcome is :no_clash
    } else if outcome is :clash(found) {
      expect found.second.start >= model.horizon(query)
    }
  }
}

// The name and date of the first clash's `first`, and then those of its `second`.
fn named_clash(query: Query) -> List<(Text, Int)> {
  :clash(Clash { first, second }) = search(query, 10_000) else return []
  [first, second].map(one => (query.series[one.series_index].name, one.day))
}

test "a search finds the same clash whichever series is listed first" (seed: u64) {
  var rng = random.new(seed)
  for _ in 0..10 {
    var query = samples.any_query(edit rng, 2)
    if rng.below(2) == 0 { query.series[1].start.time = query.series[0].start.time }
    expect named_clash(query) == named_clash(Query { ..query, series: query.series.reversed() })
  }
}
