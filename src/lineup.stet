// Holds the occurrences that a stream has found, until it's their turn to be sent.
import ./days { Day }
import ./occurrence { Occurrence }

// A point in a stream's order. `rank` stands for a series' name, and is quicker to compare.
pub data Place { start: Moment, rank: Size, day: Day }

pub fn Place.is_before(self, other: Place) -> Bool {
  if @start != other.start { return @start < other.start }
  if @rank != other.rank { @rank < other.rank } else { @day < other.day }
}

pub fn place_of(one: Occurrence) -> Place {
  Place { start: one.start, rank: one.rank, day: one.day }
}

fn comes_before(a: Occurrence, b: Occurrence) -> Bool { place_of(a).is_before(place_of(b)) }

pub spec fn is_same(a: Occurrence, b: Occurrence) -> Bool {
  a.series_index == b.series_index and a.day == b.day
}

pub spec fn is_in_order(a: Occurrence, b: Occurrence) -> Bool {
  if a.start != b.start { return a.start < b.start }
  if a.rank != b.rank { a.rank < b.rank } else { a.day <= b.day }
}

spec fn has_no_repeats(all: [Occurrence]) -> Bool {
  all.all_distinct(one => (one.series_index, one.day))
}

pub type Lineup {
  waiting: Heap<Occurrence> = Heap(),
  last_ends: Map<Size, Moment> = Map(),  // by the series' index
  pub readonly added: ProofOnly<List<Occurrence>> = proof_only([]),
  pub readonly released: ProofOnly<List<Occurrence>> = proof_only([]),
}
  // Nothing is lost or made up here, and no occurrence is added twice.
  claim is_permutation(@released + @waiting.items(), @added)
  claim has_no_repeats(@added)

  // Occurrences are released in time order, and ties in order of rank and then of date.
  claim every j in 0..@released.size {
    every i in 0..j { is_in_order(@released[i], @released[j]) }
  }
  claim every gone in @released {
    every left in @waiting.items() { is_in_order(gone, left) }
  }
  claim is_heap(@waiting.items(), comes_before)

  claim every one in @added {
    @last_ends.get(one.series_index) is some(end) and one.end <= end
  }

pub fn Lineup.new() -> Lineup {
  claim result.added.is_empty() and result.released.is_empty()

  Lineup {}
}

pub fn Lineup.add(edit self, found: Occurrence) {
  proved require every one in @added { not is_same(one, found) }
  proved require every gone in @released { is_in_order(gone, found) }
  claim @added == old @added + [found] and @released == old @released

  @last_ends[found.series_index] = max(@last_ends.get(found.series_index) else found.end, found.end)
  @added = proof_only(@added + [found])
  @waiting.push(found, comes_before)
}

// Returns the earliest occurrence if it comes before the limit, or if there's no limit.
pub fn Lineup.release_before(edit self, limit: Place?) -> Occurrence? {
  claim @added == old @added
  claim if result is some(first) {
    @released == old @released + [first] and @added.has(first)
  } else {
    @released == old @released
  }

  claim if result is some(first) and limit is some(place) { place_of(first).is_before(place) }
  claim if result is some(first) {
    every gone in old @released { not is_same(gone, first) }
  }

  claim if result is none and limit is none { is_permutation(@released, @added) }

  earliest = place_of(try @waiting.peek())
  if limit is some(place) and not earliest.is_before(place) { return none }
  first = try @waiting.pop(comes_before)
  @released = proof_only(@released + [first])
  first
}

// Returns whether all that has been added of a series ends by `moment`.
pub fn Lineup.all_end_by(self, series_index: Size, moment: Moment) -> Bool {
  claim if result {
    every one in @added { one.series_index != series_index or one.end <= moment }
  }

  not (@last_ends.get(series_index) is some(end) and end > moment)
}
