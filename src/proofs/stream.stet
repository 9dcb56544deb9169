// Lemmas for Stream.step, and for the promises about streams.
part of stream

// Nothing that's still to be found comes before the frontier of the slowest search.
proof fn slowest_search_is_the_limit(stream: Stream) {
  spec searches = stream.searches.items()

  claim every one: Occurrence {
    if stream.expansions.get(one.series_index) is some(own)
        and is_regular(own.series, stream.scope, one)
        and not own.has_passed(one.day) {
      searches.first() is some(slowest) and not place_of(one).is_before(slowest.frontier)
    }
  } by {
    own = stream.expansions[one.series_index]
    part_index = series_spec.part_on(own.series, one.day)
    expansion.what_is_owed_is_searched_for(own, stream.scope, one)
    prove has_search(searches, one.series_index, part_index)
  }

  claim every own in stream.expansions {
    if searches.is_empty() { own.is_finished() }
  } by {
    if searches.is_empty() { expansion.is_finished_with_its_parts(own) }
  }
}

proof fn only_after_differs(first: Stream, second: Stream, last: Occurrence, one: Occurrence) {
  require ask_the_same(first, second), first.is_due(last), second.scope.after == place_of(last)
  claim second.is_due(one) == (first.is_due(one) and not is_in_order(one, last))

  prove first.scope.calendar.ranks == second.scope.calendar.ranks
}

proof fn a_date_has_one_occurrence(stream: Stream, a: Occurrence, b: Occurrence) {
  claim if stream.is_due(a) and stream.is_due(b) and is_same(a, b) { a == b }
}
