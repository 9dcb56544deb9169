// What a screen gets from two streams, where the second carries on from the first.
part of stream

// Whether two calls have the same query, with its series in one order, whatever their `after` is.
spec fn ask_the_same(a: Stream, b: Stream) -> Bool {
  identical(a.all_series, b.all_series) and ask_the_same_in_any_order(a, b)
}

// `had` is what reached the screen before its connection dropped.
pub proof fn carrying_on_repeats_and_loses_nothing(
  first: Stream,
  had: [Occurrence],
  second: Stream,
  one: Occurrence,
) {
  require ask_the_same(first, second) and had.is_prefix_of(first.lineup.released)
  require had.last() is some(last) and second.scope.after == place_of(last)

  claim if second.is_due(one) {
    every earlier in had { not is_same(earlier, one) }
  }

  claim first.is_due(one) == (had.has(one) or second.is_due(one))

  nothing_is_passed_over(first, had.size - 1, one)
  prove every earlier in had { first.is_due(earlier) }
  only_after_differs(first, second, had[had.size - 1], one)
  prove every earlier in had {
    if first.is_due(one) and is_same(earlier, one) { earlier == one }
  } by {
    a_date_has_one_occurrence(first, earlier, one)
  }
}

pub proof fn carrying_on_names_the_same_strays(first: Stream, second: Stream, one: Exception) {
  require ask_the_same(first, second)
  claim must_name(first.all_series, first.scope, one)
    == must_name(second.all_series, second.scope, one)

  prove first.scope.calendar.ranks == second.scope.calendar.ranks
}
