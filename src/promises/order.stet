// The order of a stream, and that the request's order of series has no effect on it.
part of stream

// The order that a stream is proved to keep is that of start, then of name, then of date.
pub proof fn ties_go_by_name(stream: Stream, a: Occurrence, b: Occurrence) {
  spec all = stream.all_series

  require stream.is_ranked_by_name()

  claim if stream.is_due(a) and stream.is_due(b) {
    is_in_order(a, b)
        == ((a.start, all[a.series_index].name, a.day)
          <= (b.start, all[b.series_index].name, b.day))
      and (a.rank == b.rank) == (a.series_index == b.series_index)
  }

  if stream.is_due(a) and stream.is_due(b) {
    ranks.are_in_order_of_name(stream.scope.calendar.ranks, all, a.series_index, b.series_index)
  }
}

// Whatever is due by the time of a released occurrence has been released by then, even in a tie.
pub proof fn nothing_is_passed_over(stream: Stream, at: Size, one: Occurrence) {
  spec released = stream.lineup.released

  require stream.is_ranked_by_name(), at < released.size

  claim if stream.is_due(one) and is_in_order(one, released[at]) { released[..at + 1].has(one) }

  prove stream.is_due(released[at])
  a_date_has_one_occurrence(stream, released[at], one)
  ties_go_by_name(stream, one, released[at])
  if stream.is_due(one) and is_in_order(one, released[at]) and one != released[at] {
    prove stream.lineup.added.has(one)
    prove released.has(one)
  }
}

// Whether two calls have the same query, whatever their `after` is and however they list their
// series.
spec fn ask_the_same_in_any_order(a: Stream, b: Stream) -> Bool {
  is_permutation(a.all_series, b.all_series)
    and a.is_ranked_by_name()
    and b.is_ranked_by_name()
    and identical(a.scope.calendar.working_days, b.scope.calendar.working_days)
    and (a.scope.calendar.clocks, a.scope.room) == (b.scope.calendar.clocks, b.scope.room)
    and (a.scope.from, a.scope.until) == (b.scope.from, b.scope.until)
}

// Each occurrence of one stream is in the other, at the same place in the order. Only its series'
// index differs. A name's rank is the same too, so both read an `after` in the same way.
pub proof fn listing_order_changes_nothing(a: Stream, b: Stream, one: Occurrence, name: Str) {
  require ask_the_same_in_any_order(a, b) and a.scope.after == b.scope.after

  claim ranks.of_name(a.all_series, name) == ranks.of_name(b.all_series, name)
  claim if a.is_due(one) {
    any series_index in 0..b.all_series.size {
      identical(b.all_series[series_index], a.all_series[one.series_index])
        and b.is_due(Occurrence { ..one, series_index })
    }
  }

  if a.is_due(one) {
    own = a.all_series[one.series_index]
    prove any other in b.all_series { identical(other, own) }
    series_index = b.all_series.find_where(other => identical(other, own)) else return
    prove ranks.of_name(a.all_series, own.name) == ranks.of_name(b.all_series, own.name)
    prove b.scope.calendar.ranks[series_index] == one.rank
  }
}
