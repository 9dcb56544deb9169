// Looks ahead for the first time that two series overlap.
import ./lineup { is_in_order }
import ./occurrence { Occurrence }
import ./scope { Scope }
import ./series { Series }
import ./stream { Stream, has_no_stray_move, is_due }

// The overlap begins when `second` does.
pub data Clash { first: Occurrence, second: Occurrence }

pub type ClashStep = clash(Clash) | searching | no_clash

spec fn do_clash(a: Occurrence, b: Occurrence) -> Bool {
  a.series_index != b.series_index and max(a.start, b.start) < min(a.end, b.end)
}

// Whether this is the right thing to say of the occurrences that have been seen.
spec fn is_right(outcome: ClashStep, seen: [Occurrence]) -> Bool {
  if outcome is :clash(Clash { first, second }) {
    seen.has(first)
      and seen.has(second)
      and do_clash(first, second)
      and is_in_order(first, second)
      and every a in seen {
        every b in seen { not do_clash(a, b) or second.start <= max(a.start, b.start) }
      }
  } else {
    every a in seen {
      every b in seen { not do_clash(a, b) }
    }
  }
}

// Whether this is the right answer for all that's due, including what the search never reached.
pub spec fn is_answer(outcome: ClashStep, all_series: [Series], scope: Scope) -> Bool {
  match outcome {
    :searching => true
    :clash(Clash { first, second }) => is_due(all_series, scope, first)
      and is_due(all_series, scope, second)
      and do_clash(first, second)
      and is_in_order(first, second)
      and is_clear_before(second.start, all_series, scope)
    :no_clash => is_clear_before(none, all_series, scope)
  }
}

// Whether no overlap begins before the limit, or at all if there's no limit.
spec fn is_clear_before(limit: Moment?, all_series: [Series], scope: Scope) -> Bool {
  every a: Occurrence {
    every b: Occurrence {
      if is_due(all_series, scope, a) and is_due(all_series, scope, b) and do_clash(a, b) {
        limit is some(moment) and moment <= max(a.start, b.start)
      }
    }
  }
}

pub type ClashSearch {
  pub readonly stream: Stream,

  // For each series, the occurrence that ends last of those seen. It needn't be the latest to
  // begin, since lengths differ.
  last_to_end: [Occurrence?; 2] = [none, none],
  pub readonly outcome: ClashStep = :searching,
}
  claim @stream.all_series.size == 2 and @stream.checks.purpose is :clash
  claim is_right(@outcome, @stream.lineup.released)
  claim is_answer(@outcome, @stream.all_series, @stream.scope)
  claim @outcome is :searching or has_no_stray_move(@stream.all_series, @stream.scope)
  claim every series_index in 0..2 {
    if @last_to_end[series_index] is some(last) {
      last.series_index == series_index and @stream.lineup.released.has(last)
    }
  }
  claim if @outcome is :searching {
    every one in @stream.lineup.released {
      one.series_index < 2 and @last_to_end[one.series_index] is some(last) and one.end <= last.end
    }
  }

pub fn ClashSearch.new(take stream: Stream) -> ClashSearch {
  require stream.expansions.size == 2
  proved require stream.lineup.released.is_empty() and stream.checks.purpose is :clash

  ClashSearch { stream }
}

pub fn ClashSearch.step(edit self) -> ClashStep {
  claim if succeeds { is_right(result, @stream.lineup.released) }
  claim if succeeds {
    result == @outcome and is_answer(result, @stream.all_series, @stream.scope)
  }

  claim if fails stray { @stream.has_stray_move(stray.series_name, stray.date) }
  claim @stream.has_same_query(old @stream)
  claim if succeeds and result is :searching { @stream.work_left() < (old @stream).work_left() }

  if @outcome is not :searching { return @outcome }
  match @stream.step() {
    :searching | :strays => {}  // Its stream fails at a stray, and never lists any.
    :ended => @outcome = :no_clash
    :found(next) => {
      prove is_clear_before(next.start, @stream.all_series, @stream.scope)
      other_index = 1 - next.series_index
      if @last_to_end[other_index] is some(other) and other.end > next.start {
        @outcome = :clash(Clash { first: other, second: next })
      } else if @stream.is_over_by(other_index, next.start) {
        @outcome = :no_clash
      } else if not (@last_to_end[next.series_index] is some(own) and own.end >= next.end) {
        @last_to_end[next.series_index] = next
      }
    }
  }

  @outcome
}
