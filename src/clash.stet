// Looks ahead for the first time that two series overlap.
import ./scope { Occurrence }
import ./stream { Stream }

// The overlap begins when `second` does.
pub data Clash { first: Occurrence, second: Occurrence }

pub type ClashStep = clash(Clash) | searching | no_clash

pub type ClashSearch {
  pub readonly stream: Stream,

  // For each series, the occurrence that ends last of those seen. It needn't be the latest to
  // begin, since lengths differ.
  last_to_end: [Occurrence?; 2] = [none, none],
  outcome: ClashStep = :searching,
}

// The stream has to be a new one, of two series.
pub fn ClashSearch.new(take stream: Stream) -> ClashSearch { ClashSearch { stream } }

pub fn ClashSearch.step(edit self) -> ClashStep {
  if @outcome is not :searching { return @outcome }
  match @stream.step() {
    :searching => {}
    :ended => @outcome = :no_clash
    :found(next) => {
      other_series = 1 - next.series
      if @last_to_end[other_series] is some(other) and other.end > next.start {
        @outcome = :clash(Clash { first: other, second: next })
      } else if @stream.is_over_by(other_series, next.start) {
        @outcome = :no_clash
      } else if not (@last_to_end[next.series] is some(own) and own.end >= next.end) {
        @last_to_end[next.series] = next
      }
    }
  }

  @outcome
}
