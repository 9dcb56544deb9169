// A call that's in progress, which does its work in short turns.
import format { Flat }
import ./move_checks { StrayMove }
import ./protocol { Credit, Delivery, Failure, Id, Reply, Subject }
import ./stream { Stream }

// A turn of this many steps takes well under a millisecond on usual rules.
const steps_per_turn = 256

pub type Call {
  pub readonly id: Id,
  pub readonly request_size: Size,
  stream: Stream,
  pub readonly credit: Credit,
  pub readonly is_over: Bool = false,
}

pub fn Call.new(take id: Id, request_size: Size, take stream: Stream, credit: Credit) -> Call {
  claim result.credit == credit

  Call { id, request_size, stream, credit }
}

// Returns false, and adds nothing, if the call would have too much.
pub fn Call.add_credit(edit self, more: Credit) -> Bool {
  claim result == (old @credit + more <= protocol.max_credit)
  claim @credit == old @credit + if result { more } else { 0 }

  @credit = Credit.of(@credit + more) else return false
  true
}

pub fn Call.has_work(self) -> Bool { not @is_over and @credit > 0 }

pub fn Call.take_turn(edit self) -> List<Reply> {
  // Each occurrence costs one credit, and nothing else costs any.
  claim result.count(reply => reply is :occurrence(_)) == old @credit - @credit

  // Without credit, nothing is expanded.
  claim if old @credit == 0 { result.is_empty() and identical(self, old self) }

  var replies = List<Reply>()
  for _ in 0..steps_per_turn {
    if not @has_work() { break }
    step = @stream.step() catch StrayMove { series, date } {
      @is_over = true
      replies.push(:failed(Failure { id: @id, code: :stray_move, series, date }))
      break
    }

    match step {
      :searching => {}
      :found(occurrence) => {
        @credit -= 1
        entry = protocol.entry(@stream, occurrence)
        replies.push(:occurrence(Delivery { id: @id, entry: Flat(entry) }))
      }
      :ended => {
        @is_over = true
        replies.push(:end(Subject { id: @id }))
      }
    }
  }

  replies
}
