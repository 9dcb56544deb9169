// A call that's in progress, which does its work in short turns.
import format { Flat }
import ./clash { ClashSearch }
import ./move_checks { StrayMove }
import ./protocol { ClashReport, Credit, Delivery, Failure, Id, Reply, Subject }
import ./stream { Stream }

// A turn of this many steps takes well under a millisecond on usual rules.
const steps_per_turn = 256

pub type Job = stream(Stream) | clash(ClashSearch)

pub type Call {
  pub readonly id: Id,
  pub readonly request_size: Size,
  pub readonly job: Job,
  pub readonly credit: Credit,
  pub readonly is_over: Bool = false,
}

pub fn Call.new(take id: Id, request_size: Size, take job: Job, credit: Credit = 0) -> Call {
  claim result.credit == credit

  Call { id, request_size, job, credit }
}

// Returns false, and adds nothing, if the call would have too much.
pub fn Call.add_credit(edit self, more: Credit) -> Bool {
  claim result == (old @credit + more <= protocol.max_credit)
  claim @credit == old @credit + if result { more } else { 0 }

  @credit = Credit.of(@credit + more) else return false
  true
}

pub fn Call.has_work(self) -> Bool { not @is_over and (@credit > 0 or @job is :clash(_)) }

pub fn Call.take_turn(edit self) -> List<Reply> {
  // Each occurrence costs one credit, and nothing else costs any.
  claim result.count(reply => reply is :occurrence(_)) == old @credit - @credit

  // Without credit, a stream isn't expanded at all.
  claim if old @job is :stream(_) and old @credit == 0 {
    result.is_empty() and identical(self, old self)
  }

  var replies = List<Reply>()
  for _ in 0..steps_per_turn {
    if not @has_work() { break }
    reply = @job.step(@id) else continue
    if reply is :occurrence(_) { @credit -= 1 } else { @is_over = true }
    replies.push(reply)
  }

  replies
}

// Any reply but an occurrence is the job's last.
fn Job.step(edit self, id: Id) -> Reply? {
  claim if result is some(:occurrence(_)) { old self is :stream(_) }

  {
    match edit self {
      :stream(stream) => step_stream(edit stream, id)
      :clash(search) => step_search(edit search, id)
    }
  } catch StrayMove { series, date } {
    :failed(Failure { id, code: :stray_move, series, date })
  }
}

fn step_stream(edit stream: Stream, id: Id) -> Reply? {
  match stream.step() {
    :searching => none
    :found(found) => :occurrence(Delivery { id, entry: Flat(protocol.entry(stream, found)) })
    :ended => :end(Subject { id })
  }
}

fn step_search(edit search: ClashSearch, id: Id) -> Reply? {
  match search.step() {
    :searching => none
    :clash(clash) => :clash(ClashReport {
      id,
      first: protocol.entry(search.stream, clash.first),
      second: protocol.entry(search.stream, clash.second),
    })
    :no_clash => :no_clash(Subject { id })
  }
}
