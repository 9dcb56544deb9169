// A call that's in progress, which does its work in short turns.
import format { Flat }
import ./clash { Clash, ClashSearch }
import ./occurrence { Occurrence }
import ./protocol { ClashReport, Credit, Delivery, Failure, Id, Reply, Subject }
import ./stray_checks { StrayMove }
import ./stray_list { Exception }
import ./stream { Stream, has_no_stray_move, must_name }

// A turn of this many steps takes well under a millisecond on usual rules.
const steps_per_turn = 256

pub type Job = stream(Stream) | clash(ClashSearch)

pub spec fn Job.source(self) -> Stream {
  match self {
    :stream(stream) => stream
    :clash(search) => search.stream
  }
}

spec fn Job.is_same_as(self, other: Job) -> Bool {
  (self is :stream(_)) == (other is :stream(_)) and @source().has_same_query(other.source())
}

pub spec fn Job.suits_its_stream(self) -> Bool {
  self is :clash(_) or @source().checks.purpose is :screen
}

// The occurrences that it has spent credit on.
pub spec fn Job.sent(self) -> [Occurrence] {
  if self is :stream(stream) { stream.lineup.released } else { [] }
}

spec fn Job.is_delivery(self, id: Id, reply: Reply, one: Occurrence) -> Bool {
  reply is :occurrence(delivery)
    and delivery.id == id
    and delivery.entry.value.describes(one, @source().all_series, @source().scope.calendar.clocks)
}

spec fn Job.has_sent_strays(self) -> Bool { self is :stream(stream) and stream.checks.has_report() }

// Whether it's a stream that has strays to name, and hasn't yet.
spec fn Job.owes_strays(self) -> Bool {
  self is :stream(stream)
    and not @has_sent_strays()
    and any one: Exception { must_name(stream.all_series, stream.scope, one) }
}

spec fn Job.is_stray_report(self, id: Id, reply: Reply) -> Bool {
  reply is :strays(report)
    and report.id == id
    and report.is_right(@source().all_series, @source().scope)
}

// Whether the job may end with this reply.
spec fn Job.is_last_reply(self, id: Id, reply: Reply) -> Bool {
  opaque

  source = @source()
  if self is :clash(_)
      and not has_no_stray_move(source.all_series, source.scope)
      and reply is not :failed(_) {
    return false
  }

  match reply {
    :end(subject) => self is :stream(_)
      and subject.id == id
      and every one: Occurrence { source.is_due(one) == @sent().has(one) }
    :no_clash(subject) => self is :clash(_)
      and subject.id == id
      and clash.is_answer(:no_clash, source.all_series, source.scope)
    :clash(report) => self is :clash(search)
      and report.id == id
      and search.outcome is :clash(found)
      and clash.is_answer(search.outcome, source.all_series, source.scope)
      and report.first.describes(found.first, source.all_series, source.scope.calendar.clocks)
      and report.second.describes(found.second, source.all_series, source.scope.calendar.clocks)
    :failed(failure) =>
      self is :clash(_) and failure.id == id and source.has_stray_move(failure.series, failure.date)
    else => false
  }
}

pub type Call {
  pub readonly id: Id,
  pub readonly request_size: Size,
  pub readonly job: Job,
  pub readonly credit: Credit,
  pub readonly is_over: Bool = false,
}
  claim @job.suits_its_stream()
  claim every method {
    @id == old @id and @request_size == old @request_size and @job.is_same_as(old @job)
  }

// All the credit that it has ever been granted.
pub spec fn Call.granted(self) -> Int { @job.sent().size + @credit }

pub fn Call.new(take id: Id, request_size: Size, take job: Job, credit: Credit = 0) -> Call {
  proved require job.suits_its_stream()
  claim result.credit == credit

  Call { id, request_size, job, credit }
}

pub spec fn Call.is_with_more_credit(self, other: Call, more: Int) -> Bool {
  @credit == other.credit + more and identical(self, Call { ..other, credit: @credit })
}

// Returns false, and adds nothing, if the call would have too much.
pub fn Call.add_credit(edit self, more: Credit) -> Bool {
  claim result == (old @credit + more <= protocol.max_credit)
  claim @is_with_more_credit(old self, if result { more } else { 0 })
  claim result or identical(self, old self)

  @credit = Credit.of(@credit + more) else return false
  true
}

pub fn Call.has_work(self) -> Bool { not @is_over and (@credit > 0 or @job is :clash(_)) }

// Whether a call can go from `before` to `after` by sending just these replies.
pub spec fn is_turn(before: Call, after: Call, replies: [Reply]) -> Bool {
  opaque

  already = before.job.sent().size
  count = after.job.sent().size - already
  reports = Int(after.job.has_sent_strays()) - Int(before.job.has_sent_strays())
  after.id == before.id
    and after.request_size == before.request_size
    and after.job.is_same_as(before.job)
    and after.granted() == before.granted()
    and before.job.sent().is_prefix_of(after.job.sent())
    and reports >= 0
    and replies.size == reports + count + Int(after.is_over)
    and (reports == 0 or (already == 0 and before.job.is_stray_report(before.id, replies[0])))
    and (replies.is_empty() or not after.job.owes_strays())
    and (every i in 0..count {
      before.job.is_delivery(before.id, replies[reports + i], after.job.sent()[already + i])
    })
    and (not after.is_over or after.job.is_last_reply(before.id, replies[reports + count]))
}

pub spec fn Call.work_left(self) -> Int {
  if @is_over { 0 } else { 1 + @job.source().work_left() }
}

pub fn Call.take_turn(edit self) -> List<Reply> {
  // The replies are any strays, the occurrences that its stream released, and any last reply.
  claim old @is_over or is_turn(old self, self, result)

  claim if (old self).has_work() { @work_left() < (old self).work_left() }

  // Each occurrence costs one credit, and nothing else costs any.
  claim result.count(reply => reply is :occurrence(_)) == old @credit - @credit

  // Without credit, a stream isn't expanded at all.
  claim if old @job is :stream(_) and old @credit == 0 {
    result.is_empty() and identical(self, old self)
  }

  var replies = List<Reply>()
  spec already = @job.sent().size
  for _ in 0..steps_per_turn {
    spec count = @job.sent().size - already
    spec reports = Int(@job.has_sent_strays()) - Int((old @job).has_sent_strays())

    invariant @job.is_same_as(old @job) and @granted() == (old self).granted()
    invariant (old @job).sent().is_prefix_of(@job.sent())
    invariant if old @is_over {
      @is_over and count == 0
    } else {
      reports >= 0 and replies.size == reports + count + Int(@is_over)
    }

    invariant reports == 0
      or (not old @is_over and already == 0 and (old @job).is_stray_report(@id, replies[0]))
    invariant replies.is_empty() or not @job.owes_strays()

    invariant every i in 0..count {
      (old @job).is_delivery(@id, replies[reports + i], @job.sent()[already + i])
    }

    invariant old @is_over or not @is_over or @job.is_last_reply(@id, replies[reports + count])
    invariant @work_left() < (old self).work_left() or identical(self, old self)

    if not @has_work() { break }
    reply = @job.step(@id) else continue
    if reply is :occurrence(_) { @credit -= 1 } else if reply is not :strays(_) { @is_over = true }
    replies.push(reply)
  }

  replies
}

// Any reply but an occurrence or the strays is the job's last.
fn Job.step(edit self, id: Id) -> Reply? {
  proved require @suits_its_stream()
  claim if result is some(:occurrence(_)) { old self is :stream(_) }
  claim @is_same_as(old self)
  claim if result is some(reply) and reply is :occurrence(_) {
    @sent().last() is some(one)
      and @sent() == (old self).sent() + [one]
      and @is_delivery(id, reply, one)
  } else {
    @sent() == (old self).sent()
  }

  claim if result is some(reply) and reply is not :occurrence(_) | :strays(_) {
    @is_last_reply(id, reply)
  } else {
    @source().work_left() < (old self).source().work_left()
  }

  // The strays are named once, and before any other reply.
  claim if result is some(reply) and reply is :strays(_) {
    @has_sent_strays()
      and not (old self).has_sent_strays()
      and @sent().is_empty()
      and @is_stray_report(id, reply)
  } else {
    @has_sent_strays() == (old self).has_sent_strays()
  }

  claim result is none or not @owes_strays()

  {
    match edit self {
      :stream(stream) => step_stream(edit stream, id)
      :clash(search) => step_search(edit search, id)
    }
  } catch StrayMove { series_name, date } {
    :failed(Failure { id, code: :stray_move, series: series_name, date })
  }
}

fn step_stream(edit stream: Stream, id: Id) -> Reply? {
  step = stream.step()
  proof if stream.checks.is_finished() { stray_checks.finished_checks_are_complete(stream.checks) }
  match step {
    :searching => none
    :strays => :strays(protocol.stray_report(id, stream))
    :found(found) => :occurrence(Delivery { id, entry: Flat(protocol.entry(stream, found)) })
    :ended => :end(Subject { id })
  }
}

fn step_search(edit search: ClashSearch, id: Id) -> Reply? {
  match search.step() {
    :searching => none
    :clash(clash) => :clash(ClashReport {
      id,
      first: protocol.entry(search.stream, clash.first),
      second: protocol.entry(search.stream, clash.second),
    })
    :no_clash => :no_clash(Subject { id })
  }
}
