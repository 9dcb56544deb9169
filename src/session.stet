// The calls that one connection has open. They take turns, so a long one can't hold up the rest.
import ./call { Call, is_turn }
import ./clash { ClashSearch }
import ./protocol { Grant, Id, Refusal, Reply, Request, Subject }

const max_calls = 256

// A call's memory is in proportion to the size of its request, so this limits a connection's.
pub const max_open_bytes = 4 << 20

// The call that has waited longest for a turn is first.
pub type Session { calls: List<Call> = [] }
  claim @calls.all_distinct(call => call.id) and not @calls.any(call => call.is_over)
  claim @calls.size <= max_calls and @calls.sum(call => call.request_size) <= max_open_bytes

// Whether the request has to be accepted. Any other has to be refused.
spec fn is_acceptable(request: Request, size: Int, calls: [Call]) -> Bool {
  match request {
    :open(open) => has_room_for(open.id, size, calls)
    :clash(find) => has_room_for(find.id, size, calls)
    :credit(grant) => any call in calls {
      call.id == grant.id and call.job is :stream(_) and call.credit + grant.credit <= 1_000_000_000
    }
    :cancel(subject) => any call in calls { call.id == subject.id }
    :ping(_) => true
  }
}

spec fn has_room_for(id: Id, size: Int, calls: [Call]) -> Bool {
  calls.size < 256
    and calls.sum(call => call.request_size) + size <= 4 * 1024 * 1024
    and every call in calls { call.id != id }
}

// Whether this is all that an accepted request should change and say.
spec fn is_carried_out(
  request: Request,
  size: Int,
  before: [Call],
  after: [Call],
  reply: Reply?,
) -> Bool {
  match request {
    :open(open) => after.last() is some(new)
      and identical(after, before + [new])
      and (new.id, new.request_size, new.credit) == (open.id, size, open.credit)
      and new.job is :stream(stream)
      and open.query.value.is_begun_by(stream, :screen)
      and open.carries_on_from(stream.scope.after)
      and reply == :opened(Subject { id: open.id })
    :clash(find) => after.last() is some(new)
      and identical(after, before + [new])
      and (new.id, new.request_size) == (find.id, size)
      and new.job is :clash(search)
      and find.query.value.is_begun_by(search.stream, :clash)
      and search.stream.scope.after is none
      and reply == :opened(Subject { id: find.id })
    :credit(grant) => reply is none and after.size == before.size and every i, call in before {
      after[i].is_with_more_credit(call, if call.id == grant.id { grant.credit } else { 0 })
    }
    :cancel(subject) => reply == :canceled(subject) and any i, call in before {
      call.id == subject.id and identical(after, before.without(i))
    }
    :ping(subject) => reply == :pong(subject) and identical(after, before)
  }
}

pub fn Session.new() -> Session { Session {} }

pub fn Session.has_calls(self) -> Bool { not @calls.is_empty() }

pub fn Session.has_work(self) -> Bool {
  claim result == any call in @calls { call.job is :clash(_) or call.credit > 0 }

  @calls.any(call => call.has_work())
}

// Acts on a line from the client, and returns its immediate reply, if it has one.
pub fn Session.receive(edit self, line: [u8]) -> Reply? {
  // A line that's refused changes nothing.
  claim if fails or result is some(:refused(_)) { identical(self, old self) }
  claim if protocol.parse(line) fails _ { fails or result is some(:refused(_)) }

  // No request makes a call wait longer for its turn.
  claim every at, call in old @calls {
    every later in at + 1..@calls.size { @calls[later].id != call.id }
  }

  claim if protocol.parse(line) returns request {
    succeeds
      and if is_acceptable(request, line.size, old @calls) {
        is_carried_out(request, line.size, old @calls, @calls, result)
      } else {
        result is some(:refused(_))
      }
  }

  @apply(protocol.parse(line), line.size) catch Refusal(refusal) { :refused(refusal) }
}

fn Session.apply(edit self, take request: Request, size: Size) -> Reply? {
  claim succeeds == is_acceptable(request, size, old @calls)
  claim if succeeds {
    is_carried_out(request, size, old @calls, @calls, result)
  } else {
    identical(self, old self)
  }

  match take request {
    :open(open) => {
      @check_can_open(open.id, size)
      after = open.after_place()
      @open(Call(open.id, size, :stream(open.query.value.stream(:screen, after)), open.credit))
    }
    :clash(find) => {
      @check_can_open(find.id, size)
      @open(Call(find.id, size, :clash(ClashSearch(find.query.value.stream(:clash)))))
    }
    :credit(grant) => {
      @add_credit(grant)
      none
    }
    :cancel(subject) => {
      _ = @calls.remove(@find(subject.id))
      :canceled(subject)
    }
    :ping(subject) => :pong(subject)
  }
}

fn Session.check_can_open(self, id: Str, request_size: Size) {
  if @calls.any(other => other.id == id) {
    fail Refusal { id, code: :id_in_use, message: "a call with this id is still open" }
  }

  if @calls.size >= max_calls {
    fail Refusal { id, code: :over_quota, message: "at most {max_calls} calls can be open" }
  }

  if @calls.sum(other => other.request_size) + request_size > max_open_bytes {
    message = "the open calls' requests can total at most {max_open_bytes} bytes"
    fail Refusal { id, code: :over_quota, message }
  }
}

fn Session.open(edit self, take call: Call) -> Reply {
  proved require has_room_for(call.id, call.request_size, @calls) and not call.is_over

  id = call.id
  @calls.push(call)
  :opened(Subject { id })
}

fn Session.add_credit(edit self, grant: Grant) {
  index = @find(grant.id)
  if @calls[index].job is :clash(_) {
    fail Refusal { id: grant.id, code: :invalid, message: "a search for a clash takes no credit" }
  }

  if not @calls[index].add_credit(grant.credit) {
    message = "a stream can have at most {protocol.max_credit} unspent credit"
    fail Refusal { id: grant.id, code: :over_quota, message }
  }
}

fn Session.find(self, id: Str) -> Int {
  @calls.find_where(call => call.id == id)
    else fail Refusal { id, code: :unknown_id, message: "no call with this id is open" }
}

// Gives a turn to the next call that has work to do.
pub fn Session.take_turn(edit self) -> List<Reply> {
  claim terminates
  claim never panics

  // The first call that has work gets nearer to its end, and goes to the back or leaves.
  claim if (old @calls).find_where(call => call.has_work()) is some(first) {
    any after: Call {
      is_turn(old @calls[first], after, result)
        and after.work_left() < (old @calls)[first].work_left()
        and identical(
          @calls,
          (old @calls).without(first) + if after.is_over { [] } else { [after] },
        )
    }
  } else {
    result.is_empty() and identical(self, old self)
  }

  // Any other call that has work moves up the line, so it can't be passed over forever.
  claim every at, call in old @calls {
    if call.has_work() and (old @calls)[..at].any(ahead => ahead.has_work()) {
      @calls.get(at - 1) is some(moved) and identical(moved, call)
    }
  }

  index = @calls.find_where(call => call.has_work()) else return []
  var call = @calls.remove(index)
  replies = call.take_turn()
  if not call.is_over { @calls.push(call) }
  replies
}
