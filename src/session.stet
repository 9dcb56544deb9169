// The calls that one connection has open. They take turns, so a long one can't hold up the rest.
import ./call { Call }
import ./clash { ClashSearch }
import ./protocol { Grant, Refusal, Reply, Request, Subject }

const max_calls = 256

// A call's memory is in proportion to the size of its request, so this limits a connection's.
pub const max_open_bytes = 4 << 20

// The call that has waited longest for a turn is first.
pub type Session { calls: List<Call> = [] }

pub fn Session.new() -> Session { Session {} }

pub fn Session.has_calls(self) -> Bool { not @calls.is_empty() }

pub fn Session.has_work(self) -> Bool { @calls.any(call => call.has_work()) }

// Acts on a line from the client, and returns its immediate reply, if it has one.
pub fn Session.receive(edit self, line: [u8]) -> Reply? {
  @apply(protocol.parse(line), line.size) catch Refusal(refusal) { :refused(refusal) }
}

fn Session.apply(edit self, take request: Request, size: Size) -> Reply? {
  match take request {
    :open(open) => {
      @check_can_open(open.id, size)
      @open(Call(open.id, size, :stream(open.query.value.stream()), open.credit))
    }
    :clash(find) => {
      @check_can_open(find.id, size)
      @open(Call(find.id, size, :clash(ClashSearch(find.query.value.stream()))))
    }
    :credit(grant) => {
      @add_credit(grant)
      none
    }
    :cancel(subject) => {
      _ = @calls.remove(@find(subject.id))
      :canceled(subject)
    }
    :ping(subject) => :pong(subject)
  }
}

fn Session.check_can_open(self, id: Str, request_size: Size) {
  if @calls.any(other => other.id == id) {
    fail Refusal { id, code: :id_in_use, message: "a call with this id is still open" }
  }

  if @calls.size >= max_calls {
    fail Refusal { id, code: :over_quota, message: "at most {max_calls} calls can be open" }
  }

  if @calls.sum(other => other.request_size) + request_size > max_open_bytes {
    message = "the open calls' requests can total at most {max_open_bytes} bytes"
    fail Refusal { id, code: :over_quota, message }
  }
}

fn Session.open(edit self, take call: Call) -> Reply {
  id = call.id
  @calls.push(call)
  :opened(Subject { id })
}

fn Session.add_credit(edit self, grant: Grant) {
  index = @find(grant.id)
  if @calls[index].job is :clash(_) {
    fail Refusal { id: grant.id, code: :invalid, message: "a search for a clash takes no credit" }
  }

  if not @calls[index].add_credit(grant.credit) {
    message = "a stream can have at most {protocol.max_credit} unspent credit"
    fail Refusal { id: grant.id, code: :over_quota, message }
  }
}

fn Session.find(self, id: Str) -> Int {
  @calls.find_where(call => call.id == id)
    else fail Refusal { id, code: :unknown_id, message: "no call with this id is open" }
}

// Gives a turn to the next call that has work to do.
pub fn Session.take_turn(edit self) -> List<Reply> {
  claim terminates

  index = @calls.find_where(call => call.has_work()) else return []
  var call = @calls.remove(index)
  replies = call.take_turn()
  if not call.is_over { @calls.push(call) }
  replies
}
