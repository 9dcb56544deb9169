// Handles one connection: it alternates between reading a request and giving a call its turn.
import net
import tasks
import server/listener
import ./protocol { Goodbye, GoodbyeReason, NotJson, Reply }
import ./session { Session, max_open_bytes }

const max_line_size = 1 << 20

// A connection that fills its quota takes up to 100 MB, but a usual one takes far less than 4 MB.
pub const options: listener.Options = listener.Options {
  read_timeout: 60s,
  shutdown_timeout: 4s,
  files_per_connection: 0,
  memory_per_connection: 4 << 20,
  limits: tasks.Limits { cpu: :per_slice(10s), memory: 128 << 20 },

  // A search can last for minutes, so new connections share the core rather than queue behind it.
  queues_new_callers: false,
}

// Nothing wakes this. A connection only ever waits for its client.
const never_woken = tasks.Notify.new()

// A long search says that it's alive this often. That write is also the only way to tell a client
// that has gone from one that has just stopped sending.
const heartbeat_interval = 1s

pub fn handle_connection(edit connection: listener.Connection) {
  // A flood of requests can't stop the turns, since one follows each.
  claim before Session.receive {
    after Session.receive returned _ { Session.take_turn called }
  }

  // No turn's replies are dropped or sent twice, and no other occurrences are sent.
  claim before next_line {
    after Session.take_turn returned turn { turn.is_empty() or send called }
  }

  claim if succeeds {
    after Session.take_turn returned turn { turn.is_empty() or send called }
  }

  claim before send {
    after send returned _ { Session.take_turn called }
  }

  claim before send(_, replies) {
    last Session.take_turn returned turn
      and replies.size >= turn.size
      and replies[replies.size - turn.size..] == turn
      and not replies[..replies.size - turn.size].any(reply => reply is :occurrence(_))
  }

  var session = Session(), is_reading = true, quiet_since = Clock.monotonic()
  while is_reading or session.has_work() {
    connection.mark_idle()
    was_working = session.has_work()
    if was_working { let_others_run() }

    var replies = List<Reply>()
    if next_line(edit connection, edit is_reading, session) is some(line) {
      // A screen may sit on an open stream all day. TCP keepalive drops one that has died.
      connection.idle_timeout = forever
      if not was_working { quiet_since = Clock.monotonic() }  // Time spent waiting isn't searching.
      reply = session.receive(line) catch NotJson(_) { return connection.send(goodbye(:not_json)) }
      if reply is some(immediate) { replies.push(immediate) }
    }

    replies.append(session.take_turn())
    if replies.is_empty() {
      if not session.has_work() or Clock.monotonic() - quiet_since < heartbeat_interval { continue }

      replies.push(:working)
    }

    send(edit connection, replies)
    quiet_since = Clock.monotonic()
    if is_reading and not session.has_calls() { wait_for_another_request(edit connection) }
  }
}

// A connection is idle from the reply that leaves it with no call open. The listener's own timeout
// counts from the client's input, so that only serves for the first request.
fn wait_for_another_request(edit connection: listener.Connection) {
  connection.mark_idle()
  if connection.wait_for_input_or(never_woken, options.idle_timeout, () => false) is :timed_out {
    fail listener.EndReason.idle
  }
}

// Waits for a line only if there's nothing else to do. A client that stops sending may still be
// waiting for its replies, so that just clears `is_reading`.
fn next_line(
  edit connection: listener.Connection,
  edit is_reading: Bool,
  session: Session,
) -> List<u8>? {
  if not is_reading { return none }
  connection.read_line_or(max_line_size, never_woken, () => session.has_work()) catch :closed {
    is_reading = false
    none
  }
}

// A client may write all of its requests before it reads anything.
fn send(edit connection: listener.Connection, replies: [Reply]) {
  connection.send_while_reading(replies.map(reply => reply.line()).join(""), max_open_bytes)
}

// A stream may be endless, so a shutdown doesn't wait for it.
fn let_others_run() {
  if not tasks.yield_now() or listener.is_draining() { fail listener.EndReason.draining }
}

fn goodbye(reason: GoodbyeReason) -> Text { Reply.goodbye(Goodbye { reason }).line() }

pub fn send_goodbye(socket: net.Conn, end: listener.EndReason) {
  reason: GoodbyeReason = match end {
    :full => :full
    :idle => :idle
    :draining => :shutting_down
    :too_long => :line_too_long
    :stopped(_) | :closed | :aborted => return
  }

  _ = Net.write(socket, goodbye(reason))
}
