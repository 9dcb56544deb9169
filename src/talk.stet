// Handles one connection: it alternates between reading a request and giving a call its turn.
import net
import tasks
import server/listener
import ./protocol { Goodbye, GoodbyeReason, NotJson, Reply }
import ./session { Session, max_open_bytes }

const max_line_size = 1 << 20

pub const options: listener.Options = listener.Options {
  read_timeout: 60s,
  shutdown_timeout: 4s,
  files_per_connection: 0,
  memory_per_connection: 4 << 20,
  limits: tasks.Limits { cpu: :per_slice(10s), memory: 128 << 20 },
}

// Nothing wakes this. A connection only ever waits for its client.
const never_woken = tasks.Notify.new()

pub fn handle_connection(edit connection: listener.Connection) {
  var session = Session()
  loop {
    connection.mark_idle()
    if session.has_work() { let_others_run() }

    var replies = List<Reply>()
    if next_line(edit connection, session) is some(line) {
      reply = session.receive(line) catch NotJson(_) { return connection.send(goodbye(:not_json)) }
      if reply is some(immediate) { replies.push(immediate) }
    }

    replies.append(session.take_turn())
    send(edit connection, replies)
  }
}

// Waits for a line only if there's nothing else to do.
fn next_line(edit connection: listener.Connection, session: Session) -> List<u8>? {
  // A screen may sit on an open stream all day. TCP keepalive drops one that has died.
  connection.idle_timeout = if session.has_calls() { forever } else { options.idle_timeout }
  connection.read_line_or(max_line_size, never_woken, () => session.has_work())
}

// A client may write all of its requests before it reads anything.
fn send(edit connection: listener.Connection, replies: [Reply]) {
  if replies.is_empty() { return }
  connection.send_while_reading(replies.map(reply => reply.line()).join(""), max_open_bytes)
}

// A stream may be endless, so a shutdown doesn't wait for it.
fn let_others_run() {
  if not tasks.yield_now() or listener.is_draining() { fail listener.EndReason.draining }
}

fn goodbye(reason: GoodbyeReason) -> Text { Reply.goodbye(Goodbye { reason }).line() }

pub fn send_goodbye(socket: net.Conn, end: listener.EndReason) {
  reason: GoodbyeReason = match end {
    :full => :full
    :idle => :idle
    :draining => :shutting_down
    :too_long => :line_too_long
    :stopped(_) | :closed | :aborted => return
  }

  _ = Net.write(socket, goodbye(reason))
}
