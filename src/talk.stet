// Handles one connection: it alternates between reading a request and giving a call its turn.
import net
import tasks
import server/listener
import ./protocol { Goodbye, GoodbyeReason, NotJson, Reply }
import ./session { Session, max_open_bytes }

const max_line_size = 1 << 20

// A connection that fills its quota takes up to 100 MB, but a usual one takes far less than 4 MB.
pub const options: listener.Options = listener.Options {
  read_timeout: 60s,
  shutdown_timeout: 4s,
  files_per_connection: 0,
  memory_per_connection: 4 << 20,
  limits: tasks.Limits { cpu: :per_slice(10s), memory: 128 << 20 },
}

// Nothing wakes this. A connection only ever waits for its client.
const never_woken = tasks.Notify.new()

// A long search says that it's alive this often. That write is also the only way to tell a client
// that has gone from one that has just stopped sending.
const heartbeat_interval = 1s

pub fn handle_connection(edit connection: listener.Connection) {
  var session = Session(), is_reading = true, quiet_since = Clock.monotonic()
  while is_reading or session.has_work() {
    connection.mark_idle()
    was_working = session.has_work()
    if was_working { let_others_run() }

    var replies = List<Reply>()
    if is_reading {
      answer_request(edit connection, edit session, edit replies) catch e {
        match e {
          NotJson(_) => return connection.send(goodbye(:not_json))
          listener.EndReason(:closed) => is_reading = false
          listener.EndReason(other) => fail other
        }
      }
    }

    if not was_working { quiet_since = Clock.monotonic() }
    replies.append(session.take_turn())
    if replies.is_empty() {
      if Clock.monotonic() - quiet_since < heartbeat_interval { continue }
      replies.push(:working)
    }

    send(edit connection, replies)
    quiet_since = Clock.monotonic()
  }
}

// Waits for a request only if there's nothing else to do.
fn answer_request(
  edit connection: listener.Connection,
  edit session: Session,
  edit replies: List<Reply>,
) {
  // A screen may sit on an open stream all day. TCP keepalive drops one that has died.
  connection.idle_timeout = if session.has_calls() { forever } else { options.idle_timeout }
  line = connection.read_line_or(max_line_size, never_woken, () => session.has_work()) else return
  if session.receive(line) is some(reply) { replies.push(reply) }
}

// A client may write all of its requests before it reads anything.
fn send(edit connection: listener.Connection, replies: [Reply]) {
  connection.send_while_reading(replies.map(reply => reply.line()).join(""), max_open_bytes)
}

// A stream may be endless, so a shutdown doesn't wait for it.
fn let_others_run() {
  if not tasks.yield_now() or listener.is_draining() { fail listener.EndReason.draining }
}

fn goodbye(reason: GoodbyeReason) -> Text { Reply.goodbye(Goodbye { reason }).line() }

pub fn send_goodbye(socket: net.Conn, end: listener.EndReason) {
  reason: GoodbyeReason = match end {
    :full => :full
    :idle => :idle
    :draining => :shutting_down
    :too_long => :line_too_long
    :stopped(_) | :closed | :aborted => return
  }

  _ = Net.write(socket, goodbye(reason))
}
