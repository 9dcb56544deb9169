// Handles one connection: it reads requests and sends replies.
import net
import tasks
import server/listener
import ./protocol { Goodbye, GoodbyeReason, NotJson, Refusal, Reply }

const max_line_size = 1 << 20

pub const options: listener.Options = listener.Options {
  shutdown_timeout: 4s,
  files_per_connection: 0,
  memory_per_connection: 4 << 20,
  limits: tasks.Limits { cpu: :per_slice(10s), memory: 128 << 20 },
}

pub fn handle_connection(edit connection: listener.Connection) {
  loop {
    connection.mark_idle()
    line = connection.read_line(max_line_size)
    reply = answer(line) catch NotJson(_) { return connection.send(goodbye(:not_json)) }
    connection.send(reply.line())
  }
}

fn answer(line: [u8]) -> Reply {
  request = protocol.parse(line) catch Refusal(refusal) { return :refused(refusal) }
  match request {
    :ping(subject) => :pong(subject)
  }
}

fn goodbye(reason: GoodbyeReason) -> Text { Reply.goodbye(Goodbye { reason }).line() }

pub fn send_goodbye(socket: net.Conn, end: listener.EndReason) {
  reason: GoodbyeReason = match end {
    :full => :full
    :idle => :idle
    :draining => :shutting_down
    :too_long => :line_too_long
    :stopped(_) | :closed | :aborted => return
  }

  _ = Net.write(socket, goodbye(reason))
}
