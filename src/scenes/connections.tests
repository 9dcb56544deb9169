// When a connection is closed: for a line that isn't JSON, for a shutdown, and for idleness.
import random
import server/scenarios { checkpoint, send_sigterm, wait, write_bytes }
import ../main { with_server }
import ./client { exchange, pong, send }
import ./practice { checkups, daily }
import ./requests { cancel, grant, message, open, ping }

const idle = `{"type":"goodbye","reason":"idle"}`

// Call this just after a connection's last reply.
fn expect_goodbye_in_a_minute(connection: Str) {
  since = checkpoint()
  expect write_bytes(connection, "", 5m).bytes() == "{idle}\n"
  expect 59_000 <= checkpoint().at - since.at <= 61_000
}

test "a line that isn't JSON closes the connection" with scenarios {
  with_server(() => {
    reply = write_bytes("a", "hello\n{ping}\n", 1s)
    expect reply.bytes() == `{"type":"goodbye","reason":"not_json"}` + "\n"
    expect reply.is_closed()
  })
}

test "a shutdown doesn't wait for an idle client" with scenarios {
  with_server(() => {
    expect send("a", [ping]) == [pong]
    since = checkpoint()
    send_sigterm()
    expect since.exit_codes() == [0]
    expect checkpoint().at - since.at < 1000
    expect send("a", []) == [`{"type":"goodbye","reason":"shutting_down"}`]
  })
}

test "a client that never sends anything is dropped after a minute" with scenarios {
  with_server(() => expect_goodbye_in_a_minute("a"))
}

test "a silent client is dropped after a minute" with scenarios {
  with_server(() => {
    expect send("a", [ping]) == [pong]
    wait(61s)
    expect send("a", []) == [idle]
  })
}

test "half of a request is given a minute, even beside an open stream" with scenarios {
  with_server(() => {
    _ = write_bytes("a", "{open("s", checkups(daily), credit: 0)}\n{ping[..9]}", 1s)
    wait(61s)
    expect send("a", []) == [idle]
  })
}

test "the time that a call took doesn't count as its client's silence" with scenarios {
  with_server(() => {
    line = open("s", checkups(`{"every":"day","count":3000}`), credit: 9999)
    _ = write_bytes("a", "{line}\n", 0s)  // The call lasts until the client reads.
    wait(50s)
    expect send("a", []).last() == message("end", "s")
    wait(50s)
    expect send("a", [ping]) == [pong]
  })
}

test "a client that pinged while it wasn't reading is dropped a minute after its last reply"
    with scenarios {
  with_server(() => {
    // The third ping is the last thing that the server reads before the network's buffers fill.
    line = open("s", checkups(`{"every":"day","count":3000}`), credit: 1_000_000)
    _ = write_bytes("a", "{line}\n" + "{ping}\n".repeat(3), 0s)
    wait(45s)
    expect send("a", []).last() == message("end", "s")
    expect_goodbye_in_a_minute("a")
  })
}

test "whatever a client did before, it's dropped a minute after its last reply" (seed: u64)
    with scenarios {
  var rng = random.new(seed)
  others: List<Text> = [ping, grant("s", 1), cancel("t"), message("dance", "d")]

  with_server(() => {
    for _ in 0..=rng.below(2) {
      wait(1s * rng.below(59))

      // There's too much for the network's buffers, so the stream only ends once the client reads.
      var lines: List<Text> = [open("s", checkups(`{"every":"day","count":1500}`), credit: 9999)]
      for _ in 0..rng.below(7) { lines.push(others[rng.below(others.size)]) }
      _ = write_bytes("a", "{lines.join("\n")}\n", 0s)
      wait(1s * rng.below(59))
      expect send("a", []).has(message("end", "s"))
    }

    // A stream with no credit keeps the connection for as long as it's open.
    if rng.below(3) == 0 {
      expect exchange("a", [open("t", checkups(daily), credit: 0)]) == ["t opened"]
      wait(1s * rng.below(300))
      expect exchange("a", [cancel("t")]) == ["t canceled"]
    }

    expect_goodbye_in_a_minute("a")
  })
}
