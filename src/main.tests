// These tests run the real main on a simulated network and clock.
import server/scenarios { checkpoint, send_sigterm, wait, write_bytes }

fn with_server(scenario: fn()) {
  scenarios.run(main, settings: ["--listen", "127.0.0.1:8090"], scenario)
}

// Sends lines on the named connection, which stays open, and returns the lines that come back.
fn send(connection: Str, lines: List<Text>) -> List<Text> {
  reply = write_bytes(connection, lines.map(line => "{line}\n").join(""), 1s)
  reply.bytes().utf8_lossy().lines().map(line => "{line}")
}

const ping = `{"type":"ping","id":"p"}`
const pong = `{"type":"pong","id":"p"}`

test "a request that isn't understood is refused, and the connection carries on" with scenarios {
  with_server(() => {
    replies = send("a", [`{"type":"dance","id":"x"}`, ping])
    expect replies.size == 2
    expect replies[0].starts_with(`{"type":"refused","id":"x","code":"invalid",`)
    expect replies[1] == pong
  })
}

test "a line that isn't JSON closes the connection" with scenarios {
  with_server(() => {
    reply = write_bytes("a", "hello\n{ping}\n", 1s)
    expect reply.bytes() == `{"type":"goodbye","reason":"not_json"}` + "\n"
    expect reply.is_closed()
  })
}

test "a silent client is dropped after a minute" with scenarios {
  with_server(() => {
    expect send("a", [ping]) == [pong]
    wait(61s)
    expect send("a", []) == [`{"type":"goodbye","reason":"idle"}`]
  })
}

test "a shutdown doesn't wait for an idle client" with scenarios {
  with_server(() => {
    expect send("a", [ping]) == [pong]
    since = checkpoint()
    send_sigterm()
    expect since.exit_codes() == [0]
    expect checkpoint().at - since.at < 1000
    expect send("a", []) == [`{"type":"goodbye","reason":"shutting_down"}`]
  })
}
