// These tests run the real main on a simulated network, disk and clock.
import server/scenarios { power_loss, start, write_bytes }

with scenarios

fn with_server(scenario: fn()) {
  scenarios.run(main, settings: ["--listen", "127.0.0.1:8090"], scenario)
}

// Sends lines on the named connection, which stays open, and returns the lines that come back.
fn send(connection: Str, lines: Str) -> Text {
  write_bytes(connection, "{lines}\n", 10s).bytes().utf8_lossy().trim_end()
}

test "an edition is listed, and survives a power failure" {
  with_server(() => {
    expect send("desk", "EDITION 2024 5610,4711") == "OK"
    expect send("desk", "EDITION 2024 4711") == "ERR exists 2024"

    power_loss()
    start([])
    expect send("later", "EDITIONS") == "OK 1\n2024"
    expect send("later", "CODES 2024") == "OK 2\n4711\n5610"
    expect send("later", "CODES 2025") == "ERR no-edition 2025"
  })
}

test "a line that isn't a command closes the connection, but a mistyped argument doesn't" {
  with_server(() => {
    expect send("desk", "CODES") == "ERR syntax"
    reply = write_bytes("desk", "HELLO\nEDITIONS\n", 1s)
    expect reply.bytes() == "ERR unknown\n"
    expect reply.is_closed()
  })
}
