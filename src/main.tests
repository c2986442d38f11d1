// These tests run the real main on a simulated network, disk and clock.
import server/scenarios { checkpoint, power_loss, send_sigterm, start, write_bytes }

with scenarios

const settings: List<Text> = [
  "--listen",
  "127.0.0.1:8090",
  "STAFF_TOKENS=desk:token-made-up-for-desk",
  "AGENT_TOKENS=amal:token-made-up-for-amal,bilal:token-made-up-for-bilal",
]

// Starts the server, with a member of staff signed in on the connection "desk".
fn with_server(scenario: fn()) {
  scenarios.run(main, settings: settings, () => {
    sign_in_staff("desk")
    scenario()
  })
}

fn sign_in_staff(connection: Str) {
  expect send(connection, "STAFF token-made-up-for-desk") == "OK"
}

fn sign_in_agent(connection: Str, name: Str) {
  expect send(connection, "AGENT token-made-up-for-{name}") == "OK"
}

// Sends lines on the named connection, which stays open, and returns the lines that come back.
fn send(connection: Str, lines: Str) -> Text {
  write_bytes(connection, "{lines}\n", 10s).bytes().utf8_lossy().trim_end()
}

test "an edition is listed, and survives a power failure" {
  with_server(() => {
    expect send("desk", "EDITION 2024 5610,4711") == "OK"
    expect send("desk", "EDITION 2024 4711") == "ERR exists 2024"

    power_loss()
    start([])
    sign_in_agent("later", "amal")
    expect send("later", "EDITIONS") == "OK 1\n2024"
    expect send("later", "CODES 2024") == "OK 2\n4711\n5610"
    expect send("later", "CODES 2025") == "ERR no-edition 2025"
  })
}

test "a line that isn't a command closes the connection, but a mistyped argument doesn't" {
  with_server(() => {
    expect send("desk", "CODES") == "ERR syntax"
    reply = write_bytes("desk", "HELLO\nEDITIONS\n", 1s)
    expect reply.bytes() == "ERR unknown\n"
    expect reply.is_closed()
  })
}

test "nothing runs without the right token for the role" {
  with_server(() => {
    first_line = each(
      "EDITIONS",
      "STAFF",
      "STAFF wrong",
      "STAFF token-made-up-for-amal",
      "AGENT token-made-up-for-desk",
    )
    reply = write_bytes("stranger", "{first_line}\nEDITION 2024 4711\n", 1s)
    expect reply.bytes() == "ERR denied\n"
    expect reply.is_closed()
    expect send("desk", "EDITIONS") == "OK 0"
  })
}

test "an agent can't add an edition" {
  with_server(() => {
    sign_in_agent("amal", "amal")
    expect send("amal", "EDITION 2024 4711") == "ERR forbidden"
    expect send("desk", "EDITIONS") == "OK 0"
  })
}

test "the server won't start if an agent's token is also a staff token" {
  with_server(() => {
    send_sigterm()
    since = checkpoint()
    start(["AGENT_TOKENS=amal:token-made-up-for-desk"])
    expect since.exit_codes() == [2]
  })
}
