// Signing in, and what opens and closes a connection.
import tasks
import server/scenarios { checkpoint, close, send_sigterm, start, write_bytes }
import ../main { with_server }
import ./client {
  inbox_of, numbers_in, pipe_text, read_to_end, send, sign_in_agent, sign_in_staff, token_of,
}
import ./free_zone { with_subscriber }

with scenarios

test "nothing runs without the right token for the role" {
  with_server(() => {
    first_line = each(
      "EDITIONS",
      "STAFF",
      "STAFF wrong",
      "ADMIN token-made-up-for-desk",
      "STAFF token-made-up-for-amal",
      "AGENT token-made-up-for-desk",
    )
    reply = write_bytes("stranger", "{first_line}\nEDITION 2024\nADD 4711\nEND\n", 1s)
    expect reply.bytes() == "ERR denied\n"
    expect reply.is_closed()
    expect send("desk", "EDITIONS") == "OK 0"
  })
}

test "the server won't start if an agent's token is also a staff token" {
  with_server(() => {
    send_sigterm()
    since = checkpoint()
    start(["AGENT_TOKENS=amal:token-made-up-for-desk"])
    expect since.exit_codes() == [2]
  })
}

test "an agent's data follows their name to a new token, and the old token stops working" {
  with_subscriber(() => {
    expect send("desk", "PUBLISH C1 2024 5610 Fees rise.") == "OK 1"
    send_sigterm()
    start(["AGENT_TOKENS=amal:another-token-made-up"])
    expect send("old", "AGENT token-made-up-for-amal") == "ERR denied"
    expect send("new", "AGENT another-token-made-up\nSUBSCRIPTIONS")
      == "OK\nOK 2\n2024 5610\n2024 7310"
    expect numbers_in(send("new", "LISTEN")) == [1]
  })
}

test "a line that isn't a command closes the connection, but a mistyped argument doesn't" {
  with_server(() => {
    expect send("desk", "CODES") == "ERR syntax"
    reply = write_bytes("desk", "HELLO\nEDITIONS\n", 1s)
    expect reply.bytes() == "ERR unknown\n"
    expect reply.is_closed()
  })
}

test "a line that isn't text closes the connection too" {
  with_server(() => {
    reply = write_bytes("desk", concat([[0xff, 0xfe], "\nEDITION 2024\nEND\n"]), 1s)
    expect reply.bytes() == "ERR unknown\n"
    expect reply.is_closed()
  })
}

test "a connection is closed after five silent minutes, or 30 seconds into a table" {
  with_server(() => {
    sign_in_staff("slow")
    expect send("slow", "EDITION 2024\nADD 1") == ""
    expect not write_bytes("slow", "ADD 2\n", 15s).is_closed()
    expect write_bytes("slow", "ADD 3\n", 10s).is_closed()

    expect send("desk", "EDITIONS") == "OK 0"
    expect not write_bytes("desk", "", 295s).is_closed()
    expect write_bytes("desk", "", 10s).is_closed()
  })
}

test "an agent has room for 32 connections, and one that closes makes room for another" {
  with_server(() => {
    for n in 0..30 { sign_in_agent("{n}", "amal") }

    sign_in = "AGENT token-made-up-for-amal"
    replies = simulate(only: [], () => tasks.map(["a", "b", "c"], name => send(name, sign_in)))
    expect replies.sorted() == ["ERR busy", "OK", "OK"]

    refused = write_bytes("extra", "{sign_in}\nEDITIONS\n", 1s)
    expect refused.bytes() == "ERR busy\n" and refused.is_closed()
    sign_in_agent("amala", "amala")

    expect send("0", "LISTEN") == "OK"
    close("0")
    sign_in_agent("again", "amal")
  })
}

test "a last request with no newline is ignored, and a line may end in CR LF" {
  with_subscriber(() => {
    staff = "STAFF {token_of("desk")}\nPUBLISH FZ/3 2025 7310 Hours."
    expect read_to_end(pipe_text(staff)) == "OK"
    expect inbox_of("amal") == ""
    for ending in ["\r\n", "\n"] {
      expect read_to_end(pipe_text("{staff}\n".replace("\n", ending))) == "OK\nOK 1"
    }

    agent = "AGENT {token_of("amal")}"
    expect read_to_end(pipe_text("{agent}\nLISTEN")) == "OK"
    expect read_to_end(pipe_text("{agent}\r\nLISTEN\r\n")) == """
      OK
      OK
      NOTICE 1 certainly FZ/3 2025 7310 Hours.
      MATCH certainly 2024:7310 kept-as 2025:7310
      END
      """
  })
}
