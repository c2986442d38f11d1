// These tests run the real main on a simulated network, disk and clock.
import tasks
import server/scenarios { close, power_loss, start }
import ./scenes/client {
  correct, correction, inbox_of, numbers_in, receive, restart_with, send, sign_in_agent,
  sign_in_staff, tokens_for, waiting_for,
}
import ./scenes/free_zone {
  add_sample_editions, with_signs_and_cafes, with_the_move, without_the_move,
}

with scenarios

// Starts the server, with a member of staff signed in on the connection "desk".
pub fn with_server(scenario: fn()) {
  agents = tokens_for(["amal", "amala", "bilal", "chen"])
  settings: List<Text> = [
    "--listen",
    "127.0.0.1:8090",
    "STAFF_TOKENS=desk:token-made-up-for-desk",
    agents,
  ]
  scenarios.run(main, settings: settings, () => {
    sign_in_staff("desk")
    scenario()
  })
}

// ## Acknowledging by reference

// Amal has notices 1 to 3, and Bilal has notice 1. The third circular's reference is "1".
fn with_three_circulars(scenario: fn()) {
  with_server(() => {
    for name in ["amal", "bilal"] { sign_in_agent(name, name) }

    expect send("desk", "EDITION 2024\nADD 5610,7310\nEND") == "OK"
    table = "SPLIT 5610 INTO 5611,5612\nMOVE 7310 TO 7311"
    expect send("desk", "EDITION 2025 AFTER 2024\n{table}\nEND") == "OK"
    expect send("amal", "SUBSCRIBE 2024 5610,7310") == "OK"
    expect send("bilal", "SUBSCRIBE 2025 5612") == "OK"
    expect send("desk", "PUBLISH FZ/14 2025 5612 Cafés.") == "OK 1"
    expect send("desk", "PUBLISH FZ/15 2025 7311 Signs.") == "OK 2"
    expect send("desk", "PUBLISH 1 2025 5611 Menus.") == "OK 3"
    scenario()
  })
}

fn done_on_a_new_connection() {
  expect numbers_in(send("amal", "LISTEN")) == [1, 2, 3]
  close("amal")
  sign_in_agent("amal", "amal")
  expect send("amal", "DONE FZ/14") == "OK 1"
  expect waiting_for("amal") == [2, 3] and waiting_for("bilal") == [1]
  expect send("desk", "AGENTS") == "OK 2\n2 2 token amal\n1 1 token bilal"
}

fn done_with_nothing_to_acknowledge() {
  for reference in ["FZ/14", "fz/15", "FZ/99", "2"] {
    expect send("amal", "DONE {reference}") == "OK 0"
  }

  expect send("bilal", "DONE FZ/15") == "OK 0"
  expect waiting_for("amal") == [2, 3] and waiting_for("bilal") == [1]
}

fn done_before_a_crash() {
  expect send("amal", "DONE 1") == "OK 3"
  restart_with(["amal", "bilal"])
  expect waiting_for("amal") == [2]
  for name in ["amal", "bilal"] {
    close(name)
    sign_in_agent(name, name)
  }
}

fn done_while_listening() {
  expect numbers_in(send("bilal", "LISTEN")) == [1]
  expect send("bilal", "DONE FZ/14") == "OK 1"
  expect send("desk", "PUBLISH FZ/16 2025 5612 Tea.") == "OK 4"
  expect receive("bilal") == """
    NOTICE 4 certainly FZ/16 2025 5612 Tea.
    MATCH certainly 2025:5612
    END
    """
}

fn done_after_unsubscribe_or_ack() {
  expect send("amal", "UNSUBSCRIBE 2024 7310\nDONE FZ/15") == "OK\nOK 2"
  expect send("amal", "ACK 4\nDONE FZ/16") == "OK\nOK 0"
  expect inbox_of("amal") == "" and waiting_for("bilal") == [4]
}

fn done_refused() {
  for request in ["DONE", "DONE FZ/16 FZ/14", "DONE FZ/16,FZ/14", "DONE FZ:16"] {
    expect send("bilal", request) == "ERR syntax"
  }

  expect send("desk", "DONE FZ/16") == "ERR forbidden"
  for who in ["bilal", "desk"] { expect send(who, "EDITIONS") == "OK 2\n2024\n2025" }

  expect waiting_for("bilal") == [4]
}

test "DONE acknowledges the agent's own notice of the circular with just that reference" {
  with_three_circulars(() => {
    done_on_a_new_connection()
    done_with_nothing_to_acknowledge()
    done_before_a_crash()
    done_while_listening()
    done_after_unsubscribe_or_ack()
    done_refused()
  })
}

test "a DONE that's late or repeated doesn't clear a reissue, even one that's been sent" {
  with_three_circulars(() => {
    is_repeated = each(false, true)
    if is_repeated { expect send("amal", "DONE FZ/15") == "OK 2" }
    expect correct("2025", without_the_move) == "OK 1\n4 FZ/15 1"

    is_sent = each(false, true)
    if is_sent { expect numbers_in(send("amal", "LISTEN")) == [1, 3, 4] }
    expect send("amal", "DONE FZ/15") == "OK 0"
    expect waiting_for("amal") == [1, 3, 4]

    expect send("amal", "ACK 4") == "OK"
    expect waiting_for("amal") == [1, 3]
  })
}

test "DONE still clears a notice whose circular was reissued only to others" {
  with_three_circulars(() => {
    expect correct("2025", "MOVE 5610 TO 5612; ADD 5611; MOVE 7310 TO 7311")
      == "OK 2\n4 FZ/14 1\n5 1 1"
    expect send("bilal", "DONE FZ/14") == "OK 1"
    expect waiting_for("amal") == [2, 4, 5] and inbox_of("bilal") == ""
  })
}

test "whatever fails, a DONE removes nothing but its own notice, and for good once it's answered" {
  with_three_circulars(() => {
    reply = simulate(() => send("amal", "DONE FZ/14"))
    power_loss()
    start([])
    waiting = waiting_for("amal")
    expect waiting == [2, 3] or (waiting == [1, 2, 3] and not reply.starts_with("OK"))

    sign_in_agent("again", "amal")
    expect send("again", "DONE FZ/14") == if waiting.has(1) { "OK 1" } else { "OK 0" }
    expect waiting_for("amal") == [2, 3] and waiting_for("bilal") == [1]
  })
}

test "of an agent's DONEs that race, just one gets the number, and so does another agent's" {
  with_three_circulars(() => {
    sign_in_agent("phone", "amal")
    names = ["amal", "phone", "bilal"]
    replies = simulate(only: [], () => tasks.map(names, name => send(name, "DONE FZ/14")))
    expect replies[..2].sorted() == ["OK 0", "OK 1"] and replies[2] == "OK 1"
    expect waiting_for("amal") == [2, 3] and inbox_of("bilal") == ""
  })
}

test "a DONE that races a correction leaves the reissue" {
  with_three_circulars(() => {
    requests = [("amal", "DONE FZ/15"), ("desk", correction("2025", without_the_move))]
    replies = simulate(only: [], () => tasks.map(requests, ((name, line)) => send(name, line)))
    expect replies[0] is "OK 2" | "OK 0" and replies[1] == "OK 1\n4 FZ/15 1"
    expect waiting_for("amal") == [1, 3, 4]
  })
}

// ## Privacy

// Returns all that Amal is sent, while another agent sends `secret` before each of her requests.
// That agent's name begins with hers, so their inboxes are next to each other.
fn sent_to_amal(secret: Str) -> List<Text> {
  var sent = List<Text>()
  with_server(() => {
    add_sample_editions()
    for name in ["amal", "amala"] { sign_in_agent(name, name) }

    requests = [
      "SUBSCRIPTIONS",
      "SUBSCRIBE 2024 5610",
      "SUBSCRIBE 2024 7310,5611",
      "UNSUBSCRIBE 2024 4711",
      "ACK 1",
      "LISTEN",
      "ACK 3",
      "SUBSCRIPTIONS",
      "EDITIONS\nCODES 2024",
      "LISTEN",
      "DONE C4\nDONE C5\nDONE C99",
    ]
    for index, request in requests {
      _ = send("amala", secret)
      sent.push(send("amal", request))
      code = ["5630", "4710"][index % 2]
      expect send("desk", "PUBLISH C{index} 2026 {code} Fees rise.") == "OK {index + 1}"
    }
  })

  sent
}

// Returns all that Amal is sent, when two corrections are accepted after Bilal has sent `secret`.
fn sent_to_amal_with_corrections(secret: Str) -> List<Text> {
  var sent = List<Text>()
  with_signs_and_cafes(without_the_move, () => {
    _ = send("bilal", secret)
    for table in ["MOVE 5610 TO 5611; ADD 5612; RETIRE 7310; ADD 7311", with_the_move] {
      expect correct("2025", table).starts_with("OK ")
      expect send("desk", "PUBLISH C{sent.size} 2024 7310 Fees rise.").starts_with("OK ")
      sent.push(send("amal", "TABLE 2025\nLISTEN"))
    }
  })

  sent
}

test "the numbers that a correction uses don't depend on what another agent holds" {
  alone = sent_to_amal_with_corrections("UNSUBSCRIBE 2024 5610\nACK 2")
  expect numbers_in(alone[0]) == [4]
  expect sent_to_amal_with_corrections(each("EDITIONS", "ACK 2", "UNSUBSCRIBE 2024 5610")) == alone
}

test "nothing that an agent is sent depends on what another holds or acknowledges" {
  alone = sent_to_amal("EDITIONS")
  expect numbers_in(alone[9]) == [9, 5, 7, 9]
  expect alone[10] == "OK 5\nOK 0\nOK 0"

  secret = each(
    "SUBSCRIBE 2024 4711,5610\nLISTEN",
    "SUBSCRIBE 2026 5630\nACK 5\nUNSUBSCRIBE 2024 5610",
    "SUBSCRIBE 2026 5630\nDONE C4",
  )
  expect sent_to_amal(secret) == alone
}
