// These tests run the real main on a simulated network, disk and clock.
import tasks
import server/scenarios { close, power_loss, start }
import ./scenes/client {
  correct, correction, inbox_of, numbers_in, receive, restart_with, send, sign_in_agent,
  sign_in_staff, waiting_for,
}
import ./scenes/free_zone { add_sample_editions }

with scenarios

const settings: List<Text> = [
  "--listen", "127.0.0.1:8090", "STAFF_TOKENS=desk:token-made-up-for-desk",
  "AGENT_TOKENS=amal:token-made-up-for-amal,amala:token-made-up-for-amala,bilal:token-made-up-for-bilal",
]

// Starts the server, with a member of staff signed in on the connection "desk".
pub fn with_server(scenario: fn()) {
  scenarios.run(main, settings: settings, () => {
    sign_in_staff("desk")
    scenario()
  })
}

// ## Corrections

// The desk typed the move from 7310 to 7311 as RETIRE and ADD, so Amal missed FZ/1. Chen subscribed
// after it was published.
fn with_wrong_table(scenario: fn()) {
  with_server(() => {
    names: List<Text> = ["amal", "bilal", "chen"]
    restart_with(names)
    for name in names { sign_in_agent(name, name) }

    expect send("desk", "EDITION 2024\nADD 5610,7310,8510\nEND") == "OK"
    table = "SPLIT 5610 INTO 5612,5611\nRETIRE 7310\nADD 7311"
    expect send("desk", "EDITION 2025 AFTER 2024\n{table}\nEND") == "OK"
    expect send("amal", "SUBSCRIBE 2024 7310") == "OK"
    expect send("bilal", "SUBSCRIBE 2024 5610") == "OK"
    expect send("desk", "PUBLISH FZ/1 2025 7311 Signs.") == "OK 1"
    expect send("desk", "PUBLISH FZ/2 2025 5612 Cafés.") == "OK 2"
    for name in ["chen", "amal"] { expect send(name, "SUBSCRIBE 2024 7310") == "OK" }

    scenario()
  })
}

const wrong_table = "OK 3\nADD 7311\nRETIRE 7310\nSPLIT 5610 INTO 5611,5612"
const with_the_move = "SPLIT 5610 INTO 5611,5612; MOVE 7310 TO 7311"

const signs_reissued = """
  NOTICE 3 certainly FZ/1 2025 7311 Signs.
  REISSUE 1
  MATCH certainly 2024:7310 moved-to 2025:7311
  END
  """

const cafes_as_published = """
  NOTICE 2 possibly FZ/2 2025 5612 Cafés.
  MATCH possibly 2024:5610 split-into 2025:5612
  END
  """

test "anyone can find a slip in a table, and only staff can correct it" {
  with_wrong_table(() => {
    for who in ["desk", "amal"] { expect send(who, "TABLE 2025") == wrong_table }

    expect send("desk", "TABLE 2024") == "OK 3\nADD 5610\nADD 7310\nADD 8510"
    expect send("desk", "TABLE 2030") == "ERR no-edition 2030"
    expect send("chen", "CORRECT 2025") == "ERR forbidden"
    expect send("chen", correction("2025", with_the_move)) == "ERR forbidden\nERR unknown"
    expect send("desk", "TABLE 2025") == wrong_table
  })
}

fn restore_the_move() {
  expect send("amal", "LISTEN") == "OK"
  expect correct("2025", with_the_move) == "OK 1\n3 FZ/1 1"
  expect receive("amal") == signs_reissued
  expect inbox_of("chen") == "" and inbox_of("bilal") == cafes_as_published
  expect correct("2025", with_the_move) == "OK 0"
  expect send("desk", "PUBLISH FZ/1 2025 7311 Signs.") == "OK 1"

  expect send("amal", "ACK 1") == "OK"
  restart_with(["amal", "bilal", "chen"])
  expect inbox_of("amal") == signs_reissued
  close("bilal")
  sign_in_agent("bilal", "bilal")
}

fn take_cafes_away() {
  expect send("desk", "EDITION 2026 AFTER 2025\nMOVE 5612 TO 5620\nEND") == "OK"
  expect send("desk", "PUBLISH FZ/3 2026 5620 Tea.") == "OK 4"
  expect send("bilal", "ACK 2") == "OK"
  expect correct("2025", "MOVE 5610 TO 5611; ADD 5612; MOVE 7310 TO 7311")
    == "OK 2\n5 FZ/2 1\n6 FZ/3 1"
  expect inbox_of("bilal") == """
    NOTICE 5 no-longer FZ/2 2025 5612 Cafés.
    REISSUE 2
    MATCH no-longer 2024:5610
    END
    NOTICE 6 no-longer FZ/3 2026 5620 Tea.
    REISSUE 4
    MATCH no-longer 2024:5610
    END
    """
}

fn give_cafes_back() {
  expect send("bilal", "UNSUBSCRIBE 2024 5610") == "OK"
  expect correct("2025", "MOVE 5610 TO 5612; ADD 5611; MOVE 7310 TO 7311")
    == "OK 2\n7 FZ/2 1\n8 FZ/3 1"
  expect inbox_of("bilal") == """
    NOTICE 7 certainly FZ/2 2025 5612 Cafés.
    REISSUE 2
    MATCH certainly 2024:5610 moved-to 2025:5612
    END
    NOTICE 8 certainly FZ/3 2026 5620 Tea.
    REISSUE 4
    MATCH certainly 2024:5610 moved-to 2025:5612 moved-to 2026:5620
    END
    """
  expect send("desk", "AGENTS") == "OK 3\n1 1 token amal\n0 2 token bilal\n1 0 token chen"
}

fn merge_a_code_that_nobody_holds() {
  expect correct("2025", "MOVE 5610 TO 5612; ADD 5611,8510; MERGE 8510,7310 INTO 7311")
    == "OK 1\n9 FZ/1 0"
  expect inbox_of("amal") == signs_reissued.replace("moved-to", "merged-into")
  expect send("desk", "TABLE 2025")
    == "OK 4\nADD 5611\nADD 8510\nMERGE 7310,8510 INTO 7311\nMOVE 5610 TO 5612"
}

fn renumber_the_latest_edition() {
  tables = send("desk", "TABLE 2025\nTABLE 2026")
  expect correct("2030", "ADD 1") == "ERR no-edition 2030"
  expect correct("2025", "MOVE 1 TO 2") == "ERR no-code 1"
  expect send("desk", "CORRECT 2025\nEND") == "ERR fixed-code 5610"
  expect correct("2026", "MOVE 5612 TO 5621") == "ERR in-use 5620"
  expect send("desk", "TABLE 2025\nTABLE 2026") == tables

  expect correct("2026", "MOVE 5612 TO 5620; MOVE 5611 TO 5630") == "OK 0"
  expect send("desk", "CODES 2026") == "OK 4\n5620\n5630\n7311\n8510"
  expect send("desk", "PUBLISH FZ/4 2026 5630 Fees rise.") == "OK 10"
}

test "each correction tells those who were misled, and nobody else" {
  with_wrong_table(() => {
    restore_the_move()
    take_cafes_away()
    give_cafes_back()
    merge_a_code_that_nobody_holds()
    renumber_the_latest_edition()
  })
}

test "a correction with a bad row, or with no end, is dropped whole" {
  with_wrong_table(() => {
    expect correct("2030", "MOVE 1") == "ERR no-edition 2030"
    expect correct("2025", "{with_the_move}; MOVE 1") == "ERR bad-row 3"
    expect send("desk", "CORRECT 2025\n{with_the_move.replace("; ", "\n")}") == ""
    close("desk")
    expect send("amal", "TABLE 2025") == wrong_table
  })
}

test "whatever fails, a correction is saved with all of its reissues or not at all" {
  with_wrong_table(() => {
    request = correction("2025", "MOVE 5610 TO 5611; ADD 5612; MOVE 7310 TO 7311")
    reply = simulate(() => send("desk", request))
    power_loss()
    start([])
    sign_in_staff("again")

    listed = "OK 2\n3 FZ/1 1\n4 FZ/2 1"
    is_saved = send("again", "TABLE 2025") != wrong_table
    expect is_saved or reply != listed
    if not is_saved {
      expect inbox_of("amal") == "" and inbox_of("bilal") == cafes_as_published
      expect send("again", request) == listed
    }

    expect send("again", request) == "OK 0"
    expect waiting_for("amal") == [3] and waiting_for("bilal") == [4]
  })
}

test "a correction that races its repeat, an ACK and a circular tells each agent once" {
  with_wrong_table(() => {
    for name in ["a", "b"] { sign_in_staff(name) }

    request = correction("2025", "MOVE 5610 TO 5612; ADD 5611; RETIRE 7310; ADD 7311")
    requests = [
      ("a", request),
      ("b", request),
      ("bilal", "ACK 2"),
      ("desk", "PUBLISH FZ/3 2025 5612 Tea."),
    ]
    replies = simulate(only: [], () => tasks.map(requests, ((name, line)) => send(name, line)))
    is_published_first = replies[3] == "OK 3"
    listed = if is_published_first { "OK 2\n4 FZ/2 1\n5 FZ/3 1" } else { "OK 1\n3 FZ/2 1" }
    expect replies[..2].sorted() == ["OK 0", listed]

    inbox = inbox_of("bilal")
    expect numbers_in(inbox) == if is_published_first { [4, 5] } else { [3, 4] }
    expect not inbox.contains("possibly")
  })
}

// Amal got FZ/1 through 2024's 7310. She then subscribed to its own code too, and so did Bilal.
fn with_newer_subscriptions(scenario: fn()) {
  with_server(() => {
    for name in ["amal", "bilal"] { sign_in_agent(name, name) }

    expect send("desk", "EDITION 2024\nADD 5610,7310\nEND") == "OK"
    expect send("desk", "EDITION 2025 AFTER 2024\nMOVE 7310 TO 7311\nEND") == "OK"
    expect send("amal", "SUBSCRIBE 2024 7310") == "OK"
    expect send("desk", "PUBLISH FZ/1 2025 7311 Signs.") == "OK 1"
    expect send("amal", "SUBSCRIBE 2025 5610,7311") == "OK"
    expect send("bilal", "SUBSCRIBE 2025 7311") == "OK"
    scenario()
  })
}

fn unlink_the_old_code() {
  expect correct("2025", "RETIRE 7310; ADD 7311") == "OK 1\n2 FZ/1 1"
  expect send("amal", "DONE FZ/1") == "OK 0"
  expect inbox_of("amal") == """
    NOTICE 2 certainly FZ/1 2025 7311 Signs.
    REISSUE 1
    MATCH no-longer 2024:7310
    MATCH certainly 2025:7311
    END
    """
  expect inbox_of("bilal") == ""
}

fn link_it_again() {
  expect send("amal", "ACK 2") == "OK"
  expect correct("2025", "MOVE 7310 TO 7311") == "OK 1\n3 FZ/1 1"
  expect inbox_of("amal") == """
    NOTICE 3 certainly FZ/1 2025 7311 Signs.
    REISSUE 1
    MATCH certainly 2024:7310 moved-to 2025:7311
    MATCH certainly 2025:7311
    END
    """
}

fn unlink_it_once_it_is_dropped() {
  expect send("amal", "ACK 3\nUNSUBSCRIBE 2024 7310") == "OK\nOK"
  expect correct("2025", "RETIRE 7310; ADD 7311") == "OK 1\n4 FZ/1 0"
  expect inbox_of("amal") == "" and inbox_of("bilal") == ""
}

test "a reissue names a newer subscription that it reaches, but isn't sent for that alone" {
  with_newer_subscriptions(() => {
    unlink_the_old_code()
    link_it_again()
    unlink_it_once_it_is_dropped()
  })
}

test "a stray space before a comma doesn't drop a circular's later codes" {
  with_newer_subscriptions(() => {
    unlink_the_old_code()
    link_it_again()
    unlink_it_once_it_is_dropped()

    expect send("desk", "PUBLISH FZ/2 2025 5610 ,7311 Fees.") == "ERR syntax"
    expect send("desk", "PUBLISH FZ/2 2025 5610 , 7311 Fees.") == "ERR syntax"
    expect send("desk", "PUBLISH FZ/2 2025 5610,7311 2026 fees, in full.") == "OK 5"
    expect inbox_of("bilal") == """
      NOTICE 5 certainly FZ/2 2025 5610,7311 2026 fees, in full.
      MATCH certainly 2025:7311
      END
      """
  })
}

// ## Acknowledging by reference

// Amal has notices 1 to 3, and Bilal has notice 1. The third circular's reference is "1".
fn with_three_circulars(scenario: fn()) {
  with_server(() => {
    for name in ["amal", "bilal"] { sign_in_agent(name, name) }

    expect send("desk", "EDITION 2024\nADD 5610,7310\nEND") == "OK"
    table = "SPLIT 5610 INTO 5611,5612\nMOVE 7310 TO 7311"
    expect send("desk", "EDITION 2025 AFTER 2024\n{table}\nEND") == "OK"
    expect send("amal", "SUBSCRIBE 2024 5610,7310") == "OK"
    expect send("bilal", "SUBSCRIBE 2025 5612") == "OK"
    expect send("desk", "PUBLISH FZ/14 2025 5612 Cafés.") == "OK 1"
    expect send("desk", "PUBLISH FZ/15 2025 7311 Signs.") == "OK 2"
    expect send("desk", "PUBLISH 1 2025 5611 Menus.") == "OK 3"
    scenario()
  })
}

fn done_on_a_new_connection() {
  expect numbers_in(send("amal", "LISTEN")) == [1, 2, 3]
  close("amal")
  sign_in_agent("amal", "amal")
  expect send("amal", "DONE FZ/14") == "OK 1"
  expect waiting_for("amal") == [2, 3] and waiting_for("bilal") == [1]
  expect send("desk", "AGENTS") == "OK 2\n2 2 token amal\n1 1 token bilal"
}

fn done_with_nothing_to_acknowledge() {
  for reference in ["FZ/14", "fz/15", "FZ/99", "2"] {
    expect send("amal", "DONE {reference}") == "OK 0"
  }

  expect send("bilal", "DONE FZ/15") == "OK 0"
  expect waiting_for("amal") == [2, 3] and waiting_for("bilal") == [1]
}

fn done_before_a_crash() {
  expect send("amal", "DONE 1") == "OK 3"
  restart_with(["amal", "bilal"])
  expect waiting_for("amal") == [2]
  for name in ["amal", "bilal"] {
    close(name)
    sign_in_agent(name, name)
  }
}

fn done_while_listening() {
  expect numbers_in(send("bilal", "LISTEN")) == [1]
  expect send("bilal", "DONE FZ/14") == "OK 1"
  expect send("desk", "PUBLISH FZ/16 2025 5612 Tea.") == "OK 4"
  expect receive("bilal") == """
    NOTICE 4 certainly FZ/16 2025 5612 Tea.
    MATCH certainly 2025:5612
    END
    """
}

fn done_after_unsubscribe_or_ack() {
  expect send("amal", "UNSUBSCRIBE 2024 7310\nDONE FZ/15") == "OK\nOK 2"
  expect send("amal", "ACK 4\nDONE FZ/16") == "OK\nOK 0"
  expect inbox_of("amal") == "" and waiting_for("bilal") == [4]
}

fn done_refused() {
  for request in ["DONE", "DONE FZ/16 FZ/14", "DONE FZ/16,FZ/14", "DONE FZ:16"] {
    expect send("bilal", request) == "ERR syntax"
  }

  expect send("desk", "DONE FZ/16") == "ERR forbidden"
  for who in ["bilal", "desk"] { expect send(who, "EDITIONS") == "OK 2\n2024\n2025" }

  expect waiting_for("bilal") == [4]
}

test "DONE acknowledges the agent's own notice of the circular with just that reference" {
  with_three_circulars(() => {
    done_on_a_new_connection()
    done_with_nothing_to_acknowledge()
    done_before_a_crash()
    done_while_listening()
    done_after_unsubscribe_or_ack()
    done_refused()
  })
}

const without_the_move = "SPLIT 5610 INTO 5611,5612; RETIRE 7310; ADD 7311"

test "a DONE that's late or repeated doesn't clear a reissue, even one that's been sent" {
  with_three_circulars(() => {
    is_repeated = each(false, true)
    if is_repeated { expect send("amal", "DONE FZ/15") == "OK 2" }
    expect correct("2025", without_the_move) == "OK 1\n4 FZ/15 1"

    is_sent = each(false, true)
    if is_sent { expect numbers_in(send("amal", "LISTEN")) == [1, 3, 4] }
    expect send("amal", "DONE FZ/15") == "OK 0"
    expect waiting_for("amal") == [1, 3, 4]

    expect send("amal", "ACK 4") == "OK"
    expect waiting_for("amal") == [1, 3]
  })
}

test "DONE still clears a notice whose circular was reissued only to others" {
  with_three_circulars(() => {
    expect correct("2025", "MOVE 5610 TO 5612; ADD 5611; MOVE 7310 TO 7311")
      == "OK 2\n4 FZ/14 1\n5 1 1"
    expect send("bilal", "DONE FZ/14") == "OK 1"
    expect waiting_for("amal") == [2, 4, 5] and inbox_of("bilal") == ""
  })
}

test "whatever fails, a DONE removes nothing but its own notice, and for good once it's answered" {
  with_three_circulars(() => {
    reply = simulate(() => send("amal", "DONE FZ/14"))
    power_loss()
    start([])
    waiting = waiting_for("amal")
    expect waiting == [2, 3] or (waiting == [1, 2, 3] and not reply.starts_with("OK"))

    sign_in_agent("again", "amal")
    expect send("again", "DONE FZ/14") == if waiting.has(1) { "OK 1" } else { "OK 0" }
    expect waiting_for("amal") == [2, 3] and waiting_for("bilal") == [1]
  })
}

test "of an agent's DONEs that race, just one gets the number, and so does another agent's" {
  with_three_circulars(() => {
    sign_in_agent("phone", "amal")
    names = ["amal", "phone", "bilal"]
    replies = simulate(only: [], () => tasks.map(names, name => send(name, "DONE FZ/14")))
    expect replies[..2].sorted() == ["OK 0", "OK 1"] and replies[2] == "OK 1"
    expect waiting_for("amal") == [2, 3] and inbox_of("bilal") == ""
  })
}

test "a DONE that races a correction leaves the reissue" {
  with_three_circulars(() => {
    requests = [("amal", "DONE FZ/15"), ("desk", correction("2025", without_the_move))]
    replies = simulate(only: [], () => tasks.map(requests, ((name, line)) => send(name, line)))
    expect replies[0] is "OK 2" | "OK 0" and replies[1] == "OK 1\n4 FZ/15 1"
    expect waiting_for("amal") == [1, 3, 4]
  })
}

// ## Privacy

// Returns all that Amal is sent, while another agent sends `secret` before each of her requests.
// That agent's name begins with hers, so their inboxes are next to each other.
fn sent_to_amal(secret: Str) -> List<Text> {
  var sent = List<Text>()
  with_server(() => {
    add_sample_editions()
    for name in ["amal", "amala"] { sign_in_agent(name, name) }

    requests = [
      "SUBSCRIPTIONS",
      "SUBSCRIBE 2024 5610",
      "SUBSCRIBE 2024 7310,5611",
      "UNSUBSCRIBE 2024 4711",
      "ACK 1",
      "LISTEN",
      "ACK 3",
      "SUBSCRIPTIONS",
      "EDITIONS\nCODES 2024",
      "LISTEN",
      "DONE C4\nDONE C5\nDONE C99",
    ]
    for index, request in requests {
      _ = send("amala", secret)
      sent.push(send("amal", request))
      code = ["5630", "4710"][index % 2]
      expect send("desk", "PUBLISH C{index} 2026 {code} Fees rise.") == "OK {index + 1}"
    }
  })

  sent
}

// Returns all that Amal is sent, when two corrections are accepted after Bilal has sent `secret`.
fn sent_to_amal_with_corrections(secret: Str) -> List<Text> {
  var sent = List<Text>()
  with_wrong_table(() => {
    _ = send("bilal", secret)
    for table in ["MOVE 5610 TO 5611; ADD 5612; RETIRE 7310; ADD 7311", with_the_move] {
      expect correct("2025", table).starts_with("OK ")
      expect send("desk", "PUBLISH C{sent.size} 2024 7310 Fees rise.").starts_with("OK ")
      sent.push(send("amal", "TABLE 2025\nLISTEN"))
    }
  })

  sent
}

test "the numbers that a correction uses don't depend on what another agent holds" {
  alone = sent_to_amal_with_corrections("UNSUBSCRIBE 2024 5610\nACK 2")
  expect numbers_in(alone[0]) == [4]
  expect sent_to_amal_with_corrections(each("EDITIONS", "ACK 2", "UNSUBSCRIBE 2024 5610")) == alone
}

test "nothing that an agent is sent depends on what another holds or acknowledges" {
  alone = sent_to_amal("EDITIONS")
  expect numbers_in(alone[9]) == [9, 5, 7, 9]
  expect alone[10] == "OK 5\nOK 0\nOK 0"

  secret = each(
    "SUBSCRIBE 2024 4711,5610\nLISTEN",
    "SUBSCRIBE 2026 5630\nACK 5\nUNSUBSCRIBE 2024 5610",
    "SUBSCRIBE 2026 5630\nDONE C4",
  )
  expect sent_to_amal(secret) == alone
}
