// Acknowledging notices, with ACK and DONE.
import tasks
import server/scenarios { close, power_loss, start }
import ./client {
  correct, correction, inbox_of, numbers_in, receive, restart_with, send, sign_in_agent,
  waiting_for,
}
import ./free_zone { with_free_zone, with_inbox, with_subscriber, with_the_move, without_the_move }

with scenarios

// ## By number

test "a notice waits until its own agent acknowledges it" {
  with_subscriber(() => {
    expect send("amal", "ACK 3") == "OK"
    for n in 1..=3 {
      expect send("desk", "PUBLISH C{n} 2024 5610 Fees rise.") == "OK {n}"
    }

    sign_in_agent("bilal", "bilal")
    expect send("bilal", "SUBSCRIBE 2024 5610\nLISTEN\nACK 1") == "OK\nOK\nOK"
    expect numbers_in(send("amal", "LISTEN")) == [1, 2, 3]
    expect send("amal", "ACK 2\nACK 2") == "OK\nOK"

    power_loss()
    start([])
    expect waiting_for("amal") == [1, 3]
  })
}

test "acknowledging a later number doesn't make a listener skip a notice" {
  with_subscriber(() => {
    expect send("amal", "LISTEN\nACK 2") == "OK\nOK"
    for n in 1..=2 {
      expect send("desk", "PUBLISH C{n} 2024 5610 Fees rise.") == "OK {n}"
    }

    expect numbers_in(receive("amal")) == [1, 2]
  })
}

test "ACK takes any integer that fits in 64 bits, and nothing else" {
  with_inbox(2, 1, () => {
    for number in ["0", "-2", "9223372036854775807"] { expect send("amal", "ACK {number}") == "OK" }

    for number in ["9223372036854775808", "2.0", "1,2"] {
      expect send("amal", "ACK {number}") == "ERR syntax"
    }

    expect waiting_for("amal") == [1, 2]
    expect send("amal", "ACK 002") == "OK"
    expect waiting_for("amal") == [1]
  })
}

test "whatever fails, an ACK removes nothing but its own notice, and for good once it's answered" {
  with_subscriber(() => {
    sign_in_agent("bilal", "bilal")
    expect send("bilal", "SUBSCRIBE 2024 5610") == "OK"
    for n in 1..=2 {
      expect send("desk", "PUBLISH C{n} 2024 5610 Fees rise.") == "OK {n}"
    }

    reply = simulate(() => send("amal", "ACK 2"))
    power_loss()
    start([])
    waiting = waiting_for("amal")
    expect waiting == [1] or (waiting == [1, 2] and reply != "OK")
    expect waiting_for("bilal") == [1, 2]
  })
}

// ## By reference

// Amal has notices 1 to 3, and Bilal has notice 1. The third circular's reference is "1".
fn with_three_circulars(scenario: fn()) {
  with_free_zone(with_the_move, () => {
    expect send("amal", "SUBSCRIBE 2024 5610,7310") == "OK"
    expect send("bilal", "SUBSCRIBE 2025 5612") == "OK"
    expect send("desk", "PUBLISH FZ/14 2025 5612 Cafés.") == "OK 1"
    expect send("desk", "PUBLISH FZ/15 2025 7311 Signs.") == "OK 2"
    expect send("desk", "PUBLISH 1 2025 5611 Menus have to show their prices in dirhams.") == "OK 3"
    scenario()
  })
}

test "DONE acknowledges the agent's own notice, once, even on a new connection" {
  with_three_circulars(() => {
    expect numbers_in(send("amal", "LISTEN")) == [1, 2, 3]
    close("amal")
    sign_in_agent("amal", "amal")
    expect send("amal", "DONE FZ/14") == "OK 1"
    expect send("desk", "AGENTS") == "OK 2\n2 2 token amal\n1 1 token bilal"
    expect send("amal", "DONE FZ/14") == "OK 0"
    expect waiting_for("amal") == [2, 3] and waiting_for("bilal") == [1]
  })
}

test "DONE does nothing unless the agent has a notice with just that reference" {
  with_three_circulars(() => {
    for reference in ["fz/15", "FZ/99", "2"] { expect send("amal", "DONE {reference}") == "OK 0" }

    expect send("bilal", "DONE FZ/15") == "OK 0"
    expect waiting_for("amal") == [1, 2, 3] and waiting_for("bilal") == [1]
  })
}

test "DONE takes digits for a reference, and works on both sides of a crash" {
  with_three_circulars(() => {
    expect send("amal", "DONE 1") == "OK 3"
    restart_with(["amal"])
    expect waiting_for("amal") == [1, 2]

    sign_in_agent("later", "amal")
    expect send("later", "DONE FZ/14") == "OK 1"
  })
}

test "a listener can send DONE, and goes on listening" {
  with_three_circulars(() => {
    expect numbers_in(send("bilal", "LISTEN")) == [1]
    expect send("bilal", "DONE FZ/14") == "OK 1"
    expect send("desk", "PUBLISH FZ/16 2025 5612 Tea.") == "OK 4"
    expect receive("bilal") == """
      NOTICE 4 certainly FZ/16 2025 5612 Tea.
      MATCH certainly 2025:5612
      END
      """
  })
}

test "DONE finds a notice after an UNSUBSCRIBE, but not after its ACK" {
  with_three_circulars(() => {
    expect send("amal", "UNSUBSCRIBE 2024 7310\nDONE FZ/15") == "OK\nOK 2"
    expect send("amal", "ACK 1\nDONE FZ/14") == "OK\nOK 0"
    expect waiting_for("amal") == [3] and waiting_for("bilal") == [1]
  })
}

test "a DONE that's malformed or from staff is refused, and the connection stays open" {
  with_three_circulars(() => {
    for request in ["DONE", "DONE FZ/14 FZ/15", "DONE FZ/14,FZ/15", "DONE FZ:14"] {
      expect send("bilal", request) == "ERR syntax"
    }

    expect send("desk", "DONE FZ/14") == "ERR forbidden"
    for who in ["bilal", "desk"] { expect send(who, "EDITIONS") == "OK 2\n2024\n2025" }

    expect waiting_for("bilal") == [1]
  })
}

test "a DONE that's late or repeated doesn't clear a reissue, even one that's been sent" {
  with_three_circulars(() => {
    is_repeated = each(false, true)
    if is_repeated { expect send("amal", "DONE FZ/15") == "OK 2" }
    expect correct("2025", without_the_move) == "OK 1\n4 FZ/15 1"

    is_sent = each(false, true)
    if is_sent { expect numbers_in(send("amal", "LISTEN")) == [1, 3, 4] }
    expect send("amal", "DONE FZ/15") == "OK 0"
    expect waiting_for("amal") == [1, 3, 4]

    expect send("amal", "ACK 4") == "OK"
    expect waiting_for("amal") == [1, 3]
  })
}

test "DONE still clears a notice whose circular was reissued only to others" {
  with_three_circulars(() => {
    expect correct("2025", "MOVE 5610 TO 5612; ADD 5611; MOVE 7310 TO 7311")
      == "OK 2\n4 FZ/14 1\n5 1 1"
    expect send("bilal", "DONE FZ/14") == "OK 1"
    expect waiting_for("amal") == [2, 4, 5] and inbox_of("bilal") == ""
  })
}

test "whatever fails, a DONE removes nothing but its own notice, and for good once it's answered" {
  with_three_circulars(() => {
    reply = simulate(() => send("amal", "DONE FZ/14"))
    power_loss()
    start([])
    waiting = waiting_for("amal")
    expect waiting == [2, 3] or (waiting == [1, 2, 3] and not reply.starts_with("OK"))

    sign_in_agent("again", "amal")
    expect send("again", "DONE FZ/14") == if waiting.has(1) { "OK 1" } else { "OK 0" }
    expect waiting_for("amal") == [2, 3] and waiting_for("bilal") == [1]
  })
}

test "of an agent's DONEs that race, just one gets the number, and so does another agent's" {
  with_three_circulars(() => {
    sign_in_agent("phone", "amal")
    names = ["amal", "phone", "bilal"]
    replies = simulate(only: [], () => tasks.map(names, name => send(name, "DONE FZ/14")))
    expect replies[..2].sorted() == ["OK 0", "OK 1"] and replies[2] == "OK 1"
    expect waiting_for("amal") == [2, 3] and inbox_of("bilal") == ""
  })
}

test "a DONE that races a correction leaves the reissue" {
  with_three_circulars(() => {
    requests = [("amal", "DONE FZ/15"), ("desk", correction("2025", without_the_move))]
    replies = simulate(only: [], () => tasks.map(requests, ((name, line)) => send(name, line)))
    expect replies[0] is "OK 2" | "OK 0" and replies[1] == "OK 1\n4 FZ/15 1"
    expect waiting_for("amal") == [1, 3, 4]
  })
}
