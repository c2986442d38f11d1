// Correcting a table, and the reissues that follow.
import tasks
import server/scenarios { close, power_loss, start }
import ./client {
  correct, correction, inbox_of, numbers_in, receive, restart_with, send, sign_in_staff,
  waiting_for,
}
import ./free_zone { with_signs_and_cafes, with_the_move, without_the_move }

with scenarios

const listed_without_the_move = "OK 3\nADD 7311\nRETIRE 7310\nSPLIT 5610 INTO 5611,5612"

const signs_reissued = """
  NOTICE 3 certainly FZ/1 2025 7311 Signs.
  REISSUE 1
  MATCH certainly 2024:7310 moved-to 2025:7311
  END
  """

const cafes_as_published = """
  NOTICE 2 possibly FZ/2 2025 5612 Cafés.
  MATCH possibly 2024:5610 split-into 2025:5612
  END
  """

// ## Replacing a table

test "anyone can find a slip in a table, and only staff can correct it" {
  with_signs_and_cafes(without_the_move, () => {
    for who in ["desk", "amal"] { expect send(who, "TABLE 2025") == listed_without_the_move }

    expect send("desk", "TABLE 2024") == "OK 3\nADD 5610\nADD 7310\nADD 8510"
    expect send("desk", "TABLE 2030") == "ERR no-edition 2030"
    expect send("chen", "CORRECT 2025") == "ERR forbidden"
    expect send("chen", correction("2025", with_the_move)) == "ERR forbidden\nERR unknown"
    expect send("desk", "TABLE 2025") == listed_without_the_move
  })
}

test "a correction with a bad row, or with no end, is dropped whole" {
  with_signs_and_cafes(without_the_move, () => {
    expect correct("2030", "MOVE 1") == "ERR no-edition 2030"
    expect correct("2025", "{with_the_move}; MOVE 1") == "ERR bad-row 3"
    expect send("desk", "CORRECT 2025\n{with_the_move.replace("; ", "\n")}") == ""
    close("desk")
    expect send("amal", "TABLE 2025") == listed_without_the_move
  })
}

// 2026 moves cafés on to 5620, and FZ/3 is for that. Bilal has notices 2 and 3.
fn with_later_edition(scenario: fn()) {
  with_signs_and_cafes(with_the_move, () => {
    expect send("desk", "EDITION 2026 AFTER 2025\nMOVE 5612 TO 5620\nEND") == "OK"
    expect send("desk", "PUBLISH FZ/3 2026 5620 Tea.") == "OK 3"
    scenario()
  })
}

test "a correction that's refused changes no table" {
  with_later_edition(() => {
    tables = send("desk", "TABLE 2025\nTABLE 2026")
    expect correct("2030", "ADD 1") == "ERR no-edition 2030"
    expect correct("2025", "MOVE 1 TO 2") == "ERR no-code 1"
    expect send("desk", "CORRECT 2025\nEND") == "ERR fixed-code 5610"
    expect correct("2026", "MOVE 5612 TO 5621") == "ERR in-use 5620"
    expect send("desk", "TABLE 2025\nTABLE 2026") == tables
  })
}

test "a correction can renumber a code of the latest edition that nothing names" {
  with_later_edition(() => {
    expect correct("2026", "MOVE 5612 TO 5620; MOVE 5611 TO 5630") == "OK 0"
    expect send("desk", "CODES 2026") == "OK 4\n5620\n5630\n7311\n8510"
    expect send("desk", "PUBLISH FZ/4 2026 5630 Fees rise.") == "OK 4"
  })
}

// ## Reissues

test "a missed circular is reissued to those who held its code at the time, and nobody else" {
  with_signs_and_cafes(without_the_move, () => {
    // Chen is too late, and Amal's repeat doesn't make her subscription any newer.
    for name in ["chen", "amal"] { expect send(name, "SUBSCRIBE 2024 7310") == "OK" }

    expect send("amal", "LISTEN") == "OK"
    expect correct("2025", with_the_move) == "OK 1\n3 FZ/1 1"
    expect receive("amal") == signs_reissued
    expect inbox_of("chen") == "" and inbox_of("bilal") == cafes_as_published
    expect send("desk", "AGENTS") == "OK 3\n1 1 token amal\n1 1 token bilal\n1 0 token chen"
  })
}

test "repeating a correction, or the circular that it reissued, changes nothing" {
  with_signs_and_cafes(without_the_move, () => {
    expect correct("2025", with_the_move) == "OK 1\n3 FZ/1 1"
    expect correct("2025", with_the_move) == "OK 0"
    expect send("desk", "PUBLISH FZ/1 2025 7311 Signs.") == "OK 1"
    expect inbox_of("amal") == signs_reissued
  })
}

test "a reissue and its number outlast an ACK of the first number, and a crash" {
  with_signs_and_cafes(without_the_move, () => {
    expect correct("2025", with_the_move) == "OK 1\n3 FZ/1 1"
    expect send("amal", "ACK 1") == "OK"

    restart_with(["amal"])
    expect inbox_of("amal") == signs_reissued
    expect send("desk", "PUBLISH FZ/3 2025 5612 Tea.") == "OK 4"
  })
}

const without_cafes = "MOVE 5610 TO 5611; ADD 5612; MOVE 7310 TO 7311"

test "an agent is told that a circular no longer reaches them, even if they acknowledged it" {
  with_later_edition(() => {
    expect send("bilal", "ACK 2") == "OK"
    expect correct("2025", without_cafes) == "OK 2\n4 FZ/2 1\n5 FZ/3 1"
    expect inbox_of("bilal") == """
      NOTICE 4 no-longer FZ/2 2025 5612 Cafés.
      REISSUE 2
      MATCH no-longer 2024:5610
      END
      NOTICE 5 no-longer FZ/3 2026 5620 Tea.
      REISSUE 3
      MATCH no-longer 2024:5610
      END
      """
  })
}

test "a second correction replaces a waiting reissue, even once its subscription is dropped" {
  with_later_edition(() => {
    expect correct("2025", without_cafes) == "OK 2\n4 FZ/2 1\n5 FZ/3 1"
    expect send("bilal", "UNSUBSCRIBE 2024 5610") == "OK"
    expect correct("2025", "MOVE 5610 TO 5612; ADD 5611; MOVE 7310 TO 7311")
      == "OK 2\n6 FZ/2 1\n7 FZ/3 1"
    expect inbox_of("bilal") == """
      NOTICE 6 certainly FZ/2 2025 5612 Cafés.
      REISSUE 2
      MATCH certainly 2024:5610 moved-to 2025:5612
      END
      NOTICE 7 certainly FZ/3 2026 5620 Tea.
      REISSUE 3
      MATCH certainly 2024:5610 moved-to 2025:5612 moved-to 2026:5620
      END
      """
    expect send("desk", "AGENTS") == "OK 2\n1 1 token amal\n0 2 token bilal"
  })
}

test "a reissue for a code that nobody holds takes a number, and waiting chains are corrected" {
  with_signs_and_cafes(without_the_move, () => {
    expect correct("2025", "MOVE 5610 TO 5612; ADD 5611; MOVE 7310 TO 7311")
      == "OK 2\n3 FZ/1 1\n4 FZ/2 1"
    expect correct("2025", "MOVE 5610 TO 5612; ADD 5611,8510; MERGE 8510,7310 INTO 7311")
      == "OK 1\n5 FZ/1 0"
    expect inbox_of("amal") == signs_reissued.replace("moved-to", "merged-into")
    expect send("desk", "TABLE 2025")
      == "OK 4\nADD 5611\nADD 8510\nMERGE 7310,8510 INTO 7311\nMOVE 5610 TO 5612"
    expect send("desk", "PUBLISH FZ/3 2025 5612 Tea.") == "OK 6"
  })
}

// ## Subscriptions that are newer than the circular

// Amal got FZ/1 through 2024's 7310, and then she and Bilal subscribed to its own code. A
// correction has since unlinked the two codes.
fn with_newer_subscriptions(scenario: fn()) {
  with_signs_and_cafes(with_the_move, () => {
    expect send("amal", "SUBSCRIBE 2025 8510,7311") == "OK"
    expect send("bilal", "ACK 2\nSUBSCRIBE 2025 7311") == "OK\nOK"
    expect correct("2025", without_the_move) == "OK 1\n3 FZ/1 1"
    scenario()
  })
}

test "a reissue names a newer subscription that it reaches, but isn't sent for that alone" {
  with_newer_subscriptions(() => {
    expect send("amal", "DONE FZ/1") == "OK 0"
    expect inbox_of("amal") == """
      NOTICE 3 certainly FZ/1 2025 7311 Signs.
      REISSUE 1
      MATCH no-longer 2024:7310
      MATCH certainly 2025:7311
      END
      """
    expect inbox_of("bilal") == ""
  })
}

test "a reissue names a newer subscription even if no notice was waiting" {
  with_newer_subscriptions(() => {
    expect send("amal", "ACK 3") == "OK"
    expect correct("2025", with_the_move) == "OK 1\n4 FZ/1 1"
    expect inbox_of("amal") == """
      NOTICE 4 certainly FZ/1 2025 7311 Signs.
      REISSUE 1
      MATCH certainly 2024:7310 moved-to 2025:7311
      MATCH certainly 2025:7311
      END
      """
  })
}

test "an agent who has only a newer subscription left, and no notice, isn't told" {
  with_newer_subscriptions(() => {
    expect send("amal", "ACK 3\nUNSUBSCRIBE 2024 7310") == "OK\nOK"
    expect correct("2025", with_the_move) == "OK 1\n4 FZ/1 0"
    expect correct("2025", without_the_move) == "OK 1\n5 FZ/1 0"
    expect inbox_of("amal") == "" and inbox_of("bilal") == ""
  })
}

// ## Failures and races

test "whatever fails, a correction is saved with all of its reissues or not at all" {
  with_signs_and_cafes(without_the_move, () => {
    expect send("chen", "SUBSCRIBE 2024 7310") == "OK"  // It's too late to count.
    request = correction("2025", without_cafes)
    reply = simulate(() => send("desk", request))
    power_loss()
    start([])
    sign_in_staff("again")

    listed = "OK 2\n3 FZ/1 1\n4 FZ/2 1"
    is_saved = send("again", "TABLE 2025") != listed_without_the_move
    expect is_saved or reply != listed
    if not is_saved {
      expect inbox_of("amal") == "" and inbox_of("bilal") == cafes_as_published
      expect send("again", request) == listed
    }

    expect send("again", request) == "OK 0"
    expect waiting_for("amal") == [3] and waiting_for("bilal") == [4]
  })
}

test "a correction that races its repeat, an ACK and a circular tells each agent once" {
  with_signs_and_cafes(without_the_move, () => {
    for name in ["a", "b"] { sign_in_staff(name) }

    request = correction("2025", "MOVE 5610 TO 5612; ADD 5611; RETIRE 7310; ADD 7311")
    requests = [
      ("a", request),
      ("b", request),
      ("bilal", "ACK 2"),
      ("desk", "PUBLISH FZ/3 2025 5612 Tea."),
    ]
    replies = simulate(only: [], () => tasks.map(requests, ((name, line)) => send(name, line)))
    is_published_first = replies[3] == "OK 3"
    listed = if is_published_first { "OK 2\n4 FZ/2 1\n5 FZ/3 1" } else { "OK 1\n3 FZ/2 1" }
    expect replies[..2].sorted() == ["OK 0", listed]

    inbox = inbox_of("bilal")
    expect numbers_in(inbox) == if is_published_first { [4, 5] } else { [3, 4] }
    expect not inbox.contains("possibly")
  })
}
