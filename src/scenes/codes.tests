// What codes and editions' names mean, and the order that they're shown in.
import server/scenarios
import ../main { with_server }
import ./client { inbox_of, restart_with, send, sign_in_agent, waiting_for }

with scenarios

// The first edition is named 2030, and the second 2024. Amal and Bilal hold codes that look alike.
fn with_lookalike_codes(scenario: fn()) {
  with_server(() => {
    expect send("desk", "EDITION 2030\nADD 0111,111,47,4711,a,A\nEND") == "OK"
    expect send("desk", "EDITION 2024 AFTER 2030\nSPLIT 4711 INTO 4713,4712\nEND") == "OK"
    for name in ["amal", "bilal"] { sign_in_agent(name, name) }

    expect send("amal", "SUBSCRIBE 2030 111,47,a") == "OK"
    expect send("bilal", "SUBSCRIBE 2030 A,4711") == "OK"
    scenario()
  })
}

test "codes are plain labels, and editions' names don't decide their order" {
  with_lookalike_codes(() => {
    expect send("desk", "EDITIONS") == "OK 2\n2030\n2024"
    expect send("desk", "PUBLISH FZ/1 2024 A,4712,0111 Fees.") == "OK 1"
    expect inbox_of("amal") == ""
    expect inbox_of("bilal") == """
      NOTICE 1 certainly FZ/1 2024 A,4712,0111 Fees.
      MATCH certainly 2030:A kept-as 2024:A
      MATCH possibly 2030:4711 split-into 2024:4712
      END
      """
  })
}

test "matches are in the order of the subscriptions, with the same chains after a restart" {
  with_lookalike_codes(() => {
    expect send("desk", "PUBLISH FZ/1 2024 A,4712,0111 Fees.") == "OK 1"
    expect send("bilal", "ACK 1\nUNSUBSCRIBE 2030 A\nSUBSCRIBE 2030 A,4711") == "OK\nOK\nOK"
    expect send("bilal", "SUBSCRIPTIONS") == "OK 2\n2030 4711\n2030 A"
    expect send("desk", "PUBLISH FZ/2 2024 A,4712,4713 Signs.") == "OK 2"

    notice = """
      NOTICE 2 certainly FZ/2 2024 A,4712,4713 Signs.
      MATCH certainly 2030:4711 split-into 2024:4713
      MATCH certainly 2030:A kept-as 2024:A
      END
      """
    expect inbox_of("bilal") == notice
    restart_with(["bilal"])
    expect inbox_of("bilal") == notice
  })
}

test "an edition may have no codes, and nothing is traced through it" {
  with_lookalike_codes(() => {
    expect send("desk", "EDITION none AFTER 2024\nRETIRE 0111,111,47,4712,4713,a,A\nEND") == "OK"
    expect send("desk", "CODES none") == "OK 0"
    expect send("desk", "EDITION next AFTER none\nADD 47\nEND") == "OK"
    expect send("desk", "PUBLISH FZ/4 next 47 New.") == "OK 1"
    expect send("desk", "PUBLISH FZ/5 2024 47 Old.") == "OK 2"
    expect waiting_for("amal") == [2]
  })
}
