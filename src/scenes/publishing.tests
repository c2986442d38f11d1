// Publishing circulars.
import tasks
import server/scenarios { set_disk_fault, wait }
import ../main { with_server }
import ./client { inbox_of, receive, send, sign_in_agent, sign_in_staff, waiting_for }
import ./free_zone { add_sample_editions, with_free_zone, with_subscriber }

with scenarios

test "only staff publish, with codes that the edition has, and a reference is used once" {
  with_server(() => {
    add_sample_editions()
    sign_in_agent("amal", "amal")
    expect send("amal", "PUBLISH C1 2026 5611 Fees are waived.") == "ERR forbidden"
    expect send("desk", "PUBLISH C1 2026 5611,5612 Fees rise.") == "ERR no-code 5612"

    expect send("desk", "PUBLISH C1 2026 5611,5630 Fees rise.") == "OK 1"
    expect send("desk", "PUBLISH C1 2026 5630,5611 Fees rise.") == "OK 1"
    expect send("desk", "PUBLISH C1 2026 5611 Fees rise.") == "ERR exists C1"
    expect send("desk", "PUBLISH C2 2026 5611 Fees rise.") == "OK 2"
  })
}

test "a stray space before a comma doesn't drop a circular's later codes" {
  with_free_zone("MOVE 7310 TO 7311", () => {
    expect send("bilal", "SUBSCRIBE 2025 7311") == "OK"
    expect send("desk", "PUBLISH FZ/1 2025 5610 ,7311 Fees.") == "ERR syntax"
    expect send("desk", "PUBLISH FZ/1 2025 5610 , 7311 Fees.") == "ERR syntax"
    expect send("desk", "PUBLISH FZ/1 2025 5610,7311 2026 fees, in full.") == "OK 1"
    expect inbox_of("bilal") == """
      NOTICE 1 certainly FZ/1 2025 5610,7311 2026 fees, in full.
      MATCH certainly 2025:7311
      END
      """
  })
}

test "whatever fails, a circular reaches everyone or nobody, and a retry doesn't repeat it" {
  with_subscriber(() => {
    sign_in_agent("bilal", "bilal")
    expect send("bilal", "SUBSCRIBE 2025 5612") == "OK"
    request = "PUBLISH C1 2026 5630 Fees rise."
    reply = simulate(() => send("desk", request))
    wait(10s)  // The desk may have been cut off while its circular was still being saved.

    waiting = waiting_for("amal")
    expect waiting_for("bilal") == waiting
    expect waiting == [1] or (waiting.is_empty() and reply != "OK 1")

    sign_in_staff("again")
    expect send("again", request) == "OK 1"
    expect waiting_for("amal") == [1] and waiting_for("bilal") == [1]
  })
}

test "a circular that can't be saved isn't sent" {
  with_subscriber(() => {
    expect send("amal", "LISTEN") == "OK"
    set_disk_fault(:full)
    expect send("desk", "PUBLISH C1 2024 5610 Fees rise.") == "ERR down"
    expect receive("amal") == ""
  })
}

test "a circular that races an ACK, a new edition and a move to newer codes isn't lost" {
  with_subscriber(() => {
    expect send("desk", "PUBLISH C1 2024 5610 Fees rise.") == "OK 1"
    sign_in_staff("tables")
    sign_in_agent("acks", "amal")
    requests = [
      ("desk", "PUBLISH C2 2026 7311 Fees fall."),
      ("tables", "EDITION 2027 AFTER 2026\nMOVE 7311 TO 7312\nADD 7311\nEND"),
      ("amal", "SUBSCRIBE 2026 7311\nUNSUBSCRIBE 2024 7310"),
      ("acks", "ACK 1"),
    ]
    replies = simulate(only: [], () => tasks.map(requests, ((name, line)) => send(name, line)))
    expect replies == ["OK 2", "OK", "OK\nOK", "OK"]
    expect waiting_for("amal") == [2]
  })
}
