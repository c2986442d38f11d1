// What a listener is sent while it stays connected.
import tasks
import server/scenarios { wait }
import ./client { numbers_in, receive, send, sign_in_agent, sign_in_staff }
import ./free_zone { with_subscriber }

with scenarios

test "a listening agent is sent what concerns them, however long they've waited" {
  with_subscriber(() => {
    sign_in_agent("bilal", "bilal")
    expect send("bilal", "SUBSCRIBE 2026 7310\nLISTEN") == "OK\nOK"
    expect send("amal", "LISTEN") == "OK"

    expect send("desk", "PUBLISH C1 2026 5630 Cafés need a permit.") == "OK 1"
    expect receive("amal") == """
      NOTICE 1 possibly C1 2026 5630 Cafés need a permit.
      MATCH possibly 2024:5610 split-into 2025:5612 moved-to 2026:5630
      END
      """

    wait(24h, jumps: 10)
    sign_in_staff("next day")
    expect send("next day", "PUBLISH C2 2026 7310 For the new 7310.") == "OK 2"
    expect send("next day", "PUBLISH C3 2026 7311 For the old 7310.") == "OK 3"
    expect receive("amal") == """
      NOTICE 3 certainly C3 2026 7311 For the old 7310.
      MATCH certainly 2024:7310 kept-as 2025:7310 moved-to 2026:7311
      END
      """
    expect receive("bilal") == """
      NOTICE 2 certainly C2 2026 7310 For the new 7310.
      MATCH certainly 2026:7310
      END
      """
  })
}

test "each listening connection gets every notice, and a second LISTEN starts again" {
  with_subscriber(() => {
    sign_in_agent("phone", "amal")
    for name in ["amal", "phone"] { expect send(name, "LISTEN") == "OK" }
    for n in 1..=2 {
      expect send("desk", "PUBLISH C{n} 2024 5610 Fees rise.") == "OK {n}"
    }

    for name in ["amal", "phone"] { expect numbers_in(receive(name)) == [1, 2] }

    expect send("phone", "ACK 1") == "OK"
    expect numbers_in(send("amal", "LISTEN")) == [2]
  })
}

test "an agent who stops reading holds nobody up, and misses nothing" {
  with_subscriber(() => {
    sign_in_agent("bilal", "bilal")
    expect send("bilal", "SUBSCRIBE 2024 5610\nLISTEN") == "OK\nOK"
    expect send("amal", "LISTEN") == "OK"
    for n in 1..=5 {
      expect send("desk", "PUBLISH C{n} 2024 5610 {"x".repeat(40_000)}") == "OK {n}"
      expect numbers_in(receive("bilal")) == [n]
    }

    expect numbers_in(receive("amal")) == [1, 2, 3, 4, 5]
  })
}

test "circulars that are published as an agent starts to listen each arrive once, in order" {
  with_subscriber(() => {
    for name in ["a", "b", "repeat"] { sign_in_staff(name) }

    requests = [
      ("amal", "LISTEN"),
      ("a", "PUBLISH A 2024 5610 Fees rise."),
      ("b", "PUBLISH B 2026 7311 Fees fall."),
      ("repeat", "PUBLISH B 2026 7311 Fees fall."),
    ]
    replies = simulate(only: [], () => tasks.map(requests, ((name, line)) => send(name, line)))
    expect [replies[1], replies[2]].sorted() == ["OK 1", "OK 2"] and replies[3] == replies[2]
    expect numbers_in("{replies[0]}\n{receive("amal")}") == [1, 2]
  })
}
