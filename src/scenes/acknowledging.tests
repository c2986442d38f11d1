// Acknowledging notices, with ACK and DONE.
import server/scenarios { power_loss, start }
import ./client { numbers_in, receive, send, sign_in_agent, waiting_for }
import ./free_zone { with_subscriber }

with scenarios

// ## By number

test "a notice waits until its own agent acknowledges it" {
  with_subscriber(() => {
    expect send("amal", "ACK 3") == "OK"
    for n in 1..=3 {
      expect send("desk", "PUBLISH C{n} 2024 5610 Fees rise.") == "OK {n}"
    }

    sign_in_agent("bilal", "bilal")
    expect send("bilal", "SUBSCRIBE 2024 5610\nLISTEN\nACK 1") == "OK\nOK\nOK"
    expect numbers_in(send("amal", "LISTEN")) == [1, 2, 3]
    expect send("amal", "ACK 2\nACK 2") == "OK\nOK"

    power_loss()
    start([])
    expect waiting_for("amal") == [1, 3]
  })
}

test "acknowledging a later number doesn't make a listener skip a notice" {
  with_subscriber(() => {
    expect send("amal", "LISTEN\nACK 2") == "OK\nOK"
    for n in 1..=2 {
      expect send("desk", "PUBLISH C{n} 2024 5610 Fees rise.") == "OK {n}"
    }

    expect numbers_in(receive("amal")) == [1, 2]
  })
}

test "whatever fails, an ACK removes nothing but its own notice, and for good once it's answered" {
  with_subscriber(() => {
    sign_in_agent("bilal", "bilal")
    expect send("bilal", "SUBSCRIBE 2024 5610") == "OK"
    for n in 1..=2 {
      expect send("desk", "PUBLISH C{n} 2024 5610 Fees rise.") == "OK {n}"
    }

    reply = simulate(() => send("amal", "ACK 2"))
    power_loss()
    start([])
    waiting = waiting_for("amal")
    expect waiting == [1] or (waiting == [1, 2] and reply != "OK")
    expect waiting_for("bilal") == [1, 2]
  })
}
