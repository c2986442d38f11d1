// Making and dropping subscriptions.
import tasks
import server/scenarios { power_loss, start }
import ../main { with_server }
import ./client { send, sign_in_agent, waiting_for }
import ./free_zone { add_sample_editions, with_subscriber }

with scenarios

test "subscriptions belong to one agent, and outlast their connection" {
  with_server(() => {
    add_sample_editions()
    for name in ["amal", "bilal"] { sign_in_agent(name, name) }

    expect send("amal", "SUBSCRIBE 2024 5610,7310") == "OK"
    expect send("amal", "SUBSCRIBE 2026 7310") == "OK"
    expect send("bilal", "SUBSCRIPTIONS") == "OK 0"
    expect send("bilal", "UNSUBSCRIBE 2024 5610") == "OK"
    expect send("amal", "UNSUBSCRIBE 2024 7310") == "OK"
    expect send("desk", "SUBSCRIBE 2024 5610") == "ERR forbidden"

    power_loss()
    start([])
    sign_in_agent("later", "amal")
    expect send("later", "SUBSCRIPTIONS") == "OK 2\n2024 5610\n2026 7310"
  })
}

test "an agent who subscribes on several connections at once loses none of them" {
  with_server(() => {
    add_sample_editions()
    codes = ["4711", "5610", "7310"]
    for code in codes { sign_in_agent(code, "amal") }

    replies =
      simulate(only: [], () => tasks.map(codes, code => send(code, "SUBSCRIBE 2024 {code}")))
    expect replies == ["OK", "OK", "OK"]
    expect send("4711", "SUBSCRIPTIONS").lines().sorted()
      == ["2024 4711", "2024 5610", "2024 7310", "OK 3"]
  })
}

test "a subscription is traced through editions that came after it" {
  with_subscriber(() => {
    expect send("desk", "EDITION 2027 AFTER 2026\nMERGE 5611,5630 INTO 56\nEND") == "OK"
    expect send("desk", "PUBLISH C1 2027 56 Fees rise.") == "OK 1"
    expect send("amal", "LISTEN").lines()[1] == "NOTICE 1 certainly C1 2027 56 Fees rise."
  })
}

test "an agent who moves to newer codes keeps what was waiting" {
  with_subscriber(() => {
    expect send("desk", "PUBLISH C1 2026 5611 Fees rise.") == "OK 1"
    expect send("amal", "SUBSCRIBE 2026 5630\nUNSUBSCRIBE 2024 5610") == "OK\nOK"
    expect send("desk", "PUBLISH C2 2026 5611 Fees rise again.") == "OK 2"
    expect waiting_for("amal") == [1]
  })
}
