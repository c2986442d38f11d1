// Listing the agents, and removing those who have left.
import tasks
import server/scenarios { power_loss, start }
import ../main { with_server }
import ./client { pipe, read_to_end, receive, restart_with, send, sign_in_agent, sign_in_staff }

with scenarios

// Amal holds 5610 and has no notice waiting. Al Noor holds 5610 and 7310, and has two.
fn with_two_agents(scenario: fn()) {
  with_server(() => {
    restart_with(["amal", "Al Noor"])
    expect send("desk", "EDITION 2024\nADD 5610,7310\nEND") == "OK"
    for name in ["amal", "Al Noor"] { sign_in_agent(name, name) }

    expect send("Al Noor", "SUBSCRIBE 2024 5610,7310") == "OK"
    expect send("amal", "SUBSCRIBE 2024 5610") == "OK"
    expect send("desk", "PUBLISH FZ/1 2024 5610 Fees rise.") == "OK 1"
    expect send("desk", "PUBLISH FZ/2 2024 7310 Fees fall.") == "OK 2"
    expect send("amal", "ACK 1") == "OK"
    scenario()
  })
}

test "only staff list the agents, and nobody removes one who has a token" {
  with_two_agents(() => {
    listed = "OK 2\n2 2 token Al Noor\n1 0 token amal"
    expect send("desk", "AGENTS") == listed
    expect send("desk", "REMOVE Al Noor") == "ERR has-token"
    for request in ["AGENTS", "REMOVE Al Noor", "REMOVE nobody"] {
      expect send("amal", request) == "ERR forbidden"
    }

    expect send("desk", "AGENTS") == listed
  })
}

test "a removed agent who is given a token again starts with nothing" {
  with_two_agents(() => {
    expect send("Al Noor", "UNSUBSCRIBE 2024 5610,7310") == "OK"
    restart_with(["amal"])
    expect send("desk", "AGENTS") == "OK 2\n0 2 no-token Al Noor\n1 0 token amal"
    for _ in 0..2 { expect send("desk", "REMOVE Al Noor") == "OK" }

    restart_with(["amal", "Al Noor"])
    expect send("desk", "AGENTS") == "OK 1\n1 0 token amal"
    sign_in_agent("back", "Al Noor")
    expect send("back", "LISTEN") == "OK"
    expect send("desk", "PUBLISH FZ/2 2024 7310 Fees fall.") == "OK 2"
    expect send("desk", "PUBLISH FZ/3 2024 7310 Fees rise.") == "OK 3"
    expect receive("back") == ""
  })
}

test "names are listed in byte order, and each is removed by its exact name alone" {
  with_server(() => {
    names: List<Text> = ["Al", "Al  Noor", "Al Noor", "Zayd", "al", "Émile", "النور"]
    restart_with(names)
    expect send("desk", "EDITION 2024\nADD 1\nEND") == "OK"
    for name in names.reversed() {
      sign_in_agent("agent {name}", name)
      expect send("agent {name}", "SUBSCRIBE 2024 1") == "OK"
    }

    expect send("desk", "PUBLISH C1 2024 1 Fees rise.") == "OK 1"
    start(["STAFF_TOKENS=Zayd:token-made-up-for-desk"])  // A staff token isn't an agent's.
    restart_with([])
    for stranger in ["A", "AL", "Noor", "x".repeat(60_000)] {
      expect send("desk", "REMOVE {stranger}") == "OK"
    }

    for done, name in names {
      lines = names[done..].map(left => "\n1 1 no-token {left}")
      expect send("desk", "AGENTS") == "OK {lines.size}{lines.join("")}"
      expect send("desk", "REMOVE {name}") == "OK"
    }
  })
}

// Al Noor has lost his token, and has more notices than one change removes. Amal has none.
fn with_large_inbox(scenario: fn()) {
  with_two_agents(() => {
    circulars = List.filled_by(99, i => "PUBLISH C{i} 2024 7310 Fees rise.")
    expect send("desk", circulars.join("\n")).ends_with("OK 101")
    restart_with(["amal"])
    scenario()
  })
}

test "whatever fails, a removal is complete once it's answered, and a retry finishes it" {
  with_large_inbox(() => {
    reply = simulate(() => send("desk", "REMOVE Al Noor"))
    power_loss()
    start([])
    sign_in_staff("again")
    if reply != "OK" { expect send("again", "REMOVE Al Noor") == "OK" }
    expect send("again", "AGENTS") == "OK 1\n1 0 token amal"
  })
}

test "removals that race each other and a circular leave nothing, and cost nobody else a notice" {
  with_large_inbox(() => {
    for name in ["a", "b"] { sign_in_staff(name) }

    removal = "REMOVE Al Noor\nAGENTS"
    requests = [("a", removal), ("b", removal), ("desk", "PUBLISH D 2024 5610 Fees rise.")]
    replies = simulate(only: [], () => tasks.map(requests, ((name, line)) => send(name, line)))
    for reply in replies[..2] { expect reply.starts_with("OK\nOK 1\n") }

    expect replies[2] == "OK 102"
    expect send("desk", "AGENTS") == "OK 1\n1 1 token amal"
  })
}

test "after a removal, a script still gets another agent's notices, and none of the removed one's" {
  with_two_agents(() => {
    restart_with(["amal"])
    expect send("desk", "REMOVE Al Noor") == "OK"
    restart_with(["amal", "Al Noor"])
    expect send("desk", "PUBLISH FZ/3 2024 5610 Fees rise.") == "OK 3"

    notice = "NOTICE 3 certainly FZ/3 2024 5610 Fees rise.\nMATCH certainly 2024:5610\nEND"
    expect read_to_end(pipe("amal", "LISTEN")) == "OK\nOK\n{notice}"
    expect read_to_end(pipe("Al Noor", "LISTEN")) == "OK\nOK"
  })
}
