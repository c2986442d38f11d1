// Carries out the staff's requests.
import server/listener
import ./access { Tokens }
import ./listings
import ./protocol { StaffRequest }
import ./rejection { Rejection }
import ./state { State, database }
import ./wire { Reply, send }
import ./writes

// An inbox can be too large for one change, so it's removed this many notices at a time.
const max_removed = 100

pub fn respond_to_staff(
  edit connection: listener.Connection,
  tokens: Tokens,
  request: StaffRequest,
) -> Reply {
  // It saves just what was asked for, and a write's reply is the one that saving gave.
  claim before writes.save(write) {
    match request {
      :edition(name, after) => {
        any protocol.parse_table returned rows { write == :edition(name, after, rows) }
      }
      :correct(name) => {
        any protocol.parse_table returned rows { write == :correct(name, rows) }
      }
      :publish(reference, edition, codes, wording) => {
        write == :publish(reference, edition, codes, wording)
      }
      :agents => false
      :remove(agent) => write is :remove(removed, _) and removed == agent
    }
  }

  claim if succeeds and request is :edition(..) | :correct(_) | :publish(..) {
    any writes.save returned reply { result == :text(reply) }
  }

  claim if succeeds and request is :remove(agent) {
    any remove(_, removed) returned reply { removed == agent and result == :text(reply) }
  }

  match request {
    :edition(name, after) => {
      lines = wire.read_table(edit connection)
      :text(writes.save(:edition(name, after, protocol.parse_table(lines))))
    }
    :correct(name) => {
      lines = wire.read_table(edit connection)
      _ = database.state().edition(name)  // An unknown edition is refused before a malformed row.
      :text(writes.save(:correct(name, protocol.parse_table(lines))))
    }
    :publish(reference, edition, codes, wording) =>
      :text(writes.save(:publish(reference, edition, codes, wording)))
    :agents => {
      send_agents(edit connection, tokens)
      :already_sent
    }
    :remove(agent) => :text(remove(tokens, agent))
  }
}

// Sends a line at a time, since staff need this most when there's no memory for the whole listing.
fn send_agents(edit connection: listener.Connection, tokens: Tokens) {
  saved = database.state()
  send(edit connection, "OK {saved.count_agents()}\n")
  var previous: Text? = none
  while saved.agent_after(previous) is some(agent) {
    send(edit connection, listings.agent_line(saved, tokens, agent))
    previous = agent
  }
}

// The first change drops the subscriptions, so the inbox can't grow while the rest are removed.
fn remove(tokens: Tokens, agent: Str) -> Text {
  // It says OK only once the saved state has nothing of theirs.
  claim if succeeds { last State.has_agent(_, agent) returned false }

  if tokens.has_agent(agent) { fail Rejection.has_token }
  while database.state().has_agent(agent) {
    numbers = database.state().oldest_waiting(agent, max_removed)
    _ = writes.save(:remove(agent, numbers))
  }

  "OK\n"
}
