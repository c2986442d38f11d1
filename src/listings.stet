// The replies to the requests that only read.
import ./access { Tokens }
import ./editions { Edition }
import ./protocol { Query }
import ./relevance { Category }
import ./state { State }

pub fn answer(saved: State, query: Query) -> Text {
  match query {
    :editions => listing(saved.history().map(edition => "{edition.name}"))
    :codes(name) => listing(saved.edition(name).codes.map(code => "{code}").sorted())
  }
}

pub fn subscriptions(saved: State, agent: Str) -> Text {
  categories(saved.history(), saved.subscriptions(agent))
}

// Returns a line of AGENTS, which is for staff alone.
pub fn agent_line(saved: State, tokens: Tokens, agent: Str) -> Text {
  standing = if tokens.has_agent(agent) { "token" } else { "no-token" }
  "{saved.subscriptions(agent).size} {saved.count_waiting(agent)} {standing} {agent}\n"
}

fn categories(history: [Frozen<Edition>], held: [Category]) -> Text {
  listing(held.map(category => "{history[category.edition].name} {category.code}"))
}

fn listing(lines: [Text]) -> Text {
  var reply = "OK {lines.size}\n"
  for line in lines { reply.add("{line}\n") }

  reply
}
