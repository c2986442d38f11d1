// The replies that are listings.
import ./access { Tokens }
import ./editions { Edition }
import ./names { Code, EditionName }
import ./protocol { Query }
import ./relevance { Category }
import ./state { Reissued, State }

pub fn answer(saved: State, query: Query) -> Text {
  match query {
    :editions => listing(saved.history().map(edition => "{edition.name}"))
    :codes(name) => listing(saved.edition(name).codes.map(code => "{code}").sorted())
    :table(name) => listing(table_rows(saved.history(), name))
  }
}

// Returns the rows of the table that made the edition, in byte order.
fn table_rows(history: [Frozen<Edition>], name: EditionName) -> List<Text> {
  at = editions.position_in(history, name)
  edition = history[at]

  var rows = List<Text>(), splits = Map<Code, List<Str>>(), merges = Map<Code, List<Str>>()
  for link in edition.links {
    if link.change is :moved { rows.push("MOVE {link.older} TO {link.newer}") }
    if link.change is :split | :regrouped { splits.get_or_insert(link.older, []).push(link.newer) }
    if link.change is :merged | :regrouped { merges.get_or_insert(link.newer, []).push(link.older) }
  }

  for older, parts in splits { rows.push("SPLIT {older} INTO {parts.sorted().join(",")}") }
  for newer, parts in merges { rows.push("MERGE {parts.sorted().join(",")} INTO {newer}") }

  continued = Set.of(edition.links.map(link => link.older))
  inherited = Set.of(edition.links.map(link => link.newer))
  for code in edition.changed {
    was_there = at > 0 and history[at - 1].codes.has(code)
    if was_there and not continued.has(code) { rows.push("RETIRE {code}") }
    if edition.codes.has(code) and not inherited.has(code) { rows.push("ADD {code}") }
  }

  rows.sort()
  rows
}

pub fn subscriptions(saved: State, agent: Str) -> Text {
  categories(saved.history(), saved.held_by(agent))
}

// Returns a line of AGENTS, which is for staff alone.
pub fn agent_line(saved: State, tokens: Tokens, agent: Str) -> Text {
  standing = if tokens.has_agent(agent) { "token" } else { "no-token" }
  "{saved.held_by(agent).size} {saved.count_waiting(agent)} {standing} {agent}\n"
}

// Returns the reply to CORRECT, which is for staff alone.
pub fn correction_reply(reissued: [Reissued]) -> Text {
  listing(reissued.map(each => "{each.number} {each.reference} {each.agents}"))
}

fn categories(history: [Frozen<Edition>], held: [Category]) -> Text {
  listing(held.map(category => "{history[category.edition].name} {category.code}"))
}

fn listing(lines: [Text]) -> Text {
  var reply = "OK {lines.size}\n"
  for line in lines { reply.add("{line}\n") }

  reply
}
