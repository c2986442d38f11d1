// A plain broker, written from README.md, that shares no code with the real one. Its editions are
// fixed, and it finds a verdict by following every way through them.

pub type Agent = amal | amala | bilal
pub type Year = Int where 0 <= it <= 3  // an edition's name, which is also its position
pub type Number = Int where 1 <= it <= 3

// Every edition has the codes 1, 2 and 3, so every number is reused.
const tables: List<Text> = [
  "ADD 1,2,3",
  "SPLIT 1 INTO 1,2\nMERGE 2,3 INTO 3",
  "RETIRE 2\nADD 2",
  "MOVE 2 TO 1\nSPLIT 1 INTO 2,3\nMERGE 1,3 INTO 3",
]

// The older and newer code of each link that leads to an edition.
const links: List<List<(Int, Int)>> = [
  [],
  [(1, 1), (1, 2), (2, 3), (3, 3)],
  [(1, 1), (3, 3)],
  [(2, 1), (1, 2), (1, 3), (3, 3)],
]

// Returns the code in edition `to` at the end of each way, or 0 for a dead end.
fn ends(code: Int, from: Int, to: Int) -> List<Int> {
  if from == to { return [code] }
  next = if from < to {
    links[from + 1].filter(link => link.0 == code).map(link => link.1)
  } else {
    links[from].filter(link => link.1 == code).map(link => link.0)
  }

  if next.is_empty() { return [0] }
  next.flat_map(each => ends(each, if from < to { from + 1 } else { from - 1 }, to))
}

data Held { agent: Agent, year: Year, code: Number }
data Waiting { agent: Agent, number: Int, lines: List<Text> }

pub type Broker {
  editions: Int = 0,
  held: List<Held> = [],
  published: Int = 0,
  waiting: List<Waiting> = [],
  without_tokens: List<Agent> = [],
}

pub fn Broker.new() -> Broker { Broker {} }

// A request, and the reply that it has to get.
pub data Exchange { request: Text, reply: Text }

fn list(codes: [Number]) -> Text { codes.map(code => "{code}").join(",") }

pub fn Broker.add_edition(edit self) -> Exchange {
  year = min(@editions, tables.size - 1)
  after = if year == 0 { "" } else { " AFTER {year - 1}" }
  reply = if year < @editions { "ERR exists {year}" } else { "OK" }
  @editions = year + 1
  Exchange { request: "EDITION {year}{after}\n{tables[year]}\nEND", reply }
}

pub fn Broker.subscribe(edit self, agent: Agent, year: Year, codes: [Number]) -> Exchange {
  request = "SUBSCRIBE {year} {list(codes)}"
  if year >= @editions { return Exchange { request, reply: "ERR no-edition {year}" } }
  for code in codes { @held.push_unique(Held { agent, year, code }) }

  Exchange { request, reply: "OK" }
}

pub fn Broker.unsubscribe(edit self, agent: Agent, year: Year, codes: [Number]) -> Exchange {
  request = "UNSUBSCRIBE {year} {list(codes)}"
  if year >= @editions { return Exchange { request, reply: "ERR no-edition {year}" } }
  for code in codes { @held.retain(held => held != Held { agent, year, code }) }

  Exchange { request, reply: "OK" }
}

pub fn Broker.subscriptions(self, agent: Agent) -> Exchange {
  lines = @held.filter(held => held.agent == agent).map(held => "\n{held.year} {held.code}")
  Exchange { request: "SUBSCRIPTIONS", reply: "OK {lines.size}{lines.join("")}" }
}

pub fn Broker.publish(edit self, year: Year, codes: [Number]) -> Exchange {
  number = @published + 1
  circular = "C{number} {year} {list(codes)} Fees rise."
  request = "PUBLISH {circular}"
  if year >= @editions { return Exchange { request, reply: "ERR no-edition {year}" } }

  @published = number
  for agent in Agent.all {
    var matches = List<Text>(), overall = "possibly"
    for held in @held.filter(held => held.agent == agent) {
      found = ends(held.code, held.year, year)
      hits = found.count(end => codes.any(code => code == end))
      if hits == found.size { overall = "certainly" }
      mark = if hits == found.size { "certainly" } else { "possibly" }
      if hits > 0 { matches.push("MATCH {mark} {held.year}:{held.code}") }
    }

    var lines: List<Text> = ["NOTICE {number} {overall} {circular}"]
    if not matches.is_empty() {
      @waiting.push(Waiting { agent, number, lines: lines + matches + ["END"] })
    }
  }

  Exchange { request, reply: "OK {number}" }
}

pub fn Broker.acknowledge(edit self, agent: Agent, number: Int) -> Exchange {
  @waiting.retain(notice => notice.agent != agent or notice.number != number)
  Exchange { request: "ACK {number}", reply: "OK" }
}

pub fn Broker.with_tokens(self) -> List<Agent> {
  Agent.all.filter(agent => not @without_tokens.has(agent))
}

// Takes the agent's token away, or gives it back.
pub fn Broker.switch_token(edit self, agent: Agent) {
  if @without_tokens.has(agent) {
    @without_tokens.retain(other => other != agent)
  } else {
    @without_tokens.push(agent)
  }
}

pub fn Broker.agents(self) -> Exchange {
  var lines = List<Text>()
  for agent in Agent.all.sorted_by(agent => agent.name) {
    held = @held.count(held => held.agent == agent)
    waiting = @waiting.count(notice => notice.agent == agent)
    standing = if @without_tokens.has(agent) { "no-token" } else { "token" }
    if held + waiting > 0 { lines.push("\n{held} {waiting} {standing} {agent.name}") }
  }

  Exchange { request: "AGENTS", reply: "OK {lines.size}{lines.join("")}" }
}

pub fn Broker.remove(edit self, agent: Agent) -> Exchange {
  request = "REMOVE {agent.name}"
  if not @without_tokens.has(agent) { return Exchange { request, reply: "ERR has-token" } }
  @held.retain(held => held.agent != agent)
  @waiting.retain(notice => notice.agent != agent)
  Exchange { request, reply: "OK" }
}

// Returns the lines of the agent's waiting notices from that number on. It leaves out the steps of
// each chain, since any of several may be shown.
pub fn Broker.notices(self, agent: Agent, from: Int) -> List<Text> {
  @waiting
    .filter(notice => notice.agent == agent and notice.number >= from)
    .flat_map(notice => notice.lines)
}

pub fn Broker.next_number(self) -> Int { @published + 1 }
