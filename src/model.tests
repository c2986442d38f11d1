// A plain broker, written from README.md, that shares no code with the real one. It knows a few
// tables, and finds a verdict by following every way through them.

pub type Agent = amal | amala | bilal
pub type Year = Int where 0 <= it <= 3  // an edition's name, which is also its position
pub type Number = Int where 1 <= it <= 3
pub type Choice = Int where 1 <= it <= 5  // a table, for any edition but the first

// Each edition starts with the table at its own position. They all leave the codes 1, 2 and 3, so
// every number is reused, apart from the last, which leaves no 3.
const without_3 = 5

const tables: List<Text> = [
  "ADD 1,2,3",
  "SPLIT 1 INTO 1,2\nMERGE 2,3 INTO 3",
  "RETIRE 2\nADD 2",
  "MOVE 2 TO 1\nSPLIT 1 INTO 2,3\nMERGE 1,3 INTO 3",
  "",
  "MERGE 2,3 INTO 2",
]

// The older and newer code of each link that leads to an edition.
const links: List<List<(Int, Int)>> = [
  [],
  [(1, 1), (1, 2), (2, 3), (3, 3)],
  [(1, 1), (3, 3)],
  [(2, 1), (1, 2), (1, 3), (3, 3)],
  [(1, 1), (2, 2), (3, 3)],
  [(1, 1), (2, 2), (3, 2)],
]

// Returns the code in edition `to` at the end of each way, or 0 for a dead end. `chosen` has each
// edition's table.
fn ends(chosen: [Int], code: Int, from: Int, to: Int) -> List<Int> {
  if from == to { return [code] }
  next = if from < to {
    links[chosen[from + 1]].filter(link => link.0 == code).map(link => link.1)
  } else {
    links[chosen[from]].filter(link => link.1 == code).map(link => link.0)
  }

  if next.is_empty() { return [0] }
  next.flat_map(each => ends(chosen, each, if from < to { from + 1 } else { from - 1 }, to))
}

data Category { year: Year, code: Number }
data Circular { first: Int, year: Year, codes: List<Number> }

fn Circular.text(self) -> Text { "C{@first} {@year} {list(@codes)} Fees rise." }

fn Circular.mark(self, chosen: [Int], category: Category) -> Text {
  found = ends(chosen, category.code, category.year, @year)
  hits = found.count(end => @codes.any(code => code == end))
  if hits == 0 { "no-longer" } else if hits == found.size { "certainly" } else { "possibly" }
}

// `missed` is the circulars that had been published when it was made.
data Held { agent: Agent, category: Category, missed: List<Circular> }
data Waiting { agent: Agent, number: Int, circular: Circular, named: List<Category> }

pub type Broker {
  chosen: List<Int> = [],
  held: List<Held> = [],
  circulars: List<Circular> = [],
  last_number: Int = 0,
  waiting: List<Waiting> = [],
  without_tokens: List<Agent> = [],
}

pub fn Broker.new() -> Broker { Broker {} }

// A request, and the reply that it has to get.
pub data Exchange { request: Text, reply: Text }

fn list(codes: [Number]) -> Text { codes.map(code => "{code}").join(",") }

pub fn Broker.add_edition(edit self) -> Exchange {
  year = min(@chosen.size, 3)
  header = if year == 0 { "EDITION 0" } else { "EDITION {year} AFTER {year - 1}" }
  request = "{header}\n{tables[year]}\nEND"
  if year < @chosen.size { return Exchange { request, reply: "ERR exists {year}" } }
  if @chosen.last() == without_3 {
    return Exchange { request: "{header}\nMOVE 3 TO 3\nEND", reply: "ERR no-code 3" }
  }

  @chosen.push(year)
  Exchange { request, reply: "OK" }
}

fn Broker.refusal(self, year: Year, codes: [Number]) -> Text? {
  if year >= @chosen.size { return "ERR no-edition {year}" }
  if @chosen[year] == without_3 and codes.has(3) { "ERR no-code 3" } else { none }
}

pub fn Broker.subscribe(edit self, agent: Agent, year: Year, codes: [Number]) -> Exchange {
  request = "SUBSCRIBE {year} {list(codes)}"
  if @refusal(year, codes) is some(reply) { return Exchange { request, reply } }
  for code in codes {
    category = Category { year, code }
    if not @held_by(agent).any(held => held.category == category) {
      @held.push(Held { agent, category, missed: @circulars })
    }
  }

  Exchange { request, reply: "OK" }
}

pub fn Broker.unsubscribe(edit self, agent: Agent, year: Year, codes: [Number]) -> Exchange {
  request = "UNSUBSCRIBE {year} {list(codes)}"
  if @refusal(year, codes) is some(reply) { return Exchange { request, reply } }
  for code in codes {
    @held.retain(held => held.agent != agent or held.category != Category { year, code })
  }

  Exchange { request, reply: "OK" }
}

fn Broker.held_by(self, agent: Agent) -> List<Held> { @held.filter(held => held.agent == agent) }

pub fn Broker.subscriptions(self, agent: Agent) -> Exchange {
  lines = @held_by(agent).map(held => "\n{held.category.year} {held.category.code}")
  Exchange { request: "SUBSCRIPTIONS", reply: "OK {lines.size}{lines.join("")}" }
}

pub fn Broker.publish(edit self, year: Year, codes: [Number]) -> Exchange {
  number = @next_number()
  circular = Circular { first: number, year, codes }
  request = "PUBLISH {circular.text()}"
  if @refusal(year, codes) is some(reply) { return Exchange { request, reply } }

  @last_number = number
  @circulars.push(circular)
  for agent in Agent.all {
    held = @held_by(agent).map(held => held.category)
    named = held.filter(category => circular.mark(@chosen, category) != "no-longer")
    if not named.is_empty() { @waiting.push(Waiting { agent, number, circular, named }) }
  }

  Exchange { request, reply: "OK {number}" }
}

pub fn Broker.correct(edit self, year: Year, choice: Choice) -> Exchange {
  table = if year == 0 { 0 } else { choice }
  request = "CORRECT {year}\n{tables[table]}\nEND"
  if @refusal(year, []) is some(reply) { return Exchange { request, reply } }
  if table == without_3 {
    if year < @chosen.size - 1 { return Exchange { request, reply: "ERR fixed-code 3" } }
    if @is_in_use(Category { year, code: 3 }) { return Exchange { request, reply: "ERR in-use 3" } }
  }

  was = copy @chosen
  @chosen[year] = table
  var lines = List<Text>()
  for circular in copy @circulars {
    if @categories().all(each => circular.mark(was, each) == circular.mark(@chosen, each)) {
      continue
    }

    @last_number += 1
    var told = 0
    for agent in Agent.all {
      if @reissue(was, circular, agent) { told += 1 }
    }

    lines.push("\n{@last_number} C{circular.first} {told}")
  }

  Exchange { request, reply: "OK {lines.size}{lines.join("")}" }
}

fn Broker.is_in_use(self, category: Category) -> Bool {
  @circulars.any(circular => circular.year == category.year and circular.codes.has(category.code))
    or @held.any(held => held.category == category)
    or @waiting.any(notice => notice.named.has(category))
}

fn Broker.categories(self) -> List<Category> {
  List.filled_by(3 * @chosen.size, i => Category { year: Year(i / 3), code: Number(i % 3 + 1) })
}

// Returns whether the agent gets it.
fn Broker.reissue(edit self, was: [Int], circular: Circular, agent: Agent) -> Bool {
  replaced = @waiting
    .filter(notice => notice.agent == agent and notice.circular == circular)
    .flat_map(notice => notice.named)
  var counting = copy replaced
  for held in @held_by(agent) {
    if not held.missed.has(circular) { counting.push_unique(held.category) }
  }

  if counting.all(each => circular.mark(was, each) == circular.mark(@chosen, each)) { return false }
  var named = counting.filter(each => {
    circular.mark(@chosen, each) != "no-longer"
      or circular.mark(was, each) != "no-longer"
      or replaced.has(each)
  })

  for held in @held_by(agent) {
    if circular.mark(@chosen, held.category) != "no-longer" { named.push_unique(held.category) }
  }

  @waiting.retain(notice => notice.agent != agent or notice.circular != circular)
  @waiting.push(Waiting { agent, number: @last_number, circular, named })
  true
}

pub fn Broker.acknowledge(edit self, agent: Agent, number: Int) -> Exchange {
  @waiting.retain(notice => notice.agent != agent or notice.number != number)
  Exchange { request: "ACK {number}", reply: "OK" }
}

// It's for the circular that was first published under that number, if there is one.
pub fn Broker.done(edit self, agent: Agent, first: Int) -> Exchange {
  request = "DONE C{first}"
  found = @waiting.find_where(notice => {
    notice.agent == agent and notice.circular.first == first and not notice.is_reissue()
  })

  at = found else return Exchange { request, reply: "OK 0" }
  Exchange { request, reply: "OK {@waiting.remove(at).number}" }
}

pub fn Broker.with_tokens(self) -> List<Agent> {
  Agent.all.filter(agent => not @without_tokens.has(agent))
}

// Takes the agent's token away, or gives it back.
pub fn Broker.switch_token(edit self, agent: Agent) {
  if @without_tokens.has(agent) {
    @without_tokens.retain(other => other != agent)
  } else {
    @without_tokens.push(agent)
  }
}

pub fn Broker.agents(self) -> Exchange {
  var lines = List<Text>()
  for agent in Agent.all.sorted_by(agent => agent.name) {
    held = @held.count(held => held.agent == agent)
    waiting = @waiting.count(notice => notice.agent == agent)
    standing = if @without_tokens.has(agent) { "no-token" } else { "token" }
    if held + waiting > 0 { lines.push("\n{held} {waiting} {standing} {agent.name}") }
  }

  Exchange { request: "AGENTS", reply: "OK {lines.size}{lines.join("")}" }
}

pub fn Broker.remove(edit self, agent: Agent) -> Exchange {
  request = "REMOVE {agent.name}"
  if not @without_tokens.has(agent) { return Exchange { request, reply: "ERR has-token" } }
  @held.retain(held => held.agent != agent)
  @waiting.retain(notice => notice.agent != agent)
  Exchange { request, reply: "OK" }
}

// Returns the lines of the agent's waiting notices from that number on. It leaves out the steps of
// each chain, since any of several may be shown.
pub fn Broker.notices(self, agent: Agent, from: Int) -> List<Text> {
  @waiting
    .filter(notice => notice.agent == agent and notice.number >= from)
    .flat_map(notice => notice.lines(@chosen))
}

fn Waiting.is_reissue(self) -> Bool { @number != @circular.first }

fn Waiting.lines(self, chosen: [Int]) -> List<Text> {
  marks = @named.map(category => @circular.mark(chosen, category))
  overall = ["certainly", "possibly"].first_where(mark => marks.has(mark)) else "no-longer"
  var lines: List<Text> = ["NOTICE {@number} {overall} {@circular.text()}"]
  if @is_reissue() { lines.push("REISSUE {@circular.first}") }
  for i, held in @named { lines.push("MATCH {marks[i]} {held.year}:{held.code}") }

  lines + ["END"]
}

pub fn Broker.next_number(self) -> Int { @last_number + 1 }
