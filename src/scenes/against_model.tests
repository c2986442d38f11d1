// Compares the whole server with the plain broker in src/model.tests.
import server/scenarios { close, power_loss, start }
import ../main { with_server }
import ../model { Agent, Broker, Choice, Exchange, Number, Year }
import ./client { correct, receive, send, sign_in_agent, sign_in_staff, tokens_for }

with scenarios

type Codes = one(Number) | all_but(Number)

fn Codes.list(self) -> List<Number> {
  match self {
    :one(code) => [code]
    :all_but(code) => [Number(code % 3 + 1), Number((code + 1) % 3 + 1)]
  }
}

// This is high enough for a circular that comes after some reissues.
type FirstNumber = Int where 1 <= it <= 6

type Action =
  | add_edition
  | subscribe(Agent, Year, Codes)
  | unsubscribe(Agent, Year, Codes)
  | publish(Year, Codes)
  | correct(Year, Choice)
  | acknowledge(Agent, Number)
  | done(Agent, FirstNumber)
  | remove(Agent)
  | switch_token(Agent)
  | lose_power

type Actions = List<Action> where it.size <= 16

fn check(connection: Str, exchange: Exchange) {
  expect send(connection, exchange.request) == exchange.reply
}

fn without_steps(text: Str) -> List<Text> {
  text.lines().map(line => {
    if line.starts_with("MATCH ") { line.words().list().first_items(3).join(" ") } else { "{line}" }
  })
}

// Each agent has one connection for requests, and another that listens.
fn connect_agents(broker: Broker) {
  for agent in broker.with_tokens() {
    sign_in_agent(agent.name, agent.name)
    sign_in_agent("feed of {agent.name}", agent.name)
    check(agent.name, broker.subscriptions(agent))
    expect without_steps(send("feed of {agent.name}", "LISTEN"))
      == ["OK"] + broker.notices(agent, 1)
  }
}

fn lose_power(edit broker: Broker, switched_token: Agent?) {
  power_loss()
  close("desk")
  for agent in broker.with_tokens() {
    close(agent.name)
    close("feed of {agent.name}")
  }

  if switched_token is some(agent) { broker.switch_token(agent) }
  start([tokens_for(broker.with_tokens().map(agent => "{agent.name}"))])
  sign_in_staff("desk")
  check("desk", broker.agents())
  connect_agents(broker)
}

fn check_feeds(broker: Broker, from: Int) {
  for agent in broker.with_tokens() {
    expect without_steps(receive("feed of {agent.name}")) == broker.notices(agent, from)
  }
}

fn take_action(edit broker: Broker, action: Action) {
  if action is :subscribe(agent, _, _)
        | :unsubscribe(agent, _, _)
        | :acknowledge(agent, _)
        | :done(agent, _)
      and not broker.with_tokens().has(agent) {
    return
  }

  match action {
    :add_edition => check("desk", broker.add_edition())
    :subscribe(agent, year, codes) => check(agent.name, broker.subscribe(agent, year, codes.list()))
    :unsubscribe(agent, year, codes) =>
      check(agent.name, broker.unsubscribe(agent, year, codes.list()))
    :acknowledge(agent, number) => check(agent.name, broker.acknowledge(agent, number))
    :done(agent, first) => check(agent.name, broker.done(agent, first))
    :publish(year, codes) => {
      number = broker.next_number()
      check("desk", broker.publish(year, codes.list()))
      check_feeds(broker, number)
    }
    :correct(year, choice) => {
      number = broker.next_number()
      check("desk", broker.correct(year, choice))
      check_feeds(broker, number)
    }
    :remove(agent) => {
      check("desk", broker.remove(agent))
      check("desk", broker.agents())
    }
    :switch_token(agent) => lose_power(edit broker, agent)
    :lose_power => lose_power(edit broker, none)
  }
}

fn compare_with_plain_broker(actions: [Action]) {
  with_server(() => {
    var broker = Broker()
    connect_agents(broker)
    for action in actions { take_action(edit broker, action) }

    take_action(edit broker, :lose_power)
  })
}

test "the server agrees with a plain broker" (latest: Year, actions: Actions) {
  // Without a start like this, few random circulars would reach anyone.
  var opening = List.filled(latest + 1, Action.add_edition)
  opening.push(:subscribe(:amal, 0, :all_but(3)))
  opening.push(:subscribe(:amala, latest, :all_but(1)))
  compare_with_plain_broker(opening + actions)
}

test "the server agrees with a plain broker about an agent who leaves, and later returns" (
  leaver: Agent,
  actions: Actions,
) {
  var opening: List<Action> = [:add_edition]
  for agent in Agent.all { opening.push(:subscribe(agent, 0, :all_but(3))) }

  opening.append([:publish(0, :one(1)), :switch_token(leaver)])
  compare_with_plain_broker(opening + actions + [:remove(leaver), :switch_token(leaver)])
}

// A correction, and what happens before it.
data Round { before: [Action; 3], year: Year, choice: Choice }

test "the server agrees with a plain broker through one correction after another" (
  rounds: [Round; 4],
) {
  var actions = List.filled(4, Action.add_edition)
  for year in 0..=3 {
    actions.push(:subscribe(:amal, year, :all_but(3)))
    actions.push(:subscribe(:bilal, year, :one(Number(year % 3 + 1))))
  }

  actions.append([:publish(0, :one(1)), :publish(3, :all_but(3)), :publish(1, :one(3))])

  // These come just too late. They're all that Amala has, but Bilal has older ones too.
  for year in 0..=3 {
    actions.push(:subscribe(:amala, year, :all_but(3)))
    actions.push(:subscribe(:bilal, year, :one(Number((year + 1) % 3 + 1))))
  }

  for round in rounds {
    actions.extend(round.before)
    actions.push(:correct(round.year, round.choice))
  }

  compare_with_plain_broker(actions)
}

test "the server agrees with a plain broker on every pair of codes" {
  var actions = List.filled(4, Action.add_edition)
  for year in 0..=3 {
    for code in 1..=3 {
      actions.push(:subscribe(Agent.all[code - 1], year, :one(code)))
    }
  }

  for year in 0..=3 {
    for code in 1..=3 {
      actions.append([:publish(year, :one(code)), :publish(year, :all_but(code))])
    }
  }

  compare_with_plain_broker(actions)
}
