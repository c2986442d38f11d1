// Lists the agents, and removes one.
part of state

// Returns the next name, in byte order, of an agent who has a subscription or a waiting notice.
pub fn State.agent_after(self, previous: Text?) -> Text? {
  subscribed = @subscribers.all().after(previous).limit(1).keys()
  notified = @inboxes.all().after(previous).limit(1).keys().map(key => key.0)
  (subscribed + notified).min()
}

pub fn State.count_agents(self) -> Int {
  var count = 0, previous: Text? = none
  while @agent_after(previous) is some(agent) {
    count += 1
    previous = agent
  }

  count
}

pub fn State.count_waiting(self, agent: Str) -> Int { @inboxes.count_under(agent) }

// Returns the numbers of the agent's oldest waiting notices.
pub fn State.oldest_waiting(self, agent: Str, limit: Int) -> List<Int> {
  @inboxes.all().under(agent).limit(limit).keys().map(key => key.1)
}

pub fn State.has_agent(self, agent: Str) -> Bool {
  claim result
    == (@subscribers.row(agent) is not none
      or any number: Int { not @waiting(agent, number).is_empty() })

  if @subscribers.has(agent) { return true }
  var waiting = @inboxes.all().under(agent)
  row = waiting.next() else return false
  prove not @waiting(agent, row.key().1).is_empty()
  true
}

// Drops all of the agent's subscriptions, and their notices with these numbers.
pub fn State.remove(edit self, agent: Str, numbers: [Int]) {
  claim identical(self, State { ..old self, subscribers: @subscribers, inboxes: @inboxes })
  claim @subscribers.row(agent) is none and every other: Text {
    other == agent or identical(@subscribers.row(other), (old @subscribers).row(other))
  }

  claim every key: (Text, Int) {
    if key.0 == agent and numbers.has(key.1) {
      @inboxes.row(key) is none
    } else {
      identical(@inboxes.row(key), (old @inboxes).row(key))
    }
  }

  @subscribers.remove(agent)
  for number in numbers { @inboxes.remove((agent, number)) }
}
