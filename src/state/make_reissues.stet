// Finds who gets each of a correction's reissues, and saves them.
part of state

// ## Planning

// A circular, by its first number, and what each agent who gets its reissue is sent.
data PlannedReissue { first: Int, letters: Map<Text, Letter> }

// `replaces` is the number of the agent's waiting notice of that circular.
data Letter { named: List<Category>, replaces: Int? }

fn State.plan_reissues(self, correction: Correction) -> List<PlannedReissue> {
  proved require identical(correction.was.history[..], @spec_history())
  claim if succeeds and @has_one_notice_each() { @is_plan(correction.now.history, result) }

  numbers = @circulars.all().keys()
  prove numbers == @circulars.entries().map(entry => entry.0)
  firsts = numbers.filter(first => @has_to_reissue(correction, first))
  prove firsts == @to_reissue(correction.now.history)
  if firsts.is_empty() { return [] }

  holders = @holders()
  keys = @waiting_keys(firsts)
  var plan = List<PlannedReissue>(), matches = 0
  for done, first in firsts {
    invariant plan.size == done and every i in 0..done {
      plan[i].first == firsts[i]
        and (not @has_one_notice_each()
          or @are_letters(correction.now.history, firsts[i], plan[i].letters))
    }

    effect = correction.effect_on(@circular(first).scope)
    letters = @letters(first, effect, holders, by_agent(keys[first]))
    for _, letter in letters { matches += letter.named.size }
    if matches > max_reissued_matches { fail Rejection.too_many(:matches) }

    plan.push(PlannedReissue { first, letters })
  }

  plan
}

fn State.has_to_reissue(self, correction: Correction, first: Int) -> Bool {
  claim if identical(correction.was.history[..], @spec_history()) {
    result == @spec_has_to_reissue(correction.now.history, first)
  }

  correction.calls_for_reissue(@circular(first).scope)
}

// Who holds each category, so that a reissue needn't look at every subscription.
type Holders = Map<Category, List<Holder>>

data Holder { agent: Frozen<Text>, made_after: Int }

fn State.holders(self) -> Holders {
  claim @are_all_in(result)

  var holders = Holders()
  for row in @subscribers.all() {
    invariant every agent: Text {
      _rest.rows_left().has(agent)
        or every held in @spec_subscriptions_of(agent) { is_listed(holders, agent, held) }
    }

    add_holder(edit holders, Frozen.of(row.key()), row.value().subscriptions)
  }

  holders
}

fn add_holder(edit holders: Holders, agent: Frozen<Text>, subscriptions: [Subscription]) {
  claim every held in subscriptions { is_listed(holders, agent, held) }
  claim every other: Text {
    every held: Subscription {
      if is_listed(old holders, other, held) { is_listed(holders, other, held) }
    }
  }

  for done, held in subscriptions {
    invariant every earlier in subscriptions[..done] { is_listed(holders, agent, earlier) }
    invariant every other: Text {
      every was: Subscription {
        if is_listed(old holders, other, was) { is_listed(holders, other, was) }
      }
    }

    holders.get_or_insert(held.category, []).push(Holder { agent, made_after: held.made_after })
  }
}

// Where a `WaitingNotice` is. There may be millions, so an agent's all share one copy of the name.
data WaitingKey { agent: Frozen<Text>, number: Int }

// Returns the keys of the waiting notices of each of these circulars.
fn State.waiting_keys(self, firsts: [Int]) -> Map<Int, List<WaitingKey>> {
  claim every first in firsts {
    result.get(first) is some(keys) and @are_waiting_keys(first, keys)
  }

  var found = Map.of(firsts, first => (first, List<WaitingKey>())), name = Frozen.of(Text(""))
  for row in @inboxes.all() {
    invariant every first in firsts { found.has(first) }
    invariant every first, keys in found {
      every key in keys { @circular_of(key.agent, key.number) == first }
    }

    invariant every agent: Text {
      every number: Int {
        if @circular_of(agent, number) is some(first) and found.get(first) is some(keys) {
          is_among(keys, agent) or _rest.rows_left().has((agent, number))
        }
      }
    }

    (agent, number) = row.key()
    if name.bytes != agent.bytes { name = Frozen.of(agent) }
    if edit found.get(row.value().reissue_of else number) is some(keys) {
      keys.push(WaitingKey { agent: name, number })
    }
  }

  found
}

// The number of each agent's waiting notice of one circular.
type WaitingNumbers = Map<Text, Int>

fn by_agent(keys: [WaitingKey]) -> WaitingNumbers {
  claim every key in keys { result.has(key.agent) }
  claim every agent, number in result {
    any key in keys { key.agent == agent and key.number == number }
  }

  var waiting = WaitingNumbers()
  for key in keys { waiting[key.agent] = key.number }

  waiting
}

fn State.letters(
  self,
  first: Int,
  effect: Effect,
  holders: Holders,
  waiting: WaitingNumbers,
) -> Map<Text, Letter> {
  proved require @is_about(effect, first)
    and @are_all_in(holders)
    and @are_waiting_numbers(first, waiting)
  claim if @has_one_notice_each() { @are_letters(effect.now, first, result) }

  var letters = Map<Text, Letter>()
  agents = @affected(first, effect, holders, waiting)
  prove if @has_one_notice_each() {
    every agent: Text { waiting.get(agent) == @notice_of(agent, first) }
  }

  prove if @has_one_notice_each() {
    every agent: Text {
      agents.has(agent) or @owed(effect.now, agent, first).is_empty()
    }
  }

  for agent in agents {
    invariant if @has_one_notice_each() {
      every other: Text {
        if letters.get(other) is some(letter) {
          letter.named == @owed(effect.now, other, first)
            and not letter.named.is_empty()
            and letter.replaces == @notice_of(other, first)
        } else {
          _rest.has(other) or @owed(effect.now, other, first).is_empty()
        }
      }
    }

    replaces = waiting.get(agent)
    named = effect.reissue_matches(
      @named_in(agent, replaces),
      @held_before(agent, first),
      @held_since(agent, first),
    )
    prove if @has_one_notice_each() { named == @owed(effect.now, agent, first) }
    if not named.is_empty() { letters[agent] = Letter { named, replaces } }
  }

  letters
}

// Returns the agents who have a subscription that counts, and whose relevance changes.
fn State.affected(
  self,
  first: Int,
  effect: Effect,
  holders: Holders,
  waiting: WaitingNumbers,
) -> Set<Text> {
  proved require @are_all_in(holders)
  claim every agent: Text {
    every held in @spec_subscriptions_of(agent) {
      if held.made_after < first
          and is_changed(effect.was, effect.now, effect.scope, held.category) {
        result.has(agent)
      }
    }
  }

  claim every agent, number in waiting {
    every held in @waiting(agent, number) {
      if is_changed(effect.was, effect.now, effect.scope, held) { result.has(agent) }
    }
  }

  var agents = earlier_holders(holders, effect.changed_categories(), first)
  for agent, number in waiting {
    if @named_in(agent, number).any(held => effect.changes(held)) { agents.add(agent) }
  }

  agents
}

// Returns the agents who subscribed to any of the categories before that circular was published.
fn earlier_holders(holders: Holders, categories: [Category], first: Int) -> Set<Text> {
  claim every category in categories { has_earlier(result, holders, category, first) }

  var agents = Set<Text>()
  for done, category in categories {
    listed = holders.get(category) else continue
    for count, holder in listed {
      invariant every earlier in categories[..done] { has_earlier(agents, holders, earlier, first) }
      invariant every seen in listed[..count] {
        if seen.made_after < first { agents.has(seen.agent) }
      }

      if holder.made_after < first { agents.add(holder.agent) }
    }
  }

  agents
}

fn State.named_in(self, agent: Str, number: Int?) -> List<Category> {
  claim result == if number is some(known) { @waiting(agent, known) } else { [] }

  @inboxes.get((agent, number else return []))?.named else []
}

// Returns the agent's subscriptions that were made before the circular was first published.
fn State.held_before(self, agent: Str, first: Int) -> List<Category> {
  claim result == @spec_held_before(agent, first)

  @subscriptions_of(agent).filter(held => held.made_after < first).map(held => held.category)
}

fn State.held_since(self, agent: Str, first: Int) -> List<Category> {
  claim result == @spec_held_since(agent, first)

  @subscriptions_of(agent).filter(held => held.made_after >= first).map(held => held.category)
}

// ## Saving

fn State.reissue_all(edit self, plan: [PlannedReissue]) -> List<Reissued> {
  claim identical(self, State { ..old self, inboxes: @inboxes, reissue_count: @reissue_count })
  claim @reissue_count == old @reissue_count + plan.size
  claim plan.is_empty() or @spec_last_number() <= Int.max_value()
  claim if (old self).is_ready_for(plan) { @has_sent(old self, plan) }
  claim result.size == plan.size and every i, reissued in result {
    reissued.number == (old self).spec_last_number() + 1 + i
      and @circulars.row(plan[i].first)?.reference == reissued.reference
  }

  var done = List<Reissued>()
  for count, reissue in plan {
    invariant @reissue_count == old @reissue_count + count
    invariant if (old self).is_ready_for(plan) { @has_sent(old self, plan[..count]) }
    invariant done.size == count and every i, reissued in done {
      reissued.number == (old self).spec_last_number() + 1 + i
        and @circulars.row(plan[i].first)?.reference == reissued.reference
    }

    @reissue_count += 1
    number = @last_number()
    @send_letters(number, reissue)
    reference = @circular(reissue.first).reference
    done.push(Reissued { number, reference, agents: reissue.letters.size })
  }

  done
}

fn State.send_letters(edit self, number: Int, reissue: PlannedReissue) {
  claim identical(self, State { ..old self, inboxes: @inboxes })
  claim every agent: Text { @has_letter(old self, agent, number, reissue) }

  for agent, letter in reissue.letters {
    invariant every other: Text {
      if _rest.has(other) {
        @has_same_inbox(old self, other)
      } else {
        @has_letter(old self, other, number, reissue)
      }
    }

    if letter.replaces is some(earlier) { @inboxes.remove((agent, earlier)) }
    @inboxes.insert((agent, number), WaitingNotice {
      named: letter.named,
      reissue_of: reissue.first,
    })
  }
}
