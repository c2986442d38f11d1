// The steps from a correction's plan to the claims of `State.correct`.
part of state

spec fn State.are_all_in(self, holders: Holders) -> Bool {
  every agent: Text {
    every held in @spec_subscriptions_of(agent) { is_listed(holders, agent, held) }
  }
}

spec fn is_listed(holders: Holders, agent: Text, held: Subscription) -> Bool {
  holders.get(held.category) is some(listed) and any holder in listed {
    holder.agent == agent and holder.made_after == held.made_after
  }
}

spec fn has_earlier(agents: Set<Text>, holders: Holders, category: Category, first: Int) -> Bool {
  if holders.get(category) is some(listed) {
    every holder in listed {
      if holder.made_after < first { agents.has(holder.agent) }
    }
  } else {
    true
  }
}

spec fn is_among(keys: [WaitingKey], agent: Text) -> Bool {
  any key in keys { key.agent == agent }
}

spec fn State.are_waiting_keys(self, first: Int, keys: [WaitingKey]) -> Bool {
  (every key in keys { @circular_of(key.agent, key.number) == first }) and every agent: Text {
    every number: Int {
      if @circular_of(agent, number) == first { is_among(keys, agent) }
    }
  }
}

spec fn State.are_waiting_numbers(self, first: Int, waiting: WaitingNumbers) -> Bool {
  (every agent, number in waiting { @circular_of(agent, number) == first }) and every agent: Text {
    every number: Int {
      if @circular_of(agent, number) == first { waiting.has(agent) }
    }
  }
}

spec fn State.is_about(self, effect: Effect, first: Int) -> Bool {
  identical(effect.was[..], @spec_history())
    and @circulars.row(first) is some(circular)
    and identical(circular.scope, effect.scope)
}

spec fn State.are_letters(
  self,
  now: [Frozen<Edition>],
  first: Int,
  letters: Map<Text, Letter>,
) -> Bool {
  every agent: Text {
    if letters.get(agent) is some(letter) {
      letter.named == @owed(now, agent, first)
        and not letter.named.is_empty()
        and letter.replaces == @notice_of(agent, first)
    } else {
      @owed(now, agent, first).is_empty()
    }
  }
}

spec fn State.is_plan(self, now: [Frozen<Edition>], plan: [PlannedReissue]) -> Bool {
  firsts = @to_reissue(now)
  plan.size == firsts.size and every i in 0..firsts.size {
    plan[i].first == firsts[i] and @are_letters(now, firsts[i], plan[i].letters)
  }
}

spec fn PlannedReissue.replaces(self, agent: Text, number: Int) -> Bool {
  @letters.get(agent) is some(letter) and letter.replaces == number
}

spec fn State.has_letter(
  self,
  was: State,
  agent: Text,
  number: Int,
  reissue: PlannedReissue,
) -> Bool {
  every other: Int {
    row = @inboxes.row((agent, other))
    if reissue.letters.get(agent) is some(letter) and other == number {
      row is some(notice) and notice.named == letter.named and notice.reissue_of == reissue.first
    } else if reissue.replaces(agent, other) {
      row is none
    } else {
      identical(row, was.inboxes.row((agent, other)))
    }
  }
}

// Whether the next numbers are free, and the reissues replace none of them.
spec fn State.is_ready_for(self, plan: [PlannedReissue]) -> Bool {
  every agent: Text {
    every number: Int {
      if number > @spec_last_number() {
        @inboxes.row((agent, number)) is none
          and every reissue in plan { not reissue.replaces(agent, number) }
      }
    }
  }
}

spec fn State.has_sent(self, was: State, plan: [PlannedReissue]) -> Bool {
  used = was.spec_last_number()
  every agent: Text {
    every number: Int {
      row = @inboxes.row((agent, number))
      if used < number <= used + plan.size {
        reissue = plan[number - used - 1]
        if reissue.letters.get(agent) is some(letter) {
          row is some(notice)
            and notice.named == letter.named
            and notice.reissue_of == reissue.first
        } else {
          row is none
        }
      } else if any reissue in plan { reissue.replaces(agent, number) } {
        row is none
      } else {
        identical(row, was.inboxes.row((agent, number)))
      }
    }
  }
}

// An agent is owed only a circular that's reissued.
proof fn owed_is_reissued(was: State, now: [Frozen<Edition>], agent: Text, first: Int) {
  require not was.owed(now, agent, first).is_empty()
  claim was.to_reissue(now).has(first)
}

proof fn follows_the_plan(was: State, corrected: State, after: State, plan: [PlannedReissue]) {
  require was.is_valid() and was.is_plan(after.spec_history(), plan)
  require identical(corrected.inboxes, was.inboxes)
    and corrected.spec_last_number() == was.spec_last_number()
  require if corrected.is_ready_for(plan) { after.has_sent(corrected, plan) }
  require after.reissue_count == was.reissue_count + plan.size
  claim after.has_reissues_since(was)

  now = after.spec_history()
  prove corrected.is_ready_for(plan)
  prove every agent: Text {
    every number: Int {
      (any reissue in plan { reissue.replaces(agent, number) })
        == (was.circular_of(agent, number) is some(first)
          and not was.owed(now, agent, first).is_empty())
    }
  } by {
    if was.circular_of(agent, number) is some(first)
        and not was.owed(now, agent, first).is_empty() {
      owed_is_reissued(was, now, agent, first)
      prove was.notice_of(agent, first) == number
    }
  }
}

// Whether `after` is what a correction makes of a valid state.
spec fn is_corrected(was: State, after: State) -> Bool {
  was.is_valid()
    and identical(after.circulars, was.circulars)
    and after.are_editions_numbered()
    and after.spec_last_number() <= Int.max_value()
    and after.spec_history().size == was.spec_history().size
    and after.has_reissues_since(was)
}

proof fn stays_valid(was: State, after: State) {
  require is_corrected(was, after)
  claim after.is_valid()

  now = after.spec_history()
  firsts = was.to_reissue(now)
  prove every first in firsts { was.circulars.row(first) is not none }
  prove every key: (Text, Int) {
    if after.inboxes.row(key) is some(notice) {
      1 <= key.1 <= after.spec_last_number() and after.is_sound(key.1, notice)
    }
  } by {
    if after.inboxes.row(key) is some(notice) and notice.reissue_of is none {
      prove was.notice_of(key.0, key.1) == key.1
      prove was.owed(now, key.0, key.1).is_empty()
      if was.circulars.row(key.1) is some(circular) {
        prove every held in notice.named {
          not is_changed(was.spec_history(), now, circular.scope, held)
        }
      }
    }
  }

  prove every i in 0..firsts.size {
    every j in 0..firsts.size {
      if firsts[i] == firsts[j] { i == j }
    }
  }
}

proof fn gets_what_is_owed(was: State, after: State, agent: Text, first: Int) {
  require is_corrected(was, after) and not was.owed(after.spec_history(), agent, first).is_empty()
  claim any number: Int {
    number > was.spec_last_number()
      and after.circular_of(agent, number) == first
      and after.waiting(agent, number) == was.owed(after.spec_history(), agent, first)
  }

  now = after.spec_history()
  owed_is_reissued(was, now, agent, first)
  if was.to_reissue(now).find(first) is some(i) {
    number = was.spec_last_number() + 1 + i
    prove after.waiting(agent, number) == was.owed(now, agent, first)
      and after.circular_of(agent, number) == first
  }
}

proof fn tells_everyone(was: State, after: State) {
  require is_corrected(was, after)
  claim after.has_told_everyone_since(was)

  now = after.spec_history()
  prove every agent: Text {
    every first: Int {
      every held: Category {
        if was.circulars.row(first) is some(circular)
            and was.counts(agent, first, held)
            and is_changed(was.spec_history(), now, circular.scope, held) {
          any number: Int {
            number > was.spec_last_number()
              and after.circular_of(agent, number) == first
              and after.waiting(agent, number).has(held)
          }
        }
      }
    }
  } by {
    prove was.named_for(agent, first).has(held) or was.spec_held_before(agent, first).has(held)
    prove was.owed(now, agent, first).has(held)
    gets_what_is_owed(was, after, agent, first)
  }
}

proof fn leaves_out_nothing(was: State, after: State) {
  require is_corrected(was, after) and identical(after.subscribers, was.subscribers)
  claim after.has_left_out_nothing_since(was)

  now = after.spec_history()
  prove every agent: Text {
    every number: Int {
      if number > was.spec_last_number()
          and after.circular_of(agent, number) is some(first)
          and after.circulars.row(first) is some(circular) {
        every held in after.spec_subscriptions_of(agent) {
          verdict(now, circular.scope, held.category) is none
            or after.waiting(agent, number).has(held.category)
        }
      }
    }
  } by {
    if after.circular_of(agent, number) is some(first) {
      prove not was.owed(now, agent, first).is_empty()
      prove every held in was.spec_subscriptions_of(agent) {
        was.spec_held_before(agent, first).has(held.category)
          or was.spec_held_since(agent, first).has(held.category)
      }
    }
  }
}

proof fn loses_nothing(was: State, after: State) {
  require is_corrected(was, after)
  claim after.has_lost_nothing_since(was)

  prove every agent: Text {
    every number: Int {
      if not was.waiting(agent, number).is_empty() {
        identical(after.inboxes.row((agent, number)), was.inboxes.row((agent, number)))
          or after.has_replaced(was, agent, number)
      }
    }
  } by {
    now = after.spec_history()
    if was.circular_of(agent, number) is some(first)
        and not was.owed(now, agent, first).is_empty() {
      gets_what_is_owed(was, after, agent, first)
    }
  }
}

// What a correction does to an agent's inbox depends on nothing of any other agent's.
pub proof fn corrections_look_alike(a: State, b: State, next_a: State, next_b: State, agent: Str) {
  require a.is_valid() and b.is_valid() and a.looks_like(b, agent)
  require next_a.has_reissues_since(a) and next_b.has_reissues_since(b)
  require identical(next_a.spec_history(), next_b.spec_history())
  claim next_a.reissue_count == next_b.reissue_count and next_a.has_same_inbox(next_b, agent)

  now = next_a.spec_history()
  prove every first: Int {
    a.spec_has_to_reissue(now, first) == b.spec_has_to_reissue(now, first)
  }

  prove a.to_reissue(now) == b.to_reissue(now)
  prove every number: Int { a.circular_of(agent, number) == b.circular_of(agent, number) }
  prove every first: Int { a.notice_of(agent, first) == b.notice_of(agent, first) }
  prove every first: Int { a.owed(now, agent, first) == b.owed(now, agent, first) } by {
    prove a.named_for(agent, first) == b.named_for(agent, first)
    prove a.spec_held_before(agent, first) == b.spec_held_before(agent, first)
    prove a.spec_held_since(agent, first) == b.spec_held_since(agent, first)
  }
}
