// All of the rules for a reissue. `State.correct` and relevance_changes.stet are proved against
// them.
part of state

// ## What changes for one circular
// `was` is the editions before the correction, and `now` is the editions after it.

pub spec fn is_changed(
  was: [Frozen<Edition>],
  now: [Frozen<Edition>],
  scope: Scope,
  category: Category,
) -> Bool {
  verdict(was, scope, category) != verdict(now, scope, category)
}

// It doesn't matter whether anyone holds the category, so the numbers tell agents nothing about
// each other.
pub spec fn spec_calls_for_reissue(
  was: [Frozen<Edition>],
  now: [Frozen<Edition>],
  scope: Scope,
) -> Bool {
  any category: Category { is_changed(was, now, scope, category) }
}

// The subscriptions that an agent's reissue names, which are none if they don't get it. Those that
// count are the ones `named` by their waiting notice, and those held that are `older` than the
// circular. A `newer` one is never the reason for a reissue, but is named if it's reached.
pub spec fn spec_reissue_matches(
  was: [Frozen<Edition>],
  now: [Frozen<Edition>],
  scope: Scope,
  named: [Category],
  older: [Category],
  newer: [Category],
) -> [Category] {
  is_told = any held in named + older { is_changed(was, now, scope, held) }
  if not is_told { return [] }
  counting = named + older.filter(held => {
    (verdict(was, scope, held) is not none or verdict(now, scope, held) is not none)
      and not named.has(held)
  })

  counting + newer.filter(held => verdict(now, scope, held) is not none and not named.has(held))
}

// ## What a correction has to do

// The first numbers of the circulars that it reissues, in order.
spec fn State.to_reissue(self, now: [Frozen<Edition>]) -> [Int] {
  @circulars.entries().map(entry => entry.0).filter(first => @spec_has_to_reissue(now, first))
}

spec fn State.spec_has_to_reissue(self, now: [Frozen<Edition>], first: Int) -> Bool {
  opaque
  @circulars.row(first) is some(circular)
    and spec_calls_for_reissue(@spec_history(), now, circular.scope)
}

// The number of the agent's waiting notice of a circular.
spec fn State.notice_of(self, agent: Str, first: Int) -> Int? {
  opaque

  claim if result is some(number) { @circular_of(agent, number) == first }
  claim every number: Int {
    if @circular_of(agent, number) == first { result is not none }
  }

  at = try @inboxes.entries()
    .find_where(entry => entry.0.0 == agent and (entry.1.reissue_of else entry.0.1) == first)
  @inboxes.entries()[at].0.1
}

spec fn State.named_for(self, agent: Str, first: Int) -> [Category] {
  if @notice_of(agent, first) is some(number) { @waiting(agent, number) } else { [] }
}

spec fn State.spec_held_before(self, agent: Str, first: Int) -> [Category] {
  @spec_subscriptions_of(agent).filter(held => held.made_after < first).map(held => held.category)
}

spec fn State.spec_held_since(self, agent: Str, first: Int) -> [Category] {
  @spec_subscriptions_of(agent).filter(held => held.made_after >= first).map(held => held.category)
}

// The subscriptions that the agent's reissue of a circular names, which are none if they get none.
spec fn State.owed(self, now: [Frozen<Edition>], agent: Str, first: Int) -> [Category] {
  circular = @circulars.row(first) else return []
  spec_reissue_matches(
    @spec_history(),
    now,
    circular.scope,
    @named_for(agent, first),
    @spec_held_before(agent, first),
    @spec_held_since(agent, first),
  )
}

// Whether the reissues have the next numbers, each agent has those that they're owed in place of
// their earlier notices, and every other notice is as it was.
pub spec fn State.has_reissues_since(self, was: State) -> Bool {
  now = @spec_history()
  firsts = was.to_reissue(now)
  used = was.spec_last_number()
  @reissue_count == was.reissue_count + firsts.size and every agent: Text {
    every number: Int {
      if used < number <= used + firsts.size {
        first = firsts[number - used - 1]
        @waiting(agent, number) == was.owed(now, agent, first)
          and (@inboxes.row((agent, number)) is none
            or @inboxes.row((agent, number))?.reissue_of == first)
      } else if was.circular_of(agent, number) is some(first)
          and not was.owed(now, agent, first).is_empty() {
        @inboxes.row((agent, number)) is none
      } else {
        identical(@inboxes.row((agent, number)), was.inboxes.row((agent, number)))
      }
    }
  }
}

// ## What it must never do

spec fn State.counts(self, agent: Str, first: Int, category: Category) -> Bool {
  (any number: Int {
    @circular_of(agent, number) == first and @waiting(agent, number).has(category)
  })
    or any held in @spec_subscriptions_of(agent) {
      held.category == category and held.made_after < first
    }
}

// Whether each subscription that counted, and whose relevance has changed, is in a new notice.
spec fn State.has_told_everyone_since(self, was: State) -> Bool {
  every agent: Text {
    every first: Int {
      every held: Category {
        if was.circulars.row(first) is some(circular)
            and was.counts(agent, first, held)
            and is_changed(was.spec_history(), @spec_history(), circular.scope, held) {
          any number: Int {
            number > was.spec_last_number()
              and @circular_of(agent, number) == first
              and @waiting(agent, number).has(held)
          }
        }
      }
    }
  }
}

// Whether each new notice names every subscription of its agent's that the circular now reaches.
spec fn State.has_left_out_nothing_since(self, was: State) -> Bool {
  every agent: Text {
    every number: Int {
      if number > was.spec_last_number()
          and @circular_of(agent, number) is some(first)
          and @circulars.row(first) is some(circular) {
        every held in @spec_subscriptions_of(agent) {
          verdict(@spec_history(), circular.scope, held.category) is none
            or @waiting(agent, number).has(held.category)
        }
      }
    }
  }
}

spec fn State.has_lost_nothing_since(self, was: State) -> Bool {
  every agent: Text {
    every number: Int {
      if not was.waiting(agent, number).is_empty() {
        identical(@inboxes.row((agent, number)), was.inboxes.row((agent, number)))
          or @has_replaced(was, agent, number)
      }
    }
  }
}

// Whether a notice that was waiting has a later one of its circular, which names all that it did.
pub spec fn State.has_replaced(self, was: State, agent: Str, number: Int) -> Bool {
  any later: Int {
    later > was.spec_last_number()
      and @circular_of(agent, later) == was.circular_of(agent, number)
      and every held in was.waiting(agent, number) { @waiting(agent, later).has(held) }
  }
}
