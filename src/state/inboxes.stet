// Reads an agent's waiting notices, and acknowledges them.
part of state

// The subscriptions for which a circular is waiting in an agent's inbox, which are none if it
// isn't.
pub spec fn State.waiting(self, agent: Str, number: Int) -> [Category] {
  if @inboxes.row((agent, number)) is some(notice) { notice.named } else { [] }
}

// The first number of the circular that a waiting notice is about.
pub spec fn State.circular_of(self, agent: Str, number: Int) -> Int? {
  (try @inboxes.row((agent, number))).reissue_of else number
}

// A `WaitingNotice` with its number and its circular, which is all that its text is made from.
pub data Notice { number: Int, reissue_of: Int?, circular: Circular, named: List<Category> }

// Returns the agent's oldest unacknowledged notice with a number above `after`.
pub fn State.next_notice(self, agent: Str, after: Int) -> Notice? {
  // It's the agent's own notice, with the circular of that number, or the one that it reissues.
  claim if result is some(notice) {
    notice.number > after
      and not notice.named.is_empty()
      and identical(notice.named[..], @waiting(agent, notice.number))
      and notice.reissue_of == @inboxes.row((agent, notice.number))?.reissue_of
      and identical(@circulars.row(notice.reissue_of else notice.number), some(notice.circular))
  }

  // None is passed over.
  claim every number: Int {
    if number > after and not @waiting(agent, number).is_empty() {
      result is some(notice) and notice.number <= number
    }
  }

  // Only a reissue can name a subscription that the circular doesn't reach, whatever editions have
  // been added or corrected since it was published.
  claim if @is_valid() and result is some(notice) and notice.reissue_of is none {
    reaches_all(@spec_history(), notice.circular.scope, notice.named)
  }

  var waiting = @inboxes.all().under(agent).after((agent, after))
  row = try waiting.next()
  (_, number) = row.key()
  WaitingNotice { named, reissue_of } = row.value()
  Notice { number, reissue_of, circular: @circular(reissue_of else number), named }
}

// Whether `next_notice` has one to return. This doesn't copy its circular.
pub fn State.has_notice(self, agent: Str, after: Int) -> Bool {
  claim result == any number: Int { number > after and not @waiting(agent, number).is_empty() }

  var waiting = @inboxes.all().under(agent).after((agent, after))
  row = waiting.next() else return false
  prove row.key().1 > after and not @waiting(agent, row.key().1).is_empty()
  true
}

// Returns the number of the agent's newest waiting notice, or 0 if there's none.
pub fn State.newest_waiting(self, agent: Str) -> Int {
  claim result == 0 or not @waiting(agent, result).is_empty()
  claim every number: Int { number <= result or @waiting(agent, number).is_empty() }

  var waiting = @inboxes.all().under(agent).reversed()
  row = waiting.next() else return 0
  row.key().1
}

// Whether the agent has a notice above `after` that reissues a circular numbered up to `newest`.
pub fn State.has_reissue(self, agent: Str, after: Int, newest: Int) -> Bool {
  claim result == any number: Int {
    number > after and @inboxes.row((agent, number))?.reissue_of is some(first) and first <= newest
  }

  for row in @inboxes.all().under(agent).after((agent, after)) {
    if row.value().reissue_of is some(first) and first <= newest {
      prove row.key().1 > after and @inboxes.row((agent, row.key().1))?.reissue_of == first
      return true
    }
  }

  false
}

// Acknowledging what isn't waiting does nothing, so it's safe to retry.
pub fn State.acknowledge(edit self, agent: Str, number: Int) {
  claim identical(self, State { ..old self, inboxes: @inboxes })
  claim @inboxes.row((agent, number)) is none
  claim every key: (Text, Int) {
    (key.0 == agent and key.1 == number) or identical(@inboxes.row(key), (old @inboxes).row(key))
  }

  @inboxes.remove((agent, number))
}

// Returns the number of the notice that it acknowledged, or 0. A reissue has a number of its own,
// and is left waiting, since a late or repeated request may be meant for the notice before it.
pub fn State.acknowledge_circular(edit self, agent: Str, reference: Reference) -> Int {
  claim identical(self, State { ..old self, inboxes: @inboxes })

  // It finds the agent's notice of that circular, unless they have none or it's a reissue.
  claim if (old self).is_valid() {
    every number: Int {
      (old self).is_original_notice(agent, number, reference) == (result != 0 and number == result)
    }
  }

  // That notice is no longer waiting, and no other is touched.
  claim result == 0 or @inboxes.row((agent, result)) is none
  claim if (old self).is_valid() and result == 0 { identical(self, old self) }
  claim every key: (Text, Int) {
    (key.0 == agent and key.1 == result) or identical(@inboxes.row(key), (old @inboxes).row(key))
  }

  // Nobody loses the news of a correction.
  claim if (old self).is_valid() {
    every key: (Text, Int) {
      if (old @inboxes).row(key) is some(notice) and notice.reissue_of is not none {
        @inboxes.row(key) == notice
      }
    }
  }

  (first, _) = @circulars.find(it => it.reference, reference) else return 0
  if not @inboxes.has((agent, first)) { return 0 }
  @acknowledge(agent, first)
  first
}

// Whether the agent has this notice waiting, and it's of that circular and isn't a reissue.
pub spec fn State.is_original_notice(self, agent: Str, number: Int, reference: Reference) -> Bool {
  @inboxes.row((agent, number)) is some(notice)
    and notice.reissue_of is none
    and @circulars.row(number)?.reference == reference
}
