// Publishes a circular, and puts its notices in the inboxes.
part of state

// Returns the last number that was given to a circular or a reissue.
fn State.last_number(self) -> Int {
  claim result == @spec_last_number()

  @circulars.size() + @reissue_count
}

pub spec fn State.spec_last_number(self) -> Int { @circulars.count_in(:all) + @reissue_count }

fn State.circular(self, first: Int) -> Circular {
  claim identical(@circulars.row(first), some(result))

  @circulars.get(first) else panic("a circular is never removed")
}

// Returns the circular's first number. Publishing the same one again does nothing, so it's safe to
// retry.
pub fn State.publish(
  edit self,
  reference: Reference,
  edition: EditionName,
  codes: Set<Code>,
  wording: Wording,
) -> Int {
  claim identical(self, State { ..old self, circulars: @circulars, inboxes: @inboxes })
  claim if (old self).is_valid() { @is_valid() }
  claim if fails { identical(self, old self) }

  // It's refused only for an unknown edition or code, or a different circular's reference.
  claim succeeds
    == (@has_codes(edition, codes)
      and (not (old self).has_reference(reference) or any number: Int {
        (old self).is_circular(number, reference, edition, codes, wording)
      }))

  // The number that staff are told is that of the circular that they gave.
  claim if succeeds { @is_circular(result, reference, edition, codes, wording) }

  // A repeat changes nothing, and any other circular gets the next number.
  claim if succeeds {
    if (old self).has_reference(reference) {
      identical(self, old self)
    } else {
      result == (old self).spec_last_number() + 1
        and (old @circulars).row(result) is none
        and @circulars.differs_only_at(old @circulars, result)
    }
  }

  // It waits for each agent, for just those of their subscriptions that the saved tables connect to
  // its codes.
  claim if succeeds and (old self).is_valid() and not (old self).has_reference(reference) {
    @circulars.row(result) is some(saved) and every agent: Text {
      @waiting(agent, result) == overlapping(@spec_history(), saved.scope, @spec_held_by(agent))
    }
  }

  // No other notice is added, changed or lost.
  claim if succeeds {
    every key: (Text, Int) {
      (key.1 == result and (old @inboxes).row(key) is none)
        or identical(@inboxes.row(key), (old @inboxes).row(key))
    }
  }

  circular = Circular { reference, scope: @scope(edition, codes), wording }
  if @circulars.find(it => it.reference, reference) is some((number, earlier)) {
    if earlier != circular { fail Rejection.exists(reference) }
    return number
  }

  number = @last_number() + 1
  @circulars.insert(number, circular)
  @deliver(number, Reach(@history(), circular.scope))
  number
}

pub spec fn State.is_circular(
  self,
  number: Int,
  reference: Reference,
  edition: EditionName,
  codes: Set<Code>,
  wording: Wording,
) -> Bool {
  @circulars.row(number) is some(saved)
    and saved.reference == reference
    and saved.wording == wording
    and @position(edition) == saved.scope.edition
    and saved.scope.codes == codes
}

pub spec fn State.has_circulars_of(self, other: State) -> Bool {
  identical(@circulars, other.circulars)
}

pub spec fn State.has_reference(self, reference: Reference) -> Bool {
  any number: Int { @circulars.row(number)?.reference == reference }
}

fn State.deliver(edit self, number: Int, reach: Reach) {
  claim identical(self, State { ..old self, inboxes: @inboxes })
  claim every key: (Text, Int) {
    key.1 == number or identical(@inboxes.row(key), (old @inboxes).row(key))
  }

  // Each agent gets it for just those of their subscriptions that it reaches.
  claim every agent: Text {
    reached = overlapping(reach.history, reach.scope, @spec_held_by(agent))
    if (old @inboxes).row((agent, number)) is none or not reached.is_empty() {
      @waiting(agent, number) == reached
    }
  }

  // None of the new notices is a reissue.
  claim every key: (Text, Int) {
    if (old @inboxes).row(key) is none and @inboxes.row(key) is some(notice) {
      notice.reissue_of is none
    }
  }

  // Nothing that was waiting is lost.
  claim every key: (Text, Int) {
    if (old @inboxes).row(key) is some(notice) { @inboxes.row(key) == notice }
  }

  agents = @subscribers.all().keys()
  for done, agent in agents {
    invariant every name: Text {
      if agents[..done].has(name) {
        owed = overlapping(reach.history, reach.scope, @spec_held_by(name))
        @waiting(name, number) == owed
          or (owed.is_empty() and (old @inboxes).row((name, number)) is not none)
      } else {
        identical(@inboxes.row((name, number)), (old @inboxes).row((name, number)))
      }
    }

    reached = reach.select(@held_by(agent))
    if not reached.is_empty() {
      @inboxes.insert((agent, number), WaitingNotice { named: reached })
    }
  }
}
