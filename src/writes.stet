// Every change to the saved state. main.stet rules out any other way to save, so the claims of
// `apply` also cover a command that's added later.
import server/rules
import ./editions { Row }
import ./listings
import ./memory { Budget }
import ./names { Code, EditionName, Reference, Wording }
import ./state { State, database }

pub type Write =
  | edition(name: EditionName, after: EditionName?, rows: List<Row>)
  | correct(name: EditionName, rows: List<Row>)
  | publish(Reference, EditionName, Set<Code>, Wording)
  | subscribe(agent: Text, edition: EditionName, codes: Set<Code>)
  | unsubscribe(agent: Text, edition: EditionName, codes: Set<Code>)
  | acknowledge(agent: Text, number: Int)
  | done(agent: Text, reference: Reference)
  | remove(agent: Text, numbers: List<Int>)  // all of their subscriptions, and these notices

fn Write.budget(self) -> Budget {
  match self {
    :edition(..) | :correct(..) | :publish(..) | :subscribe(..) => Budget.of_room_left()
    :unsubscribe(..) | :acknowledge(..) | :done(..) => :unmeasured  // These only free memory.
    :remove(..) => :reserve  // It's how staff rescue a full broker.
  }
}

// What a write holds while it's worked out, on top of what it saves. Only a circular has an
// estimate, so the runtime may stop another write that's too large.
fn Write.working_bytes(self, state: State) -> Int {
  :publish(reference, _, codes, _) = self else return 0
  state.bytes_to_publish(reference, codes.size)
}

// Returns the reply, once the change is on disk.
pub fn save(write: Write) -> Text {
  claim before apply(_, applied) { identical(applied, write) }
  claim if succeeds {
    any apply returned reply { reply == result }
  }

  budget = write.budget()
  database.change(rules.no_caller(), (state, tx) => {
    baseline = budget.begin(state, write.working_bytes(state), edit tx)
    reply = apply(edit state, write)
    if baseline is some(before) { before.admit_and_count(edit state) }
    reply
  })
}

pub fn apply(edit state: State, write: Write) -> Text {
  claim if (old state).is_valid() { state.is_valid() }
  claim if fails { identical(state, old state) }

  // A waiting notice stays as it is, unless its own agent acknowledges it or is removed, or a
  // correction replaces it with a reissue. A reissue can only be acknowledged by its number.
  claim every agent: Text {
    every number: Int {
      (old state).waiting(agent, number).is_empty()
        or state.waiting(agent, number) == (old state).waiting(agent, number)
        or (write is :acknowledge(asker, asked) and asker == agent and asked == number)
        or (write is :done(asker, reference)
          and asker == agent
          and (not (old state).is_valid()
            or (old state).is_original_notice(agent, number, reference)))
        or (write is :remove(removed, _) and removed == agent)
        or (write is :correct(..)
          and (not (old state).is_valid() or state.has_replaced(old state, agent, number)))
    }
  }

  // Only publishing or a correction adds a notice, only publishing adds a circular, and only a
  // table adds or changes an edition.
  claim write is :publish(..) | :correct(..) or every agent: Text {
    every number: Int {
      state.waiting(agent, number).is_empty() or not (old state).waiting(agent, number).is_empty()
    }
  }

  claim write is :publish(..) or state.has_circulars_of(old state)
  claim write is :edition(..) | :correct(..)
    or identical(state.spec_history(), (old state).spec_history())

  claim if (old state).is_valid() { state.keeps_editions_of(old state) }

  // For as long as the count of corrections stays the same, so do the editions that there were.
  claim if (old state).is_valid() {
    was = (old state).spec_history()
    state.correction_count > (old state).correction_count
      or (state.correction_count == (old state).correction_count
        and was.size <= state.spec_history().size
        and identical(state.spec_history()[..was.size], was))
  }

  // An agent's subscriptions change only when that agent subscribes, unsubscribes or is removed.
  claim every agent: Text {
    state.spec_subscriptions_of(agent) == (old state).spec_subscriptions_of(agent)
      or (write is :subscribe(asker, _, _) | :unsubscribe(asker, _, _) and asker == agent)
      or (write is :remove(removed, _) and removed == agent)
  }

  // "OK" means that this very change was made. Each method claims what that does.
  claim if succeeds {
    match write {
      :edition(name, after, rows) => State.add_edition(_, name, after, rows) returned _
      :correct(name, rows) => {
        any State.correct(_, given_name, given_rows) returned reissued {
          given_name == name
            and given_rows == rows
            and result == listings.correction_reply(reissued)
        }
      }
      :publish(reference, edition, codes, wording) => {
        any State.publish(
          _, given_reference, given_edition, given_codes, given_wording,
        ) returned number {
          (given_reference, given_edition, given_codes, given_wording)
              == (reference, edition, codes, wording)
            and result == "OK {number}\n"
        }
      }
      :subscribe(agent, edition, codes) => State.subscribe(_, agent, edition, codes) returned _
      :unsubscribe(agent, edition, codes) => State.unsubscribe(_, agent, edition, codes) returned _
      :acknowledge(agent, number) => state.waiting(agent, number).is_empty()
      :done(agent, reference) => {
        any State.acknowledge_circular(_, given_agent, given_reference) returned number {
          given_agent == agent
            and given_reference == reference
            and result == "OK {number}\n"
            and (number == 0 or state.waiting(agent, number).is_empty())
        }
      }
      :remove(agent, numbers) => State.remove(_, agent, numbers) returned _
    }
  }

  match write {
    :edition(name, after, rows) => state.add_edition(name, after, rows)
    :correct(name, rows) => return listings.correction_reply(state.correct(name, rows))
    :publish(reference, edition, codes, wording) => {
      return "OK {state.publish(reference, edition, codes, wording)}\n"
    }
    :subscribe(agent, edition, codes) => state.subscribe(agent, edition, codes)
    :unsubscribe(agent, edition, codes) => state.unsubscribe(agent, edition, codes)
    :acknowledge(agent, number) => state.acknowledge(agent, number)
    :done(agent, reference) => return "OK {state.acknowledge_circular(agent, reference)}\n"
    :remove(agent, numbers) => state.remove(agent, numbers)
  }

  "OK\n"
}
