// Proves that nothing an agent is sent depends on another agent's subscriptions or notices. Nothing
// calls this code.
//
// Take two brokers that look the same to one agent. They still do after any other agent's write or
// removal in either, and after any write that's made to both. And they send that agent the same
// bytes.
import ./editions { Row }
import ./listings
import ./names { EditionName }
import ./notices
import ./protocol { Query }
import ./rejection { Rejection }
import ./state { State }
import ./writes { Write }

type Outcome = replied(Text) | refused(Rejection)

fn try_write(edit saved: State, write: Write) -> Outcome {
  :replied(writes.apply(edit saved, write) catch reason { return :refused(reason) })
}

fn try_query(saved: State, query: Query) -> Outcome {
  :replied(listings.answer(saved, query) catch reason { return :refused(reason) })
}

fn is_for_another(write: Write, agent: Str) -> Bool {
  match write {
    :subscribe(name, ..) | :unsubscribe(name, ..) | :remove(name, _) => name != agent
    :acknowledge(name, _) | :done(name, _) => name != agent
    :edition(..) | :correct(..) | :publish(..) => false
  }
}

pub fn others_leave_no_trace(edit saved: State, agent: Str, write: Write) -> ProofOnly<Bool>
    fails nothing {
  claim result

  if not is_for_another(write, agent) { return proof_only(true) }
  spec before = saved
  _ = try_write(edit saved, write)
  proof_only(saved.looks_like(before, agent))
}

// This is for the agent's own writes, and the staff's apart from corrections. The one thing that an
// agent can learn is that the quota of subscribed agents is used up.
pub fn writes_tell_nothing(
  edit a: State,
  edit b: State,
  agent: Str,
  write: Write,
) -> ProofOnly<Bool> fails nothing {
  claim result

  if is_for_another(write, agent) or write is :correct(..) { return proof_only(true) }
  spec are_alike = a.is_valid()
    and b.is_valid()
    and a.looks_like(b, agent)
    and a.has_room_for(agent) == b.has_room_for(agent)
  from_a = try_write(edit a, write)
  from_b = try_write(edit b, write)
  prove if are_alike { from_a == from_b } by { cases write }
  prove if are_alike { a.looks_like(b, agent) } by { cases write }
  proof_only(not are_alike or (from_a == from_b and a.looks_like(b, agent)))
}

// Only staff get a correction's reply. If both brokers accept it, they still look the same. If one
// refuses, it's as it was, which is all that the agent can learn.
pub fn corrections_tell_nothing(
  edit a: State,
  edit b: State,
  agent: Str,
  name: EditionName,
  rows: [Row],
) -> ProofOnly<Bool> fails nothing {
  claim result

  spec (was_a, was_b) = (a, b)
  spec are_alike = a.is_valid() and b.is_valid() and a.looks_like(b, agent)
  _ = a.correct(name, rows) catch _ { return proof_only(true) }
  _ = b.correct(name, rows) catch _ { return proof_only(true) }
  prove if are_alike { identical(a.spec_history(), b.spec_history()) }
  prove if are_alike { a.looks_like(b, agent) } by {
    state.corrections_look_alike(was_a, was_b, a, b, agent)
  }

  proof_only(not are_alike or a.looks_like(b, agent))
}

pub fn listings_tell_nothing(a: State, b: State, agent: Str, query: Query) -> Bool fails nothing {
  claim if a.looks_like(b, agent) { result }

  try_query(a, query) == try_query(b, query)
    and listings.subscriptions(a, agent) == listings.subscriptions(b, agent)
}

pub fn notices_tell_nothing(a: State, b: State, agent: Str, after: Int, newest: Int) -> Bool
    fails nothing {
  claim if a.looks_like(b, agent) { result }

  if a.newest_waiting(agent) != b.newest_waiting(agent) { return false }
  if a.has_notice(agent, after) != b.has_notice(agent, after) { return false }
  if a.has_reissue(agent, after, newest) != b.has_reissue(agent, after, newest) { return false }
  if a.correction_count != b.correction_count { return false }
  match (a.next_notice(agent, after), b.next_notice(agent, after)) {
    (some(in_a), some(in_b)) =>
      notices.compose(a.history(), in_a) == notices.compose(b.history(), in_b)
    (none, none) => true
    else => false
  }
}
