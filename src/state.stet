// The stored data. The parts in state/ read it and change it, and none of them waits.
part state/rows, state/store_rules, state/footprint
part state/history, state/subscriptions, state/circulars, state/inboxes, state/agents
part state/replace_table, state/make_reissues, state/reissue_spec
part proofs/replace_table, proofs/state

import server/saved_state
import server/store
import ./editions { Edition, Row }
import ./names { Code, EditionName, Reference, Wording, max_name_size }
import ./protocol { max_line_size }
import ./reach { Reach }
import ./rejection { Rejection }
import ./relevance { Category, Scope, overlapping, overlaps, reaches_all, verdict }
import ./relevance_changes { Correction, Effect }

const max_editions = 100

// A circular can match every subscription, and what it matched has to fit in one change.
const max_agents = 2_000
const max_subscriptions = 500         // for each agent
const max_reissued_matches = 100_000  // for each correction

pub type State {
  // By position, from 0 for the oldest.
  editions: store.Table<Int, StoredEdition> = store.Table(max_rows: max_editions),

  // By the agent's name. An agent with no subscriptions has no row.
  subscribers: store.Table<Text, Subscriber> = store.Table(max_rows: max_agents),

  // By the number that each was first published under. Reissues take numbers in between.
  circulars: store.Table<Int, Circular, store.InMemory, CircularIndexes> = store.Table(),

  // What each agent has yet to acknowledge, by their name and the notice's number.
  inboxes: store.Table<(Text, Int), WaitingNotice, store.InMemory, InboxIndexes> = store.Table(),

  reissue_count: Int = 0,                  // how many numbers reissues have taken
  pub readonly correction_count: Int = 0,  // how many times a table has been replaced

  // Its one row is `growth_so_far`. It's a table since no other field can go unsaved.
  growth: store.Table<Int, Int, store.Unsaved> = store.Table(),
}

pub State is store.Tables {
  reissue_count as "reissues"
  correction_count as "corrections"
}

pub const database = saved_state.Database<State>.new()

pub fn State.new() -> State { State {} }

// Whether two states differ only in the subscriptions and notices of agents other than this one.
pub spec fn State.looks_like(self, other: State, agent: Str) -> Bool {
  identical(@editions, other.editions)
    and identical(@circulars, other.circulars)
    and @reissue_count == other.reissue_count
    and @correction_count == other.correction_count
    and identical(@spec_subscriptions_of(agent), other.spec_subscriptions_of(agent))
    and @has_same_inbox(other, agent)
}

spec fn State.has_same_inbox(self, other: State, agent: Str) -> Bool {
  every number: Int {
    identical(@inboxes.row((agent, number)), other.inboxes.row((agent, number)))
  }
}
