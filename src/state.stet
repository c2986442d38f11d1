// The stored data, and the changes that can be made to it. Nothing here waits.
part state/rows, state/store_rules, state/footprint
part state/replace_table, state/make_reissues, state/reissue_spec
part proofs/replace_table, proofs/state

import server/saved_state
import server/store
import ./editions { Edition, Row }
import ./names { Code, EditionName, Reference, Wording, max_name_size }
import ./protocol { max_line_size }
import ./reach { Reach }
import ./rejection { Rejection }
import ./relevance { Category, Scope, overlapping, overlaps, reaches_all, verdict }
import ./relevance_changes { Correction, Effect }

const max_editions = 100

// A circular can match every subscription, and what it matched has to fit in one change.
const max_agents = 2_000
const max_subscriptions = 500         // for each agent
const max_reissued_matches = 100_000  // for each correction

pub type State {
  // By position, from 0 for the oldest.
  editions: store.Table<Int, StoredEdition> = store.Table(max_rows: max_editions),

  // By the agent's name. An agent with no subscriptions has no row.
  subscribers: store.Table<Text, Subscriber> = store.Table(max_rows: max_agents),

  // By the number that each was first published under. Reissues take numbers in between.
  circulars: store.Table<Int, Circular, store.InMemory, CircularIndexes> = store.Table(),

  // What each agent has yet to acknowledge, by their name and the notice's number.
  inboxes: store.Table<(Text, Int), WaitingNotice, store.InMemory, InboxIndexes> = store.Table(),

  reissue_count: Int = 0,                  // how many numbers reissues have taken
  pub readonly correction_count: Int = 0,  // how many times a table has been replaced

  // Its one row is `growth_so_far`. It's a table since no other field can go unsaved.
  growth: store.Table<Int, Int, store.Unsaved> = store.Table(),
}

pub State is store.Tables {
  reissue_count as "reissues"
  correction_count as "corrections"
}

pub const database = saved_state.Database<State>.new()

pub fn State.new() -> State { State {} }

// Whether two states differ only in the subscriptions and notices of agents other than this one.
pub spec fn State.looks_like(self, other: State, agent: Str) -> Bool {
  identical(@editions, other.editions)
    and identical(@circulars, other.circulars)
    and @reissue_count == other.reissue_count
    and @correction_count == other.correction_count
    and identical(@spec_subscriptions_of(agent), other.spec_subscriptions_of(agent))
    and @has_same_inbox(other, agent)
}

spec fn State.has_same_inbox(self, other: State, agent: Str) -> Bool {
  every number: Int {
    identical(@inboxes.row((agent, number)), other.inboxes.row((agent, number)))
  }
}

// ## Editions

// Returns every edition, oldest first.
pub fn State.history(self) -> List<Frozen<Edition>> {
  claim identical(result[..], @spec_history())

  @editions.all().values().map(stored => stored.edition)
}

pub spec fn State.spec_history(self) -> [Frozen<Edition>] {
  @editions.entries().map(entry => entry.1.edition)
}

// Whether each edition still has its name, and its codes unless it was the latest.
pub spec fn State.keeps_editions_of(self, was: State) -> Bool {
  every at: Int {
    if was.editions.row(at)?.edition is some(earlier) {
      @editions.row(at)?.edition is some(later)
        and later.name == earlier.name
        and (at == was.editions.count_in(:all) - 1 or later.codes == earlier.codes)
    }
  }
}

pub fn State.edition(self, name: EditionName) -> Frozen<Edition> {
  history = @history()
  history[editions.position_in(history, name)]
}

pub spec fn State.position(self, name: EditionName) -> Int? {
  @spec_history().find_where(edition => edition.name == name)
}

// Whether there's an edition of that name, with each of the codes.
pub spec fn State.has_codes(self, name: EditionName, codes: Set<Code>) -> Bool {
  @position(name) is some(at) and every code in codes { @spec_history()[at].codes.has(code) }
}

// Checks that the edition has each of the codes.
fn scope_in(history: [Frozen<Edition>], name: EditionName, codes: Set<Code>) -> Scope {
  edition = editions.position_in(history, name)
  for code in codes {
    if not history[edition].codes.has(code) { fail Rejection.no_code(code) }
  }

  Scope { edition, codes }
}

fn State.scope(self, name: EditionName, codes: Set<Code>) -> Scope {
  claim succeeds == @has_codes(name, codes)
  claim if succeeds {
    @position(name) == result.edition and identical(result.codes, codes)
  }

  scope_in(@history(), name, codes)
}

// `after` is the edition that the table starts from, which is none for the first.
pub fn State.add_edition(edit self, name: EditionName, after: EditionName?, rows: [Row]) {
  claim if (old self).is_valid() { @is_valid() }
  claim identical(self, State { ..old self, editions: @editions })
  claim if fails { identical(self, old self) }

  // It saves one edition after the others, which is the table applied to the latest of them.
  claim if succeeds and (old self).is_valid() {
    @spec_history().last() is some(added)
      and identical(@spec_history(), (old self).spec_history() + [added])
      and added.name == name
      and added.is_revision((old self).spec_history().last()?.codes else Set(), rows)
  }

  // Staff named the edition that it was applied to, and no two editions share a name.
  claim if succeeds {
    (old self).spec_history().last()?.name == after
      and every earlier in (old self).spec_history() { earlier.name != name }
  }

  history = @history()
  if history.any(edition => edition.name == name) { fail Rejection.exists(name) }
  if history.last()?.name != after { fail Rejection.not_latest }
  if history.size >= max_editions { fail Rejection.too_many(:editions) }

  edition = editions.revise(name, history.last()?.codes else Set(), rows)
  spec was = self
  @editions.insert(history.size, StoredEdition(Frozen.of(edition)))
  prove if was.is_valid() { @are_inboxes_sound() } by { inboxes_stay_sound(was, self) }
}

// ## Subscriptions

// In the order that they were made.
pub fn State.held_by(self, agent: Str) -> List<Category> {
  claim identical(result[..], @spec_held_by(agent))

  @subscribers.read(agent, subscriber => subscriber.subscriptions.map(held => held.category))
    else []
}

pub spec fn State.spec_held_by(self, agent: Str) -> [Category] {
  @spec_subscriptions_of(agent).map(held => held.category)
}

pub spec fn State.spec_subscriptions_of(self, agent: Str) -> [Subscription] {
  if @subscribers.row(agent) is some(subscriber) { subscriber.subscriptions } else { [] }
}

fn State.subscriptions_of(self, agent: Str) -> List<Subscription> {
  claim identical(result[..], @spec_subscriptions_of(agent))

  @subscribers.get(agent)?.subscriptions else []
}

// Whether a request that gives this edition and these codes names the category.
spec fn State.is_named(self, category: Category, edition: EditionName, codes: Set<Code>) -> Bool {
  @position(edition) == category.edition and codes.has(category.code)
}

spec fn State.differs_only_in_subscriber(self, was: State, agent: Str) -> Bool {
  identical(self, State { ..was, subscribers: @subscribers }) and every other: Text {
    other == agent or identical(@subscribers.row(other), was.subscribers.row(other))
  }
}

pub fn State.subscribe(edit self, agent: Str, edition: EditionName, codes: Set<Code>) {
  claim @differs_only_in_subscriber(old self, agent)
  claim if fails { identical(self, old self) }

  // The agent holds what they did and the named codes, each once, and nothing else.
  claim if succeeds {
    @spec_held_by(agent).all_distinct(held => held) and every held: Category {
      @spec_held_by(agent).has(held)
        == ((old self).spec_held_by(agent).has(held) or @is_named(held, edition, codes))
    }
  }

  // A new subscription is dated now, and one that's already held keeps its date.
  claim if succeeds {
    every held in @spec_subscriptions_of(agent) {
      if (old self).spec_held_by(agent).has(held.category) {
        (old self).spec_subscriptions_of(agent).has(held)
      } else {
        held.made_after == @spec_last_number()
      }
    }
  }

  // It's refused only for an unknown edition or code, or over a quota.
  claim if succeeds { @has_codes(edition, codes) }
  claim if @has_codes(edition, codes)
      and (old self).spec_held_by(agent).size + codes.size <= max_subscriptions
      and (old self).has_room_for(agent) {
    succeeds
  }

  scope = @scope(edition, codes)
  subscriptions = with_scope(@subscriptions_of(agent), scope, @last_number())
  if subscriptions.size > max_subscriptions { fail Rejection.too_many(:subscriptions) }
  if not @subscribers.has(agent) and @subscribers.size() >= max_agents {
    fail Rejection.too_many(:agents)
  }

  @subscribers.put(agent, Subscriber { subscriptions })
}

fn with_scope(held: [Subscription], scope: Scope, now: Int) -> List<Subscription> {
  claim result.size <= held.size + scope.codes.size and result.all_distinct(each => each.category)
  claim every category: Category {
    has_category(result, category)
      == (has_category(held, category)
        or (category.edition == scope.edition and scope.codes.has(category.code)))
  }

  claim every each in result {
    if has_category(held, each.category) { held.has(each) } else { each.made_after == now }
  }

  var dates = Map.of(held, each => (each.category, each.made_after))
  for code in scope.codes {
    category = Category { edition: scope.edition, code }
    if not dates.has(category) { dates[category] = now }
  }

  dates.map((category, made_after) => Subscription { category, made_after })
}

spec fn has_category(held: [Subscription], category: Category) -> Bool {
  any each in held { each.category == category }
}

pub spec fn State.has_room_for(self, agent: Str) -> Bool {
  @subscribers.row(agent) is not none or @subscribers.count_in(:all) < max_agents
}

pub fn State.unsubscribe(edit self, agent: Str, edition: EditionName, codes: Set<Code>) {
  claim @differs_only_in_subscriber(old self, agent)
  claim if fails { identical(self, old self) }
  claim succeeds == @has_codes(edition, codes)

  // The agent holds what they did, apart from the named codes.
  claim if succeeds {
    every held: Category {
      @spec_held_by(agent).has(held)
        == ((old self).spec_held_by(agent).has(held) and not @is_named(held, edition, codes))
    }
  }

  // The rest keep their dates.
  claim every held in @spec_subscriptions_of(agent) {
    (old self).spec_subscriptions_of(agent).has(held)
  }

  scope = @scope(edition, codes)
  subscriptions = @subscriptions_of(agent).filter(held => {
    held.category.edition != scope.edition or not scope.codes.has(held.category.code)
  })

  if subscriptions.is_empty() {
    @subscribers.remove(agent)
  } else {
    @subscribers.put(agent, Subscriber { subscriptions })
  }
}

// ## Circulars

// Returns the last number that was given to a circular or a reissue.
fn State.last_number(self) -> Int {
  claim result == @spec_last_number()

  @circulars.size() + @reissue_count
}

pub spec fn State.spec_last_number(self) -> Int { @circulars.count_in(:all) + @reissue_count }

fn State.circular(self, first: Int) -> Circular {
  claim identical(@circulars.row(first), some(result))

  @circulars.get(first) else panic("a circular is never removed")
}

// Returns the circular's first number. Publishing the same one again does nothing, so it's safe to
// retry.
pub fn State.publish(
  edit self,
  reference: Reference,
  edition: EditionName,
  codes: Set<Code>,
  wording: Wording,
) -> Int {
  claim identical(self, State { ..old self, circulars: @circulars, inboxes: @inboxes })
  claim if (old self).is_valid() { @is_valid() }
  claim if fails { identical(self, old self) }

  // It's refused only for an unknown edition or code, or a different circular's reference.
  claim succeeds
    == (@has_codes(edition, codes)
      and (not (old self).has_reference(reference) or any number: Int {
        (old self).is_circular(number, reference, edition, codes, wording)
      }))

  // The number that staff are told is that of the circular that they gave.
  claim if succeeds { @is_circular(result, reference, edition, codes, wording) }

  // A repeat changes nothing, and any other circular gets the next number.
  claim if succeeds {
    if (old self).has_reference(reference) {
      identical(self, old self)
    } else {
      result == (old self).spec_last_number() + 1
        and (old @circulars).row(result) is none
        and @circulars.differs_only_at(old @circulars, result)
    }
  }

  // It waits for each agent, for just those of their subscriptions that the saved tables connect to
  // its codes.
  claim if succeeds and (old self).is_valid() and not (old self).has_reference(reference) {
    @circulars.row(result) is some(saved) and every agent: Text {
      @waiting(agent, result) == overlapping(@spec_history(), saved.scope, @spec_held_by(agent))
    }
  }

  // No other notice is added, changed or lost.
  claim if succeeds {
    every key: (Text, Int) {
      (key.1 == result and (old @inboxes).row(key) is none)
        or identical(@inboxes.row(key), (old @inboxes).row(key))
    }
  }

  circular = Circular { reference, scope: @scope(edition, codes), wording }
  if @circulars.find(it => it.reference, reference) is some((number, earlier)) {
    if earlier != circular { fail Rejection.exists(reference) }
    return number
  }

  number = @last_number() + 1
  @circulars.insert(number, circular)
  @deliver(number, Reach(@history(), circular.scope))
  number
}

pub spec fn State.is_circular(
  self,
  number: Int,
  reference: Reference,
  edition: EditionName,
  codes: Set<Code>,
  wording: Wording,
) -> Bool {
  @circulars.row(number) is some(saved)
    and saved.reference == reference
    and saved.wording == wording
    and @position(edition) == saved.scope.edition
    and saved.scope.codes == codes
}

pub spec fn State.has_circulars_of(self, other: State) -> Bool {
  identical(@circulars, other.circulars)
}

pub spec fn State.has_reference(self, reference: Reference) -> Bool {
  any number: Int { @circulars.row(number)?.reference == reference }
}

fn State.deliver(edit self, number: Int, reach: Reach) {
  claim identical(self, State { ..old self, inboxes: @inboxes })
  claim every key: (Text, Int) {
    key.1 == number or identical(@inboxes.row(key), (old @inboxes).row(key))
  }

  // Each agent gets it for just those of their subscriptions that it reaches.
  claim every agent: Text {
    reached = overlapping(reach.history, reach.scope, @spec_held_by(agent))
    if (old @inboxes).row((agent, number)) is none or not reached.is_empty() {
      @waiting(agent, number) == reached
    }
  }

  // None of the new notices is a reissue.
  claim every key: (Text, Int) {
    if (old @inboxes).row(key) is none and @inboxes.row(key) is some(notice) {
      notice.reissue_of is none
    }
  }

  // Nothing that was waiting is lost.
  claim every key: (Text, Int) {
    if (old @inboxes).row(key) is some(notice) { @inboxes.row(key) == notice }
  }

  agents = @subscribers.all().keys()
  for done, agent in agents {
    invariant every name: Text {
      if agents[..done].has(name) {
        owed = overlapping(reach.history, reach.scope, @spec_held_by(name))
        @waiting(name, number) == owed
          or (owed.is_empty() and (old @inboxes).row((name, number)) is not none)
      } else {
        identical(@inboxes.row((name, number)), (old @inboxes).row((name, number)))
      }
    }

    reached = reach.select(@held_by(agent))
    if not reached.is_empty() {
      @inboxes.insert((agent, number), WaitingNotice { named: reached })
    }
  }
}

// The subscriptions for which a circular is waiting in an agent's inbox, which are none if it
// isn't.
pub spec fn State.waiting(self, agent: Str, number: Int) -> [Category] {
  if @inboxes.row((agent, number)) is some(notice) { notice.named } else { [] }
}

// The first number of the circular that a waiting notice is about.
pub spec fn State.circular_of(self, agent: Str, number: Int) -> Int? {
  (try @inboxes.row((agent, number))).reissue_of else number
}

// ## Inboxes

// A `WaitingNotice` with its number and its circular, which is all that its text is made from.
pub data Notice { number: Int, reissue_of: Int?, circular: Circular, named: List<Category> }

// Returns the agent's oldest unacknowledged notice with a number above `after`.
pub fn State.next_notice(self, agent: Str, after: Int) -> Notice? {
  // It's the agent's own notice, with the circular of that number, or the one that it reissues.
  claim if result is some(notice) {
    notice.number > after
      and not notice.named.is_empty()
      and identical(notice.named[..], @waiting(agent, notice.number))
      and notice.reissue_of == @inboxes.row((agent, notice.number))?.reissue_of
      and identical(@circulars.row(notice.reissue_of else notice.number), some(notice.circular))
  }

  // None is passed over.
  claim every number: Int {
    if number > after and not @waiting(agent, number).is_empty() {
      result is some(notice) and notice.number <= number
    }
  }

  // Only a reissue can name a subscription that the circular doesn't reach, whatever editions have
  // been added or corrected since it was published.
  claim if @is_valid() and result is some(notice) and notice.reissue_of is none {
    reaches_all(@spec_history(), notice.circular.scope, notice.named)
  }

  var waiting = @inboxes.all().under(agent).after((agent, after))
  row = try waiting.next()
  (_, number) = row.key()
  WaitingNotice { named, reissue_of } = row.value()
  Notice { number, reissue_of, circular: @circular(reissue_of else number), named }
}

// Whether `next_notice` has one to return. This doesn't copy its circular.
pub fn State.has_notice(self, agent: Str, after: Int) -> Bool {
  claim result == any number: Int { number > after and not @waiting(agent, number).is_empty() }

  var waiting = @inboxes.all().under(agent).after((agent, after))
  row = waiting.next() else return false
  prove row.key().1 > after and not @waiting(agent, row.key().1).is_empty()
  true
}

// Returns the number of the agent's newest waiting notice, or 0 if there's none.
pub fn State.newest_waiting(self, agent: Str) -> Int {
  claim result == 0 or not @waiting(agent, result).is_empty()
  claim every number: Int { number <= result or @waiting(agent, number).is_empty() }

  var waiting = @inboxes.all().under(agent).reversed()
  row = waiting.next() else return 0
  row.key().1
}

// Whether the agent has a notice above `after` that reissues a circular numbered up to `newest`.
pub fn State.has_reissue(self, agent: Str, after: Int, newest: Int) -> Bool {
  claim result == any number: Int {
    number > after and @inboxes.row((agent, number))?.reissue_of is some(first) and first <= newest
  }

  for row in @inboxes.all().under(agent).after((agent, after)) {
    if row.value().reissue_of is some(first) and first <= newest {
      prove row.key().1 > after and @inboxes.row((agent, row.key().1))?.reissue_of == first
      return true
    }
  }

  false
}

// Acknowledging what isn't waiting does nothing, so it's safe to retry.
pub fn State.acknowledge(edit self, agent: Str, number: Int) {
  claim identical(self, State { ..old self, inboxes: @inboxes })
  claim @inboxes.row((agent, number)) is none
  claim every key: (Text, Int) {
    (key.0 == agent and key.1 == number) or identical(@inboxes.row(key), (old @inboxes).row(key))
  }

  @inboxes.remove((agent, number))
}

// Returns the number of the notice that it acknowledged, or 0. A reissue has a number of its own,
// and is left waiting, since a late or repeated request may be meant for the notice before it.
pub fn State.acknowledge_circular(edit self, agent: Str, reference: Reference) -> Int {
  claim identical(self, State { ..old self, inboxes: @inboxes })

  // It finds the agent's notice of that circular, unless they have none or it's a reissue.
  claim if (old self).is_valid() {
    every number: Int {
      (old self).is_original_notice(agent, number, reference) == (result != 0 and number == result)
    }
  }

  // That notice is no longer waiting, and no other is touched.
  claim result == 0 or @inboxes.row((agent, result)) is none
  claim if (old self).is_valid() and result == 0 { identical(self, old self) }
  claim every key: (Text, Int) {
    (key.0 == agent and key.1 == result) or identical(@inboxes.row(key), (old @inboxes).row(key))
  }

  // Nobody loses the news of a correction.
  claim if (old self).is_valid() {
    every key: (Text, Int) {
      if (old @inboxes).row(key) is some(notice) and notice.reissue_of is not none {
        @inboxes.row(key) == notice
      }
    }
  }

  (first, _) = @circulars.find(it => it.reference, reference) else return 0
  if not @inboxes.has((agent, first)) { return 0 }
  @acknowledge(agent, first)
  first
}

// Whether the agent has this notice waiting, and it's of that circular and isn't a reissue.
pub spec fn State.is_original_notice(self, agent: Str, number: Int, reference: Reference) -> Bool {
  @inboxes.row((agent, number)) is some(notice)
    and notice.reissue_of is none
    and @circulars.row(number)?.reference == reference
}

// ## Agents

// Returns the next name, in byte order, of an agent who has a subscription or a waiting notice.
pub fn State.agent_after(self, previous: Text?) -> Text? {
  subscribed = @subscribers.all().after(previous).limit(1).keys()
  notified = @inboxes.all().after(previous).limit(1).keys().map(key => key.0)
  (subscribed + notified).min()
}

pub fn State.count_agents(self) -> Int {
  var count = 0, previous: Text? = none
  while @agent_after(previous) is some(agent) {
    count += 1
    previous = agent
  }

  count
}

pub fn State.count_waiting(self, agent: Str) -> Int { @inboxes.count_under(agent) }

// Returns the numbers of the agent's oldest waiting notices.
pub fn State.oldest_waiting(self, agent: Str, limit: Int) -> List<Int> {
  @inboxes.all().under(agent).limit(limit).keys().map(key => key.1)
}

pub fn State.has_agent(self, agent: Str) -> Bool {
  claim result
    == (@subscribers.row(agent) is not none
      or any number: Int { not @waiting(agent, number).is_empty() })

  if @subscribers.has(agent) { return true }
  var waiting = @inboxes.all().under(agent)
  row = waiting.next() else return false
  prove not @waiting(agent, row.key().1).is_empty()
  true
}

// Drops all of the agent's subscriptions, and their notices with these numbers.
pub fn State.remove(edit self, agent: Str, numbers: [Int]) {
  claim identical(self, State { ..old self, subscribers: @subscribers, inboxes: @inboxes })
  claim @subscribers.row(agent) is none and every other: Text {
    other == agent or identical(@subscribers.row(other), (old @subscribers).row(other))
  }

  claim every key: (Text, Int) {
    if key.0 == agent and numbers.has(key.1) {
      @inboxes.row(key) is none
    } else {
      identical(@inboxes.row(key), (old @inboxes).row(key))
    }
  }

  @subscribers.remove(agent)
  for number in numbers { @inboxes.remove((agent, number)) }
}
