// Replaces a saved table, and reissues the circulars whose relevance that changes.
//
// It's all worked out from the state as it was before anything is edited, so a refusal changes
// nothing.
part of state

// A circular that was reissued under `number`, to that many agents.
pub data Reissued { number: Int, reference: Reference, agents: Int }

pub fn State.correct(edit self, name: EditionName, rows: [Row]) -> List<Reissued> {
  claim identical(@subscribers, old @subscribers) and identical(@circulars, old @circulars)
  claim if (old self).is_valid() { @is_valid() }
  claim if (old self).is_valid() { @keeps_editions_of(old self) }
  claim if fails { identical(self, old self) }

  // It replaces just that edition, with the table applied to the one before. Only the latest's
  // codes can change, and it loses none that's in use.
  claim if succeeds and (old self).is_valid() {
    was = (old self).saved_editions()
    now = @saved_editions()
    (old self).position(name) is some(at)
      and now.size == was.size
      and identical(now, was.with_item_at(at, now[at]))
      and now[at].name == name
      and now[at].is_revision(if at == 0 { Set() } else { was[at - 1].codes }, rows)
      and (at == was.size - 1 or now[at].codes == was[at].codes)
      and every code in was[at].codes {
        now[at].codes.has(code) or not (old self).is_in_use(Category { edition: at, code })
      }
  }

  // It's counted, unless the table is the saved one, and then nothing changes.
  claim if succeeds and (old self).is_valid() {
    if @saved_editions() == (old self).saved_editions() {
      identical(self, old self)
    } else {
      @corrections == old @corrections + 1
    }
  }

  claim if succeeds and (old self).is_valid() { @has_reissues_since(old self) }

  // The reply has each reissue's number and reference.
  claim if succeeds and (old self).is_valid() {
    firsts = (old self).to_reissue(@saved_editions())
    result.size == firsts.size and every i, reissued in result {
      reissued.number == (old self).numbers_used() + 1 + i
        and @circulars.row(firsts[i])?.reference == reissued.reference
    }
  }

  // Nobody is left misled, and the news has a number that no earlier notice had.
  claim if succeeds and (old self).is_valid() { @has_told_everyone_since(old self) }

  // Nobody loses a circular that was waiting.
  claim if succeeds and (old self).is_valid() {
    every agent: Text {
      every number: Int {
        if not (old self).waiting(agent, number).is_empty() {
          identical(@inboxes.row((agent, number)), (old @inboxes).row((agent, number)))
            or @has_replaced(old self, agent, number)
        }
      }
    }
  }

  history = @history()
  at = history.find_where(each => each.name == name) else fail Rejection.no_edition(name)
  edition =
    Frozen.of(editions.revise(name, if at == 0 { Set() } else { history[at - 1].codes }, rows))
  if edition == history[at] { return [] }

  if at == history.size - 1 {
    lost = history[at].codes.difference(edition.codes)
    if @first_in_use(at, lost) is some(code) { fail Rejection.in_use(code) }
  } else if first_difference(history[at].codes, edition.codes) is some(code) {
    fail Rejection.fixed_code(code)
  }

  reissues = @plan(Correction(history, at, edition))
  spec was = self
  spec planned = history.with_item_at(at, edition)
  @editions.put(at, edition)
  @corrections += 1
  prove if was.is_valid() {
    identical(@saved_editions(), planned) and @are_editions_numbered()
  }

  spec corrected = self
  reissued = @reissue_all(reissues)
  prove if was.is_valid() { @has_reissues_since(was) } by {
    follows_the_plan(was, corrected, self, reissues)
  }

  prove if was.is_valid() { @is_valid() } by { stays_valid(was, self) }
  prove if was.is_valid() { @has_told_everyone_since(was) } by { tells_everyone(was, self) }
  prove if was.is_valid() {
    every agent: Text {
      every number: Int {
        if not was.waiting(agent, number).is_empty() {
          identical(@inboxes.row((agent, number)), was.inboxes.row((agent, number)))
            or @has_replaced(was, agent, number)
        }
      }
    }
  } by {
    loses_nothing(was, self)
  }

  reissued
}

fn first_difference(a: Set<Code>, b: Set<Code>) -> Code? {
  a.difference(b).union(b.difference(a)).keys().min()
}

// Returns the first of the edition's codes, in byte order, that a circular, a subscription or a
// waiting notice names.
fn State.first_in_use(self, edition: Size, codes: Set<Code>) -> Code? {
  claim if result is none {
    every code in codes { not @is_in_use(Category { edition, code }) }
  }

  if codes.is_empty() { return none }
  used = @codes_in_circulars(edition).union(@codes_held(edition)).union(@codes_in_notices(edition))
  codes.intersection(used).keys().min()
}

fn State.codes_in_circulars(self, edition: Size) -> Set<Code> {
  claim every first: Int {
    if @circulars.row(first) is some(circular) and circular.scope.edition == edition {
      every code in circular.scope.codes { result.has(code) }
    }
  }

  var used = Set<Code>()
  for row in @circulars.all() {
    invariant every first: Int {
      if @circulars.row(first) is some(circular)
          and not _rest.rows_left().has(first)
          and circular.scope.edition == edition {
        every code in circular.scope.codes { used.has(code) }
      }
    }

    scope = row.value().scope
    if scope.edition == edition { used.add_all(scope.codes) }
  }

  used
}

fn State.codes_held(self, edition: Size) -> Set<Code> {
  claim every agent: Text {
    every held in @subscriptions_of(agent) {
      if held.category.edition == edition { result.has(held.category.code) }
    }
  }

  var used = Set<Code>()
  for row in @subscribers.all() {
    invariant every agent: Text {
      _rest.rows_left().has(agent) or every held in @subscriptions_of(agent) {
        if held.category.edition == edition { used.has(held.category.code) }
      }
    }

    add_codes(edit used, edition, row.value().subscriptions.map(held => held.category))
  }

  used
}

fn State.codes_in_notices(self, edition: Size) -> Set<Code> {
  claim every key: (Text, Int) {
    if @inboxes.row(key) is some(delivery) {
      every held in delivery.named {
        if held.edition == edition { result.has(held.code) }
      }
    }
  }

  var used = Set<Code>()
  for row in @inboxes.all() {
    invariant every key: (Text, Int) {
      if @inboxes.row(key) is some(delivery) and not _rest.rows_left().has(key) {
        every held in delivery.named {
          if held.edition == edition { used.has(held.code) }
        }
      }
    }

    add_codes(edit used, edition, row.value().named)
  }

  used
}

fn add_codes(edit codes: Set<Code>, edition: Size, categories: [Category]) {
  claim every code: Code {
    codes.has(code) == ((old codes).has(code) or categories.has(Category { edition, code }))
  }

  for category in categories {
    if category.edition == edition { codes.add(category.code) }
  }
}

spec fn State.is_in_use(self, category: Category) -> Bool {
  (any first: Int {
    @circulars.row(first) is some(circular)
      and circular.scope.edition == category.edition
      and circular.scope.codes.has(category.code)
  })
    or (any agent: Text { has_category(@subscriptions_of(agent), category) })
    or any key: (Text, Int) {
      @inboxes.row(key) is some(delivery) and delivery.named.has(category)
    }
}

// ## What a correction has to do
// `now` is the editions as corrected.

// The first numbers of the circulars that it reissues, in order.
spec fn State.to_reissue(self, now: [Frozen<Edition>]) -> [Int] {
  @circulars.entries().map(entry => entry.0).filter(first => @has_to_reissue(now, first))
}

spec fn State.has_to_reissue(self, now: [Frozen<Edition>], first: Int) -> Bool {
  opaque
  @circulars.row(first) is some(circular) and is_reissued(@saved_editions(), now, circular.scope)
}

// The number of the agent's waiting notice of a circular.
spec fn State.notice_of(self, agent: Str, first: Int) -> Int? {
  opaque

  claim if result is some(number) { @circular_of(agent, number) == first }
  claim every number: Int {
    if @circular_of(agent, number) == first { result is not none }
  }

  at = try @inboxes.entries()
    .find_where(entry => entry.0.0 == agent and (entry.1.reissue_of else entry.0.1) == first)
  @inboxes.entries()[at].0.1
}

spec fn State.named_for(self, agent: Str, first: Int) -> [Category] {
  if @notice_of(agent, first) is some(number) { @waiting(agent, number) } else { [] }
}

spec fn State.held_before(self, agent: Str, first: Int) -> [Category] {
  @subscriptions_of(agent).filter(held => held.made_after < first).map(held => held.category)
}

// The subscriptions that the agent's reissue of a circular names, which are none if they get none.
spec fn State.owed(self, now: [Frozen<Edition>], agent: Str, first: Int) -> [Category] {
  circular = @circulars.row(first) else return []
  reissue_matches(
    @saved_editions(),
    now,
    circular.scope,
    @named_for(agent, first),
    @held_before(agent, first),
  )
}

// Whether the reissues have the next numbers, each agent has those that they're owed in place of
// their earlier notices, and every other notice is as it was.
pub spec fn State.has_reissues_since(self, was: State) -> Bool {
  now = @saved_editions()
  firsts = was.to_reissue(now)
  used = was.numbers_used()
  @reissues == was.reissues + firsts.size and every agent: Text {
    every number: Int {
      if used < number <= used + firsts.size {
        first = firsts[number - used - 1]
        @waiting(agent, number) == was.owed(now, agent, first)
          and (@inboxes.row((agent, number)) is none
            or @inboxes.row((agent, number))?.reissue_of == first)
      } else if was.circular_of(agent, number) is some(first)
          and not was.owed(now, agent, first).is_empty() {
        @inboxes.row((agent, number)) is none
      } else {
        identical(@inboxes.row((agent, number)), was.inboxes.row((agent, number)))
      }
    }
  }
}

// ## What it must never do

spec fn State.counts(self, agent: Str, first: Int, category: Category) -> Bool {
  (any number: Int {
    @circular_of(agent, number) == first and @waiting(agent, number).has(category)
  })
    or any held in @subscriptions_of(agent) {
      held.category == category and held.made_after < first
    }
}

// Whether each subscription that counted, and whose relevance has changed, is in a new notice.
spec fn State.has_told_everyone_since(self, was: State) -> Bool {
  every agent: Text {
    every first: Int {
      every held: Category {
        if was.circulars.row(first) is some(circular)
            and was.counts(agent, first, held)
            and is_changed(was.saved_editions(), @saved_editions(), circular.scope, held) {
          any number: Int {
            number > was.numbers_used()
              and @circular_of(agent, number) == first
              and @waiting(agent, number).has(held)
          }
        }
      }
    }
  }
}

// Whether a notice that was waiting has a later one of its circular, which names all that it did.
pub spec fn State.has_replaced(self, was: State, agent: Str, number: Int) -> Bool {
  any later: Int {
    later > was.numbers_used()
      and @circular_of(agent, later) == was.circular_of(agent, number)
      and every held in was.waiting(agent, number) { @waiting(agent, later).has(held) }
  }
}

// ## Planning the reissues

// A circular, by its first number, and what each agent who gets its reissue is sent.
data Reissue { first: Int, letters: Map<Text, Letter> }

// `replaces` is the number of the agent's waiting notice of that circular.
data Letter { named: List<Category>, replaces: Int? }

fn State.plan(self, correction: Correction) -> List<Reissue> {
  proved require identical(correction.was.history[..], @saved_editions())
  claim if succeeds and @has_one_notice_each() { @is_plan(correction.now.history, result) }

  numbers = @circulars.all().keys()
  prove numbers == @circulars.entries().map(entry => entry.0)
  firsts = numbers.filter(first => @is_reissued_by(correction, first))
  prove firsts == @to_reissue(correction.now.history)
  if firsts.is_empty() { return [] }

  holders = @holders()
  waiting = @waiting_notices(firsts)
  var reissues = List<Reissue>(), matches = 0
  for done, first in firsts {
    invariant reissues.size == done and every i in 0..done {
      reissues[i].first == firsts[i]
        and (not @has_one_notice_each()
          or @are_letters(correction.now.history, firsts[i], reissues[i].letters))
    }

    effect = correction.effect_on(@circular(first).scope)
    letters = @letters(first, effect, holders, waiting[first])
    for _, letter in letters { matches += letter.named.size }
    if matches > max_reissued_matches { fail Rejection.too_many(:matches) }

    reissues.push(Reissue { first, letters })
  }

  reissues
}

fn State.is_reissued_by(self, correction: Correction, first: Int) -> Bool {
  claim if identical(correction.was.history[..], @saved_editions()) {
    result == @has_to_reissue(correction.now.history, first)
  }

  correction.reissues(@circular(first).scope)
}

// Who holds each category, so that a reissue needn't look at every subscription.
type Holders = Map<Category, List<Holder>>

data Holder { agent: Frozen<Text>, made_after: Int }

fn State.holders(self) -> Holders {
  claim @are_all_in(result)

  var holders = Holders()
  for row in @subscribers.all() {
    invariant every agent: Text {
      _rest.rows_left().has(agent)
        or every held in @subscriptions_of(agent) { is_listed(holders, agent, held) }
    }

    add_holder(edit holders, Frozen.of(row.key()), row.value().subscriptions)
  }

  holders
}

fn add_holder(edit holders: Holders, agent: Frozen<Text>, subscriptions: [Subscription]) {
  claim every held in subscriptions { is_listed(holders, agent, held) }
  claim every other: Text {
    every held: Subscription {
      if is_listed(old holders, other, held) { is_listed(holders, other, held) }
    }
  }

  for done, held in subscriptions {
    invariant every earlier in subscriptions[..done] { is_listed(holders, agent, earlier) }
    invariant every other: Text {
      every was: Subscription {
        if is_listed(old holders, other, was) { is_listed(holders, other, was) }
      }
    }

    holders.get_or_insert(held.category, []).push(Holder { agent, made_after: held.made_after })
  }
}

// The number of each agent's waiting notice of one circular.
type Waiting = Map<Text, Int>

fn State.waiting_notices(self, firsts: [Int]) -> Map<Int, Waiting> {
  claim every first in firsts {
    result.get(first) is some(waiting) and @is_all_waiting(first, waiting)
  }

  var found = Map.of(firsts, first => (first, Waiting()))
  for row in @inboxes.all() {
    invariant every first in firsts { found.has(first) }
    invariant every first, waiting in found {
      every agent, number in waiting { @circular_of(agent, number) == first }
    }

    invariant every agent: Text {
      every number: Int {
        if @circular_of(agent, number) is some(first) and found.get(first) is some(waiting) {
          waiting.has(agent) or _rest.rows_left().has((agent, number))
        }
      }
    }

    (agent, number) = row.key()
    if edit found.get(row.value().reissue_of else number) is some(waiting) {
      waiting[agent] = number
    }
  }

  found
}

fn State.letters(
  self,
  first: Int,
  effect: Effect,
  holders: Holders,
  waiting: Waiting,
) -> Map<Text, Letter> {
  proved require @is_about(effect, first)
    and @are_all_in(holders)
    and @is_all_waiting(first, waiting)
  claim if @has_one_notice_each() { @are_letters(effect.now, first, result) }

  var letters = Map<Text, Letter>()
  agents = @affected(first, effect, holders, waiting)
  prove if @has_one_notice_each() {
    every agent: Text { waiting.get(agent) == @notice_of(agent, first) }
  }

  prove if @has_one_notice_each() {
    every agent: Text {
      agents.has(agent) or @owed(effect.now, agent, first).is_empty()
    }
  }

  for agent in agents {
    invariant if @has_one_notice_each() {
      every other: Text {
        if letters.get(other) is some(letter) {
          letter.named == @owed(effect.now, other, first)
            and not letter.named.is_empty()
            and letter.replaces == @notice_of(other, first)
        } else {
          _rest.has(other) or @owed(effect.now, other, first).is_empty()
        }
      }
    }

    replaces = waiting.get(agent)
    named = effect.matches(@named_in(agent, replaces), @older_than(agent, first))
    prove if @has_one_notice_each() { named == @owed(effect.now, agent, first) }
    if not named.is_empty() { letters[agent] = Letter { named, replaces } }
  }

  letters
}

// Returns the agents who have a subscription that counts, and whose relevance changes.
fn State.affected(
  self,
  first: Int,
  effect: Effect,
  holders: Holders,
  waiting: Waiting,
) -> Set<Text> {
  proved require @are_all_in(holders)
  claim every agent: Text {
    every held in @subscriptions_of(agent) {
      if held.made_after < first
          and is_changed(effect.was, effect.now, effect.scope, held.category) {
        result.has(agent)
      }
    }
  }

  claim every agent, number in waiting {
    every held in @waiting(agent, number) {
      if is_changed(effect.was, effect.now, effect.scope, held) { result.has(agent) }
    }
  }

  var agents = earlier_holders(holders, effect.changed_categories(), first)
  for agent, number in waiting {
    if @named_in(agent, number).any(held => effect.changes(held)) { agents.add(agent) }
  }

  agents
}

// Returns the agents who subscribed to any of the categories before that circular was published.
fn earlier_holders(holders: Holders, categories: [Category], first: Int) -> Set<Text> {
  claim every category in categories { has_earlier(result, holders, category, first) }

  var agents = Set<Text>()
  for done, category in categories {
    listed = holders.get(category) else continue
    for count, holder in listed {
      invariant every earlier in categories[..done] { has_earlier(agents, holders, earlier, first) }
      invariant every seen in listed[..count] {
        if seen.made_after < first { agents.has(seen.agent) }
      }

      if holder.made_after < first { agents.add(holder.agent) }
    }
  }

  agents
}

fn State.named_in(self, agent: Str, number: Int?) -> List<Category> {
  claim result == if number is some(known) { @waiting(agent, known) } else { [] }

  @inboxes.get((agent, number else return []))?.named else []
}

// Returns the agent's subscriptions that were made before the circular was first published.
fn State.older_than(self, agent: Str, first: Int) -> List<Category> {
  claim result == @held_before(agent, first)

  @dated_subscriptions(agent).filter(held => held.made_after < first).map(held => held.category)
}

// ## Saving them

fn State.reissue_all(edit self, reissues: [Reissue]) -> List<Reissued> {
  claim identical(self, State { ..old self, inboxes: @inboxes, reissues: @reissues })
  claim @reissues == old @reissues + reissues.size
  claim reissues.is_empty() or @numbers_used() <= Int.max_value()
  claim if (old self).is_ready_for(reissues) { @has_sent(old self, reissues) }
  claim result.size == reissues.size and every i, reissued in result {
    reissued.number == (old self).numbers_used() + 1 + i
      and @circulars.row(reissues[i].first)?.reference == reissued.reference
  }

  var done = List<Reissued>()
  for count, reissue in reissues {
    invariant @reissues == old @reissues + count
    invariant if (old self).is_ready_for(reissues) { @has_sent(old self, reissues[..count]) }
    invariant done.size == count and every i, reissued in done {
      reissued.number == (old self).numbers_used() + 1 + i
        and @circulars.row(reissues[i].first)?.reference == reissued.reference
    }

    @reissues += 1
    number = @last_number()
    @send_letters(number, reissue)
    reference = @circular(reissue.first).reference
    done.push(Reissued { number, reference, agents: reissue.letters.size })
  }

  done
}

fn State.send_letters(edit self, number: Int, reissue: Reissue) {
  claim identical(self, State { ..old self, inboxes: @inboxes })
  claim every agent: Text { @has_letter(old self, agent, number, reissue) }

  for agent, letter in reissue.letters {
    invariant every other: Text {
      if _rest.has(other) {
        @has_same_inbox(old self, other)
      } else {
        @has_letter(old self, other, number, reissue)
      }
    }

    if letter.replaces is some(earlier) { @inboxes.remove((agent, earlier)) }
    @inboxes.insert((agent, number), Delivery { named: letter.named, reissue_of: reissue.first })
  }
}
