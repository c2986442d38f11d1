// Replaces a saved table, and reissues the circulars whose relevance that changes.
//
// It's all worked out from the state as it was before anything is edited, so a refusal changes
// nothing.
part of state

// A circular that was reissued under `number`, to that many agents.
pub data Reissued { number: Int, reference: Reference, agents: Int }

pub fn State.correct(edit self, name: EditionName, rows: [Row]) -> List<Reissued> {
  history = @history()
  at = history.find_where(each => each.name == name) else fail Rejection.no_edition(name)
  edition =
    Frozen.of(editions.revise(name, if at == 0 { Set() } else { history[at - 1].codes }, rows))
  if edition == history[at] { return [] }

  if at == history.size - 1 {
    lost = history[at].codes.difference(edition.codes)
    if @first_in_use(at, lost) is some(code) { fail Rejection.in_use(code) }
  } else if first_difference(history[at].codes, edition.codes) is some(code) {
    fail Rejection.fixed_code(code)
  }

  reissues = @plan(Correction(history, at, edition))
  @editions.put(at, edition)
  @corrections += 1
  @reissue_all(reissues)
}

fn first_difference(a: Set<Code>, b: Set<Code>) -> Code? {
  a.difference(b).union(b.difference(a)).keys().min()
}

// Returns the first of the edition's codes, in byte order, that a circular, a subscription or a
// waiting notice names.
fn State.first_in_use(self, edition: Size, codes: Set<Code>) -> Code? {
  if codes.is_empty() { return none }

  var used = Set<Code>()
  for row in @circulars.all() {
    scope = row.value().scope
    if scope.edition == edition { used.add_all(scope.codes) }
  }

  for row in @subscribers.all() {
    for held in row.value().subscriptions {
      if held.category.edition == edition { used.add(held.category.code) }
    }
  }

  for row in @inboxes.all() {
    for held in row.value().named {
      if held.edition == edition { used.add(held.code) }
    }
  }

  codes.intersection(used).keys().min()
}

// ## Planning the reissues

// A circular, by its first number, and what each agent who gets its reissue is sent.
data Reissue { first: Int, letters: Map<Text, Letter> }

// `replaces` is the number of the agent's waiting notice of that circular.
data Letter { named: List<Category>, replaces: Int? }

fn State.plan(self, correction: Correction) -> List<Reissue> {
  firsts = @circulars.all().keys().filter(first => correction.reissues(@circular(first).scope))
  if firsts.is_empty() { return [] }

  holders = @holders()
  waiting = @waiting_notices(firsts)
  var reissues = List<Reissue>(), matches = 0
  for first in firsts {
    effect = correction.effect_on(@circular(first).scope)
    letters = @letters(first, effect, holders, waiting[first])
    for _, letter in letters { matches += letter.named.size }
    if matches > max_reissued_matches { fail Rejection.too_many(:matches) }

    reissues.push(Reissue { first, letters })
  }

  reissues
}

// Who holds each category, so that a reissue needn't look at every subscription.
type Holders = Map<Category, List<Holder>>

data Holder { agent: Frozen<Text>, made_after: Int }

fn State.holders(self) -> Holders {
  var holders = Holders()
  for row in @subscribers.all() {
    agent = Frozen.of(row.key())
    for held in row.value().subscriptions {
      holders.get_or_insert(held.category, []).push(Holder { agent, made_after: held.made_after })
    }
  }

  holders
}

// The number of each agent's waiting notice of one circular.
type Waiting = Map<Text, Int>

fn State.waiting_notices(self, firsts: [Int]) -> Map<Int, Waiting> {
  var found = Map.of(firsts, first => (first, Waiting()))
  for row in @inboxes.all() {
    (agent, number) = row.key()
    if edit found.get(row.value().reissue_of else number) is some(waiting) {
      waiting[agent] = number
    }
  }

  found
}

fn State.letters(
  self,
  first: Int,
  effect: Effect,
  holders: Holders,
  waiting: Waiting,
) -> Map<Text, Letter> {
  var letters = Map<Text, Letter>()
  for agent in @affected(first, effect, holders, waiting) {
    replaces = waiting.get(agent)
    named = effect.matches(@named_in(agent, replaces), @older_than(agent, first))
    if not named.is_empty() { letters[agent] = Letter { named, replaces } }
  }

  letters
}

// Returns the agents who have a subscription that counts, and whose relevance changes.
fn State.affected(
  self,
  first: Int,
  effect: Effect,
  holders: Holders,
  waiting: Waiting,
) -> Set<Text> {
  var agents = Set<Text>()
  for category in effect.changed_categories() {
    for holder in holders.get(category) else [] {
      if holder.made_after < first { agents.add(holder.agent) }
    }
  }

  for agent, number in waiting {
    if @named_in(agent, number).any(held => effect.changes(held)) { agents.add(agent) }
  }

  agents
}

fn State.named_in(self, agent: Str, number: Int?) -> List<Category> {
  @inboxes.get((agent, number else return []))?.named else []
}

// Returns the agent's subscriptions that were made before the circular was first published.
fn State.older_than(self, agent: Str, first: Int) -> List<Category> {
  @dated_subscriptions(agent).filter(held => held.made_after < first).map(held => held.category)
}

// ## Saving them

fn State.reissue_all(edit self, reissues: [Reissue]) -> List<Reissued> {
  var done = List<Reissued>()
  for reissue in reissues {
    @reissues += 1
    number = @last_number()
    @send_letters(number, reissue)
    reference = @circular(reissue.first).reference
    done.push(Reissued { number, reference, agents: reissue.letters.size })
  }

  done
}

fn State.send_letters(edit self, number: Int, reissue: Reissue) {
  for agent, letter in reissue.letters {
    if letter.replaces is some(earlier) { @inboxes.remove((agent, earlier)) }
    @inboxes.insert((agent, number), Delivery { named: letter.named, reissue_of: reissue.first })
  }
}
