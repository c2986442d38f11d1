// Replaces a saved table, and reissues the circulars whose relevance that changes.
//
// It's all worked out from the state as it was before anything is edited, so a refusal changes
// nothing.
part of state

// A circular that was reissued under `number`, to that many agents.
pub data Reissued { number: Int, reference: Reference, agents: Int }

pub fn State.correct(edit self, name: EditionName, rows: [Row]) -> List<Reissued> {
  claim identical(@subscribers, old @subscribers) and identical(@circulars, old @circulars)
  claim if (old self).is_valid() { @is_valid() }
  claim if (old self).is_valid() { @keeps_editions_of(old self) }
  claim if fails { identical(self, old self) }

  // It replaces just that edition, with the table applied to the one before. Only the latest's
  // codes can change, and it loses none that's in use.
  claim if succeeds and (old self).is_valid() {
    was = (old self).spec_history()
    now = @spec_history()
    (old self).position(name) is some(at)
      and now.size == was.size
      and identical(now, was.with_item_at(at, now[at]))
      and now[at].name == name
      and now[at].is_revision(if at == 0 { Set() } else { was[at - 1].codes }, rows)
      and (at == was.size - 1 or now[at].codes == was[at].codes)
      and every code in was[at].codes {
        now[at].codes.has(code) or not (old self).is_in_use(Category { edition: at, code })
      }
  }

  // It's counted, unless the table is the saved one, and then nothing changes.
  claim if succeeds and (old self).is_valid() {
    if @spec_history() == (old self).spec_history() {
      identical(self, old self)
    } else {
      @correction_count == old @correction_count + 1
    }
  }

  // It makes just the reissues that the rules call for.
  claim if succeeds and (old self).is_valid() { @has_reissues_since(old self) }

  // The reply has each reissue's number and reference.
  claim if succeeds and (old self).is_valid() {
    firsts = (old self).to_reissue(@spec_history())
    result.size == firsts.size and every i, reissued in result {
      reissued.number == (old self).spec_last_number() + 1 + i
        and @circulars.row(firsts[i])?.reference == reissued.reference
    }
  }

  // Nobody is left misled, and the news has a number that no earlier notice had.
  claim if succeeds and (old self).is_valid() { @has_told_everyone_since(old self) }

  // No reissue makes a circular look less relevant to its agent than it is.
  claim if succeeds and (old self).is_valid() { @has_left_out_nothing_since(old self) }

  // Nobody loses a circular that was waiting.
  claim if succeeds and (old self).is_valid() { @has_lost_nothing_since(old self) }

  history = @history()
  at = editions.position_in(history, name)
  edition =
    Frozen.of(editions.revise(name, if at == 0 { Set() } else { history[at - 1].codes }, rows))
  if edition == history[at] { return [] }

  if at == history.size - 1 {
    lost = history[at].codes.difference(edition.codes)
    if @first_in_use(at, lost) is some(code) { fail Rejection.in_use(code) }
  } else if first_difference(history[at].codes, edition.codes) is some(code) {
    fail Rejection.fixed_code(code)
  }

  plan = @plan_reissues(Correction(history, at, edition))
  spec was = self
  spec planned = history.with_item_at(at, edition)
  @editions.put(at, StoredEdition(edition))
  @correction_count += 1
  prove if was.is_valid() {
    identical(@spec_history(), planned) and @are_editions_numbered()
  }

  spec corrected = self
  reissued = @reissue_all(plan)
  prove if was.is_valid() { @has_reissues_since(was) } by {
    follows_the_plan(was, corrected, self, plan)
  }

  prove if was.is_valid() { @is_valid() } by { stays_valid(was, self) }
  prove if was.is_valid() { @has_told_everyone_since(was) } by { tells_everyone(was, self) }
  prove if was.is_valid() { @has_left_out_nothing_since(was) } by { leaves_out_nothing(was, self) }
  prove if was.is_valid() { @has_lost_nothing_since(was) } by { loses_nothing(was, self) }
  reissued
}

fn first_difference(a: Set<Code>, b: Set<Code>) -> Code? {
  a.difference(b).union(b.difference(a)).keys().min()
}

// Returns the first of the edition's codes, in byte order, that a circular, a subscription or a
// waiting notice names.
fn State.first_in_use(self, edition: Size, codes: Set<Code>) -> Code? {
  claim if result is none {
    every code in codes { not @is_in_use(Category { edition, code }) }
  }

  if codes.is_empty() { return none }
  used = @codes_in_circulars(edition).union(@codes_held(edition)).union(@codes_in_notices(edition))
  codes.intersection(used).keys().min()
}

fn State.codes_in_circulars(self, edition: Size) -> Set<Code> {
  claim every first: Int {
    if @circulars.row(first) is some(circular) and circular.scope.edition == edition {
      every code in circular.scope.codes { result.has(code) }
    }
  }

  var used = Set<Code>()
  for row in @circulars.all() {
    invariant every first: Int {
      if @circulars.row(first) is some(circular)
          and not _rest.rows_left().has(first)
          and circular.scope.edition == edition {
        every code in circular.scope.codes { used.has(code) }
      }
    }

    scope = row.value().scope
    if scope.edition == edition { used.add_all(scope.codes) }
  }

  used
}

fn State.codes_held(self, edition: Size) -> Set<Code> {
  claim every agent: Text {
    every held in @spec_subscriptions_of(agent) {
      if held.category.edition == edition { result.has(held.category.code) }
    }
  }

  var used = Set<Code>()
  for row in @subscribers.all() {
    invariant every agent: Text {
      _rest.rows_left().has(agent) or every held in @spec_subscriptions_of(agent) {
        if held.category.edition == edition { used.has(held.category.code) }
      }
    }

    add_codes(edit used, edition, row.value().subscriptions.map(held => held.category))
  }

  used
}

fn State.codes_in_notices(self, edition: Size) -> Set<Code> {
  claim every key: (Text, Int) {
    if @inboxes.row(key) is some(notice) {
      every held in notice.named {
        if held.edition == edition { result.has(held.code) }
      }
    }
  }

  var used = Set<Code>()
  for row in @inboxes.all() {
    invariant every key: (Text, Int) {
      if @inboxes.row(key) is some(notice) and not _rest.rows_left().has(key) {
        every held in notice.named {
          if held.edition == edition { used.has(held.code) }
        }
      }
    }

    add_codes(edit used, edition, row.value().named)
  }

  used
}

fn add_codes(edit codes: Set<Code>, edition: Size, categories: [Category]) {
  claim every code: Code {
    codes.has(code) == ((old codes).has(code) or categories.has(Category { edition, code }))
  }

  for category in categories {
    if category.edition == edition { codes.add(category.code) }
  }
}

spec fn State.is_in_use(self, category: Category) -> Bool {
  (any first: Int {
    @circulars.row(first) is some(circular)
      and circular.scope.edition == category.edition
      and circular.scope.codes.has(category.code)
  })
    or (any agent: Text { has_category(@spec_subscriptions_of(agent), category) })
    or any key: (Text, Int) {
      @inboxes.row(key) is some(notice) and notice.named.has(category)
    }
}
