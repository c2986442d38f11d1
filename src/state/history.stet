// Reads the editions, and adds one.
part of state

// Returns every edition, oldest first.
pub fn State.history(self) -> List<Frozen<Edition>> {
  claim identical(result[..], @spec_history())

  @editions.all().values().map(stored => stored.edition)
}

pub spec fn State.spec_history(self) -> [Frozen<Edition>] {
  @editions.entries().map(entry => entry.1.edition)
}

// Whether each edition still has its name, and its codes unless it was the latest.
pub spec fn State.keeps_editions_of(self, was: State) -> Bool {
  every at: Int {
    if was.editions.row(at)?.edition is some(earlier) {
      @editions.row(at)?.edition is some(later)
        and later.name == earlier.name
        and (at == was.editions.count_in(:all) - 1 or later.codes == earlier.codes)
    }
  }
}

pub fn State.edition(self, name: EditionName) -> Frozen<Edition> {
  history = @history()
  history[editions.position_in(history, name)]
}

pub spec fn State.position(self, name: EditionName) -> Int? {
  @spec_history().find_where(edition => edition.name == name)
}

// Whether there's an edition of that name, with each of the codes.
pub spec fn State.has_codes(self, name: EditionName, codes: Set<Code>) -> Bool {
  @position(name) is some(at) and every code in codes { @spec_history()[at].codes.has(code) }
}

// Checks that the edition has each of the codes.
fn scope_in(history: [Frozen<Edition>], name: EditionName, codes: Set<Code>) -> Scope {
  edition = editions.position_in(history, name)
  for code in codes {
    if not history[edition].codes.has(code) { fail Rejection.no_code(code) }
  }

  Scope { edition, codes }
}

fn State.scope(self, name: EditionName, codes: Set<Code>) -> Scope {
  claim succeeds == @has_codes(name, codes)
  claim if succeeds {
    @position(name) == result.edition and identical(result.codes, codes)
  }

  scope_in(@history(), name, codes)
}

// `after` is the edition that the table starts from, which is none for the first.
pub fn State.add_edition(edit self, name: EditionName, after: EditionName?, rows: [Row]) {
  claim if (old self).is_valid() { @is_valid() }
  claim identical(self, State { ..old self, editions: @editions })
  claim if fails { identical(self, old self) }

  // It saves one edition after the others, which is the table applied to the latest of them.
  claim if succeeds and (old self).is_valid() {
    @spec_history().last() is some(added)
      and identical(@spec_history(), (old self).spec_history() + [added])
      and added.name == name
      and added.is_revision((old self).spec_history().last()?.codes else Set(), rows)
  }

  // Staff named the edition that it was applied to, and no two editions share a name.
  claim if succeeds {
    (old self).spec_history().last()?.name == after
      and every earlier in (old self).spec_history() { earlier.name != name }
  }

  history = @history()
  if history.any(edition => edition.name == name) { fail Rejection.exists(name) }
  if history.last()?.name != after { fail Rejection.not_latest }
  if history.size >= max_editions { fail Rejection.too_many(:editions) }

  edition = editions.revise(name, history.last()?.codes else Set(), rows)
  spec was = self
  @editions.insert(history.size, StoredEdition(Frozen.of(edition)))
  prove if was.is_valid() { @are_inboxes_sound() } by { inboxes_stay_sound(was, self) }
}
