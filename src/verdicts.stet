// Works out a circular's relevance to every code, for many circulars in a row.
//
// reach.stet and tracing.stet read every link of every table, which suits one circular. A
// correction looks at them all, so this indexes the links once, and each costs only as much as it
// reaches.
import ./editions { Direction, Edition, Link }
import ./names { Code }
import ./relevance { Category, Relevance, Scope, toward, verdict }

// The codes of one edition that a circular reaches.
pub type Verdicts = Map<Code, Relevance>

pub spec fn are_right(
  verdicts: Verdicts,
  history: [Frozen<Edition>],
  scope: Scope,
  at: Size,
) -> Bool {
  every code: Code {
    verdicts.get(code) == verdict(history, scope, Category { edition: at, code })
  }
}

// For each code on one side of a table, the codes that it's linked to.
type Ends = Map<Code, List<Code>>

fn ends_of(links: [Link], direction: Direction) -> Ends {
  var ends = Ends()
  for link in links {
    ends.get_or_insert(link.start(direction), []).push(link.end(direction))
  }

  ends
}

type IndexedTable { edition: Frozen<Edition>, successors: Ends, predecessors: Ends }

fn IndexedTable.new(edition: Frozen<Edition>) -> IndexedTable {
  IndexedTable {
    edition,
    successors: ends_of(edition.links, :to_newer),
    predecessors: ends_of(edition.links, :to_older),
  }
}

fn IndexedTable.carry(self, direction: Direction, verdicts: Verdicts) -> Verdicts {
  if direction is :to_newer {
    carry(@edition.changed, @successors, @predecessors, verdicts)
  } else {
    carry(@edition.changed, @predecessors, @successors, verdicts)
  }
}

fn carry(changed: Set<Code>, onward: Ends, back: Ends, verdicts: Verdicts) -> Verdicts {
  var next = Verdicts()
  for code, relevance in verdicts {
    if not changed.has(code) {
      next[code] = relevance
    } else if onward.get(code) is some(ends) {
      for end in ends {
        if not next.has(end) { next[end] = joint_verdict(back[end], verdicts) }
      }
    }
  }

  next
}

// A category is covered only if everything that it's linked to is covered.
fn joint_verdict(linked: [Code], verdicts: Verdicts) -> Relevance {
  if linked.all(code => verdicts.get(code) == :certainly) { :certainly } else { :possibly }
}

pub type IndexedHistory {
  pub readonly history: List<Frozen<Edition>>,
  tables: List<Frozen<IndexedTable>>,
}

pub fn IndexedHistory.new(history: [Frozen<Edition>]) -> IndexedHistory {
  claim identical(result.history[..], history)

  IndexedHistory { history, tables: history.map(edition => Frozen.of(IndexedTable(edition))) }
}

pub fn IndexedHistory.with_edition(self, at: Size, edition: Frozen<Edition>) -> IndexedHistory {
  require at < @history.size
  claim identical(result.history[..], @history.with_item_at(at, edition))

  var history = @history, tables = @tables
  history[at] = edition
  tables[at] = Frozen.of(IndexedTable(edition))
  IndexedHistory { history, tables }
}

pub fn IndexedHistory.verdicts_in(self, scope: Scope, edition: Size) -> Verdicts {
  require scope.edition < @history.size and edition < @history.size
  claim are_right(result, @history, scope, edition)

  var verdicts = own_verdicts(scope), at = scope.edition
  while at != edition {
    at = if at < edition { at + 1 } else { at - 1 }
    verdicts = @step(scope, at, verdicts)
  }

  verdicts
}

// Returns the verdicts in each edition.
pub fn IndexedHistory.verdicts(self, scope: Scope) -> List<Verdicts> {
  require scope.edition < @history.size
  claim result.size == @history.size
  claim every at in 0..@history.size { are_right(result[at], @history, scope, at) }

  origin = scope.edition
  var all = List.filled(@history.size, Verdicts())
  all[origin] = own_verdicts(scope)
  for at in origin + 1..@history.size { all[at] = @step(scope, at, all[at - 1]) }
  for at in reverse 0..origin { all[at] = @step(scope, at, all[at + 1]) }

  all
}

fn own_verdicts(scope: Scope) -> Verdicts {
  var verdicts = Verdicts()
  for code in scope.codes { verdicts[code] = :certainly }

  verdicts
}

// `closer` has the verdicts in the edition that's next to `at`, on the way to the circular's.
fn IndexedHistory.step(self, scope: Scope, at: Size, closer: Verdicts) -> Verdicts {
  require scope.edition < @history.size and at < @history.size and at != scope.edition
  proved require are_right(closer, @history, scope, toward(scope.edition, at))
  claim are_right(result, @history, scope, at)

  if at > scope.edition {
    @tables[at].carry(:to_newer, closer)
  } else {
    @tables[at + 1].carry(:to_older, closer)
  }
}
