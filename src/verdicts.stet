// Works out a circular's relevance to every code, for many circulars in a row.
//
// reach.stet and tracing.stet read every link of every table, which suits one circular. A
// correction looks at them all, so this indexes the links once, and each costs only as much as it
// reaches.
import ./crossing { leads }
import ./editions { Direction, Edition }
import ./names { Code }
import ./relevance { Category, Relevance, Scope, is_covered, overlaps, toward, verdict }

// The codes of one edition that a circular reaches.
pub type Verdicts = Map<Code, Relevance>

pub spec fn are_right(
  verdicts: Verdicts,
  history: [Frozen<Edition>],
  scope: Scope,
  at: Size,
) -> Bool {
  every code: Code {
    verdicts.get(code) == verdict(history, scope, Category { edition: at, code })
  }
}

// For each of a table's changed codes, in their order, the positions of the links that start there.
// It takes far less memory than a map of codes would.
type LinkIndex = List<List<Size>>

spec fn is_index(index: LinkIndex, edition: Edition, direction: Direction, count: Int) -> Bool {
  index.size == edition.changed.size and every place in 0..index.size {
    every position: Size {
      index[place].has(position)
        == (position < count
          and starts_at(edition, direction, position, edition.changed.key_at(place)))
    }
  }
}

spec fn starts_at(edition: Edition, direction: Direction, position: Size, code: Code) -> Bool {
  position < edition.links.size and edition.links[position].start(direction) == code
}

fn index_links(edition: Edition, direction: Direction) -> LinkIndex {
  claim is_index(result, edition, direction, edition.links.size)

  var index = List.filled(edition.changed.size, List<Size>())
  for position, link in edition.links {
    invariant is_index(index, edition, direction, position)

    index[place_of(edition, link.start(direction))].push(position)
  }

  index
}

fn place_of(edition: Edition, code: Code) -> Int {
  edition.changed.position(code) else panic("a link joins two changed codes")
}

type IndexedTable { edition: Frozen<Edition>, by_older: LinkIndex, by_newer: LinkIndex }
  claim is_index(@by_older, @edition, :to_newer, @edition.links.size)
  claim is_index(@by_newer, @edition, :to_older, @edition.links.size)

fn IndexedTable.new(edition: Frozen<Edition>) -> IndexedTable {
  IndexedTable {
    edition,
    by_older: index_links(edition, :to_newer),
    by_newer: index_links(edition, :to_older),
  }
}

fn IndexedTable.links_from(self, direction: Direction, code: Code) -> [Size] {
  claim every position: Size {
    result.has(position) == starts_at(@edition, direction, position, code)
  }

  place = place_of(@edition, code)
  if direction is :to_newer { @by_older[place] } else { @by_newer[place] }
}

fn IndexedTable.carry(self, direction: Direction, verdicts: Verdicts) -> Verdicts {
  claim every end: Code {
    result.has(end) == any start: Code {
      verdicts.has(start) and leads(@edition, direction, start, end)
    }
  }

  claim every end, relevance in result {
    (relevance is :certainly) == is_all_certain(@edition, direction, end, verdicts)
  }

  var next = Verdicts()
  next.reserve(verdicts.size)
  for code, relevance in verdicts {
    invariant every end: Code {
      next.has(end) == any start: Code {
        verdicts.has(start) and not _rest.has(start) and leads(@edition, direction, start, end)
      }
    }

    invariant every end, found in next {
      (found is :certainly) == is_all_certain(@edition, direction, end, verdicts)
    }

    if @edition.changed.has(code) {
      @follow_links(direction, code, verdicts, edit next)
    } else {
      next[code] = relevance
    }
  }

  next
}

fn IndexedTable.follow_links(
  self,
  direction: Direction,
  start: Code,
  verdicts: Verdicts,
  edit next: Verdicts,
) {
  claim every end: Code {
    next.has(end) == ((old next).has(end) or leads(@edition, direction, start, end))
  }

  claim every end, relevance in next {
    (old next).get(end) == relevance
      or (relevance is :certainly) == is_all_certain(@edition, direction, end, verdicts)
  }

  for position in @links_from(direction, start) {
    end = @edition.links[position].end(direction)
    if not next.has(end) { next[end] = @joint_verdict(direction, end, verdicts) }
  }
}

spec fn is_all_certain(
  edition: Edition,
  direction: Direction,
  end: Code,
  verdicts: Verdicts,
) -> Bool {
  every start: Code {
    if leads(edition, direction, start, end) { verdicts.get(start) == :certainly }
  }
}

// A category is covered only if everything that it's linked to is covered.
fn IndexedTable.joint_verdict(
  self,
  direction: Direction,
  end: Code,
  verdicts: Verdicts,
) -> Relevance {
  claim (result is :certainly) == is_all_certain(@edition, direction, end, verdicts)

  back: Direction = if direction is :to_newer { :to_older } else { :to_newer }
  is_certain = @links_from(back, end).all(position => {
    verdicts.get(@edition.links[position].start(direction)) == :certainly
  })

  if is_certain { :certainly } else { :possibly }
}

pub type IndexedHistory {
  pub readonly history: List<Frozen<Edition>>,
  tables: List<Frozen<IndexedTable>>,
}
  claim @tables.size == @history.size
  claim every at in 0..@history.size { identical(@tables[at].edition, @history[at]) }

pub fn IndexedHistory.new(history: [Frozen<Edition>]) -> IndexedHistory {
  claim identical(result.history[..], history)

  IndexedHistory { history, tables: history.map(edition => Frozen.of(IndexedTable(edition))) }
}

pub fn IndexedHistory.with_edition(self, at: Size, edition: Frozen<Edition>) -> IndexedHistory {
  require at < @history.size
  claim identical(result.history[..], @history.with_item_at(at, edition))

  var history = @history, tables = @tables
  history[at] = edition
  tables[at] = Frozen.of(IndexedTable(edition))
  IndexedHistory { history, tables }
}

pub fn IndexedHistory.verdicts_in(self, scope: Scope, edition: Size) -> Verdicts {
  require scope.edition < @history.size and edition < @history.size
  claim are_right(result, @history, scope, edition)

  var verdicts = own_verdicts(scope), at = scope.edition
  while at != edition {
    invariant min(scope.edition, edition) <= at <= max(scope.edition, edition)
    invariant are_right(verdicts, @history, scope, at)

    at = if at < edition { at + 1 } else { at - 1 }
    verdicts = @step(scope, at, verdicts)
  }

  verdicts
}

// Returns the verdicts in each edition.
pub fn IndexedHistory.verdicts(self, scope: Scope) -> List<Verdicts> {
  require scope.edition < @history.size
  claim result.size == @history.size
  claim every at in 0..@history.size { are_right(result[at], @history, scope, at) }

  origin = scope.edition
  var all = List.filled(@history.size, Verdicts())
  all[origin] = own_verdicts(scope)
  for at in origin + 1..@history.size {
    invariant all.size == @history.size
      and every done in origin..at { are_right(all[done], @history, scope, done) }

    all[at] = @step(scope, at, all[at - 1])
  }

  for at in reverse 0..origin {
    invariant all.size == @history.size
      and every done in at..@history.size { are_right(all[done], @history, scope, done) }

    all[at] = @step(scope, at, all[at + 1])
  }

  all
}

fn own_verdicts(scope: Scope) -> Verdicts {
  claim every code: Code { result.has(code) == scope.codes.has(code) }
  claim every _, relevance in result { relevance is :certainly }

  var verdicts = Verdicts()
  for code in scope.codes { verdicts[code] = :certainly }

  verdicts
}

// `closer` has the verdicts in the edition that's next to `at`, on the way to the circular's.
pub fn IndexedHistory.step(self, scope: Scope, at: Size, closer: Verdicts) -> Verdicts {
  require scope.edition < @history.size and at < @history.size and at != scope.edition
  proved require are_right(closer, @history, scope, toward(scope.edition, at))
  claim are_right(result, @history, scope, at)

  if at > scope.edition {
    @tables[at].carry(:to_newer, closer)
  } else {
    @tables[at + 1].carry(:to_older, closer)
  }
}
