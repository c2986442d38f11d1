// The editions of the activity list, and the tables of changes that lead from each to the next.
import server/store
import ./names { Code, EditionName }
import ./rejection { Rejection }

const max_codes = 10_000
const max_links = 20_000

// One row of a table: the activities under the `older` codes are now under the `newer` ones. A move
// has one code on each side, a split has several newer codes, and a merge has several older ones.
// A retired code has no newer code, and an added code has no older one.
//
// A row tells the whole story of a code that's alone on its side.
pub data Row { older: Set<Code>, newer: Set<Code> } where older.size == 1 or newer.size == 1

// `regrouped` is for a part of a split category that's also a part of a merged one.
pub type Change = kept | moved | split | merged | regrouped

// Says that some or all of the previous edition's `older` is in this edition's `newer`.
pub data Link { older: Code, newer: Code, change: Change }

pub type Edition {
  pub readonly name: EditionName,
  pub readonly codes: Set<Code>,

  // The codes that the table names, on either side. Only `links` says what becomes of them, so that
  // a number that's used again isn't taken for its former self. Every other code is kept as it was.
  pub readonly changed: Set<Code>,
  pub readonly links: List<Link>,
}

pub Edition is store.Row

// Applies a table to the previous edition's codes. Its rows take effect together, so their order
// doesn't matter, and two codes can swap.
pub fn revise(name: EditionName, previous: Set<Code>, rows: [Row]) -> Edition {
  flows = Flows.of(rows)
  for code, _ in flows.successors {
    if not previous.has(code) { fail Rejection.no_code(code) }
  }

  // Otherwise there's no telling whether the number is being reused, or its category is growing.
  for code, _ in flows.predecessors {
    if previous.has(code) and not flows.successors.has(code) { fail Rejection.taken(code) }
  }

  check_agreement(flows.successors, rows.map(row => (row.older, row.newer)))
  check_agreement(flows.predecessors, rows.map(row => (row.newer, row.older)))

  sources = Set.of(flows.successors.keys())
  targets = Set.of(flows.predecessors.keys())
  codes = previous.difference(sources).union(targets)
  if codes.size > max_codes { fail Rejection.too_many(:codes) }

  links = flows.links()
  if links.size > max_links { fail Rejection.too_many(:links) }
  Edition { name, codes, changed: sources.union(targets), links }
}

// What all the rows of a table say, gathered by code.
type Flows { successors: Map<Code, Set<Code>>, predecessors: Map<Code, Set<Code>> }

fn Flows.of(rows: [Row]) -> Flows {
  var successors = Map<Code, Set<Code>>(), predecessors = Map<Code, Set<Code>>()
  for row in rows {
    for code in row.older { successors.get_or_insert(code, Set()).add_all(row.newer) }
    for code in row.newer { predecessors.get_or_insert(code, Set()).add_all(row.older) }
  }

  Flows { successors, predecessors }
}

fn Flows.links(self) -> List<Link> {
  var links = List<Link>()
  for older, parts in @successors {
    for newer in parts {
      change = change_of(older == newer, parts.size > 1, @predecessors[newer].size > 1)
      links.push(Link { older, newer, change })
    }
  }

  links
}

table change_of(is_same_code: Bool, is_split: Bool, is_merged: Bool) -> Change {
  true  | false | false => :kept
  false | false | false => :moved
  _     | true  | false => :split
  _     | false | true  => :merged
  _     | true  | true  => :regrouped
}

// Refuses rows that contradict each other about the codes on one side of the table, as two moves to
// one code do. Each row is given as that side and then the other.
fn check_agreement(partners: Map<Code, Set<Code>>, rows: [(Set<Code>, Set<Code>)]) {
  var told_whole = Set<Code>()
  for (side, other_side) in rows {
    if side.size != 1 { continue }
    code = side.key_at(0)
    if partners[code].size != other_side.size { fail Rejection.conflict(code) }
    told_whole.add(code)
  }

  for code, others in partners {
    if others.size > 1 and not told_whole.has(code) { fail Rejection.conflict(code) }
  }
}
