// The editions of the activity list, and the tables of changes that lead from each to the next.
part proofs/editions

import server/store
import ./names { Code, EditionName }
import ./rejection { Rejection }

const max_codes = 10_000
const max_links = 20_000

// One row of a table: the activities under the `older` codes are now under the `newer` ones. A move
// has one code on each side, a split has several newer codes, and a merge has several older ones.
// A retired code has no newer code, and an added code has no older one.
//
// A row tells the whole story of a code that's alone on its side.
pub data Row { older: Set<Code>, newer: Set<Code> } where older.size == 1 or newer.size == 1

// `regrouped` is for a part of a split category that's also a part of a merged one.
pub type Change = kept | moved | split | merged | regrouped

// Says that some or all of the previous edition's `older` is in this edition's `newer`.
pub data Link { older: Code, newer: Code, change: Change }

pub type Direction = to_newer | to_older

fn Row.starts(self, direction: Direction) -> read Set<Code> {
  if direction is :to_newer { @older } else { @newer }
}

fn Row.ends(self, direction: Direction) -> read Set<Code> {
  if direction is :to_newer { @newer } else { @older }
}

pub fn Link.start(self, direction: Direction) -> read Code {
  if direction is :to_newer { @older } else { @newer }
}

pub fn Link.end(self, direction: Direction) -> read Code {
  if direction is :to_newer { @newer } else { @older }
}

pub type Edition {
  pub readonly name: EditionName,
  pub readonly codes: Set<Code>,

  // The codes that the table names, on either side. Only `links` says what becomes of them, so that
  // a number that's used again isn't taken for its former self. Every other code is kept as it was.
  pub readonly changed: Set<Code>,
  pub readonly links: List<Link>,
}
  claim every link in @links { @changed.has(link.older) and @changed.has(link.newer) }

pub Edition is store.Row

// Returns the position of the edition with that name, or refuses the request.
pub fn position_in(history: [Frozen<Edition>], name: EditionName) -> Size {
  history.find_where(edition => edition.name == name) else fail Rejection.no_edition(name)
}

pub fn Edition.shrink_to_fit(edit self) {
  @codes.shrink_to_fit()
  @changed.shrink_to_fit()
  @links.shrink_to_fit()
}

// Whether some of the previous edition's `older` is in this edition's `newer`.
pub spec fn Edition.continues(self, older: Code, newer: Code) -> Bool {
  (older == newer and not @changed.has(older))
    or any link in @links { link.older == older and link.newer == newer }
}

// The same, and by that kind of change.
pub spec fn Edition.continues_by(self, older: Code, newer: Code, change: Change) -> Bool {
  (older == newer and not @changed.has(older) and change is :kept) or any link in @links {
    link.older == older and link.newer == newer and link.change == change
  }
}

// Whether this edition is what the table makes of the previous one's codes.
pub spec fn Edition.is_revision(self, previous: Set<Code>, rows: [Row]) -> Bool {
  opaque
  @has_codes_of(previous, rows) and @leads_as_told(rows) and @names_changes_truly(rows)
}

// It has the codes that the table gives out, and the previous ones that the table doesn't name.
spec fn Edition.has_codes_of(self, previous: Set<Code>, rows: [Row]) -> Bool {
  every code: Code {
    @codes.has(code)
      == (is_named(rows, :to_older, code)
        or (previous.has(code) and not is_named(rows, :to_newer, code)))
  }
}

// A code leads exactly where the table says, or to itself if the table doesn't name it.
spec fn Edition.leads_as_told(self, rows: [Row]) -> Bool {
  every older: Code {
    every newer: Code {
      @continues(older, newer)
        == (is_told(rows, :to_newer, older, newer)
          or (older == newer
            and not is_named(rows, :to_newer, older)
            and not is_named(rows, :to_older, older)))
    }
  }
}

// A link is a split just if the table also takes its older code elsewhere, and a merge just if the
// table also brings another code to its newer one.
spec fn Edition.names_changes_truly(self, rows: [Row]) -> Bool {
  every link in @links {
    link.is_called_right(
      any other: Code {
        other != link.newer and is_told(rows, :to_newer, link.older, other)
      },
      any other: Code {
        other != link.older and is_told(rows, :to_older, link.newer, other)
      },
    )
  }
}

spec fn Link.is_called_right(self, is_split: Bool, is_merged: Bool) -> Bool {
  (@change is :split | :regrouped) == is_split
    and (@change is :merged | :regrouped) == is_merged
    and (@change is :kept) == (@older == @newer and not is_split and not is_merged)
}

// Applies a table to the previous edition's codes. Its rows take effect together, so their order
// doesn't matter, and two codes can swap.
pub fn revise(name: EditionName, previous: Set<Code>, rows: [Row]) -> Edition {
  claim if succeeds { result.name == name and result.is_revision(previous, rows) }

  // A code of the previous edition leads only to codes of this one, and the other way round.
  claim if succeeds {
    every older: Code {
      every newer: Code {
        if result.continues(older, newer) { previous.has(older) == result.codes.has(newer) }
      }
    }
  }

  // No category is lost unless the table retires it.
  claim if succeeds {
    every older in previous {
      (any newer in result.codes { result.continues(older, newer) })
        or any row in rows { row.older.has(older) and row.newer.is_empty() }
    }
  }

  // A retired code leads nowhere, and nothing leads to an added one, even if they share a number.
  claim if succeeds {
    every row in rows {
      every older: Code {
        every newer: Code {
          if (row.older.has(older) and row.newer.is_empty())
              or (row.newer.has(newer) and row.older.is_empty()) {
            not result.continues(older, newer)
          }
        }
      }
    }
  }

  successors = gather(rows, :to_newer)
  predecessors = gather(rows, :to_older)
  for code, _ in successors {
    if not previous.has(code) { fail Rejection.no_code(code) }
  }

  // Otherwise there's no telling whether the number is being reused, or its category is growing.
  for code, _ in predecessors {
    if previous.has(code) and not successors.has(code) { fail Rejection.taken(code) }
  }

  check_agreement(rows, :to_newer, successors)
  check_agreement(rows, :to_older, predecessors)

  edition = edition_of(name, previous, successors, predecessors)
  if edition.codes.size > max_codes { fail Rejection.too_many(:codes) }
  if edition.links.size > max_links { fail Rejection.too_many(:links) }

  proof follows_the_rows(edition, previous, rows, successors, predecessors)
  proof loses_no_category(edition, previous, rows)
  edition
}

fn edition_of(
  name: EditionName,
  previous: Set<Code>,
  successors: Partners,
  predecessors: Partners,
) -> Edition {
  proved require every older: Code {
    every newer: Code {
      if pairs(successors, older, newer) { predecessors.has(newer) }
    }
  }

  claim result.name == name and result.is_made_from(previous, successors, predecessors)

  sources = Set.of(successors.keys())
  targets = Set.of(predecessors.keys())
  Edition {
    name,
    codes: previous.difference(sources).union(targets),
    changed: sources.union(targets),
    links: links_of(successors, predecessors),
  }
}

// For each code on one side of a table, the codes on the other side that share a row with it.
type Partners = Map<Code, Set<Code>>

spec fn is_named(rows: [Row], direction: Direction, code: Code) -> Bool {
  any row in rows { row.starts(direction).has(code) }
}

spec fn is_told(rows: [Row], direction: Direction, start: Code, end: Code) -> Bool {
  any row in rows {
    row.starts(direction).has(start) and row.ends(direction).has(end)
  }
}

spec fn pairs(partners: Partners, start: Code, end: Code) -> Bool {
  partners.get(start) is some(ends) and ends.has(end)
}

spec fn has_several(partners: Partners, start: Code) -> Bool {
  partners.get(start) is some(ends) and ends.size > 1
}

spec fn is_gathered(partners: Partners, rows: [Row], direction: Direction) -> Bool {
  (every code: Code { partners.has(code) == is_named(rows, direction, code) })
    and every start: Code {
      every end: Code {
        pairs(partners, start, end) == is_told(rows, direction, start, end)
      }
    }
}

fn gather(rows: [Row], direction: Direction) -> Partners {
  claim is_gathered(result, rows, direction)

  var partners = Partners()
  for row in rows {
    add_partners(edit partners, row.starts(direction), row.ends(direction))
  }

  partners
}

fn add_partners(edit partners: Partners, starts: Set<Code>, ends: Set<Code>) {
  claim every code: Code {
    partners.has(code) == ((old partners).has(code) or starts.has(code))
  }

  claim every start: Code {
    every end: Code {
      pairs(partners, start, end)
        == (pairs(old partners, start, end) or (starts.has(start) and ends.has(end)))
    }
  }

  for code in starts {
    invariant every start: Code {
      every end: Code {
        pairs(partners, start, end)
          == (pairs(old partners, start, end)
            or (starts.has(start) and not _rest.has(start) and ends.has(end)))
      }
    }

    partners.get_or_insert(code, Set()).add_all(ends)
  }
}

fn links_of(successors: Partners, predecessors: Partners) -> List<Link> {
  claim every link in result { pairs(successors, link.older, link.newer) }
  claim every link in result {
    link.is_called_right(has_several(successors, link.older), has_several(predecessors, link.newer))
  }

  claim every older: Code {
    every newer: Code {
      if pairs(successors, older, newer) {
        any link in result { link.older == older and link.newer == newer }
      }
    }
  }

  var links = List<Link>()
  for older, parts in successors {
    for newer in parts {
      change = change_of(older == newer, parts.size > 1, predecessors[newer].size > 1)
      links.push(Link { older, newer, change })
    }
  }

  links
}

table change_of(is_same_code: Bool, is_split: Bool, is_merged: Bool) -> Change {
  true  | false | false => :kept
  false | false | false => :moved
  _     | true  | false => :split
  _     | false | true  => :merged
  _     | true  | true  => :regrouped
}

// Refuses rows that contradict each other about the codes on one side of the table, as two moves to
// one code do.
fn check_agreement(rows: [Row], direction: Direction, partners: Partners) {
  claim if succeeds {
    every row in rows {
      every start: Code {
        every end: Code {
          if row.starts(direction).has(start) and row.ends(direction).is_empty() {
            not pairs(partners, start, end)
          }
        }
      }
    }
  }

  var told_whole = Set<Code>()
  for row in rows {
    if row.starts(direction).size != 1 { continue }
    code = row.starts(direction).key_at(0)
    if partners[code].size != row.ends(direction).size { fail Rejection.conflict(code) }
    told_whole.add(code)
  }

  for code, others in partners {
    if others.size > 1 and not told_whole.has(code) { fail Rejection.conflict(code) }
  }
}
