// The steps from a table's gathered rows to the claims of `revise`.
part of editions

spec fn Edition.is_made_from(
  self,
  previous: Set<Code>,
  successors: Partners,
  predecessors: Partners,
) -> Bool {
  opaque
  (every code: Code {
    @codes.has(code)
        == (predecessors.has(code) or (previous.has(code) and not successors.has(code)))
      and @changed.has(code) == (predecessors.has(code) or successors.has(code))
  }) and are_links_of(@links, successors, predecessors)
}

spec fn are_links_of(links: [Link], successors: Partners, predecessors: Partners) -> Bool {
  (every link in links {
    pairs(successors, link.older, link.newer)
      and link.is_called_right(
        has_several(successors, link.older),
        has_several(predecessors, link.newer),
      )
  })
    and every older: Code {
      every newer: Code {
        if pairs(successors, older, newer) {
          any link in links { link.older == older and link.newer == newer }
        }
      }
    }
}

proof fn follows_the_rows(
  edition: Edition,
  previous: Set<Code>,
  rows: [Row],
  successors: Partners,
  predecessors: Partners,
) {
  require edition.is_made_from(previous, successors, predecessors)
  require is_gathered(successors, rows, :to_newer) and is_gathered(predecessors, rows, :to_older)
  claim edition.has_codes_of(previous, rows)
  claim edition.leads_as_told(rows)
  claim edition.names_changes_truly(rows) by {
    prove every link in edition.links {
      link.is_called_right(
        any other: Code {
          other != link.newer and is_told(rows, :to_newer, link.older, other)
        },
        any other: Code {
          other != link.older and is_told(rows, :to_older, link.newer, other)
        },
      )
    } by {
      // A split is told from the older code's side, and a merge from the newer one's.
      several_means_another(successors, rows, :to_newer, link.older, link.newer)
      several_means_another(predecessors, rows, :to_older, link.newer, link.older)
    }
  }
}

proof fn loses_no_category(edition: Edition, previous: Set<Code>, rows: [Row]) {
  require edition.has_codes_of(previous, rows) and edition.leads_as_told(rows)
  require every code in previous {
    if is_named(rows, :to_older, code) { is_named(rows, :to_newer, code) }
  }

  claim every older in previous {
    (any newer in edition.codes { edition.continues(older, newer) })
      or any row in rows { row.older.has(older) and row.newer.is_empty() }
  }

  prove every row in rows {
    every older in row.older {
      if not row.newer.is_empty() {
        edition.codes.has(row.newer.key_at(0)) and edition.continues(older, row.newer.key_at(0))
      }
    }
  }

  prove every older in previous {
    if not is_named(rows, :to_newer, older) {
      edition.codes.has(older) and edition.continues(older, older)
    }
  }
}

proof fn several_means_another(
  partners: Partners,
  rows: [Row],
  direction: Direction,
  start: Code,
  end: Code,
) {
  require is_gathered(partners, rows, direction) and is_told(rows, direction, start, end)
  claim has_several(partners, start)
    == any other: Code { other != end and is_told(rows, direction, start, other) }

  prove pairs(partners, start, end)

  ends = partners[start]
  if ends.size > 1 {
    prove pairs(partners, start, ends.key_at(0)) and pairs(partners, start, ends.key_at(1))
  }
}
