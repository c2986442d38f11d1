import ./samples { codes, rows }

// Applies a table to an edition with the codes a, b and c. Returns the new codes and the links.
fn outcome(table: Str) -> Text {
  edition = revise("new", codes("a b c"), rows(table)) catch reason { return reason.words() }
  links = edition.links.map(link => "; {link.older} {link.change.name} {link.newer}")
  edition.codes.map(code => "{code}").sorted().join(" ") + links.sorted().join("")
}

test "each kind of row" {
  expect outcome("") == "a b c"
  expect outcome("a > a") == "a b c; a kept a"
  expect outcome("a > x") == "b c x; a moved x"
  expect outcome("a > a x") == "a b c x; a split a; a split x"
  expect outcome("a b > b") == "b c; a merged b; b merged b"
  expect outcome("a >; > x") == "b c x"
}

test "rows take effect together" {
  expect outcome("a > b; b > a") == "a b c; a moved b; b moved a"
  expect outcome(each("a > b; b > x", "b > x; a > b")) == "b c x; a moved b; b moved x"
}

test "a part of a split can join a merge" {
  expect outcome("a > x y; a b > y") == "c x y; a regrouped y; a split x; b merged y"
}

test "a number can be reused once the table says what became of it" {
  expect outcome("a >; > a") == "a b c"
  expect outcome("a > x; > a") == "a b c x; a moved x"
  expect outcome(each("> a", "b > a", "b > a x", "b c > a")) == "taken a"
}

test "a table can't change a code that the previous edition lacks" {
  expect outcome(each("z > x", "z >", "a z > x", "a > z; z > y")) == "no-code z"
}

test "rows that contradict each other are refused" {
  expect outcome(each("a > x; a > y", "a > x; a >", "a > x y; a > z", "a b > x; a c > y"))
    == "conflict a"
  expect outcome(each("a > x; b > x", "a > x; > x", "a > x y; b > x z", "a b > x; c > x y"))
    == "conflict x"
}

test "an edition has room for max_codes codes and no more" {
  full = revise("full", Set(), List.filled_by(max_codes, i => rows("> {i}")[0]))
  expect revise("over", full.codes, rows("> x")) fails :too_many(:codes)
}

test "a table can't have more than max_links links" {
  // Each of three codes is split into the same 7,000 parts.
  parts = List.filled_by(7_000, i => "{i}")
  splits = ["a", "b", "c"].map(code => "{code} > {parts.join(" ")}")
  expect outcome((splits + parts.map(part => "a b c > {part}")).join(";")) == "too-many links"
}

// ## Every small table

const small_codes: List<Code> = ["a", "b", "x"]

fn small_rows() -> List<Row> {
  sides = ["", "a", "b", "x", "a b", "a x", "b x", "a b x"].map(words => codes(words))
  var found = List<Row>()
  for older in sides {
    for newer in sides {
      if older.size == 1 or newer.size == 1 { found.push(Row { older, newer }) }
    }
  }

  found
}

// Whether README.md allows the table, after an edition with the codes a and b.
fn is_allowed(table: [Row]) -> Bool {
  small_codes.all(code => {
    from = table.filter(row => row.older.has(code))
    into = table.filter(row => row.newer.has(code))
    is_accounted_for = if code == "x" {
      from.is_empty()
    } else {
      into.is_empty() or not from.is_empty()
    }

    is_accounted_for
      and is_one_story(from.map(row => (row.older.size == 1, row.newer)))
      and is_one_story(into.map(row => (row.newer.size == 1, row.older)))
  })
}

// Each row about a code says whether the code is alone on its side, and what's on the other. One
// where it's alone has to name every partner, and a code with several partners needs such a row.
fn is_one_story(told: [(Bool, Set<Code>)]) -> Bool {
  partners = Set.of(small_codes.filter(code => told.any(row => row.1.has(code))))
  whole = told.filter(row => row.0)
  whole.all(row => row.1 == partners) and (partners.size <= 1 or not whole.is_empty())
}

test "a table of up to three rows is accepted just if it tells one story of each code" {
  all = small_rows()
  for i, first in all {
    for j, second in all[i..] {
      for third in all[i + j..] {
        table = [first, second, third]
        is_accepted = {
          _ = revise("new", codes("a b"), table)
          true
        } catch _ {
          false
        }

        expect (table, is_accepted) == (table, is_allowed(table))
      }
    }
  }
}
