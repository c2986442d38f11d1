import ./samples { codes, rows }

// Applies a table to an edition with the codes a, b and c. Returns the new codes and the links.
fn outcome(table: Str) -> Text {
  edition = revise("new", codes("a b c"), rows(table)) catch reason { return reason.words() }
  links = edition.links.map(link => "; {link.older} {link.change.name} {link.newer}")
  edition.codes.map(code => "{code}").sorted().join(" ") + links.sorted().join("")
}

test "each kind of row" {
  expect outcome("") == "a b c"
  expect outcome("a > a") == "a b c; a kept a"
  expect outcome("a > x") == "b c x; a moved x"
  expect outcome("a > a x") == "a b c x; a split a; a split x"
  expect outcome("a b > b") == "b c; a merged b; b merged b"
  expect outcome("a >; > x") == "b c x"
}

test "rows take effect together" {
  expect outcome("a > b; b > a") == "a b c; a moved b; b moved a"
  expect outcome(each("a > b; b > x", "b > x; a > b")) == "b c x; a moved b; b moved x"
}

test "a part of a split can join a merge" {
  expect outcome("a > x y; a b > y") == "c x y; a regrouped y; a split x; b merged y"
}

test "a number can be reused once the table says what became of it" {
  expect outcome("a >; > a") == "a b c"
  expect outcome("a > x; > a") == "a b c x; a moved x"
  expect outcome(each("> a", "b > a", "b > a x", "b c > a")) == "taken a"
}

test "a table can't change a code that the previous edition lacks" {
  expect outcome(each("z > x", "z >", "a z > x", "a > z; z > y")) == "no-code z"
}

test "rows that contradict each other are refused" {
  expect outcome(each("a > x; a > y", "a > x; a >", "a > x y; a > z", "a b > x; a c > y"))
    == "conflict a"
  expect outcome(each("a > x; b > x", "a > x; > x", "a > x y; b > x z", "a b > x; c > x y"))
    == "conflict x"
}

test "an edition has room for max_codes codes and no more" {
  full = revise("full", Set(), List.filled_by(max_codes, i => rows("> {i}")[0]))
  expect revise("over", full.codes, rows("> x")) fails :too_many(:codes)
}

test "a table can't have more than max_links links" {
  // Each of three codes is split into the same 7,000 parts.
  parts = List.filled_by(7_000, i => "{i}")
  splits = ["a", "b", "c"].map(code => "{code} > {parts.join(" ")}")
  expect outcome((splits + parts.map(part => "a b c > {part}")).join(";")) == "too-many links"
}
