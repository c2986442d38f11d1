import ./editions
import ./samples { codes, rows }

// Edition 0 has the codes a, b and c, and each table makes one more. The first is then replaced.
fn correction(tables: [Str], replacement: Str) -> Correction {
  var history: List<Frozen<Edition>> = [
    Frozen.of(editions.revise("name", Set(), rows("> a; > b; > c"))),
  ]
  for table in tables {
    history.push(Frozen.of(editions.revise("name", history[history.size - 1].codes, rows(table))))
  }

  Correction(history, 1, Frozen.of(editions.revise("name", history[0].codes, rows(replacement))))
}

// Returns the categories whose relevance changes, for a circular in that edition with those codes.
fn changed(tables: [Str], replacement: Str, circular: (Size, Str)) -> Text {
  scope = Scope { edition: circular.0, codes: codes(circular.1) }
  corrected = correction(tables, replacement)
  found = corrected.effect_on(scope).changed_categories()
  expect corrected.calls_for_reissue(scope) == not found.is_empty()
  found.map(category => "{category.edition}:{category.code}").sorted().join(" ")
}

test "a correction changes relevance on the far side of its table" {
  tables: List<Str> = ["a >; > x", "x > y"]
  expect changed(tables, "a > x", (0, "a")) == "1:x 2:y"
  expect changed(tables, "a > x", each((1, "x"), (2, "y"))) == "0:a"
  expect changed(tables, "a > x", (each(0..3), "b")) == ""
}

test "a change between certainly and possibly counts, and a change of chain alone doesn't" {
  expect changed(["a > x; > y"], "a > x y", (1, "x")) == "0:a"
  expect changed(["a > x; > y"], "a > x y", (1, "x y")) == ""
  expect changed(["a > b; b > a"], "", (0, "a b")) == ""
}

test "a code that the latest edition gains or loses has no relevance while it's absent" {
  expect changed(["a > x"], "a > y", (0, "a")) == "1:x 1:y"
  expect changed([""], "> x; b >", (0, "a")) == ""
}

fn first_edition(words: Str) -> List<Category> {
  codes(words).map(code => Category { edition: 0, code })
}

test "a reissue is for an agent whose own match changes, and then names all of their matches" {
  // The circular goes from reaching a and c, to reaching c alone. It never reaches b.
  effect = correction(["a > x"], "a >; > x").effect_on(Scope { edition: 1, codes: codes("x c") })
  expect effect.reissue_matches(first_edition("c"), first_edition("b c"), []) == []
  expect effect.reissue_matches([], first_edition("a b c"), []) == first_edition("a c")
  expect effect.reissue_matches(first_edition("a"), [], []) == first_edition("a")
  expect effect.reissue_matches(first_edition("b c"), first_edition("a c"), [])
    == first_edition("b c a")
}

test "a newer subscription is named once if it's reached now, and is never why an agent is told" {
  effect = correction(["a > x"], "a >; > x").effect_on(Scope { edition: 1, codes: codes("x c") })
  expect effect.reissue_matches([], first_edition("a"), first_edition("b c"))
    == first_edition("a c")
  expect effect.reissue_matches(first_edition("a c"), [], first_edition("c"))
    == first_edition("a c")
  expect effect.reissue_matches([], first_edition("c"), first_edition("a")) == []
}
