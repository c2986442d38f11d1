import ./editions { Row }
import ./reach { Reach }
import ./samples { codes, rows }
import ./verdicts { IndexedHistory }

fn history_of(tables: [List<Row>]) -> List<Frozen<Edition>> {
  var history = List<Frozen<Edition>>()
  for table in tables {
    history.push(Frozen.of(editions.revise("name", history.last()?.codes else Set(), table)))
  }

  history
}

// Edition 0 has the codes a, b and c, and each table makes one more. The circular and the
// subscription are each an edition and its codes.
fn verdict(tables: [Str], circular: (Size, Str), held: (Size, Str)) -> Text {
  history = history_of([rows("> a; > b; > c")] + tables.map(table => rows(table)))
  category = Category { edition: held.0, code: Code(held.1) }
  trace = Trace(history, Scope { edition: circular.0, codes: codes(circular.1) }, [category])
  expect IndexedHistory(history).verdicts_in(trace.scope, held.0).get(category.code)
    == trace.explain(category)?.relevance

  found = trace.explain(category) else return "nothing"
  steps = found.chain.map(step => " {step.change.name} {step.to.edition}:{step.to.code}")
  "{found.relevance.name}{steps.join("")}"
}

test "a move is followed in both directions" {
  expect verdict(["a > x", ""], (2, "x"), (0, "a")) == "certainly moved 1:x kept 2:x"
  expect verdict(["a > x", ""], (0, "a"), (2, "x")) == "certainly kept 1:x moved 0:a"
  expect verdict(["a > x", ""], (0, "a"), (0, "a")) == "certainly"
  expect verdict(["a > x", ""], (2, "x"), (0, "b")) == "nothing"
}

test "a circular for one part of a split is only possibly relevant to the whole" {
  expect verdict(["a > x y"], (1, "x"), (0, "a")) == "possibly split 1:x"
  expect verdict(["a > a y"], (1, "a"), (0, "a")) == "possibly split 1:a"
  expect verdict(["a > x y"], (1, "x y"), (0, "a")) == "certainly split 1:x"
  expect verdict(["a > x y"], (0, "a"), (1, "y")) == "certainly split 0:a"
  expect verdict(["a > x y"], (1, "x"), (1, "y")) == "nothing"
}

test "a merge is a split seen from the other side" {
  expect verdict(["a b > x"], (1, "x"), (0, "b")) == "certainly merged 1:x"
  expect verdict(["a b > x"], (0, "b"), (1, "x")) == "possibly merged 0:b"
  expect verdict(["a b > x"], (0, "a b"), (1, "x")) == "certainly merged 0:a"
  expect verdict(["a b > x"], (0, "a"), (0, "b")) == "nothing"
}

test "a split that's undone is certain again, but a merge that's undone isn't" {
  expect verdict(["a > x y", "x y > z"], (2, "z"), (0, "a")) == "certainly split 1:x merged 2:z"
  expect verdict(["a b > x", "x > a b"], (2, "a"), (0, "a")) == "possibly merged 1:x split 2:a"
  expect verdict(["a b > x", "x > a b"], (2, "a"), (0, "b")) == "possibly merged 1:x split 2:a"
}

test "the last remaining part of a split isn't the whole" {
  expect verdict(["a > x y", "y >"], (2, "x"), (0, "a")) == "possibly split 1:x kept 2:x"
}

test "a reused number has nothing to do with its former self" {
  (first, second) = each(("a >", "> a"), ("a >; > a", ""), ("a > x; > a", ""), ("a > x", "b > a"))
  expect verdict([first, second], (2, "a"), (0, "a")) == "nothing"
  expect verdict([first, second], (0, "a"), (2, "a")) == "nothing"
}

// ## Against real businesses
// The tests below know what the broker doesn't: which code each of six businesses has in each
// edition. They work the tables out from that, and judge each verdict by the businesses alone.

type Number = Int where 0 <= it <= 3  // With only four, they're often shared and reused.
type Numbering = [Number; 6]
type Numberings = List<Numbering> where 1 <= it.size <= 4

fn code_of(number: Number) -> Code { Code("{number}") }

fn partners(numbering: Numbering, number: Number, other: Numbering) -> Set<Code> {
  var found = Set<Code>()
  for business in 0..6 {
    if numbering[business] == number { found.add(code_of(other[business])) }
  }

  found
}

fn table_between(older: Numbering, newer: Numbering) -> List<Row> {
  var table = List<Row>()
  for business in 0..6 {
    (from, to) = (Set.of([code_of(older[business])]), Set.of([code_of(newer[business])]))
    parts = partners(older, older[business], newer)
    sources = partners(newer, newer[business], older)
    if parts.size > 1 { table.push(Row { older: from, newer: parts }) }
    if sources.size > 1 { table.push(Row { older: sources, newer: to }) }
    if parts.size == 1 and sources.size == 1 and from != to {
      table.push(Row { older: from, newer: to })
    }
  }

  table
}

test "verdicts agree with what became of each business" (world: Numberings, chosen: List<Number>) {
  var tables: List<List<Row>> = [
    world[0].map(number => Row { older: Set(), newer: Set.of([code_of(number)]) }),
  ]
  for at in 1..world.size { tables.push(table_between(world[at - 1], world[at])) }
  history = history_of(tables)
  indexed = IndexedHistory(history)

  for origin, addressed in world {
    wanted = chosen.filter(number => addressed.has(number))
    scope = Scope { edition: origin, codes: Set.of(wanted.map(n => code_of(n))) }
    reach = Reach(history, scope)
    everywhere = indexed.verdicts(scope)
    for edition, numbering in world {
      expect indexed.verdicts_in(scope, edition) == everywhere[edition]
      for number in numbering {
        holders = [0, 1, 2, 3, 4, 5].filter(business => numbering[business] == number)
        affected = holders.count(business => wanted.has(addressed[business]))
        truth: Relevance? = if affected == 0 {
          none
        } else if affected < holders.size {
          :possibly
        } else {
          :certainly
        }

        held = Category { edition, code: code_of(number) }
        told = Trace(history, scope, [held]).explain(held)?.relevance
        expect reach.select([held]).is_empty() == (told is none)
        expect everywhere[edition].get(held.code) == told

        // One table tells the whole truth. Several may leave doubt, but never mislead.
        if (edition - origin).abs() <= 1 or told != :possibly { expect told == truth }
      }
    }
  }
}
