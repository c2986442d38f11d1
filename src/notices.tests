import tasks
import ./names
import ./samples { codes, rows }
import ./state { State }

fn sample() -> State {
  var saved = State.new()
  saved.add_edition("1", none, rows("> a; > b; > c"))
  saved.add_edition("2", "1", rows("a > d e"))
  saved.add_edition("3", "2", rows("d b > f"))
  saved.add_edition("4", "3", rows("f > g h; f c > h"))
  saved.add_edition("5", "4", rows("h > i"))
  saved.add_edition("6", "5", [])
  saved
}

// Returns what an agent who holds one code is sent, for a circular about another.
fn notice_for(held: (Str, Str), addressed: (Str, Str)) -> Text {
  var saved = sample()
  saved.subscribe("amal", names.EditionName(held.0), codes(held.1))
  _ = saved.publish("C1", names.EditionName(addressed.0), codes(addressed.1), "Fees rise.")
  compose(saved.history(), saved.next_notice("amal", 0) else return "nothing")
}

test "a chain reads from the subscription to the circular, forward or back in time" {
  expect notice_for(("1", "a"), ("6", "i")) == """
    NOTICE 1 possibly C1 6 i Fees rise.
    MATCH possibly 1:a split-into 2:d merged-into 3:f regrouped-into 4:h moved-to 5:i kept-as 6:i
    END\n
    """
  expect notice_for(("6", "i"), ("1", "a")) == """
    NOTICE 1 possibly C1 1 a Fees rise.
    MATCH possibly 6:i kept-from 5:i moved-from 4:h regrouped-from 3:f merged-from 2:d split-from 1:a
    END\n
    """
}

test "a notice is certain if any of its matches is" {
  expect notice_for(("1", "b a c"), ("3", "f")) == """
    NOTICE 1 certainly C1 3 f Fees rise.
    MATCH certainly 1:b kept-as 2:b merged-into 3:f
    MATCH possibly 1:a split-into 2:d merged-into 3:f
    END\n
    """
}

// Returns a reissue of a circular for 2:d, which names these codes of the first edition.
fn reissue_for(held: Str) -> Text {
  scope = Scope { edition: 1, codes: codes("d") }
  circular = state.Circular { reference: "C1", scope, wording: "Fees rise." }
  named = codes(held).map(code => Category { edition: 0, code })
  compose(sample().history(), Notice { number: 7, reissue_of: 3, circular, named })
}

test "a reissue gives its first number, and is no longer relevant only if none of its matches is" {
  expect reissue_for("b a c") == """
    NOTICE 7 possibly C1 2 d Fees rise.
    REISSUE 3
    MATCH no-longer 1:b
    MATCH possibly 1:a split-into 2:d
    MATCH no-longer 1:c
    END\n
    """
  expect reissue_for("b") == """
    NOTICE 7 no-longer C1 2 d Fees rise.
    REISSUE 3
    MATCH no-longer 1:b
    END\n
    """
}

// ## What a notice costs
// Every listening agent may be sent a circular at the same moment, so each notice has to be cheap.

// What a table does with the codes that the agent doesn't hold.
type Fate = kept | moved | merged_with_mine | split_from_mine

fn table_for(fate: Fate, others: [Text]) -> Text {
  match fate {
    :kept => ""
    :moved => others.map(code => "{code} > n{code}").join(";")
    :merged_with_mine => "mine {others.join(" ")} > mine"
    :split_from_mine => "mine > mine {others.join(" ")}"
  }
}

test "the memory for a notice doesn't grow with what the circular means to other agents" {
  fate = each(Fate.all)
  others = List.filled_by(4_000, i => "{i}")
  first = if fate is :split_from_mine { "> mine" } else { "> mine; > {others.join("; > ")}" }

  var saved = State.new()
  saved.add_edition("1", none, rows(first))
  saved.add_edition("2", "1", [])
  saved.add_edition("3", "2", rows(table_for(fate, others)))
  saved.add_edition("4", "3", [])

  // The agent is on the side of a split or a merge where their code is one of the many.
  is_agent_newer = fate is :split_from_mine or (fate is :kept | :moved and each(true, false))
  (held, addressed): (names.EditionName, names.EditionName) = if is_agent_newer {
    ("4", "1")
  } else {
    ("1", "4")
  }

  saved.subscribe("amal", held, codes("mine"))
  _ = saved.publish("C1", addressed, saved.edition(addressed).codes, "Fees rise.")

  history = saved.history()
  notice = saved.next_notice("amal", 0) else panic("the circular is for every code")
  text = tasks.isolated(limits: tasks.Limits { memory: 512 << 10 }, () => compose(history, notice))
  expect text.starts_with("NOTICE 1 certainly C1")
}
