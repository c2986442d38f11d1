import ./samples { codes, rows }

// In 2025, a is split into x and y.
fn sample() -> State {
  var state = State {}
  state.add_edition("2024", none, rows("> a; > b"))
  state.add_edition("2025", "2024", rows("a > x y"))
  state
}

fn is_allowed(before: State, after: State) -> Bool {
  var tx = saved_state.fake_tx("", Moment.epoch())
  saved_state.run_rules(before, after, edit tx)
  tx.broken_rule is none
}

test "the store refuses to lose an edition" {
  before = sample()
  var after = copy before
  after.add_edition("2026", "2025", [])
  expect is_allowed(before, after)

  after.editions.remove(0)
  expect not is_allowed(before, after)
}

test "there's room for max_editions editions" {
  var state = sample()
  for year in 2026..2024 + max_editions {
    state.add_edition(EditionName("{year}"), EditionName("{year - 1}"), [])
  }

  expect state.add_edition("2124", "2123", []) fails :too_many(:editions)
}

test "a subscription names a code of its own edition, and is made only once" {
  var state = sample()
  expect state.subscribe("amal", "2023", codes("a")) fails :no_edition("2023")
  expect state.subscribe("amal", "2025", codes("x a")) fails :no_code("a")
  expect state.subscribe("amal", "2024", codes("x")) fails :no_code("x")

  for _ in 0..2 { state.subscribe("amal", "2024", codes("a")) }
  expect state.held_by("amal") == [Category { edition: 0, code: "a" }]
}

test "a subscription keeps its date for as long as it's held" {
  var state = sample()
  state.subscribe("amal", "2024", codes("a b"))
  _ = state.publish("C1", "2025", codes("x"), "Fees rise.")
  state.unsubscribe("amal", "2024", codes("b"))
  state.subscribe("amal", "2024", codes("b a"))
  expect state.subscriptions_of("amal").map(held => "{held.category.code} {held.made_after}")
    == ["a 0", "b 1"]
}

test "an agent has room for max_subscriptions subscriptions" {
  var state = State {}
  numbers = List.filled_by(max_subscriptions, i => "{i}")
  state.add_edition("2024", none, rows("> a; > {numbers.join("; > ")}"))
  for _ in 0..2 { state.subscribe("amal", "2024", codes(numbers.join(" "))) }
  expect state.subscribe("amal", "2024", codes("a")) fails :too_many(:subscriptions)
}

test "there's room for max_agents agents, and one who leaves makes room for another" {
  var state = sample()
  for agent in 0..max_agents { state.subscribe("{agent}", "2024", codes("a")) }
  expect state.subscribe("late", "2024", codes("a")) fails :too_many(:agents)
  expect state.subscribe("0", "2024", codes("b")) succeeds

  state.unsubscribe("1", "2024", codes("a"))
  expect state.subscribe("late", "2024", codes("a")) succeeds
}

test "a circular goes once to each agent whose subscriptions it reaches" {
  var state = sample()
  state.subscribe("amal", "2024", codes("a b"))
  state.subscribe("amal", "2025", codes("x"))
  state.subscribe("bilal", "2025", codes("y"))

  for _ in 0..2 {
    expect state.publish("C1", "2025", codes("x"), "Fees rise.") == 1
  }

  named: List<Category> = [Category { edition: 0, code: "a" }, Category { edition: 1, code: "x" }]
  expect state.inboxes.all().to_list() == [(("amal", 1), WaitingNotice { named })]
}

test "the store refuses to lose a circular" {
  var before = sample()
  _ = before.publish("C1", "2025", codes("x"), "Fees rise.")
  var after = copy before
  after.circulars.remove(1)
  expect not is_allowed(before, after)
}

// ## Corrections

test "the store lets a table change, but not an earlier edition's codes or any edition's name" {
  before = sample()
  (at, edition, is_right) = each(
    (1, editions.revise("2025", codes("a b"), rows("a > z")), true),
    (1, editions.revise("2026", codes("a b"), rows("a > x y")), false),
    (0, editions.revise("2024", Set(), rows("> a")), false),
  )
  var after = copy before
  after.editions.put(at, StoredEdition(Frozen.of(edition)))
  expect is_allowed(before, after) == is_right
}

test "a correction is checked against the edition before, and only the latest's codes can change" {
  var state = sample()
  expect state.correct("2023", []) fails :no_edition("2023")
  expect state.correct("2025", rows("x > y")) fails :no_code("x")
  expect state.correct("2024", rows("a > b")) fails :no_code("a")
  expect state.correct("2024", rows("> a; > c; > b")) fails :fixed_code("c")
  expect state.correct("2024", rows("> c; > a")) fails :fixed_code("b")
  expect state.correct("2024", rows("> b; > a")) == []

  expect state.correct("2025", rows("a > z")) == []
  expect state.edition("2025").codes == codes("b z")
}

test "the latest edition can't lose a code that a circular, a subscription or a notice names" {
  var state = sample()
  state.subscribe("amal", "2024", codes("a b"))
  state.subscribe("amal", "2025", codes("y"))
  _ = state.publish("C1", "2024", codes("a"), "Fees rise.")
  state.subscribe("bilal", "2025", codes("x"))
  state.unsubscribe("amal", "2025", codes("y"))
  expect state.correct("2025", rows("b >")) fails :in_use("x")

  state.unsubscribe("bilal", "2025", codes("x"))
  expect state.correct("2025", rows("b >")) fails :in_use("y")

  state.acknowledge("amal", 1)
  expect state.correct("2025", rows("b >")) == [Reissued { number: 2, reference: "C1", agents: 0 }]
  _ = state.publish("C2", "2025", codes("a"), "Fees rise.")
  expect state.correct("2025", rows("a > x")) fails :in_use("a")
}

test "a subscription counts if it's older than the circular, or a waiting notice names it" {
  var state = sample()
  for agent in ["acked", "again", "dropped", "gone", "remade"] {
    state.subscribe(agent, "2024", codes("a"))
  }

  _ = state.publish("C1", "2025", codes("x"), "Fees rise.")
  for agent in ["acked", "again", "gone", "remade"] { state.acknowledge(agent, 1) }
  for agent in ["dropped", "gone", "remade"] { state.unsubscribe(agent, "2024", codes("a")) }
  for agent in ["again", "late", "remade"] { state.subscribe(agent, "2024", codes("a")) }

  // The second is judged by when the circular was first published, and not by its reissue.
  for index, table in ["a > x; > y", "a > y; > x"] {
    number = index + 2
    expect state.correct("2025", rows(table)) == [Reissued { number, reference: "C1", agents: 3 }]
    expect state.inboxes.all().keys() == [("acked", number), ("again", number), ("dropped", number)]
  }
}

test "a correction's reissues may have max_reissued_matches matches in all, and no more" {
  var state = State {}
  numbers = List.filled_by(500, i => "{i}")
  state.add_edition("2024", none, rows("> {numbers.join("; > ")}"))
  state.add_edition("2025", "2024", rows("{numbers.join(" >; ")} >; > x; > y"))
  for agent in 0..100 { state.subscribe("{agent}", "2024", codes(numbers.join(" "))) }

  _ = state.publish("C1", "2025", codes("x"), "Fees rise.")
  state.subscribe("extra", "2024", codes("0"))
  _ = state.publish("C2", "2025", codes("x"), "Fees rise.")

  merge = rows("{numbers.join(" ")} > x; > y")
  before = state.history()
  expect state.correct("2025", merge) fails :too_many(:matches)
  expect state.history() == before and state.last_number() == 2 and state.inboxes.size() == 0

  state.unsubscribe("extra", "2024", codes("0"))
  expect state.correct("2025", merge).map(reissue => reissue.agents) == [100, 100]
}

test "the matches of newer subscriptions count toward max_reissued_matches" {
  var state = sample()
  numbers = List.filled_by(499, i => "{i}")
  state.add_edition("2026", "2025", rows("x > {numbers.join(" ")}"))
  for agent in 0..=200 { state.subscribe("{agent}", "2024", codes("a")) }

  _ = state.publish("C1", "2025", codes("x"), "Fees rise.")
  for agent in 0..200 { state.subscribe("{agent}", "2026", codes(numbers.join(" "))) }

  unlink = rows("a > y; > x")
  expect state.correct("2025", unlink) fails :too_many(:matches)
  state.unsubscribe("0", "2026", codes("0"))
  expect state.correct("2025", unlink).map(reissue => reissue.agents) == [201]
}
