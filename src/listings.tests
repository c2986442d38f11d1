import ./editions
import ./protocol
import ./samples { codes, rows }

// Returns the first edition, which has the codes a, b and c, and the one that the table makes.
fn history_with(table: [editions.Row]) -> List<Frozen<Edition>> {
  first = editions.revise("1", Set(), rows("> a; > b; > c"))
  [Frozen.of(first), Frozen.of(editions.revise("2", codes("a b c"), table))]
}

fn listed(table: Str) -> Text { table_rows(history_with(rows(table)), "2").join("; ") }

test "a table is listed with a row for each change, in byte order" {
  expect listed(each("", "a > a")) == ""
  expect listed("b > a; a > b") == "MOVE a TO b; MOVE b TO a"
  expect listed("a > x a 9 10") == "SPLIT a INTO 10,9,a,x"
  expect listed("b a > b; c >; > x; > X") == "ADD X; ADD x; MERGE a,b INTO b; RETIRE c"
  expect listed("a > y x; b a > y") == "MERGE a,b INTO y; SPLIT a INTO x,y"
}

test "a reused number is listed with what became of its category" {
  expect listed("a >; > a") == "ADD a; RETIRE a"
  expect listed("a > x; > a") == "ADD a; MOVE a TO x"
  expect listed("a >; b > a") == "MOVE b TO a; RETIRE a"
}

test "a listed table can be sent back, and means the same" {
  table = each("", "a > x; > a", "a >; b > a", "a > a", "a > b c; b > b c; a b > b; a b > c; c >")
  history = history_with(rows(table))
  lines = table_rows(history, "2")
  again = history_with(protocol.parse_table(lines.map(line => copy line.bytes)))
  expect again[1].codes == history[1].codes and table_rows(again, "2") == lines
}
