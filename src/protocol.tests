import ./samples

fn table(text: Str) -> List<Row> { parse_table(text.lines().map(line => copy line.bytes)) }

test "a table has five kinds of row, and may have comments and blank lines" {
  text = """
    # The 2025 revision
    MOVE a TO b
    SPLIT c INTO d,e  # مطاعم

    MERGE f,g INTO h
    RETIRE i,j
    ADD k,l
    """
  expect table(text) == samples.rows("a > b; c > d e; f g > h; i >; j >; > k; > l")
}

test "a row that can't be read is reported by its line" {
  row = each(
    "MOVE a b",
    "MOVE a,b TO c",
    "SPLIT a INTO b",
    "SPLIT a INTO b,b",
    "SPLIT a INTO b, c",
    "MERGE a INTO b",
    "ADD",
    "ADD a,",
    "EDITIONS",
  )
  expect table("ADD z\n\n{row}") fails :bad_row(3)
}

test "a circular's wording is the rest of its line" {
  expect parse_request(" PUBLISH  C/1 2024\ta,b  Fees  rise. # رسوم ")
    == :staff(:publish("C/1", "2024", samples.codes("a b"), "Fees  rise. # رسوم"))
  expect parse_request(each("PUBLISH C/1 2024 a", "PUBLISH C/1 2024 a x\rOK")) fails :syntax
}

type Blank = nothing | space | tab | spaces | no_break_space

table text_of(blank: Blank) -> Str {
  :nothing        => ""
  :space          => " "
  :tab            => "\t"
  :spaces         => "  "
  :no_break_space => "\u{a0}"
}

data Comma { before: Blank, after: Blank }

fn Comma.text(self) -> Text { "{text_of(@before)},{text_of(@after)}" }

// Returns what the line is taken for, or none if it's refused.
fn meaning(line: Str) -> (Request?, List<Row>)? {
  {
    if parse_request(line) is some(request) { (request, []) } else { (none, table(line)) }
  } catch _ {
    none
  }
}

test "a list with blanks around its commas is read whole or refused" (first: Comma, last: Comma) {
  line = each(
    "PUBLISH C1 2024 LIST Fees rise.",
    "PUBLISH C1 2024 LIST",
    "SUBSCRIBE 2024 LIST",
    "UNSUBSCRIBE 2024 LIST",
    "SPLIT z INTO LIST",
    "MERGE LIST INTO z",
    "RETIRE LIST",
    "ADD LIST",
  )
  if meaning(line.replace("LIST", "a{first.text()}b{last.text()}c")) is some(taken) {
    expect taken == meaning(line.replace("LIST", "a,b,c"))
  }
}

test "the name to remove is the rest of the line" {
  expect parse_request(" REMOVE \tAl  Noor # النور ") == :staff(:remove("Al  Noor # النور"))
  expect parse_request(each("REMOVE", "REMOVE  ", "AGENTS amal")) fails :syntax
}

test "DONE takes one reference, which stays as it's written" {
  expect parse_request(" DONE \t007 ") == :agent(:done("007"))
  expect parse_request("DONE {each("", "a b", "a,b", "+1", "é", "x".repeat(33))}") fails :syntax
}

test "a command with a bad argument is a syntax error, and any other line isn't a command" {
  line = each("CODES 20:24", "PUBLISH C:1 2024 a x", "SUBSCRIBE 2024 a b", "ACK one", "LISTEN 1")
  expect parse_request(line) fails :syntax
  expect parse_request(each("", "listen", "END")) is none
}

test "bytes that aren't UTF-8 are refused" {
  expect parse_request(concat(["PUBLISH C1 2024 a caf", [0xe9]])) fails :syntax
  expect parse_table([concat(["ADD a # caf", [0xe9]])]) fails :bad_row(1)
}

test "only a line's first word decides whether it's a command" (start: List<u8>, rest: List<u8>) {
  named = [
    "EDITIONS", "CODES", "EDITION", "PUBLISH", "SUBSCRIBE", "UNSUBSCRIBE", "SUBSCRIPTIONS",
    "LISTEN", "ACK", "AGENTS", "REMOVE", "TABLE", "CORRECT", "DONE",
  ]
  line = concat([start, each(named), " ", rest])
  is_taken = (parse_request(line) is not none) catch _ { true }
  expect is_taken == named.any(name => line.words().first() == name.bytes)
}
