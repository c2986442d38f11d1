import ./samples

fn table(text: Str) -> List<Row> { parse_table(text.lines().map(line => copy line.bytes)) }

test "a table has five kinds of row, and may have comments and blank lines" {
  text = """
    # The 2025 revision
    MOVE a TO b
    SPLIT c INTO d,e  # مطاعم

    MERGE f,g INTO h
    RETIRE i,j
    ADD k,l
    """
  expect table(text) == samples.rows("a > b; c > d e; f g > h; i >; j >; > k; > l")
}

test "a row that can't be read is reported by its line" {
  row = each(
    "MOVE a b",
    "MOVE a,b TO c",
    "SPLIT a INTO b",
    "SPLIT a INTO b,b",
    "SPLIT a INTO b, c",
    "MERGE a INTO b",
    "ADD",
    "ADD a,",
    "EDITIONS",
  )
  expect table("ADD z\n\n{row}") fails :bad_row(3)
}

test "a circular's wording is the rest of its line" {
  expect parse_request(" PUBLISH  C/1 2024\ta,b  Fees  rise. # رسوم ")
    == :staff(:publish("C/1", "2024", samples.codes("a b"), "Fees  rise. # رسوم"))
  expect parse_request(each("PUBLISH C/1 2024 a", "PUBLISH C/1 2024 a x\rOK")) fails :syntax
}
