// Parses the lines that clients send. README.md describes them.
import ./editions { Row }
import ./names { Code, EditionName, Reference, Wording }
import ./rejection { Rejection }

pub const max_line_size = 64 << 10

const commands = "EDITIONS CODES TABLE EDITION CORRECT PUBLISH AGENTS REMOVE "
  + "SUBSCRIBE UNSUBSCRIBE SUBSCRIPTIONS LISTEN ACK DONE"

pub type Request = query(Query) | staff(StaffRequest) | agent(AgentRequest)

pub type Query = editions | codes(EditionName) | table(EditionName)

pub type StaffRequest =
  | edition(name: EditionName, after: EditionName?)  // Its table is on the lines that follow.
  | correct(EditionName)                             // So is this one's.
  | publish(Reference, EditionName, Set<Code>, Wording)
  | agents
  | remove(agent: Text)

pub type AgentRequest =
  | subscribe(EditionName, Set<Code>)
  | unsubscribe(EditionName, Set<Code>)
  | subscriptions
  | listen
  | acknowledge(Int)
  | done(Reference)

// Returns none if the line doesn't begin with a command.
pub fn parse_request(line: [u8]) -> Request? {
  command = try line.words().first()
  if not commands.bytes.words().has(command) { return none }

  text = line.utf8() else fail Rejection.syntax
  match text.words().list() {
    ["EDITIONS"] => :query(:editions)
    ["CODES", name] => :query(:codes(edition_name(name)))
    ["TABLE", name] => :query(:table(edition_name(name)))
    ["EDITION", name] => :staff(:edition(edition_name(name), none))
    ["EDITION", name, "AFTER", after] => :staff(:edition(edition_name(name), edition_name(after)))
    ["CORRECT", name] => :staff(:correct(edition_name(name)))
    ["PUBLISH", word, name, list, _, ..] => {
      reference = Reference.of(word) else fail Rejection.syntax
      :staff(:publish(reference, edition_name(name), codes(list), wording(after_words(text, 4))))
    }
    ["AGENTS"] => :staff(:agents)
    ["REMOVE", _, ..] => :staff(:remove(after_words(text, 1)))
    ["SUBSCRIBE", name, list] => :agent(:subscribe(edition_name(name), codes(list)))
    ["UNSUBSCRIBE", name, list] => :agent(:unsubscribe(edition_name(name), codes(list)))
    ["SUBSCRIPTIONS"] => :agent(:subscriptions)
    ["LISTEN"] => :agent(:listen)
    ["ACK", number] => :agent(:acknowledge(number.to_int() else fail Rejection.syntax))
    ["DONE", word] => :agent(:done(Reference.of(word) else fail Rejection.syntax))
    else => fail Rejection.syntax
  }
}

pub fn parse_table(lines: [List<u8>]) -> List<Row> {
  var rows = List<Row>()
  for index, line in lines {
    rows.append(parse_rows(line) catch _ { fail Rejection.bad_row(index + 1) })
  }

  rows
}

pub fn is_table_end(line: [u8]) -> Bool {
  (content, _comment) = line.cut('#')
  content.trim() == "END"
}

fn parse_rows(line: [u8]) -> List<Row> {
  text = line.utf8() else fail Rejection.syntax
  (content, _comment) = text.cut('#')
  match content.words().list() {
    [] => []
    ["MOVE", older, "TO", newer] => [Row { older: only(code(older)), newer: only(code(newer)) }]
    ["SPLIT", older, "INTO", parts] => [Row { older: only(code(older)), newer: several(parts) }]
    ["MERGE", parts, "INTO", newer] => [Row { older: several(parts), newer: only(code(newer)) }]
    ["RETIRE", list] => codes(list).map(older => Row { older: only(older), newer: Set() })
    ["ADD", list] => codes(list).map(newer => Row { older: Set(), newer: only(newer) })
    else => fail Rejection.syntax
  }
}

// Returns the rest of the text, with its inner spacing as it was.
fn after_words(text: Str, count: Size) -> Str {
  var rest = text.trim()
  for word in text.words().list().first_items(count) { rest = rest[word.size..].trim_start() }

  rest
}

fn edition_name(word: Str) -> EditionName { EditionName.of(word) else fail Rejection.syntax }

// A leading comma is the rest of a list of codes, after a stray space. The rule isn't `Wording`'s,
// since saved circulars may break it.
fn wording(text: Str) -> Wording {
  if text.starts_with(",") { fail Rejection.syntax }
  Wording.of(text) else fail Rejection.syntax
}

fn code(word: Str) -> Code { Code.of(word) else fail Rejection.syntax }

// Reads a list such as "4711,4712". A repeated code is likely to be a slip for another one.
fn codes(list: Str) -> Set<Code> {
  var found = Set<Code>()
  for word in list.split(',') {
    if not found.add(code(word)) { fail Rejection.syntax }
  }

  found
}

fn several(list: Str) -> Set<Code> {
  parts = codes(list)
  if parts.size < 2 { fail Rejection.syntax }
  parts
}

fn only(part: Code) -> Set<Code> { Set.of([part]) }
