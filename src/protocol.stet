// Parses the lines that clients send. README.md describes them.
import ./names { Code, EditionName }
import ./rejection { Rejection }

pub type Request = editions | codes(EditionName) | edition(EditionName, List<Code>)

// Returns none if the line doesn't begin with a command.
pub fn parse_request(line: [u8]) -> Request? {
  match (try line.utf8()).words().list() {
    ["EDITIONS"] => :editions
    ["CODES", name] => :codes(edition_name(name))
    ["EDITION", name, codes] => :edition(edition_name(name), codes.split(',').map(c => code(c)))
    ["EDITIONS" | "CODES" | "EDITION", ..] => fail Rejection.syntax
    else => none
  }
}

fn edition_name(word: Str) -> EditionName { EditionName.of(word) else fail Rejection.syntax }

fn code(word: Str) -> Code { Code.of(word) else fail Rejection.syntax }
