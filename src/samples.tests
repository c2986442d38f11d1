// Short ways to write codes and tables in tests.
import ./editions { Row }
import ./names { Code }

pub fn codes(words: Str) -> Set<Code> { Set.of(words.words().map(word => Code(word))) }

// Reads rows such as "a > b c; d >", which splits a into b and c, and retires d.
pub fn rows(text: Str) -> List<Row> {
  text.split(';').filter(row => not row.is_blank()).map(row => {
    (older, newer) = row.cut('>')
    Row { older: codes(older), newer: codes(newer else panic("a row needs a >")) }
  })
}
