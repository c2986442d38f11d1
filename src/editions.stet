// One edition of the activity list.
import server/store
import ./names { Code, EditionName }
import ./rejection { Rejection }

pub const max_codes = 10_000

pub type Edition { pub readonly name: EditionName, pub readonly codes: Set<Code> }

pub Edition is store.Row

pub fn Edition.first(name: EditionName, codes: [Code]) -> Edition {
  if codes.size > max_codes { fail Rejection.too_many(:codes) }
  Edition { name, codes: Set.of(codes) }
}
