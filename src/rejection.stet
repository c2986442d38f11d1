// Why a request was refused. A refused request changes nothing.
import ./names { Code, EditionName }

pub type Rejection =
  | syntax
  | bad_row(Int)  // The line of a table, counted from 1, that can't be read.
  | forbidden
  | no_edition(EditionName)
  | no_code(Code)
  | exists(Text)
  | not_latest        // A table doesn't start from the latest edition.
  | taken(Code)       // A table gives out a number without saying what became of its category.
  | conflict(Code)    // A table's rows disagree about a code.
  | fixed_code(Code)  // A correction adds or drops a code of an edition that isn't the latest.
  | in_use(Code)      // A correction drops a code that something still names.
  | too_many(Limit)
  | has_token  // The agent who was to be removed can still sign in.

pub type Limit = editions | codes | links | agents | subscriptions | matches

// Returns the words that follow "ERR" in the reply.
pub fn Rejection.words(self) -> Text {
  match self {
    :syntax => "syntax"
    :bad_row(number) => "bad-row {number}"
    :forbidden => "forbidden"
    :no_edition(name) => "no-edition {name}"
    :no_code(code) => "no-code {code}"
    :exists(name) => "exists {name}"
    :not_latest => "not-latest"
    :taken(code) => "taken {code}"
    :conflict(code) => "conflict {code}"
    :fixed_code(code) => "fixed-code {code}"
    :in_use(code) => "in-use {code}"
    :too_many(limit) => "too-many {limit.name}"
    :has_token => "has-token"
  }
}
