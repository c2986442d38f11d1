// Why a request was refused. A refused request changes nothing.
import ./names { Code, EditionName }

pub type Rejection =
  | syntax
  | forbidden
  | no_edition(EditionName)
  | no_code(Code)
  | exists(Text)
  | taken(Code)     // A table gives out a number without saying what became of its category.
  | conflict(Code)  // A table's rows disagree about a code.
  | too_many(Limit)

pub type Limit = editions | codes

// Returns the words that follow "ERR" in the reply.
pub fn Rejection.words(self) -> Text {
  match self {
    :syntax => "syntax"
    :forbidden => "forbidden"
    :no_edition(name) => "no-edition {name}"
    :no_code(code) => "no-code {code}"
    :exists(name) => "exists {name}"
    :taken(code) => "taken {code}"
    :conflict(code) => "conflict {code}"
    :too_many(limit) => "too-many {limit.name}"
  }
}
