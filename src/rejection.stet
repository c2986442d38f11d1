// Why a request was refused. A refused request changes nothing.
import ./names { EditionName }

pub type Rejection = syntax | forbidden | no_edition(EditionName) | exists(Text) | too_many(Limit)

pub type Limit = editions | codes

// Returns the words that follow "ERR" in the reply.
pub fn Rejection.words(self) -> Text {
  match self {
    :syntax => "syntax"
    :forbidden => "forbidden"
    :no_edition(name) => "no-edition {name}"
    :exists(name) => "exists {name}"
    :too_many(limit) => "too-many {limit.name}"
  }
}
