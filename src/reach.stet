// Finds the categories of every edition that a circular reaches, one table at a time.
//
// It only ever moves away from the circular's edition. So it doesn't go back over a split and
// forward again, which would take a circular for one part to the holders of the other parts.
import ./crossing { follow, is_followed }
import ./editions { Edition }
import ./names { Code }
import ./relevance { Category, Scope, overlapping, overlaps, toward }

pub type Reach {
  pub readonly history: List<Frozen<Edition>>,
  pub readonly scope: Scope,
  codes: List<Set<Code>>,  // for each edition
}
  claim @scope.edition < @history.size and @codes.size == @history.size
  claim identical(@codes[@scope.edition], @scope.codes)
  claim every at in @scope.edition + 1..@history.size {
    is_followed(@history[at], :to_newer, @codes[at - 1], @codes[at])
  }
  claim every at in 0..@scope.edition {
    is_followed(@history[at + 1], :to_older, @codes[at + 1], @codes[at])
  }

pub fn Reach.new(history: [Frozen<Edition>], scope: Scope) -> Reach {
  require scope.edition < history.size
  claim identical(result.history[..], history) and identical(result.scope, scope)

  origin = scope.edition
  var codes = List.filled(history.size, Set<Code>())
  codes[origin] = scope.codes
  for at in origin + 1..history.size {
    invariant every done in origin + 1..at {
      is_followed(history[done], :to_newer, codes[done - 1], codes[done])
    }

    codes[at] = follow(history[at], :to_newer, codes[at - 1])
  }

  for at in reverse 0..origin {
    invariant every done in at..origin {
      is_followed(history[done + 1], :to_older, codes[done + 1], codes[done])
    }

    codes[at] = follow(history[at + 1], :to_older, codes[at + 1])
  }

  Reach { history, scope, codes }
}

// Returns the categories that the circular is at least possibly relevant to.
pub fn Reach.select(self, categories: [Category]) -> List<Category> {
  claim result == overlapping(@history, @scope, categories)

  categories.filter(category => @has(category))
}

fn Reach.has(self, category: Category) -> Bool {
  require category.edition < @history.size
  claim result == overlaps(@history, @scope, category.edition, category.code)

  proof codes_are_right(self, category.edition)
  @codes[category.edition].has(category.code)
}

proof fn codes_are_right(reach: Reach, at: Size) {
  require at < reach.history.size
  decreases (at - reach.scope.edition).abs()
  claim every code: Code {
    reach.codes[at].has(code) == overlaps(reach.history, reach.scope, at, code)
  }

  if at != reach.scope.edition { codes_are_right(reach, toward(reach.scope.edition, at)) }
}
