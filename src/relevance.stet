// What it means for a circular to be relevant to a category. This is the definition that
// reach.stet, tracing.stet and verdicts.stet are proved against.
import ./editions { Change, Edition }
import ./names { Code }

// A category, as one edition numbers it. Editions are given by position, from 0 for the oldest.
pub data Category { edition: Size, code: Code }

// The categories that a circular is for.
pub data Scope { edition: Size, codes: Set<Code> }

// A circular is certainly relevant to a category if it covers all of it.
pub type Relevance = possibly | certainly

// One step of a chain, which ends in the neighboring edition at `to`.
pub data Step { change: Change, to: Category }

// The edition next to `at`, on the way to `origin`.
pub spec fn toward(origin: Size, at: Size) -> Size {
  if at < origin { at + 1 } else { max(at - 1, 0) }
}

// Whether a table links `code`, in edition `at`, with `next`, one edition closer to `origin`.
pub spec fn is_linked(
  history: [Frozen<Edition>],
  origin: Size,
  at: Size,
  code: Code,
  next: Code,
) -> Bool {
  if at < origin {
    at + 1 < history.size and history[at + 1].continues(code, next)
  } else {
    at < history.size and history[at].continues(next, code)
  }
}

// Whether some way through the tables leads from a code to one of the circular's.
pub spec fn overlaps(history: [Frozen<Edition>], scope: Scope, at: Size, code: Code) -> Bool {
  decreases (at - scope.edition).abs()

  if at == scope.edition { return scope.codes.has(code) }
  any next: Code {
    is_linked(history, scope.edition, at, code, next)
      and overlaps(history, scope, toward(scope.edition, at), next)
  }
}

// Those of the categories that overlap the circular, in the same order.
pub spec fn overlapping(
  history: [Frozen<Edition>],
  scope: Scope,
  categories: [Category],
) -> [Category] {
  categories.filter(held => overlaps(history, scope, held.edition, held.code))
}

// Whether the history has the circular's edition and the categories', and it overlaps each of them.
pub spec fn reaches_all(history: [Frozen<Edition>], scope: Scope, categories: [Category]) -> Bool {
  scope.edition < history.size and every held in categories {
    held.edition < history.size and overlaps(history, scope, held.edition, held.code)
  }
}

// Whether every way through the tables does, so that none leads to another code or to a dead end.
pub spec fn is_covered(history: [Frozen<Edition>], scope: Scope, at: Size, code: Code) -> Bool {
  decreases (at - scope.edition).abs()

  if at == scope.edition { return scope.codes.has(code) }
  overlaps(history, scope, at, code) and every next: Code {
    if is_linked(history, scope.edition, at, code, next) {
      is_covered(history, scope, toward(scope.edition, at), next)
    }
  }
}

// The circular's relevance to a category, which is none if there's no such category.
pub spec fn verdict(history: [Frozen<Edition>], scope: Scope, category: Category) -> Relevance? {
  if category.edition >= history.size { return none }
  if not overlaps(history, scope, category.edition, category.code) { return none }
  if is_covered(history, scope, category.edition, category.code) { :certainly } else { :possibly }
}

// Whether a table has this step, which goes one edition closer to `origin`.
pub spec fn is_step(history: [Frozen<Edition>], origin: Size, from: Category, step: Step) -> Bool {
  from.edition != origin
    and from.edition < history.size
    and step.to.edition < history.size
    and step.to.edition == toward(origin, from.edition)
    and if from.edition < origin {
      history[step.to.edition].continues_by(from.code, step.to.code, step.change)
    } else {
      history[from.edition].continues_by(step.to.code, from.code, step.change)
    }
}

// Where a chain has got to after `count` steps.
pub spec fn place_after(start: Category, chain: [Step], count: Int) -> Category {
  if 1 <= count <= chain.size { chain[count - 1].to } else { start }
}

// Whether the steps are all in the tables, and lead from `start` to one of the circular's codes.
pub spec fn is_chain(
  history: [Frozen<Edition>],
  scope: Scope,
  start: Category,
  chain: [Step],
) -> Bool {
  end = place_after(start, chain, chain.size)
  end.edition == scope.edition and scope.codes.has(end.code) and every i, step in chain {
    is_step(history, scope.edition, place_after(start, chain, i), step)
  }
}

// Follow any one business through the editions, where `codes` has its code in each. If a circular
// applies to it, then it overlaps the business's code in every edition. And it never covers the
// code of a business that it doesn't apply to.
pub proof fn no_business_is_misled(
  history: [Frozen<Edition>],
  scope: Scope,
  codes: [Code],
  at: Size,
) {
  require at < history.size and scope.edition < history.size and codes.size == history.size
  require every i in min(at, scope.edition)..max(at, scope.edition) {
    history[i + 1].continues(codes[i], codes[i + 1])
  }

  decreases (at - scope.edition).abs()
  claim if scope.codes.has(codes[scope.edition]) { overlaps(history, scope, at, codes[at]) }
  claim if is_covered(history, scope, at, codes[at]) { scope.codes.has(codes[scope.edition]) }

  if at != scope.edition {
    next = toward(scope.edition, at)
    no_business_is_misled(history, scope, codes, next)
  }
}

// Adding editions changes no verdict, so a notice means the same however long it has waited.
pub proof fn later_editions_change_nothing(
  history: [Frozen<Edition>],
  longer: [Frozen<Edition>],
  scope: Scope,
  at: Size,
) {
  require history.size <= longer.size and identical(longer[..history.size], history)
  require at < history.size and scope.edition < history.size
  decreases (at - scope.edition).abs()
  claim every code: Code {
    overlaps(longer, scope, at, code) == overlaps(history, scope, at, code)
  }

  claim every code: Code {
    is_covered(longer, scope, at, code) == is_covered(history, scope, at, code)
  }

  if at != scope.edition {
    later_editions_change_nothing(history, longer, scope, toward(scope.edition, at))
  }
}
