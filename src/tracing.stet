// Traces a circular's codes into every other edition, one table at a time.
//
// A trace only ever moves away from the circular's edition. So it doesn't go back over a split and
// forward again, which would take a circular for one part to the holders of the other parts.
import ./editions { Change, Direction, Edition, Link }
import ./names { Code }

// A category, as one edition numbers it. Editions are given by position, from 0 for the oldest.
pub data Category { edition: Size, code: Code }

// The categories that a circular is for.
pub data Scope { edition: Size, codes: Set<Code> }

// A circular is certainly relevant to a category if it covers all of it.
pub type Relevance = possibly | certainly

// One step of a chain, which ends in the neighboring edition at `to`.
pub data Step { change: Change, to: Category }

// `chain` leads from a subscriber's category to one of the circular's.
pub data Match { relevance: Relevance, chain: List<Step> }

// How a circular reaches a code. `via` is the code that it came through, one edition closer to the
// circular's own.
data Mark { relevance: Relevance, via: Code, change: Change }

// The codes of one edition that a circular reaches.
type Layer = Map<Code, Mark>

// ## What relevance means

// The edition next to `at`, on the way to `origin`.
pub spec fn toward(origin: Size, at: Size) -> Size {
  if at < origin { at + 1 } else { max(at - 1, 0) }
}

// Whether a table links `code`, in edition `at`, with `next`, one edition closer to `origin`.
pub spec fn is_linked(
  history: [Frozen<Edition>],
  origin: Size,
  at: Size,
  code: Code,
  next: Code,
) -> Bool {
  if at < origin {
    at + 1 < history.size and history[at + 1].continues(code, next)
  } else {
    at < history.size and history[at].continues(next, code)
  }
}

// Whether some way through the tables leads from a code to one of the circular's.
pub spec fn overlaps(history: [Frozen<Edition>], scope: Scope, at: Size, code: Code) -> Bool {
  decreases (at - scope.edition).abs()

  if at == scope.edition { return scope.codes.has(code) }
  any next: Code {
    is_linked(history, scope.edition, at, code, next)
      and overlaps(history, scope, toward(scope.edition, at), next)
  }
}

// Whether every way does, so that none leads to another code or to a dead end.
pub spec fn is_covered(history: [Frozen<Edition>], scope: Scope, at: Size, code: Code) -> Bool {
  decreases (at - scope.edition).abs()

  if at == scope.edition { return scope.codes.has(code) }
  overlaps(history, scope, at, code) and every next: Code {
    if is_linked(history, scope.edition, at, code, next) {
      is_covered(history, scope, toward(scope.edition, at), next)
    }
  }
}

// Whether a table has this step, which goes one edition closer to `origin`.
pub spec fn is_step(history: [Frozen<Edition>], origin: Size, from: Category, step: Step) -> Bool {
  from.edition != origin
    and from.edition < history.size
    and step.to.edition < history.size
    and step.to.edition == toward(origin, from.edition)
    and if from.edition < origin {
      history[step.to.edition].continues_by(from.code, step.to.code, step.change)
    } else {
      history[from.edition].continues_by(step.to.code, from.code, step.change)
    }
}

// Where a chain has got to after `count` steps.
pub spec fn place_after(start: Category, chain: [Step], count: Int) -> Category {
  if 1 <= count <= chain.size { chain[count - 1].to } else { start }
}

// ## Tracing

pub type Trace {
  pub readonly history: List<Frozen<Edition>>,
  pub readonly scope: Scope,
  layers: List<Layer>,
}
  claim @scope.edition < @history.size and @layers.size == @history.size
  claim is_start(@scope.codes, @layers[@scope.edition])
  claim every at in @scope.edition + 1..@history.size {
    is_crossing(@history[at], :to_newer, @layers[at - 1], @layers[at])
  }
  claim every at in 0..@scope.edition {
    is_crossing(@history[at + 1], :to_older, @layers[at + 1], @layers[at])
  }

pub fn Trace.new(history: [Frozen<Edition>], scope: Scope) -> Trace {
  require scope.edition < history.size
  claim identical(result.history[..], history) and identical(result.scope, scope)

  origin = scope.edition
  var layers = List.filled(history.size, Layer())
  layers[origin] = first_layer(scope.codes)
  for at in origin + 1..history.size {
    invariant layers.size == history.size and is_start(scope.codes, layers[origin])
    invariant every done in origin + 1..at {
      is_crossing(history[done], :to_newer, layers[done - 1], layers[done])
    }

    layers[at] = cross(history[at], :to_newer, layers[at - 1])
  }

  for at in reverse 0..origin {
    invariant layers.size == history.size and is_start(scope.codes, layers[origin])
    invariant every done in origin + 1..history.size {
      is_crossing(history[done], :to_newer, layers[done - 1], layers[done])
    }

    invariant every done in at..origin {
      is_crossing(history[done + 1], :to_older, layers[done + 1], layers[done])
    }

    layers[at] = cross(history[at + 1], :to_older, layers[at + 1])
  }

  Trace { history, scope, layers }
}

pub fn Trace.reaches(self, category: Category) -> Bool {
  require category.edition < @history.size
  claim result == overlaps(@history, @scope, category.edition, category.code)

  proof layer_is_right(self, category.edition)
  @layers[category.edition].has(category.code)
}

// Returns none if the circular has nothing to do with the category.
pub fn Trace.explain(self, category: Category) -> Match? {
  require category.edition < @history.size
  claim (result is not none) == overlaps(@history, @scope, category.edition, category.code)
  claim if result is some(found) {
    (found.relevance is :certainly) == is_covered(@history, @scope, category.edition, category.code)
  }

  claim if result is some(found) { is_chain(@history, @scope, category, found.chain) }

  proof layer_is_right(self, category.edition)
  mark = try @layers[category.edition].get(category.code)
  Match { relevance: mark.relevance, chain: @chain_from(category) }
}

// Whether the steps are all in the tables, and lead from `start` to one of the circular's codes.
pub spec fn is_chain(
  history: [Frozen<Edition>],
  scope: Scope,
  start: Category,
  chain: [Step],
) -> Bool {
  end = place_after(start, chain, chain.size)
  end.edition == scope.edition and scope.codes.has(end.code) and every i, step in chain {
    is_step(history, scope.edition, place_after(start, chain, i), step)
  }
}

fn Trace.chain_from(self, start: Category) -> List<Step> {
  proved require start.edition < @layers.size and @layers[start.edition].has(start.code)
  claim is_chain(@history, @scope, start, result)

  var chain = List<Step>(), at = copy start
  while at.edition != @scope.edition {
    invariant at == place_after(start, chain, chain.size)
    invariant at.edition < @layers.size and @layers[at.edition].has(at.code)
    invariant every i, step in chain {
      is_step(@history, @scope.edition, place_after(start, chain, i), step)
    }

    step = @step_from(at)
    at = step.to
    chain.push(step)
  }

  chain
}

fn Trace.step_from(self, at: Category) -> Step {
  proved require at.edition != @scope.edition
  proved require at.edition < @layers.size and @layers[at.edition].has(at.code)
  claim is_step(@history, @scope.edition, at, result)
  claim @layers[result.to.edition].has(result.to.code)

  mark = @layers[at.edition][at.code]
  edition = if at.edition < @scope.edition { at.edition + 1 } else { at.edition - 1 }
  Step { change: mark.change, to: Category { edition, code: mark.via } }
}

fn first_layer(codes: Set<Code>) -> Layer {
  claim is_start(codes, result)

  var layer = Layer()
  for code in codes {
    layer[code] = Mark { relevance: :certainly, via: code, change: :kept }
  }

  layer
}

// Carries a layer across the table that made `edition`.
fn cross(edition: Edition, direction: Direction, layer: Layer) -> Layer {
  claim is_crossing(edition, direction, layer, result)

  var next = carry_unchanged(edition, layer)
  follow_links(edition.links, direction, layer, edit next)
  add_doubt(edition.links, direction, layer, edit next)
  next
}

fn carry_unchanged(edition: Edition, layer: Layer) -> Layer {
  claim every code: Code {
    result.has(code) == (layer.has(code) and not edition.changed.has(code))
  }

  claim every code, mark in result {
    mark.via == code and mark.change is :kept and layer.get(code)?.relevance == mark.relevance
  }

  var next = Layer()
  for code, mark in layer {
    if not edition.changed.has(code) {
      next[code] = Mark { relevance: mark.relevance, via: code, change: :kept }
    }
  }

  next
}

// Marks each code that's linked to one in `layer`, as certain for now.
fn follow_links(links: [Link], direction: Direction, layer: Layer, edit next: Layer) {
  claim every link in links {
    if layer.has(link.start(direction)) { next.has(link.end(direction)) }
  }

  claim every code, mark in old next { next.get(code) == mark }
  claim every code, mark in next {
    (old next).has(code)
      or (mark.relevance is :certainly and layer.has(mark.via) and any link in links {
        link.start(direction) == mark.via
          and link.end(direction) == code
          and link.change == mark.change
      })
  }

  for link in links {
    if layer.has(link.start(direction)) and not next.has(link.end(direction)) {
      next[link.end(direction)] = Mark {
        relevance: :certainly,
        via: link.start(direction),
        change: link.change,
      }
    }
  }
}

// A category is covered only if everything that it's linked to is covered.
fn add_doubt(links: [Link], direction: Direction, layer: Layer, edit next: Layer) {
  claim every code: Code { next.has(code) == (old next).has(code) }
  claim every code, mark in next {
    (old next).get(code) is some(was) and mark.via == was.via and mark.change == was.change
  }

  claim every code: Code {
    is_certain(next, code)
      == (is_certain(old next, code) and every link in links {
        if link.end(direction) == code { is_certain(layer, link.start(direction)) }
      })
  }

  for link in links {
    if edit next.get(link.end(direction)) is some(mark)
        and layer.get(link.start(direction))?.relevance != :certainly {
      mark.relevance = :possibly
    }
  }
}

spec fn is_certain(layer: Layer, code: Code) -> Bool {
  layer.get(code) is some(mark) and mark.relevance is :certainly
}

spec fn leads(edition: Edition, direction: Direction, start: Code, end: Code) -> Bool {
  if direction is :to_newer { edition.continues(start, end) } else { edition.continues(end, start) }
}

spec fn leads_by(
  edition: Edition,
  direction: Direction,
  start: Code,
  end: Code,
  change: Change,
) -> Bool {
  if direction is :to_newer {
    edition.continues_by(start, end, change)
  } else {
    edition.continues_by(end, start, change)
  }
}

spec fn is_crossing(edition: Edition, direction: Direction, layer: Layer, next: Layer) -> Bool {
  (every start: Code {
    every end: Code {
      if layer.has(start) and leads(edition, direction, start, end) { next.has(end) }
    }
  })
    and (every end, mark in next {
      layer.has(mark.via) and leads_by(edition, direction, mark.via, end, mark.change)
    })
    and (every end, _ in next {
      is_certain(next, end) == every start: Code {
        if leads(edition, direction, start, end) { is_certain(layer, start) }
      }
    })
}

spec fn is_start(codes: Set<Code>, layer: Layer) -> Bool {
  every code: Code {
    layer.has(code) == codes.has(code) and is_certain(layer, code) == codes.has(code)
  }
}

proof fn layer_is_right(trace: Trace, at: Size) {
  require at < trace.history.size
  decreases (at - trace.scope.edition).abs()
  claim every code: Code {
    trace.layers[at].has(code) == overlaps(trace.history, trace.scope, at, code)
  }

  claim every code: Code {
    is_certain(trace.layers[at], code) == is_covered(trace.history, trace.scope, at, code)
  }

  if at != trace.scope.edition { layer_is_right(trace, toward(trace.scope.edition, at)) }
}

// Follow any one business through the editions, where `codes` has its code in each. If a circular
// applies to it, then it overlaps the business's code in every edition. And it never covers the
// code of a business that it doesn't apply to.
pub proof fn no_business_is_misled(
  history: [Frozen<Edition>],
  scope: Scope,
  codes: [Code],
  at: Size,
) {
  require at < history.size and scope.edition < history.size and codes.size == history.size
  require every i in min(at, scope.edition)..max(at, scope.edition) {
    history[i + 1].continues(codes[i], codes[i + 1])
  }

  decreases (at - scope.edition).abs()
  claim if scope.codes.has(codes[scope.edition]) { overlaps(history, scope, at, codes[at]) }
  claim if is_covered(history, scope, at, codes[at]) { scope.codes.has(codes[scope.edition]) }

  if at != scope.edition {
    next = toward(scope.edition, at)
    no_business_is_misled(history, scope, codes, next)
    prove is_linked(history, scope.edition, at, codes[at], codes[next])
  }
}
