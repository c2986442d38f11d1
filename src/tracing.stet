// Traces a circular's codes into every other edition, one table at a time.
//
// A trace only ever moves away from the circular's edition. So it doesn't go back over a split and
// forward again, which would take a circular for one part to the holders of the other parts.
import ./crossing { Layer, cross, first_layer, is_certain, is_crossing, is_start }
import ./editions { Edition }
import ./names { Code }
import ./relevance {
  Category, Relevance, Scope, Step, is_chain, is_covered, is_step, overlaps, place_after, toward,
}

// `chain` leads from a subscriber's category to one of the circular's.
pub data Match { relevance: Relevance, chain: List<Step> }

pub type Trace {
  pub readonly history: List<Frozen<Edition>>,
  pub readonly scope: Scope,
  layers: List<Layer>,
}
  claim @scope.edition < @history.size and @layers.size == @history.size
  claim is_start(@scope.codes, @layers[@scope.edition])
  claim every at in @scope.edition + 1..@history.size {
    is_crossing(@history[at], :to_newer, @layers[at - 1], @layers[at])
  }
  claim every at in 0..@scope.edition {
    is_crossing(@history[at + 1], :to_older, @layers[at + 1], @layers[at])
  }

pub fn Trace.new(history: [Frozen<Edition>], scope: Scope) -> Trace {
  require scope.edition < history.size
  claim identical(result.history[..], history) and identical(result.scope, scope)

  origin = scope.edition
  var layers = List.filled(history.size, Layer())
  layers[origin] = first_layer(scope.codes)
  for at in origin + 1..history.size {
    invariant layers.size == history.size and is_start(scope.codes, layers[origin])
    invariant every done in origin + 1..at {
      is_crossing(history[done], :to_newer, layers[done - 1], layers[done])
    }

    layers[at] = cross(history[at], :to_newer, layers[at - 1])
  }

  for at in reverse 0..origin {
    invariant every done in at..origin {
      is_crossing(history[done + 1], :to_older, layers[done + 1], layers[done])
    }

    layers[at] = cross(history[at + 1], :to_older, layers[at + 1])
  }

  Trace { history, scope, layers }
}

// Returns none if the circular has nothing to do with the category.
pub fn Trace.explain(self, category: Category) -> Match? {
  require category.edition < @history.size
  claim (result is not none) == overlaps(@history, @scope, category.edition, category.code)
  claim if result is some(found) {
    (found.relevance is :certainly) == is_covered(@history, @scope, category.edition, category.code)
  }

  claim if result is some(found) { is_chain(@history, @scope, category, found.chain) }

  proof layer_is_right(self, category.edition)
  mark = try @layers[category.edition].get(category.code)
  Match { relevance: mark.relevance, chain: @chain_from(category) }
}

fn Trace.chain_from(self, start: Category) -> List<Step> {
  proved require start.edition < @layers.size and @layers[start.edition].has(start.code)
  claim is_chain(@history, @scope, start, result)

  var chain = List<Step>(), at = copy start
  while at.edition != @scope.edition {
    invariant at == place_after(start, chain, chain.size)

    step = @step_from(at)
    at = step.to
    chain.push(step)
  }

  chain
}

fn Trace.step_from(self, at: Category) -> Step {
  proved require at.edition != @scope.edition
  proved require at.edition < @layers.size and @layers[at.edition].has(at.code)
  claim is_step(@history, @scope.edition, at, result)
  claim @layers[result.to.edition].has(result.to.code)

  mark = @layers[at.edition][at.code]
  edition = if at.edition < @scope.edition { at.edition + 1 } else { at.edition - 1 }
  Step { change: mark.change, to: Category { edition, code: mark.via } }
}

proof fn layer_is_right(trace: Trace, at: Size) {
  require at < trace.history.size
  decreases (at - trace.scope.edition).abs()
  claim every code: Code {
    trace.layers[at].has(code) == overlaps(trace.history, trace.scope, at, code)
  }

  claim every code: Code {
    is_certain(trace.layers[at], code) == is_covered(trace.history, trace.scope, at, code)
  }

  if at != trace.scope.edition { layer_is_right(trace, toward(trace.scope.edition, at)) }
}
