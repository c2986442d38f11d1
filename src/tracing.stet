// Works out how a circular is relevant to an agent's categories, and by which chains.
//
// A trace is made for each notice, so it looks only at the codes that those categories lead to on
// their way to the circular's edition. It then marks them, one table at a time, from the other end.
import ./crossing { Layer, cross, first_layer, follow, is_certain, is_crossing, is_start }
import ./editions { Edition }
import ./names { Code }
import ./relevance {
  Category, Relevance, Scope, Step, is_chain, is_covered, is_linked, is_step, overlaps, place_after,
  toward,
}

// `chain` leads from a subscriber's category to one of the circular's.
pub data Match { relevance: Relevance, chain: List<Step> }

pub type Trace {
  pub readonly history: List<Frozen<Edition>>,
  pub readonly scope: Scope,
  ways: List<Set<Code>>,  // the codes of each edition that it looks at
  layers: List<Layer>,
}
  claim @scope.edition < @history.size and @layers.size == @history.size
  claim @ways.size == @history.size
  claim every at in 0..@history.size { goes_on(@history, @scope.edition, @ways, at) }
  claim is_start(@scope.codes, @ways[@scope.edition], @layers[@scope.edition])
  claim every at in @scope.edition + 1..@history.size {
    is_crossing(@history[at], :to_newer, @layers[at - 1], @ways[at], @layers[at])
  }
  claim every at in 0..@scope.edition {
    is_crossing(@history[at + 1], :to_older, @layers[at + 1], @ways[at], @layers[at])
  }

pub fn Trace.new(history: [Frozen<Edition>], scope: Scope, categories: [Category]) -> Trace {
  require scope.edition < history.size
  claim identical(result.history[..], history) and identical(result.scope, scope)
  claim every held in categories { result.looks_at(held) }

  origin = scope.edition
  ways = ways_from(history, origin, categories)
  var layers = List.filled(history.size, Layer())
  layers[origin] = first_layer(scope.codes, ways[origin])
  for at in origin + 1..history.size {
    invariant layers.size == history.size and is_start(scope.codes, ways[origin], layers[origin])
    invariant every done in origin + 1..at {
      is_crossing(history[done], :to_newer, layers[done - 1], ways[done], layers[done])
    }

    layers[at] = cross(history[at], :to_newer, layers[at - 1], ways[at])
  }

  for at in reverse 0..origin {
    invariant every done in at..origin {
      is_crossing(history[done + 1], :to_older, layers[done + 1], ways[done], layers[done])
    }

    layers[at] = cross(history[at + 1], :to_older, layers[at + 1], ways[at])
  }

  Trace { history, scope, ways, layers }
}

// For each edition, returns the codes that the categories have or lead to on their way to `origin`.
fn ways_from(history: [Frozen<Edition>], origin: Size, categories: [Category]) -> List<Set<Code>> {
  require origin < history.size
  claim result.size == history.size and every held in categories { is_on(result, held) }
  claim every at in 0..history.size { goes_on(history, origin, result, at) }

  var ways = List.filled(history.size, Set<Code>())
  for done, held in categories {
    invariant ways.size == history.size
      and every earlier in categories[..done] { is_on(ways, earlier) }

    ways[held.edition].add(held.code)
  }

  for at in 0..origin {
    invariant ways.size == history.size and every held in categories { is_on(ways, held) }
    invariant every done in 0..at { goes_on(history, origin, ways, done) }

    ways[at + 1] = follow(history[at + 1], :to_newer, ways[at]).union(ways[at + 1])
  }

  for at in reverse origin + 1..history.size {
    invariant ways.size == history.size and every held in categories { is_on(ways, held) }
    invariant every done in 0..origin { goes_on(history, origin, ways, done) }
    invariant every done in at..history.size { goes_on(history, origin, ways, done) }

    ways[at - 1] = follow(history[at], :to_older, ways[at]).union(ways[at - 1])
  }

  ways
}

spec fn is_on(ways: [Set<Code>], category: Category) -> Bool {
  category.edition < ways.size and ways[category.edition].has(category.code)
}

// Whether `ways` has every code that its codes in edition `at` lead to, one edition closer to
// `origin`.
spec fn goes_on(history: [Frozen<Edition>], origin: Size, ways: [Set<Code>], at: Size) -> Bool {
  at == origin
    or (at < ways.size and toward(origin, at) < ways.size and every code: Code {
      every next: Code {
        if ways[at].has(code) and is_linked(history, origin, at, code, next) {
          ways[toward(origin, at)].has(next)
        }
      }
    })
}

pub spec fn Trace.looks_at(self, category: Category) -> Bool { is_on(@ways, category) }

// Returns none if the circular has nothing to do with the category.
pub fn Trace.explain(self, category: Category) -> Match? {
  proved require @looks_at(category)
  claim (result is not none) == overlaps(@history, @scope, category.edition, category.code)
  claim if result is some(found) {
    (found.relevance is :certainly) == is_covered(@history, @scope, category.edition, category.code)
  }

  claim if result is some(found) { is_chain(@history, @scope, category, found.chain) }

  proof layer_is_right(self, category.edition)
  mark = try @layers[category.edition].get(category.code)
  Match { relevance: mark.relevance, chain: @chain_from(category) }
}

fn Trace.chain_from(self, start: Category) -> List<Step> {
  proved require start.edition < @layers.size and @layers[start.edition].has(start.code)
  claim is_chain(@history, @scope, start, result)

  var chain = List<Step>(), at = copy start
  while at.edition != @scope.edition {
    invariant at == place_after(start, chain, chain.size)

    step = @step_from(at)
    at = step.to
    chain.push(step)
  }

  chain
}

fn Trace.step_from(self, at: Category) -> Step {
  proved require at.edition != @scope.edition
  proved require at.edition < @layers.size and @layers[at.edition].has(at.code)
  claim is_step(@history, @scope.edition, at, result)
  claim @layers[result.to.edition].has(result.to.code)

  mark = @layers[at.edition][at.code]
  edition = if at.edition < @scope.edition { at.edition + 1 } else { at.edition - 1 }
  Step { change: mark.change, to: Category { edition, code: mark.via } }
}

proof fn layer_is_right(trace: Trace, at: Size) {
  require at < trace.history.size
  decreases (at - trace.scope.edition).abs()
  claim every code in trace.ways[at] {
    trace.layers[at].has(code) == overlaps(trace.history, trace.scope, at, code)
  }

  claim every code in trace.ways[at] {
    is_certain(trace.layers[at], code) == is_covered(trace.history, trace.scope, at, code)
  }

  if at != trace.scope.edition { layer_is_right(trace, toward(trace.scope.edition, at)) }
}
