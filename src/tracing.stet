// Traces a circular's codes into every other edition, one table at a time.
//
// A trace only ever moves away from the circular's edition. So it doesn't go back over a split and
// forward again, which would take a circular for one part to the holders of the other parts.
import ./editions { Change, Edition, Link }
import ./names { Code }

// A category, as one edition numbers it. Editions are given by position, from 0 for the oldest.
pub data Category { edition: Size, code: Code }

// The categories that a circular is for.
pub data Scope { edition: Size, codes: Set<Code> }

// A circular is certainly relevant to a category if it covers all of it.
pub type Relevance = possibly | certainly

// One step of a chain, which ends in the neighboring edition at `to`.
pub data Step { change: Change, to: Category }

// `chain` leads from a subscriber's category to one of the circular's.
pub data Match { relevance: Relevance, chain: List<Step> }

// How a circular reaches a code. `via` is the code that it came through, one edition closer to the
// circular's own.
data Mark { relevance: Relevance, via: Code, change: Change }

// The codes of one edition that a circular reaches.
type Layer = Map<Code, Mark>

type Direction = to_newer | to_older

pub type Trace { origin: Size, layers: List<Layer> }

pub fn Trace.new(history: [Frozen<Edition>], scope: Scope) -> Trace {
  require scope.edition < history.size

  origin = scope.edition
  var layers = List.filled(history.size, Layer())
  for code in scope.codes {
    layers[origin][code] = Mark { relevance: :certainly, via: code, change: :kept }
  }

  for at in origin + 1..history.size { layers[at] = cross(history[at], :to_newer, layers[at - 1]) }

  for at in reverse 0..origin {
    layers[at] = cross(history[at + 1], :to_older, layers[at + 1])
  }

  Trace { origin, layers }
}

pub fn Trace.reaches(self, category: Category) -> Bool {
  @layers[category.edition].has(category.code)
}

// Returns none if the circular has nothing to do with the category.
pub fn Trace.explain(self, category: Category) -> Match? {
  first = try @layers[category.edition].get(category.code)
  var chain = List<Step>(), at = copy category
  while at.edition != @origin {
    mark = @layers[at.edition][at.code]
    edition = if at.edition < @origin { at.edition + 1 } else { at.edition - 1 }
    at = Category { edition, code: mark.via }
    chain.push(Step { change: mark.change, to: at })
  }

  Match { relevance: first.relevance, chain }
}

// Carries a layer across the table that made `edition`.
fn cross(edition: Edition, direction: Direction, layer: Layer) -> Layer {
  var next = Layer()
  for code, mark in layer {
    if not edition.changed.has(code) {
      next[code] = Mark { relevance: mark.relevance, via: code, change: :kept }
    }
  }

  for link in edition.links {
    (start, end) = ends(link, direction)
    if layer.has(start) and not next.has(end) {
      next[end] = Mark { relevance: :certainly, via: start, change: link.change }
    }
  }

  // A category is covered only if everything that it's linked to is covered.
  for link in edition.links {
    (start, end) = ends(link, direction)
    if edit next.get(end) is some(mark) and layer.get(start)?.relevance != :certainly {
      mark.relevance = :possibly
    }
  }

  next
}

fn ends(link: read Link, direction: Direction) -> (read Code, read Code) {
  match direction {
    :to_newer => (link.older, link.newer)
    :to_older => (link.newer, link.older)
  }
}
