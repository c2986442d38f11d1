// Traces a circular's codes into every other edition, one table at a time.
//
// A trace only ever moves away from the circular's edition. So it doesn't go back over a split and
// forward again, which would take a circular for one part to the holders of the other parts.
import ./editions { Change, Direction, Edition, Link }
import ./names { Code }

// A category, as one edition numbers it. Editions are given by position, from 0 for the oldest.
pub data Category { edition: Size, code: Code }

// The categories that a circular is for.
pub data Scope { edition: Size, codes: Set<Code> }

// A circular is certainly relevant to a category if it covers all of it.
pub type Relevance = possibly | certainly

// One step of a chain, which ends in the neighboring edition at `to`.
pub data Step { change: Change, to: Category }

// `chain` leads from a subscriber's category to one of the circular's.
pub data Match { relevance: Relevance, chain: List<Step> }

// How a circular reaches a code. `via` is the code that it came through, one edition closer to the
// circular's own.
data Mark { relevance: Relevance, via: Code, change: Change }

// The codes of one edition that a circular reaches.
type Layer = Map<Code, Mark>

pub type Trace { origin: Size, layers: List<Layer> }

pub fn Trace.new(history: [Frozen<Edition>], scope: Scope) -> Trace {
  require scope.edition < history.size

  origin = scope.edition
  var layers = List.filled(history.size, Layer())
  for code in scope.codes {
    layers[origin][code] = Mark { relevance: :certainly, via: code, change: :kept }
  }

  for at in origin + 1..history.size { layers[at] = cross(history[at], :to_newer, layers[at - 1]) }

  for at in reverse 0..origin {
    layers[at] = cross(history[at + 1], :to_older, layers[at + 1])
  }

  Trace { origin, layers }
}

pub fn Trace.reaches(self, category: Category) -> Bool {
  @layers[category.edition].has(category.code)
}

// Returns none if the circular has nothing to do with the category.
pub fn Trace.explain(self, category: Category) -> Match? {
  first = try @layers[category.edition].get(category.code)
  var chain = List<Step>(), at = copy category
  while at.edition != @origin {
    mark = @layers[at.edition][at.code]
    edition = if at.edition < @origin { at.edition + 1 } else { at.edition - 1 }
    at = Category { edition, code: mark.via }
    chain.push(Step { change: mark.change, to: at })
  }

  Match { relevance: first.relevance, chain }
}

// Carries a layer across the table that made `edition`.
fn cross(edition: Edition, direction: Direction, layer: Layer) -> Layer {
  claim is_crossing(edition, direction, layer, result)

  var next = carry_unchanged(edition, layer)
  follow_links(edition.links, direction, layer, edit next)
  add_doubt(edition.links, direction, layer, edit next)
  next
}

fn carry_unchanged(edition: Edition, layer: Layer) -> Layer {
  claim every code: Code {
    result.has(code) == (layer.has(code) and not edition.changed.has(code))
  }

  claim every code, mark in result {
    mark.via == code and mark.change is :kept and layer.get(code)?.relevance == mark.relevance
  }

  var next = Layer()
  for code, mark in layer {
    if not edition.changed.has(code) {
      next[code] = Mark { relevance: mark.relevance, via: code, change: :kept }
    }
  }

  next
}

// Marks each code that's linked to one in `layer`, as certain for now.
fn follow_links(links: [Link], direction: Direction, layer: Layer, edit next: Layer) {
  claim every link in links {
    if layer.has(link.start(direction)) { next.has(link.end(direction)) }
  }

  claim every code, mark in old next { next.get(code) == mark }
  claim every code, mark in next {
    (old next).has(code)
      or (mark.relevance is :certainly and layer.has(mark.via) and any link in links {
        link.start(direction) == mark.via
          and link.end(direction) == code
          and link.change == mark.change
      })
  }

  for link in links {
    if layer.has(link.start(direction)) and not next.has(link.end(direction)) {
      next[link.end(direction)] = Mark {
        relevance: :certainly,
        via: link.start(direction),
        change: link.change,
      }
    }
  }
}

// A category is covered only if everything that it's linked to is covered.
fn add_doubt(links: [Link], direction: Direction, layer: Layer, edit next: Layer) {
  claim every code: Code { next.has(code) == (old next).has(code) }
  claim every code, mark in next {
    (old next).get(code) is some(was) and mark.via == was.via and mark.change == was.change
  }

  claim every code: Code {
    is_certain(next, code)
      == (is_certain(old next, code) and every link in links {
        if link.end(direction) == code { is_certain(layer, link.start(direction)) }
      })
  }

  for link in links {
    if edit next.get(link.end(direction)) is some(mark)
        and layer.get(link.start(direction))?.relevance != :certainly {
      mark.relevance = :possibly
    }
  }
}

spec fn is_certain(layer: Layer, code: Code) -> Bool {
  layer.get(code) is some(mark) and mark.relevance is :certainly
}

spec fn leads(edition: Edition, direction: Direction, start: Code, end: Code) -> Bool {
  if direction is :to_newer { edition.continues(start, end) } else { edition.continues(end, start) }
}

spec fn leads_by(
  edition: Edition,
  direction: Direction,
  start: Code,
  end: Code,
  change: Change,
) -> Bool {
  if direction is :to_newer {
    edition.continues_by(start, end, change)
  } else {
    edition.continues_by(end, start, change)
  }
}

spec fn is_crossing(edition: Edition, direction: Direction, layer: Layer, next: Layer) -> Bool {
  (every start: Code {
    every end: Code {
      if layer.has(start) and leads(edition, direction, start, end) { next.has(end) }
    }
  })
    and (every end, mark in next {
      layer.has(mark.via) and leads_by(edition, direction, mark.via, end, mark.change)
    })
    and (every end, _ in next {
      is_certain(next, end) == every start: Code {
        if leads(edition, direction, start, end) { is_certain(layer, start) }
      }
    })
}
