// Carries what a circular reaches across one table, to the next edition or the previous one.
import ./editions { Change, Direction, Edition, Link }
import ./names { Code }
import ./relevance { Relevance }

// Returns the codes that these lead to, across the table that made `edition`.
pub fn follow(edition: Edition, direction: Direction, codes: Set<Code>) -> Set<Code> {
  claim is_followed(edition, direction, codes, result)

  var next = codes.difference(edition.changed)
  for link in edition.links {
    if codes.has(link.start(direction)) { next.add(link.end(direction)) }
  }

  next
}

pub spec fn is_followed(
  edition: Edition,
  direction: Direction,
  codes: Set<Code>,
  next: Set<Code>,
) -> Bool {
  every end: Code {
    next.has(end) == any start: Code { codes.has(start) and leads(edition, direction, start, end) }
  }
}

// How a circular reaches a code. `via` is the code that it came through, one edition closer to the
// circular's own.
pub data Mark { relevance: Relevance, via: Code, change: Change }

// The codes of one edition that a circular reaches.
pub type Layer = Map<Code, Mark>

// Marks those of the circular's codes that are wanted.
pub fn first_layer(codes: Set<Code>, wanted: Set<Code>) -> Layer {
  claim is_start(codes, wanted, result)

  var layer = Layer()
  for code in wanted {
    if codes.has(code) {
      layer[code] = Mark { relevance: :certainly, via: code, change: :kept }
    }
  }

  layer
}

// Carries a layer across the table that made `edition`, to just the codes that are wanted there.
pub fn cross(edition: Edition, direction: Direction, layer: Layer, wanted: Set<Code>) -> Layer {
  claim is_crossing(edition, direction, layer, wanted, result)

  links = edition.links.filter(link => wanted.has(link.end(direction)))
  var next = carry_unchanged(edition, layer, wanted)
  follow_links(links, direction, layer, edit next)
  add_doubt(links, direction, layer, edit next)
  next
}

fn carry_unchanged(edition: Edition, layer: Layer, wanted: Set<Code>) -> Layer {
  claim every code: Code {
    result.has(code) == (layer.has(code) and wanted.has(code) and not edition.changed.has(code))
  }

  claim every code, mark in result {
    mark.via == code and mark.change is :kept and layer.get(code)?.relevance == mark.relevance
  }

  var next = Layer()
  for code, mark in layer {
    if wanted.has(code) and not edition.changed.has(code) {
      next[code] = Mark { relevance: mark.relevance, via: code, change: :kept }
    }
  }

  next
}

// Marks each code that's linked to one in `layer`, as certain for now.
fn follow_links(links: [Link], direction: Direction, layer: Layer, edit next: Layer) {
  claim every link in links {
    if layer.has(link.start(direction)) { next.has(link.end(direction)) }
  }

  claim every code, mark in old next { next.get(code) == mark }
  claim every code, mark in next {
    (old next).has(code)
      or (mark.relevance is :certainly and layer.has(mark.via) and any link in links {
        link.start(direction) == mark.via
          and link.end(direction) == code
          and link.change == mark.change
      })
  }

  for link in links {
    if layer.has(link.start(direction)) and not next.has(link.end(direction)) {
      next[link.end(direction)] = Mark {
        relevance: :certainly,
        via: link.start(direction),
        change: link.change,
      }
    }
  }
}

// A category is covered only if everything that it's linked to is covered.
fn add_doubt(links: [Link], direction: Direction, layer: Layer, edit next: Layer) {
  claim every code: Code { next.has(code) == (old next).has(code) }
  claim every code, mark in next {
    (old next).get(code) is some(was) and mark.via == was.via and mark.change == was.change
  }

  claim every code: Code {
    is_certain(next, code)
      == (is_certain(old next, code) and every link in links {
        if link.end(direction) == code { is_certain(layer, link.start(direction)) }
      })
  }

  for link in links {
    if edit next.get(link.end(direction)) is some(mark)
        and layer.get(link.start(direction))?.relevance != :certainly {
      mark.relevance = :possibly
    }
  }
}

pub spec fn is_certain(layer: Layer, code: Code) -> Bool {
  layer.get(code) is some(mark) and mark.relevance is :certainly
}

pub spec fn leads(edition: Edition, direction: Direction, start: Code, end: Code) -> Bool {
  if direction is :to_newer { edition.continues(start, end) } else { edition.continues(end, start) }
}

spec fn leads_by(
  edition: Edition,
  direction: Direction,
  start: Code,
  end: Code,
  change: Change,
) -> Bool {
  if direction is :to_newer {
    edition.continues_by(start, end, change)
  } else {
    edition.continues_by(end, start, change)
  }
}

pub spec fn is_crossing(
  edition: Edition,
  direction: Direction,
  layer: Layer,
  wanted: Set<Code>,
  next: Layer,
) -> Bool {
  (every start: Code {
    every end: Code {
      if layer.has(start) and wanted.has(end) and leads(edition, direction, start, end) {
        next.has(end)
      }
    }
  })
    and (every end, mark in next {
      wanted.has(end)
        and layer.has(mark.via)
        and leads_by(edition, direction, mark.via, end, mark.change)
    })
    and (every end, _ in next {
      is_certain(next, end) == every start: Code {
        if leads(edition, direction, start, end) { is_certain(layer, start) }
      }
    })
}

pub spec fn is_start(codes: Set<Code>, wanted: Set<Code>, layer: Layer) -> Bool {
  every code: Code {
    layer.has(code) == (codes.has(code) and wanted.has(code))
      and is_certain(layer, code) == layer.has(code)
  }
}
