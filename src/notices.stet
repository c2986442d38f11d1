// Writes the lines that tell an agent about a circular.
import ./editions { Change, Edition }
import ./relevance { Category, Relevance }
import ./state { Notice }
import ./tracing { Match, Trace }

pub fn write(history: [Frozen<Edition>], notice: Notice) -> Text {
  Notice { number, circular, reached } = notice
  trace = Trace(history, circular.scope)
  var lines = "", relevance = Relevance.possibly
  for held in reached {
    found =
      trace.explain(held) else panic("editions don't change, so the circular still reaches it")
    if found.relevance is :certainly { relevance = :certainly }
    lines.add(match_line(history, held, found))
  }

  edition = history[circular.scope.edition].name
  codes = circular.scope.codes.map(code => "{code}").join(",")
  heading = "NOTICE {number} {relevance.name} {circular.reference} {edition} {codes}"
  "{heading} {circular.wording}\n{lines}END\n"
}

fn match_line(history: [Frozen<Edition>], held: Category, found: Match) -> Text {
  var line = "MATCH {found.relevance.name} {label(history, held)}"
  for step in found.chain {
    line.add(" {verb(step.change, step.to.edition > held.edition)} {label(history, step.to)}")
  }

  line + "\n"
}

fn label(history: [Frozen<Edition>], category: Category) -> Text {
  "{history[category.edition].name}:{category.code}"
}

table verb(change: Change, is_to_newer: Bool) -> Str {
  :kept      | true  => "kept-as"
  :kept      | false => "kept-from"
  :moved     | true  => "moved-to"
  :moved     | false => "moved-from"
  :split     | true  => "split-into"
  :split     | false => "split-from"
  :merged    | true  => "merged-into"
  :merged    | false => "merged-from"
  :regrouped | true  => "regrouped-into"
  :regrouped | false => "regrouped-from"
}
