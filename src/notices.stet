// Composes the lines that tell an agent about a circular.
import ./editions { Change, Edition }
import ./notice_format { Reason, are_reasons, is_notice, is_notice_with, match_lines }
import ./relevance { Category, Relevance, Scope, is_covered, overlaps }
import ./state { Notice }
import ./tracing { Match, Trace }

pub fn compose(history: [Frozen<Edition>], notice: Notice) -> Text {
  claim is_notice(result, history, notice)

  Notice { number, reissue_of, circular, named } = notice
  trace = Trace(history, circular.scope, named)
  var lines = "", relevance: Relevance? = none
  spec var reasons = List<Reason>()
  for done, held in named {
    invariant are_reasons(history, circular.scope, named[..done], reasons)
    invariant lines == match_lines(history, circular.scope, reasons)
    invariant (relevance is not none) == any earlier in named[..done] {
      overlaps(history, circular.scope, earlier.edition, earlier.code)
    }

    invariant (relevance == :certainly) == any earlier in named[..done] {
      is_covered(history, circular.scope, earlier.edition, earlier.code)
    }

    if trace.explain(held) is some(found) {
      if relevance != :certainly { relevance = found.relevance }
      lines.add(match_line(history, circular.scope, held, found))
      spec reasons = reasons + [Reason { held, chain: found.chain }]
    } else {
      lines.add("MATCH no-longer {label(history, held)}\n")
      spec reasons = reasons + [Reason { held, chain: [] }]
    }
  }

  mark = relevance?.name else "no-longer"
  edition = history[circular.scope.edition].name
  codes = circular.scope.codes.map(code => "{code}").join(",")
  heading = "NOTICE {number} {mark} {circular.reference} {edition} {codes}"
  reissue = if reissue_of is some(first) { "REISSUE {first}\n" } else { "" }
  text = "{heading} {circular.wording}\n{reissue}{lines}END\n"
  prove is_notice_with(text, history, notice, reasons)
  text
}

fn match_line(history: [Frozen<Edition>], scope: Scope, held: Category, found: Match) -> Text {
  proved require overlaps(history, scope, held.edition, held.code)
  proved require (found.relevance is :certainly)
    == is_covered(history, scope, held.edition, held.code)
  claim result == notice_format.match_line(history, scope, held, found.chain)

  is_to_newer = held.edition < scope.edition
  var line = "MATCH {found.relevance.name} {label(history, held)}"
  for step in found.chain {
    line.add(" {verb(step.change, is_to_newer)} {label(history, step.to)}")
  }

  line + "\n"
}

fn label(history: [Frozen<Edition>], category: Category) -> Text {
  claim result == notice_format.label(history, category)

  "{history[category.edition].name}:{category.code}"
}

table verb(change: Change, is_to_newer: Bool) -> Str {
  :kept      | true  => "kept-as"
  :kept      | false => "kept-from"
  :moved     | true  => "moved-to"
  :moved     | false => "moved-from"
  :split     | true  => "split-into"
  :split     | false => "split-from"
  :merged    | true  => "merged-into"
  :merged    | false => "merged-from"
  :regrouped | true  => "regrouped-into"
  :regrouped | false => "regrouped-from"
}
