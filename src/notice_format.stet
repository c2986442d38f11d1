// What a notice has to say, as README.md gives it. This is the definition that notices.stet is
// proved against.
import ./editions { Change, Edition }
import ./relevance { Category, Scope, Step, is_chain, is_covered, overlaps }
import ./state { Notice }

// What one MATCH line shows.
pub data Reason { held: Category, chain: List<Step> }

// Whether the text is the notice, with a true chain for each subscription that it names and
// that the circular reaches.
pub spec fn is_notice(text: [u8], history: [Frozen<Edition>], notice: Notice) -> Bool {
  any reasons: List<Reason> { is_notice_with(text, history, notice, reasons) }
}

pub spec fn is_notice_with(
  text: [u8],
  history: [Frozen<Edition>],
  notice: Notice,
  reasons: [Reason],
) -> Bool {
  scope = notice.circular.scope
  are_reasons(history, scope, notice.named, reasons)
    and text
      == heading(history, notice)
        + reissue_line(notice)
        + match_lines(history, scope, reasons)
        + "END\n".bytes
}

pub spec fn are_reasons(
  history: [Frozen<Edition>],
  scope: Scope,
  named: [Category],
  reasons: [Reason],
) -> Bool {
  reasons.size == named.size and every i, reason in reasons {
    reason.held == named[i]
      and if overlaps(history, scope, reason.held.edition, reason.held.code) {
        is_chain(history, scope, reason.held, reason.chain)
      } else {
        reason.chain.is_empty()
      }
  }
}

// A notice is certain if the circular covers any of the subscriptions, and `no-longer` if it
// reaches none of them.
pub spec fn heading(history: [Frozen<Edition>], notice: Notice) -> [u8] {
  circular = notice.circular
  is_reached = any held in notice.named {
    overlaps(history, circular.scope, held.edition, held.code)
  }

  is_certain = any held in notice.named {
    is_covered(history, circular.scope, held.edition, held.code)
  }

  "NOTICE {notice.number} ".bytes
    + mark(is_reached, is_certain)
    + " {circular.reference} ".bytes
    + edition_name(history, circular.scope.edition)
    + " ".bytes
    + circular.scope.codes.keys().map(code => code.bytes).join(",".bytes)
    + " {circular.wording}\n".bytes
}

pub spec fn reissue_line(notice: Notice) -> [u8] {
  if notice.reissue_of is some(first) { "REISSUE {first}\n".bytes } else { [] }
}

pub spec fn match_lines(history: [Frozen<Edition>], scope: Scope, reasons: [Reason]) -> [u8] {
  reasons.flat_map(reason => match_line(history, scope, reason.held, reason.chain))
}

pub spec fn match_line(
  history: [Frozen<Edition>],
  scope: Scope,
  held: Category,
  chain: [Step],
) -> [u8] {
  "MATCH ".bytes
    + mark(
      overlaps(history, scope, held.edition, held.code),
      is_covered(history, scope, held.edition, held.code),
    )
    + " ".bytes
    + label(history, held)
    + steps(history, held.edition < scope.edition, chain)
    + "\n".bytes
}

pub spec fn steps(history: [Frozen<Edition>], is_to_newer: Bool, chain: [Step]) -> [u8] {
  chain.flat_map(
    step => " ".bytes + word(step.change, is_to_newer) + " ".bytes + label(history, step.to)
  )
}

pub spec fn word(change: Change, is_to_newer: Bool) -> [u8] {
  ending = if not is_to_newer {
    "-from"
  } else if change is :kept {
    "-as"
  } else if change is :moved {
    "-to"
  } else {
    "-into"
  }

  change.name.bytes + ending.bytes
}

spec fn mark(is_reached: Bool, is_certain: Bool) -> [u8] {
  if not is_reached { return "no-longer".bytes }
  if is_certain { "certainly".bytes } else { "possibly".bytes }
}

pub spec fn label(history: [Frozen<Edition>], category: Category) -> [u8] {
  edition_name(history, category.edition) + ":{category.code}".bytes
}

spec fn edition_name(history: [Frozen<Edition>], at: Size) -> [u8] {
  if history.get(at) is some(edition) { edition.name.bytes } else { [] }
}
