// What the store asks of every change, and what's true of every state.
part of state

pub State is saved_state.Stored {
  fn rules(before: State, after: State, edit tx: saved_state.Tx) {
    latest = before.editions.size() - 1
    editions_stay = after.editions.all_changes(before.editions, (at, was, now) => {
      earlier = was?.edition else return true
      now?.edition is some(later)
        and later.name == earlier.name
        and (at == latest or later.codes == earlier.codes)
    })

    tx.guard_rule("an edition keeps its name, and its codes unless it's the latest", editions_stay)

    circulars_are_fixed = after.circulars.all_old_rows(before.circulars, _ => false)
    kept_circulars = tx.keeps_rule("a circular is never changed or removed", circulars_are_fixed)
    proved require kept_circulars

    if not tx.skips_proof {
      proved require if before.is_valid() { after.is_valid() }
      proved require if before.is_valid() { editions_stay }
    }
  }
}

// What's true of every state that the broker can get into.
pub spec fn State.is_valid(self) -> Bool {
  @are_editions_numbered()
    and @are_circulars_numbered()
    and @are_inboxes_sound()
    and @has_one_notice_each()
}

pub proof fn new_state_is_valid() { claim State.new().is_valid() }

spec fn State.are_editions_numbered(self) -> Bool {
  every i, entry in @editions.entries() { entry.0 == i }
}

spec fn State.are_circulars_numbered(self) -> Bool {
  @reissue_count >= 0 and @spec_last_number() <= Int.max_value() and every number: Int {
    if @circulars.row(number) is not none { 1 <= number <= @spec_last_number() }
  }
}

spec fn State.are_inboxes_sound(self) -> Bool {
  every key: (Text, Int) {
    if @inboxes.row(key) is some(notice) {
      1 <= key.1 <= @spec_last_number() and @is_sound(key.1, notice)
    }
  }
}

spec fn State.is_sound(self, number: Int, notice: WaitingNotice) -> Bool {
  @circulars.row(notice.reissue_of else number) is some(circular)
    and (notice.reissue_of is none or @circulars.row(number) is none)
    and (notice.reissue_of is not none
      or reaches_all(@spec_history(), circular.scope, notice.named))
}

// No agent has two notices of one circular waiting.
spec fn State.has_one_notice_each(self) -> Bool {
  every agent: Text {
    every a: Int {
      every b: Int {
        if @circular_of(agent, a) is some(first) and @circular_of(agent, b) == first { a == b }
      }
    }
  }
}
