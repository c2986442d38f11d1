part of state

// Adding an edition leaves each waiting notice one that can be explained.
proof fn inboxes_stay_sound(was: State, now: State) {
  require was.are_inboxes_sound() and identical(now, State { ..was, editions: now.editions })
  require was.spec_history().size <= now.spec_history().size
  require identical(now.spec_history()[..was.spec_history().size], was.spec_history())
  claim now.are_inboxes_sound()

  prove every key: (Text, Int) {
    if now.inboxes.row(key) is some(notice) { now.is_sound(key.1, notice) }
  } by {
    if now.inboxes.row(key) is some(notice)
        and notice.reissue_of is none
        and now.circulars.row(key.1) is some(circular) {
      prove every held in notice.named {
        overlaps(now.spec_history(), circular.scope, held.edition, held.code)
      } by {
        relevance.later_editions_change_nothing(
          was.spec_history(),
          now.spec_history(),
          circular.scope,
          held.edition,
        )
      }
    }
  }
}
