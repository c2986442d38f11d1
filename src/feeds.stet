// Sends a listener its agent's notices, in order, between its requests.
import cores
import server/listener
import server/saved_state { Database }
import server/slots
import ./access { Caller }
import ./memory
import ./notice_format { is_notice }
import ./notices
import ./protocol { max_line_size }
import ./state { State, database }
import ./wire { send }

// How far a listening connection has got through an agent's inbox. Circulars and reissues are
// numbered in the order that they're saved, so none can turn up behind it.
pub data Feed { agent: Text, last_sent: Int = 0 }

pub spec fn is_feed_of(feed: Feed?, caller: Caller) -> Bool {
  if feed is some(listening) { caller is :agent(name) and name == listening.agent } else { true }
}

// Sends the agent's notices as they fall due, and returns the next line from the client. They wait
// in the store, so a client that reads slowly holds nobody up and misses nothing.
pub fn push_until_line(edit connection: listener.Connection, edit feed: Feed) -> List<u8> {
  claim feed.agent == old feed.agent
  claim before State.has_notice(_, agent, _) { agent == old feed.agent }
  claim before State.next_notice(_, agent, _) { agent == old feed.agent }
  claim before State.newest_waiting(_, agent) { agent == old feed.agent }
  claim before State.has_reissue(_, agent, _, _) { agent == old feed.agent }

  // It only moves past a notice that it has sent.
  claim before State.next_notice(_, _, after) { after == old feed.last_sent or is_sent(after) }

  claim feed.last_sent == old feed.last_sent or is_sent(feed.last_sent)

  // It sends nothing but the notices that were composed for it.
  claim before send(_, text) {
    any compose_next returned some(next) { next.text == text }
  }

  loop {
    invariant feed.last_sent == old feed.last_sent or is_sent(feed.last_sent)

    if database.state().has_notice(feed.agent, feed.last_sent) {
      send_next(edit connection, edit feed)
    }

    news = database.watch(state => state.has_notice(feed.agent, feed.last_sent)) catch _ {
      fail listener.EndReason.aborted
    }

    connection.mark_idle()
    line = connection.read_line_or(max_line_size, news.key, () => news.is_due()) catch :closed {
      send_rest(edit connection, edit feed)
      fail listener.EndReason.closed
    }

    return line else continue
  }
}

// Sends all that's waiting now, to a client that has closed its sending side and may still be
// reading.
fn send_rest(edit connection: listener.Connection, edit feed: Feed) {
  newest = database.state().newest_waiting(feed.agent)
  while is_owed_more(database.state(), feed, newest) { send_next(edit connection, edit feed) }
}

// A correction may replace a notice before its turn, and then the client needs the reissue.
fn is_owed_more(saved: State, feed: Feed, newest: Int) -> Bool {
  if feed.last_sent < newest { return saved.has_notice(feed.agent, feed.last_sent) }
  saved.has_reissue(feed.agent, feed.last_sent, newest)
}

fn send_next(edit connection: listener.Connection, edit feed: Feed) {
  // When a notice begins, no table has been corrected since it was composed.
  claim before send(_, text) {
    last compose_next returned some(next)
      and next.text == text
      and last Database<State>.state returned saved
      and saved.correction_count == next.corrections
  }

  composed = slots.run_when_free(
    "notices",
    () => memory.notices_at_once(),
    forever,
    () => compose_next(feed),
  ) else fail listener.EndReason.aborted

  // A client that stops reading holds its text, which mustn't keep others from theirs for long.
  connection.write_timeout = if memory.is_short() { 5s } else { none }

  // If a table was corrected meanwhile, the text may be false. The caller then asks again.
  if composed is some(next) and next.corrections == database.state().correction_count {
    send(edit connection, next.text)
    feed.last_sent = next.number
  }
}

data ComposedNotice { number: Int, text: Text, corrections: Int }

// Returns none if no notice is waiting, as when another connection has just acknowledged it.
fn compose_next(feed: Feed) -> ComposedNotice? {
  // It's a notice from the agent's inbox, composed by the saved editions.
  claim if succeeds and result is some(composed) {
    any State.next_notice returned some(notice) {
      notice.number == composed.number
        and any Database<State>.state returned saved {
          saved.correction_count == composed.corrections
            and is_notice(composed.text, saved.spec_history(), notice)
        }
    }
  }

  (notice, history, corrections) = {
    saved = database.state()
    (try saved.next_notice(feed.agent, feed.last_sent), saved.history(), saved.correction_count)
  }

  text = cores.compute(() => notices.compose(history, notice)) else fail listener.EndReason.aborted
  prove is_notice(text, history, notice)
  ComposedNotice { number: notice.number, text, corrections }
}

pub spec fn is_sent(number: Int) -> Bool {
  any compose_next returned some(next) { next.number == number and send(_, next.text) returned _ }
}
