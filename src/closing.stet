// How a connection ends, with an ordinary close or a reset.
//
// Only an ordinary close tells a script that it has its whole inbox. So from LISTEN on, every
// ending is a reset (`reset_by_default`), including a crash, a panic and a client that stops
// reading. There are three exceptions:
// - The client closes its sending side. feeds.stet sends the rest of its inbox, and we `hang_up`.
// - It's sent an error that closes the connection, which says why. We `hang_up` at once.
// - It's between requests at a shutdown, or is too slow to send one. server/listener then closes
//   the connection, so we have to `reset_if_owed` first.
import net
import server/listener
import ./feeds { Feed }
import ./room
import ./state { database }

// From now on, only `Net.shutdown` gives an ordinary close.
pub fn reset_by_default(socket: net.Conn) { Net.reset_on_close(socket) }

// Resets a connection that would get an ordinary close while it has a notice still to come.
pub fn reset_if_owed(socket: net.Conn, feed: Feed, reason: listener.EndReason) {
  if reason is not :draining | :idle { return }
  if database.state().has_notice(feed.agent, feed.last_sent) { net.reset(socket) }
}

// Returns if it's for us to `hang_up`, and otherwise fails, which leaves the ending to
// server/listener.
pub fn answer_or_pass_on(edit connection: listener.Connection, reason: listener.EndReason) {
  match reason {
    :too_long => {
      connection.write_timeout = 1s  // It no longer counts among the agents, so it mustn't stay.
      connection.send("ERR too-long\n")
    }
    :closed => {}
    :full | :idle | :draining | :stopped(_) | :aborted => fail reason
  }
}

// Ends the connection with an ordinary close, after all that it's been sent.
pub fn hang_up(edit connection: listener.Connection) {
  connection.flush()
  connection.mark_idle()
  Net.shutdown(connection.socket)
  room.linger(connection.socket)
  Net.close(connection.socket)
}

// server/listener calls this before it ends a connection itself.
pub fn send_goodbye(socket: net.Conn, reason: listener.EndReason) {
  match reason {
    :full => _ = Net.write(socket, "ERR busy\n")
    :draining | :idle | :stopped(_) | :too_long | :closed | :aborted => {}
  }
}
