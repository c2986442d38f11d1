// Handles one connection. A write gets its reply only once it's on disk, and a read sees only
// what's on disk.
import error
import net
import server/listener
import server/saved_state { Database, Store }
import ./access { Caller, Tokens }
import ./feeds { Feed, is_feed_of, is_sent }
import ./listings
import ./memory
import ./notice_format { is_notice }
import ./notices
import ./protocol { AgentRequest, Request, StaffRequest, max_line_size }
import ./rejection { Rejection }
import ./room
import ./state { State, database }
import ./wire { send }
import ./writes { Write }

const max_sign_in_size = 1_024

// An inbox can be too large for one change, so it's removed this many notices at a time.
const max_removed = 100

pub fn handle_connection(edit connection: listener.Connection, tokens: Tokens) {
  claim never uses Store except [Database.state, Database.watch, writes.save]

  // Every request is made as whoever the connection's token showed it to be.
  claim before respond(caller: asker) {
    any Tokens.sign_in returned :valid(caller) { caller == asker }
  }

  // An agent who has a token is never removed.
  claim before writes.save(write) {
    if write is :remove(agent, _) { not tokens.has_agent(agent) }
  }

  // Only that agent's subscriptions and notices are read for it.
  claim before listings.subscriptions(_, agent) { is_signed_in(agent) }
  claim before State.has_notice(_, agent, _) { is_signed_in(agent) }
  claim before State.next_notice(_, agent, _) { is_signed_in(agent) }
  claim before State.newest_waiting(_, agent) { is_signed_in(agent) }
  claim before State.has_reissue(_, agent, _, _) { is_signed_in(agent) }

  // Whatever the client asks for, it reads on only from the start or from a notice that it has
  // sent.
  claim before State.has_notice(_, _, after) { after == 0 or is_sent(after) }
  claim before State.next_notice(_, _, after) { after == 0 or is_sent(after) }

  sign_in_and_serve(edit connection, tokens) catch reason {
    match reason {
      :too_long => {
        connection.write_timeout = 1s  // It no longer counts among the agents, so it mustn't stay.
        connection.send("ERR too-long\n")
      }
      :closed => {}
      :full | :idle | :draining | :stopped(_) | :aborted => fail reason
    }
  }

  connection.flush()
  connection.mark_idle()
  room.hang_up(connection.socket)
}

fn sign_in_and_serve(edit connection: listener.Connection, tokens: Tokens) {
  connection.mark_idle()
  line = connection.read_line(max_sign_in_size)
  match tokens.sign_in(connection.socket, line) {
    :valid(:staff) => serve(edit connection, tokens, :staff)
    :valid(:agent(name)) => {
      served = room.seat_agent(name, () => serve(edit connection, tokens, :agent(name)))
      if served is none { connection.send("ERR busy\n") }
    }
    :invalid => connection.send("ERR denied\n")
    :try_later => connection.send("ERR busy\n")
  }
}

spec fn is_signed_in(agent: Str) -> Bool {
  any Tokens.sign_in returned :valid(:agent(name)) { name == agent }
}

pub fn send_goodbye(socket: net.Conn, reason: listener.EndReason) {
  match reason {
    :full => _ = Net.write(socket, "ERR busy\n")
    :draining | :idle | :stopped(_) | :too_long | :closed | :aborted => {}
  }
}

fn serve(edit connection: listener.Connection, tokens: Tokens, caller: Caller) {
  var feed: Feed? = none
  send(edit connection, "OK\n")
  loop {
    invariant is_feed_of(feed, caller)
    invariant if feed is some(listening) {
      listening.last_sent == 0 or is_sent(listening.last_sent)
    }

    connection.mark_idle()
    line = if edit feed is some(listening) {
      feeds.push_until_line(edit connection, edit listening) catch reason {
        if reason is :draining | :idle { reset_if_owed(connection.socket, listening) }
        fail reason
      }
    } else {
      connection.read_line(max_line_size)
    }

    reply = {
      // The client may be speaking another protocol, so its later lines mustn't run as commands.
      request = protocol.parse_request(line) else return send(edit connection, "ERR unknown\n")
      respond(edit connection, tokens, caller, edit feed, request)
    } catch e {
      match e {
        Rejection(reason) => "ERR {reason.words()}\n"
        error.Error(failure) => {
          Log.line("can't save a change: {failure}")
          "ERR down\n"
        }
        listener.EndReason(reason) => fail reason
      }
    }

    send(edit connection, reply)
  }
}

// The listener would end the connection with an ordinary close, and no error to say why.
fn reset_if_owed(socket: net.Conn, feed: Feed) {
  if database.state().has_notice(feed.agent, feed.last_sent) { net.reset(socket) }
}

fn respond(
  edit connection: listener.Connection,
  tokens: Tokens,
  caller: Caller,
  edit feed: Feed?,
  request: Request,
) -> Text {
  // An agent's request never gets to the staff's commands, and acts only in that agent's name.
  claim if caller is not :staff { respond_to_staff never called }
  claim before respond_to_agent(agent: name) { caller is :agent(signed_in) and signed_in == name }
  claim if is_feed_of(old feed, caller) { is_feed_of(feed, caller) }

  // LISTEN starts from the oldest notice, and no other request moves the feed.
  claim if caller is :agent(_) and request is :agent(:listen) {
    feed?.last_sent == 0
  } else {
    feed == old feed
  }

  // Each command gets the request that was made.
  claim before respond_to_staff(request: command) { request == :staff(command) }
  claim before respond_to_agent(request: command) { request == :agent(command) }

  match (caller, request) {
    (_, :query(query)) => listings.answer(database.state(), query)
    (:staff, :staff(command)) => respond_to_staff(edit connection, tokens, command)
    (:agent(name), :agent(command)) => respond_to_agent(edit connection, name, edit feed, command)
    (:staff, :agent(_)) | (:agent(_), :staff(_)) => fail Rejection.forbidden
  }
}

fn respond_to_staff(
  edit connection: listener.Connection,
  tokens: Tokens,
  request: StaffRequest,
) -> Text {
  // It saves just what was asked for, and a write's reply is the one that saving gave.
  claim before writes.save(write) {
    match request {
      :edition(name, after) => {
        any protocol.parse_table returned rows { write == :edition(name, after, rows) }
      }
      :correct(name) => {
        any protocol.parse_table returned rows { write == :correct(name, rows) }
      }
      :publish(reference, edition, codes, wording) => {
        write == :publish(reference, edition, codes, wording)
      }
      :agents => false
      :remove(agent) => write is :remove(removed, _) and removed == agent
    }
  }

  claim if succeeds and request is :edition(..) | :correct(_) | :publish(..) {
    writes.save returned result
  }

  claim if succeeds and request is :remove(agent) { remove(_, agent) returned result }

  match request {
    :edition(name, after) =>
      writes.save(:edition(name, after, protocol.parse_table(wire.read_table(edit connection))))
    :correct(name) => {
      lines = wire.read_table(edit connection)
      _ = database.state().edition(name)  // An unknown edition is refused before a malformed row.
      writes.save(:correct(name, protocol.parse_table(lines)))
    }
    :publish(reference, edition, codes, wording) =>
      writes.save(:publish(reference, edition, codes, wording))
    :agents => {
      send_agents(edit connection, tokens)
      ""
    }
    :remove(agent) => remove(tokens, agent)
  }
}

// Sends a line at a time, since staff need this most when there's no memory for the whole listing.
fn send_agents(edit connection: listener.Connection, tokens: Tokens) {
  saved = database.state()
  send(edit connection, "OK {saved.count_agents()}\n")
  var previous: Text? = none
  while saved.agent_after(previous) is some(agent) {
    send(edit connection, listings.agent_line(saved, tokens, agent))
    previous = agent
  }
}

// The first change drops the subscriptions, so the inbox can't grow while the rest are removed.
fn remove(tokens: Tokens, agent: Str) -> Text {
  // It says OK only once the saved state has nothing of theirs.
  claim if succeeds { last State.has_agent(_, agent) returned false }

  if tokens.has_agent(agent) { fail Rejection.has_token }
  while database.state().has_agent(agent) {
    numbers = database.state().oldest_waiting(agent, max_removed)
    _ = writes.save(:remove(agent, numbers))
  }

  "OK\n"
}

fn respond_to_agent(
  edit connection: listener.Connection,
  agent: Str,
  edit feed: Feed?,
  request: AgentRequest,
) -> Text {
  // It saves just what was asked for, in the agent's own name, and says OK only once that's done.
  claim before writes.save(write) { is_asked(agent, request, write) }
  claim if succeeds and request is not :subscriptions | :listen { writes.save returned result }

  match request {
    :subscribe(edition, codes) => writes.save(:subscribe(agent, edition, codes))
    :unsubscribe(edition, codes) => writes.save(:unsubscribe(agent, edition, codes))
    :subscriptions => listings.subscriptions(database.state(), agent)
    :listen => {
      // Only the close tells a script that it has everything, so even a crash has to be a reset.
      Net.reset_on_close(connection.socket)
      feed = Feed { agent }
      connection.idle_timeout = forever  // Circulars can be weeks apart.
      "OK\n"
    }
    :acknowledge(number) => writes.save(:acknowledge(agent, number))
    :done(reference) => writes.save(:done(agent, reference))
  }
}

spec fn is_asked(agent: Str, request: AgentRequest, write: Write) -> Bool {
  match write {
    :subscribe(name, edition, codes) => name == agent and request == :subscribe(edition, codes)
    :unsubscribe(name, edition, codes) => name == agent and request == :unsubscribe(edition, codes)
    :acknowledge(name, number) => name == agent and request == :acknowledge(number)
    :done(name, reference) => name == agent and request == :done(reference)
    :edition(..) | :correct(..) | :publish(..) | :remove(..) => false
  }
}
