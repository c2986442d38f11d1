// Signs a client in, and passes each request to its role's commands. A write gets its reply only
// once it's on disk, and a read sees only what's on disk.
import error
import server/listener
import server/saved_state { Database, Store }
import ./access { Caller, Tokens }
import ./agent_commands { respond_to_agent }
import ./closing
import ./feeds { Feed, is_feed_of, is_sent }
import ./listings
import ./protocol { Request, max_line_size }
import ./rejection { Rejection }
import ./room
import ./staff_commands { respond_to_staff }
import ./state { State, database }
import ./wire { Reply, send }
import ./writes

const max_sign_in_size = 1_024

pub fn handle_connection(edit connection: listener.Connection, tokens: Tokens) {
  claim never uses Store except [Database.state, Database.watch, writes.save]

  // Every request is made as whoever the connection's token showed it to be.
  claim before respond(caller: asker) {
    any Tokens.sign_in returned :valid(caller) { caller == asker }
  }

  // An agent who has a token is never removed.
  claim before writes.save(write) {
    if write is :remove(agent, _) { not tokens.has_agent(agent) }
  }

  // Only that agent's subscriptions and notices are read for it.
  claim before listings.subscriptions(_, agent) { is_signed_in(agent) }
  claim before State.has_notice(_, agent, _) { is_signed_in(agent) }
  claim before State.next_notice(_, agent, _) { is_signed_in(agent) }
  claim before State.newest_waiting(_, agent) { is_signed_in(agent) }
  claim before State.has_reissue(_, agent, _, _) { is_signed_in(agent) }

  // Whatever the client asks for, it reads on only from the start or from a notice that it has
  // sent.
  claim before State.has_notice(_, _, after) { after == 0 or is_sent(after) }
  claim before State.next_notice(_, _, after) { after == 0 or is_sent(after) }

  sign_in_and_serve(edit connection, tokens) catch reason {
    closing.answer_or_pass_on(edit connection, reason)
  }

  closing.hang_up(edit connection)
}

fn sign_in_and_serve(edit connection: listener.Connection, tokens: Tokens) {
  connection.mark_idle()
  line = connection.read_line(max_sign_in_size)
  match tokens.sign_in(connection.socket, line) {
    :valid(:staff) => serve(edit connection, tokens, :staff)
    :valid(:agent(name)) => {
      served = room.seat_agent(name, () => serve(edit connection, tokens, :agent(name)))
      if served is none { connection.send("ERR busy\n") }
    }
    :invalid => connection.send("ERR denied\n")
    :try_later => connection.send("ERR busy\n")
  }
}

spec fn is_signed_in(agent: Str) -> Bool {
  any Tokens.sign_in returned :valid(:agent(name)) { name == agent }
}

fn serve(edit connection: listener.Connection, tokens: Tokens, caller: Caller) {
  var feed: Feed? = none
  send(edit connection, "OK\n")
  loop {
    invariant is_feed_of(feed, caller)
    invariant if feed is some(listening) {
      listening.last_sent == 0 or is_sent(listening.last_sent)
    }

    connection.mark_idle()
    line = if edit feed is some(listening) {
      feeds.push_until_line(edit connection, edit listening) catch reason {
        closing.reset_if_owed(connection.socket, listening, reason)
        fail reason
      }
    } else {
      connection.read_line(max_line_size)
    }

    reply: Reply = {
      // The client may be speaking another protocol, so its later lines mustn't run as commands.
      request = protocol.parse_request(line) else return send(edit connection, "ERR unknown\n")
      respond(edit connection, tokens, caller, edit feed, request)
    } catch e {
      match e {
        Rejection(reason) => :text("ERR {reason.words()}\n")
        error.Error(failure) => {
          Log.line("can't save a change: {failure}")
          :text("ERR down\n")
        }
        listener.EndReason(reason) => fail reason
      }
    }

    if reply is :text(text) { send(edit connection, text) }
  }
}

fn respond(
  edit connection: listener.Connection,
  tokens: Tokens,
  caller: Caller,
  edit feed: Feed?,
  request: Request,
) -> Reply {
  // An agent's request never gets to the staff's commands, and acts only in that agent's name.
  claim if caller is not :staff { respond_to_staff never called }
  claim before respond_to_agent(agent: name) { caller is :agent(signed_in) and signed_in == name }
  claim if is_feed_of(old feed, caller) { is_feed_of(feed, caller) }

  // LISTEN starts from the oldest notice, and no other request moves the feed.
  claim if caller is :agent(_) and request is :agent(:listen) {
    feed?.last_sent == 0
  } else {
    feed == old feed
  }

  // Each command gets the request that was made.
  claim before respond_to_staff(request: command) { request == :staff(command) }
  claim before respond_to_agent(request: command) { request == :agent(command) }

  match (caller, request) {
    (_, :query(query)) => :text(listings.answer(database.state(), query))
    (:staff, :staff(command)) => respond_to_staff(edit connection, tokens, command)
    (:agent(name), :agent(command)) =>
      :text(respond_to_agent(edit connection, name, edit feed, command))
    (:staff, :agent(_)) | (:agent(_), :staff(_)) => fail Rejection.forbidden
  }
}
