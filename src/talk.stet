// Handles one connection. A write gets its reply only once it's on disk, and a read sees only
// what's on disk.
import cores
import error
import net
import server/listener
import server/rules
import ./access { Caller, Tokens }
import ./notices
import ./protocol { AgentRequest, Query, Request, StaffRequest }
import ./rejection { Rejection }
import ./state { database }

const max_sign_in_size = 1_024
const max_line_size = 64 << 10
const max_table_size = 2 << 20

pub const options: listener.Options = listener.Options {
  idle_timeout: 5m,
  request_read_timeout: 30s,
  shutdown_timeout: 4s,
  files_per_connection: 0,
  memory_per_connection: 4 * max_line_size,
}

pub fn handle_connection(edit connection: listener.Connection, tokens: Tokens) {
  connection.mark_idle()
  line = connection.read_line(max_sign_in_size)
  match tokens.sign_in(connection.socket, line) {
    :valid(caller) => serve(edit connection, caller)
    :invalid => connection.send("ERR denied\n")
    :try_later => connection.send("ERR busy\n")
  }
}

pub fn send_goodbye(socket: net.Conn, reason: listener.EndReason) {
  match reason {
    :full => _ = Net.write(socket, "ERR busy\n")
    :too_long => _ = Net.write(socket, "ERR too-long\n")
    :draining | :idle | :stopped(_) | :closed | :aborted => {}
  }
}

// How far a listening connection has got through an agent's inbox. Circulars are numbered in the
// order that they're saved, so none can turn up behind it.
data Feed { agent: Text, last_sent: Int = 0 }

fn serve(edit connection: listener.Connection, caller: Caller) {
  var feed: Feed? = none
  send(edit connection, "OK\n")
  loop {
    connection.mark_idle()
    line = if edit feed is some(listening) {
      push_until_line(edit connection, edit listening)
    } else {
      connection.read_line(max_line_size)
    }

    reply = {
      // The client may be speaking another protocol, so its later lines mustn't run as commands.
      request = protocol.parse_request(line) else return send(edit connection, "ERR unknown\n")
      respond(edit connection, caller, edit feed, request)
    } catch e {
      match e {
        Rejection(reason) => "ERR {reason.words()}\n"
        error.Error(failure) => {
          Log.line("can't save a change: {failure}")
          "ERR down\n"
        }
        listener.EndReason(reason) => fail reason
      }
    }

    send(edit connection, reply)
  }
}

// Sends the agent's notices as they fall due, and returns the next line from the client. They wait
// in the store, so a client that reads slowly holds nobody up and misses nothing.
fn push_until_line(edit connection: listener.Connection, edit feed: Feed) -> List<u8> {
  loop {
    if database.state().next_notice(feed.agent, feed.last_sent) is some(notice) {
      history = database.state().history()
      text =
        cores.compute(() => notices.write(history, notice)) else fail listener.EndReason.aborted
      send(edit connection, text)
      feed.last_sent = notice.number
    }

    news = database.watch(
      state => state.next_notice(feed.agent, feed.last_sent) is not none
    ) catch _ {
      fail listener.EndReason.aborted
    }

    connection.mark_idle()
    return connection.read_line_or(max_line_size, news.key, () => news.is_due()) else continue
  }
}

// Reads while it writes, since a client may be stuck sending ACKs until they're taken.
fn send(edit connection: listener.Connection, text: Str) {
  connection.send_while_reading(text, max_line_size)
}

fn respond(
  edit connection: listener.Connection,
  caller: Caller,
  edit feed: Feed?,
  request: Request,
) -> Text {
  // An agent's request never gets to the staff's commands, and acts only in that agent's name.
  claim if caller is not :staff { respond_to_staff never called }
  claim before respond_to_agent(agent: name) { caller is :agent(signed_in) and signed_in == name }

  match (caller, request) {
    (_, :query(query)) => answer(query)
    (:staff, :staff(command)) => respond_to_staff(edit connection, command)
    (:agent(name), :agent(command)) => respond_to_agent(edit connection, name, edit feed, command)
    (:staff, :agent(_)) | (:agent(_), :staff(_)) => fail Rejection.forbidden
  }
}

fn answer(query: Query) -> Text {
  match query {
    :editions => listing(database.state().history().map(edition => "{edition.name}"))
    :codes(name) => listing(database.state().edition(name).codes.map(code => "{code}").sorted())
  }
}

fn respond_to_staff(edit connection: listener.Connection, request: StaffRequest) -> Text {
  match request {
    :edition(name, after) => {
      rows = protocol.parse_table(read_table(edit connection))
      database.change(rules.no_caller(), (state, _) => state.add_edition(name, after, rows))
      "OK\n"
    }
    :publish(reference, edition, codes, wording) => {
      number = database.change(rules.no_caller(), (state, _) => {
        state.publish(reference, edition, codes, wording)
      })

      "OK {number}\n"
    }
  }
}

fn respond_to_agent(
  edit connection: listener.Connection,
  agent: Str,
  edit feed: Feed?,
  request: AgentRequest,
) -> Text {
  match request {
    :subscribe(edition, codes) => {
      database.change(rules.no_caller(), (state, _) => state.subscribe(agent, edition, codes))
      "OK\n"
    }
    :unsubscribe(edition, codes) => {
      database.change(rules.no_caller(), (state, _) => state.unsubscribe(agent, edition, codes))
      "OK\n"
    }
    :subscriptions => {
      saved = database.state()
      history = saved.history()
      listing(saved.subscriptions(agent).map(held => "{history[held.edition].name} {held.code}"))
    }
    :listen => {
      feed = Feed { agent }
      connection.idle_timeout = forever  // Circulars can be weeks apart.
      "OK\n"
    }
    :acknowledge(number) => {
      database.change(rules.no_caller(), (state, _) => state.acknowledge(agent, number))
      "OK\n"
    }
  }
}

// Reads the lines up to END.
fn read_table(edit connection: listener.Connection) -> List<List<u8>> {
  var lines = List<List<u8>>(), size = 0
  loop {
    line = connection.read_line(max_line_size)
    if line.trim() == "END" { return lines }
    size += line.size + 1
    if size > max_table_size { fail listener.EndReason.too_long }
    lines.push(line)
  }
}

fn listing(lines: [Text]) -> Text {
  var reply = "OK {lines.size}\n"
  for line in lines { reply.add("{line}\n") }

  reply
}
