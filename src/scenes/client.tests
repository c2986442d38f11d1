// How the scenes talk to the broker.
import net
import tasks
import server/scenarios { close, kill, start, write_bytes }

// Sends lines on the named connection, which stays open, and returns the lines that come back.
pub fn send(connection: Str, lines: Str) -> Text {
  write_bytes(connection, "{lines}\n", 10s).bytes().utf8_lossy().trim_end()
}

pub fn receive(connection: Str) -> Text {
  write_bytes(connection, "", 10s).bytes().utf8_lossy().trim_end()
}

pub fn token_of(name: Str) -> Text { "token-made-up-for-{name.replace(" ", "-")}" }

// Returns the setting that gives tokens to just these agents.
pub fn tokens_for(names: [Text]) -> Text {
  pairs = names.map(name => "{name}:{token_of(name)}")
  "AGENT_TOKENS={if pairs.is_empty() { "\{}" } else { pairs.join(",") }}"
}

pub fn sign_in_staff(connection: Str) {
  expect send(connection, "STAFF token-made-up-for-desk") == "OK"
}

pub fn sign_in_agent(connection: Str, name: Str) {
  expect send(connection, "AGENT {token_of(name)}") == "OK"
}

// Restarts with tokens for just these agents, and signs the desk in again.
pub fn restart_with(names: [Text]) {
  kill()
  start([tokens_for(names)])
  close("desk")
  sign_in_staff("desk")
}

// Returns a request and its table, whose rows are given with semicolons between them.
pub fn table_request(request: Str, table: Str) -> Text {
  "{request}\n{table.replace("; ", "\n")}\nEND"
}

pub fn correction(edition: Str, table: Str) -> Text { table_request("CORRECT {edition}", table) }

pub fn correct(edition: Str, table: Str) -> Text { send("desk", correction(edition, table)) }

// Returns the numbers of the notices in what a client was sent.
pub fn numbers_in(text: Str) -> List<Int> {
  text.lines().filter_map(line => try (try line.strip_prefix("NOTICE ")).cut(' ').0.to_int())
}

// Returns the notices that an agent gets on a new connection.
pub fn inbox_of(agent: Str) -> Text {
  sign_in_agent("check", agent)
  text = send("check", "LISTEN")
  close("check")
  text.trim_prefix("OK").trim()
}

pub fn waiting_for(agent: Str) -> List<Int> { numbers_in(inbox_of(agent)) }

// Sends just this text on a new connection, in one piece, and closes the sending side.
pub fn pipe_text(text: Str) -> net.Conn {
  socket = net.connect("127.0.0.1", 8090)
  socket.add(text)
  Net.shutdown(socket)
  socket
}

// The same, for an agent's sign-in and these lines.
pub fn pipe(agent: Str, lines: Str) -> net.Conn { pipe_text("AGENT {token_of(agent)}\n{lines}\n") }

// Returns the lines that arrive before the broker closes the connection, and fails if it's reset.
pub fn read_to_end(socket: net.Conn) -> Text {
  var bytes = List<u8>()
  while tasks.limit_waits(10s, () => socket.next()) is some(more) { bytes.append(more) }

  bytes.utf8_lossy().trim_end()
}
