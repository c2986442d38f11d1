// Sends text on a connection, and reads a table from one.
import server/listener
import ./protocol { max_line_size }

const max_table_size = 2 << 20

// A command returns its reply's text, unless it has had to send it in pieces.
pub type Reply = text(Text) | already_sent

// Reads while it writes, since a client may be stuck sending ACKs until they're taken.
pub fn send(edit connection: listener.Connection, text: Str) {
  connection.send_while_reading(text, max_line_size)
}

// Reads the lines up to END.
pub fn read_table(edit connection: listener.Connection) -> List<List<u8>> {
  var lines = List<List<u8>>(), size = 0
  loop {
    line = connection.read_line(max_line_size)
    if protocol.is_table_end(line) { return lines }
    size += line.size + 1
    if size > max_table_size { fail listener.EndReason.too_long }
    lines.push(line)
  }
}
