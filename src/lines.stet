// Reads a connection's lines. The last one needs no newline if the client closes its sending side.
import server/listener { Connection, EndReason }

const max_line_size = 128 << 10

// `has_ended` means that the client has closed its side, and all that it sent has been buffered.
pub type Reader { has_ended: Bool = false }

pub fn Reader.new() -> Reader { Reader {} }

// Returns whether `read_line` would return or fail without waiting.
pub fn Reader.has_line(self, connection: Connection) -> Bool {
  connection.buffered().has('\n')
    or is_full(connection)
    or (@has_ended and connection.buffered_size() > 0)
}

// Whether the buffer has more than the longest line and a CR.
fn is_full(connection: Connection) -> Bool { connection.buffered_size() > max_line_size + 1 }

pub fn Reader.read_line(self, edit connection: Connection) -> List<u8> {
  if not @has_ended or connection.buffered().has('\n') {
    return connection.read_line(max_line_size)
  }

  var line = connection.read_some(max_line_size + 2)
  if line.ends_with("\r") { _ = line.pop() }
  if line.size > max_line_size { fail EndReason.too_long }
  line
}

// Returns false if there will be no more lines.
pub fn Reader.wait_for_line(edit self, edit connection: Connection) -> Bool {
  while not @has_ended and not @has_line(connection) { @receive(edit connection) }
  @has_line(connection)
}

// Takes in what has arrived, without waiting. `Connection.wait_for` won't do for this, since it
// reads only 64 KB ahead, and nothing more once it has seen a close behind that.
pub fn Reader.poll(edit self, edit connection: Connection) {
  while not @has_ended and not is_full(connection) and Net.peek(connection.socket) is not :quiet {
    @receive(edit connection)
  }
}

fn Reader.receive(edit self, edit connection: Connection) {
  connection.fill_buffer() catch :closed { @has_ended = true }
}
