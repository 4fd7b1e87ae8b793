// Handles one connection: it reads the requests and sends the replies.
import net
import tasks
import server/listener
import ./catalog { Catalog }
import ./protocol { Closing, Reply }
import ./session { Session }

const max_line_size = 64 << 10

pub const options: listener.Options = listener.Options {
  shutdown_timeout: 4s,
  files_per_connection: 0,
  limits: tasks.Limits { cpu: :per_slice(10s), memory: (1 << 20) + 16 * max_line_size },
}

pub fn handle_connection(edit connection: listener.Connection, hotels: Catalog) {
  var session = Session(hotels)
  loop {
    connection.mark_idle()  // A shutdown doesn't wait for a connection that is between requests.
    line = connection.read_line(max_line_size)

    // A bad line closes the connection, since the client may be speaking some other protocol.
    request = protocol.parse(line) else return connection.send(closing_line("bad_request"))
    if session.handle(request) is some(reply) { connection.send(reply.line()) }
    while not session.is_idle() {
      if session.step() is some(reply) { connection.send(reply.line()) }
    }
  }
}

fn closing_line(reason: Str) -> Text { Reply.closing(Closing { reason }).line() }

pub fn send_goodbye(socket: net.Conn, reason: listener.EndReason) {
  word = match reason {
    :full => "full"
    :idle => "idle"
    :draining => "shutting_down"
    :too_long => "line_too_long"
    :stopped(_) | :closed | :aborted => return
  }

  _ = Net.write(socket, closing_line(word))
}
