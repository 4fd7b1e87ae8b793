// Handles one connection. It alternates between reading the requests that have arrived and a short
// batch of work, so a cancel or a new search is noticed within a batch.
//
// An update's line is read by lines.stet and decoded by protocol.stet. It then waits in a Backlog
// until saved.stet has saved it, and the Responder sends its reply.
import net
import tasks
import server/listener { Connection, EndReason }
import ./backlog { Backlog }
import ./catalog { Catalog }
import ./lines
import ./protocol { Closing, ClosingReason, Reply, Update }
import ./responder { Responder, batch_size }

// The memory limit leaves room for a full line of year-long searches.
pub const options: listener.Options = listener.Options {
  shutdown_timeout: 4s,
  files_per_connection: 0,
  memory_per_connection: 16 << 20,  // for a busy one, at ordinary stays
  limits: tasks.Limits { cpu: :per_slice(10s), memory: 256 << 20 },
}

// `newest` and `save` do as they do in saved.stet.
pub fn handle_connection(
  edit connection: Connection,
  newest: fn() -> Frozen<Catalog>,
  save: concurrent fn([read Update]) -> List<Reply>?,
) {
  var reader = lines.Reader(), responder = Responder()
  loop {
    if responder.is_idle() {
      connection.mark_idle()  // A shutdown doesn't wait for a connection with no open search.
      if not reader.wait_for_line(edit connection) { fail EndReason.closed }
    } else {
      // A client that has closed its sending side still gets the rest of its replies.
      reader.poll(edit connection)
    }

    var backlog = Backlog()
    problem = read_requests(edit connection, reader, edit responder, edit backlog)
    if not backlog.is_empty() {
      // An update that finds memory full mustn't cost the client its connection.
      responder.limit_input_for_updates()
      replies = responder.search_during(edit connection, newest, () => backlog.save_by(save))
      backlog.release(replies, edit responder)
    }

    // A bad line closes the connection, since the client may be speaking some other protocol.
    if problem is some(reason) { return responder.send_closing(edit connection, reason) }

    responder.run_batch(newest())
    responder.send_batch(edit connection)
  }
}

// Takes up to a batch of the lines that have arrived. At one that isn't a request, it stops and
// says what's wrong.
fn read_requests(
  edit connection: Connection,
  reader: lines.Reader,
  edit responder: Responder,
  edit backlog: Backlog,
) -> ClosingReason? {
  while reader.has_line(connection) and responder.unsent_size() + backlog.byte_count < batch_size {
    line = reader.read_line(edit connection) catch :too_long { return :line_too_long }
    request = protocol.parse(line) else return :bad_request
    backlog.hold_or_answer(request, line.size, edit responder)
  }

  none
}

pub fn send_goodbye(socket: net.Conn, why: EndReason) {
  reason: ClosingReason = match why {
    :full => :full
    :idle => :idle
    :draining => :shutting_down
    :too_long => :line_too_long
    :stopped(_) | :closed | :aborted => return
  }

  _ = Net.write(socket, Reply.closing(Closing { reason }).line())
}
