// Handles one connection: it reads the requests and sends the replies.
import net
import tasks
import server/listener
import ./catalog { Catalog }
import ./protocol { Closing, Ending, Notice, OfferReply, Query, Refusal, Reply }
import ./search { Search }

const max_line_size = 64 << 10

pub const options: listener.Options = listener.Options {
  shutdown_timeout: 4s,
  files_per_connection: 0,
  limits: tasks.Limits { cpu: :per_slice(10s), memory: (1 << 20) + 16 * max_line_size },
}

pub fn handle_connection(edit connection: listener.Connection, hotels: Catalog) {
  loop {
    connection.mark_idle()  // A shutdown doesn't wait for a connection that is between requests.
    line = connection.read_line(max_line_size)

    // A bad line closes the connection, since the client may be speaking some other protocol.
    request = protocol.parse(line) else return connection.send(closing_line("bad_request"))
    match request {
      :search(query) => send_offers(edit connection, hotels, query)
      :invalid(id, why) => {
        connection.send(Reply.refused(Refusal { id, reason: :invalid, message: why }).line())
      }
    }
  }
}

fn send_offers(edit connection: listener.Connection, hotels: Catalog, query: Query) {
  var search = Search(hotels.hotels_in(query.city), query.stay, query.top)
  loop {
    reply: Reply = match search.next() {
      :offer(offer) => :offer(OfferReply { id: query.id, offer })
      :no_offer => continue
      :settled(top, unfinished) => :settled(Notice { id: query.id, top, unfinished })
      :done => return connection.send(Reply.done(Ending { id: query.id }).line())
    }

    connection.send(reply.line())
  }
}

fn closing_line(reason: Str) -> Text { Reply.closing(Closing { reason }).line() }

pub fn send_goodbye(socket: net.Conn, reason: listener.EndReason) {
  word = match reason {
    :full => "full"
    :idle => "idle"
    :draining => "shutting_down"
    :too_long => "line_too_long"
    :stopped(_) | :closed | :aborted => return
  }

  _ = Net.write(socket, closing_line(word))
}
