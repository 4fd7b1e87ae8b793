// The open searches of one connection. They take turns, a hotel at a time, so a short search isn't
// held up by a long one. Nothing here waits or touches the socket.
import ./catalog { Catalog }
import ./protocol {
  Ending, Notice, OfferReply, Query, Refusal, RefusalReason, Reply, Request, SearchId,
}
import ./search { Search }

// A running search holds a floor for each hotel in its city, so the rest wait in line to start.
const max_running = 128
const max_open = 10_000

data Running { id: SearchId, search: Search }

pub type Session {
  hotels: read Catalog,
  open: Set<Text> = Set(),  // the ids of the searches that are waiting or running
  waiting: Deque<Query> = Deque(),
  running: Deque<Running> = Deque(),
}

pub fn Session.new(hotels: Catalog) -> Session { Session { hotels } }

pub fn Session.is_idle(self) -> Bool { @open.is_empty() }

// Takes a request, and returns the reply if it has one right away.
pub fn Session.handle(edit self, take request: Request) -> Reply? {
  match take request {
    :search(query) => @begin(query)
    :cancel(id) => @cancel(id)
    :invalid(id, why) => refusal(id, :invalid, why)
  }
}

fn Session.begin(edit self, take query: Query) -> Reply? {
  if @open.has(query.id) {
    return refusal(query.id, :duplicate_id, "a search with this id is open")
  }

  if @open.size >= max_open {
    return refusal(query.id, :busy, "{max_open} searches are open")
  }

  @open.add(query.id)
  @waiting.push_back(query)
  none
}

fn refusal(id: SearchId, reason: RefusalReason, message: Str) -> Reply {
  :refused(Refusal { id, reason, message })
}

// A cancel can cross with the search's `done`. It then gets no reply, so that a search has just one
// last message.
fn Session.cancel(edit self, id: SearchId) -> Reply? {
  if not @open.has(id) { return none }

  @open.swap_remove(id)
  running_before = @running.size
  @running.retain(each => each.id != id)
  if @running.size == running_before { @waiting.retain(query => query.id != id) }
  :canceled(Ending { id })
}

// Gives the next search its turn, and returns what it has to say, if anything. A search that starts
// has its first turn at once.
pub fn Session.step(edit self) -> Reply? {
  var turn = try (@start_next() else @running.pop_front())
  id = turn.id
  reply: Reply? = match take turn.search.next() {
    :offer(offer) => :offer(OfferReply { id, offer })
    :no_offer => none
    :settled(top, unfinished) => :settled(Notice { id, top, unfinished })
    :done => {
      @open.swap_remove(id)
      return :done(Ending { id })
    }
  }

  @running.push_back(turn)
  reply
}

fn Session.start_next(edit self) -> Running? {
  if @running.size >= max_running { return none }
  Query { id, city, stay, top } = try @waiting.pop_front()
  Running { id, search: Search(@hotels.hotels_in(city), stay, top) }
}
