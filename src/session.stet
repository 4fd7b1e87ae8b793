// The open searches of one connection. They take turns, a hotel at a time, so a short search isn't
// held up by a long one. Nothing here waits or touches the socket.
import ./catalog { Catalog, Version }
import ./protocol { Ending, Notice, OfferReply, Query, Reply, SessionRequest, SearchId, refusal }
import ./search { Event, Search }

// A running search holds a floor for each hotel in its city, so the rest wait in line to start.
const max_running = 128
const max_open = 10_000

// `version` is that of the search's hotels.
data Running { id: SearchId, version: Version, search: Search }

pub type Session {
  open: Set<Text> = Set(),  // the ids of the searches that are waiting or running
  waiting: Deque<Query> = Deque(),
  running: Deque<Running> = Deque(),
}
  // Each open id has one search, which is either waiting or running, and no other id has any.
  claim @waiting.items().all_distinct(query => query.id)
  claim @running.items().all_distinct(each => each.id)
  claim every query in @waiting {
    @open.has(query.id) and every each in @running { each.id != query.id }
  }
  claim every each in @running { @open.has(each.id) }
  claim every id in @open {
    (any query in @waiting { query.id == id }) or any each in @running { each.id == id }
  }
  claim @running.size <= 128 and @open.size <= 10_000

pub fn Session.new() -> Session {
  claim result.open.size == 0

  Session {}
}

pub fn Session.is_idle(self) -> Bool {
  claim result == (@waiting.size == 0 and @running.size == 0)

  @open.is_empty()
}

// Takes a request, and returns the reply if it has one right away.
pub fn Session.handle(edit self, take request: SessionRequest) -> Reply? {
  // A search goes to the back of the line, unless its id is in use or the connection is full.
  claim if old request is :search(query) {
    if (old @open).has(query.id) or old @open.size == 10_000 {
      result is some(:refused(refused)) and refused.id == query.id and identical(self, old self)
    } else {
      result is none
        and identical(@waiting.items(), old @waiting.items() + [query])
        and @differs_only_in(old self, query.id)
    }
  }

  // A cancel ends its own search, with a last message only if that was open.
  claim if old request is :cancel(id) {
    not @open.has(id)
      and @differs_only_in(old self, id)
      and if (old @open).has(id) {
        result is some(:canceled(ending)) and ending.id == id
      } else {
        result is none
      }
  }

  claim if old request is :invalid(id, _) {
    result is some(:refused(refused)) and refused.id == id and identical(self, old self)
  }

  match take request {
    :search(query) => @begin(query)
    :cancel(id) => @cancel(id)
    :invalid(id, why) => refusal(id, :invalid, why)
  }
}

fn Session.begin(edit self, take query: Query) -> Reply? {
  if @open.has(query.id) {
    return refusal(query.id, :duplicate_id, "a search with this id is open")
  }

  if @open.size >= max_open {
    return refusal(query.id, :busy, "{max_open} searches are open")
  }

  @open.add(query.id)
  @waiting.push_back(query)
  none
}

// A cancel can cross with the search's `done`. It then gets no reply, so that a search has just one
// last message.
fn Session.cancel(edit self, id: SearchId) -> Reply? {
  if not @open.has(id) { return none }

  @open.swap_remove(id)
  running_before = @running.size
  @running.retain(each => each.id != id)
  if @running.size == running_before { @waiting.retain(query => query.id != id) }
  :canceled(Ending { id })
}

// Starts the first waiting search if there's room, behind those that are running. Then it gives the
// first of those its turn, and returns what that has to say, if anything. Only a search that starts
// looks at `newest`, and it keeps that version to its end.
pub fn Session.step(edit self, newest: Catalog) -> Reply? {
  // **No running search is passed over.** Each step moves it up a place until it has its turn, and
  // no request moves it back. So it waits for fewer than 128 steps, whatever else is sent.
  claim every at in 1..old @running.size {
    @running.items().get(at - 1)?.id == (old @running).items()[at].id
  }

  // **Searches start in the order that they came,** as soon as there's room.
  claim identical(@waiting.items(), (old @waiting).items()[(old self).starting(newest).size..])

  // **Only an open search speaks,** under its own id, and its `done` closes it and no other.
  claim if (old self).lineup(newest).first() is some(turn) {
    (old @open).has(turn.id)
      and @has_same_ids_but(old self, turn.id)
      and (if result is some(reply) { is_about(reply, turn.id) })
      and @open.has(turn.id) == (result is not some(:done(_)))
  } else {
    old @open.size == 0 and result is none and @open.size == 0
  }

  // **It says what it would say alone,** at the version that it started with, and then goes to the
  // back. The others don't change.
  claim if (old self).lineup(newest).first() is some(turn) {
    (after, event) = take_turn(turn.search)
    others = (old self).lineup(newest)[1..]
    tells(result, event, turn.version)
      and if event is :done {
        identical(@running.items(), others)
      } else {
        identical(@running.items(), others + [Running { ..turn, search: after }])
      }
  }

  if @running.size < max_running and @waiting.pop_front() is some(Query { id, city, stay, top }) {
    search = Search(newest.hotels_in(city), stay, top)
    @running.push_back(Running { id, version: newest.version, search })
  }

  var turn = try @running.pop_front()
  id = turn.id
  version = turn.version
  reply: Reply? = match take turn.search.next() {
    :offer(offer) => :offer(OfferReply { id, version, offer })
    :no_offer => none
    :settled(top, unfinished) => :settled(Notice { id, version, top, unfinished })
    :done => {
      @open.swap_remove(id)
      return :done(Ending { id })
    }
  }

  @running.push_back(turn)
  reply
}

// ## For the claims alone

// **Searches don't disturb each other.** Apart from the one with this id, the same searches are
// open, each just where it was in its work and in the line.
spec fn Session.differs_only_in(self, before: Session, id: Str) -> Bool {
  @has_same_ids_but(before, id)
    and identical(
      @waiting.items().filter(query => query.id != id),
      before.waiting.items().filter(query => query.id != id),
    )
    and identical(
      @running.items().filter(each => each.id != id),
      before.running.items().filter(each => each.id != id),
    )
}

spec fn Session.has_same_ids_but(self, before: Session, id: Str) -> Bool {
  every other: Text { other == id or @open.has(other) == before.open.has(other) }
}

// The searches in the order of their turns, with any that the next step starts.
spec fn Session.lineup(self, newest: Catalog) -> [Running] { @running.items() + @starting(newest) }

// The search that the next step starts, if any, which is of the city and stay that were asked for.
// Its hotels are those of the version that it names.
fn Session.starting(self, newest: Catalog) -> List<Running> {
  if @running.size < 128 and @waiting.first() is some(query) {
    search = Search(newest.hotels_in(query.city), query.stay, query.top)
    [Running { id: query.id, version: newest.version, search }]
  } else {
    []
  }
}

spec fn is_about(reply: Reply, id: Str) -> Bool {
  match reply {
    :offer(made) => made.id == id
    :settled(notice) => notice.id == id
    :done(ending) => ending.id == id
    :canceled(_) | :updated(_) | :refused(_) | :closing(_) => false
  }
}

// What a search does with a turn, on its own.
fn take_turn(search: Search) -> (Search, Event) {
  var after = copy search
  event = after.next()
  (after, event)
}

spec fn tells(reply: Reply?, event: Event, version: Version) -> Bool {
  match event {
    :offer(offer) => reply is some(:offer(made)) and made.offer == offer and made.version == version
    :no_offer => reply is none
    :settled(top, unfinished) => reply is some(:settled(notice))
      and notice.top == top
      and notice.unfinished == unfinished
      and notice.version == version
    :done => reply is some(:done(_))
  }
}
