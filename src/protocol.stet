// The messages on a connection. Each is one line of JSON.
import json { Json }
import time { Date }
import ./catalog { Version }
import ./change { Change }
import ./hotel { Name }
import ./offer { Offer }
import ./ranking { Entry, TopCount }
import ./stay { InvalidStay, NightCount, Party, Stay }

// The caller's name for a request of any kind, which every reply to it repeats.
pub type RequestId = Name

// A search's id is also how it's canceled, so no two that are open on a connection can share one.
pub type SearchId = RequestId

// ## Requests

// An update is for the whole server, and waits for the disk. The connection's own session takes any
// other request, and refuses an invalid one of any kind.
pub type Request = for_session(SessionRequest) | update(Update)
pub type SessionRequest = search(Query) | cancel(SearchId) | invalid(id: RequestId, why: Text)

pub data Query { id: SearchId, city: Name, stay: Stay, top: TopCount }
pub type Changes = List<Change> where it.size >= 1, "must list at least one change"
pub data Update { id: RequestId, changes: Changes }

// A request as it's written on its line.
type Message = search(SearchFields) | cancel(Envelope) | update(Update)
Message is Json { tag = :member("type") }

data SearchFields {
  id: SearchId,
  city: Name,
  check_in: Date,
  nights: NightCount,
  guests: Party,
  top: TopCount = 1,
}

// The least that a line must have for the server to answer it and carry on.
data Envelope is Json { id: RequestId }

// Returns none if the line has no id that a refusal could name.
pub fn parse(line: [u8]) -> Request? {
  message = json.decode_strict<Message>(line) catch e {
    envelope = try json.try_decode<Envelope>(try line.utf8())
    return :for_session(:invalid(envelope.id, e.public_message()))
  }

  match message {
    :search(fields) => :for_session(search_request(fields))
    :cancel(envelope) => :for_session(:cancel(envelope.id))
    :update(update) => :update(update)
  }
}

fn search_request(fields: SearchFields) -> SessionRequest {
  // **No valid search is turned away,** and a refusal names the one that was.
  claim if stay.is_valid(fields.check_in, fields.nights, fields.guests) {
    result is :search(_)
  } else {
    result is :invalid(id, _) and id == fields.id
  }

  // What's searched for is what was asked for.
  claim if result is :search(query) {
    query.id == fields.id
      and query.city == fields.city
      and query.top == fields.top
      and query.stay.check_in == fields.check_in
      and query.stay.nights.size == fields.nights
      and query.stay.ages == fields.guests
  }

  SearchFields { id, city, check_in, nights, guests, top } = fields
  wanted = Stay(check_in, nights, guests) catch e { return :invalid(id, explain(e)) }
  :search(Query { id, city, stay: wanted, top })
}

table explain(problem: InvalidStay) -> Str {
  :no_adult => `"guests": must include an adult`
  :too_late => `"check_in": the stay must end before the year 10000`
}

// ## Replies

pub type Reply =
  | offer(OfferReply)
  | settled(Notice)
  | done(Ending)
  | canceled(Ending)
  | updated(Confirmation)
  | refused(Refusal)
  | closing(Closing)

pub Reply is Json { tag = :member("type") }

pub data OfferReply { id: SearchId, version: Version, offer: Offer }
pub data Notice { id: SearchId, version: Version, top: List<Entry>, unfinished: Size }
pub data Ending { id: SearchId }
pub data Confirmation { id: RequestId, version: Version }
pub type RefusalReason = invalid | duplicate_id | busy | shutting_down | read_only | not_saved
pub data Refusal { id: RequestId, reason: RefusalReason, message: Text }
pub type ClosingReason = bad_request | line_too_long | idle | full | shutting_down
pub data Closing { reason: ClosingReason }

pub fn refusal(id: RequestId, reason: RefusalReason, message: Str) -> Reply {
  :refused(Refusal { id, reason, message })
}

pub fn shutting_down(id: RequestId) -> Reply { refusal(id, :shutting_down, "try another server") }

pub fn Reply.line(self) -> Text { json.encode(self) + "\n" }
