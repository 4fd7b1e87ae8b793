// The messages on a connection. Each is one line of JSON.
import json { Json }
import time { Date }
import ./catalog { Version }
import ./change { Change }
import ./hotel { Name }
import ./offer { Offer }
import ./ranking { Entry, TopCount }
import ./stay { InvalidStay, NightCount, Party, Stay }

// The caller's name for a search, which every reply about that search repeats.
pub type SearchId = Name

// ## Requests

type Message = search(SearchFields) | cancel(Envelope) | update(Update)
Message is Json { tag = :member("type") }

data SearchFields {
  id: SearchId,
  city: Name,
  check_in: Date,
  nights: NightCount,
  guests: Party,
  top: TopCount = 1,
}

pub type Changes = List<Change> where it.size >= 1, "must list at least one change"

// The id is only repeated in the reply.
pub data Update { id: Name, changes: Changes }

// The least that a line must have for the server to answer it and carry on.
data Envelope is Json { id: SearchId }

pub data Query { id: SearchId, city: Name, stay: Stay, top: TopCount }
pub type Request = search(Query) | cancel(SearchId) | invalid(id: SearchId, why: Text)

// A connection's searches take the requests. Updates are for the whole server.
pub type Input = request(Request) | update(Update)

// Returns none if the line has no id that a refusal could name.
pub fn parse(line: [u8]) -> Input? {
  message = json.decode_strict<Message>(line) catch e {
    envelope = try json.try_decode<Envelope>(try line.utf8())
    return :request(:invalid(envelope.id, e.public_message()))
  }

  match message {
    :search(fields) => :request(search_request(fields))
    :cancel(envelope) => :request(:cancel(envelope.id))
    :update(update) => :update(update)
  }
}

fn search_request(fields: SearchFields) -> Request {
  // **No valid search is turned away,** and a refusal names the one that was.
  claim if stay.is_valid(fields.check_in, fields.nights, fields.guests) {
    result is :search(_)
  } else {
    result is :invalid(id, _) and id == fields.id
  }

  // What's searched for is what was asked for.
  claim if result is :search(query) {
    query.id == fields.id
      and query.city == fields.city
      and query.top == fields.top
      and query.stay.check_in == fields.check_in
      and query.stay.nights.size == fields.nights
      and query.stay.ages == fields.guests
  }

  SearchFields { id, city, check_in, nights, guests, top } = fields
  wanted = Stay(check_in, nights, guests) catch e { return :invalid(id, explain(e)) }
  :search(Query { id, city, stay: wanted, top })
}

table explain(problem: InvalidStay) -> Str {
  :no_adult => `"guests": must include an adult`
  :too_late => `"check_in": the stay must end before the year 10000`
}

// ## Replies

pub type Reply =
  | offer(OfferReply)
  | settled(Notice)
  | done(Ending)
  | canceled(Ending)
  | updated(Confirmation)
  | refused(Refusal)
  | closing(Closing)

pub Reply is Json { tag = :member("type") }

pub data OfferReply { id: SearchId, version: Version, offer: Offer }
pub data Notice { id: SearchId, version: Version, top: List<Entry>, unfinished: Size }
pub data Ending { id: SearchId }
pub data Confirmation { id: Name, version: Version }
pub type RefusalReason = invalid | duplicate_id | busy | shutting_down | read_only | not_saved
pub data Refusal { id: SearchId, reason: RefusalReason, message: Text }
pub type ClosingReason = bad_request | line_too_long | idle | full | shutting_down
pub data Closing { reason: ClosingReason }

pub fn refusal(id: Name, reason: RefusalReason, message: Str) -> Reply {
  :refused(Refusal { id, reason, message })
}

pub fn Reply.line(self) -> Text { json.encode(self) + "\n" }
