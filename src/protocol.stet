// The messages on a connection. Each is one line of JSON.
import json { Json }
import ./hotel { Name }

// The caller's name for a search, which every reply about that search repeats.
pub type SearchId = Name

pub type Request = search(Query)
pub Request is Json { tag = :member("type") }

pub data Query { id: SearchId, city: Name }

pub type Reply = done(Ending) | closing(Closing)
pub Reply is Json { tag = :member("type") }

pub data Ending { id: SearchId, hotels: Int }
pub data Closing { reason: Text }

// Returns none if the line isn't a request.
pub fn parse(line: [u8]) -> Request? {
  json.decode_strict<Request>(line) catch _ { return none }
}

pub fn Reply.line(self) -> Text { json.encode(self) + "\n" }
