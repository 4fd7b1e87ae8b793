// Helpers for scenes, which are the tests that run the real main on a simulated disk, network and
// clock.
import json
import server/scenarios { checkpoint, wait, write_bytes }
import ./catalog { File }
import ./hotel { Cents }
import ./main
import ./protocol { Reply }
import ./replies { decode, describe }
import ./samples { hotel_with, room }

// ## Files of hotels

pub const sample: Str = embed "../sample/hotels.json"

// Hotels in Lisbon, named h0, h1 and so on, whose double rooms have these prices.
pub fn hotels_at(prices: [Cents]) -> Text {
  hotels = List.filled_by(prices.size, i => hotel_with([room("double", 2, prices[i])], id: "h{i}"))
  json.encode(File { hotels })
}

// The simulated network holds about 600 offers, so a search of this many stays open until it's
// read.
pub const many = 2000

pub fn many_hotels() -> Text { hotels_at(List.filled_by(many, i => Cents(many - i))) }

// ## The server

pub fn arguments(file: Str = "hotels.json", folder: Str? = "kept/updates") -> List<Text> {
  words: List<Text> = ["--listen", "127.0.0.1:8090", "--hotels", "{file}"]
  if folder is some(name) { words + ["--updates", "{name}"] } else { words }
}

// Runs a scene in which hotels.json holds `file`, and the server hasn't been started.
pub fn with_file(file: Str, scene: fn()) {
  scenarios.run(main.main, autostart: false, files: [("hotels.json", file.bytes)], scene)
}

// Runs a scene with a server that has no folder for updates.
pub fn with_server(file: Str, scene: fn()) { with_arguments(arguments(folder: none), file, scene) }

pub fn with_updates(file: Str, scene: fn()) { with_arguments(arguments(), file, scene) }

fn with_arguments(words: [Text], file: Str, scene: fn()) {
  settings = words.map(word => word[..])
  scenarios.run(main.main, settings: settings, files: [("hotels.json", file.bytes)], scene)
}

// Returns the exit codes of a start that should fail.
pub fn failed_start(words: [Text]) -> List<Int> {
  since = checkpoint()
  scenarios.start(words)
  since.exit_codes()
}

// ## Requests
// They're spelled out by hand, so that a test can send what the server's types rule out. Each date
// is a month and a day of 2027.

pub fn search(
  id: Str,
  city: Str = "Lisbon",
  guests: Str = "40,38",
  check_in: Str = "03-01",
  nights: Int = 2,
  top: Int? = none,
) -> Text {
  optional = if top is some(count) { ",\"top\":{count}" } else { "" }
  "\{\"type\":\"search\",\"id\":\"{id}\",\"city\":\"{city}\",\"check_in\":\"2027-{check_in}\","
    + "\"nights\":{nights},\"guests\":[{guests}]{optional}}"
}

pub fn cancel(id: Str) -> Text { `{"type":"cancel","id":"` + id + `"}` }

pub fn update(id: Str, changes: [Text]) -> Text {
  `{"type":"update","id":"` + id + `","changes":[` + changes.join(",") + "]}"
}

pub fn change(hotel: Str, room_id: Str, first: Str, last: Str, fields: Str) -> Text {
  place = "\"hotel\":\"{hotel}\",\"room\":\"{room_id}\","
    + "\"first\":\"2027-{first}\",\"last\":\"2027-{last}\""
  if fields.is_empty() { "\{{place}}" } else { "\{{place},{fields}}" }
}

// An update of h0's double room, for the two nights that `search` usually asks for.
pub fn set_price(id: Str, price: Int) -> Text {
  update(id, [change("h0", "double", "03-01", "03-02", "\"price\":{price}")])
}

// ## Clients

// Sends text on the named connection, which stays open, and returns the text that comes back.
pub fn exchange(connection: Str, text: Str, patience: Duration = 1s) -> Text {
  write_bytes(connection, text, patience).bytes().utf8_lossy()
}

pub fn send(connection: Str, lines: [Str]) -> List<Reply> {
  decode(exchange(connection, lines.map(line => "{line}\n").join("")))
}

// Sends text without waiting for replies, and gives the server time to fill the network with them.
// Returns any that were read.
pub fn begin(connection: Str, text: Str) -> Text {
  beginning = exchange(connection, text, 0s)
  wait(100ms)
  beginning
}

// Sends more text after `begin`, and describes all of the replies.
pub fn finish(connection: Str, beginning: Str, text: Str) -> List<Text> {
  describe(decode(beginning + exchange(connection, text)))
}

// Sends text on a new connection and closes its sending side. Returns the text that comes back,
// once the server has closed its side too.
pub fn send_and_close(text: Str) -> Text {
  :ok(socket) = Net.connect("127.0.0.1", scenarios.port) else panic("the server isn't listening")
  :sent = Net.write(socket, text) else panic("the server didn't take it all")
  Net.shutdown(socket)
  var received = List<u8>()
  loop {
    match Net.read(socket, edit received, 64 << 10) {
      :ok(_) => {}
      :closed => return received.utf8_lossy()
      else => panic("the connection was reset")
    }
  }
}
