// These tests run the real main on a simulated network and clock.
import json
import server/scenarios { checkpoint, send_sigterm, write_bytes }
import ./hotel
import ./samples { hotel_with, room }

with scenarios

const arguments = ["--listen", "127.0.0.1:8090", "--hotels", "hotels.json"]

// A file of hotels in Lisbon, named h0, h1 and so on, whose double rooms have these prices.
fn hotels_at(prices: [hotel.Cents]) -> Text {
  hotels = List.filled_by(prices.size, i => hotel_with([room("double", 2, prices[i])], id: "h{i}"))
  json.encode(catalog.File { hotels })
}

fn with_server(file: Str, scenario: fn()) {
  scenarios.run(main, settings: arguments, files: [("hotels.json", file.bytes)], scenario)
}

// Sends lines on the named connection, which stays open, and returns the lines that come back.
fn send(connection: Str, lines: [Str]) -> List<Text> {
  reply = write_bytes(connection, lines.map(line => "{line}\n").join(""), 1s)
  reply.bytes().utf8_lossy().lines().map(line => "{line}")
}

// A request for two nights from the 1st of March.
fn search(id: Str, city: Str = "Lisbon", guests: Str = "40,38") -> Text {
  `{"type":"search","id":"`
    + id
    + `","city":"`
    + city
    + `","check_in":"2027-03-01","nights":2,"guests":[`
    + guests
    + "]}"
}

test "a search gets a full price from each hotel in its city" {
  with_server(hotels_at([9000]), () => {
    expect send("site", [search("a", city: "LISBON")]) == [
      `{"type":"offer","id":"a","offer":{"hotel":"h0","price":18000,"rooms":[`
        + `{"room":"double","guests":[0,1],"nights":[`
        + `{"date":"2027-03-01","amount":9000,"free":false},`
        + `{"date":"2027-03-02","amount":9000,"free":false}]}],"fees":[]}}`,
      `{"type":"settled","id":"a","top":[{"hotel":"h0","price":18000}],"unfinished":0}`,
      `{"type":"done","id":"a"}`,
    ]
  })
}

test "an invalid search is refused, and the connection carries on" {
  with_server(hotels_at([9000]), () => {
    expect send("site", [search("a", guests: "9"), search("b", city: "Atlantis")]) == [
      `{"type":"refused","id":"a","reason":"invalid","message":"\"guests\": must include an adult"}`,
      `{"type":"settled","id":"b","top":[],"unfinished":0}`,
      `{"type":"done","id":"b"}`,
    ]
  })
}

test "a line that isn't a request closes the connection" {
  with_server(hotels_at([9000]), () => {
    reply = write_bytes("site", "hello\n", 1s)
    expect reply.bytes() == `{"type":"closing","reason":"bad_request"}` + "\n"
    expect reply.is_closed()
  })
}

test "a shutdown doesn't wait for an idle client" {
  with_server(hotels_at([9000]), () => {
    _ = send("site", [search("a", city: "Atlantis")])
    since = checkpoint()
    send_sigterm()
    expect since.exit_codes() == [0]
    expect checkpoint().at - since.at < 1000
    expect send("site", []) == [`{"type":"closing","reason":"shutting_down"}`]
  })
}
