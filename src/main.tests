// These tests run the real main on a simulated network and clock.
import server/scenarios { checkpoint, send_sigterm, start, write_bytes }

with scenarios

const arguments = ["--listen", "127.0.0.1:8090", "--hotels", "hotels.json"]
const lisbon = `{"hotels":[{"id":"alfama","city":"Lisbon","rooms":[]},{"id":"baixa","city":"Lisbon","rooms":[]}]}`

fn with_server(file: Str, scenario: fn()) {
  scenarios.run(main, settings: arguments, files: [("hotels.json", file.bytes)], scenario)
}

// Sends lines on the named connection, which stays open, and returns the lines that come back.
fn send(connection: Str, lines: [Str]) -> List<Text> {
  reply = write_bytes(connection, lines.map(line => "{line}\n").join(""), 1s)
  reply.bytes().utf8_lossy().lines().map(line => "{line}")
}

// A request for two nights from the 1st of March.
fn search(id: Str, city: Str = "Lisbon", guests: Str = "40,38") -> Text {
  `{"type":"search","id":"`
    + id
    + `","city":"`
    + city
    + `","check_in":"2027-03-01","nights":2,"guests":[`
    + guests
    + "]}"
}

test "a search finds its city's hotels, however the name is capitalized" {
  with_server(lisbon, () => {
    expect send("site", [search("a", city: "LISBON")]) == [`{"type":"done","id":"a","hotels":2}`]
    expect send("site", [search("b", city: "Atlantis")]) == [`{"type":"done","id":"b","hotels":0}`]
  })
}

test "an invalid search is refused, and the connection carries on" {
  with_server(lisbon, () => {
    expect send("site", [search("a", guests: "9"), search("b", city: "Atlantis")]) == [
      `{"type":"refused","id":"a","reason":"invalid","message":"\"guests\": must include an adult"}`,
      `{"type":"done","id":"b","hotels":0}`,
    ]
  })
}

test "a line that isn't a request closes the connection" {
  with_server(lisbon, () => {
    reply = write_bytes("site", "hello\n", 1s)
    expect reply.bytes() == `{"type":"closing","reason":"bad_request"}` + "\n"
    expect reply.is_closed()
  })
}

test "a shutdown doesn't wait for an idle client" {
  with_server(lisbon, () => {
    _ = send("site", [search("a", city: "Atlantis")])
    since = checkpoint()
    send_sigterm()
    expect since.exit_codes() == [0]
    expect checkpoint().at - since.at < 1000
    expect send("site", []) == [`{"type":"closing","reason":"shutting_down"}`]
  })
}
