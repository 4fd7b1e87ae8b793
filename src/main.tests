// These tests run the real main on a simulated network and clock.
import json
import tasks
import server/scenarios { checkpoint, send_sigterm, wait, write_bytes }
import ./hotel
import ./replies { decode, describe }
import ./samples { hotel_with, room }
import ./scenes {
  arguments, begin, cancel, change, exchange, failed_start, finish, hotels_at, many, many_hotels,
  search, send, send_and_close, set_price, update, with_file, with_server, with_updates,
}

with scenarios

test "a search gets a full price from each hotel in its city" {
  with_server(hotels_at([9000]), () => {
    expect exchange("site", search("a", city: "LISBON") + "\n").lines() == [
      `{"type":"offer","id":"a","version":0,"offer":{"hotel":"h0","price":18000,"rooms":[`
        + `{"room":"double","guests":[0,1],"cots":0,"nights":[`
        + `{"date":"2027-03-01","amount":9000,"free":false},`
        + `{"date":"2027-03-02","amount":9000,"free":false}]}],"fees":[]}}`,
      `{"type":"settled","id":"a","version":0,"top":[{"hotel":"h0","price":18000}],"unfinished":0}`,
      `{"type":"done","id":"a"}`,
    ]
  })
}

test "an invalid search is refused, and the connection carries on" {
  with_server(hotels_at([9000]), () => {
    requests = search("a", guests: "9") + "\n" + search("b", city: "Atlantis") + "\n"
    expect exchange("site", requests).lines() == [
      `{"type":"refused","id":"a","reason":"invalid","message":"\"guests\": must include an adult"}`,
      `{"type":"settled","id":"b","version":0,"top":[],"unfinished":0}`,
      `{"type":"done","id":"b"}`,
    ]
  })
}

test "a city is found with a curly apostrophe, or with other spaces" {
  cities: List<(hotel.Name, hotel.Name)> = [("a", "L'Aquila"), ("b", "L’Aquila"), ("c", "New York")]
  inn = hotel_with([room("r", 2, 10_000, available: 50)])
  hotels = cities.map(((id, city)) => hotel.Hotel { ..inn, id, city })
  with_server(json.encode(catalog.File { hotels }), () => {
    for city in ["L'Aquila", `l\u2019aquila`, `L\u2018Aquila`] {
      expect offers_for_a_night(city) == ["a 10000", "b 10000"]
    }

    for city in [`New\u0020\u0020York`, `New\u00a0York`, `NEW\t\u202fYORK`] {
      expect offers_for_a_night(city) == ["c 10000"]
    }

    for city in ["LAquila", "L Aquila", "NewYork"] { expect offers_for_a_night(city).is_empty() }
  })
}

fn offers_for_a_night(city: Str) -> List<Text> {
  replies = send("site", [search("s", city, nights: 1)])
  expect describe(replies).has("s settled")
  replies.filter_map(reply => {
    :offer(made) = reply else return none
    some("{made.offer.hotel} {made.offer.price}")
  })
}

test "a line that isn't a request closes the connection" {
  with_server(hotels_at([9000]), () => {
    reply = write_bytes("site", "hello\n", 1s)
    expect reply.bytes() == `{"type":"closing","reason":"bad_request"}` + "\n"
    expect reply.is_closed()
  })
}

test "a shutdown doesn't wait for an idle client" {
  with_server(hotels_at([9000]), () => {
    _ = send("site", [search("a", city: "Atlantis")])
    since = checkpoint()
    send_sigterm()
    expect since.exit_codes() == [0]
    expect checkpoint().at - since.at < 1000
    expect exchange("site", "").lines() == [`{"type":"closing","reason":"shutting_down"}`]
  })
}

test "a caller cancels the rest once the top result is settled" {
  with_server(many_hotels(), () => {
    beginning = begin("site", search("a") + "\n")
    replies = finish("site", beginning, cancel("a") + "\n")
    expect replies[..3] == ["a offer 2", "a settled", "a offer 4"]
    expect replies.last() == "a canceled" and replies.size < many / 2
  })
}

test "a new search is answered in the middle of a long one" {
  with_server(many_hotels(), () => {
    beginning = begin("site", search("a") + "\n")
    replies = finish("site", beginning, search("b", city: "Atlantis") + "\n")
    expect (try replies.find("b done")) < many / 2
    expect replies.last() == "a done" and replies.size == many + 4
  })
}

test "searches in line behind the 128 can be canceled, and their ids used again" {
  with_server(hotels_at(List.filled_by(20, i => hotel.Cents(i + 1))), () => {
    // The network fills long before the first search ends, so the last twelve haven't started.
    beginning = begin("site", List.filled_by(140, i => search("s{i}") + "\n").join(""))
    requests = ["s0", "s130", "s135"].map(id => cancel(id))
      + ["s0", "s130", "s131"].map(id => search(id, guests: "40,40,40"))
    replies = finish("site", beginning, requests.join("\n") + "\n")

    for i in 0..140 {
      prefix = "s{i} "
      said = replies.filter_map(reply => reply.strip_prefix(prefix).map(rest => "{rest}"))
      expect said == match i {
        0 => whole_search(2).first_items(try said.find("canceled")) + ["canceled"] + whole_search(4)
        130 => ["canceled"] + whole_search(4)
        131 => ["duplicate_id"] + whole_search(2)
        135 => ["canceled"]
        else => whole_search(2)
      }
    }
  })
}

// What a search of twenty hotels says, if the nth has a price of n times `step`.
fn whole_search(step: Int) -> List<Text> {
  offers = List.filled_by(20, i => "offer {(i + 1) * step}")
  offers[..1] + ["settled"] + offers[1..] + ["done"]
}

test "half a request doesn't hold up the searches that are open" {
  with_server(hotels_at([20, 10]), () => {
    second = search("b") + "\r\n"
    expect finish("site", "", search("a") + "\n" + second[..30])
      == ["a offer 20", "a settled", "a offer 40", "a done"]
    expect finish("site", "", second[30..]) == ["b offer 20", "b settled", "b offer 40", "b done"]
  })
}

test "a client that stops reading, or hangs up, doesn't hold up another" {
  with_server(many_hotels(), () => {
    _ = begin("stalled", search("a") + "\n")
    _ = begin("gone", search("a") + "\n")
    scenarios.close("gone")
    expect send("site", [search("a")]).size == many + 2
  })
}

test "clients that use one id at once each get their own replies" {
  with_server(hotels_at([20, 10]), () => {
    parties = ["40", "40,40,40", "40,40,40,40,40"]
    replies = simulate(only: [], () => tasks.map_index(3, i => {
      describe(send("client-{i}", [search("a", guests: parties[i])]))
    }))

    for i, said in replies {
      expect said == ["a offer {20 * (i + 1)}", "a settled", "a offer {40 * (i + 1)}", "a done"]
    }
  })
}

test "a shutdown lets an open search finish, and refuses a new one" {
  with_server(many_hotels(), () => {
    beginning = begin("site", search("a") + "\n")
    (_, replies) = tasks.all(
      () => send_sigterm(),
      () => {
        wait(500ms)
        finish("site", beginning, search("b") + "\n")
      },
    )
    expect replies.has("b shutting_down")
    expect replies.size == many + 4 and replies.last_items(2) == ["a done", "shutting_down"]
  })
}

test "a server with no folder for updates refuses them" {
  with_server(hotels_at([10]), () => {
    expect describe(send("site", [set_price("u", 5), search("a")]))
      == ["u read_only", "a offer 20", "a settled", "a done"]
  })
}

test "a connection's open search goes on while its update waits for the disk" {
  with_updates(many_hotels(), () => {
    beginning = begin("site", search("a") + "\n")
    scenarios.set_disk_fault(:slow(2s))
    replies = finish("site", beginning, set_price("u", 0) + "\n" + search("b") + "\n")
    expect replies.size == many + 2 and replies.last_items(2) == ["a offer {2 * many}", "a done"]

    wait(2s)
    expect finish("site", "", "")[..2] == ["u updated 1", "b offer 0"]
  })
}

test "an update neither waits for an open search nor changes what it says" {
  with_updates(many_hotels(), () => {
    beginning = begin("site", search("a") + "\n")

    // The search prices this hotel last. It would be the cheapest after the update.
    expect describe(send("manager", [set_price("u", 0)])) == ["u updated 1"]
    text = beginning + exchange("site", "")
    expect text.lines().count(line => line.contains(`"version":0,`)) == many + 1
    expect describe(decode(text)).last_items(2) == ["a offer {2 * many}", "a done"]
    expect describe(send("site", [search("b")]))[..2] == ["b offer 0", "b settled"]
  })
}

test "a shutdown answers an update that's being saved, and refuses a new one" {
  with_updates(many_hotels(), () => {
    beginning = begin("site", search("a") + "\n")
    scenarios.set_disk_fault(:slow(400ms))
    _ = begin("manager", set_price("early", 0) + "\n")
    (_, replies) = tasks.all(
      () => send_sigterm(),
      () => {
        wait(500ms)
        finish("site", beginning, set_price("late", 7) + "\n")
      },
    )
    expect replies.has("late shutting_down")
    expect finish("manager", "", "") == ["early updated 1", "shutting_down"]

    scenarios.set_disk_fault(:ok)
    scenarios.start([])
    first = exchange("again", search("b") + "\n").lines()[0]
    expect first.contains(`"version":1,"offer":{"hotel":"h0","price":0,`)
  })
}

test "a line that's too long closes the connection, after the replies to those before it" {
  with_server(many_hotels(), () => {
    long = "x".repeat(140_000) + each("", "\n")

    // While the server waits to send, all of this arrives, and is then read at once.
    beginning = begin("busy", search("a") + "\n")
    replies = finish("busy", beginning, search("b", guests: "9") + "\n" + long)
    expect replies.last_items(2) == ["b invalid", "line_too_long"]

    expect finish("site", "", search("a", guests: "9") + "\n" + long)
      == ["a invalid", "line_too_long"]
  })
}

const longest_line = 131_072

test "a request of up to 128 KiB is taken however it's split, and a longer one never is" (
  drawn_size: u16,
  drawn_split: u16,
) {
  size = match drawn_size % 4 {
    0 => longest_line
    1 => longest_line + 1
    else => Int(drawn_size) * 3
  }

  line = set_price("u", 5).pad_end(size) + if drawn_split % 2 == 0 { "\n" } else { "\r\n" }
  split = line.size - 1 - Int(drawn_split) / 2 % line.size
  with_updates(hotels_at([10]), () => {
    replies = finish("site", begin("site", line[..split]), line[split..])
    expect replies.first() == if size <= longest_line { "u updated 1" } else { "line_too_long" }
    expect describe(send("other", [search("a")]))[0]
      == if size <= longest_line { "a offer 10" } else { "a offer 20" }
  })
}

test "a silent client is told why it's disconnected" {
  with_server(hotels_at([10]), () => {
    expect send("site", [search("a")]).size == 3
    wait(61s)
    expect describe(send("site", [])) == ["idle"]
  })
}

test "the server doesn't start with a bad file of hotels" {
  file = hotels_at([10]).replace("sleeps", "sleep")
  with_file(file, () => { expect failed_start(arguments(folder: none)) == [2] })
}

// ## The last line

data LastLine { kind: u8, cut: u8?, past_limit: u8?, has_cr: Bool }

fn LastLine.spelled(self) -> Text {
  requests: List<Text> = [search("a"), search("a", guests: "9"), set_price("u", 5), " ", "\r"]
  var text = copy requests[Int(@kind) % requests.size]
  if @cut is some(size) { text.truncate(Int(size) + 1) }
  if @past_limit is some(extra) { text = text.pad_end(longest_line - 1 + Int(extra) % 4) }
  if @has_cr { text + "\r" } else { text }
}

test "whatever is left at a close is treated as if a newline had followed" (
  earlier: u8,
  last: LastLine,
) {
  count = Int(earlier) % 3 * 100
  text = (set_price("early", 1) + "\n").repeat(count) + last.spelled()
  with_server(hotels_at([10]), () => {
    replies = send_and_close(text)
    expect replies.lines().size > count and replies == send_and_close(text + "\n")
  })
}

test "a last request with no newline doesn't wait for an open search" {
  with_server(many_hotels(), () => {
    replies = describe(decode(send_and_close(search("a") + "\n" + cancel("a"))))
    expect replies.last() == "a canceled" and replies.size < many / 2
  })
}

test "an unfinished line isn't acted on while it may go on, or at a timeout or a shutdown" {
  with_updates(hotels_at([10]), () => {
    opening = each("", search("a") + "\n")
    expect not finish("site", "", opening + set_price("u", 5)).has("u updated 1")
    if each(true, false) {
      wait(61s)
      expect finish("site", "", "") == ["idle"]
    } else {
      send_sigterm()
      expect not finish("site", "", "").has("u updated 1")
      scenarios.start([])
    }

    expect describe(send("other", [search("a")]))[0] == "a offer 20"
  })
}

test "a shutdown answers a last update that's being saved" {
  with_updates(hotels_at([10]), () => {
    scenarios.set_disk_fault(:slow(400ms))
    (replies, _) = tasks.all(
      () => describe(decode(send_and_close(set_price("u", 5)))),
      () => {
        wait(100ms)
        send_sigterm()
      },
    )
    expect replies == ["u updated 1"]
  })
}

test "a browser's request is closed with no reply, and its body isn't acted on" {
  with_updates(hotels_at([10]), () => {
    expect send_and_close("POST / HTTP/1.1\r\nHost: x\r\n\r\n" + set_price("u", 5)).is_empty()
    expect describe(send("other", [search("a")]))[0] == "a offer 20"
  })
}

// ## Cots

const ria_house = `{"hotels":[{"id":"ria-house","city":"Faro","cots_under":2,"rooms":[`
  + `{"id":"single","sleeps":1,"rates":[`
  + `{"first":"2027-03-01","last":"2027-03-31","price":5000,"available":2}]},`
  + `{"id":"double","sleeps":2,"rates":[`
  + `{"first":"2027-03-01","last":"2027-03-31","price":8000,"available":2}]},`
  + `{"id":"family","sleeps":4,"max_adults":2,"rates":[`
  + `{"first":"2027-03-01","last":"2027-03-31","price":14000,"available":1}]}],`
  + `"child_charges":[{"from_age":1,"price":500},{"from_age":2,"price":1500}],`
  + `"fees":[{"name":"cleaning","amount":1000,"per":"room"}]}]}`

// Describes the one offer in Faro, with each room's guests, cots and nightly amounts.
fn in_faro(guests: Str, connection: Str = "site") -> Text {
  replies = send(connection, [search("a", city: "Faro", guests)])
  expect describe(replies)[1..] == ["a settled", "a done"]
  :offer(made) = replies[0] else panic("that's not an offer")
  rooms = made.offer.rooms.map(each => {
    "{each.room} {each.guests} {each.cots} {each.nights.map(night => night.amount)}"
  })

  "v{made.version} {made.offer.price}: {rooms.join(", ")}"
}

test "babies sleep in cots, before and after an update and a restart" {
  with_updates(ria_house, () => {
    expect in_faro("40,38,0") == "v0 17000: double [0, 1, 2] 1 [8000, 8000]"
    expect in_faro("40,38,1") == "v0 18000: double [0, 1, 2] 1 [8500, 8500]"
    expect in_faro("40,38,2") == "v0 31000: single [0] 0 [5000, 5000], double [1, 2] 0 [9500, 9500]"
    expect in_faro("30,0,0") == "v0 11000: single [0, 1, 2] 2 [5000, 5000]"
    expect in_faro("40,38,0,35,33,1")
      == "v0 35000: double [0, 1, 2] 1 [8000, 8000], double [3, 4, 5] 1 [8500, 8500]"

    sell_out = update("u", [change("ria-house", "double", "03-02", "03-02", `"available":0`)])
    expect describe(send("site", [sell_out])) == ["u updated 1"]
    in_singles = "v1 22000: single [0, 2] 1 [5000, 5000], single [1] 0 [5000, 5000]"
    expect in_faro("40,38,0") == in_singles

    scenarios.kill()
    scenarios.start([])
    expect in_faro("40,38,0", "again") == in_singles
  })
}

test "a bad `cots_under` stops the server from starting" {
  file = ria_house.replace(`"cots_under":2`, `"cots_under":` + each("-1", "6", "null"))
  with_file(file, () => {
    since = checkpoint()
    expect failed_start(arguments(folder: none)) == [2] and since.was_logged("cots_under")
  })
}
