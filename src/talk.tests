// Scenes of what happens on a connection.
import tasks
import server/scenarios { wait, write_bytes }
import ./hotel
import ./replies { decode, describe }
import ./scenes {
  begin, cancel, exchange, finish, hotels_at, many, many_hotels, search, send, send_and_close,
  set_price, with_server, with_updates,
}

with scenarios

// ## Several searches at once

test "a caller cancels the rest once the top result is settled" {
  with_server(many_hotels(), () => {
    beginning = begin("site", search("a") + "\n")
    replies = finish("site", beginning, cancel("a") + "\n")
    expect replies[..3] == ["a offer 2", "a settled", "a offer 4"]
    expect replies.last() == "a canceled" and replies.size < many / 2
  })
}

test "a new search is answered in the middle of a long one" {
  with_server(many_hotels(), () => {
    beginning = begin("site", search("a") + "\n")
    replies = finish("site", beginning, search("b", city: "Atlantis") + "\n")
    expect (try replies.find("b done")) < many / 2
    expect replies.last() == "a done" and replies.size == many + 4
  })
}

// What a search of twenty hotels says, if the nth has a price of n times `step`.
fn whole_search(step: Int) -> List<Text> {
  offers = List.filled_by(20, i => "offer {(i + 1) * step}")
  offers[..1] + ["settled"] + offers[1..] + ["done"]
}

test "searches in line behind the 128 can be canceled, and their ids used again" {
  with_server(hotels_at(List.filled_by(20, i => hotel.Cents(i + 1))), () => {
    // The network fills long before the first search ends, so the last twelve haven't started.
    beginning = begin("site", List.filled_by(140, i => search("s{i}") + "\n").join(""))
    requests = ["s0", "s130", "s135"].map(id => cancel(id))
      + ["s0", "s130", "s131"].map(id => search(id, guests: "40,40,40"))
    replies = finish("site", beginning, requests.join("\n") + "\n")

    for i in 0..140 {
      prefix = "s{i} "
      said = replies.filter_map(reply => reply.strip_prefix(prefix).map(rest => "{rest}"))
      expect said == match i {
        0 => whole_search(2).first_items(try said.find("canceled")) + ["canceled"] + whole_search(4)
        130 => ["canceled"] + whole_search(4)
        131 => ["duplicate_id"] + whole_search(2)
        135 => ["canceled"]
        else => whole_search(2)
      }
    }
  })
}

test "a client that stops reading, or hangs up, doesn't hold up another" {
  with_server(many_hotels(), () => {
    _ = begin("stalled", search("a") + "\n")
    _ = begin("gone", search("a") + "\n")
    scenarios.close("gone")
    expect send("site", [search("a")]).size == many + 2
  })
}

test "clients that use one id at once each get their own replies" {
  with_server(hotels_at([20, 10]), () => {
    parties = ["40", "40,40,40", "40,40,40,40,40"]
    replies = simulate(only: [], () => tasks.map_index(3, i => {
      describe(send("client-{i}", [search("a", guests: parties[i])]))
    }))

    for i, said in replies {
      expect said == ["a offer {20 * (i + 1)}", "a settled", "a offer {40 * (i + 1)}", "a done"]
    }
  })
}

// ## Updates beside searches

test "a server with no folder for updates refuses them" {
  with_server(hotels_at([10]), () => {
    expect describe(send("site", [set_price("u", 5), search("a")]))
      == ["u read_only", "a offer 20", "a settled", "a done"]
  })
}

test "a connection's open search goes on while its update waits for the disk" {
  with_updates(many_hotels(), () => {
    beginning = begin("site", search("a") + "\n")
    scenarios.set_disk_fault(:slow(2s))
    replies = finish("site", beginning, set_price("u", 0) + "\n" + search("b") + "\n")
    expect replies.size == many + 2 and replies.last_items(2) == ["a offer {2 * many}", "a done"]

    wait(2s)
    expect finish("site", "", "")[..2] == ["u updated 1", "b offer 0"]
  })
}

test "an update neither waits for an open search nor changes what it says" {
  with_updates(many_hotels(), () => {
    beginning = begin("site", search("a") + "\n")

    // The search prices this hotel last. It would be the cheapest after the update.
    expect describe(send("manager", [set_price("u", 0)])) == ["u updated 1"]
    text = beginning + exchange("site", "")
    expect text.lines().count(line => line.contains(`"version":0,`)) == many + 1
    expect describe(decode(text)).last_items(2) == ["a offer {2 * many}", "a done"]
    expect describe(send("site", [search("b")]))[..2] == ["b offer 0", "b settled"]
  })
}

// ## Bad requests and silence

test "an invalid search is refused, and the connection carries on" {
  with_server(hotels_at([9000]), () => {
    requests = search("a", guests: "9") + "\n" + search("b", city: "Atlantis") + "\n"
    expect exchange("site", requests).lines() == [
      `{"type":"refused","id":"a","reason":"invalid","message":"\"guests\": must include an adult"}`,
      `{"type":"settled","id":"b","version":0,"top":[],"unfinished":0}`,
      `{"type":"done","id":"b"}`,
    ]
  })
}

test "a line that isn't a request closes the connection" {
  with_server(hotels_at([9000]), () => {
    reply = write_bytes("site", "hello\n", 1s)
    expect reply.bytes() == `{"type":"closing","reason":"bad_request"}` + "\n"
    expect reply.is_closed()
  })
}

test "a browser's request is closed with no reply, and its body isn't acted on" {
  with_updates(hotels_at([10]), () => {
    expect send_and_close("POST / HTTP/1.1\r\nHost: x\r\n\r\n" + set_price("u", 5)).is_empty()
    expect describe(send("other", [search("a")]))[0] == "a offer 20"
  })
}

test "a silent client is told why it's disconnected" {
  with_server(hotels_at([10]), () => {
    expect send("site", [search("a")]).size == 3
    wait(61s)
    expect describe(send("site", [])) == ["idle"]
  })
}
