// Scenes of the whole server: from its file to its answers, and from its start to its shutdown.
import json
import tasks
import server/scenarios { checkpoint, send_sigterm, wait }
import ./hotel
import ./replies { decode, describe, transcript }
import ./samples { hotel_with, room }
import ./scenes {
  arguments, begin, change, exchange, failed_start, finish, hotels_at, many, many_hotels, sample,
  search, send, send_and_close, set_price, update, with_file, with_server, with_updates,
}

with scenarios

// ## Searches

test "a search gets a full price from each hotel in its city" {
  with_server(hotels_at([9000]), () => {
    expect exchange("site", search("a", city: "LISBON") + "\n").lines() == [
      `{"type":"offer","id":"a","version":0,"offer":{"hotel":"h0","price":18000,"rooms":[`
        + `{"room":"double","guests":[0,1],"cots":0,"nights":[`
        + `{"date":"2027-03-01","amount":9000,"free":false},`
        + `{"date":"2027-03-02","amount":9000,"free":false}]}],"fees":[]}}`,
      `{"type":"settled","id":"a","version":0,"top":[{"hotel":"h0","price":18000}],"unfinished":0}`,
      `{"type":"done","id":"a"}`,
    ]
  })
}

test "hotels that tie are offered and ranked in the file's order" {
  ids: List<hotel.Name> = ["c", "a", "b"]
  hotels = ids.map(id => hotel_with([room("double", 2, 10_000, available: 50)], id))
  with_server(json.encode(catalog.File { hotels }), () => {
    expect transcript(send("site", [search("s", nights: 3, top: 2)]))
      == "s offer 30000 c v0, s offer 30000 a v0, s settled [c a] 1 left v0, "
        + "s offer 30000 b v0, s done"
  })
}

// ## Cities

fn offers_for_a_night(city: Str) -> List<Text> {
  replies = send("site", [search("s", city, nights: 1)])
  expect describe(replies).has("s settled")
  replies.filter_map(reply => {
    :offer(made) = reply else return none
    some("{made.offer.hotel} {made.offer.price}")
  })
}

test "a city is found with a curly apostrophe, or with other spaces" {
  cities: List<(hotel.Name, hotel.Name)> = [("a", "L'Aquila"), ("b", "L’Aquila"), ("c", "New York")]
  inn = hotel_with([room("r", 2, 10_000, available: 50)])
  hotels = cities.map(((id, city)) => hotel.Hotel { ..inn, id, city })
  with_server(json.encode(catalog.File { hotels }), () => {
    for city in ["L'Aquila", `l\u2019aquila`, `L\u2018Aquila`] {
      expect offers_for_a_night(city) == ["a 10000", "b 10000"]
    }

    for city in [`New\u0020\u0020York`, `New\u00a0York`, `NEW\t\u202fYORK`] {
      expect offers_for_a_night(city) == ["c 10000"]
    }

    for city in ["LAquila", "L Aquila", "NewYork"] { expect offers_for_a_night(city).is_empty() }
  })
}

test "the spaces around a city count toward its 200 bytes" {
  city = " ".repeat(97) + "Lisbon" + " ".repeat(97)
  with_server(sample, () => {
    expect transcript(send("site", [search("s", city, "40,38,7", nights: 3)]))
      == "s offer 28400 alfama-inn v0, s settled [alfama-inn] 1 left v0, "
        + "s offer 39000 baixa-rooms v0, s done"
    expect transcript(send("site", [search("s", city + " ", "40,38,7", nights: 3)])) == "s invalid"
  })
}

// ## Cots

const ria_house = `{"hotels":[{"id":"ria-house","city":"Faro","cots_under":2,"rooms":[`
  + `{"id":"single","sleeps":1,"rates":[`
  + `{"first":"2027-03-01","last":"2027-03-31","price":5000,"available":2}]},`
  + `{"id":"double","sleeps":2,"rates":[`
  + `{"first":"2027-03-01","last":"2027-03-31","price":8000,"available":2}]},`
  + `{"id":"family","sleeps":4,"max_adults":2,"rates":[`
  + `{"first":"2027-03-01","last":"2027-03-31","price":14000,"available":1}]}],`
  + `"child_charges":[{"from_age":1,"price":500},{"from_age":2,"price":1500}],`
  + `"fees":[{"name":"cleaning","amount":1000,"per":"room"}]}]}`

// Describes the one offer in Faro, with each room's guests, cots and nightly amounts.
fn in_faro(guests: Str, connection: Str = "site") -> Text {
  replies = send(connection, [search("a", city: "Faro", guests)])
  expect describe(replies)[1..] == ["a settled", "a done"]
  :offer(made) = replies[0] else panic("that's not an offer")
  rooms = made.offer.rooms.map(each => {
    "{each.room} {each.guests} {each.cots} {each.nights.map(night => night.amount)}"
  })

  "v{made.version} {made.offer.price}: {rooms.join(", ")}"
}

test "babies sleep in cots, before and after an update and a restart" {
  with_updates(ria_house, () => {
    expect in_faro("40,38,0") == "v0 17000: double [0, 1, 2] 1 [8000, 8000]"
    expect in_faro("40,38,1") == "v0 18000: double [0, 1, 2] 1 [8500, 8500]"
    expect in_faro("40,38,2") == "v0 31000: single [0] 0 [5000, 5000], double [1, 2] 0 [9500, 9500]"
    expect in_faro("30,0,0") == "v0 11000: single [0, 1, 2] 2 [5000, 5000]"
    expect in_faro("40,38,0,35,33,1")
      == "v0 35000: double [0, 1, 2] 1 [8000, 8000], double [3, 4, 5] 1 [8500, 8500]"

    sell_out = update("u", [change("ria-house", "double", "03-02", "03-02", `"available":0`)])
    expect describe(send("site", [sell_out])) == ["u updated 1"]
    in_singles = "v1 22000: single [0, 2] 1 [5000, 5000], single [1] 0 [5000, 5000]"
    expect in_faro("40,38,0") == in_singles

    scenarios.kill()
    scenarios.start([])
    expect in_faro("40,38,0", "again") == in_singles
  })
}

// ## Starting

test "the server doesn't start with a bad file of hotels" {
  file = hotels_at([10]).replace("sleeps", "sleep")
  with_file(file, () => { expect failed_start(arguments(folder: none)) == [2] })
}

test "a bad `cots_under` stops the server from starting" {
  file = ria_house.replace(`"cots_under":2`, `"cots_under":` + each("-1", "6", "null"))
  with_file(file, () => {
    since = checkpoint()
    expect failed_start(arguments(folder: none)) == [2] and since.was_logged("cots_under")
  })
}

// ## Shutting down

test "a shutdown doesn't wait for an idle client" {
  with_server(hotels_at([9000]), () => {
    _ = send("site", [search("a", city: "Atlantis")])
    since = checkpoint()
    send_sigterm()
    expect since.exit_codes() == [0]
    expect checkpoint().at - since.at < 1000
    expect exchange("site", "").lines() == [`{"type":"closing","reason":"shutting_down"}`]
  })
}

test "a shutdown lets an open search finish, and refuses a new one" {
  with_server(many_hotels(), () => {
    beginning = begin("site", search("a") + "\n")
    (_, replies) = tasks.all(
      () => send_sigterm(),
      () => {
        wait(500ms)
        finish("site", beginning, search("b") + "\n")
      },
    )
    expect replies.has("b shutting_down")
    expect replies.size == many + 4 and replies.last_items(2) == ["a done", "shutting_down"]
  })
}

test "a shutdown answers an update that's being saved, and refuses a new one" {
  with_updates(many_hotels(), () => {
    beginning = begin("site", search("a") + "\n")
    scenarios.set_disk_fault(:slow(400ms))
    _ = begin("manager", set_price("early", 0) + "\n")
    (_, replies) = tasks.all(
      () => send_sigterm(),
      () => {
        wait(500ms)
        finish("site", beginning, set_price("late", 7) + "\n")
      },
    )
    expect replies.has("late shutting_down")
    expect finish("manager", "", "") == ["early updated 1", "shutting_down"]

    scenarios.set_disk_fault(:ok)
    scenarios.start([])
    first = exchange("again", search("b") + "\n").lines()[0]
    expect first.contains(`"version":1,"offer":{"hotel":"h0","price":0,`)
  })
}

test "a shutdown answers a last update that's being saved" {
  with_updates(hotels_at([10]), () => {
    scenarios.set_disk_fault(:slow(400ms))
    (replies, _) = tasks.all(
      () => describe(decode(send_and_close(set_price("u", 5)))),
      () => {
        wait(100ms)
        send_sigterm()
      },
    )
    expect replies == ["u updated 1"]
  })
}
