import ./samples { hotel_with, rate, reprice, room }

const good = """
  \{"hotels": [
    \{"id": "alfama", "city": "Lisbon", "rooms": [
      \{"id": "double", "sleeps": 2, "rates": [
        \{"first": "2027-03-01", "last": "2027-03-05", "price": 9000, "available": 3},
        \{"first": "2027-03-06", "last": "2027-03-09", "price": 9500, "available": 3}]},
      \{"id": "single", "sleeps": 1, "rates": []}]},
    \{"id": "ribeira", "city": "Porto", "rooms": [], "cots_under": 5,
      "child_charges": [\{"from_age": 2, "price": 500}, \{"from_age": 12, "price": 900}],
      "free_nights": [
        \{"nth": 4, "first": "2027-01-01", "last": "2027-01-31"},
        \{"nth": 7, "first": "2027-06-01", "last": "2027-06-30"}],
      "fees": [\{"name": "city tax", "amount": 200, "per": "adult_night"}]},
    \{"id": "baixa", "city": "lisbon", "rooms": []}]}
  """

// Returns why the good file is refused, once a part of it has been replaced.
fn complaint(part: Str, replacement: Str) -> Text {
  _ = json.decode_strict<File>(good.replace(part, replacement)) catch e {
    return e.public_message()
  }

  "it was accepted"
}

test "hotels are found by city" {
  hotels = Catalog(json.decode_strict<File>(good))
  expect hotels.hotels_in("LISBON").map(each => each.id) == ["alfama", "baixa"]
  expect hotels.hotels_in("Faro").is_empty()
}

test "a file that's ambiguous or out of range is refused" {
  expect complaint("baixa", "alfama").contains("two hotels")
  expect complaint("single", "double").contains("two rooms")
  expect complaint("03-06", each("03-05", "02-01")).contains("overlap")
  expect complaint("03-09", "03-02").contains("before")
  expect complaint("9500", each("-1", "95.5", "10000000001")).contains("price")
  expect complaint(`"sleeps": 1`, `"sleeps": 0`).contains("sleeps")
  expect complaint(`"from_age": 12`, `"from_age": 2`).contains("order of age")
  expect complaint("06-01", "01-31").contains("free-night")
  expect complaint(`"nth": 4`, `"nth": 1`).contains("nth")
  expect complaint("adult_night", "week").contains("per")
}

test "`cots_under` is an age from 0 to 5, and is 0 if it's left out" {
  expect json.decode_strict<File>(good).hotels.map(each => each.cots_under) == [0, 5, 0]
  expect complaint(`under": 5`, `under": 0`) == "it was accepted"
  bad = each("-1", "6", "null", "1.5", "true", `"2"`)
  expect complaint(`under": 5`, `under": ` + bad).contains("cots_under")
}

// ## Updates

// Two hotels in Lisbon and one in Porto, each with a single and a double.
fn inns() -> List<Hotel> {
  rooms: List<RoomType> = [room("single", 1, 30), room("double", 2, 50)]
  [
    hotel_with(rooms, "a"),
    hotel_with(rooms, "b"),
    Hotel { ..hotel_with(rooms, "p"), city: "Porto" },
  ]
}

fn Catalog.all_inns(self) -> List<Hotel> {
  (@hotels_in("Lisbon") + @hotels_in("Porto")).map(each => each.value)
}

test "an update makes its changes in order, to just the rooms that they name" {
  first = Catalog(File { hotels: inns() })
  second = first.updated([reprice("b", 1, 9, 60), reprice("p", 1, 31, 5), reprice("b", 5, 31, 70)])

  var expected = inns()
  expected[1].rooms[1].rates = [rate(1, 4, 60), rate(5, 9, 70), rate(10, 31, 70)]
  expected[2].rooms[1].rates = [rate(1, 31, 5)]
  expect second.version == 1 and second.all_inns() == expected
  expect second.room("b", "double") == expected[1].rooms[1]
  expect first.version == 0 and first.all_inns() == inns()
}

test "an update that changes no value is a version too" {
  same = Catalog(File { hotels: inns() }, version: 4).updated([reprice("a", 1, 31, 50)])
  expect same.version == 5 and same.all_inns() == inns()
}

test "a bad update names its first bad change" {
  hotels = Catalog(File { hotels: inns() })
  fine = reprice("a", 1, 31, 60)
  (bad, problem) = each(
    (Change { ..fine, hotel: "A" }, Problem.unknown_hotel),
    (Change { ..fine, room: "suite" }, Problem.unknown_room),
    (Change { ..fine, last: samples.date("2027-04-01") }, Problem.no_rate),
  )
  expect hotels.updated([fine, bad, bad]) fails e and e == BadChange { at: 1, problem }
}
