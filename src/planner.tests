import ./hotel { Fee, Hotel, RoomType }
import ./samples { hotel_with, march, room }
import ./stay { Party }

// Describes each room of the plan, as in "double 1+1" for an adult and a child.
fn plan(inn: Hotel, ages: Party) -> List<Text>? {
  trip = march(1, 2, ages)
  tariff = Tariff(inn, trip)
  (try cheapest_rooms(tariff)).map(each => {
    "{tariff.vacancies[each.vacancy].room.id} {each.adults}+{each.children}"
  })
}

test "a family takes whichever is cheaper, two small rooms or one large one" {
  small = room("double", 2, 100)
  expect try plan(hotel_with([small, room("family", 4, 201)]), [40, 38, 7, 4])
    == ["double 1+1", "double 1+1"]
  expect try plan(hotel_with([small, room("family", 4, 199)]), [40, 38, 7, 4]) == ["family 2+2"]
}

test "at one price, the party stays together" {
  rooms = [room("double", 2, 100), room("family", 4, 200)]
  inn = hotel_with(each(copy rooms[..], rooms.reversed()))
  expect try plan(inn, [40, 38, 7, 4]) == ["family 2+2"]
}

test "children don't get a room of their own, however cheap" {
  small = room("double", 2, 10)
  expect plan(hotel_with([small]), [40, 7, 4]) is none
  expect try plan(hotel_with([small, room("suite", 4, 900)]), [40, 7, 4]) == ["suite 1+2"]
}

test "no more rooms are taken than are left" {
  last_double = room("double", 2, 100, available: 1)
  expect plan(hotel_with([last_double]), [30, 30, 30]) is none
  expect try plan(hotel_with([last_double, room("twin", 2, 500)]), [30, 30, 30, 30])
    == ["double 2+0", "twin 2+0"]
}

test "a limit on adults, an extra-adult charge or a room fee can change the plan" {
  triple = room("triple", 3, 100)
  single = room("single", 1, 40)
  party: Party = [30, 30, 30]
  apart: List<Text> = ["single 1+0", "single 1+0", "single 1+0"]
  expect try plan(hotel_with([triple, single]), party) == ["triple 3+0"]
  expect try plan(hotel_with([RoomType { ..triple, max_adults: 2 }, single]), party) == apart

  dearer = hotel_with([RoomType { ..triple, extra_adult: 21 }, single])
  expect try plan(dearer, party) == apart
  cleaning = Fee { name: "cleaning", amount: 2, per: :room }
  expect try plan(Hotel { ..dearer, fees: [cleaning] }, party) == ["triple 3+0"]
}

test "the largest party is planned" {
  inn = hotel_with([room("double", 2, 100, available: 99), room("triple", 3, 149, available: 99)])
  rooms = try plan(inn, List.filled_by(50, i => if i < 25 { 40 } else { 9 }))
  expect rooms.count(each => each.starts_with("triple")) == 16 and rooms.size == 17
}

test "a child in a cot takes no bed, until they reach the hotel's age" {
  inn = Hotel { ..hotel_with([room("double", 2, 100), room("triple", 3, 150)]), cots_under: 2 }
  expect try plan(inn, [40, 38, 0, 1, 1]) == ["double 2+0"]
  expect try plan(inn, [40, 38, 0, 2]) == ["triple 2+1"]
  expect try plan(Hotel { ..inn, cots_under: 0 }, [40, 38, 0]) == ["triple 2+1"]
}
