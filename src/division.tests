import ./hotel { Hotel, RoomType }
import ./samples { hotel_with, march, room }

fn inn() -> Hotel {
  hotel_with([
    room("double", 2, 100, available: 2),
    RoomType { ..room("family", 3, 500, available: 1), max_adults: 2 },
  ])
}

fn double(guests: List<Size>) -> Placement { Placement { vacancy: 0, guests } }

fn family(guests: List<Size>) -> Placement { Placement { vacancy: 1, guests } }

test "each room gets an adult, wherever the adults are in the list" {
  expect try cheapest(Tariff(inn(), march(1, 1, [7, 4, 40, 38])))
    == [double([2, 0]), double([3, 1])]
}

// Guest 3 is the only child.
fn passes(rooms: [Placement]) -> Bool { check(Tariff(inn(), march(1, 1, [40, 38, 20, 7])), rooms) }

test "the check turns down each kind of bad division" {
  expect passes([double([0, 1]), double([2, 3])]) and passes([family([3, 0, 1]), double([2])])

  expect not passes([double([0, 1]), double([2])])                 // a guest is left out
  expect not passes([double([0, 1]), family([1, 2, 3])])           // a guest is in two rooms
  expect not passes([double([0, 1]), double([1, 3])])              // both of those
  expect not passes([double([0, 1]), family([2, 3, 4])])           // a stranger
  expect not passes([double([0, 1]), family([2]), double([3])])    // a child alone
  expect not passes([double([0, 1]), double([2, 3]), family([])])  // an empty room
  expect not passes([double([0, 1, 3]), double([2])])              // too many guests
  expect not passes([family([0, 1, 2, 3])])                        // too many of both
  expect not passes([double([0]), double([1]), double([2, 3])])    // too many doubles
  expect not passes([double([0, 1]), Placement { vacancy: 2, guests: [2, 3] }])
  expect not check(Tariff(inn(), march(1, 1, [40, 38, 20])), [family([0, 1, 2])])  // three adults
}

// ## Cots

fn with_cots() -> Hotel { Hotel { ..inn(), cots_under: 2 } }

test "the cots are spread evenly, however the beds are filled" {
  expect try cheapest(Tariff(with_cots(), march(1, 1, [0, 1, 40, 0, 38, 7])))
    == [double([2, 0, 1]), double([4, 5, 3])]
}

test "any number of cots is spread over any number of rooms" {
  (adults, cots) = (each(1..=7), each(0..=15))
  singles = Hotel { ..hotel_with([room("single", 1, 10)]), cots_under: 1 }
  trip = march(1, 1, List.filled_by(adults + cots, i => if i < cots { 0 } else { 40 }))
  sizes = (try cheapest(Tariff(singles, trip))).map(room => room.guests.size)
  expect sizes.size == adults and (try sizes.max()) - (try sizes.min()) <= 1
}

test "the check lets only a child in a cot go beyond a room's beds, and never alone" {
  trip = march(1, 1, [40, 38, 1, 2])
  inn_with_cots = with_cots()
  tariff = Tariff(inn_with_cots, trip)
  expect check(tariff, [double([0, 3, 2]), double([1])])
  expect not check(tariff, [double([0, 1, 2, 3])])
  expect not check(tariff, [family([0, 1, 3]), double([2])])
}
