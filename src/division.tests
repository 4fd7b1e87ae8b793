import ./hotel { Hotel, RoomType }
import ./samples { hotel_with, march, room }

fn inn() -> Hotel {
  hotel_with([
    room("double", 2, 100, available: 2),
    RoomType { ..room("family", 3, 500, available: 1), max_adults: 2 },
  ])
}

fn double(guests: List<Size>) -> Placement { Placement { vacancy: 0, guests } }

fn family(guests: List<Size>) -> Placement { Placement { vacancy: 1, guests } }

test "each room gets an adult, wherever the adults are in the list" {
  expect try cheapest(Tariff(inn(), march(1, 1, [7, 4, 40, 38])))
    == [double([2, 0]), double([3, 1])]
}

// Guest 3 is the only child.
fn passes(rooms: [Placement]) -> Bool { check(Tariff(inn(), march(1, 1, [40, 38, 20, 7])), rooms) }

test "the check turns down each kind of bad division" {
  expect passes([double([0, 1]), double([2, 3])]) and passes([family([3, 0, 1]), double([2])])

  expect not passes([double([0, 1]), double([2])])                 // a guest is left out
  expect not passes([double([0, 1]), family([1, 2, 3])])           // a guest is in two rooms
  expect not passes([double([0, 1]), double([1, 3])])              // both of those
  expect not passes([double([0, 1]), family([2, 3, 4])])           // a stranger
  expect not passes([double([0, 1]), family([2]), double([3])])    // a child alone
  expect not passes([double([0, 1]), double([2, 3]), family([])])  // an empty room
  expect not passes([double([0, 1, 3]), double([2])])              // too many guests
  expect not passes([family([0, 1, 2, 3])])                        // too many of both
  expect not passes([double([0]), double([1]), double([2, 3])])    // too many doubles
  expect not passes([double([0, 1]), Placement { vacancy: 2, guests: [2, 3] }])
  expect not check(Tariff(inn(), march(1, 1, [40, 38, 20])), [family([0, 1, 2])])  // three adults
}
