import ./hotel { Rate }
import ./samples { march, rate }

fn double(rates: List<Rate>) -> RoomType { RoomType { id: "double", sleeps: 2, rates } }

fn is_sold(room: RoomType, day: Int, nights: stay.NightCount) -> Bool {
  find(room, march(day, nights, [30])) is not none
}

test "each night has its own price, and the fullest night limits the rooms" {
  room = double([rate(1, 2, 100, available: 5), rate(3, 3, 150, available: 2), rate(4, 9, 90)])
  found = try find(room, march(2, 3, [30]))
  expect found.prices == [100, 150, 90] and found.available == 2
}

test "every night needs a rate and a room, but the day of check-out doesn't" {
  room = double([rate(2, 3, 100), rate(5, 6, 100), rate(7, 7, 100, available: 0)])
  expect is_sold(room, 2, 2) and is_sold(room, 5, 2)
  expect not is_sold(room, 1, 2) and not is_sold(room, 3, 3)
  expect not is_sold(room, 6, 2) and not is_sold(room, 8, 1)
  expect not is_sold(double([]), 1, 1)
}

test "a minimum stay holds for any stay that includes its night" {
  room = double([rate(1, 4, 100), Rate { ..rate(5, 5, 100), min_stay: 3 }, rate(6, 9, 100)])
  expect not is_sold(room, 4, 2) and not is_sold(room, 5, 2)
  expect is_sold(room, 3, 3) and is_sold(room, 5, 3)
  expect is_sold(room, 4, 1) and is_sold(room, 6, 1)
}

test "a day that's closed to arrivals or departures can still be stayed through" {
  room = double([
    rate(1, 2, 100),
    Rate { ..rate(3, 3, 100), no_arrival: true },
    Rate { ..rate(4, 4, 100), no_departure: true },
    rate(5, 9, 100),
  ])
  expect not is_sold(room, 3, 2) and not is_sold(room, 2, 2)
  expect is_sold(room, 2, 1) and is_sold(room, 4, 1) and is_sold(room, 2, 3)
}
