import random
import ./hotel { ChildCharge, Fee, FreeNights, Hotel }
import ./model
import ./samples { day_in_march, hotel_with, march, room }

// The proof would hold for a floor of 0, which would leave every search unsettled until its end.
test "the floor is the very price, where there's little choice of rooms" {
  inn = Hotel {
    ..hotel_with([room("single", 1, 70), room("double", 2, 100)]),
    child_charges: [ChildCharge { from_age: 0, price: 5 }],
    free_nights: [FreeNights { nth: 3, first: day_in_march(1), last: day_in_march(31) }],
    fees: [Fee { name: "cleaning", amount: 9, per: :room }],
  }

  expect of(Tariff(inn, march(1, 3, [40]))) == 2 * 70 + 9
  expect of(Tariff(inn, march(1, 3, [40, 38]))) == 2 * 100 + 9
  expect of(Tariff(inn, march(1, 3, [40, 38, 7, 4]))) == 2 * (200 + 10) + 18
  expect of(Tariff(inn, march(31, 2, [40]))) is none
}

test "a child in a cot adds only their charge to the floor" {
  inn = Hotel {
    ..hotel_with([room("double", 2, 100)]),
    cots_under: 2,
    child_charges: [ChildCharge { from_age: 1, price: 5 }],
    fees: [Fee { name: "cleaning", amount: 9, per: :room }],
  }

  expect of(Tariff(inn, march(1, 1, [40, 38, 0, 1]))) == 100 + 5 + 9
  expect of(Tariff(inn, march(1, 1, [40, 38, 2]))) == 200 + 5 + 18
}

test "the model finds no booking below the floor" (seed: u64) {
  var rng = random.new(seed)
  inn = model.random_hotel(edit rng, "inn")
  trip = model.random_stay(edit rng)
  (price, _) = model.best_booking(inn, trip) else return
  expect (try of(Tariff(inn, trip))) <= price
}
