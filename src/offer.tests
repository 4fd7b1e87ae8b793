import random
import ./hotel { ChildCharge, Fee, FreeNights, Hotel, RoomType }
import ./model { Booked }
import ./samples { day_in_march, hotel_with, march, rate, room }

test "an offer itemizes each room's nights, and the fees" {
  triple = RoomType {
    id: "triple",
    sleeps: 3,
    included_adults: 1,
    extra_adult: 20,
    rates: [rate(1, 1, 100, available: 1), rate(2, 9, 150, available: 1)],
  }

  inn = Hotel {
    ..hotel_with([triple, room("single", 1, 60)]),
    child_charges: [ChildCharge { from_age: 3, price: 7 }],
    free_nights: [FreeNights { nth: 3, first: day_in_march(1), last: day_in_march(31) }],
    fees: [
      Fee { name: "cleaning", amount: 15, per: :room },
      Fee { name: "tax", amount: 2, per: :adult_night },
    ],
  }

  offer = try cheapest(Tariff(inn, march(1, 3, [40, 7, 38, 70])))
  expect offer.rooms.map(each => "{each.room} {each.guests}") == ["triple [0, 2, 1]", "single [3]"]
  expect offer.rooms[0].nights.map(night => night.amount) == [127, 177, 0]
  expect offer.rooms[1].nights == [
    Night { date: day_in_march(1), amount: 60, free: false },
    Night { date: day_in_march(2), amount: 60, free: false },
    Night { date: day_in_march(3), amount: 0, free: true },
  ]
  expect offer.fees == [Charge { name: "cleaning", amount: 30 }, Charge { name: "tax", amount: 18 }]
  expect offer.price == 472
}

test "the dearest possible offer has a price that JavaScript reads exactly" {
  most = 10_000_000_000
  all_year = hotel.Rate { ..rate(1, 1, most, available: 50), last: samples.date("2029-01-01") }
  inn = Hotel {
    ..hotel_with([RoomType { id: "single", sleeps: 1, rates: [all_year] }]),
    fees: List.filled(20, Fee { name: "fee", amount: most, per: :room_night }),
  }

  offer = try cheapest(Tariff(inn, march(1, 365, List.filled(50, stay.Age(30)))))
  expect offer.price == 21 * 50 * 365 * most and offer.price < 1 << 53
}

// Compares a random hotel's offer with the model's, and returns its number of rooms.
fn compare_with_model(seed: u64) -> Size {
  var rng = random.new(seed)
  inn = model.random_hotel(edit rng, "inn")
  trip = model.random_stay(edit rng)
  best = model.best_booking(inn, trip)
  expect model.best_large_booking(inn, trip) == best
  compare_with(best, inn, trip)
}

fn compare_with(best: (Int, Int)?, inn: Hotel, trip: Stay) -> Size {
  offer = cheapest(Tariff(inn, trip)) else {
    expect best is none
    return 0
  }

  expect best == (offer.price, offer.rooms.size)

  // The rooms that it lists are ones that the hotel would sell, at those amounts.
  booked = offer.rooms.map(each => {
    kind = inn.rooms.find_where(kind => kind.id == each.room) else panic("there's no such room")
    Booked { kind, guests: each.guests }
  })

  expect model.price_of(inn, trip, booked) == offer.price
  for at, each in offer.rooms {
    expect model.amounts(inn, trip, booked[at], 1) == each.nights.map(night => night.amount)
    expect each.cots == each.guests.count(guest => trip.ages[guest] < inn.cots_under)
    expect offer.rooms.all(other => other.cots < each.cots + 2)
  }

  offer.rooms.size
}

test "an offer is the best of all the ways to divide the party" (seed: u64) {
  _ = compare_with_model(seed)
}

test "the random hotels give no offer, one room and several, each often" {
  set_time_limit(120s)
  room_counts = List.filled_by(500, seed => compare_with_model(u64(seed)))
  expect room_counts.count(rooms => rooms == 0) >= 50
  expect room_counts.count(rooms => rooms == 1) >= 50
  expect room_counts.count(rooms => rooms >= 2) >= 50
}

fn compare_with_large_model(seed: u64) -> Size {
  var rng = random.new(seed)
  inn = model.random_large_hotel(edit rng, "inn")
  trip = model.random_large_stay(edit rng)
  compare_with(model.best_large_booking(inn, trip), inn, trip)
}

test "a large party's offer is the best, or else the hotel can't take it" (seed: u64) {
  set_time_limit(120s)
  _ = compare_with_large_model(seed)
}

test "the large parties get no offer, a few rooms and many, each often" {
  set_time_limit(120s)
  room_counts = List.filled_by(100, seed => compare_with_large_model(u64(seed)))
  expect room_counts.count(rooms => rooms == 0) >= 10
  expect room_counts.count(rooms => 1 <= rooms <= 5) >= 10
  expect room_counts.count(rooms => rooms > 5) >= 10
}

// The type of each room, and how many beds are taken in it.
fn rooms_for(inn: Hotel, trip: Stay) -> List<(Text, Int)>? {
  offer = try cheapest(Tariff(inn, trip))
  offer.rooms.map(each => ("{each.room}", each.guests.size - each.cots))
}

test "a party gets the same rooms with its children in cots as without them" (seed: u64) {
  var rng = random.new(seed)
  inn = model.random_large_hotel(edit rng, "inn")
  trip = model.random_large_stay(edit rng)
  others = trip.ages.filter(age => age >= inn.cots_under)
  expect rooms_for(inn, trip)
    == rooms_for(inn, Stay(trip.check_in, stay.NightCount(trip.nights.size), others))
}
