import ./hotel { ChildCharge, Fee, FreeNights, Hotel, RoomType }
import ./samples { day_in_march, hotel_with, march, rate, room }

test "an offer itemizes each room's nights, and the fees" {
  triple = RoomType {
    id: "triple",
    sleeps: 3,
    included_adults: 1,
    extra_adult: 20,
    rates: [rate(1, 1, 100, available: 1), rate(2, 9, 150, available: 1)],
  }

  inn = Hotel {
    ..hotel_with([triple, room("single", 1, 60)]),
    child_charges: [ChildCharge { from_age: 3, price: 7 }],
    free_nights: [FreeNights { nth: 3, first: day_in_march(1), last: day_in_march(31) }],
    fees: [
      Fee { name: "cleaning", amount: 15, per: :room },
      Fee { name: "tax", amount: 2, per: :adult_night },
    ],
  }

  offer = try cheapest(Tariff(inn, march(1, 3, [40, 7, 38, 70])))
  expect offer.rooms.map(each => "{each.room} {each.guests}") == ["triple [0, 2, 1]", "single [3]"]
  expect offer.rooms[0].nights.map(night => night.amount) == [127, 177, 0]
  expect offer.rooms[1].nights == [
    Night { date: day_in_march(1), amount: 60, free: false },
    Night { date: day_in_march(2), amount: 60, free: false },
    Night { date: day_in_march(3), amount: 0, free: true },
  ]
  expect offer.fees == [Charge { name: "cleaning", amount: 30 }, Charge { name: "tax", amount: 18 }]
  expect offer.price == 472
}

test "the dearest possible offer has a price that JavaScript reads exactly" {
  most = 10_000_000_000
  all_year = hotel.Rate { ..rate(1, 1, most, available: 50), last: samples.date("2029-01-01") }
  inn = Hotel {
    ..hotel_with([RoomType { id: "single", sleeps: 1, rates: [all_year] }]),
    fees: List.filled(20, Fee { name: "fee", amount: most, per: :room_night }),
  }

  offer = try cheapest(Tariff(inn, march(1, 365, List.filled(50, stay.Age(30)))))
  expect offer.price == 21 * 50 * 365 * most and offer.price < 1 << 53
}
