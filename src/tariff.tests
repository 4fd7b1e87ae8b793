import ./hotel { ChildCharge, FreeNights }
import ./samples { day_in_march, hotel_with, march, room }

fn inn() -> Hotel { hotel_with([room("double", 2, 100)]) }

test "every nth night is free, while the offer runs" {
  offer = FreeNights { nth: 3, first: day_in_march(4), last: day_in_march(10) }
  generous = Hotel { ..inn(), free_nights: [offer] }

  // The 3rd, 6th, 9th and 12th nights fall on the 4th, 7th, 10th and 13th.
  long = march(2, 12, [30])
  tariff = Tariff(generous, long)
  expect tariff.is_free.map(is_free => if is_free { "F" } else { "." }).join("") == "..F..F..F..."
  expect tariff.paid_nights() == 9 and tariff.base_price(tariff.vacancies[0]) == 900

  expect Tariff(generous, march(4, 2, [30])).paid_nights() == 2
  expect Tariff(generous, march(1, 3, [30])).paid_nights() == 3
}

test "a child pays by age, and an adult isn't a child" {
  charges = [ChildCharge { from_age: 2, price: 10 }, ChildCharge { from_age: 12, price: 25 }]
  family_inn = Hotel { ..inn(), child_charges: charges }
  trip = march(1, 1, [30])
  tariff = Tariff(family_inn, trip)
  ages: List<Age> = [0, 1, 2, 11, 12, 17, 18]
  expect ages.map(age => tariff.child_charge(age)) == [0, 0, 10, 10, 25, 25, 0]
}

test "only the adults that the rate doesn't cover pay extra" {
  suite = RoomType { ..room("suite", 4, 100), extra_adult: 30 }
  expect List.filled_by(4, i => extra_adult_charge(suite, i + 1)) == [0, 0, 30, 60]
}

test "a fee is counted by its basis" {
  taxed = Hotel {
    ..inn(),
    fees: hotel.FeeBasis.all.map(per => Fee { name: per.name, amount: 10, per }),
  }

  trip = march(1, 5, [30, 31, 32, 4])
  tariff = Tariff(taxed, trip)
  expect taxed.fees.map(fee => tariff.fee_amount(fee, 2)) == [10, 20, 100, 150]
  expect tariff.fee_total(2) == 280
}
