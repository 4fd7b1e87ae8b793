// A hotel's floor is a price that no offer of its can go below. It's found without dividing the
// party, so a search can afford one for every hotel before it prices any.
part proofs/floor

import ./division { Placement }
import ./tariff { Tariff }
import ./terms

// The best that any of a hotel's rooms does, in each respect.
data Extremes { room_price: Int, bed_price: Int, beds: Int }

// Returns none if the hotel has no room for the stay.
pub fn of(tariff: Tariff) -> Int? {
  claim (result is none) == tariff.vacancies.is_empty()
  claim if result is some(amount) {
    every rooms: List<Placement> {
      if division.is_sound(tariff, rooms) { amount <= least_price(tariff, rooms) }
    }
  }

  claim if result is some(amount) { terms.costs_at_least(tariff.hotel, tariff.stay, amount) }

  best = try find_extremes(tariff)
  beds = tariff.beds_needed()
  fewest_rooms = beds.ceil_div(best.beds)
  amount = max(fewest_rooms * best.room_price, beds * best.bed_price)
    + tariff.paid_nights() * tariff.stay.ages.sum(age => tariff.child_charge(age))
    + tariff.fee_total(fewest_rooms)

  prove every rooms: List<Placement> {
    if division.is_sound(tariff, rooms) { amount <= least_price(tariff, rooms) }
  } by {
    if division.is_sound(tariff, rooms) {
      no_division_is_cheaper(tariff, best, fewest_rooms, rooms)
    }
  }

  proof no_booking_is_cheaper(tariff, amount)
  amount
}

fn find_extremes(tariff: Tariff) -> Extremes? {
  claim (result is none) == tariff.vacancies.is_empty()
  claim if result is some(best) { are_extremes(tariff, best) }

  var found: Extremes? = none
  for at, vacancy in tariff.vacancies {
    invariant (found is none) == (at == 0)
    invariant if found is some(best) {
      is_in_range(best) and every i in 0..at { is_no_better(tariff, tariff.vacancies[i], best) }
    }

    price = tariff.base_price(vacancy)
    own = Extremes {
      room_price: price,
      bed_price: price / vacancy.room.sleeps,
      beds: vacancy.room.sleeps,
    }

    best = found else own
    found = Extremes {
      room_price: min(best.room_price, own.room_price),
      bed_price: min(best.bed_price, own.bed_price),
      beds: max(best.beds, own.beds),
    }
  }

  found
}
