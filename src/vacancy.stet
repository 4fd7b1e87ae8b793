// Applies a hotel's restrictions, to find the rooms that it will sell for a stay.
import time { Date }
import ./hotel { Cents, Hotel, RoomType }
import ./stay { Stay }

// A type of room that can be had for a whole stay. Only this module can make one.
pub type Vacancy {
  pub readonly room: read RoomType,
  pub readonly available: Size,      // how many are left on the fullest night
  pub readonly prices: List<Cents>,  // one for each night
}

pub fn find_all(hotel: Hotel, stay: Stay) -> List<Vacancy> {
  from hotel

  hotel.rooms.filter_map(room => find(room, stay))
}

spec fn sells(room: RoomType, night: Date, price: Int, count: Int, night_count: Int) -> Bool {
  room.rate_on(night) is some(rate)
    and price == rate.price
    and count <= rate.available
    and rate.min_stay <= night_count
}

// Returns none if a night has no rate or no room left, or if a restriction forbids the stay.
fn find(room: RoomType, stay: Stay) -> Vacancy? {
  from room

  // Every night is sold at its own rate, has the rooms, and allows a stay this short.
  claim if result is some(found) {
    found.prices.size == stay.nights.size and every i in 0..stay.nights.size {
      sells(room, stay.nights[i], found.prices[i], found.available, stay.nights.size)
    }
  }

  // Nobody arrives or leaves on a day that's closed to it.
  claim if room.rate_on(stay.check_in) is some(rate) and rate.no_arrival { result is none }
  claim if room.rate_on(stay.check_out) is some(rate) and rate.no_departure { result is none }

  arrival = try room.rate_on(stay.check_in)
  if arrival.no_arrival { return none }
  if room.rate_on(stay.check_out) is some(departure) and departure.no_departure { return none }

  var available = arrival.available, prices = List<Cents>()
  for at, night in stay.nights {
    invariant prices.size == at and every i in 0..at {
      sells(room, stay.nights[i], prices[i], available, stay.nights.size)
    }

    rate = try room.rate_on(night)
    if rate.available == 0 or rate.min_stay > stay.nights.size { return none }
    available = min(available, rate.available)
    prices.push(rate.price)
  }

  Vacancy { room, available, prices }
}
