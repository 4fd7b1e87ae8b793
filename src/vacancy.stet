// Applies a hotel's restrictions, to find the rooms that it will sell for a stay.
import time { Date }
import ./hotel { Cents, Hotel, Rate, RoomType }
import ./stay { Stay }
import ./terms

// A type of room that can be had for a whole stay. Only this module can make one.
pub type Vacancy {
  pub readonly room: read RoomType,
  pub readonly available: Size,      // how many are left on the fullest night
  pub readonly prices: List<Cents>,  // one for each night
}

// It has the hotel's own prices, and just as many rooms as the hotel would sell.
pub spec fn Vacancy.is_right_for(self, stay: Stay) -> Bool {
  @available >= 1
    and terms.sells(@room, stay, @available)
    and not terms.sells(@room, stay, @available + 1)
    and @prices.size == stay.nights.size
    and every i, night in stay.nights { terms.rate_on(@room, night)?.price == @prices[i] }
}

// Each type of room that the hotel would sell is listed once, and no other is.
pub spec fn are_all_of(vacancies: [Vacancy], hotel: Hotel, stay: Stay) -> Bool {
  vacancies.all_distinct(each => each.room.id)
    and (every each in vacancies {
      terms.type_named(hotel, each.room.id) == each.room and each.is_right_for(stay)
    })
    and every room in hotel.rooms {
      if terms.sells(room, stay, 1) {
        any each in vacancies { each.room.id == room.id }
      }
    }
}

pub fn find_all(hotel: Hotel, stay: Stay) -> List<Vacancy> {
  from hotel

  claim are_all_of(result, hotel, stay)

  prove hotel.rooms.all_distinct(room => room.id)
  proof terms.ids_name_one_type(hotel)
  hotel.rooms.filter_map(room => find(room, stay))
}

// Returns none if a night has no rate or no room left, or if a restriction forbids the stay.
fn find(room: RoomType, stay: Stay) -> Vacancy? {
  from room

  claim if result is some(found) { identical(found.room, room) and found.is_right_for(stay) }
  claim if result is none { not terms.sells(room, stay, 1) }

  proof rates_are_in_order(room, room.rates.size)

  // The rates are in order, so after one search each day's is the same as the last or the next.
  var at = room.rates.partition_point(rate => rate.last < stay.check_in)
  proof next_rate_is_the_only_one(room, at, stay.check_in)
  prove stay.nights[0] == stay.check_in
  arrival = try room.rates.get(at)
  if arrival.no_arrival or arrival.available == 0 { return none }

  var available = arrival.available, prices = List<Cents>()
  prices.reserve(stay.nights.size)
  for night, date in stay.nights {
    invariant 0 <= at <= room.rates.size
      and is_first_to_reach(room, at, stay.check_in.day_number() + night)
    invariant prices.size == night and every i in 0..night {
      terms.rate_on(room, stay.nights[i]) is some(rate)
        and rate.price == prices[i]
        and available <= rate.available
        and rate.min_stay <= stay.nights.size
    }

    invariant if night == 0 {
      available == room.rates.get(at)?.available
    } else {
      any each in stay.nights { terms.rate_on(room, each)?.available == available }
    }

    proof next_rate_is_the_only_one(room, at, date)
    rate = try room.rates.get(at)
    if not rate.covers(date) or rate.available == 0 or rate.min_stay > stay.nights.size {
      return none
    }

    available = min(available, rate.available)
    prices.push(rate.price)
    if date == rate.last { at += 1 }
  }

  proof next_rate_is_the_only_one(room, at, stay.check_out)
  if room.rates.get(at) is some(departure)
      and departure.covers(stay.check_out)
      and departure.no_departure {
    return none
  }

  Vacancy { room, available, prices }
}

spec fn is_first_to_reach(room: RoomType, at: Int, day_number: Int) -> Bool {
  every i, rate in room.rates { (rate.last.day_number() < day_number) == (i < at) }
}

pub proof fn rates_are_in_order(room: RoomType, count: Int) {
  require 0 <= count <= room.rates.size
  claim every j in 0..count {
    every i in 0..j {
      room.rates[i].last.day_number() < room.rates[j].first.day_number()
    }
  }

  if count > 0 { rates_are_in_order(room, count - 1) }
}

proof fn next_rate_is_the_only_one(room: RoomType, at: Int, day: Date) {
  require 0 <= at, is_first_to_reach(room, at, day.day_number())
  claim terms.rate_on(room, day)
    == if room.rates.get(at) is some(rate) and rate.first <= day { some(rate) } else { none }

  rates_are_in_order(room, room.rates.size)
}

pub proof fn none_without_room(vacancies: [Vacancy], hotel: Hotel, stay: Stay) {
  require are_all_of(vacancies, hotel, stay)
  claim (vacancies.size > 0) == terms.has_room(hotel, stay)
}
