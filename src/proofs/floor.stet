// Why no division of a party costs less than the floor.
part of floor

import ../vacancy { Vacancy }

// What these rooms cost, leaving out only the extra adults.
spec fn least_price(tariff: Tariff, rooms: [Placement]) -> Int {
  rooms.sum(room => least_room_price(tariff, room)) + tariff.exact_fees(rooms.size)
}

spec fn least_room_price(tariff: Tariff, room: Placement) -> Int {
  base_of(tariff, room) + tariff.paid_nights() * room.guests.sum(guest => charge_of(tariff, guest))
}

spec fn base_of(tariff: Tariff, room: Placement) -> Int {
  if tariff.vacancies.get(room.vacancy) is some(vacancy) {
    tariff.exact_base(vacancy, vacancy.prices.size)
  } else {
    0
  }
}

spec fn charge_of(tariff: Tariff, guest: Int) -> Int {
  if tariff.stay.ages.get(guest) is some(age) { tariff.child_charge(age) } else { 0 }
}

spec fn is_in_range(best: Extremes) -> Bool {
  best.room_price >= 0 and best.bed_price >= 0 and best.beds >= 1
}

spec fn is_no_better(tariff: Tariff, vacancy: Vacancy, best: Extremes) -> Bool {
  price = tariff.exact_base(vacancy, vacancy.prices.size)
  price >= best.room_price
    and price >= best.bed_price * vacancy.room.sleeps
    and vacancy.room.sleeps <= best.beds
}

spec fn are_extremes(tariff: Tariff, best: Extremes) -> Bool {
  is_in_range(best) and every vacancy in tariff.vacancies { is_no_better(tariff, vacancy, best) }
}

spec fn is_bounded(tariff: Tariff, room: Placement, best: Extremes) -> Bool {
  beds = terms.beds_for(tariff.hotel, tariff.stay, room.guests)
  base_of(tariff, room) >= best.room_price
    and base_of(tariff, room) >= best.bed_price * beds
    and beds <= best.beds
}

// Adds up what's known of each room.
proof fn add_up(tariff: Tariff, best: Extremes, rooms: [Placement]) {
  require every room in rooms { is_bounded(tariff, room, best) }

  spec guests = rooms.flat_map(room => room.guests)
  spec beds = terms.beds_for(tariff.hotel, tariff.stay, guests)
  spec base = rooms.sum(room => base_of(tariff, room))

  claim beds <= rooms.size * best.beds
  claim base >= rooms.size * best.room_price
  claim base >= beds * best.bed_price
  claim rooms.sum(room => least_room_price(tariff, room))
    == base + tariff.paid_nights() * guests.sum(guest => charge_of(tariff, guest))

  if rooms.size > 0 { add_up(tariff, best, rooms[..rooms.size - 1]) }
}

proof fn charges_by_position(tariff: Tariff, count: Int) {
  require 0 <= count <= tariff.stay.ages.size
  claim range_list(0, count).sum(guest => charge_of(tariff, guest))
    == tariff.stay.ages[..count].sum(age => tariff.child_charge(age))

  if count > 0 { charges_by_position(tariff, count - 1) }
}

proof fn more_rooms_pay_more_fees(tariff: Tariff, fewer: Int, more: Int) {
  require fewer <= more
  claim tariff.exact_fees(fewer) <= tariff.exact_fees(more)
}

proof fn no_division_is_cheaper(
  tariff: Tariff,
  best: Extremes,
  fewest_rooms: Int,
  rooms: [Placement],
) {
  spec party = tariff.stay.ages

  require are_extremes(tariff, best), division.is_sound(tariff, rooms)
  require (fewest_rooms - 1) * best.beds < tariff.beds_needed()

  claim max(fewest_rooms * best.room_price, tariff.beds_needed() * best.bed_price)
      + tariff.paid_nights() * party.sum(age => tariff.child_charge(age))
      + tariff.exact_fees(fewest_rooms)
    <= least_price(tariff, rooms)

  add_up(tariff, best, rooms)

  // Each guest is in one room, so each child's charge is counted once.
  spec guests = rooms.flat_map(room => room.guests)
  permutation_sum(guests, range_list(0, party.size), guest => charge_of(tariff, guest))
  charges_by_position(tariff, party.size)

  // Likewise, the rooms' beds add up to the party's.
  division.counts_by_position(tariff, party.size)
  prove terms.beds_for(tariff.hotel, tariff.stay, guests) == tariff.beds_needed()

  // Fewer rooms wouldn't have the beds, even if all were of the largest type.
  prove fewest_rooms <= rooms.size
  more_rooms_pay_more_fees(tariff, fewest_rooms, rooms.size)
}

proof fn extra_adults_only_add(tariff: Tariff, room: Placement) {
  require room.vacancy < tariff.vacancies.size
  claim least_room_price(tariff, room) <= division.room_price(tariff, room)

  sum_same(
    room.guests,
    guest => charge_of(tariff, guest),
    guest => terms.child_charge(tariff.hotel, tariff.stay, guest),
  )
}

proof fn no_booking_is_cheaper(tariff: Tariff, amount: Int) {
  require every rooms: List<Placement> {
    if division.is_sound(tariff, rooms) { amount <= least_price(tariff, rooms) }
  }

  claim terms.costs_at_least(tariff.hotel, tariff.stay, amount)

  division.every_booking_is_a_division(tariff)
  prove every rooms: List<Placement> {
    if division.is_sound(tariff, rooms) { amount <= division.price_of(tariff, rooms) }
  } by {
    prove every room in rooms {
      least_room_price(tariff, room) <= division.room_price(tariff, room)
    } by {
      extra_adults_only_add(tariff, room)
    }
  }
}
