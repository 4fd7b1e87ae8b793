// A hotel's full price for a stay, in the form that the caller gets.
import json { Json }
import time { Date }
import ./division { Placement }
import ./hotel { Hotel, Name }
import ./stay { Stay, is_adult }
import ./tariff { Tariff, extra_adult_charge }
import ./terms

// The amount covers the room, its extra adults and its children.
pub data Night { date: Date, amount: Int, free: Bool }
pub data Room { room: Name, guests: List<Size>, cots: Size, nights: List<Night> }
pub data Charge { name: Name, amount: Int }

pub type Offer {
  pub readonly hotel: Name,
  pub readonly price: Int,
  pub readonly rooms: List<Room>,
  pub readonly fees: List<Charge>,
}
  // **The amounts add up.**
  claim @price
    == @rooms.sum(room => room.nights.sum(night => night.amount)) + @fees.sum(fee => fee.amount)

pub Offer is Json

// Each guest is in exactly one room, and each room has an adult and lists each night once.
pub spec fn covers(offer: Offer, stay: Stay) -> Bool {
  is_permutation(offer.rooms.flat_map(room => room.guests), range_list(0, stay.ages.size))
    and every room in offer.rooms { has_adult(room, stay) and has_every_night(room, stay) }
}

pub spec fn has_adult(room: Room, stay: Stay) -> Bool {
  any guest in room.guests { stay.ages.get(guest) is some(age) and age >= 18 }
}

pub spec fn has_every_night(room: Room, stay: Stay) -> Bool {
  room.nights.size == stay.nights.size
    and every i, night in room.nights { night.date == stay.nights[i] }
}

// The rooms that an offer names, and who is in each.
pub spec fn booking_of(rooms: [Room]) -> [terms.Booked] { rooms.map(room => booked_as(room)) }

pub spec fn booked_as(room: Room) -> terms.Booked {
  terms.Booked { room: room.room, guests: room.guests }
}

// **The hotel that an offer names would sell the rooms that it names.**
pub spec fn is_sold_by(offer: Offer, hotel: Hotel, stay: Stay) -> Bool {
  offer.hotel == hotel.id and terms.accepts(hotel, stay, booking_of(offer.rooms))
}

// **Each amount is the one that the hotel's terms give,** no more and no less.
pub spec fn is_priced_by(offer: Offer, hotel: Hotel, stay: Stay) -> Bool {
  offer.price == terms.price(hotel, stay, booking_of(offer.rooms))
    and (every room in offer.rooms { has_right_amounts(room, hotel, stay) })
    and are_right_fees(offer.fees, hotel, stay, offer.rooms.size)
}

pub spec fn has_right_amounts(room: Room, hotel: Hotel, stay: Stay) -> Bool {
  every i, night in room.nights {
    night.amount == terms.night_amount(hotel, stay, booked_as(room), i)
      and night.free == terms.is_free(hotel, stay, i)
  }
}

pub spec fn are_right_fees(charges: [Charge], hotel: Hotel, stay: Stay, room_count: Int) -> Bool {
  charges.size == hotel.fees.size and every i, fee in hotel.fees {
    charges[i].name == fee.name and charges[i].amount == terms.fee_amount(fee, stay, room_count)
  }
}

// **Each room's `cots` counts its children who are young enough,** and no room has two more than
// another.
pub spec fn has_right_cots(rooms: [Room], hotel: Hotel, stay: Stay) -> Bool {
  every room in rooms {
    room.cots == terms.cots_for(hotel, stay, room.guests)
      and every other in rooms { room.cots < other.cots + 2 }
  }
}

// **A hotel that can take the party makes an offer, and no booking there is cheaper.** Nor is one
// at the same price in fewer rooms.
pub spec fn is_cheapest(answer: Offer?, hotel: Hotel, stay: Stay) -> Bool {
  every booking: List<terms.Booked> {
    if terms.accepts(hotel, stay, booking) {
      answer is some(offer)
        and offer.price <= terms.price(hotel, stay, booking)
        and (offer.price < terms.price(hotel, stay, booking) or offer.rooms.size <= booking.size)
    }
  }
}

// Returns the offer for the cheapest division of the party, or none if the hotel can't take it.
pub fn cheapest(tariff: Tariff) -> Offer? {
  claim if result is some(offer) { covers(offer, tariff.stay) }
  claim if result is some(offer) { is_sold_by(offer, tariff.hotel, tariff.stay) }
  claim if result is some(offer) { is_priced_by(offer, tariff.hotel, tariff.stay) }
  claim if result is some(offer) { has_right_cots(offer.rooms, tariff.hotel, tariff.stay) }
  claim is_cheapest(result, tariff.hotel, tariff.stay)

  proof division.every_booking_is_a_division(tariff)
  placements = try division.cheapest(tariff)
  rooms = price_rooms(tariff, placements)
  proof division.sound_rooms_are_accepted(tariff, placements, booking_of(rooms))
  proof division.prices_agree(tariff, placements, booking_of(rooms))
  Offer(tariff.hotel.id, rooms, list_fees(tariff, rooms.size))
}

fn Offer.new(hotel: Name, take rooms: List<Room>, take fees: List<Charge>) -> Offer {
  claim result.hotel == hotel and result.rooms == old rooms and result.fees == old fees

  price = rooms.sum(room => room.nights.sum(night => night.amount)) + fees.sum(fee => fee.amount)
  Offer { hotel, price, rooms, fees }
}

fn list_fees(tariff: Tariff, room_count: Size) -> List<Charge> {
  claim result.sum(fee => fee.amount) == tariff.exact_fees(room_count)
  claim are_right_fees(result, tariff.hotel, tariff.stay, room_count)

  var charges = List<Charge>()
  for fee in tariff.hotel.fees {
    charges.push(Charge { name: fee.name, amount: tariff.fee_amount(fee, room_count) })
  }

  charges
}

fn price_rooms(tariff: Tariff, placements: [Placement]) -> List<Room> {
  proved require division.is_sound(tariff, placements) and division.is_even(tariff, placements)
  claim result.flat_map(room => room.guests) == placements.flat_map(room => room.guests)
  claim every room in result {
    has_adult(room, tariff.stay) and has_every_night(room, tariff.stay)
  }

  claim result.size == placements.size
  claim has_right_cots(result, tariff.hotel, tariff.stay)
  claim division.is_booked_as(tariff, placements, booking_of(result))
  claim every room in result { has_right_amounts(room, tariff.hotel, tariff.stay) }
  claim result.sum(room => room.nights.sum(night => night.amount))
    == booking_of(result).sum(each => terms.room_price(tariff.hotel, tariff.stay, each))

  var rooms = List<Room>()
  for placement in placements { rooms.push(price_room(tariff, placement)) }

  rooms
}

fn price_room(tariff: Tariff, placement: Placement) -> Room {
  claim result.guests == placement.guests and has_every_night(result, tariff.stay)
  claim tariff.vacancies.get(placement.vacancy)?.room.id == result.room
  claim result.cots == terms.cots_for(tariff.hotel, tariff.stay, placement.guests)
  claim has_right_amounts(result, tariff.hotel, tariff.stay)
  claim result.nights.sum(night => night.amount)
    == terms.room_price(tariff.hotel, tariff.stay, booked_as(result))

  ages = tariff.stay.ages
  vacancy = tariff.vacancies[placement.vacancy]
  adults = placement.guests.count(guest => is_adult(ages[guest]))
  supplement = extra_adult_charge(vacancy.room, adults)
    + placement.guests.sum(guest => tariff.child_charge(ages[guest]))

  spec booked = terms.Booked { room: vacancy.room.id, guests: placement.guests }
  prove supplement == division.supplement(tariff, vacancy, placement.guests)

  var nights = List<Night>()
  for i, date in tariff.stay.nights {
    invariant every j, night in nights {
      night.amount == terms.night_amount(tariff.hotel, tariff.stay, booked, j)
        and night.free == tariff.is_free[j]
    }

    invariant nights.sum(night => night.amount)
      == range_list(0, i).sum(j => terms.night_amount(tariff.hotel, tariff.stay, booked, j))

    free = tariff.is_free[i]
    proof division.amount_of_night(tariff, vacancy, booked, i)
    nights.push(Night { date, amount: if free { 0 } else { vacancy.prices[i] + supplement }, free })
  }

  cots = placement.guests.count(guest => tariff.is_in_cot(ages[guest]))
  Room { room: vacancy.room.id, guests: placement.guests, cots, nights }
}
