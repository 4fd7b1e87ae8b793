// What a hotel will sell and for how much, as README.md states it. It's only for claims, and calls
// none of the pricing code, so that a slip there can't be in here too.
import time { Date }
import ./change { Change }
import ./hotel { Fee, Hotel, Name, Rate, RoomType }
import ./stay { Stay }

// One room of a booking: the id of its type, and its guests, by their positions in the party.
pub data Booked { room: Name, guests: List<Size> }

// ## Restrictions

// Whether the hotel would take this booking. Each guest is in one room, each room has an adult and
// isn't overfull, and the hotel sells that many rooms of each type for the stay.
pub spec fn accepts(hotel: Hotel, stay: Stay, booking: [Booked]) -> Bool {
  is_permutation(booking.flat_map(each => each.guests), range_list(0, stay.ages.size))
    and every each in booking { accepts_room(hotel, stay, booking, each) }
}

pub spec fn accepts_room(hotel: Hotel, stay: Stay, booking: [Booked], booked: Booked) -> Bool {
  type_named(hotel, booked.room) is some(kind)
    and beds_for(hotel, stay, booked.guests) <= kind.sleeps
    and 1 <= adults_among(stay, booked.guests) <= kind.max_adults
    and sells(kind, stay, booking.count(other => other.room == booked.room))
}

pub spec fn adults_among(stay: Stay, guests: [Size]) -> Int {
  guests.count(guest => stay.ages.get(guest) is some(age) and age >= 18)
}

pub spec fn cots_for(hotel: Hotel, stay: Stay, guests: [Size]) -> Int {
  guests.count(guest => stay.ages.get(guest) is some(age) and age < hotel.cots_under)
}

// Everyone who isn't in a cot takes one of the room's beds.
pub spec fn beds_for(hotel: Hotel, stay: Stay, guests: [Size]) -> Int {
  guests.size - cots_for(hotel, stay, guests)
}

pub spec fn rate_on(kind: RoomType, day: Date) -> Rate? {
  kind.rates.first_where(rate => rate.first <= day <= rate.last)
}

// Whether `count` rooms of this type can be had for the whole stay.
pub spec fn sells(kind: RoomType, stay: Stay, count: Int) -> Bool {
  not (rate_on(kind, stay.check_in)?.no_arrival else false)
    and not (rate_on(kind, stay.check_out)?.no_departure else false)
    and every night in stay.nights {
      rate_on(kind, night) is some(rate)
        and count <= rate.available
        and rate.min_stay <= stay.nights.size
    }
}

pub spec fn can_take(hotel: Hotel, stay: Stay) -> Bool {
  any booking: List<Booked> { accepts(hotel, stay, booking) }
}

// Whether the hotel has any room for the stay, though it may not have enough for the party.
pub spec fn has_room(hotel: Hotel, stay: Stay) -> Bool {
  any kind in hotel.rooms { sells(kind, stay, 1) }
}

pub spec fn type_named(hotel: Hotel, id: Name) -> RoomType? {
  hotel.rooms.first_where(kind => kind.id == id)
}

pub proof fn ids_name_one_type(hotel: Hotel) {
  claim every kind in hotel.rooms { type_named(hotel, kind.id) == kind }
}

pub proof fn a_booking_needs_a_room(hotel: Hotel, stay: Stay) {
  claim if can_take(hotel, stay) { has_room(hotel, stay) }

  prove every booking: List<Booked> {
    if accepts(hotel, stay, booking) { has_room(hotel, stay) }
  } by {
    prove booking.size > 0
    prove accepts_room(hotel, stay, booking, booking[0])
    prove booking.count(other => other.room == booking[0].room) >= 1
    if type_named(hotel, booking[0].room) is some(kind) { prove sells(kind, stay, 1) }
  }
}

// **A child in a cot never makes a party need more rooms or larger ones.** Any rooms that would do
// for the rest of the party will do for all of it.
pub proof fn cots_need_no_other_rooms(hotel: Hotel, stay: Stay, booking: [Booked]) {
  spec everyone = range_list(0, stay.ages.size)
  spec others = everyone.filter(guest => stay.ages[guest] >= hotel.cots_under)

  require is_permutation(booking.flat_map(each => each.guests), others)
  require every each in booking { accepts_room(hotel, stay, booking, each) }

  claim any whole: List<Booked> {
    accepts(hotel, stay, whole) and whole.map(each => each.room) == booking.map(each => each.room)
  }

  // All of the cots could go in the first room.
  spec babies = everyone.filter(guest => stay.ages[guest] < hotel.cots_under)
  prove others.size > 0
  prove booking.size > 0
  prove is_permutation(babies + others, everyone)
  no_more_rooms_than_guests(booking)
  prove booking == [booking[0]] + booking[1..]
  prove booking.flat_map(each => each.guests)
    == booking[0].guests + booking[1..].flat_map(each => each.guests)
  prove (babies + booking[0].guests).size <= stay.ages.size
  spec first = Booked { room: booking[0].room, guests: babies + booking[0].guests }
  spec with_cots = [first] + booking[1..]
  prove with_cots.map(each => each.room) == booking.map(each => each.room)
  prove with_cots.flat_map(each => each.guests) == babies + booking.flat_map(each => each.guests)
  prove adults_among(stay, babies) == 0 and cots_for(hotel, stay, babies) == babies.size
  prove adults_among(stay, first.guests) == adults_among(stay, booking[0].guests)
  prove beds_for(hotel, stay, first.guests) == beds_for(hotel, stay, booking[0].guests)
  prove every i in 0..booking.size { accepts_room(hotel, stay, with_cots, with_cots[i]) } by {
    prove accepts_room(hotel, stay, booking, booking[i])
    prove with_cots.count(other => other.room == booking[i].room)
      == booking.count(other => other.room == booking[i].room)
    cases i == 0
  }

  prove accepts(hotel, stay, with_cots)
}

proof fn no_more_rooms_than_guests(booking: [Booked]) {
  require every each in booking { each.guests.size >= 1 }
  claim booking.size <= booking.flat_map(each => each.guests).size

  if booking.size > 0 { no_more_rooms_than_guests(booking[..booking.size - 1]) }
}

// ## Amounts

pub spec fn price(hotel: Hotel, stay: Stay, booking: [Booked]) -> Int {
  booking.sum(each => room_price(hotel, stay, each))
    + hotel.fees.sum(fee => fee_amount(fee, stay, booking.size))
}

// Whether no booking that the hotel would take costs less than this.
pub spec fn costs_at_least(hotel: Hotel, stay: Stay, amount: Int) -> Bool {
  every booking: List<Booked> {
    if accepts(hotel, stay, booking) { amount <= price(hotel, stay, booking) }
  }
}

pub spec fn room_price(hotel: Hotel, stay: Stay, booked: Booked) -> Int {
  range_list(0, stay.nights.size).sum(night => night_amount(hotel, stay, booked, night))
}

// The first night is night 0. One that the hotel doesn't sell has no amount, and counts as 0.
pub spec fn night_amount(hotel: Hotel, stay: Stay, booked: Booked, night: Int) -> Int {
  kind = type_named(hotel, booked.room) else return 0
  date = stay.nights.get(night) else return 0
  rate = rate_on(kind, date) else return 0
  if is_free(hotel, stay, night) { return 0 }

  rate.price
    + max(adults_among(stay, booked.guests) - kind.included_adults, 0) * kind.extra_adult
    + booked.guests.sum(guest => child_charge(hotel, stay, guest))
}

pub spec fn is_free(hotel: Hotel, stay: Stay, night: Int) -> Bool {
  stay.nights.get(night) is some(date) and any deal in hotel.free_nights {
    deal.first <= date <= deal.last and night % deal.nth == deal.nth - 1
  }
}

pub spec fn child_charge(hotel: Hotel, stay: Stay, guest: Int) -> Int {
  age = stay.ages.get(guest) else return 0
  hotel.child_charges.last_where(charge => charge.from_age <= age < 18)?.price else 0
}

pub spec fn fee_amount(fee: Fee, stay: Stay, room_count: Int) -> Int {
  match fee.per {
    :stay => fee.amount
    :room => fee.amount * room_count
    :room_night => fee.amount * room_count * stay.nights.size
    :adult_night => fee.amount * stay.ages.count(age => age >= 18) * stay.nights.size
  }
}

// ## Changes

// Whether the room has a rate for each night of the change, or the change gives enough for one.
pub spec fn can_change(kind: RoomType, change: Change) -> Bool {
  (change.price is not none and change.available is not none) or every day: Date {
    if change.first <= day <= change.last { rate_on(kind, day) is not none }
  }
}

// Whether a night's rate is what the change makes of the one that it had.
pub spec fn is_night_after(change: Change, day: Date, before: Rate?, after: Rate?) -> Bool {
  if change.first <= day <= change.last {
    after is some(rate)
      and rate.price == (change.price else before?.price)
      and rate.available == (change.available else before?.available)
      and rate.min_stay == (change.min_stay else before?.min_stay else 1)
      and rate.no_arrival == (change.no_arrival else before?.no_arrival else false)
      and rate.no_departure == (change.no_departure else before?.no_departure else false)
  } else {
    after?.price == before?.price
      and after?.available == before?.available
      and after?.min_stay == before?.min_stay
      and after?.no_arrival == before?.no_arrival
      and after?.no_departure == before?.no_departure
  }
}

pub spec fn is_room_after(change: Change, before: RoomType, after: RoomType) -> Bool {
  after.id == before.id
    and after.sleeps == before.sleeps
    and after.max_adults == before.max_adults
    and after.included_adults == before.included_adults
    and after.extra_adult == before.extra_adult
    and every day: Date {
      is_night_after(change, day, rate_on(before, day), rate_on(after, day))
    }
}

// Whether the change has been made to the room that it names, and nothing else differs.
pub spec fn is_hotel_after(change: Change, before: Hotel, after: Hotel) -> Bool {
  after.id == before.id
    and after.city == before.city
    and after.cots_under == before.cots_under
    and after.child_charges == before.child_charges
    and after.free_nights == before.free_nights
    and after.fees == before.fees
    and after.rooms.size == before.rooms.size
    and every at, kind in before.rooms {
      if kind.id == change.room {
        is_room_after(change, kind, after.rooms[at])
      } else {
        after.rooms[at] == kind
      }
    }
}

pub spec fn are_hotels_after(
  change: Change,
  before: [Frozen<Hotel>],
  after: [Frozen<Hotel>],
) -> Bool {
  after.size == before.size and every at, hotel in before {
    if hotel.id == change.hotel {
      is_hotel_after(change, hotel, after[at])
    } else {
      after[at].value == hotel.value
    }
  }
}
