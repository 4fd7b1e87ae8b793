// What a hotel will sell, as README.md states it. It's only for claims, and reads nothing but the
// hotel's entry in the file and the stay, so that a slip in the pricing code can't be in here too.
import time { Date }
import ./hotel { Hotel, Name, Rate, RoomType }
import ./stay { Stay }

// One room of a booking: the id of its type, and its guests, by their positions in the party.
pub data Booked { room: Name, guests: List<Size> }

// ## Restrictions

// Whether the hotel would take this booking. Each guest is in one room, each room has an adult and
// isn't overfull, and the hotel sells that many rooms of each type for the stay.
pub spec fn accepts(hotel: Hotel, stay: Stay, booking: [Booked]) -> Bool {
  is_permutation(booking.flat_map(each => each.guests), range_list(0, stay.ages.size))
    and every each in booking { accepts_room(hotel, stay, booking, each) }
}

pub spec fn accepts_room(hotel: Hotel, stay: Stay, booking: [Booked], booked: Booked) -> Bool {
  type_named(hotel, booked.room) is some(kind)
    and booked.guests.size <= kind.sleeps
    and 1 <= adults_among(stay, booked.guests) <= kind.max_adults
    and sells(kind, stay, booking.count(other => other.room == booked.room))
}

pub spec fn adults_among(stay: Stay, guests: [Size]) -> Int {
  guests.count(guest => stay.ages.get(guest) is some(age) and age >= 18)
}

pub spec fn rate_on(kind: RoomType, day: Date) -> Rate? {
  kind.rates.first_where(rate => rate.first <= day <= rate.last)
}

// Whether `count` rooms of this type can be had for the whole stay.
pub spec fn sells(kind: RoomType, stay: Stay, count: Int) -> Bool {
  not (rate_on(kind, stay.check_in)?.no_arrival else false)
    and not (rate_on(kind, stay.check_out)?.no_departure else false)
    and every night in stay.nights {
      rate_on(kind, night) is some(rate)
        and count <= rate.available
        and rate.min_stay <= stay.nights.size
    }
}

pub spec fn type_named(hotel: Hotel, id: Name) -> RoomType? {
  hotel.rooms.first_where(kind => kind.id == id)
}

pub proof fn ids_name_one_type(hotel: Hotel) {
  claim every kind in hotel.rooms { type_named(hotel, kind.id) == kind }

  prove hotel.rooms.map(room => room.id).all_distinct(id => id)
}
