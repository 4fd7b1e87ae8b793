// Why a division that passes the check is a booking that the hotel would take.
part of division

pub proof fn sound_rooms_are_accepted(tariff: Tariff, rooms: [Placement], booking: [Booked]) {
  require is_booked_as(tariff, rooms, booking), is_sound(tariff, rooms)
  claim terms.accepts(tariff.hotel, tariff.stay, booking)

  flat_map_same(rooms, room => room.guests, booking, each => each.guests)
  prove every i in 0..booking.size {
    terms.accepts_room(tariff.hotel, tariff.stay, booking, booking[i])
  } by {
    counts_agree(tariff, rooms, booking, rooms[i].vacancy)
    prove is_allowed(tariff, rooms, rooms[i])
    count_same(
      rooms[i].guests,
      guest => tariff.stay.ages[guest] >= 18,
      guest => tariff.stay.ages.get(guest) is some(age) and age >= 18,
    )
  }
}

// No two vacancies have one id, so it makes no difference whether rooms are counted by id.
proof fn counts_agree(tariff: Tariff, rooms: [Placement], booking: [Booked], at: Int) {
  require is_booked_as(tariff, rooms, booking), 0 <= at < tariff.vacancies.size
  claim rooms.count(room => room.vacancy == at)
    == booking.count(each => each.room == tariff.vacancies[at].room.id)

  if rooms.size > 0 {
    counts_agree(tariff, rooms[..rooms.size - 1], booking[..booking.size - 1], at)
  }
}
