// How a plan, a division and a booking of the same rooms agree on what's allowed and on its price.
part of division

// ## Divisions and bookings

pub proof fn sound_rooms_are_accepted(tariff: Tariff, rooms: [Placement], booking: [Booked]) {
  require is_booked_as(tariff, rooms, booking), is_sound(tariff, rooms)
  claim terms.accepts(tariff.hotel, tariff.stay, booking)

  flat_map_same(rooms, room => room.guests, booking, each => each.guests)
  prove every i in 0..booking.size {
    terms.accepts_room(tariff.hotel, tariff.stay, booking, booking[i])
  } by {
    counts_agree(tariff, rooms, booking, rooms[i].vacancy)
    prove is_allowed(tariff, rooms, rooms[i])
  }
}

spec fn placements_of(tariff: Tariff, booking: [Booked]) -> [Placement] {
  booking.map(each => Placement {
    vacancy: tariff.vacancies.find_where(vacancy => vacancy.room.id == each.room) else 0,
    guests: each.guests,
  })
}

pub proof fn every_booking_is_a_division(tariff: Tariff) {
  claim every booking: List<Booked> {
    if terms.accepts(tariff.hotel, tariff.stay, booking) {
      any rooms: List<Placement> {
        is_sound(tariff, rooms)
          and rooms.size == booking.size
          and price_of(tariff, rooms) == terms.price(tariff.hotel, tariff.stay, booking)
      }
    }
  } by {
    spec rooms = placements_of(tariff, booking)
    accepted_rooms_are_sound(tariff, rooms, booking)
    prices_agree(tariff, rooms, booking)
  }
}

proof fn guests_are_in_the_party(rooms: [Placement], party_size: Int) {
  require is_permutation(rooms.flat_map(room => room.guests), range_list(0, party_size))
  claim every room in rooms {
    every guest in room.guests { guest < party_size }
  }
}

proof fn accepted_rooms_are_sound(tariff: Tariff, rooms: [Placement], booking: [Booked]) {
  require is_booked_as(tariff, rooms, booking), terms.accepts(tariff.hotel, tariff.stay, booking)
  claim is_sound(tariff, rooms)

  flat_map_same(rooms, room => room.guests, booking, each => each.guests)
  guests_are_in_the_party(rooms, tariff.stay.ages.size)
}

pub proof fn prices_agree(tariff: Tariff, rooms: [Placement], booking: [Booked]) {
  require is_booked_as(tariff, rooms, booking)
  claim price_of(tariff, rooms) == terms.price(tariff.hotel, tariff.stay, booking)

  prove every i in 0..rooms.size {
    room_price(tariff, rooms[i]) == terms.room_price(tariff.hotel, tariff.stay, booking[i])
  } by {
    add_up_nights(tariff, tariff.vacancies[rooms[i].vacancy], booking[i], tariff.stay.nights.size)
  }
}

pub proof fn amount_of_night(tariff: Tariff, vacancy: Vacancy, booked: Booked, night: Int) {
  require vacancy.is_right_for(tariff.stay),
    terms.type_named(tariff.hotel, booked.room) == vacancy.room
  require 0 <= night < tariff.stay.nights.size
  claim terms.night_amount(tariff.hotel, tariff.stay, booked, night)
    == if tariff.is_free[night] {
      0
    } else {
      vacancy.prices[night] + supplement(tariff, vacancy, booked.guests)
    }
}

proof fn add_up_nights(tariff: Tariff, vacancy: Vacancy, booked: Booked, count: Int) {
  require vacancy.is_right_for(tariff.stay),
    terms.type_named(tariff.hotel, booked.room) == vacancy.room
  require 0 <= count <= tariff.stay.nights.size
  claim range_list(0, count)
      .sum(night => terms.night_amount(tariff.hotel, tariff.stay, booked, night))
    == tariff.exact_base(vacancy, count)
      + tariff.is_free[..count].count(is_free => not is_free) * supplement(
        tariff, vacancy, booked.guests,
      )

  if count > 0 { add_up_nights(tariff, vacancy, booked, count - 1) }
}

// No two vacancies have one id, so it makes no difference whether rooms are counted by id.
proof fn counts_agree(tariff: Tariff, rooms: [Placement], booking: [Booked], at: Int) {
  require is_booked_as(tariff, rooms, booking), 0 <= at < tariff.vacancies.size
  claim rooms.count(room => room.vacancy == at)
    == booking.count(each => each.room == tariff.vacancies[at].room.id)

  if rooms.size > 0 {
    counts_agree(tariff, rooms[..rooms.size - 1], booking[..booking.size - 1], at)
  }
}

// ## Plans and divisions

spec fn is_planned_as(tariff: Tariff, plan: [PlannedRoom], rooms: [Placement]) -> Bool {
  plan.size == rooms.size and every i, room in rooms {
    plan[i].vacancy == room.vacancy
      and plan[i].adults == terms.adults_among(tariff.stay, room.guests)
      and plan[i].adults + plan[i].children
        == terms.beds_for(tariff.hotel, tariff.stay, room.guests)
  }
}

// The part of the price that's the same for every division.
spec fn common_price(tariff: Tariff) -> Int {
  opaque
  tariff.exact_fees(0)
    + tariff.paid_nights() * range_list(0, tariff.stay.ages.size)
      .sum(guest => terms.child_charge(tariff.hotel, tariff.stay, guest))
}

proof fn each_room_adds_the_same_fees(tariff: Tariff, room_count: Int) {
  claim tariff.exact_fees(room_count + 1) - tariff.exact_fees(room_count)
    == tariff.exact_fees(1) - tariff.exact_fees(0)
}

proof fn add_up(tariff: Tariff, plan: [PlannedRoom], rooms: [Placement]) {
  require is_planned_as(tariff, plan, rooms)
  require every room in rooms { room.vacancy < tariff.vacancies.size }

  spec guests = rooms.flat_map(room => room.guests)

  claim plan.sum(room => room.adults) == terms.adults_among(tariff.stay, guests)
  claim plan.sum(room => room.adults) + plan.sum(room => room.children)
    == terms.beds_for(tariff.hotel, tariff.stay, guests)
  claim every at in 0..tariff.vacancies.size {
    plan.count(room => room.vacancy == at) == rooms.count(room => room.vacancy == at)
  }

  claim price_of(tariff, rooms)
    == planner.cost_of(tariff, plan)
      + tariff.exact_fees(0)
      + tariff.paid_nights() * child_charges(tariff, guests)

  if rooms.size > 0 {
    spec last = rooms.size - 1
    add_up(tariff, plan[..last], rooms[..last])
    each_room_adds_the_same_fees(tariff, last)
    prove room_price(tariff, rooms[last]) + tariff.exact_fees(1) - tariff.exact_fees(0)
      == planner.room_cost(tariff, plan[last].vacancy, plan[last].adults)
        + tariff.paid_nights() * child_charges(tariff, rooms[last].guests)
  }
}

proof fn count_the_guests(tariff: Tariff, adults: [Size], children: [Size], babies: [Size]) {
  spec ages = tariff.stay.ages
  spec cots_under = tariff.hotel.cots_under

  require every guest in adults { ages.get(guest) is some(age) and age >= 18 }
  require every guest in children { ages.get(guest) is some(age) and cots_under <= age < 18 }
  require every guest in babies { ages.get(guest) is some(age) and age < cots_under }

  claim terms.adults_among(tariff.stay, adults + children + babies) == adults.size
  claim terms.cots_for(tariff.hotel, tariff.stay, adults + children + babies) == babies.size
}

// If each of the rooms can have `fewest` cots or one more, so can those after the first.
proof fn a_share_keeps_it_even(fewest: Int, rooms: Int, cots: Int, share: Int) {
  require rooms >= 1, fewest >= 0, fewest * rooms <= cots <= (fewest + 1) * rooms
  require share == cots.ceil_div(rooms)
  claim fewest <= share <= fewest + 1
  claim fewest * (rooms - 1) <= cots - share <= (fewest + 1) * (rooms - 1)
}

proof fn nobody_is_lost(
  placed: [Size],
  adults: [Size],
  children: [Size],
  babies: [Size],
  room: PlannedRoom,
  cots: Size,
) {
  require room.adults <= adults.size, room.children <= children.size, cots <= babies.size

  spec guests = adults[..room.adults] + children[..room.children] + babies[..cots]
  claim is_permutation(
    placed + guests + adults[room.adults..] + children[room.children..] + babies[cots..],
    placed + adults + children + babies,
  )
}

pub proof fn counts_by_position(tariff: Tariff, count: Int) {
  spec ages = tariff.stay.ages

  require 0 <= count <= ages.size

  claim range_list(0, count).count(guest => ages.get(guest) is some(age) and age >= 18)
    == ages[..count].count(age => age >= 18)
  claim range_list(0, count)
      .count(guest => ages.get(guest) is some(age) and age < tariff.hotel.cots_under)
    == count - ages[..count].count(age => age >= tariff.hotel.cots_under)

  if count > 0 { counts_by_position(tariff, count - 1) }
}

proof fn price_follows_the_plan(tariff: Tariff, plan: [PlannedRoom], rooms: [Placement]) {
  require is_planned_as(tariff, plan, rooms), is_sound(tariff, rooms)
  claim planner.suits(tariff, plan)
  claim price_of(tariff, rooms) == planner.cost_of(tariff, plan) + common_price(tariff)

  add_up(tariff, plan, rooms)

  prove every at, vacancy in tariff.vacancies {
    rooms.count(room => room.vacancy == at) <= vacancy.available
  }
}

spec fn plan_of(tariff: Tariff, rooms: [Placement]) -> [PlannedRoom] {
  rooms.map(room => {
    adults = Size.of(terms.adults_among(tariff.stay, room.guests)) else 0
    children = Size.of(terms.beds_for(tariff.hotel, tariff.stay, room.guests) - adults) else 0
    PlannedRoom { vacancy: room.vacancy, adults, children }
  })
}

proof fn every_division_has_a_plan(tariff: Tariff) {
  claim every rooms: List<Placement> {
    if is_sound(tariff, rooms) {
      any plan: List<PlannedRoom> {
        planner.suits(tariff, plan)
          and plan.size == rooms.size
          and price_of(tariff, rooms) == planner.cost_of(tariff, plan) + common_price(tariff)
      }
    }
  } by {
    price_follows_the_plan(tariff, plan_of(tariff, rooms), rooms)
  }
}

proof fn a_plan_gives_sound_rooms(tariff: Tariff, plan: [PlannedRoom], rooms: [Placement]) {
  spec guests = rooms.flat_map(room => room.guests)
  spec party_size = tariff.stay.ages.size

  require is_planned_as(tariff, plan, rooms), planner.suits(tariff, plan)
  require is_permutation(guests, range_list(0, party_size))

  claim is_sound(tariff, rooms)

  guests_are_in_the_party(rooms, party_size)
}
