// Puts each guest in one of the planner's rooms. The result is checked every time, and it's proved
// to pass, so the check is a second line of defense.
part proofs/division

import ./planner { PlannedRoom }
import ./stay { Stay, is_adult }
import ./tariff { Tariff }
import ./terms { Booked }
import ./vacancy { Vacancy }

// One room. `vacancy` is a position in the tariff's vacancies, and a guest is one in the party.
pub data Placement { vacancy: Size, guests: List<Size> }

// Returns none if the hotel can't take the party.
pub fn cheapest(tariff: Tariff) -> List<Placement>? {
  claim if result is some(rooms) { is_sound(tariff, rooms) and is_even(tariff, rooms) }
  claim every rival: List<Placement> {
    if is_sound(tariff, rival) { result is some(rooms) and is_as_good(tariff, rooms, rival) }
  }

  // The check below never turns the planner's rooms down.
  claim before check(_, rooms) { is_sound(tariff, rooms) }

  proof every_division_has_a_plan(tariff)
  plan = try planner.cheapest_rooms(tariff)
  rooms = place_guests(tariff, plan)
  proof a_plan_gives_sound_rooms(tariff, plan, rooms)
  if not check(tariff, rooms) { panic("the planner's rooms don't suit the party") }
  proof price_follows_the_plan(tariff, plan, rooms)
  rooms
}

// Fills the rooms in order. The adults, the children in beds and the babies in cots each go in the
// order that they were listed.
fn place_guests(tariff: Tariff, plan: [PlannedRoom]) -> List<Placement> {
  proved require plan.sum(room => room.adults) == tariff.stay.adult_count()
  proved require plan.sum(room => room.children) == tariff.beds_needed() - tariff.stay.adult_count()
  claim is_planned_as(tariff, plan, result) and is_even(tariff, result)
  claim is_permutation(result.flat_map(room => room.guests), range_list(0, tariff.stay.ages.size))

  stay = tariff.stay
  everyone: List<Size> = List.filled_by(stay.ages.size, guest => guest)
  adults = everyone.filter(guest => is_adult(stay.ages[guest]))
  babies = everyone.filter(guest => tariff.is_in_cot(stay.ages[guest]))
  children = everyone.filter(
    guest => not is_adult(stay.ages[guest]) and not tariff.is_in_cot(stay.ages[guest])
  )

  prove everyone == range_list(0, stay.ages.size)
  prove is_permutation(adults + children + babies, everyone)
  proof counts_by_position(tariff, stay.ages.size)
  prove adults.size == stay.adult_count()
  prove babies.size == stay.ages.size - tariff.beds_needed()
  prove plan.size >= 1
  spec fewest = babies.size / plan.size

  var rooms = List<Placement>()
  var adults_left = adults[..], children_left = children[..], babies_left = babies[..]
  for at, room in plan {
    invariant is_planned_as(tariff, plan[..at], rooms)
    invariant is_permutation(
      rooms.flat_map(each => each.guests) + adults_left + children_left + babies_left,
      everyone,
    )
    invariant adults_left.size == plan[at..].sum(each => each.adults)
    invariant children_left.size == plan[at..].sum(each => each.children)
    invariant every guest in adults_left { stay.ages.get(guest) is some(age) and age >= 18 }
    invariant every guest in children_left {
      stay.ages.get(guest) is some(age) and tariff.hotel.cots_under <= age < 18
    }

    invariant every guest in babies_left {
      stay.ages.get(guest) is some(age) and age < tariff.hotel.cots_under
    }

    // The cots that are left can still be shared out at `fewest` or one more to a room.
    invariant fewest * (plan.size - at) <= babies_left.size <= (fewest + 1) * (plan.size - at)
    invariant every each in rooms {
      fewest <= terms.cots_for(tariff.hotel, stay, each.guests) <= fewest + 1
    }

    // Each room takes its share of the cots that are left, rounded up, which spreads them evenly.
    cots = babies_left.size.ceil_div(plan.size - at)
    guests = adults_left[..room.adults] + children_left[..room.children] + babies_left[..cots]
    proof a_share_keeps_it_even(fewest, plan.size - at, babies_left.size, cots)
    proof count_the_guests(
      tariff,
      adults_left[..room.adults],
      children_left[..room.children],
      babies_left[..cots],
    )
    proof nobody_is_lost(
      rooms.flat_map(each => each.guests),
      adults_left,
      children_left,
      babies_left,
      room,
      cots,
    )
    rooms.push(Placement { vacancy: room.vacancy, guests })
    adults_left = adults_left[room.adults..]
    children_left = children_left[room.children..]
    babies_left = babies_left[cots..]
  }

  // Everyone has been placed.
  prove adults_left.size == 0 and children_left.size == 0 and babies_left.size == 0
  prove rooms.flat_map(each => each.guests) + adults_left + children_left + babies_left
    == rooms.flat_map(each => each.guests)
  rooms
}

pub spec fn is_sound(tariff: Tariff, rooms: [Placement]) -> Bool {
  is_permutation(rooms.flat_map(room => room.guests), range_list(0, tariff.stay.ages.size))
    and every room in rooms { is_allowed(tariff, rooms, room) }
}

pub spec fn is_allowed(tariff: Tariff, rooms: [Placement], room: Placement) -> Bool {
  ages = tariff.stay.ages
  tariff.vacancies.get(room.vacancy) is some(vacancy)
    and (every guest in room.guests { guest < ages.size })
    and terms.beds_for(tariff.hotel, tariff.stay, room.guests) <= vacancy.room.sleeps
    and 1 <= terms.adults_among(tariff.stay, room.guests) <= vacancy.room.max_adults
    and rooms.count(other => other.vacancy == room.vacancy) <= vacancy.available
}

pub spec fn is_even(tariff: Tariff, rooms: [Placement]) -> Bool {
  every room in rooms {
    every other in rooms {
      terms.cots_for(tariff.hotel, tariff.stay, room.guests)
        <= terms.cots_for(tariff.hotel, tariff.stay, other.guests) + 1
    }
  }
}

pub spec fn is_as_good(tariff: Tariff, rooms: [Placement], rival: [Placement]) -> Bool {
  price_of(tariff, rooms) < price_of(tariff, rival)
    or (price_of(tariff, rooms) == price_of(tariff, rival) and rooms.size <= rival.size)
}

pub spec fn price_of(tariff: Tariff, rooms: [Placement]) -> Int {
  rooms.sum(room => room_price(tariff, room)) + tariff.exact_fees(rooms.size)
}

pub spec fn room_price(tariff: Tariff, room: Placement) -> Int {
  vacancy = tariff.vacancies.get(room.vacancy) else return 0
  tariff.exact_base(vacancy, vacancy.prices.size)
    + tariff.paid_nights() * supplement(tariff, vacancy, room.guests)
}

// What a room's extra adults and children pay for a night.
pub spec fn supplement(tariff: Tariff, vacancy: Vacancy, guests: [Size]) -> Int {
  extra_adults = max(terms.adults_among(tariff.stay, guests) - vacancy.room.included_adults, 0)
  extra_adults * vacancy.room.extra_adult + child_charges(tariff, guests)
}

pub spec fn child_charges(tariff: Tariff, guests: [Size]) -> Int {
  guests.sum(guest => terms.child_charge(tariff.hotel, tariff.stay, guest))
}

// Whether the booking has the same rooms, named as the hotel names them.
pub spec fn is_booked_as(tariff: Tariff, rooms: [Placement], booking: [Booked]) -> Bool {
  rooms.size == booking.size and every i, room in rooms {
    tariff.vacancies.get(room.vacancy)?.room.id == booking[i].room
      and room.guests == booking[i].guests
  }
}

fn check(tariff: Tariff, rooms: [Placement]) -> Bool {
  claim result == is_sound(tariff, rooms)

  placed = rooms.flat_map(room => room.guests).sorted()
  prove if is_sound(tariff, rooms) { placed == range_list(0, tariff.stay.ages.size) } by {
    spec everyone = range_list(0, tariff.stay.ages.size)
    prove is_permutation(placed, everyone)
  }

  if placed.size != tariff.stay.ages.size { return false }
  for at, guest in placed {
    if guest != at { return false }
  }

  prove placed == range_list(0, placed.size)
  rooms.all(room => check_room(tariff, rooms, room))
}

fn check_room(tariff: Tariff, rooms: [Placement], room: Placement) -> Bool {
  claim result == is_allowed(tariff, rooms, room)

  ages = tariff.stay.ages
  vacancy = tariff.vacancies.get(room.vacancy) else return false
  room.guests.all(guest => guest < ages.size)
    and room.guests.count(guest => not tariff.is_in_cot(ages[guest])) <= vacancy.room.sleeps
    and 1 <= room.guests.count(guest => is_adult(ages[guest])) <= vacancy.room.max_adults
    and rooms.count(other => other.vacancy == room.vacancy) <= vacancy.available
}
