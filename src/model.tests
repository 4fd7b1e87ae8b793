// A slow, plain model of the pricing rules in README.md, and random hotels to try it on. It calls
// none of the server's pricing code.
import random { Rng }
import time { Date }
import ./hotel {
  Beds, Cents, ChildAge, ChildCharge, CotAge, Fee, FeeBasis, FreeNights, Hotel, Interval, Name,
  Rate, RoomType,
}
import ./samples { day_in_march, march }
import ./stay { Age, NightCount, Stay }

// A type of room, by its position in the hotel, and the guests in it.
pub data Booked { kind: Size, guests: List<Size> }

fn rate_of(kind: RoomType, day: Date) -> Rate? {
  kind.rates.first_where(rate => rate.first <= day and day <= rate.last)
}

// What a guest of this age adds to a night's price, as a child.
fn child_price(inn: Hotel, age: Int) -> Int {
  var price = 0
  for charge in inn.child_charges {
    if charge.from_age <= age and age < 18 { price = charge.price }
  }

  price
}

// Each night's amount for one room, or none if the hotel wouldn't sell `count` of these.
pub fn amounts(inn: Hotel, trip: Stay, room: Booked, count: Int) -> List<Int>? {
  kind = inn.rooms[room.kind]
  ages = room.guests.map(guest => trip.ages[guest])
  adults = ages.count(age => age >= 18)
  in_beds = ages.count(age => age >= inn.cots_under)
  if adults == 0 or adults > kind.max_adults or in_beds > kind.sleeps { return none }
  if rate_of(kind, trip.check_in)?.no_arrival else false { return none }
  if rate_of(kind, trip.check_out)?.no_departure else false { return none }

  var nightly = List<Int>()
  for i, night in trip.nights {
    rate = try rate_of(kind, night)
    if rate.available < count or trip.nights.size < rate.min_stay { return none }
    var amount: Int = rate.price + ages.sum(age => child_price(inn, age))
    for _ in kind.included_adults..adults { amount += kind.extra_adult }

    for deal in inn.free_nights {
      if deal.first.through(deal.last).has(night) and i % deal.nth == deal.nth - 1 { amount = 0 }
    }

    nightly.push(amount)
  }

  nightly
}

// The price of a whole booking, or none if the hotel wouldn't sell it.
pub fn price_of(inn: Hotel, trip: Stay, rooms: [Booked]) -> Int? {
  var total = 0
  for room in rooms {
    total += (try amounts(inn, trip, room, rooms.count(other => other.kind == room.kind))).sum()
  }

  for fee in inn.fees {
    total += match fee.per {
      :stay => fee.amount
      :room => fee.amount * rooms.size
      :room_night => fee.amount * rooms.size * trip.nights.size
      :adult_night => fee.amount * trip.ages.count(age => age >= 18) * trip.nights.size
    }
  }

  total
}

// The price and the number of rooms of the best booking, found by trying each guest in each room
// that's been opened so far, and in a new one of each type.
pub fn best_booking(inn: Hotel, trip: Stay, rooms: List<Booked> = []) -> (Int, Int)? {
  guest = Size(rooms.sum(room => room.guests.size))
  if guest == trip.ages.size { return (try price_of(inn, trip, rooms), rooms.size) }

  var choices = List<List<Booked>>()
  for kind in 0..inn.rooms.size { choices.push(rooms + [Booked { kind, guests: [guest] }]) }

  for at in 0..rooms.size {
    var joined = copy rooms
    joined[at].guests.push(guest)
    choices.push(joined)
  }

  choices.filter_map(choice => best_booking(inn, trip, choice)).min()
}

// ## Large parties
// There are too many divisions to try. So this keeps the best booking for the first so many adults
// and children, and tries each way to put the next ones in one more room. The cots go in last.

data Partial { price: Int, rooms: List<Booked> }

pub fn best_large_booking(inn: Hotel, trip: Stay) -> (Int, Int)? {
  everyone: List<Size> = List.filled_by(trip.ages.size, guest => guest)
  adults = everyone.filter(guest => trip.ages[guest] >= 18)
  children = everyone.filter(guest => inn.cots_under <= trip.ages[guest] < 18)
  no_rooms = try price_of(inn, trip, [])

  var best = Map.of_pairs([((0, 0), Partial { price: 0, rooms: [] })])
  for kind, room in inn.rooms {
    for count in 1..=adults.size {
      // What this room adds with each number of adults. Children add the same to any booking.
      prices = List.filled_by(min(room.sleeps, adults.size) + 1, size => {
        booked = Booked { kind, guests: adults[..size] }
        if amounts(inn, trip, booked, count) is none { return none }
        price_of(inn, trip, [booked]).map(price => price - no_rooms)
      })

      for (a, c), partial in copy best {
        for more_adults in 1..min(prices.size, adults.size - a + 1) {
          price = partial.price + (prices[more_adults] else continue)
          for more_children in 0..=min(room.sleeps - more_adults, children.size - c) {
            housed = (a + more_adults, c + more_children)
            if best.get(housed) is some(known)
                and (known.price, known.rooms.size) <= (price, partial.rooms.size + 1) {
              continue
            }

            guests = adults[a..housed.0] + children[c..housed.1]
            best[housed] = Partial { price, rooms: partial.rooms + [Booked { kind, guests }] }
          }
        }
      }
    }
  }

  var rooms = copy (try best.get((adults.size, children.size))).rooms
  rooms[0].guests.append(everyone.filter(guest => trip.ages[guest] < inn.cots_under))
  (price_of(inn, trip, rooms) else panic("the model's own booking isn't sold"), rooms.size)
}

// ## Random hotels and stays
// Prices are small, so that ties are common, and restrictions are rare enough to leave most hotels
// with something to sell.

fn random_room(edit rng: Rng, id: Name) -> RoomType {
  var rates = List<Rate>(), first = 1
  while first <= 12 {
    last = first + rng.below(5)
    rates.push(Rate {
      first: day_in_march(first),
      last: day_in_march(last),
      price: Cents(rng.below(30)),
      available: if rng.below(15) == 0 { 0 } else { Size(1 + rng.below(4)) },
      min_stay: if rng.below(6) == 0 { NightCount(2 + rng.below(3)) } else { 1 },
      no_arrival: rng.below(12) == 0,
      no_departure: rng.below(12) == 0,
    })

    first = last + if rng.below(15) == 0 { 2 } else { 1 }
  }

  RoomType {
    id,
    sleeps: Beds(1 + rng.below(4)),
    max_adults: Beds(1 + rng.below(4)),
    included_adults: Beds(1 + rng.below(2)),
    extra_adult: Cents(rng.below(15)),
    rates,
  }
}

pub fn random_hotel(edit rng: Rng, id: Name) -> Hotel {
  var inn = Hotel { id, city: "Lisbon", rooms: [] }
  inn.rooms = List.filled_by(1 + rng.below(3), i => random_room(edit rng, "r{i}"))
  inn.child_charges = List.filled_by(rng.below(3), i => {
    ChildCharge { from_age: ChildAge(9 * i + rng.below(9)), price: Cents(rng.below(9)) }
  })

  inn.free_nights = List.filled_by(rng.below(3), i => {
    first = 6 * i + 1 + rng.below(2)
    FreeNights {
      nth: Interval(2 + rng.below(3)),
      first: day_in_march(first),
      last: day_in_march(first + 4),
    }
  })

  inn.fees = List.filled_by(rng.below(3), i => {
    Fee { name: "f{i}", amount: Cents(rng.below(9)), per: FeeBasis.all[rng.below(4)] }
  })

  if rng.below(3) > 0 { inn.cots_under = CotAge(1 + rng.below(5)) }
  inn
}

// Up to five guests, since the model's work grows quickly. Many are about the age for a cot.
pub fn random_stay(edit rng: Rng) -> Stay {
  var ages: List<Age> = List.filled_by(rng.below(5), _ => {
    Age(rng.below(if rng.below(3) == 0 { 6 } else { 30 }))
  })

  ages.insert(rng.below(ages.size + 1), 18)
  march(1 + rng.below(7), NightCount(1 + rng.below(6)), ages)
}

// Up to eight types of room, with up to twelve beds, and sometimes one for a whole party.
pub fn random_large_hotel(edit rng: Rng, id: Name) -> Hotel {
  var inn = random_hotel(edit rng, id)
  inn.rooms = List.filled_by(1 + rng.below(8), i => {
    room = random_room(edit rng, "r{i}")
    sleeps = Beds(1 + rng.below(if rng.below(20) == 0 { 50 } else { 12 }))
    stock = 1 + rng.below(6)
    RoomType {
      ..room,
      sleeps,
      max_adults: Beds(1 + rng.below(sleeps)),
      included_adults: Beds(1 + rng.below(sleeps)),
      rates: room.rates.map(rate => Rate {
        ..rate,
        price: Cents(rate.price + 5 * sleeps),
        available: Size(rate.available * stock),
      }),
    }
  })

  inn
}

// Six to fifty guests, from all adults to all but one children. One party in four has fifty.
pub fn random_large_stay(edit rng: Rng) -> Stay {
  size = if rng.below(4) == 0 { 50 } else { 6 + rng.below(44) }
  adults = 1 + rng.below(size)
  var ages: List<Age> =
    List.filled_by(size, i => Age(if i < adults { 18 + rng.below(60) } else { rng.below(18) }))
  rng.shuffle(edit ages)
  march(1 + rng.below(7), NightCount(1 + rng.below(6)), ages)
}
