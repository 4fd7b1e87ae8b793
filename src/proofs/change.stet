// Why a change that's made to ranges does the right thing to each night.
part of change

// The rates cover just the nights from the change's first up to `end`, as the change leaves them.
spec fn are_new_rates(change: Change, room: RoomType, rates: [Rate], end: Int) -> Bool {
  (every rate in rates {
    change.first <= rate.first and rate.last.day_number() < end and is_new_rate(change, room, rate)
  })
    and every day: Date {
      if change.first <= day and day.day_number() < end {
        any rate in rates { rate.covers(day) }
      }
    }
}

spec fn is_new_rate(change: Change, room: RoomType, rate: Rate) -> Bool {
  every day: Date {
    if rate.covers(day) {
      terms.is_night_after(change, day, terms.rate_on(room, day), rate)
    }
  }
}

proof fn one_rate_a_night(room: RoomType) {
  claim every rate in room.rates {
    every day: Date {
      if rate.covers(day) { terms.rate_on(room, day) == rate }
    }
  }

  vacancy.rates_are_in_order(room, room.rates.size)
}

proof fn parts_have_every_night(
  change: Change,
  room: RoomType,
  before: [Rate],
  within: [Rate],
  after: [Rate],
) {
  spec rates = before + within + after

  require are_new_rates(change, room, within, change.last.day_number() + 1)
  require before == room.rates.filter_map(rate => part_before(rate, change.first))
  require after == room.rates.filter_map(rate => part_after(rate, change.last))

  claim every day: Date {
    terms.is_night_after(
      change,
      day,
      terms.rate_on(room, day),
      rates.first_where(rate => rate.first <= day <= rate.last),
    )
  }

  one_rate_a_night(room)

  // Each new rate is right for its nights, and no night outside the range has lost its rate.
  prove every rate in before { is_new_rate(change, room, rate) }
  prove every rate in after { is_new_rate(change, room, rate) }
  prove every rate in rates { is_new_rate(change, room, rate) }
  prove every rate in room.rates {
    every day: Date {
      if rate.covers(day) and day < change.first {
        any part in before { part.covers(day) }
      }
    }
  }

  prove every rate in room.rates {
    every day: Date {
      if rate.covers(day) and day > change.last {
        any part in after { part.covers(day) }
      }
    }
  }
}

proof fn one_more_rate(change: Change, room: RoomType, rates: [Rate], next: Rate) {
  require are_new_rates(change, room, rates, next.first.day_number())
  require change.first <= next.first, is_new_rate(change, room, next)
  claim are_new_rates(change, room, rates + [next], next.last.day_number() + 1)
}
