// One change of an update, and what it does to a room's rates. It works on whole ranges, so a
// change to a thousand years costs no more than the rates that it meets.
part proofs/change

import json { Json }
import time { Date }
import ./hotel { Cents, Name, Rate, RoomType }
import ./stay { NightCount }
import ./terms
import ./vacancy

// Sets the fields that it gives, on each night from `first` to `last`.
pub data Change {
  hotel: Name,
  room: Name,
  first: Date,
  last: Date,
  price: Cents? = none,
  available: Size? = none,
  min_stay: NightCount? = none,
  no_arrival: Bool? = none,
  no_departure: Bool? = none,
}
  where first <= last, "has a `last` before its `first`",
    price is not none
      or available is not none
      or min_stay is not none
      or no_arrival is not none
      or no_departure is not none, "sets nothing"

pub Change is Json { null_is_none = false }

// Returns the room with its new rates. It's none if the range has a night with no rate, and the
// change doesn't give both `price` and `available`.
pub fn Change.applied_to(self, room: RoomType) -> RoomType? {
  claim (result is not none) == terms.can_change(room, self)
  claim if result is some(changed) { terms.is_room_after(self, room, changed) }

  before = room.rates.filter_map(rate => part_before(rate, @first))
  within = try @rates_in_range(room)
  after = room.rates.filter_map(rate => part_after(rate, @last))
  proof parts_have_every_night(self, room, before, within, after)
  RoomType { ..room, rates: before + within + after }
}

fn part_before(rate: Rate, day: Date) -> Rate? {
  if rate.first < day { Rate { ..rate, last: min(rate.last, day_before(day)) } } else { none }
}

fn part_after(rate: Rate, day: Date) -> Rate? {
  if rate.last > day { Rate { ..rate, first: max(rate.first, day_after(day)) } } else { none }
}

// The new rates from `first` to `last`, with one for each old rate there and one for each gap.
fn Change.rates_in_range(self, room: RoomType) -> List<Rate>? {
  claim (result is not none) == terms.can_change(room, self)
  claim if result is some(rates) { are_new_rates(self, room, rates, @last.day_number() + 1) }

  proof vacancy.rates_are_in_order(room, room.rates.size)
  proof one_rate_a_night(room)
  var rates = List<Rate>(), day = @first
  for at, rate in room.rates {
    invariant @first <= day <= @last and are_new_rates(self, room, rates, day.day_number())
    invariant every i in 0..at { room.rates[i].last < day or room.rates[i].first > @last }
    invariant day == @first or every i in at..room.rates.size { day <= room.rates[i].first }

    if rate.last < @first or rate.first > @last { continue }
    if day < rate.first {
      prove terms.rate_on(room, day) is none
      gap = try @new_rate(day, day_before(rate.first))
      proof one_more_rate(self, room, rates, gap)
      rates.push(gap)
      day = rate.first
    }

    changed = @set_on(Rate { ..rate, first: day, last: min(rate.last, @last) })
    proof one_more_rate(self, room, rates, changed)
    rates.push(changed)
    if rate.last >= @last { return rates }
    day = day_after(rate.last)
  }

  // What's left of the range is one more gap.
  prove terms.rate_on(room, day) is none
  rest = try @new_rate(day, @last)
  proof one_more_rate(self, room, rates, rest)
  rates.push(rest)
  rates
}

fn Change.new_rate(self, first: Date, last: Date) -> Rate? {
  @set_on(Rate { first, last, price: try @price, available: try @available })
}

fn Change.set_on(self, rate: Rate) -> Rate {
  Rate {
    ..rate,
    price: @price else rate.price,
    available: @available else rate.available,
    min_stay: @min_stay else rate.min_stay,
    no_arrival: @no_arrival else rate.no_arrival,
    no_departure: @no_departure else rate.no_departure,
  }
}

fn day_before(day: Date) -> Date {
  claim result.day_number() == day.day_number() - 1

  day.plus_days(-1) else panic("there's an earlier day")
}

fn day_after(day: Date) -> Date {
  claim result.day_number() == day.day_number() + 1

  day.plus_days(1) else panic("there's a later day")
}
