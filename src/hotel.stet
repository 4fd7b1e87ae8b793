// A hotel and its terms, as the operator's file gives them. The types refuse a file that's
// ambiguous or out of range.
import json { Json }
import time { Date }
import ./stay { NightCount }

pub type Name = Text where 1 <= it.size <= 200, "must be 1 to 200 bytes"

// An amount in the currency's smallest unit.
pub type Cents = Int where 0 <= it <= 10_000_000_000

pub type Beds = Int where 1 <= it <= 50

// The price and the restrictions for each night from `first` to `last`.
pub data Rate {
  first: Date,
  last: Date,
  price: Cents,
  available: Size,  // how many rooms are left
  min_stay: NightCount = 1,
  no_arrival: Bool = false,
  no_departure: Bool = false,
} where first <= last, "has a `last` before its `first`"

pub data RoomType { id: Name, sleeps: Beds, max_adults: Beds = 50, rates: List<Rate> }
  where every i in 1..rates.size { rates[i - 1].last < rates[i].first },
    "has rates that overlap or are out of order"

pub data Hotel is Json { id: Name, city: Name, rooms: List<RoomType> }
  where Set.of(rooms.map(room => room.id)).size == rooms.size, "has two rooms with the same id"

pub fn RoomType.rate_on(self, day: Date) -> Rate? {
  claim if result is some(rate) { @rates.has(rate) and rate.first <= day <= rate.last }

  rate = try @rates.get(@rates.partition_point(each => each.last < day))
  if rate.first <= day { rate } else { none }
}
