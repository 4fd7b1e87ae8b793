// A hotel and its terms, as the operator's file gives them. The types refuse a file that's
// ambiguous or out of range.
import json { Json }
import time { Date }
import ./stay { NightCount }

pub type Name = Text where 1 <= it.size <= 200, "must be 1 to 200 bytes"

// An amount in the currency's smallest unit.
pub type Cents = Int where 0 <= it <= 10_000_000_000

pub type Beds = Int where 1 <= it <= 50

// The price and the restrictions for each night from `first` to `last`.
pub data Rate is Json {
  first: Date,
  last: Date,
  price: Cents,
  available: Size,  // how many rooms are left
  min_stay: NightCount = 1,
  no_arrival: Bool = false,
  no_departure: Bool = false,
} where first <= last, "has a `last` before its `first`"

pub data RoomType {
  id: Name,
  sleeps: Beds,
  max_adults: Beds = 50,
  included_adults: Beds = 2,  // how many adults the rate covers
  extra_adult: Cents = 0,     // what each further adult pays for a night
  rates: List<Rate>,
}
  where every i in 1..rates.size { rates[i - 1].last < rates[i].first },
    "has rates that overlap or are out of order"

// A child who is younger than this sleeps in a cot, so at 0 none does.
pub type CotAge = Int where 0 <= it <= 5

pub type ChildAge = Int where 0 <= it < 18

// What a child pays for a night, from this age until the next charge's.
pub data ChildCharge { from_age: ChildAge, price: Cents }

pub type Interval = Int where 2 <= it <= 365

// Every nth night of a stay is free, if that night falls from `first` to `last`.
pub data FreeNights { nth: Interval, first: Date, last: Date }
  where first <= last, "has a `last` before its `first`"

pub type FeeBasis = stay | room | room_night | adult_night
pub data Fee { name: Name, amount: Cents, per: FeeBasis }

// With at most this many fees, no price is too large for JavaScript to read exactly.
pub type Fees = List<Fee> where it.size <= 20, "must list at most 20"

pub data Hotel is Json {
  id: Name,
  city: Name,
  rooms: List<RoomType>,
  cots_under: CotAge = 0,
  child_charges: List<ChildCharge> = [],
  free_nights: List<FreeNights> = [],
  fees: Fees = [],
}
  where Set.of(rooms.map(room => room.id)).size == rooms.size, "has two rooms with the same id",
    every i in 1..child_charges.size { child_charges[i - 1].from_age < child_charges[i].from_age },
    "has child charges that aren't in order of age",
    every i in 1..free_nights.size { free_nights[i - 1].last < free_nights[i].first },
    "has free-night offers that overlap or are out of order"

pub fn Rate.covers(self, day: Date) -> Bool { @first <= day <= @last }
