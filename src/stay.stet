// What a caller wants priced: the nights and the party.
import time { Date }

const adult_age = 18

pub type Age = Int where 0 <= it <= 130
pub type NightCount = Int where 1 <= it <= 365
pub type Party = List<Age> where 1 <= it.size <= 50, "must list 1 to 50 ages"

pub fn is_adult(age: Age) -> Bool {
  claim result == (age >= 18)

  age >= adult_age
}

// A guest is known by their position in `ages`, and a night by the date on which it begins.
pub type Stay {
  pub readonly check_in: Date,
  pub readonly check_out: Date,
  pub readonly nights: List<Date>,
  pub readonly ages: Party,
}
  // The nights are the days from check-in up to the one before check-out, each once and in order.
  claim @nights.size == @check_out.day_number() - @check_in.day_number() and @nights.size >= 1
  claim every i, night in @nights { night.day_number() == @check_in.day_number() + i }
  claim @ages.count(age => age >= 18) >= 1

pub type InvalidStay = no_adult | too_late

// The party has an adult, and it leaves before the year 10000.
pub spec fn is_valid(check_in: Date, night_count: Int, ages: [Age]) -> Bool {
  (any age in ages { age >= 18 }) and check_in.plus_days(night_count) is not none
}

pub fn Stay.new(check_in: Date, night_count: NightCount, ages: Party) -> Stay {
  claim succeeds == is_valid(check_in, night_count, ages)
  claim if succeeds {
    result.check_in == check_in and result.nights.size == night_count and result.ages == ages
  }

  if not ages.any(age => is_adult(age)) { fail InvalidStay.no_adult }
  check_out = check_in.plus_days(night_count) else fail InvalidStay.too_late
  var nights = check_in.through(check_out)
  nights.truncate(night_count)
  Stay { check_in, check_out, nights, ages }
}

pub fn Stay.adult_count(self) -> Size {
  claim result == @ages.count(age => age >= 18)

  @ages.count(age => is_adult(age))
}
