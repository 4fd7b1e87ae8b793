import random
import ./samples { date, day_in_march, rate, reprice, room }

test "a change splits a rate, and keeps the fields that it leaves out" {
  changed = try reprice("inn", 10, 12, 70).applied_to(room("double", 2, 50, available: 3))
  expect changed.rates == [rate(1, 9, 50, 3), rate(10, 12, 70, 3), rate(13, 31, 50, 3)]
}

test "a night with no rate needs a price and rooms, and doesn't take its neighbor's restrictions" {
  strict = Rate { ..rate(5, 6, 50), min_stay: 3, no_arrival: true, no_departure: true }
  double = RoomType { id: "double", sleeps: 2, rates: [strict] }
  expect reprice("inn", each(4, 5), 7, 70).applied_to(double) is none
  expect Change { ..reprice("inn", 4, 6, 70), price: none, available: 1 }.applied_to(double) is none

  changed = try Change { ..reprice("inn", 4, 7, 70), available: 1 }.applied_to(double)
  expect changed.rates
    == [rate(4, 4, 70, 1), Rate { ..strict, price: 70, available: 1 }, rate(7, 7, 70, 1)]
}

test "a change can cover every date that there is" {
  (first, last) = (date("0000-01-01"), date("9999-12-31"))
  always = Change { ..reprice("inn", 1, 1, 70), first, last, available: 1 }
  once = try always.applied_to(room("double", 2, 50))
  expect once.rates.size == 3 and once.rates[0].first == first and once.rates[2].last == last
  expect always.applied_to(once) == once
}

test "changing the same nights again makes no more rates" {
  var double = room("double", 2, 50)
  for round in 0..100 {
    double = try reprice("inn", 5 + round % 2, 10, Cents(round)).applied_to(double)
  }

  expect double.rates.size == 4
}

// ## A model that keeps each night of March by itself

data Night { price: Int, available: Int, min_stay: Int, no_arrival: Bool, no_departure: Bool }

fn nights_of(kind: RoomType) -> List<Night?> {
  List.filled_by(
    31,
    i => kind.rates.first_where(each => each.covers(day_in_march(i + 1))).map(found => Night {
      price: found.price,
      available: found.available,
      min_stay: found.min_stay,
      no_arrival: found.no_arrival,
      no_departure: found.no_departure,
    }),
  )
}

fn change_each_night(take nights: List<Night?>, change: Change) -> List<Night?>? {
  for day in change.first.day..=change.last.day {
    if nights[day - 1] is none and (change.price is none or change.available is none) {
      return none
    }

    var night = nights[day - 1]
      else Night { price: -1, available: -1, min_stay: 1, no_arrival: false, no_departure: false }
    if change.price is some(price) { night.price = price }
    if change.available is some(count) { night.available = count }
    if change.min_stay is some(count) { night.min_stay = count }
    if change.no_arrival is some(is_closed) { night.no_arrival = is_closed }
    if change.no_departure is some(is_closed) { night.no_departure = is_closed }
    nights[day - 1] = night
  }

  nights
}

fn random_change(edit rng: random.Rng) -> Change {
  first = 1 + rng.below(31)
  fields = 1 + rng.below(31)  // a bit for each field that it gives
  Change {
    ..reprice("inn", first, min(first + rng.below(8), 31), 0),
    price: if (fields & 1) != 0 { Cents(rng.below(100)) } else { none },
    available: if (fields & 2) != 0 { Size(rng.below(4)) } else { none },
    min_stay: if (fields & 4) != 0 { NightCount(1 + rng.below(4)) } else { none },
    no_arrival: if (fields & 8) != 0 { rng.below(2) == 0 } else { none },
    no_departure: if (fields & 16) != 0 { rng.below(2) == 0 } else { none },
  }
}

test "changes do just what they would do a night at a time" (seed: u64) {
  var rng = random.new(seed), double = RoomType { id: "double", sleeps: 2, rates: [] }
  for _ in 0..40 {
    change = random_change(edit rng)
    changed = change.applied_to(double)
    expect changed.map(each => nights_of(each)) == change_each_night(nights_of(double), change)
    double = changed else continue
  }
}
