import random
import ./hotel { Cents, Name, RoomType }
import ./model
import ./samples { hotel_with, march, room }
import ./stay { Party }

// Runs a search to its end, and describes what it says.
fn story(hotels: [Hotel], wanted: TopCount, ages: Party = [40, 38]) -> Text {
  var search = Search(hotels.map(each => Frozen.of(each)), march(1, 1, ages), wanted)
  var words = List<Text>()
  loop {
    words.push(match search.next() {
      :offer(made) => "{made.hotel}={made.price}"
      :no_offer => "-"
      :settled(top, unfinished) => "[{top.map(entry => entry.hotel).join(" ")}]+{unfinished}"
      :done => return words.join(" ")
    })
  }
}

// A hotel whose floor for a couple is `rate`, and whose price is `extra` more than that.
fn inn(id: Name, rate: Cents, extra: Cents = 0) -> Hotel {
  hotel_with([RoomType { ..room("double", 2, rate), included_adults: 1, extra_adult: extra }], id)
}

test "the hotels that could be cheapest go first, and the notice comes as soon as it can" {
  hotels = [inn("c", 300), inn("a", 100), inn("b", 200)]
  expect story(hotels, 1) == "a=100 [a]+2 b=200 c=300"
  expect story(hotels, 2) == "a=100 b=200 [a b]+1 c=300"
  expect story(hotels, each(3, 4, Int.max_value())) == "a=100 b=200 c=300 [a b c]+0"
}

test "the notice waits for a hotel that could still win" {
  expect story([inn("a", 100, extra: 50), inn("b", 149), inn("c", 200)], 1)
    == "a=150 b=149 [b]+1 c=200"
}

test "the notice doesn't wait for a hotel that could only tie" {
  expect story([inn("a", 100, extra: 50), inn("b", 150)], 1) == "a=150 [a]+1 b=150"
  expect story([inn("a", 100, extra: 50), inn("b", 120, extra: 30)], 1) == "a=150 b=150 [a]+0"
}

test "a hotel that wins by its cot is priced before the notice" {
  rooms: List<RoomType> = [room("double", 2, 100)]
  hotels = [
    hotel_with([room("triple", 3, 150)], "a"),
    Hotel { ..hotel_with(rooms, "b"), cots_under: 1 },
  ]
  expect story(hotels, 1, [40, 38, 0]) == "b=100 [b]+1 a=150"
}

test "a search with no offers is settled too" {
  too_small = hotel_with([room("single", 1, 10, available: 1)])
  expect story([], 1) == "[]+0"
  expect story([hotel_with([]), too_small], 1) == "- []+0"
  expect story([inn("a", 100), too_small], 1) == "- a=100 [a]+0"
}

test "the settled results are the model's cheapest, and every offer is made" (seed: u64) {
  var rng = random.new(seed)
  hotels = List.filled_by(rng.below(9), i => model.random_hotel(edit rng, "h{i}"))
  trip = model.random_stay(edit rng)
  wanted = TopCount(1 + rng.below(4))
  expected =
    hotels.filter_map(each => model.best_booking(each, trip).map(best => (best.0, "{each.id}")))

  var search = Search(hotels.map(each => Frozen.of(each)), trip, wanted)
  var offers = List<(Int, Text)>()
  var notices = 0
  loop {
    match search.next() {
      :offer(made) => offers.push((made.price, made.hotel))
      :no_offer => {}
      :settled(top, _) => {
        notices += 1
        expect top.map(entry => entry.price)
          == expected.map(each => each.0).sorted().first_items(wanted)
        expect top.all(entry => offers.has((entry.price, entry.hotel)))
      }
      :done => break
    }
  }

  expect notices == 1 and offers.sorted() == expected.sorted()
}
