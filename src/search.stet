// One search. It prices the hotels one at a time, from the lowest floor up, and so can tell when no
// hotel that's left could get into the top results.
part proofs/search

import ./floor
import ./hotel { Hotel }
import ./offer { Offer }
import ./ranking { Entry, Ranking, TopCount }
import ./stay { Stay }
import ./tariff { Tariff }
import ./terms
import ./vacancy

// `hotel` is a position in the search's hotels.
data Candidate { hotel: Size, floor: Int }

pub type Search {
  pub readonly hotels: List<Frozen<Hotel>>,
  pub readonly stay: Stay,
  candidates: List<Candidate>,
  finished: Size = 0,  // how many of the candidates have been priced
  pub readonly ranking: Ranking,
  pub readonly is_settled: Bool = false,
}
  claim @finished <= @candidates.size
  claim every each in @candidates {
    each.hotel < @hotels.size and floor_of(@hotels[each.hotel], @stay) == each.floor
  }
  // Each hotel that has a room for the stay is a candidate, once.
  claim @candidates.all_distinct(each => each.hotel)
  claim every at, hotel in @hotels {
    if terms.has_room(hotel, @stay) {
      any each in @candidates { each.hotel == at }
    }
  }
  claim @candidates.size == @hotels.count(hotel => terms.has_room(hotel, @stay))
  // No booking is below its hotel's floor, or below the offer that its hotel has made.
  claim every each in @candidates { terms.costs_at_least(@hotels[each.hotel], @stay, each.floor) }
  claim every i in 0..@finished {
    has_answered(@hotels[@candidates[i].hotel], @stay, @ranking.added)
  }
  claim every j in 0..@candidates.size {
    every i in 0..j { @candidates[i].floor <= @candidates[j].floor }
  }
  claim if @is_settled and @finished < @candidates.size {
    @ranking.stands_against(@candidates[@finished].floor)
  }

// The positions of the hotels that have been priced, in that order.
pub spec fn Search.priced(self) -> [Size] { @candidates[..@finished].map(each => each.hotel) }

// `no_offer` means that a hotel turned out not to have enough rooms for the party.
pub type Event = offer(Offer) | no_offer | settled(top: List<Entry>, unfinished: Size) | done

// The tariff is worked out again when the hotel is priced. To keep them all would take memory for
// every night of every room in the city.
fn floor_of(hotel: Hotel, stay: Stay) -> Int? {
  claim (result is not none) == terms.has_room(hotel, stay)
  claim if result is some(amount) { terms.costs_at_least(hotel, stay, amount) }

  tariff = Tariff(hotel, stay)
  proof vacancy.none_without_room(tariff.vacancies, hotel, stay)
  floor.of(tariff)
}

pub fn Search.new(hotels: [Frozen<Hotel>], take stay: Stay, wanted: TopCount) -> Search {
  claim result.stay == old stay and result.ranking.wanted == wanted
  claim identical(result.hotels, hotels) and result.priced() == []
  claim result.ranking.added == [] and not result.is_settled

  var candidates = List<Candidate>()
  for at, hotel in hotels {
    invariant candidates.all_distinct(each => each.hotel)
    invariant every each in candidates { each.hotel < at }

    if floor_of(hotel, stay) is some(floor) { candidates.push(Candidate { hotel: at, floor }) }
  }

  spec unsorted = candidates
  candidates.sort_by_int(each => each.floor)
  proof permutation_distinct(candidates, unsorted, each => each.hotel)
  Search { hotels, stay, candidates, ranking: Ranking(wanted) }
}

// Whether the event is the hotel's cheapest offer, or else it can't take the party.
pub spec fn is_answer_of(hotel: Hotel, stay: Stay, event: Event) -> Bool {
  if event is :offer(made) {
    offer.is_sold_by(made, hotel, stay)
      and offer.is_priced_by(made, hotel, stay)
      and offer.has_right_cots(made.rooms, hotel, stay)
      and offer.is_cheapest(made, hotel, stay)
  } else {
    not terms.can_take(hotel, stay)
  }
}

// The hotel can't take the party, or it's listed at a price that no booking there is below.
pub spec fn has_answered(hotel: Hotel, stay: Stay, entries: [Entry]) -> Bool {
  not terms.can_take(hotel, stay) or any entry in entries {
    entry.hotel == hotel.id and terms.costs_at_least(hotel, stay, entry.price)
  }
}

// The hotel has no booking that should have been among the top results and isn't.
pub spec fn cant_beat(hotel: Hotel, stay: Stay, top: [Entry], wanted: Int) -> Bool {
  has_answered(hotel, stay, top)
    or (top.size == wanted
      and every entry in top { terms.costs_at_least(hotel, stay, entry.price) })
}

// Prices at most one hotel.
pub fn Search.next(edit self) -> Event {
  claim @stay == old @stay and @ranking.wanted == old @ranking.wanted
  claim if result is :offer(made) { offer.covers(made, @stay) }
  claim identical(@hotels, old @hotels)

  // **No hotel is priced twice,** and an offer is from the one that was priced.
  claim if result is :offer(_) | :no_offer {
    @priced().last() is some(at)
      and @priced() == (old self).priced() + [at]
      and not (old self).priced().has(at)
      and at < @hotels.size
      and is_answer_of(@hotels[at], @stay, result)
  } else {
    @priced() == (old self).priced()
  }

  // **No hotel is left out.** The notice counts those that are left, and at the end none is.
  claim if result is :settled(_, unfinished) {
    @priced().size + unfinished == @hotels.count(hotel => terms.has_room(hotel, @stay))
  }

  claim if result is :done {
    every at, hotel in @hotels {
      if terms.has_room(hotel, @stay) or terms.can_take(hotel, @stay) { @priced().has(at) }
    }
  }

  // The ranking is of exactly the offers that were made, and the notice gives its top results.
  claim @ranking.added
    == if result is :offer(made) {
      old @ranking.added + [Entry { hotel: made.hotel, price: made.price }]
    } else {
      old @ranking.added
    }

  claim if result is :settled(top, _) { top == @ranking.top }

  // **The notice leaves out no better deal,** at any hotel, whether or not it has been priced.
  claim if result is :settled(top, _) {
    every hotel in @hotels { cant_beat(hotel, @stay, top, @ranking.wanted) }
  }

  // There's one notice, and it comes before the end.
  claim @is_settled == (old @is_settled or result is :settled(_, _))
  claim if result is :settled(_, _) { not old @is_settled }
  claim if result is :done { old @is_settled }

  // **Nothing cheaper follows the notice,** and nothing at all follows one that's short of results.
  claim if old @is_settled { @ranking.top == old @ranking.top }
  claim if old @is_settled and result is :offer(made) {
    @ranking.top.size == @ranking.wanted
      and every entry in @ranking.top { entry.price <= made.price }
  }

  upcoming = @candidates.get(@finished)
  can_settle = if upcoming is some(candidate) {
    @ranking.stands_against(candidate.floor)
  } else {
    true
  }

  if can_settle and not @is_settled {
    proof no_hotel_beats_the_top(self)
    @is_settled = true
    return :settled(@ranking.top, @candidates.size - @finished)
  }

  proof takers_have_rooms(@hotels, @stay)
  candidate = upcoming else return :done
  @finished += 1
  made = offer.cheapest(Tariff(@hotels[candidate.hotel], @stay)) else return :no_offer
  @ranking.add(Entry { hotel: made.hotel, price: made.price })
  :offer(made)
}
