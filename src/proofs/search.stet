// Why no hotel has a better deal than the top results, once the next floor is no lower than they
// are.
part of search

proof fn takers_have_rooms(hotels: [Frozen<Hotel>], stay: Stay) {
  claim every hotel in hotels {
    if terms.can_take(hotel, stay) { terms.has_room(hotel, stay) }
  } by {
    terms.a_booking_needs_a_room(hotel, stay)
  }
}

proof fn beaten_stays_beaten(hotel: Hotel, stay: Stay, ranking: Ranking) {
  require has_answered(hotel, stay, ranking.added)
  claim cant_beat(hotel, stay, ranking.top, ranking.wanted)
}

proof fn no_hotel_beats_the_top(search: Search) {
  spec ranking = search.ranking

  require if search.candidates.get(search.finished) is some(next) {
    ranking.stands_against(next.floor)
  }

  claim every hotel in search.hotels { cant_beat(hotel, search.stay, ranking.top, ranking.wanted) }

  takers_have_rooms(search.hotels, search.stay)
  prove every at, hotel in search.hotels {
    cant_beat(hotel, search.stay, ranking.top, ranking.wanted)
  } by {
    if search.candidates.find_where(each => each.hotel == at) is some(i) {
      if i < search.finished { beaten_stays_beaten(hotel, search.stay, ranking) }
    }
  }
}
