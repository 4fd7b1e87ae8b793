// One version of all the hotels, by city. Versions and searches share the hotels that they have in
// common, so a search can keep its own for as long as it runs.
import json { Json }
import settings
import ./change { Change }
import ./hotel { Hotel, RoomType }
import ./spelling { city_key }
import ./terms

pub data File is Json { hotels: List<Hotel> }
  where Set.of(hotels.map(each => each.id)).size == hotels.size, "has two hotels with the same id"

pub fn File.read(path: Path) -> File {
  // allow(mass-assignment): the operator's file sets every field of a rate.
  settings.json_file<File>(path)
}

// How many updates have been made to the file's rates.
pub type Version = Int where 0 <= it

pub type Catalog { pub readonly version: Version, by_city: Map<Text, List<Frozen<Hotel>>> }

pub fn Catalog.new(file: File, version: Version = 0) -> Catalog {
  // A city has all of the file's hotels that are in it, and no others.
  claim every city: Text {
    result.hotels_in(city).map(each => each.value)
      == file.hotels.filter(each => city_key(each.city) == city_key(city))
  }

  claim result.version == version

  hotels = file.hotels.map(each => Frozen.of(each))
  Catalog { version, by_city: hotels.group_by(each => city_key(each.city)) }
}

// Returns a city's hotels in the file's order, under any spelling that has the same `city_key`.
pub fn Catalog.hotels_in(self, city: Str) -> [Frozen<Hotel>] {
  from self

  @by_city.get(city_key(city)) else []
}

pub type Problem = unknown_hotel | unknown_room | no_rate

// The first change of an update that can't be made, by its position.
pub data BadChange { at: Size, problem: Problem }

// Returns the next version, which has all of the changes, in order.
pub fn Catalog.updated(self, changes: [Change]) -> Catalog {
  claim if succeeds { result.version == @version + 1 }

  // **No hotel is lost or moved,** and one that no change names is as it was.
  claim if succeeds { result.differs_only_in(self, changes) }

  var next = Catalog { version: @version + 1, by_city: @by_city }
  for at, change in changes {
    next.apply(change) catch problem { fail BadChange { at, problem } }
  }

  next
}

fn Catalog.apply(edit self, change: Change) {
  claim @version == old @version
  claim if succeeds {
    every key: Text {
      terms.are_hotels_after(change, (old self).listed(key), @listed(key))
    }
  }

  var is_known = false
  for _, edit hotels in @by_city {
    invariant every key: Text {
      if _rest.has(key) {
        identical(@listed(key), (old self).listed(key))
      } else {
        terms.are_hotels_after(change, (old self).listed(key), @listed(key))
      }
    }

    if change_among(edit hotels, change) { is_known = true }
  }

  if not is_known { fail Problem.unknown_hotel }
}

// Returns whether the change's hotel is one of these.
fn change_among(edit hotels: List<Frozen<Hotel>>, change: Change) -> Bool {
  claim if succeeds { terms.are_hotels_after(change, old hotels, hotels) }

  var is_found = false
  for at in 0..hotels.size {
    invariant every i in at..hotels.size { identical(hotels[i], (old hotels)[i]) }

    if hotels[at].id == change.hotel {
      hotels[at] = Frozen.of(with_change(hotels[at], change))
      is_found = true
    }
  }

  is_found
}

fn with_change(hotel: Hotel, change: Change) -> Hotel {
  claim succeeds
    == any room in hotel.rooms { room.id == change.room and terms.can_change(room, change) }
  claim if succeeds { terms.is_hotel_after(change, hotel, result) }

  at = hotel.rooms.find_where(room => room.id == change.room) else fail Problem.unknown_room
  var changed = copy hotel
  changed.rooms[at] = change.applied_to(hotel.rooms[at]) else fail Problem.no_rate
  changed
}

pub fn Catalog.hotel(self, id: Str) -> read Hotel? {
  from self

  for _, hotels in @by_city {
    if hotels.first_where(each => each.id == id) is some(hotel) { return hotel.value }
  }

  none
}

pub fn Catalog.room(self, hotel_id: Str, room_id: Str) -> read RoomType? {
  from self

  (try @hotel(hotel_id)).rooms.first_where(room => room.id == room_id)
}

// ## For the claims alone

spec fn Catalog.listed(self, key: Text) -> [Frozen<Hotel>] { @by_city.get(key) else [] }

spec fn Catalog.differs_only_in(self, before: Catalog, changes: [Change]) -> Bool {
  every key: Text {
    @listed(key).size == before.listed(key).size and every at, hotel in before.listed(key) {
      @listed(key)[at].id == hotel.id
        and (@listed(key)[at].value == hotel.value
          or any change in changes { change.hotel == hotel.id })
    }
  }
}
