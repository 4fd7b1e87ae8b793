// One version of all the hotels, by city. Versions and searches share the hotels that they have in
// common, so a search can keep its own for as long as it runs.
import json { Json }
import settings
import unicode
import ./change { Change }
import ./hotel { Hotel, RoomType }

const dot_above: Char = '\u{307}'

pub data File is Json { hotels: List<Hotel> }
  where Set.of(hotels.map(each => each.id)).size == hotels.size, "has two hotels with the same id"

pub fn File.read(path: Path) -> File {
  // allow(mass-assignment): the operator's file sets every field of a rate.
  settings.json_file<File>(path)
}

// How many updates have been made to the file's rates.
pub type Version = Int where 0 <= it

pub type Catalog { pub readonly version: Version, by_city: Map<Text, List<Frozen<Hotel>>> }

pub fn Catalog.new(file: File, version: Version = 0) -> Catalog {
  // A city has all of the file's hotels that are in it, and no others.
  claim every city: Text {
    result.hotels_in(city).map(each => each.value)
      == file.hotels.filter(each => city_key(each.city) == city_key(city))
  }

  claim result.version == version

  hotels = file.hotels.map(each => Frozen.of(each))
  Catalog { version, by_city: hotels.group_by(each => city_key(each.city)) }
}

// Returns a city's hotels in the file's order. The name's case doesn't matter.
pub fn Catalog.hotels_in(self, city: Str) -> [Frozen<Hotel>] {
  from self

  @by_city.get(city_key(city)) else []
}

pub type Problem = unknown_hotel | unknown_room | no_rate

// The first change of an update that can't be made, by its position.
pub data BadChange { at: Size, problem: Problem }

// Returns the next version, which has all of the changes, in order.
pub fn Catalog.updated(self, changes: [Change]) -> Catalog {
  var by_city = copy @by_city
  for at, change in changes {
    city = city_of(by_city, change.hotel) else fail BadChange { at, problem: :unknown_hotel }
    for edit hotel in by_city[city] {
      if hotel.id != change.hotel { continue }
      var changed = copy hotel.value
      change_room(edit changed, change) catch problem { fail BadChange { at, problem } }
      hotel = Frozen.of(changed)
    }
  }

  Catalog { version: @version + 1, by_city }
}

fn city_of(by_city: Map<Text, List<Frozen<Hotel>>>, hotel_id: Str) -> Text? {
  for city, hotels in by_city {
    if hotels.any(each => each.id == hotel_id) { return city }
  }

  none
}

fn change_room(edit hotel: Hotel, change: Change) {
  at = hotel.rooms.find_where(room => room.id == change.room) else fail Problem.unknown_room
  hotel.rooms[at] = change.applied_to(hotel.rooms[at]) else fail Problem.no_rate
}

pub fn Catalog.room(self, hotel_id: Str, room_id: Str) -> read RoomType? {
  from self

  hotel = try @by_city[try city_of(@by_city, hotel_id)].first_where(each => each.id == hotel_id)
  hotel.rooms.first_where(room => room.id == room_id)
}

// Names that differ only in case have one key. `unicode.name_key` misses two ways of writing
// capitals: Turkish pairs i with İ and ı with I, and Greek leaves off the accents.
fn city_key(city: Str) -> Text {
  var key = "", letter: Char = ' '
  for c in unicode.nfd(unicode.name_key(city)).chars {
    if unicode.category(c) is not :nonspacing_mark {
      letter = if c == 'ı' { 'i' } else { c }
      key.push_char(letter)
    } else if unicode.script(letter) is not :greek and not (letter == 'i' and c == dot_above) {
      key.push_char(c)
    }
  }

  key
}
