// One version of all the hotels, by city. Versions and searches share the hotels that they have in
// common, so a search can keep its own for as long as it runs.
import json { Json }
import unicode
import ./hotel { Hotel }

const dot_above: Char = '\u{307}'

pub data File is Json { hotels: List<Hotel> }
  where Set.of(hotels.map(each => each.id)).size == hotels.size, "has two hotels with the same id"

// How many updates have been taken since the file was read for the first time.
pub type Version = Int where 0 <= it

pub type Catalog { pub readonly version: Version, by_city: Map<Text, List<Frozen<Hotel>>> }

pub fn Catalog.new(file: File, version: Version = 0) -> Catalog {
  // A city has all of the file's hotels that are in it, and no others.
  claim every city: Text {
    result.hotels_in(city).map(each => each.value)
      == file.hotels.filter(each => city_key(each.city) == city_key(city))
  }

  claim result.version == version

  hotels = file.hotels.map(each => Frozen.of(each))
  Catalog { version, by_city: hotels.group_by(each => city_key(each.city)) }
}

// Returns a city's hotels in the file's order. The name's case doesn't matter.
pub fn Catalog.hotels_in(self, city: Str) -> [Frozen<Hotel>] {
  from self

  @by_city.get(city_key(city)) else []
}

// Names that differ only in case have one key. `unicode.name_key` misses two ways of writing
// capitals: Turkish pairs i with İ and ı with I, and Greek leaves off the accents.
fn city_key(city: Str) -> Text {
  var key = "", letter: Char = ' '
  for c in unicode.nfd(unicode.name_key(city)).chars {
    if unicode.category(c) is not :nonspacing_mark {
      letter = if c == 'ı' { 'i' } else { c }
      key.push_char(letter)
    } else if unicode.script(letter) is not :greek and not (letter == 'i' and c == dot_above) {
      key.push_char(c)
    }
  }

  key
}
