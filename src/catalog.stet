// All the hotels, by city. It doesn't change once it's read, so every core can use it.
import json { Json }
import unicode
import ./hotel { Hotel }

pub data File is Json { hotels: List<Hotel> }
  where Set.of(hotels.map(each => each.id)).size == hotels.size, "has two hotels with the same id"

pub type Catalog { by_city: Map<Text, List<Hotel>> }

pub fn Catalog.new(file: File) -> Catalog {
  // A city has all of the file's hotels that are in it, and no others.
  claim every city: Text {
    result.hotels_in(city)
      == file.hotels.filter(each => unicode.name_key(each.city) == unicode.name_key(city))
  }

  Catalog { by_city: file.hotels.group_by(each => unicode.name_key(each.city)) }
}

// Returns a city's hotels in the file's order. The name's case doesn't matter.
pub fn Catalog.hotels_in(self, city: Str) -> [Hotel] {
  from self

  @by_city.get(unicode.name_key(city)) else []
}
