// Hotels, stays and changes that the tests share.
import time { Date }
import ./change { Change }
import ./hotel { Beds, Cents, Hotel, Name, Rate, RoomType }
import ./stay { NightCount, Party, Stay }

pub fn date(text: Str) -> Date { Date.read(text) else panic("that's not a date") }

pub fn day_in_march(day: Int) -> Date { date("2027-03-{day.zero_pad(2)}") }

// A stay that begins on the given day of March 2027.
pub fn march(day: Int, nights: NightCount, ages: Party) -> Stay {
  Stay(day_in_march(day), nights, ages) catch _ { panic("that's not a stay") }
}

// A rate from one day of March 2027 to another.
pub fn rate(first: Int, last: Int, price: Cents, available: Size = 9) -> Rate {
  Rate { first: day_in_march(first), last: day_in_march(last), price, available }
}

// A type of room that has one price for all of March 2027.
pub fn room(id: Name, sleeps: Beds, price: Cents, available: Size = 9) -> RoomType {
  RoomType { id, sleeps, rates: [rate(1, 31, price, available)] }
}

pub fn hotel_with(rooms: List<RoomType>, id: Name = "inn") -> Hotel {
  Hotel { id, city: "Lisbon", rooms }
}

// A change to the price of a hotel's double room, from one day of March 2027 to another.
pub fn reprice(hotel: Name, first: Int, last: Int, price: Cents) -> Change {
  Change { hotel, room: "double", first: day_in_march(first), last: day_in_march(last), price }
}
