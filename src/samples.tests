// Helpers that the tests share.
import time { Date }
import ./stay { NightCount, Party, Stay }

pub fn date(text: Str) -> Date { Date.read(text) else panic("that's not a date") }

// A stay that begins on the given day of March 2027.
pub fn march(day: Int, nights: NightCount, ages: Party) -> Stay {
  Stay(date("2027-03-{day.zero_pad(2)}"), nights, ages) catch _ { panic("that's not a stay") }
}
