// Decides whether there's memory for an update. Updates have to stop well short of the process's
// limit, or there would be no room left to read one and refuse it.
//
// The numbers here follow from these shares of the limit (`stet doc serving.Split`):
// - From 75%, the store refuses new rows, and the runtime ends any connection that holds over an
//   eighth of what's left below 87.5%.
// - At about 76%, this module refuses updates.
// - Searches aren't held back, and have been seen to take the process to about 84%. So little is
//   left there that even a connection that only sends updates may be ended.
// - At 90.6%, `runtime.reserve` grants no more.
import runtime { Reservation }
import ./catalog { Catalog }
import ./protocol { Update }

// A rough figure for one copy of a rate. It's about midway between the 80 bytes that a rate was
// measured to take in a hotel, and the 14 in the store's log. So it's up to 40% low for a hotel
// with many rooms that don't change, and such a save dips into the margin. If it runs out after
// all, saved.stet still refuses the update.
const bytes_per_rate = 48

fn limit() -> Size { Size(runtime.read(:memory_limit) else Size.max_items()) }

// What an update has to leave free, of all that `runtime.reserve` would grant. A seventh of the
// limit is 14.3%, so updates stop at 90.6% - 14.3%, or about 76%.
fn margin() -> Size { limit() / 7 }

// How much input a connection can buffer, and still not be ended once updates have filled memory. A
// buffer takes up to three times its size while it grows, so a thousandth of the limit needs 0.3%.
// That's within the 0.4% that a connection may hold at 84%.
pub fn safe_input_size() -> Size { limit() / 1000 }

// Roughly how many bytes it takes to save the updates. Each hotel that they name is copied, and
// each room is copied twice more, for its row and for the store's log.
pub fn needed_for(updates: [read Update], newest: Catalog) -> Size {
  var hotels = Set<Text>(), rooms = Set<(Text, Text)>(), rate_count: Size = 0
  for update in updates {
    for change in update.changes {
      if not rooms.add((change.hotel, change.room)) { continue }
      hotel = newest.hotel(change.hotel) else continue
      is_first = hotels.add(change.hotel)
      for room in hotel.rooms {
        if is_first { rate_count += room.rates.size }
        if room.id == change.room { rate_count += 2 * room.rates.size }
      }
    }
  }

  rate_count * bytes_per_rate
}

// Sets `bytes` aside, unless they wouldn't leave the margin free. The store's own check isn't
// enough. It comes once a change has been made, and only if its rows grew, though searches may be
// keeping the hotels that it replaced.
pub fn set_aside(bytes: Size) -> Reservation? {
  reservation = try runtime.reserve(bytes)
  if Margin.is_free() { reservation } else { none }
}

// It's locked, or cores that asked at once would count each other's margins as taken.
locked port Margin = Probe { is_free }
default Margin = Probe {}
type Probe {}

// Reserves the margin and gives it straight back, so what every connection has set aside counts.
fn Probe.is_free(edit self) -> Bool { runtime.reserve(margin(), is_lasting: false) is not none }
