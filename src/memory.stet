// Keeps updates from using the last of the process's memory. From three quarters of the limit on,
// the runtime ends any connection that holds over an eighth of what's left, and by about 85%
// nothing is left. So updates have to stop well short of that, or there's no room to refuse one.
import runtime { Reservation }

fn limit() -> Size { Size(runtime.read(:memory_limit) else Size.max_items()) }

// Sets `bytes` aside, unless they'd take the process past about 76% of its limit. The store's own
// check isn't enough. It comes once a change has been made, and only if its rows grew, though
// searches may be keeping the hotels that it replaced.
pub fn set_aside(bytes: Size) -> Reservation? {
  reservation = try runtime.reserve(bytes)
  if Margin.is_free() { reservation } else { none }
}

// It's locked, or cores that asked at once would count each other's margins as taken.
locked port Margin = Probe { is_free }
default Margin = Probe {}
type Probe {}

// The runtime grants up to 90%, counting what every connection has set aside.
fn Probe.is_free(edit self) -> Bool { runtime.reserve(limit() / 7, is_lasting: false) is not none }

// How much input a connection can buffer, and still not be ended once updates have filled memory.
pub fn safe_input_size() -> Size { limit() / 1000 }
