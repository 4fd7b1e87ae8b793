// Scenes of how a connection's bytes become lines.
import server/scenarios { send_sigterm, wait }
import ./replies { decode, describe }
import ./scenes {
  begin, cancel, finish, hotels_at, many, many_hotels, search, send, send_and_close, set_price,
  with_server, with_updates,
}

with scenarios

const longest_line = 131_072

// ## Split lines and long ones

test "half a request doesn't hold up the searches that are open" {
  with_server(hotels_at([20, 10]), () => {
    second = search("b") + "\r\n"
    expect finish("site", "", search("a") + "\n" + second[..30])
      == ["a offer 20", "a settled", "a offer 40", "a done"]
    expect finish("site", "", second[30..]) == ["b offer 20", "b settled", "b offer 40", "b done"]
  })
}

test "a line that's too long closes the connection, after the replies to those before it" {
  with_server(many_hotels(), () => {
    long = "x".repeat(140_000) + each("", "\n")

    // While the server waits to send, all of this arrives, and is then read at once.
    beginning = begin("busy", search("a") + "\n")
    replies = finish("busy", beginning, search("b", guests: "9") + "\n" + long)
    expect replies.last_items(2) == ["b invalid", "line_too_long"]

    expect finish("site", "", search("a", guests: "9") + "\n" + long)
      == ["a invalid", "line_too_long"]
  })
}

test "a request of up to 128 KiB is taken however it's split, and a longer one never is" (
  drawn_size: u16,
  drawn_split: u16,
) {
  size = match drawn_size % 4 {
    0 => longest_line
    1 => longest_line + 1
    else => Int(drawn_size) * 3
  }

  line = set_price("u", 5).pad_end(size) + if drawn_split % 2 == 0 { "\n" } else { "\r\n" }
  split = line.size - 1 - Int(drawn_split) / 2 % line.size
  with_updates(hotels_at([10]), () => {
    replies = finish("site", begin("site", line[..split]), line[split..])
    expect replies.first() == if size <= longest_line { "u updated 1" } else { "line_too_long" }
    expect describe(send("other", [search("a")]))[0]
      == if size <= longest_line { "a offer 10" } else { "a offer 20" }
  })
}

// ## The last line

data LastLine { kind: u8, cut: u8?, past_limit: u8?, has_cr: Bool }

fn LastLine.spelled(self) -> Text {
  requests: List<Text> = [search("a"), search("a", guests: "9"), set_price("u", 5), " ", "\r"]
  var text = copy requests[Int(@kind) % requests.size]
  if @cut is some(size) { text.truncate(Int(size) + 1) }
  if @past_limit is some(extra) { text = text.pad_end(longest_line - 1 + Int(extra) % 4) }
  if @has_cr { text + "\r" } else { text }
}

test "whatever is left at a close is treated as if a newline had followed" (
  earlier: u8,
  last: LastLine,
) {
  count = Int(earlier) % 3 * 100
  text = (set_price("early", 1) + "\n").repeat(count) + last.spelled()
  with_server(hotels_at([10]), () => {
    replies = send_and_close(text)
    expect replies.lines().size > count and replies == send_and_close(text + "\n")
  })
}

test "a last request with no newline doesn't wait for an open search" {
  with_server(many_hotels(), () => {
    replies = describe(decode(send_and_close(search("a") + "\n" + cancel("a"))))
    expect replies.last() == "a canceled" and replies.size < many / 2
  })
}

test "an unfinished line isn't acted on while it may go on, or at a timeout or a shutdown" {
  with_updates(hotels_at([10]), () => {
    opening = each("", search("a") + "\n")
    expect not finish("site", "", opening + set_price("u", 5)).has("u updated 1")
    if each(true, false) {
      wait(61s)
      expect finish("site", "", "") == ["idle"]
    } else {
      send_sigterm()
      expect not finish("site", "", "").has("u updated 1")
      scenarios.start([])
    }

    expect describe(send("other", [search("a")]))[0] == "a offer 20"
  })
}
