import ./samples { march }

const good =
  `{"type":"search","id":"a","city":"Lisbon","check_in":"2027-03-01","nights":2,"guests":[40,7]}`

// Returns why the good request is refused, once a part of it has been replaced.
fn complaint(part: Str, replacement: Str) -> Text {
  request = parse(good.replace(part, replacement)) else panic("it got no answer")
  :invalid("a", why) = request else panic("it wasn't refused")
  why
}

test "a search is read" {
  expect parse(good)
    == :search(Query { id: "a", city: "Lisbon", stay: march(1, 2, [40, 7]), top: 1 })
}

test "a cancel is read" { expect parse(`{"type":"cancel","id":"a"}`) == :cancel("a") }

test "a refusal names the field that's wrong" {
  expect complaint("03-01", "02-30").contains("check_in")
  expect complaint("2027-03-01", "9999-12-30").contains("check_in")
  expect complaint(":2,", each(":0,", ":366,", ":-1,", ":1e30,")).contains("nights")
  expect complaint("40,7", each("", "17,7", "40,-1", "131", "40,".repeat(50) + "40"))
    .contains("guests")
  expect complaint("nights", "nites").contains("nites")
  expect complaint("]", `],"top":0`).contains("top")
  expect complaint("search", "book").contains("type")
}

test "a line without an id can't be answered" {
  expect parse(each("", "hello", "[]", `{"type":"search"}`, `{"id":""}`, `{"id":7}`)) is none
}

test "a damaged request is read or turned down, and never panics" (at: u8, byte: u8) {
  var line = copy good.bytes
  line[Int(at) % line.size] = byte
  _ = parse(line)
}
