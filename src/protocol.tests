import ./samples { march, reprice }

const good =
  `{"type":"search","id":"a","city":"Lisbon","check_in":"2027-03-01","nights":2,"guests":[40,7]}`

// Returns why the good request is refused, once a part of it has been replaced.
fn complaint(part: Str, replacement: Str, line: Str = good) -> Text {
  input = parse(line.replace(part, replacement)) else panic("it got no answer")
  :for_session(:invalid("a", why)) = input else panic("it wasn't refused")
  why
}

test "a search is read" {
  expect parse(good)
    == :for_session(:search(Query { id: "a", city: "Lisbon", stay: march(1, 2, [40, 7]), top: 1 }))
}

test "a cancel is read" {
  expect parse(`{"type":"cancel","id":"a"}`) == :for_session(:cancel("a"))
}

test "a refusal names the field that's wrong" {
  expect complaint("03-01", "02-30").contains("check_in")
  expect complaint("2027-03-01", "9999-12-30").contains("check_in")
  expect complaint(":2,", each(":0,", ":366,", ":-1,", ":1e30,")).contains("nights")
  expect complaint("40,7", each("", "17,7", "40,-1", "131", "40,".repeat(50) + "40"))
    .contains("guests")
  expect complaint("nights", "nites").contains("nites")
  expect complaint("]", `],"top":0`).contains("top")
  expect complaint("search", "book").contains("type")
}

test "a line without an id can't be answered" {
  expect parse(each("", "hello", "[]", `{"type":"search"}`, `{"id":""}`, `{"id":7}`)) is none
}

test "a damaged request is read or turned down, and never panics" (at: u8, byte: u8) {
  var line = copy each(good, good_update).bytes
  line[Int(at) % line.size] = byte
  _ = parse(line)
}

// ## Updates

const good_update = `{"type":"update","id":"a","changes":[`
  + `{"hotel":"inn","room":"double","first":"2027-03-01","last":"2027-03-02","available":0,`
  + `"min_stay":3,"no_arrival":true,"no_departure":false},`
  + `{"hotel":"spa","room":"double","first":"2027-03-05","last":"2027-03-06","price":70}]}`

test "an update is read" {
  restriction = Change {
    ..reprice("inn", 1, 2, 0),
    price: none,
    available: 0,
    min_stay: 3,
    no_arrival: true,
    no_departure: false,
  }

  expect parse(good_update)
    == :update(Update { id: "a", changes: [restriction, reprice("spa", 5, 6, 70)] })
}

test "spaces between the parts of a request don't matter" {
  line = each(good, good_update)
  expect parse(line.replace(",", ", ").replace(":", ": ")) == parse(line)
}

test "a change that breaks a rule is named by its position" {
  (part, replacement) = each(
    (`,"price":70`, ""),
    (":70", ":-1"),
    (":70", ":10000000001"),
    (":70", ":70.5"),
    (":70", `:"70"`),
    (":70", `:null,"available":1`),
    (":70", `:70,"available":-1`),
    (":70", `:70,"min_stay":0`),
    (":70", `:70,"min_stay":366`),
    (":70", `:70,"no_arrival":1`),
    (":70", `:70,"sleeps":3`),
    (":70", `:70,"cots_under":2`),
    (":70", `:70,"price":80`),
    ("03-06", "03-04"),
    ("03-06", "03-32"),
    (`"hotel":"spa",`, ""),
    (`{"hotel":"spa"`, `7,{"hotel":"spa"`),
  )
  expect complaint(part, replacement, good_update).contains("changes[1]")
}

test "an update with no changes or an unknown field is invalid" {
  expect complaint("[]", each("[]", "null"), `{"type":"update","id":"a","changes":[]}`)
    .contains("changes")
  expect complaint(`"changes"`, `"force":true,"changes"`, good_update).contains("force")
}
