// These tests run the real main with a folder for updates, on a simulated disk and network.
import json
import tasks
import server/scenarios { checkpoint, kill, power_loss, send_sigterm, set_disk_fault, write_bytes }
import ./main
import ./samples { send_and_close }

with scenarios

const sample: [u8] = embed "../sample/hotels.json"

fn arguments(file: Str = "hotels.json") -> List<Text> {
  ["--listen", "127.0.0.1:8090", "--hotels", "{file}", "--updates", "kept/updates"]
}

// Besides the sample there's a copy of it, and a copy in which one price differs.
fn with_server(scenario: fn()) {
  fresher = sample.replace("9500", "9600")
  scenarios.run(
    main.main,
    settings: arguments().map(word => word[..]),
    files: [("hotels.json", sample), ("copy.json", sample), ("fresher.json", fresher)],
    scenario,
  )
}

fn write_lines(connection: Str, lines: [Str], patience: Duration = 1s) -> List<Reply> {
  text =
    write_bytes(connection, lines.map(line => "{line}\n").join(""), patience).bytes().utf8_lossy()
  text.lines().map(line => decode(line))
}

fn decode(line: Str) -> Reply {
  json.try_decode<Reply>(line) else panic("that's not a reply")
}

// Sends lines, and describes the replies in a few words each.
fn send(connection: Str, lines: [Str]) -> Text { describe(write_lines(connection, lines)) }

fn describe(replies: [Reply]) -> Text {
  words = replies.map(reply => match reply {
    :offer(made) => "{made.offer.hotel} {made.offer.price} v{made.version}"
    :settled(notice) => "settled {notice.top.map(entry => entry.hotel)} v{notice.version}"
    :done(_) => "done"
    :canceled(_) => "canceled"
    :updated(taken) => "updated v{taken.version}"
    :refused(refused) => "{refused.reason.name}"
    :closing(closing) => "closing {closing.reason.name}"
  })

  words.join(", ").replace(`"`, "")
}

fn search(day: Str, guests: Str) -> Text {
  `{"type":"search","id":"s","city":"Lisbon","nights":3,`
    + "\"check_in\":\"2027-{day}\",\"guests\":[{guests}]}"
}

fn family() -> Text { search("03-01", "40,38,7") }

fn change(hotel: Str, room: Str, first: Str, last: Str, fields: Str) -> Text {
  place =
    "\"hotel\":\"{hotel}\",\"room\":\"{room}\",\"first\":\"2027-{first}\",\"last\":\"2027-{last}\""
  if fields.is_empty() { "\{{place}}" } else { "\{{place},{fields}}" }
}

fn twin(first: Str, last: Str, fields: Str) -> Text {
  change("baixa-rooms", "twin", first, last, fields)
}

// It has the same id as the searches, which mustn't matter.
fn update(changes: [Text]) -> Text {
  `{"type":"update","id":"s","changes":[` + changes.join(",") + "]}"
}

fn cheaper_twin() -> Text { update([twin("03-01", "03-02", `"price":3000`)]) }

// The rooms of the cheapest offer, with their nightly amounts.
fn rooms_offered(request: Str) -> List<Text> {
  offers = write_lines("site", [request])
    .filter_map(reply => if reply is :offer(made) { some(made.offer) } else { none })
  cheapest = offers.min_by(offer => offer.price) else panic("there's no offer")
  cheapest.rooms.map(each => "{each.room} {each.nights.map(night => night.amount)}")
}

const at_first = "alfama-inn 28400 v0, settled [alfama-inn] v0, baixa-rooms 39000 v0, done"
const once_cheaper = "alfama-inn 28400 v1, baixa-rooms 27000 v1, settled [baixa-rooms] v1, done"

// Returns the exit codes of a start that should fail.
fn failed_start(words: [Text]) -> List<Int> {
  since = checkpoint()
  scenarios.start(words)
  since.exit_codes().map(code => Int(code))
}

test "a day of updates, searches and restarts" {
  with_server(() => {
    expect send("site", [family()]) == at_first

    expect write_bytes("site", cheaper_twin() + "\n", 1s).bytes()
      == `{"type":"updated","id":"s","version":1}` + "\n"
    expect send("other", [family()]) == once_cheaper
    expect rooms_offered(family()) == ["twin [3000, 3000, 6000]", "twin [3000, 3000, 6000]"]

    // A search right behind an update includes it.
    sell_out = update([
      twin("03-02", "03-02", `"available":1`),
      change("alfama-inn", "family", "03-03", "03-03", `"available":0`),
    ])
    sold_out = "alfama-inn 32400 v2, settled [alfama-inn] v2, done"
    expect send("site", [sell_out, family()]) == "updated v2, {sold_out}"
    expect rooms_offered(family()).map(each => each.cut(' ').0) == ["double", "double"]
    expect send("site", [search("03-01", "40,38")]).contains("baixa-rooms 13500 v2")

    // A refused update changes nothing.
    half_good = update([
      change("alfama-inn", "double", "03-01", "03-03", `"price":1`),
      twin("03-31", "04-01", `"price":5000`),
    ])
    expect write_lines("site", [half_good]) is [:refused(refused)]
      and refused.reason is :invalid
      and refused.message.contains("changes[1]")
    for bad in [
      update([]),
      update([twin("03-01", "03-02", "")]),
      update([change("baixa-rooms", "suite", "03-01", "03-02", `"price":1`)]),
      update([change("ritz", "twin", "03-01", "03-02", `"price":1`)]),
      update([twin("03-01", "03-02", `"price":-1`)]),
      update([twin("03-02", "03-01", `"price":1`)]),
    ] {
      expect send("site", [bad]) == "invalid"
    }

    expect send("site", [family()]) == sold_out

    // A change can rely on a rate that an earlier one in its update made.
    april = update([
      twin("04-01", "04-02", `"price":5000,"available":2`),
      twin("04-02", "04-02", `"price":5500`),
    ])
    late = search("03-31", "40")
    in_april = "baixa-rooms 18000 v3, settled [baixa-rooms] v3, done"
    expect send("site", [april, late]) == "updated v3, {in_april}"
    expect rooms_offered(late) == ["twin [6000, 5000, 5500]"]

    kill()
    scenarios.start([])
    expect send("again", [late]) == in_april
    expect send("again", [family()]) == sold_out.replace("v2", "v3")
    expect send("again", [update([twin("04-02", "04-02", `"min_stay":4`)]), late])
      == "updated v4, settled [] v4, done"

    since = checkpoint()
    send_sigterm()
    expect since.exit_codes() == [0]
    expect failed_start(arguments("fresher.json")) == [2]
    expect since.was_logged("use an empty folder")

    scenarios.start(arguments()[..4])
    expect send("plain", [cheaper_twin(), family()]) == "read_only, {at_first}"

    // Neither of those starts harmed the folder, and the file's name doesn't count.
    scenarios.start(arguments("copy.json"))
    expect send("last", [late]) == "settled [] v4, done"
  })
}

test "the sample hotels have no cots, so a baby takes a bed there" {
  with_server(() => {
    replies = write_lines("site", [search("03-01", "40,38,0")])
    expect describe(replies) == at_first.replace("28400", "26400")
    for reply in replies {
      if reply is :offer(made) { expect made.offer.rooms.all(each => each.cots == 0) }
    }
  })
}

test "a folder that has taken no update suits a new file, and is then tied to that one" {
  with_server(() => {
    expect send("site", [update([twin("04-01", "04-01", `"price":1`)])]) == "invalid"
    scenarios.start(arguments("fresher.json"))
    expect send("again", [cheaper_twin()]) == "updated v1"
    send_sigterm()
    expect failed_start(arguments()) == [2]
    expect failed_start(arguments("missing.json")) == [2]
  })
}

fn send_last(text: Str) -> Text { describe(send_and_close(text).map(line => decode(line))) }

test "a last request needs no newline if the client closes its sending side" {
  with_server(() => {
    expect send_last(cheaper_twin()) == "updated v1"
    expect send_last(cheaper_twin().trim_suffix("}")) == "closing bad_request"
    expect send_last(family()) == once_cheaper
  })
}

fn twin_at(price: Int) -> Text { update([twin("03-01", "03-03", "\"price\":{price}")]) }

test "updates that are sent together are answered in order, even before a bad line" {
  with_server(() => {
    no_rate = update([twin("03-01", "04-01", `"price":1`)])
    expect send("site", [
      twin_at(1),
      twin_at(-1),
      twin_at(2),
      no_rate,
      twin_at(3),
      "hello",
      twin_at(4),
    ]) == "updated v1, invalid, updated v2, invalid, updated v3, closing bad_request"
    expect send("other", [search("03-01", "40")]).starts_with("baixa-rooms 1509 v3")
  })
}

test "a slow disk keeps up with a hundred updates a second" {
  with_server(() => {
    set_disk_fault(:slow(50ms))
    started = checkpoint().at
    replies = write_lines("site", List.filled_by(100, i => twin_at(i)).map(line => line[..]))
    expect describe(replies) == List.filled_by(100, i => "updated v{i + 1}").join(", ")
    expect checkpoint().at - started < 1000
  })
}

// ## Failures and races

test "an update that the disk has no room for is refused, and searches go on, even after a restart" {
  with_server(() => {
    expect send("site", [cheaper_twin()]) == "updated v1"
    set_disk_fault(:full)
    expect send("site", [twin_at(1), family()]) == "not_saved, {once_cheaper}"

    kill()
    scenarios.start([])
    expect send("again", [family()]) == once_cheaper
    set_disk_fault(:ok)
    scenarios.wait(1m)
    expect send("later", [twin_at(1)]) == "updated v2"
  })
}

test "an update whose sync fails isn't answered, since it may have been saved" {
  with_server(() => {
    set_disk_fault(:error)
    reply = write_bytes("site", cheaper_twin() + "\n", 1m)
    expect reply.bytes().is_empty() and reply.is_closed()
    expect send("other", [family()]) == at_first
  })
}

test "no search includes an update until it's on disk" {
  with_server(() => {
    set_disk_fault(:slow(5s))
    expect send("manager", [cheaper_twin()]) == ""
    expect send("site", [family()]) == at_first
    scenarios.wait(5s)
    expect send("manager", []) == "updated v1" and send("site", [family()]) == once_cheaper
  })
}

// An update of both hotels for one night, which takes the night's number off their prices.
fn mark(night: Int) -> Text {
  day = "03-0{night}"
  update([
    change("alfama-inn", "double", day, day, "\"price\":{7000 - night}"),
    twin(day, day, "\"price\":{6000 - night}"),
  ])
}

// Returns which of the two marks a search's replies show. Half of a mark, or a version that doesn't
// count the marks, fails the test.
fn look(replies: [Reply]) -> List<Int> {
  said = describe(replies.filter(reply => reply is not :updated(_)))
  choices: List<List<Int>> = [[], [1], [2], [1, 2]]
  choices.first_where(marks => {
    (off, version) = (marks.sum(), "v{marks.size}")
    said
      == "alfama-inn {15200 - off} {version}, settled [alfama-inn] {version}, "
        + "baixa-rooms {19500 - off} {version}, done"
  }) else panic("no version says that: {said}")
}

fn alone() -> Text { search("03-01", "40") }

test "updates from several connections get a version each, and a search sees whole ones" {
  with_server(() => {
    replies = simulate(only: [], () => tasks.map_index(3, i => {
      write_lines("client-{i}", if i == 0 { [alone()] } else { [mark(i), alone()] })
    }))

    _ = look(replies[0])
    expect look(replies[1]).has(1) and look(replies[2]).has(2)
    expect [1, 2].map(i => describe(replies[i][..1])).sorted() == ["updated v1", "updated v2"]
  })
}

test "whatever fails, an update that was taken stays, and one that was refused never shows" {
  set_time_limit(120s)
  with_server(() => {
    answers = simulate(() => tasks.map_index(2, i => send("client-{i}", [mark(i + 1)])))
    seen = look(write_lines("site", [alone()]))
    power_loss()
    scenarios.start([])
    kept = look(write_lines("again", [alone()]))

    expect seen.all(night => kept.has(night))
    for i, answer in answers {
      if answer.starts_with("updated") { expect seen.has(i + 1) }
      if answer.contains("not_saved") or answer == "shutting_down" { expect not kept.has(i + 1) }
    }
  })
}
