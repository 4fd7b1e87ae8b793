// These tests run the real main with a folder for updates, on a simulated disk and network.
import tasks
import server/scenarios { checkpoint, kill, power_loss, send_sigterm, set_disk_fault, write_bytes }
import ./replies { decode, transcript }
import ./scenes {
  arguments, change, exchange, failed_start, sample, search, send, send_and_close, update,
  with_server, with_updates,
}

with scenarios

fn ask(connection: Str, lines: [Str]) -> Text { transcript(send(connection, lines)) }

// These searches have the same id as the updates, which mustn't matter.
fn three_nights(check_in: Str, guests: Str) -> Text {
  search("s", guests: guests, check_in: check_in, nights: 3)
}

fn family() -> Text { three_nights("03-01", "40,38,7") }

fn alone() -> Text { three_nights("03-01", "40") }

fn twin(first: Str, last: Str, fields: Str) -> Text {
  change("baixa-rooms", "twin", first, last, fields)
}

fn twin_at(price: Int) -> Text { update("s", [twin("03-01", "03-03", "\"price\":{price}")]) }

fn cheaper_twin() -> Text { update("s", [twin("03-01", "03-02", `"price":3000`)]) }

// The rooms of the cheapest offer, with their nightly amounts.
fn rooms_offered(request: Str) -> List<Text> {
  offers = send("site", [request])
    .filter_map(reply => if reply is :offer(made) { some(made.offer) } else { none })
  cheapest = offers.min_by(offer => offer.price) else panic("there's no offer")
  cheapest.rooms.map(each => "{each.room} {each.nights.map(night => night.amount)}")
}

const at_first = "s offer 28400 alfama-inn v0, s settled [alfama-inn] 1 left v0, "
  + "s offer 39000 baixa-rooms v0, s done"

const once_cheaper = "s offer 28400 alfama-inn v1, s offer 27000 baixa-rooms v1, "
  + "s settled [baixa-rooms] 0 left v1, s done"

// Writes a copy of the sample in which one price differs, and returns the arguments that serve it.
fn fresher_file() -> List<Text> {
  scenarios.write_file("fresher.json", sample.replace("9500", "9600"))
  arguments("fresher.json")
}

// ## Updates and searches

test "a day of updates, searches and restarts" {
  with_updates(sample, () => {
    expect ask("site", [family()]) == at_first

    expect exchange("site", cheaper_twin() + "\n")
      == `{"type":"updated","id":"s","version":1}` + "\n"
    expect ask("other", [family()]) == once_cheaper
    expect rooms_offered(family()) == ["twin [3000, 3000, 6000]", "twin [3000, 3000, 6000]"]

    // A search right behind an update includes it.
    sell_out = update("s", [
      twin("03-02", "03-02", `"available":1`),
      change("alfama-inn", "family", "03-03", "03-03", `"available":0`),
    ])
    sold_out = "s offer 32400 alfama-inn v2, s settled [alfama-inn] 0 left v2, s done"
    expect ask("site", [sell_out, family()]) == "s updated 2, {sold_out}"
    expect rooms_offered(family()).map(each => each.cut(' ').0) == ["double", "double"]
    expect ask("site", [three_nights("03-01", "40,38")]).contains("s offer 13500 baixa-rooms v2")

    // A refused update changes nothing.
    half_good = update("s", [
      change("alfama-inn", "double", "03-01", "03-03", `"price":1`),
      twin("03-31", "04-01", `"price":5000`),
    ])
    expect send("site", [half_good]) is [:refused(refused)]
      and refused.reason is :invalid
      and refused.message.contains("changes[1]")
    for bad in [
      update("s", []),
      update("s", [twin("03-01", "03-02", "")]),
      update("s", [change("baixa-rooms", "suite", "03-01", "03-02", `"price":1`)]),
      update("s", [change("ritz", "twin", "03-01", "03-02", `"price":1`)]),
      update("s", [twin("03-01", "03-02", `"price":-1`)]),
      update("s", [twin("03-02", "03-01", `"price":1`)]),
    ] {
      expect ask("site", [bad]) == "s invalid"
    }

    expect ask("site", [family()]) == sold_out

    // A change can rely on a rate that an earlier one in its update made.
    april = update("s", [
      twin("04-01", "04-02", `"price":5000,"available":2`),
      twin("04-02", "04-02", `"price":5500`),
    ])
    late = three_nights("03-31", "40")
    in_april = "s offer 18000 baixa-rooms v3, s settled [baixa-rooms] 0 left v3, s done"
    expect ask("site", [april, late]) == "s updated 3, {in_april}"
    expect rooms_offered(late) == ["twin [6000, 5000, 5500]"]

    kill()
    scenarios.start([])
    expect ask("again", [late]) == in_april
    expect ask("again", [family()]) == sold_out.replace("v2", "v3")
    expect ask("again", [update("s", [twin("04-02", "04-02", `"min_stay":4`)]), late])
      == "s updated 4, s settled [] 0 left v4, s done"

    since = checkpoint()
    send_sigterm()
    expect since.exit_codes() == [0]
    expect failed_start(fresher_file()) == [2]
    expect since.was_logged("use an empty folder")

    scenarios.start(arguments(folder: none))
    expect ask("plain", [cheaper_twin(), family()]) == "s read_only, {at_first}"

    // Neither of those starts harmed the folder, and the file's name doesn't count.
    scenarios.write_file("copy.json", sample)
    scenarios.start(arguments("copy.json"))
    expect ask("last", [late]) == "s settled [] 0 left v4, s done"
  })
}

test "the sample hotels have no cots, so a baby takes a bed there" {
  with_updates(sample, () => {
    replies = send("site", [three_nights("03-01", "40,38,0")])
    expect transcript(replies) == at_first.replace("28400", "26400")
    for reply in replies {
      if reply is :offer(made) { expect made.offer.rooms.all(each => each.cots == 0) }
    }
  })
}

test "without a folder, an update is checked by itself, and not against the hotels" {
  with_server(sample, () => {
    expect ask("site", [update("s", [twin("03-04", "03-04", `"price":-1`)])]) == "s invalid"
    at_the_ritz = change("ritz", "twin", "03-04", "03-04", `"price":1`)
    expect ask("site", [update("s", [at_the_ritz])]) == "s read_only"
  })
}

fn send_last(text: Str) -> Text { transcript(decode(send_and_close(text))) }

test "a last request needs no newline if the client closes its sending side" {
  with_updates(sample, () => {
    expect send_last(cheaper_twin()) == "s updated 1"
    expect send_last(cheaper_twin().trim_suffix("}")) == "bad_request"
    expect send_last(family()) == once_cheaper
  })
}

test "updates that are sent together are answered in order, even before a bad line" {
  with_updates(sample, () => {
    no_rate = update("s", [twin("03-01", "04-01", `"price":1`)])
    expect ask("site", [
      twin_at(1),
      twin_at(-1),
      twin_at(2),
      no_rate,
      twin_at(3),
      "hello",
      twin_at(4),
    ]) == "s updated 1, s invalid, s updated 2, s invalid, s updated 3, bad_request"
    expect ask("other", [alone()]).starts_with("s offer 1509 baixa-rooms v3")
  })
}

test "a slow disk keeps up with a hundred updates a second" {
  with_updates(sample, () => {
    set_disk_fault(:slow(50ms))
    started = checkpoint().at
    replies = send("site", List.filled_by(100, i => twin_at(i)).map(line => line[..]))
    expect transcript(replies) == List.filled_by(100, i => "s updated {i + 1}").join(", ")
    expect checkpoint().at - started < 1000
  })
}

// ## The folder

test "a folder that has taken no update suits a new file, and is then tied to that one" {
  with_updates(sample, () => {
    expect ask("site", [update("s", [twin("04-01", "04-01", `"price":1`)])]) == "s invalid"
    scenarios.start(fresher_file())
    expect ask("again", [cheaper_twin()]) == "s updated 1"
    send_sigterm()
    expect failed_start(arguments()) == [2]
    expect failed_start(arguments("missing.json")) == [2]
  })
}

fn close_departures(is_closed: Bool) -> Text {
  update("s", [twin("03-04", "03-04", "\"no_departure\":{is_closed}")])
}

test "a folder keeps its updates through a kill, and through starts that are refused" {
  with_updates(sample, () => {
    expect ask("site", [close_departures(true)]) == "s updated 1"
    kill()
    scenarios.start([])
    expect ask("again", [search("s", guests: "40,38,7", nights: 3, top: 2)])
      == "s offer 28400 alfama-inn v1, s settled [alfama-inn] 0 left v1, s done"
    reopened = at_first.replace("v0", "v2")
    expect ask("again", [close_departures(false), family()]) == "s updated 2, {reopened}"

    // With DATA_THERE, a mistyped folder isn't taken for a new one.
    send_sigterm()
    expect failed_start(arguments(folder: "mistyped") + ["DATA_THERE=1"]) == [2]
    scenarios.start(arguments() + ["DATA_THERE=1"])
    expect ask("there", [family()]) == reopened

    // Even a space makes it another file.
    send_sigterm()
    scenarios.write_file("hotels.json", sample + " ")
    expect failed_start(arguments()) == [2]
    scenarios.write_file("hotels.json", sample)
    scenarios.start(arguments())
    expect ask("last", [family()]) == reopened
  })
}

// ## Failures and races

test "an update that the disk has no room for is refused, and searches go on, even after a restart" {
  with_updates(sample, () => {
    expect ask("site", [cheaper_twin()]) == "s updated 1"
    set_disk_fault(:full)
    expect ask("site", [twin_at(1), family()]) == "s not_saved, {once_cheaper}"

    kill()
    scenarios.start([])
    expect ask("again", [family()]) == once_cheaper
    set_disk_fault(:ok)
    scenarios.wait(1m)
    expect ask("later", [twin_at(1)]) == "s updated 2"
  })
}

test "an update whose sync fails isn't answered, since it may have been saved" {
  with_updates(sample, () => {
    set_disk_fault(:error)
    reply = write_bytes("site", cheaper_twin() + "\n", 1m)
    expect reply.bytes().is_empty() and reply.is_closed()
    expect ask("other", [family()]) == at_first
  })
}

test "no search includes an update until it's on disk" {
  with_updates(sample, () => {
    set_disk_fault(:slow(5s))
    expect ask("manager", [cheaper_twin()]) == ""
    expect ask("site", [family()]) == at_first
    scenarios.wait(5s)
    expect ask("manager", []) == "s updated 1" and ask("site", [family()]) == once_cheaper
  })
}

// An update of both hotels for one night, which takes the night's number off their prices.
fn mark(night: Int) -> Text {
  day = "03-0{night}"
  update("s", [
    change("alfama-inn", "double", day, day, "\"price\":{7000 - night}"),
    twin(day, day, "\"price\":{6000 - night}"),
  ])
}

// Returns which of the two marks a search's replies show. Half of a mark, or a version that doesn't
// count the marks, fails the test.
fn look(replies: [Reply]) -> List<Int> {
  said = transcript(replies.filter(reply => reply is not :updated(_)))
  choices: List<List<Int>> = [[], [1], [2], [1, 2]]
  choices.first_where(marks => {
    (off, version) = (marks.sum(), "v{marks.size}")
    said
      == "s offer {15200 - off} alfama-inn {version}, s settled [alfama-inn] 1 left {version}, "
        + "s offer {19500 - off} baixa-rooms {version}, s done"
  }) else panic("no version says that: {said}")
}

test "updates from several connections get a version each, and a search sees whole ones" {
  with_updates(sample, () => {
    replies = simulate(only: [], () => tasks.map_index(3, i => {
      send("client-{i}", if i == 0 { [alone()] } else { [mark(i), alone()] })
    }))

    _ = look(replies[0])
    expect look(replies[1]).has(1) and look(replies[2]).has(2)
    expect [1, 2].map(i => transcript(replies[i][..1])).sorted() == ["s updated 1", "s updated 2"]
  })
}

test "whatever fails, an update that was taken stays, and one that was refused never shows" {
  set_time_limit(120s)
  with_updates(sample, () => {
    answers = simulate(() => tasks.map_index(2, i => ask("client-{i}", [mark(i + 1)])))
    seen = look(send("site", [alone()]))
    power_loss()
    scenarios.start([])
    kept = look(send("again", [alone()]))

    expect seen.all(night => kept.has(night))
    for i, answer in answers {
      if answer.starts_with("s updated") { expect seen.has(i + 1) }
      if answer.contains("not_saved") or answer == "s shutting_down" { expect not kept.has(i + 1) }
    }
  })
}
