import random
import ./catalog { File }
import ./hotel { Cents, Hotel }
import ./replies { summary, transcript }
import ./samples { hotel_with, march, room }
import ./stay

// Lisbon has three hotels, and Porto has one.
fn portugal() -> Catalog {
  lisbon = List.filled_by(3, i => hotel_with([room("double", 2, Cents(300 - 100 * i))], id: "h{i}"))
  porto = Hotel { ..hotel_with([room("double", 2, 50)], id: "p"), city: "Porto" }
  Catalog(File { hotels: lisbon + [porto] })
}

fn ask(id: SearchId, city: hotel.Name = "Lisbon") -> SessionRequest {
  :search(Query { id, city, stay: march(1, 1, [30]), top: 1 })
}

fn Session.say(edit self, take request: SessionRequest) -> Text {
  summary(@handle(request) else return "")
}

fn Session.run(edit self, hotels: Catalog, max_steps: Int = 1_000_000) -> List<Text> {
  var said = List<Text>()
  for _ in 0..max_steps {
    if @is_idle() { break }
    if @step(hotels) is some(reply) { said.push(summary(reply)) }
  }

  said
}

test "searches take turns, so a short one ends first" {
  hotels = portugal()
  var session = Session()
  expect session.say(ask("a")) == "" and session.say(ask("b", "Porto")) == ""
  expect session.run(hotels).join(", ")
    == "a offer 100, a settled, b offer 50, a offer 200, b settled, a offer 300, b done, a done"
}

test "a cancel ends only its own search, whether that's running or waiting" {
  hotels = portugal()
  var session = Session()
  _ = session.say(ask("a"))
  expect session.run(hotels, 2) == ["a offer 100", "a settled"]
  _ = session.say(ask("b", "Porto"))
  _ = session.say(ask("c"))
  expect session.say(:cancel("a")) == "a canceled" and session.say(:cancel("c")) == "c canceled"
  expect session.run(hotels) == ["b offer 50", "b settled", "b done"]
  expect session.say(:cancel(each("a", "b", "unknown"))) == ""
}

test "searches that keep coming and being canceled don't hold up an older one" {
  hotels = portugal()
  var session = Session(), said = List<Text>()
  _ = session.say(ask("old"))
  for _ in 0..20 {
    _ = session.say(ask("new"))
    said.append(session.run(hotels, 1))
    _ = session.say(:cancel("new"))
  }

  expect said.filter(each => each.starts_with("old")).join(", ")
    == "old offer 100, old settled, old offer 200, old offer 300, old done"
}

test "an id can't be used again until its search has ended" {
  hotels = portugal()
  var session = Session()
  _ = session.say(ask("a", "Porto"))
  expect session.say(ask("a")) == "a duplicate_id"
  expect session.run(hotels) == ["a offer 50", "a settled", "a done"]
  expect session.say(ask("a")) == "" and session.run(hotels).size == 5
}

test "a search keeps the version that was the newest when it started" {
  dearer = Catalog(File { hotels: [hotel_with([room("double", 2, 999)])] }, version: 7)
  var session = Session(), said = List<Reply>()
  _ = session.say(ask("a"))
  _ = session.say(ask("b"))
  for step in 0..8 {
    if session.step(if step == 0 { portugal() } else { dearer }) is some(reply) { said.push(reply) }
  }

  expect transcript(said)
    == "a offer 100 h2 v0, a settled [h2] 2 left v0, b offer 999 inn v7, a offer 200 h1 v0, "
      + "b settled [inn] 0 left v7, a offer 300 h0 v0, b done, a done"
}

test "a search over the limit is refused, and all those in line are run" {
  set_time_limit(120s)
  hotels = portugal()
  var session = Session()
  for i in 0..max_open { expect session.say(ask("s{i}", "Porto")) == "" }

  expect session.say(ask("late")) == "late busy"
  expect session.run(hotels, 300).size == 300 and session.running.size <= max_running
  expect session.run(hotels).size == 3 * max_open - 300
  expect session.say(ask("late")) == ""
}

type Who = a | b | c
type Action = ask(Who, is_lisbon: Bool) | cancel(Who) | step | step_twice

test "each search says just what it would say alone, until it's canceled" (actions: List<Action>) {
  hotels = portugal()

  // What each open search has yet to say.
  var session = Session(), scripts = Map<Text, Deque<Text>>()
  for action in actions + List.filled(15, Action.step) {
    match action {
      :ask(who, is_lisbon) => {
        reply = session.say(ask(who.name, if is_lisbon { "Lisbon" } else { "Porto" }))
        expect reply == if scripts.has(who.name) { "{who.name} duplicate_id" } else { "" }
        script = if is_lisbon {
          "offer 100,settled,offer 200,offer 300,done"
        } else {
          "offer 50,settled,done"
        }

        _ = scripts.get_or_insert(who.name, Deque.of(script.split(',').map(word => "{word}")))
      }
      :cancel(who) => {
        was_open = scripts.swap_remove(who.name) is not none
        expect session.say(:cancel(who.name)) == if was_open { "{who.name} canceled" } else { "" }
      }
      :step | :step_twice => for said in session.run(hotels, if action is :step { 1 } else { 2 }) {
        (id, word) = said.cut(' ')
        edit script = scripts.get(id) else panic("a search spoke after its last message")
        expect (try script.pop_front()) == try word
        if script.is_empty() { scripts.swap_remove(id) }
      }
    }
  }

  expect scripts.is_empty() and session.is_idle()
}

// ## More searches than can run at once

// What a search has yet to do with its turns. An empty word is a turn in which it says nothing.
data Script { id: Text, words: List<Text> }

// A plain model of a connection, which keeps a script in place of each search.
data Line { waiting: List<Script> = [], running: List<Script> = [] }

fn Line.is_waiting(self, id: Str) -> Bool { @waiting.any(each => each.id == id) }

fn Line.has(self, id: Str) -> Bool { @is_waiting(id) or @running.any(each => each.id == id) }

fn Line.step(edit self) -> Text {
  if @running.size < 128 and not @waiting.is_empty() { @running.push(@waiting.remove(0)) }
  if @running.is_empty() { return "" }

  var script = @running.remove(0)
  word = script.words.remove(0)
  if not script.words.is_empty() { @running.push(script) }
  if word.is_empty() { "" } else { "{script.id} {word}" }
}

// Returns a request for some double rooms, and its script. The prices show which request a reply is
// to, even if they share an id. No hotel has ten rooms.
fn ask_for_rooms(id: SearchId, is_lisbon: Bool, rooms: Int) -> (SessionRequest, Script) {
  words: List<Text> = if rooms >= 10 {
    List.filled(if is_lisbon { 3 } else { 1 }, "") + ["settled", "done"]
  } else if is_lisbon {
    ["offer {100 * rooms}", "settled", "offer {200 * rooms}", "offer {300 * rooms}", "done"]
  } else {
    ["offer {50 * rooms}", "settled", "done"]
  }

  city: hotel.Name = if is_lisbon { "Lisbon" } else { "Porto" }
  trip = march(1, 1, List.filled(2 * rooms, stay.Age(30)))
  (:search(Query { id, city, stay: trip, top: 1 }), Script { id, words })
}

type Case = cancel_running | cancel_waiting | repeat_running | repeat_waiting | reuse_id

// Asks, cancels and steps at random, on a session and on the model. Returns the cases that came up
// while 128 searches were running and others were waiting.
fn compare_with_line(seed: u64) -> List<Case> {
  hotels = portugal()
  var rng = random.new(seed), session = Session(), line = Line {}
  var used = Set<Text>(), cases = List<Case>()
  for round in 0..800 {
    // At first it only asks and steps, in turn, to fill the connection.
    is_filling = round < 380
    id: SearchId = "s{if is_filling { round / 2 } else { rng.below(230) }}"
    is_crowded = line.running.size == 128 and not line.waiting.is_empty()
    var case: Case? = none
    match if is_filling { 3 * (round % 2) } else { rng.below(6) } {
      0 | 1 => {
        (request, script) = ask_for_rooms(id, rng.below(2) == 0, 1 + rng.below(10))
        if line.has(id) {
          case = if line.is_waiting(id) { :repeat_waiting } else { :repeat_running }
          expect session.say(request) == "{id} duplicate_id"
        } else {
          if not used.add(id) { case = :reuse_id }
          expect session.say(request) == ""
          line.waiting.push(script)
        }
      }
      2 => {
        if line.has(id) {
          case = if line.is_waiting(id) { :cancel_waiting } else { :cancel_running }
        }

        expect session.say(:cancel(id)) == if line.has(id) { "{id} canceled" } else { "" }
        line.waiting.retain(each => each.id != id)
        line.running.retain(each => each.id != id)
      }
      else => expect session.run(hotels, 1).join("") == line.step()
    }

    if is_crowded and case is some(seen) { cases.push(seen) }
  }

  while not (line.waiting.is_empty() and line.running.is_empty()) {
    expect session.run(hotels, 1).join("") == line.step()
  }

  expect session.is_idle()
  cases
}

test "a crowded connection does just what a plain line would" (seed: u64) {
  set_time_limit(120s)
  _ = compare_with_line(seed)
}

test "the crowded connections have each kind of cancel and repeated id, often" {
  set_time_limit(120s)
  cases = List.filled_by(12, seed => compare_with_line(u64(seed))).flatten()
  for case in Case.all { expect cases.count(each => each == case) >= 10 }
}
