import ./catalog { File }
import ./hotel { Cents, Hotel }
import ./samples { hotel_with, march, room }

// Lisbon has three hotels, and Porto has one.
fn portugal() -> Catalog {
  lisbon = List.filled_by(3, i => hotel_with([room("double", 2, Cents(300 - 100 * i))], id: "h{i}"))
  porto = Hotel { ..hotel_with([room("double", 2, 50)], id: "p"), city: "Porto" }
  Catalog(File { hotels: lisbon + [porto] })
}

fn ask(id: SearchId, city: hotel.Name = "Lisbon") -> Request {
  :search(Query { id, city, stay: march(1, 1, [30]), top: 1 })
}

fn describe(reply: Reply) -> Text {
  match reply {
    :offer(made) => "{made.id}:{made.offer.price}"
    :settled(notice) => "{notice.id}:settled"
    :done(ending) => "{ending.id}:done"
    :canceled(ending) => "{ending.id}:canceled"
    :refused(refused) => "{refused.id}:{refused.reason.name}"
    :closing(_) => "closing"
  }
}

fn Session.say(edit self, take request: Request) -> Text {
  describe(@handle(request) else return "")
}

fn Session.run(edit self, max_steps: Int = 1_000_000) -> List<Text> {
  var said = List<Text>()
  for _ in 0..max_steps {
    if @is_idle() { break }
    if @step() is some(reply) { said.push(describe(reply)) }
  }

  said
}

test "searches take turns, so a short one ends first" {
  hotels = portugal()
  var session = Session(hotels)
  expect session.say(ask("a")) == "" and session.say(ask("b", "Porto")) == ""
  expect session.run().join(" ") == "a:100 b:50 a:settled b:settled a:200 b:done a:300 a:done"
}

test "a cancel ends only its own search, whether that's running or waiting" {
  hotels = portugal()
  var session = Session(hotels)
  _ = session.say(ask("a"))
  expect session.run(2) == ["a:100", "a:settled"]
  _ = session.say(ask("b", "Porto"))
  _ = session.say(ask("c"))
  expect session.say(:cancel("a")) == "a:canceled" and session.say(:cancel("c")) == "c:canceled"
  expect session.run() == ["b:50", "b:settled", "b:done"]
  expect session.say(:cancel(each("a", "b", "unknown"))) == ""
}

test "an id can't be used again until its search has ended" {
  hotels = portugal()
  var session = Session(hotels)
  _ = session.say(ask("a", "Porto"))
  expect session.say(ask("a")) == "a:duplicate_id"
  expect session.run() == ["a:50", "a:settled", "a:done"]
  expect session.say(ask("a")) == "" and session.run().size == 5
}

test "a search over the limit is refused, and all those in line are run" {
  set_time_limit(120s)
  hotels = portugal()
  var session = Session(hotels)
  for i in 0..max_open { expect session.say(ask("s{i}", "Porto")) == "" }

  expect session.say(ask("late")) == "late:busy"
  expect session.run(300).size == 300 and session.running.size <= max_running
  expect session.run().size == 3 * max_open - 300
  expect session.say(ask("late")) == ""
}

type Who = a | b | c
type Action = ask(Who, is_lisbon: Bool) | cancel(Who) | step | step_twice

test "each search says just what it would say alone, until it's canceled" (actions: List<Action>) {
  hotels = portugal()

  // What each open search has yet to say.
  var session = Session(hotels), scripts = Map<Text, Deque<Text>>()
  for action in actions + List.filled(15, Action.step) {
    match action {
      :ask(who, is_lisbon) => {
        reply = session.say(ask(who.name, if is_lisbon { "Lisbon" } else { "Porto" }))
        expect reply == if scripts.has(who.name) { "{who.name}:duplicate_id" } else { "" }
        script = if is_lisbon { "100 settled 200 300 done" } else { "50 settled done" }
        _ = scripts.get_or_insert(who.name, Deque.of(script.words().map(word => "{word}")))
      }
      :cancel(who) => {
        was_open = scripts.swap_remove(who.name) is not none
        expect session.say(:cancel(who.name)) == if was_open { "{who.name}:canceled" } else { "" }
      }
      :step | :step_twice => for said in session.run(if action is :step { 1 } else { 2 }) {
        (id, word) = said.cut(':')
        edit script = scripts.get(id) else panic("a search spoke after its last message")
        expect (try script.pop_front()) == try word
        if script.is_empty() { scripts.swap_remove(id) }
      }
    }
  }

  expect scripts.is_empty() and session.is_idle()
}
