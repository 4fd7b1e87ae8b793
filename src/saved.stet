// The rates of a server that takes updates. One change to the store both saves an update and makes
// its catalog the newest, so a search sees an update just when it's on disk.
import codec
import error
import io
import runtime { Reservation }
import settings
import sha256
import tasks
import server/rules
import server/saved_state
import server/store
import ./catalog { BadChange, Catalog, File, Problem, Version }
import ./hotel { Name, Rate }
import ./memory
import ./protocol { Confirmation, Reply, Update, refusal }

pub type State {
  file_digest: Text = "",  // of the file of hotels that the updates were made to
  version: Version = 0,

  // All the rates of each room that has had a change, by hotel and room.
  rates: store.Table<(Text, Text), List<Rate>> = store.Table(),

  // Its one row is the file with those rates, in the form that searches need.
  newest: store.Table<Int, Frozen<Catalog>, store.Unsaved> = store.Table(),
}

pub State is store.Tables

pub State is saved_state.Stored {
  fn rules(_before: State, _after: State, edit _tx: saved_state.Tx) {}
}

pub const database = saved_state.Database<State>.new()
const only_row = 0

pub type Rates {
  file_digest: Text,

  // The store takes no change at all if it starts on a full disk, so searches use this until it
  // does. Otherwise it's none, so that the first version's memory can be freed.
  fallback: Frozen<Catalog>?,
}

// ## Starting

// Reads the file of hotels, and goes on from the updates that were saved.
pub fn Rates.load(path: Path) -> Rates {
  digest = digest_of(path)
  file = File.read(path)
  if digest_of(path) != digest {
    fail settings.invalid("--hotels", "changed while it was read")
  }

  state = database.state()
  if state.version > 0 and state.file_digest != digest {
    fail settings.invalid(
      "--updates",
      "the file of hotels has changed since this folder's updates were made, so use an empty folder",
    )
  }

  hotels = Frozen.of(state.restore(file))
  database.change(rules.no_caller(), (draft, _) => draft.newest.put(only_row, hotels)) catch e {
    Log.line("updates can't be saved yet: {e}")
    return Rates { file_digest: digest, fallback: hotels }
  }

  Rates { file_digest: digest, fallback: none }
}

fn digest_of(path: Path) -> Text {
  codec.hex(sha256.sha256(io.read(path) catch e { fail settings.invalid("--hotels", "{e}") }))
}

fn State.restore(self, take file: File) -> Catalog {
  var hotels = take file.hotels
  for edit hotel in hotels {
    for at in 0..hotel.rooms.size {
      // allow(slow-guard): these rates come from the disk, so their order has to be checked. It
      // takes one pass at the start, as copying them does.
      if @rates.get((hotel.id, hotel.rooms[at].id)) is some(rates) { hotel.rooms[at].rates = rates }
    }
  }

  Catalog(File { hotels }, @version)
}

// ## Serving

// It includes every update that has been answered, and none that's still being saved.
pub fn Rates.newest(self) -> Frozen<Catalog> { @newest_in(database.state()) }

fn Rates.newest_in(self, state: State) -> Frozen<Catalog> {
  state.newest.get(only_row) else @fallback else panic("load left the catalog in one or the other")
}

// Takes or refuses each update in turn, and returns their replies once they're on disk. It's none
// if it isn't known whether they were saved.
pub fn Rates.save(self, updates: [read Update]) -> List<Reply>? {
  // **Nobody is told `updated` before the store has synced.**
  claim if result is some(replies) and replies.any(reply => reply is :updated(_)) {
    saved_state.Database.change returned _
  }

  // They're saved together if there's memory for that, and otherwise in ever smaller groups.
  var replies = List<Reply>(), group_size: Size = updates.size, has_refused = false
  while replies.size < updates.size {
    group = updates[replies.size..].first_items(group_size)
    needed = memory.needed_for(group, @newest())
    if memory.set_aside(needed) is some(reservation) {
      replies.append(try @save_together(group, reservation))
    } else if group.size > 1 {
      group_size = group.size / 2
    } else {
      replies.append(not_saved(group))
      has_refused = true
    }
  }

  if has_refused {
    Log.line("couldn't save an update: there's no memory for it")
  }

  replies
}

// The work is isolated, so that if memory runs out after all, the connection lives to say so.
fn Rates.save_together(self, updates: [read Update], _reservation: Reservation) -> List<Reply>? {
  claim if result is some(replies) and replies.any(reply => reply is :updated(_)) {
    saved_state.Database.change returned _
  }

  tasks.isolated(
    () => database.change(
      rules.no_caller(),
      (state, _) => updates.map(update => @apply(edit state, update)),
    )
  ) catch e {
    Log.line("couldn't save an update: {e}")
    had_no_effect = match e {
      tasks.StopReport(report) => not report.had_side_effect
      error.Error(failure) => failure.had_no_effect()
    }

    if not had_no_effect { return none }
    not_saved(updates)
  }
}

fn not_saved(updates: [read Update]) -> List<Reply> {
  updates.map(update => refusal(update.id, :not_saved, "try again later"))
}

fn Rates.apply(self, edit state: State, update: Update) -> Reply {
  // **A refused update changes nothing,** and one that's taken is the next version.
  claim if result is :updated(taken) {
    taken.id == update.id
      and taken.version == @newest_in(old state).version + 1
      and taken.version == @newest_in(state).version
      and taken.version == state.version
      and state.file_digest == @file_digest
  } else {
    result is :refused(refused) and refused.id == update.id and identical(state, old state)
  }

  next = @newest_in(state).updated(update.changes) catch BadChange { at, problem } {
    return refusal(update.id, :invalid, "\"changes[{at}]\": {explain(problem)}")
  }

  for change in update.changes {
    room = next.room(change.hotel, change.room) else panic("the room was just changed")
    state.rates.put((change.hotel, change.room), room.rates)
  }

  state.file_digest = @file_digest
  state.version = next.version
  state.newest.put(only_row, Frozen.of(next))
  :updated(Confirmation { id: update.id, version: state.version })
}

table explain(problem: Problem) -> Str {
  :unknown_hotel => "names an unknown hotel"
  :unknown_room  => "names a room that its hotel doesn't have"
  :no_rate       => "has a night with no rate, which needs both `price` and `available`"
}
