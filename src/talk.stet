// Handles one connection. It alternates between reading the requests that have arrived and a short
// batch of work, so a cancel or a new search is noticed within a batch.
import net
import tasks
import server/listener { Connection, EndReason }
import ./catalog { Catalog }
import ./hotel { Name }
import ./lines
import ./memory
import ./protocol { Closing, ClosingReason, Request, Reply, SessionRequest, Update, refusal }
import ./session { Session }

// A batch ends at whichever of these it reaches first.
const batch_size = 16 << 10
const batch_time = 1ms

// How much a client may send while it isn't reading its replies.
const max_unread_input = 4 << 20

// The memory limit leaves room for a full line of year-long searches.
pub const options: listener.Options = listener.Options {
  shutdown_timeout: 4s,
  files_per_connection: 0,
  memory_per_connection: 16 << 20,  // for a busy one, at ordinary stays
  limits: tasks.Limits { cpu: :per_slice(10s), memory: 256 << 20 },
}

// `newest` and `save` do as they do in saved.stet.
pub fn handle_connection(
  edit connection: Connection,
  newest: fn() -> Frozen<Catalog>,
  save: concurrent fn([Update]) -> List<Reply>?,
) {
  var session = Session(), reader = lines.Reader(), max_unread: Size = max_unread_input
  loop {
    if session.is_idle() {
      connection.mark_idle()  // A shutdown doesn't wait for a connection with no open search.
      if not reader.wait_for_line(edit connection) { fail EndReason.closed }
    } else {
      // A client that has closed its sending side still gets the rest of its replies.
      reader.poll(edit connection)
    }

    var output = "", held = Held {}
    problem = read_requests(edit connection, reader, edit session, edit output, edit held)
    if not held.updates.is_empty() {
      max_unread = min(max_unread, memory.safe_input_size())
      outcomes = search_during(
        edit connection,
        max_unread,
        edit session,
        edit output,
        newest,
        () => save_updates(held.updates, save),
      )
      answer_held(edit session, held.requests, outcomes, edit output)
    }

    // A bad line closes the connection, since the client may be speaking some other protocol.
    if problem is some(reason) { return connection.send(output + closing_line(reason)) }

    run_batch(edit session, newest(), edit output)
    send_batch(edit connection, output, max_unread)
  }
}

// What has to wait for the disk. `requests` has none in the place of each update. Those are kept
// apart so that they needn't be copied to be saved, since memory may be short.
data Held { updates: List<Update> = [], requests: List<SessionRequest?> = [] }

fn Held.push(edit self, take input: Request) {
  match take input {
    :for_session(request) => @requests.push(request)
    :update(update) => {
      @updates.push(update)
      @requests.push(none)
    }
  }
}

// Handles the lines that have arrived. At one that isn't a request, it stops and says what's wrong.
// From the first update on it only adds them to `held`, since they have to wait for the disk.
fn read_requests(
  edit connection: Connection,
  reader: lines.Reader,
  edit session: Session,
  edit output: Text,
  edit held: Held,
) -> ClosingReason? {
  var held_size = 0
  while reader.has_line(connection) and output.size + held_size < batch_size {
    line = reader.read_line(edit connection) catch :too_long { return :line_too_long }
    input = protocol.parse(line) else return :bad_request
    if held.updates.is_empty() and input is :for_session(request) {
      if answer(edit session, request) is some(reply) { output.add(reply.line()) }
    } else {
      held.push(input)
      held_size += line.size
    }
  }

  none
}

shared port Saving = Progress { finish, is_finished }
type Progress { has_finished: Bool = false }

fn Progress.finish(edit self) { @has_finished = true }

fn Progress.is_finished(self) -> Bool { @has_finished }

// Goes on with the open searches while `save` waits for the disk, and returns what that does.
fn search_during(
  edit connection: Connection,
  max_unread: Size,
  edit session: Session,
  edit output: Text,
  newest: fn() -> Frozen<Catalog>,
  save: concurrent fn() -> List<Reply> fails EndReason,
) -> List<Reply> {
  with Saving = Progress {} {
    (_, outcomes) = tasks.all(
      () => while not session.is_idle() and not Saving.is_finished() {
        run_batch(edit session, newest(), edit output)
        send_batch(edit connection, replace(edit output, ""), max_unread)
      },
      () => {
        replies = save()
        Saving.finish()
        replies
      },
    )
    outcomes
  }
}

// Answers in the order sent. `outcomes` has a reply for each of the updates.
fn answer_held(
  edit session: Session,
  take requests: List<SessionRequest?>,
  take outcomes: List<Reply>,
  edit output: Text,
) {
  var replies = Deque.of(outcomes)
  for held in take requests {
    reply = match take held {
      some(request) => answer(edit session, request) else continue
      none => replies.pop_front() else panic("each update has a reply")
    }

    output.add(reply.line())
  }
}

// A shutdown takes no new searches, or a busy connection would never get to finish its open ones.
fn answer(edit session: Session, take request: SessionRequest) -> Reply? {
  if request is :search(query) and listener.is_draining() { return shutting_down(query.id) }

  session.handle(request)
}

// Saves the updates together, so that a client can send them faster than the disk syncs. If they
// may or may not have been saved, no reply would be true, so the connection ends.
fn save_updates(updates: [Update], save: fn([Update]) -> List<Reply>?) -> List<Reply> {
  if listener.is_draining() { return updates.map(update => shutting_down(update.id)) }

  save(updates) else fail EndReason.aborted
}

fn shutting_down(id: Name) -> Reply { refusal(id, :shutting_down, "try another server") }

fn run_batch(edit session: Session, newest: Catalog, edit output: Text) {
  deadline = Clock.monotonic() + batch_time
  while not session.is_idle() {
    if session.step(newest) is some(reply) {
      output.add(reply.line())

      // The sooner that the caller has the notice, the more work its cancel saves.
      if reply is :settled(_) { return }
    }

    if output.size >= batch_size or Clock.monotonic() >= deadline { return }
  }
}

// Sends the batch's replies, and gives other tasks their turn.
fn send_batch(edit connection: Connection, output: Str, max_unread: Size) {
  if not output.is_empty() { connection.send_while_reading(output, max_unread) }
  if not tasks.yield_now() { fail EndReason.aborted }
}

fn closing_line(reason: ClosingReason) -> Text { Reply.closing(Closing { reason }).line() }

pub fn send_goodbye(socket: net.Conn, why: EndReason) {
  reason: ClosingReason = match why {
    :full => :full
    :idle => :idle
    :draining => :shutting_down
    :too_long => :line_too_long
    :stopped(_) | :closed | :aborted => return
  }

  _ = Net.write(socket, closing_line(reason))
}
