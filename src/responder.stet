// Produces one connection's replies and sends them. Its searches run in short batches, so that the
// caller can read new requests in between.
import tasks
import server/listener { Connection, EndReason }
import ./catalog { Catalog }
import ./memory
import ./protocol { Closing, ClosingReason, Reply, SessionRequest, shutting_down }
import ./session { Session }

// A batch ends at whichever of these it reaches first.
pub const batch_size = 16 << 10
const batch_time = 1ms

pub type Responder {
  session: Session = Session(),
  unsent: Text = "",
  max_unread: Size = 4 << 20,  // how much the client may send while it isn't reading its replies
}

pub fn Responder.new() -> Responder { Responder {} }

pub fn Responder.is_idle(self) -> Bool { @session.is_idle() }

pub fn Responder.unsent_size(self) -> Size { @unsent.size }

// The reply goes out with the next batch.
pub fn Responder.add(edit self, reply: Reply) { @unsent.add(reply.line()) }

// A shutdown takes no new searches, or a busy connection would never get to finish its open ones.
pub fn Responder.answer(edit self, take request: SessionRequest) {
  if request is :search(query) and listener.is_draining() { return @add(shutting_down(query.id)) }

  if @session.handle(request) is some(reply) { @add(reply) }
}

// A client that sends updates has to keep its connection when memory is full, to be told
// `not_saved`. The runtime would end a connection that had megabytes of input buffered by then.
pub fn Responder.limit_input_for_updates(edit self) {
  @max_unread = min(@max_unread, memory.safe_input_size())
}

pub fn Responder.run_batch(edit self, newest: Catalog) {
  deadline = Clock.monotonic() + batch_time
  while not @is_idle() {
    if @session.step(newest) is some(reply) {
      @add(reply)

      // The sooner that the caller has the notice, the more work its cancel saves.
      if reply is :settled(_) { return }
    }

    if @unsent.size >= batch_size or Clock.monotonic() >= deadline { return }
  }
}

// Sends the batch's replies, and gives other tasks their turn. It's apart from `run_batch` so that
// a slow client doesn't keep a whole catalog in memory.
pub fn Responder.send_batch(edit self, edit connection: Connection) {
  batch = replace(edit @unsent, "")
  if not batch.is_empty() { connection.send_while_reading(batch, @max_unread) }
  if not tasks.yield_now() { fail EndReason.aborted }
}

// Sends the replies so far, and then the reason why there will be no more.
pub fn Responder.send_closing(edit self, edit connection: Connection, reason: ClosingReason) {
  @add(:closing(Closing { reason }))
  connection.send(replace(edit @unsent, ""))
}

// Goes on with the open searches while `save` waits for the disk, and returns what that does.
pub fn Responder.search_during(
  edit self,
  edit connection: Connection,
  newest: fn() -> Frozen<Catalog>,
  save: concurrent fn() -> List<Reply> fails EndReason,
) -> List<Reply> {
  with Saving = Progress {} {
    (_, outcomes) = tasks.all(
      () => while not @is_idle() and not Saving.is_finished() {
        @run_batch(newest())
        @send_batch(edit connection)
      },
      () => {
        replies = save()
        Saving.finish()
        replies
      },
    )
    outcomes
  }
}

shared port Saving = Progress { finish, is_finished }
type Progress { has_finished: Bool = false }

fn Progress.finish(edit self) { @has_finished = true }

fn Progress.is_finished(self) -> Bool { @has_finished }
