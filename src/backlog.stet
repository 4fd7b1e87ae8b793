// The requests of one connection that are waiting for the disk, in the order that they came. They
// are its updates and whatever is behind one, since a search has to include the updates before it.
import server/listener { EndReason }
import ./protocol { Reply, Request, SessionRequest, Update, shutting_down }
import ./responder { Responder }

// An update, and the requests between it and the next one.
data HeldUpdate { update: Update, behind: List<SessionRequest> = [] }

pub type Backlog {
  held: List<HeldUpdate> = [],
  pub readonly byte_count: Size = 0,  // of the lines that they came in
}

pub fn Backlog.new() -> Backlog { Backlog {} }

pub fn Backlog.is_empty(self) -> Bool { @held.is_empty() }

// Holds the request if it has to wait, and otherwise answers it at once.
pub fn Backlog.hold_or_answer(
  edit self,
  take request: Request,
  line_size: Size,
  edit responder: Responder,
) {
  match take request {
    :update(update) => @held.push(HeldUpdate { update })
    :for_session(other) => {
      if @is_empty() { return responder.answer(other) }
      @held[@held.size - 1].behind.push(other)
    }
  }

  @byte_count += line_size
}

// Saves the updates together, so that a client can send them faster than the disk syncs, and
// returns a reply for each. If they may or may not have been saved, no reply would be true, so the
// connection ends.
pub fn Backlog.save_by(self, save: fn([read Update]) -> List<Reply>?) -> List<Reply> {
  if listener.is_draining() { return @held.map(each => shutting_down(each.update.id)) }

  // They're borrowed and not copied, since memory may be short.
  var updates = List<read Update>()
  for each in @held { updates.push(each.update) }

  save(updates) else fail EndReason.aborted
}

// Gives each update its reply from `save_by`, and then answers the requests behind it.
pub fn Backlog.release(take self, replies: [Reply], edit responder: Responder) {
  for at, each in take @held {
    responder.add(replies[at])
    for request in take each.behind { responder.answer(request) }
  }
}
