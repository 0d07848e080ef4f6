// One node's queue of frames.
import ./frame { Frame }

// A count of bits since the bus was made.
pub type Time = Int where it >= 0

pub data Queued { frame: Frame, queued_at: Time }

// A ticket orders the frames that are queued in one bit.
type Entry { queued: Queued, ticket: Int }

// The chosen frame is the one that the node is sending, or last tried to send.
pub type Outbox { chosen: Entry? = none, waiting: Heap<Entry> = Heap() }
  claim is_heap(@waiting.items(), goes_before)

pub fn Outbox.new() -> Outbox {
  claim result.backlog() == 0 and result.loaded() is none
  claim every queued: Queued { result.copies(queued) == 0 }

  Outbox {}
}

pub fn Outbox.loaded(self) -> Queued? { @chosen?.queued }

pub fn Outbox.backlog(self) -> Int {
  claim every queued: Queued { @copies(queued) <= result }

  @waiting.size + Int(@chosen is not none)
}

pub fn Outbox.push(edit self, queued: Queued) {
  claim @loaded() == (old self).loaded() and @backlog() == (old self).backlog() + 1
  claim every other: Queued {
    @copies(other) == (old self).copies(other) + Int(other == queued)
  }

  // No frame leaves between two calls in one bit, so the later one sees a longer backlog.
  ticket = @backlog()
  @waiting.push(Entry { queued, ticket }, goes_before)
}

// Loads the most urgent frame, and returns it.
pub fn Outbox.load(edit self) -> Frame {
  proved require @backlog() > 0
  claim @loaded()?.frame == result and @has_loaded_first() and @backlog() == (old self).backlog()
  claim every queued: Queued { @copies(queued) == (old self).copies(queued) }

  if @chosen is some(entry) { @waiting.push(entry, goes_before) }
  next = @waiting.pop(goes_before) else never
  @chosen = next
  next.queued.frame
}

// Removes the loaded frame.
pub fn Outbox.finish(edit self) -> Queued {
  proved require @loaded() is not none
  claim (old self).loaded() == result and @loaded() is none
  claim every queued: Queued {
    @copies(queued) == (old self).copies(queued) - Int(queued == result)
  }

  @chosen.take()?.queued else never
}

// How many of the node's frames are this one, and were queued at this time.
pub spec fn Outbox.copies(self, queued: Queued) -> Int {
  opaque

  claim result >= Int(@chosen?.queued == queued)

  @waiting.items().count(entry => entry.queued == queued) + Int(@chosen?.queued == queued)
}

// Whether a frame is loaded, and none of the node's others should go before it.
pub spec fn Outbox.has_loaded_first(self) -> Bool {
  @loaded() is some(loaded) and @copies(loaded) > 0 and every other: Queued {
    if @copies(other) > 0 { loaded.may_precede(other) }
  }
}

// A lower identifier goes first, and frames with one identifier go oldest first.
pub spec fn Queued.may_precede(self, other: Queued) -> Bool {
  @frame.id < other.frame.id or (@frame.id == other.frame.id and @queued_at <= other.queued_at)
}

fn goes_before(a: Entry, b: Entry) -> Bool {
  (a.queued.frame.id, a.queued.queued_at, a.ticket)
    < (b.queued.frame.id, b.queued.queued_at, b.ticket)
}
