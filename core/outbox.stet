// One node's queue of frames.
import ./frame { Frame, Id }
import ./readings { Readings }
import ./time { Time }

pub data Queued { frame: Frame, queued_at: Time }

// A ticket orders the frames that are queued in one bit.
type Entry { queued: Queued, ticket: Int }

pub type DropReason =
  // A newer reading with the same identifier was posted.
  | replaced
  // Its lifetime was over.
  | expired

type Status =
  | ordinary
  | fresh_reading
  // It may finish an attempt that it has started, and is otherwise dropped.
  | outdated_reading(DropReason)

pub type Outbox {
  // The frame that the node is sending, or last tried to send, and what kind it is.
  loaded_entry: Entry? = none,
  status: Status = :ordinary,
  // The node's other frames. The readings are kept apart, so that they can be found and dropped.
  waiting: Heap<Entry> = Heap(),
  readings: Readings = Readings(),
}
  claim is_heap(@waiting.items(), goes_before)
  claim @loaded_entry is not none or @status is :ordinary
  claim if @status is :fresh_reading and @loaded_entry is some(entry) {
    @readings.get(entry.queued.frame.id) is none
  }

  // This follows from two opaque definitions, but the proof of `choose_senders` needs it stated.
  claim if @loaded() is some(queued) and @drop_reason() is none {
    @has_ordinary(queued) or @fresh(queued.frame.id) == queued
  }

pub fn Outbox.new() -> Outbox {
  claim result.backlog() == 0 and result.loaded() is none
  claim every queued: Queued {
    result.copies(queued) == 0 and not result.has_ordinary(queued)
  }

  claim result.drop_reason() is none and every id: Id { result.fresh(id) is none }

  Outbox {}
}

pub fn Outbox.loaded(self) -> Queued? { @loaded_entry?.queued }

pub fn Outbox.backlog(self) -> Int {
  claim every queued: Queued { @copies(queued) <= result }

  @waiting.size + @readings.count() + Int(@loaded_entry is not none)
}

// Whether any of the node's ordinary frames has this identifier.
pub fn Outbox.has_ordinary_with(self, id: Id) -> Bool {
  claim result == any queued: Queued { @has_ordinary(queued) and queued.frame.id == id }

  (@status is :ordinary and @loaded()?.frame.id == id)
    or @waiting.unordered().any(entry => entry.queued.frame.id == id)
}

pub fn Outbox.push(edit self, queued: Queued) {
  claim @loaded() == (old self).loaded() and @backlog() == (old self).backlog() + 1
  claim every other: Queued {
    @copies(other) == (old self).copies(other) + Int(other == queued)
  }

  claim @has_same_readings(old self)
  claim every other: Queued {
    @has_ordinary(other) == (other == queued or (old self).has_ordinary(other))
  }

  // No ordinary frame leaves between two bits, so a later call sees more of them waiting.
  ticket = @waiting.size
  @waiting.push(Entry { queued, ticket }, goes_before)
}

// Adds a reading. Any earlier one with its identifier has to be outdated first.
pub fn Outbox.post(edit self, queued: Queued) {
  proved require @fresh(queued.frame.id) is none
  claim @loaded() == (old self).loaded() and @backlog() > 0 and @has_same_ordinary(old self)
  claim every other: Queued {
    @copies(other) == (old self).copies(other) + Int(other == queued)
  }

  claim every id: Id {
    @fresh(id) == if id == queued.frame.id { queued } else { (old self).fresh(id) }
  }

  @readings.add(queued)
}

// Removes and returns the reading with this identifier. If it's the loaded frame, it may be on the
// wire, so it's only marked.
pub fn Outbox.outdate(edit self, id: Id, reason: DropReason) -> Queued? {
  claim @loaded() == (old self).loaded() and @has_same_ordinary(old self)
  claim @backlog() == (old self).backlog() - Int(result is not none)
  claim result is none or result == (old self).fresh(id)
  claim every queued: Queued {
    @copies(queued) == (old self).copies(queued) - Int(result == queued)
  }

  claim every other: Id {
    @fresh(other) == if other == id { none } else { (old self).fresh(other) }
  }

  // Being replaced outranks having expired, whichever comes first.
  if @loaded()?.frame.id == id and @status is :fresh_reading | :outdated_reading(:expired) {
    @status = :outdated_reading(reason)
  }

  @readings.remove(id)
}

// Why the loaded frame is outdated, if it is.
pub fn Outbox.drop_reason(self) -> DropReason? {
  if @status is :outdated_reading(reason) { reason } else { none }
}

// Loads the most urgent frame, and returns it.
pub fn Outbox.load(edit self) -> Frame {
  proved require @backlog() > 0, @drop_reason() is none
  claim @has_same_readings(old self) and @has_same_ordinary(old self)
  claim @loaded()?.frame == result and @has_loaded_first() and @backlog() == (old self).backlog()
  claim every queued: Queued { @copies(queued) == (old self).copies(queued) }

  @unload()
  if @readings.most_urgent() is some(queued) {
    entry = Entry { queued, ticket: 0 }
    if not (@waiting.peek() is some(ordinary) and goes_before(ordinary, entry)) {
      @readings.remove(queued.frame.id)
      @loaded_entry = entry
      @status = :fresh_reading
      return queued.frame
    }
  }

  next = @waiting.pop(goes_before) else never
  @loaded_entry = next
  next.queued.frame
}

// Puts the loaded frame back among the others.
fn Outbox.unload(edit self) {
  proved require @drop_reason() is none
  claim @has_same_readings(old self) and @has_same_ordinary(old self)
  claim @loaded() is none and @backlog() == (old self).backlog()
  claim every queued: Queued { @copies(queued) == (old self).copies(queued) }

  entry = @loaded_entry.take() else return
  if @status is :ordinary { @waiting.push(entry, goes_before) } else { @readings.add(entry.queued) }
  @status = :ordinary
}

// Removes the loaded frame.
pub fn Outbox.finish(edit self) -> Queued {
  proved require @loaded() is not none
  claim (old self).loaded() == result and @loaded() is none
  claim every queued: Queued {
    @copies(queued) == (old self).copies(queued) - Int(queued == result)
  }

  claim every queued: Queued {
    if @has_ordinary(queued) { (old self).has_ordinary(queued) }
  }

  claim every id: Id { @fresh(id) is none or @fresh(id) == (old self).fresh(id) }

  @status = :ordinary
  @loaded_entry.take()?.queued else never
}

// How many of the node's frames are this one, and were queued at this time.
pub spec fn Outbox.copies(self, queued: Queued) -> Int {
  opaque

  claim result >= Int(@loaded_entry?.queued == queued)

  @waiting.items().count(entry => entry.queued == queued)
    + Int(@readings.get(queued.frame.id) == queued)
    + Int(@loaded_entry?.queued == queued)
}

pub spec fn Outbox.has_ordinary(self, queued: Queued) -> Bool {
  opaque

  claim if result { @copies(queued) > 0 }

  @waiting.items().count(entry => entry.queued == queued) > 0
    or (@status is :ordinary and @loaded() == queued)
}

// The node's reading with this identifier, unless it's outdated.
pub spec fn Outbox.fresh(self, id: Id) -> Queued? {
  opaque

  claim if result is some(queued) { queued.frame.id == id and @copies(queued) > 0 }

  if @status is :fresh_reading and @loaded()?.frame.id == id {
    @loaded()
  } else {
    @readings.get(id)
  }
}

spec fn Outbox.has_same_ordinary(self, before: Outbox) -> Bool {
  every queued: Queued { @has_ordinary(queued) == before.has_ordinary(queued) }
}

spec fn Outbox.has_same_readings(self, before: Outbox) -> Bool {
  @drop_reason() == before.drop_reason() and every id: Id { @fresh(id) == before.fresh(id) }
}

// Whether a frame is loaded, and none of the node's others should go before it.
pub spec fn Outbox.has_loaded_first(self) -> Bool {
  @loaded() is some(loaded) and @copies(loaded) > 0 and every other: Queued {
    if @copies(other) > 0 { loaded.may_precede(other) }
  }
}

// A lower identifier goes first, and frames with one identifier go oldest first.
pub spec fn Queued.may_precede(self, other: Queued) -> Bool {
  @frame.id < other.frame.id or (@frame.id == other.frame.id and @queued_at <= other.queued_at)
}

fn goes_before(a: Entry, b: Entry) -> Bool {
  (a.queued.frame.id, a.queued.queued_at, a.ticket)
    < (b.queued.frame.id, b.queued.queued_at, b.ticket)
}
