// Posting readings, and dropping them. That's only done before or after the nodes read a bit, so
// the protocol treats a reading like any other frame.

part of bus

import hint

// Gives a node an identifier that it's about to post or repeat.
fn Network.reserve_reading(edit self, node: Node, id: Id)
    fails IdTaken | WrongKind | AlreadyRepeating {
  // One that's repeating has been reserved before, so refusing it afterward changes nothing.
  @outboxes.reserve(node, id, :reading)
  if @repeats.get(id) is not none { fail AlreadyRepeating { id } }
}

fn Network.post(edit self, node: Node, frame: Frame, lifetime: Lifetime) {
  if @outboxes.post(node, Queued { frame, queued_at: @now }, lifetime) is some(replaced) {
    @report_drop(node, replaced, :replaced, @now)
  }

  @drop_if_outdated(node, @now)
}

// The time of the next bit that has something to do as it begins.
fn Network.next_timer(self) -> Time { min(@repeats.beats.next, @outboxes.expiries.next) }

fn Network.fire_timers(edit self) {
  hint.no_inline()  // Otherwise it slows down every bit.
  while @repeats.beats.next <= @now {
    repeat = @repeats.take_beat()
    @post(repeat.node, repeat.frame, repeat.lifetime)
  }

  while @outboxes.expiries.next <= @now { @expire(@outboxes.expiries.earliest()) }
}

fn Network.expire(edit self, id: Id) {
  node = @outboxes.owner_of(id) else never
  if @outboxes.expire(node, id) is some(expired) { @report_drop(node, expired, :expired, @now) }

  @drop_if_outdated(node, @now)
}

// Drops the outdated readings that lost, or met an error, in the bit that has just ended.
fn Network.drop_failed_readings(edit self) {
  hint.no_inline()  // Otherwise it slows down every bit.
  each_node(@outboxes.outdated, node => @drop_if_outdated(node, @now - 1))
}

// Drops a node's loaded frame if it's outdated, unless it's on the wire.
fn Network.drop_if_outdated(edit self, node: Node, at: Time) {
  reason = @outboxes.drop_reason(node) else return
  if @is_attempting(node) { return }
  dropped = @outboxes.finish(node)
  @report_drop(node, dropped, reason, at)
}

fn Network.report_drop(edit self, node: Node, queued: Queued, reason: DropReason, at: Time) {
  @events.push(Event {
    at,
    nodes: NodeSet { mask: only(node) },
    kind: :dropped(queued.frame, reason),
  })
}

// A sender stays among `senders` after its frame has ended or failed, so its phase matters too.
fn Network.is_attempting(self, node: Node) -> Bool {
  has(@senders, node) and @groups.any(group => has(group.nodes, node) and group.phase.is_in_frame())
}
