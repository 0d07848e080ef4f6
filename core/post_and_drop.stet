// Posting readings, and dropping them. That's only done before or after the nodes read a bit, so
// the protocol treats a reading like any other frame.

part of bus

// Gives a node an identifier that it's about to post or repeat.
fn Network.reserve_reading(edit self, node: Node, id: Id)
    fails IdTaken | WrongKind | AlreadyRepeating {
  proved require @has_reserved_repeats()
  claim fails == not (old self).accepts_reading(node, id)
  claim if fails {
    identical(self, old self)
  } else {
    @outboxes.owners.has_reserved(old @outboxes.owners, node, id, :reading)
  }

  claim @has_only_refreshed(old self) and @has_reserved_repeats()

  // One that's repeating has been reserved before, so refusing it afterward changes nothing.
  @outboxes.reserve(node, id, :reading)
  if @repeats.get(id) is not none { fail AlreadyRepeating { id } }
}

fn Network.post(edit self, node: Node, frame: Frame, lifetime: Lifetime) {
  proved require @is_sound(),
    @is_up_to_date(),
    @outboxes.owners.is_reserved(node, frame.id, :reading)
  claim @has_only_refreshed(old self) and @is_up_to_date()
  claim @outboxes.postings.history
    == (old @outboxes).postings.history
      + [Posting { node, queued: Queued { frame, queued_at: @now }, lifetime }]

  // After a hand-over, the reading that this one replaces may be on another node.
  holder = @outboxes.postings.poster_of(frame.id) else node
  if @outboxes.post(node, Queued { frame, queued_at: @now }, lifetime) is some(replaced) {
    @report_drop(holder, replaced, :replaced, @now)
  }

  prove @has_only_refreshed(old self) and @has_dropped_all_but(only(holder))
  @drop_if_outdated(holder, @now)
}

// The time of the next bit that has something to do as it begins.
fn Network.next_timer(self) -> Time { min(@repeats.beats.next, @outboxes.postings.expiries.next) }

fn Network.fire_timers(edit self) {
  proved require @is_sound(), @is_up_to_date(), @now < Int.max_value()
  claim @has_only_refreshed(old self) and @is_up_to_date() and @now < @next_timer()
  claim @has_posted_beats(old self)

  // Each identifier has at most one beat in a bit, and one expiry.
  for fired in 0..id_count {
    invariant @has_only_refreshed(old self) and @is_up_to_date()
    invariant every id: Id {
      @has_kept_beat(old self, id, (old self).has_beat_due(id) and not @has_beat_due(id))
    }

    invariant @repeats.beats.due_by(@now) <= id_count - fired

    if @repeats.beats.next > @now { break }
    spec before = self
    repeat = @repeats.take_beat()
    prove @has_only_refreshed(before)
    @post(repeat.node, repeat.frame, repeat.lifetime)
  }

  for fired in 0..id_count {
    invariant @has_only_refreshed(old self) and @is_up_to_date()
    invariant @outboxes.postings.expiries.due_by(@now) <= id_count - fired

    if @outboxes.postings.expiries.next > @now { break }
    @expire(@outboxes.postings.expiries.earliest())
  }
}

fn Network.expire(edit self, id: Id) {
  proved require @is_sound(),
    @is_up_to_date(),
    @outboxes.postings.expiries.time_of(id) == @now,
    @now < Int.max_value()
  claim @has_only_refreshed(old self) and @is_up_to_date()
  claim 0
    <= @outboxes.postings.expiries.due_by(@now)
    < (old @outboxes).postings.expiries.due_by(@now)

  node = @outboxes.postings.poster_of(id) else never
  if @outboxes.expire(node, id) is some(expired) { @report_drop(node, expired, :expired, @now) }
  prove @has_only_refreshed(old self) and @has_dropped_all_but(only(node))
  @drop_if_outdated(node, @now)
}

// Drops the outdated readings that lost, or met an error, in the bit that has just ended.
fn Network.drop_failed_readings(edit self) {
  proved require @is_sound(), @now > 0
  claim @has_only_refreshed(old self) and @has_dropped_all_but(0)

  var rest = @outboxes.outdated
  while rest != 0 {
    invariant @has_only_refreshed(old self) and @has_dropped_all_but(rest)

    @drop_if_outdated(first(rest), @now - 1)
    rest &= rest - 1
  }
}

// Drops a node's loaded frame if it's outdated, unless it's on the wire.
fn Network.drop_if_outdated(edit self, node: Node, at: Time) {
  proved require @is_sound()
  claim @has_only_refreshed(old self)
  claim every other: Node {
    if has(@outboxes.outdated, other) {
      has((old @outboxes).outdated, other) and (other != node or @state_of(node).is_attempting())
    }
  }

  reason = @outboxes.drop_reason(node) else return
  if @is_attempting(node) { return }
  dropped = @outboxes.finish(node)
  @report_drop(node, dropped, reason, at)
}

fn Network.report_drop(edit self, node: Node, queued: Queued, reason: DropReason, at: Time) {
  claim outcomes(@events) == outcomes(old @events)
    and @drops == old @drops + [Drop { node, queued }]
  claim every other: Node {
    tally_of(@events, other).has_only_dropped(tally_of(old @events, other)) and every frame: Frame {
      @unreported_drops(other, frame) == (old self).unreported_drops(other, frame)
    }
  }

  @drops = proof_only(@drops + [Drop { node, queued }])
  @events.push(Event {
    at,
    nodes: NodeSet { mask: only(node) },
    kind: :dropped(queued.frame, reason),
  })
}

// A sender stays among `senders` after its frame has failed, so its phase matters too.
fn Network.is_attempting(self, node: Node) -> Bool {
  proved require @is_sound()
  claim result == @state_of(node).is_attempting()

  proof place_is_found(@groups, @groups.size, node)
  has(@senders, node) and @groups.any(group => has(group.nodes, node) and group.phase.is_in_frame())
}
