// Words for claims about readings, and about what posting and dropping them leaves alone.

part of bus

// What's true between two bits: no timer has been missed, and no drop has been put off.
spec fn Network.is_up_to_date(self) -> Bool {
  @now <= @next_timer() and @has_dropped_all_but(0) and @has_reserved_repeats()
}

// Whether every outdated reading is on the wire, unless it belongs to one of these nodes.
spec fn Network.has_dropped_all_but(self, nodes: Mask) -> Bool {
  every node: Node {
    if has(@outboxes.outdated, node) { has(nodes, node) or @state_of(node).is_attempting() }
  }
}

spec fn NodeState.is_attempting(self) -> Bool {
  @is_sender and @place is :at(phase) and phase.is_in_frame()
}

spec fn Network.has_reserved_repeats(self) -> Bool {
  every id: Id {
    if @repeats.get(id) is some(repeat) { @outboxes.owners.is_reserved(repeat.node, id, :reading) }
  }
}

spec fn Network.accepts_reading(self, node: Node, id: Id) -> Bool {
  @outboxes.owners.is_open_to(node, id, :reading) and @repeats.get(id) is none
}

// If this identifier had a beat in this bit, it has posted its reading, and its next beat is a
// period later. Otherwise it has posted nothing, and its next beat hasn't moved.
spec fn Network.has_kept_beat(self, before: Network, id: Id, is_due: Bool) -> Bool {
  posting = latest(@outboxes.postings.history, id)
  next_beat = @repeats.beats.time_of(id)
  if not is_due {
    return posting == latest(before.outboxes.postings.history, id)
      and next_beat == before.repeats.beats.time_of(id)
  }

  Repeat { node, frame, lifetime, period } = before.repeats.get(id) else return false
  posting == Posting { node, queued: Queued { frame, queued_at: before.now }, lifetime }
    and next_beat == min(before.now + period, Int.max_value())
}

spec fn Network.has_beat_due(self, id: Id) -> Bool { @repeats.beats.time_of(id) == @now }

spec fn Network.has_posted_beats(self, before: Network) -> Bool {
  every id: Id { @has_kept_beat(before, id, before.has_beat_due(id)) }
}

// Rule 5: a node still holds each frame that it held or has since posted, unless it has reported
// it just once, as sent or else as a dropped reading.
spec fn Network.has_accounted_for_frames(self, before: Network) -> Bool {
  opaque

  (every id: Id {
    if before.outboxes.owners.kind_of(id) is :reading { @outboxes.owners.kind_of(id) is :reading }
  })
    and (every node: Node {
      every queued: Queued {
        @missing(node, queued) == before.missing(node, queued)
          and if @outboxes.owners.kind_of(queued.frame.id) is :ordinary {
            @state_of(node).accounts_for(queued) == before.state_of(node).accounts_for(queued)
          }
      }
    })
    and every node: Node {
      every frame: Frame {
        @unreported_drops(node, frame) == before.unreported_drops(node, frame)
      }
    }
}

// The copies that a node has posted, less those that it holds, has reported as sent or has dropped.
spec fn Network.missing(self, node: Node, queued: Queued) -> Int {
  @outboxes.postings.history.count(posting => posting.node == node and posting.queued == queued)
    - @state_of(node).accounts_for(queued)
    - @drops.count(drop => drop.node == node and drop.queued == queued)
}

spec fn Network.unreported_drops(self, node: Node, frame: Frame) -> Int {
  @drops.count(drop => drop.node == node and drop.queued.frame == frame)
    - @state_of(node).tally.dropped
      .count(event => event.kind is :dropped(same, _) and same == frame)
}

// Rule 11: only readings have come and gone. No node's phase or fault counts have changed, nor has
// a frame on the wire, and only drops have been reported.
spec fn Network.has_only_refreshed(self, before: Network) -> Bool {
  opaque

  identical(self, Network {
    ..before,
    outboxes: @outboxes,
    repeats: @repeats,
    events: @events,
    drops: @drops,
  })
    and identical(@outboxes.identifiers, before.outboxes.identifiers)
    and outcomes(@events) == outcomes(before.events)
    and @has_accounted_for_frames(before)
    and every node: Node {
      @state_of(node).has_only_refreshed(before.state_of(node), @now)
    }
}

spec fn NodeState.has_only_refreshed(self, before: NodeState, now: Int) -> Bool {
  @tally.has_only_dropped(before.tally)
    and (if before.is_attempting() { @outbox.loaded() == before.outbox.loaded() })
    and every queued: Queued {
      if @outbox.copies(queued) > 0 { before.outbox.copies(queued) > 0 or queued.queued_at == now }
    }
}
