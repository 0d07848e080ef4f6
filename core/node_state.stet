// Words for claims about one node. The code keeps each node's state spread over many words.

part of bus

spec data NodeState { place: Place, is_sender: Bool, outbox: Outbox, health: Health, tally: Tally }

// A summary of one node's events, among those that haven't been taken.
spec data Tally {
  // This leaves out its drops.
  events: Int,
  starts: Int,
  losses: Int,
  errors: Int,
  rejoins: Int,
  received: List<EventKind>,
  sent: List<Event>,
  dropped: List<Event>,
}

// A node is in no group, in one group with this phase, or in several, which never happens.
spec type Place = off | at(Phase) | several

spec fn Network.state_of(self, node: Node) -> NodeState {
  NodeState {
    place: place_in(@groups, @groups.size, node),
    is_sender: has(@senders, node),
    outbox: @outboxes.of_node(node),
    health: @faults.health(node),
    tally: tally_of(@events, node),
  }
}

// Where a node is among the first `count` groups.
spec fn place_in(groups: [Group], count: Int, node: Node) -> Place {
  if not (0 < count <= groups.size) { return :off }
  earlier = place_in(groups, count - 1, node)
  if not has(groups[count - 1].nodes, node) { return earlier }
  if earlier is :off { :at(groups[count - 1].phase) } else { :several }
}

spec fn tally_of(events: [Event], node: Node) -> Tally {
  opaque

  Tally {
    events: events.count(event => event.nodes.has(node) and event.kind is not :dropped(_, _)),
    starts: events.count(event => event.nodes.has(node) and event.kind is :started),
    losses: events.count(event => event.nodes.has(node) and event.kind is :lost_arbitration),
    errors: events.count(event => event.nodes.has(node) and event.kind is :error(_)),
    rejoins: events.count(event => event.nodes.has(node) and event.kind is :rejoined),
    received: events
      .filter(event => event.nodes.has(node) and event.kind is :received(_))
      .map(event => event.kind),
    sent: events.filter(event => event.nodes.has(node) and event.kind is :sent(_, _)),
    dropped: events.filter(event => event.nodes.has(node) and event.kind is :dropped(_, _)),
  }
}

// The event isn't a drop.
spec fn Tally.add(self, event: Event) -> Tally {
  Tally {
    ..self,
    events: @events + 1,
    starts: @starts + Int(event.kind is :started),
    losses: @losses + Int(event.kind is :lost_arbitration),
    errors: @errors + Int(event.kind is :error(_)),
    rejoins: @rejoins + Int(event.kind is :rejoined),
    received: if event.kind is :received(_) { @received + [event.kind] } else { @received },
    sent: if event.kind is :sent(_, _) { @sent + [event] } else { @sent },
  }
}

spec fn Tally.has_only_dropped(self, before: Tally) -> Bool {
  self == Tally { ..before, dropped: @dropped }
}

spec fn NodeState.at(self, phase: Phase) -> NodeState { NodeState { ..self, place: :at(phase) } }

spec fn NodeState.is_silenced(self) -> Bool { @health.send_faults > 255 }

spec fn NodeState.awaits_restart(self) -> Bool { @is_silenced() and not @is_restarting() }

spec fn NodeState.is_restarting(self) -> Bool { @place is :at(:restarting(_)) }

// How many copies of a queued frame the node still holds, or has reported as sent.
spec fn NodeState.accounts_for(self, queued: Queued) -> Int {
  @outbox.copies(queued) + @tally.sent.count(event => event.reports_sent(queued))
}

spec fn Event.reports_sent(self, queued: Queued) -> Bool {
  @kind is :sent(frame, wait) and frame == queued.frame and wait == @at + 1 - queued.queued_at
}

// Rule 5, as the wire is read: no frame has been dropped, made up, or reported with the wrong wait.
spec fn NodeState.has_kept_frames(self, before: NodeState) -> Bool {
  @tally.dropped == before.tally.dropped
    and every queued: Queued { @accounts_for(queued) == before.accounts_for(queued) }
}

// Rule 5: a node only reports a frame as sent once it has read a zero as the acknowledgment.
spec fn NodeState.has_waited_for_ack(self, before: NodeState, bit: Bit) -> Bool {
  (before.place is :at(phase) and phase.has_ack(bit)) or @is_without_ack(before)
}

spec fn NodeState.is_without_ack(self, before: NodeState) -> Bool {
  @tally.sent == before.tally.sent and not (@place is :at(phase) and phase.has_ack(1))
}

// Whether the frame has been acknowledged, once this bit has been read.
spec fn Phase.has_ack(self, bit: Bit) -> Bool {
  self is :gap_after_ack(some(_)) | :frame_end(_, _) or (self is :ack(_) and bit == 0)
}

// Rule 14: a node that acknowledges a frame stays with it until it has received it, or else starts
// a flag of zeros, which tells the sender. It receives that frame at most once, and no other.
spec fn NodeState.has_honored_ack(self, before: NodeState) -> Bool {
  (received, earlier) = (@tally.received, before.tally.received)
  frame = before.acknowledged() else return received == earlier
  if received == earlier {
    @acknowledged() == frame or @place == :at(:signal(:flag(0)))
  } else {
    received == earlier + [EventKind.received(frame)] and @acknowledged() is none
  }
}

// The frame that the node acknowledges in its next bit, or has acknowledged and not yet received.
spec fn NodeState.acknowledged(self) -> Frame? {
  match @place {
    _ if @is_sender => none
    :at(:ack(frame)) | :at(:gap_after_ack(frame)) => frame
    :at(:frame_end(frame, passed)) if passed < claimed.end_bits_before_last => frame
    else => none
  }
}

spec fn as_read(level: Bit, misread: Mask, node: Node) -> Bit {
  if has(misread, node) { 1 - level } else { level }
}

// Whether none of these nodes drove the bit, and only its drivers or noise made it a zero.
spec fn Wire.is_driven_without(self, nodes: Mask, noise: Noise) -> Bool {
  @drivers.mask & nodes == 0 and if noise.forced is none { (@level == 0) == (@drivers.mask != 0) }
}

// Rule 3: a silenced node takes no part in anything, and stays silenced, until it has rejoined. Its
// readings can still be dropped.
spec fn NodeState.has_kept_silence(self, before: NodeState) -> Bool {
  @tally.rejoins >= before.tally.rejoins
    and if before.is_silenced() and @tally.rejoins == before.tally.rejoins {
      @health == before.health and @tally.has_only_dropped(before.tally)
    }
}

// Rule 2: if the node has lost an arbitration, its fault counts are as they were.
spec fn NodeState.has_lost_for_free(self, before: NodeState) -> Bool {
  @tally.losses == before.tally.losses or @health == before.health
}

// Rules 2 and 15: a node that has lost, or whose frame has been sent, is a receiver until its next
// start, and so pays nothing as a sender, whatever happens on the wire.
spec fn NodeState.has_stayed_receiver(self, before: NodeState) -> Bool {
  is_done = @tally.losses != before.tally.losses or @tally.sent != before.tally.sent
  if is_done or (not before.is_sender and @tally.starts == before.tally.starts) {
    not @is_sender and @health.send_faults <= before.health.send_faults
  }
}

// Rule 2, over any number of bits: a count only rises while its node is signaling an error.
spec fn NodeState.has_paid_only_for_errors(self, before: NodeState) -> Bool {
  @tally.errors >= before.tally.errors
    and if @tally.errors == before.tally.errors and before.place is not :at(:signal(_)) {
      @health.is_no_worse(before.health) and @place is not :at(:signal(_))
    }
}

// Rule 7: an error costs the node that reports it. One in its own frame, from the start bit on,
// takes it nearer to being silenced, unless it's passive and has only missed an acknowledgment.
spec fn NodeState.has_paid_for_error(self, before: NodeState) -> Bool {
  if @tally.errors == before.tally.errors { return true }
  if @health.send_faults > before.health.send_faults { return true }
  if before.place is :at(phase) and (phase is :idle or (before.is_sender and phase.is_in_frame())) {
    return phase is :ack(_) and before.health.standing is not :active
  }

  @health.receive_faults > min(before.health.receive_faults, 255)
}

// Rule 9: while a node meets no error, each frame that it sends takes a fault away, if it has any.
spec fn NodeState.has_recovered_by_sending(self, before: NodeState) -> Bool {
  frames = @tally.sent.size - before.tally.sent.size
  frames >= 0
    and if @tally.errors == before.tally.errors and before.place is not :at(:signal(_)) {
      @health.all_faults() <= max(before.health.all_faults() - frames, 0)
    }
}

// What's true of every node between two bits, whatever the noise has been.
spec fn NodeState.is_sound(self) -> Bool {
  match @place {
    :off => @is_silenced()
    :at(phase) => @suits(phase)
    :several => false
  }
}

spec fn NodeState.suits(self, phase: Phase) -> Bool {
  phase.is_unfinished()
    and @is_silenced() == (phase is :restarting(_))
    and if @is_sender { phase.is_sending(@outbox.loaded()?.frame) }
}

spec fn Phase.is_unfinished(self) -> Bool {
  match self {
    :idle | :gap_before_ack(_) | :ack(_) | :gap_after_ack(_) | :signal(:after_flag) => true
    :frame(reader) => not reader.is_done()
    :frame_end(_, passed) => passed < end_bits
    :intermission(passed) => passed < intermission_bits
    :pause(passed) => passed < longest_pause
    :signal(:flag(passed)) => passed < flag_bits
    :signal(:passive_flag(flag)) => flag.run_length < flag_bits
    :signal(:other_flags(zeros)) => zeros < too_many_zeros
    :signal(:delimiter(passed)) => passed < delimiter_bits
    :restarting(restart) => restart.ones < gap_bits and restart.gaps < gaps_to_rejoin
  }
}

// Whether both nodes have read the same bits, to the end of an identifier, and are still sending.
spec fn NodeState.is_tied_with(self, other: NodeState) -> Bool {
  @is_sender
    and other.is_sender
    and @place == other.place
    and @place is :at(phase)
    and phase.is_past_identifier()
}

spec fn Phase.is_past_identifier(self) -> Bool {
  if self is :frame(reader) { reader.position >= id_bits } else { @is_in_frame() }
}

// A sender that's still in its frame has read nothing but the frame that it loaded.
spec fn Phase.is_sending(self, loaded: Frame?) -> Bool {
  match self {
    :frame(reader) => loaded is some(frame) and reader.is_reading(frame)
    :gap_before_ack(frame) | :ack(frame) | :gap_after_ack(frame) =>
      frame is not none and frame == loaded
    :frame_end(frame, _) => frame == loaded
    else => true
  }
}

spec fn Network.is_sound(self) -> Bool {
  opaque

  @has_no_tie() and every node: Node {
    if node < @node_count { @state_of(node).is_sound() } else { @state_of(node).place is :off }
  }
}

// Whether the nodes that aren't silenced are all active and at the same bit, with no error to
// signal or to give way for.
spec fn Network.is_in_step(self) -> Bool {
  @groups is [Group { nodes, phase }] and @are_in_step(nodes, phase)
}

spec fn Network.are_in_step(self, nodes: Mask, phase: Phase) -> Bool {
  has_several(nodes)
    and nodes & @faults.passive() == 0
    and (phase is :idle or nodes & @pauses.giving_way() == 0)
    and (phase is :idle | :intermission(_) or (phase.is_in_frame() and nodes & @senders != 0))
}

// The events, without drops, or the starts and losses that come before a frame is carried.
spec fn outcomes(events: [Event]) -> List<Event> {
  opaque

  events.filter(event => not (event.kind is :started | :lost_arbitration | :dropped(_, _)))
}
