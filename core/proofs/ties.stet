// Why no two senders tie, whatever the noise. Nodes that start in the same bit have different
// identifiers. A new owner can start while a former one is still sending, but it never catches up,
// since each of them moves on by one bit at a time.

part of bus

spec data Attempt { frame: Frame, phase: Phase }

spec fn NodeState.attempt(self) -> Attempt? {
  if @is_attempting() and @place is :at(phase) and @outbox.loaded() is some(queued) {
    Attempt { frame: queued.frame, phase }
  } else {
    none
  }
}

spec fn Network.has_no_tie(self) -> Bool {
  opaque

  every a: Node {
    every b: Node {
      if @state_of(a).attempt() is some(one) and @state_of(b).attempt() is some(other) {
        one.phase.has_begun()
          and (a == b or one.frame.id != other.frame.id or one.phase.is_apart_from(other.phase))
      }
    }
  }
}

// The bits from this phase to the end of a frame that it's sending.
spec fn Phase.bits_left(self, frame: Frame) -> Int {
  if self is :frame(reader) {
    reader.bits_left(frame) + claimed.tail_bits
  } else {
    @most_bits_left(frame)
  }
}

spec fn Phase.has_begun(self) -> Bool {
  opaque

  every frame: Frame {
    if @is_sending(frame) { @bits_left(frame) <= Phase.frame(Reader()).bits_left(frame) }
  }
}

// Whether the two phases are at different bits of any frame that both could be sending.
spec fn Phase.is_apart_from(self, other: Phase) -> Bool {
  opaque

  every frame: Frame {
    if @is_sending(frame) and other.is_sending(frame) {
      @bits_left(frame) != other.bits_left(frame)
    }
  }
}

// Whether any attempt has moved on by this bit, or has just started with a frame that's up to date.
spec fn NodeState.has_advanced(self, before: NodeState, bit: Bit) -> Bool {
  attempt = @attempt() else return true
  if before.attempt() is some(earlier) {
    attempt.frame == earlier.frame and attempt.phase.comes_after(earlier.phase, bit)
  } else {
    attempt.phase == :frame(Reader()) and @outbox.drop_reason() is none
  }
}

spec fn Phase.comes_after(self, before: Phase, bit: Bit) -> Bool {
  match before {
    :frame(reader) => reader.after(bit) is some(next) and self == phase_after(next)
    :gap_before_ack(frame) => self == :ack(frame)
    :ack(frame) => self == :gap_after_ack(frame)
    :gap_after_ack(some(frame)) => self == :frame_end(frame, 0)
    :frame_end(frame, passed) =>
      self is :frame_end(same, count) and same == frame and count == passed + 1
    else => false
  }
}

// Whether a sender of any frame gets to this phase from that one, in one bit.
spec fn Phase.is_one_bit_past(self, before: Phase) -> Bool {
  opaque

  every frame: Frame {
    if @is_sending(frame) {
      before.is_sending(frame) and @bits_left(frame) == before.bits_left(frame) - 1
    }
  }
}

proof fn attempt_moves_on(state: NodeState, before: NodeState, bit: Bit) {
  require state.is_sound(), before.is_sound(), state.has_advanced(before, bit)
  claim if state.attempt() is some(attempt) and before.attempt() is some(earlier) {
    attempt.phase.is_one_bit_past(earlier.phase)
  }

  if state.attempt() is some(attempt)
      and before.attempt() is some(earlier)
      and earlier.phase is :frame(reader) {
    prove every frame: Frame {
      if attempt.phase.is_sending(frame) {
        reader.is_reading(frame)
          and attempt.phase.bits_left(frame) == reader.bits_left(frame) + claimed.tail_bits - 1
      }
    } by {
      bit_was_sent(reader, bit, attempt.frame)
      bit_was_sent(reader, bit, frame)
    }
  }
}

// It's further on than any attempt that has just started.
proof fn phase_is_past_start(phase: Phase, before: Phase) {
  about phase.is_one_bit_past(before)

  spec start = Phase.frame(Reader())

  claim if phase.is_one_bit_past(before) and before.has_begun() {
    phase.has_begun() and phase.is_apart_from(start) and start.is_apart_from(phase)
  }
}

proof fn phases_stay_apart(one: Phase, one_before: Phase, other: Phase, other_before: Phase) {
  about one.is_one_bit_past(one_before), other.is_one_bit_past(other_before)
  claim if one.is_one_bit_past(one_before)
      and other.is_one_bit_past(other_before)
      and one_before.is_apart_from(other_before) {
    one.is_apart_from(other)
  }
}

// Only one node can have loaded a frame with any one identifier, unless the others' are outdated.
proof fn starters_differ(network: Network, a: Node, b: Node) {
  spec one = network.state_of(a).outbox
  spec other = network.state_of(b).outbox

  claim if one.drop_reason() is none
      and other.drop_reason() is none
      and one.loaded() is some(own)
      and other.loaded() is some(rival) {
    a == b or own.frame.id != rival.frame.id
  }
}

proof fn advancing_makes_no_tie(before: Network, after: Network, level: Bit, misread: Mask) {
  require before.has_no_tie()
  require every node: Node {
    (state, earlier) = (after.state_of(node), before.state_of(node))
    state.attempt() is none
      or (state.is_sound()
        and earlier.is_sound()
        and state.has_advanced(earlier, as_read(level, misread, node)))
  }

  claim after.has_no_tie()

  prove Phase.frame(Reader()).has_begun()

  // An importer has no saved proofs, and can miss this one unless it takes a pair at a time.
  prove every a: Node {
    every b: Node {
      if after.state_of(a).attempt() is some(one) and after.state_of(b).attempt() is some(other) {
        one.phase.has_begun()
          and (a == b or one.frame.id != other.frame.id or one.phase.is_apart_from(other.phase))
      }
    }
  } by {
    unfold before.has_no_tie()
    attempt_moves_on(after.state_of(a), before.state_of(a), as_read(level, misread, a))
    attempt_moves_on(after.state_of(b), before.state_of(b), as_read(level, misread, b))
    starters_differ(after, a, b)
  }
}

// Nothing but a bit on the wire can make a tie.
proof fn waiting_makes_no_tie(before: Network, after: Network) {
  require before.is_sound()
  require every node: Node {
    after.state_of(node).attempt() == before.state_of(node).attempt()
  }

  claim after.has_no_tie()
}

// Senders that have read the same identifier have the same one, and so are the same node.
proof fn senders_never_tie(network: Network, a: Node, b: Node) {
  require network.is_sound()
  claim a == b or not network.state_of(a).is_tied_with(network.state_of(b))

  if network.state_of(a).attempt() is some(attempt) {
    prove attempt.phase.is_sending(attempt.frame) and not attempt.phase.is_apart_from(attempt.phase)
  }
}

// Whether at most one of these nodes is a sender, if this phase comes after an arbitration.
spec fn Network.have_one_sender(self, nodes: Mask, phase: Phase) -> Bool {
  if phase.is_past_identifier() {
    every a: Node {
      every b: Node {
        if has(nodes, a) and has(nodes, b) and @state_of(a).is_sender and @state_of(b).is_sender {
          a == b
        }
      }
    }
  }
}

proof fn one_sender_is_left(network: Network, senders: Mask, phase: Phase) {
  require senders != 0, network.are_sending(senders, phase)
  require phase.is_past_identifier()
  claim every node: Node { has(senders, node) == (node == first(senders)) }
  claim senders == only(first(senders)) and not has_several(senders)
}
