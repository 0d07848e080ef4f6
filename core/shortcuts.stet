// Faster ways through the usual case, in which there's no noise and all the nodes are in step.
// Nothing can go wrong then, so these leave out the tests for errors.

part of bus

// A frame of eight bytes, with its intermission and as many stuff bits as it could have.
const longest_frame_bits = 135

// Reads a bit in place, if it's from the body of a frame that has won. Returns false if it isn't.
fn Network.continue_frame(edit self, bit: Bit) -> Bool {
  if @groups.size != 1 or @groups[0].nodes & @senders == 0 { return false }
  edit phase = @groups[0].phase
  if edit phase is :frame(reader) and not reader.is_in_arbitration() {
    _ = reader.push(bit)
    if reader.is_done() { phase = :gap_before_ack(reader.frame()) }
    return true
  }

  false
}

// Passes over idle time or one whole frame, without going past `end`. Returns false if it can't.
fn Network.skip_ahead(edit self, end: Int) -> Bool {
  nodes: Mask = match @groups {
    [] => 0
    [Group { nodes: idle, phase: :idle }] => idle
    else => return false
  }

  if nodes & @outboxes.pending == 0 {
    @now = end
    return true
  }

  // A node that's alone gets no acknowledgment.
  if not has_several(nodes) or end - @now < longest_frame_bits { return false }
  @carry_frame(nodes)
  true
}

// It sets the clock to each bit at which something is reported.
fn Network.carry_frame(edit self, nodes: Mask) {
  start = @now
  @choose_senders(nodes, nodes & @outboxes.pending)
  winner = @arbitrate(nodes & @senders)
  frame = @outboxes.loaded(first(winner))
  last_bit = start + stuffed_length(frame) + ack_bits + end_bits - 1

  @now = last_bit - 1
  @faults.credit_receivers(nodes & ~winner)
  @report(nodes & ~winner, :received(frame))

  @now = last_bit
  @finish_sending(winner)

  @groups.clear()
  @read_intermission(nodes, intermission_bits, 1)
  @now = last_bit + intermission_bits + 1
}

// Runs through the identifiers that follow a start bit, and returns the contender that's left.
fn Network.arbitrate(edit self, contenders: Mask) -> Mask {
  require contenders != 0

  // The lowest identifier wins, and losing is no fault.
  claim (old @outboxes).identifiers.are_leading(result, contenders, id_bits)
  claim identical(@faults, old @faults)

  identifiers = @outboxes.identifiers
  var left = contenders, reader = Reader()
  proof arbitration.all_lead_at_first(identifiers, contenders)
  for position in 0..id_bits {
    // Those that are left have the lowest identifiers so far.
    invariant identifiers.are_leading(left, contenders, position)

    proof arbitration.survivors_lead(identifiers, left, contenders, position)

    if reader.implied_bit() is some(stuff_bit) {
      _ = reader.push(stuff_bit)
      @now += 1
    }

    _ = reader.push(u8(identifiers.zeros(left, position) == 0))
    @now += 1
    survivors = identifiers.survivors(left, position)
    @withdraw(left & ~survivors)
    left = survivors
  }

  left
}
