// Faster ways through the usual case, in which there's no noise and all the nodes are in step.
// Nothing can go wrong then, so these leave out the tests for errors.

part of bus

// A frame of eight bytes, with its intermission and as many stuff bits as it could have.
const longest_frame_bits = 135

// Reads a bit in place, if it's from the body of a frame that has won. Returns false if it isn't.
// Most bits of a busy bus are read here, and without `inline` some programs pay a call for each.
inline fn Network.continue_frame(edit self, bit: Bit) -> Bool {
  proved require @is_sound()
  proved require if @groups is [group] {
    (bit == 0) == (@drivers_in(group) & ~@faults.silenced() != 0)
  }

  claim @is_sound() and @has_only_read_bits(old self)
  claim result or identical(self, old self)
  claim if result and (old self).is_in_step() {
    @has_read_quiet_bit(old self, (old @groups)[0].nodes, (old @groups)[0].phase)
  }

  claim if result { @has_kept_bit_rules(old self, bit, 0) }

  if @groups.size != 1 or @groups[0].nodes & @senders == 0 { return false }
  proof body_bit_is_sent(self, bit)
  if not @groups[0].phase.read_body(bit) { return false }
  proof body_bit_is_harmless(old self, self, bit)

  // An importer has no saved proofs, and its release can miss this one without the step.
  proof body_bit_keeps_step(old self, self, bit)
  true
}

inline fn Phase.read_body(edit self, bit: Bit) -> Bool {
  proved require @is_unfinished()
  claim if result { @is_later_in_body(old self, bit) } else { self == old self }

  if edit self is :frame(reader) and not reader.is_in_arbitration() {
    _ = reader.push(bit)
    if reader.is_done() { self = :gap_before_ack(reader.frame()) }
    return true
  }

  false
}

// Passes over idle time or one whole frame, without going past `end`. Returns false if it can't.
fn Network.skip_ahead(edit self, end: Time) -> Bool {
  proved require @is_sound(), @is_up_to_date(), @now < end <= @next_timer()
  claim if result {
    @is_sound()
      and @is_up_to_date()
      and @has_kept_span_rules(old self)
      and @has_stayed_in_step(old self)
      and old @now < @now <= end
  } else {
    identical(self, old self)
  }

  nodes: Mask = match @groups {
    [] => 0
    [Group { nodes: idle, phase: :idle }] => idle
    else => return false
  }

  if nodes & @outboxes.pending == 0 {
    @now = end
    return true
  }

  // A node that's alone gets no acknowledgment.
  if not has_several(nodes) or end - @now < longest_frame_bits { return false }
  proof nothing_is_outdated(self, nodes)
  @carry_frame(nodes)
  proof bits_keep_span_rules(old self, self)
  true
}

// It sets the clock to each bit at which something is reported.
fn Network.carry_frame(edit self, nodes: Mask) {
  proved require @is_idle(nodes), has_several(nodes)
  proved require nodes & @outboxes.pending != 0, @outboxes.outdated == 0
  proved require @now <= @next_timer() - longest_frame_bits
  claim @is_sound()
    and @has_only_read_bits(old self)
    and old @now < @now <= old @now + longest_frame_bits
  claim @has_stayed_in_step(old self) and @outboxes.outdated == 0

  start = @now
  winner = @start_frame(nodes)
  spec started = self
  proof someone_acknowledges(self, nodes, winner)
  @deliver(nodes, winner, start)
  spec delivered = self
  @pass_intermission(nodes)
  prove if (old self).is_in_step() { delivered.is_in_step() and @is_in_step() }
  prove every taken: Traffic {
    if (old self).is_orderly(taken) { @is_orderly(taken) }
  } by {
    carrying_keeps_order(taken, old self, started, delivered, self, nodes, winner)
  }
}

// Passes to the last bit of the identifiers, and returns the node that has won.
fn Network.start_frame(edit self, nodes: Mask) -> Mask {
  proved require @is_idle(nodes), nodes & @outboxes.pending != 0, @outboxes.outdated == 0
  proved require @now <= @next_timer() - longest_frame_bits
  claim @is_sound() and @has_only_read_bits(old self) and @has_winner(nodes, result)
  claim @has_loaded(old self, nodes & old @outboxes.pending)
  claim leads(@outboxes, nodes & old @outboxes.pending, first(result))
  claim nodes & @pauses.giving_way() == 0

  proof place_in_one_group(@groups)
  @choose_senders(nodes, nodes & @outboxes.pending)
  winner = @arbitrate(nodes & @senders)
  prove @senders == (old @senders & ~nodes) | winner and winner & ~nodes == 0

  winner
}

fn Network.pass_intermission(edit self, nodes: Mask) {
  proved require @is_idle(nodes), nodes & @pauses.giving_way() == 0
  proved require @now < @next_timer() - intermission_bits, @outboxes.outdated == 0
  claim @is_sound() and @has_only_read_bits(old self) and @now == old @now + intermission_bits + 1
  claim if (old self).is_in_step() {
    @groups == old @groups
      and @is_in_step()
      and @faults.has_only_credited(old @faults, nodes)
      and @events == old @events
      and identical(@outboxes, old @outboxes)
  }

  proof place_in_one_group(@groups)
  @groups.clear()
  @read_intermission(nodes, intermission_bits, 1)
  @now += intermission_bits + 1

  // Nobody is in an attempt, before the intermission or after it.
  proof waiting_makes_no_tie(old self, self)
}

// Passes to the last bit of the winner's frame.
fn Network.deliver(edit self, nodes: Mask, winner: Mask, start: Time) {
  proved require @is_idle(nodes), @has_winner(nodes, winner)
  proved require start <= Int.max_value() - longest_frame_bits

  // Some node that isn't silenced is there to acknowledge it.
  proved require nodes & ~winner & ~@faults.silenced() != 0
  claim @faults.has_only_credited(old @faults, nodes)
  claim @is_sound() and @has_only_read_bits(old self)
  claim @has_delivered(old self, nodes, winner, start)
  claim if old @outboxes.outdated == 0 { @outboxes.outdated == 0 }
  claim start < @now < start + longest_frame_bits - intermission_bits

  proof place_in_one_group(@groups)
  frame = @outboxes.loaded(first(winner))
  last_bit = start + stuffed_length(frame) + ack_bits + end_bits - 1

  @now = last_bit - 1
  @faults.credit_receivers(nodes & ~winner)
  @report(nodes & ~winner, :received(frame))

  @now = last_bit

  // This halves the proof, which is otherwise slow.
  prove @is_sound() and @has_only_read_bits(old self)
  spec received = self
  @finish_sending(winner)
  prove @has_only_read_bits(received)
}

// Runs through the identifiers that follow a start bit, and returns the contender that's left.
fn Network.arbitrate(edit self, contenders: Mask) -> Mask {
  require contenders != 0
  proved require @now <= Int.max_value() - longest_frame_bits
  proved require @outboxes.identifiers.are_distinct(contenders)
  proved require every node: Node {
    if has(contenders, node) { @outboxes.of_node(node).loaded() is not none }
  }

  // The lowest identifier wins, and losing is no fault.
  claim (old @outboxes).identifiers.are_leading(result, contenders, id_bits)
  claim result != 0 and result == only(first(result)) and result & ~contenders == 0
  claim leads(@outboxes, contenders, first(result))
  claim identical(@faults, old @faults) and has_only_noted(@events, old @events, contenders)
  claim @senders == old @senders & ~(contenders & ~result)

  identifiers = @outboxes.identifiers
  var left = contenders, reader = Reader()

  // With no bits compared, they all tie.
  proof arbitration.all_lead_at_first(identifiers, contenders)
  for position in 0..id_bits {
    // Those that are left have the lowest identifiers so far.
    invariant identifiers.are_leading(left, contenders, position)
    invariant @senders == old @senders & ~(contenders & ~left)

    // Each bit of an identifier follows at most one stuff bit.
    invariant reader.position <= position and @now <= old @now + 2 * position

    proof arbitration.survivors_lead(identifiers, left, contenders, position)

    if reader.implied_bit() is some(stuff_bit) {
      _ = reader.push(stuff_bit)
      @now += 1
    }

    _ = reader.push(u8(identifiers.zeros(left, position) == 0))
    @now += 1
    survivors = identifiers.survivors(left, position)
    @withdraw(left & ~survivors)
    left = survivors
  }

  proof one_is_leading(@outboxes, left, contenders)
  left
}
