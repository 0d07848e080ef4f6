// The rules of node_state.stet, grouped by what may have happened between the two states that they
// compare. Claims inside the package name a group, and only those on Bus list the rules themselves.
//
//   has_kept_bit_rules    one bit, under any noise
//   has_kept_span_rules   any number of bits, under any noise
//   has_only_read_bits    the same, with no reading posted or dropped
//   has_stayed_in_step    any number of bits, without noise
//
// proofs/in_step.stet has `has_read_quiet_bit`, which says just what one bit without noise does.

part of bus

spec fn NodeState.has_kept_bit_rules(self, before: NodeState, bit: Bit) -> Bool {
  @has_lost_for_free(before)
    and @has_stayed_receiver(before)
    and @has_paid_for_error(before)
    and @has_waited_for_ack(before, bit)
    and @has_honored_ack(before)
}

spec fn Network.has_kept_bit_rules(self, before: Network, level: Bit, misread: Mask) -> Bool {
  opaque

  every node: Node {
    @state_of(node).has_kept_bit_rules(before.state_of(node), as_read(level, misread, node))
  }
}

spec fn NodeState.has_kept_span_rules(self, before: NodeState) -> Bool {
  @has_kept_silence(before)
    and @has_paid_only_for_errors(before)
    and @has_recovered_by_sending(before)
}

spec fn Network.has_kept_span_rules(self, before: Network) -> Bool {
  opaque

  @has_accounted_for_frames(before) and every node: Node {
    (after, earlier) = (@state_of(node), before.state_of(node))
    after.has_kept_span_rules(earlier)
      and if earlier.place is :off { after.place is :off and after.health == earlier.health }
  }
}

spec fn NodeState.has_only_read_bits(self, before: NodeState) -> Bool {
  @has_kept_frames(before) and @has_kept_span_rules(before)
}

spec fn Network.has_only_read_bits(self, before: Network) -> Bool {
  opaque

  every node: Node {
    if before.state_of(node).place is :off {
      identical(@state_of(node), before.state_of(node))
    } else {
      @state_of(node).has_only_read_bits(before.state_of(node))
    }
  }
}

spec fn Network.has_stayed_in_step(self, before: Network) -> Bool {
  opaque

  @has_kept_order(before)
    and if before.is_in_step() {
      @is_in_step()
        and every node: Node { @faults.health(node).is_no_worse(before.faults.health(node)) }
    }
}

// What a whole step does. It's one bit and also a span, and leaves the network ready for the next.
spec fn Network.has_stepped(self, before: Network, level: Bit, misread: Mask) -> Bool {
  @is_sound()
    and @is_up_to_date()
    and @now == before.now + 1
    and @has_kept_span_rules(before)
    and @has_kept_bit_rules(before, level, misread)
}
