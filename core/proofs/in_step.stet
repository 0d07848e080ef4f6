// What a bit does to nodes that are in step, when there's no noise.

part of bus

// Whether this bit is what the group's own nodes put on the wire.
spec fn Network.is_quiet_bit(self, nodes: Mask, phase: Phase, bit: Bit) -> Bool {
  @are_in_step(nodes, phase)
    and @are_sending(nodes & @senders, phase)
    and (bit == 0) == (@drivers_in(Group { nodes, phase }) != 0)
}

// `read_wire` empties `groups` as a bit begins, and fills it again as it gives the nodes their next
// phases. So there are no groups just when the first nodes are about to move.
spec fn Network.has_placed_nobody(self) -> Bool { @groups.size == 0 }

// If these nodes were in step and the bit was quiet, they're one group again. Nodes that are in
// step are the only group, so they're always the first to move.
spec fn Network.has_moved_together(
  self,
  before: Network,
  nodes: Mask,
  phase: Phase,
  bit: Bit,
) -> Bool {
  if before.has_placed_nobody() and before.is_quiet_bit(nodes, phase, bit) {
    @has_read_quiet_bit(before, nodes, phase)
  }
}

// Whether these nodes are still in step, and have done just what follows this phase without noise.
spec fn Network.has_read_quiet_bit(self, before: Network, nodes: Mask, phase: Phase) -> Bool {
  opaque

  [Group { nodes: same, phase: next }] = @groups else return false
  same == nodes
    and @are_in_step(nodes, next)
    and @faults.has_only_credited(before.faults, nodes)
    and match phase {
      :idle => @has_started(before, nodes, next)
      _ if phase.is_last_bit() =>
        next == :intermission(0) and @has_finished(before, nodes & before.senders)
      :intermission(passed) => (if passed < claimed.gap_bits - 1 {
        next == :intermission(passed + 1)
      } else {
        next is :idle
      })
        and identical(@outboxes, before.outboxes)
        and @events == before.events
      else => @has_gone_on(before, nodes, phase, next)
    }
}

// Whether every node that has a frame has started its most urgent one.
spec fn Network.has_started(self, before: Network, nodes: Mask, next: Phase) -> Bool {
  starting = nodes & before.outboxes.pending
  nodes & @senders == starting
    and (if starting == 0 { next is :idle } else { next == :frame(Reader()) })
    and @has_loaded(before, starting)
}

spec fn Network.has_loaded(self, before: Network, starting: Mask) -> Bool {
  outcomes(@events) == outcomes(before.events)
    and @outboxes.has_only_loaded(before.outboxes, starting)
    and @outboxes.identifiers.are_distinct(starting)
    and every node: Node {
      if has(starting, node) { @outboxes.of_node(node).has_loaded_first() }
    }
}

// Whether the frame is nearer its end, and its sender with the lowest identifier is still the same.
spec fn Network.has_gone_on(self, before: Network, nodes: Mask, phase: Phase, next: Phase) -> Bool {
  receivers = NodeSet { mask: nodes & ~@senders }
  next.is_in_frame()
    and outcomes(@events)
      == (if next.ending_frame() is some(frame) {
        outcomes(before.events)
          + [Event { at: before.now, nodes: receivers, kind: :received(frame) }]
      } else {
        outcomes(before.events)
      })
    and identical(@outboxes, before.outboxes)
    and every node: Node {
      if leads(@outboxes, nodes & @senders, node) {
        leads(@outboxes, nodes & before.senders, node)
          and @outboxes.of_node(node).loaded() is some(queued)
          and next.most_bits_left(queued.frame) < phase.most_bits_left(queued.frame)
      }
    }
}

spec fn Network.has_finished(self, before: Network, sender: Mask) -> Bool {
  sender != 0
    and sender == only(first(sender))
    and before.outboxes.of_node(first(sender)).loaded() is some(queued)
    and @events.last() is some(event)
    and outcomes(@events) == outcomes(before.events) + [event]
    and event.at == before.now
    and event.nodes.mask == sender
    and event.reports_sent(queued)
    and holds_no_more(@outboxes, before.outboxes)
}

spec fn holds_no_more(outboxes: Outboxes, before: Outboxes) -> Bool {
  every node: Node {
    every queued: Queued {
      outboxes.of_node(node).copies(queued) <= before.of_node(node).copies(queued)
    }
  }
}

spec fn leads(outboxes: Outboxes, senders: Mask, leader: Node) -> Bool {
  has(senders, leader) and every node: Node {
    if has(senders, node) {
      outboxes.identifiers.get(leader) <= outboxes.identifiers.get(node)
    }
  }
}

// The frame whose last bit comes next, if any. It has been received, and is about to be sent.
spec fn Phase.ending_frame(self) -> Frame? {
  if self is :frame_end(frame, passed) and passed == claimed.end_bits_before_last {
    frame
  } else {
    none
  }
}

spec fn Phase.is_last_bit(self) -> Bool { @ending_frame() is not none }

// The most bits until the bus is free again, from inside this frame.
spec fn Phase.most_bits_left(self, frame: Frame) -> Int {
  match self {
    :frame(reader) => reader.most_bits_left(frame) + claimed.tail_bits
    :gap_before_ack(_) => claimed.tail_bits
    :ack(_) => claimed.tail_bits - 1
    :gap_after_ack(_) => claimed.tail_bits - 2
    :frame_end(_, passed) => claimed.tail_bits - 3 - Int(passed)
    else => 0
  }
}

// Senders that are in step have sent the same bits so far, so one that sends a zero where another
// sends a one has the lower identifier.
proof fn drivers_are_lower(network: Network, senders: Mask, reader: Reader) {
  require network.are_sending(senders, :frame(reader))

  spec drivers = network.frame_drivers(senders, reader)
  spec ids = network.outboxes.identifiers

  claim every low: Node {
    every high: Node {
      if has(drivers, low) and has(senders, high) and not has(drivers, high) {
        ids.get(low) < ids.get(high)
      }
    }
  } by {
    if network.outboxes.of_node(low).loaded() is some(a)
        and network.outboxes.of_node(high).loaded() is some(b) {
      zero_is_lower(reader, a.frame, b.frame)
    }
  }

  claim every node: Node {
    if leads(network.outboxes, drivers, node) { leads(network.outboxes, senders, node) }
  }
}

spec fn are_sending_bit(outboxes: Outboxes, senders: Mask, reader: Reader, bit: Bit) -> Bool {
  every node: Node {
    if has(senders, node) {
      outboxes.of_node(node).loaded() is some(queued)
        and reader.is_reading(queued.frame)
        and bit == reader.next_bit(queued.frame)
    }
  }
}

proof fn someone_receives(network: Network, nodes: Mask, phase: Phase) {
  require phase is :ack(_) | :frame_end(_, _), network.are_sending(nodes & network.senders, phase)
  claim if has_several(nodes) { nodes & ~network.senders != 0 }

  if nodes & network.senders != 0 { one_sender_is_left(network, nodes & network.senders, phase) }
}

// Whether this is a phase that a sender of this bit can go on to, nearer the end of its frame.
spec fn Phase.is_past(self, reader: Reader, bit: Bit) -> Bool {
  self is :frame(_) | :gap_before_ack(_) and every frame: Frame {
    if reader.is_reading(frame) and bit == reader.next_bit(frame) {
      @is_sending(frame) and @most_bits_left(frame) < Phase.frame(reader).most_bits_left(frame)
    }
  }
}

proof fn active_nodes_drive(faults: Faults, nodes: Mask, drivers: Mask) {
  require nodes & faults.passive() == 0, drivers & ~nodes == 0
  claim drivers & ~faults.silenced() == drivers
}

spec fn Phase.is_later_in_body(self, before: Phase, bit: Bit) -> Bool {
  before is :frame(reader)
    and reader.position >= id_bits
    and @is_past(reader, bit)
    and (reader.after(bit) is none or @comes_after(before, bit))
    and @is_unfinished()
}

// Whether there's one group, and this is its sender's next bit if it's past the identifiers.
spec fn Network.is_sending_bit(self, bit: Bit) -> Bool {
  [Group { nodes, phase }] = @groups else return false
  phase.is_unfinished()
    and if phase is :frame(reader) and reader.position >= id_bits {
      are_sending_bit(@outboxes, nodes & @senders, reader, bit)
    }
}

proof fn body_bit_is_sent(network: Network, bit: Bit) {
  require network.is_sound(), network.groups.size == 1

  spec group = network.groups[0]

  require group.nodes & network.senders != 0

  claim if network.are_sending(group.nodes & network.senders, group.phase)
      and (bit == 0) == (network.drivers_in(group) & ~network.faults.silenced() != 0) {
    network.is_sending_bit(bit)
  }

  claim network.are_sending(group.nodes & network.senders, group.phase)

  groups_are_sound(network)
  Group { nodes, phase } = network.groups[0]
  senders = nodes & network.senders
  if phase is :frame(reader) and reader.position >= id_bits {
    drivers = network.frame_drivers(senders, reader)

    // The sender isn't silenced, so its zero reaches the wire.
    prove has(nodes, first(senders)) and not network.state_of(first(senders)).is_silenced()
    prove drivers == 0 or has(drivers & ~network.faults.silenced(), first(senders))
  }
}

spec fn Network.has_read_body(self, before: Network, bit: Bit) -> Bool {
  before.groups is [earlier]
    and @groups is [group]
    and group.nodes == earlier.nodes
    and group.phase.is_later_in_body(earlier.phase, bit)
    and identical(self, Network { ..before, groups: @groups })
}

proof fn body_bit_is_harmless(before: Network, after: Network, bit: Bit) {
  require before.is_sound(), before.is_sending_bit(bit), after.has_read_body(before, bit)
  claim after.is_sound()
    and after.has_only_read_bits(before)
    and after.has_kept_bit_rules(before, bit, 0)

  place_in_one_group(before.groups)
  place_in_one_group(after.groups)
  advancing_makes_no_tie(before, after, bit, 0)
}

proof fn body_bit_keeps_step(before: Network, after: Network, bit: Bit) {
  require before.is_sending_bit(bit), after.has_read_body(before, bit)
  claim if before.is_in_step() {
    after.has_read_quiet_bit(before, before.groups[0].nodes, before.groups[0].phase)
  }
}
