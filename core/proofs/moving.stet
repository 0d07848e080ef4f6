// Why a bit leaves every node sound. All the nodes leave their groups, and each is then moved once.

part of bus

// Whether these nodes have just left this phase, and have yet to be given their next.
spec fn Network.are_moving(self, nodes: Mask, phase: Phase) -> Bool {
  @now < @outboxes.postings.expiries.next
    and (phase.is_in_frame() or nodes & @outboxes.outdated == 0)
    and phase.is_unfinished()
    and @have_one_sender(nodes, phase)
    and every node: Node {
      if has(nodes, node) {
        @state_of(node).place is :off and @state_of(node).suits(phase)
      }
    }
}

spec fn Network.has_only_changed(self, before: Network, nodes: Mask) -> Bool {
  every node: Node {
    has(nodes, node) or identical(@state_of(node), before.state_of(node))
  }
}

// Whether these nodes have read this bit in this phase, and no others have changed.
spec fn Network.has_moved(self, before: Network, nodes: Mask, phase: Phase, bit: Bit) -> Bool {
  opaque

  @now == before.now and @has_only_changed(before, nodes) and every node: Node {
    if has(nodes, node) {
      @state_of(node).has_moved(before.state_of(node).at(phase), bit)
    }
  }
}

// Those of the nodes that are among `sooner` have moved, and then the rest have.
proof fn moving_adds_up(
  early: Network,
  middle: Network,
  late: Network,
  nodes: Mask,
  sooner: Mask,
  phase: Phase,
  bit: Bit,
) {
  require middle.has_moved(early, nodes & sooner, phase, bit)
  require late.has_moved(middle, nodes & ~sooner, phase, bit)
  claim late.has_moved(early, nodes, phase, bit)
}

spec fn NodeState.has_moved(self, before: NodeState, bit: Bit) -> Bool {
  @is_sound()
    and @has_only_read_bits(before)
    and @has_kept_bit_rules(before, bit)
    and @has_advanced(before, bit)
}

proof fn bits_add_up(early: Network, middle: Network, late: Network) {
  about middle.has_only_read_bits(early), late.has_only_read_bits(middle)
  claim if middle.has_only_read_bits(early) and late.has_only_read_bits(middle) {
    late.has_only_read_bits(early)
  }
}

spec fn NodeState.has_erred(self, before: NodeState) -> Bool {
  @tally
      == Tally { ..before.tally, events: before.tally.events + 1, errors: before.tally.errors + 1 }
    and if before.place is :off { @is_sound() and @place is :off | :at(:signal(_)) }
}

// Whether the nodes of the first `count` groups have moved, and the rest have only left theirs.
spec fn Network.is_partway(self, before: Network, count: Int, level: Bit, misread: Mask) -> Bool {
  @now == before.now and @earlier_groups == before.groups and every node: Node {
    if place_in(before.groups, count, node) is :off {
      identical(@state_of(node), NodeState { ..before.state_of(node), place: :off })
    } else {
      @state_of(node).has_moved(before.state_of(node), as_read(level, misread, node))
    }
  }
}

proof fn group_is_ready(network: Network, before: Network, index: Int, level: Bit, misread: Mask) {
  require 0 <= index < before.groups.size, before.is_sound()
  require network.is_partway(before, index, level, misread)
  require network.now < network.outboxes.postings.expiries.next
  require before.has_dropped_all_but(0)

  spec group = before.groups[index]

  claim group.nodes == 0 or network.are_moving(group.nodes, group.phase)
  claim every node: Node {
    if has(group.nodes, node) {
      place_in(before.groups, index, node) is :off
        and identical(network.state_of(node).at(group.phase), before.state_of(node))
    }
  }

  groups_are_sound(before)
}

proof fn groups_are_sound(network: Network) {
  require network.is_sound()
  claim every at, group in network.groups {
    every node: Node {
      if has(group.nodes, node) {
        network.state_of(node).place == :at(group.phase)
          and place_in(network.groups, at, node) is :off
      }
    }
  } by {
    place_is_found(network.groups, network.groups.size, node)
  }

  claim every group in network.groups {
    network.are_sending(group.nodes & network.senders, group.phase)
  }

  claim every group in network.groups {
    if group.nodes != 0 { network.state_of(first(group.nodes)).suits(group.phase) }
  }

  prove every a: Node {
    every b: Node {
      a == b or not network.state_of(a).is_tied_with(network.state_of(b))
    }
  } by {
    senders_never_tie(network, a, b)
  }
}

proof fn place_is_found(groups: [Group], count: Int, node: Node) {
  require 0 <= count <= groups.size

  spec place = place_in(groups, count, node)

  claim (place is :off) == every at in 0..count { not has(groups[at].nodes, node) }
  claim every at in 0..count {
    if has(groups[at].nodes, node) and place is not :several {
      place == :at(groups[at].phase) and place_in(groups, at, node) is :off
    }
  }

  if count > 0 { place_is_found(groups, count - 1, node) }
}

proof fn place_in_one_group(groups: [Group]) {
  claim if groups is [group] {
    every node: Node {
      place_in(groups, 1, node) == if has(group.nodes, node) { Place.at(group.phase) } else { :off }
    }
  }
}

// The lists are the same, except that the group at `changed` may have gained nodes.
proof fn place_follows_groups(
  before: [Group],
  after: [Group],
  changed: Int,
  count: Int,
  node: Node,
) {
  require 0 <= count <= before.size <= after.size, 0 <= changed < after.size
  require every at in 0..before.size { at == changed or after[at] == before[at] }

  spec was_there = changed < count and has(before[changed].nodes, node)
  spec is_there = changed < count and has(after[changed].nodes, node)

  claim if was_there == is_there
      and (not is_there or after[changed].phase == before[changed].phase) {
    place_in(after, count, node) == place_in(before, count, node)
  }

  claim if is_there and place_in(before, count, node) is :off {
    place_in(after, count, node) == :at(after[changed].phase)
  }

  if count > 0 {
    place_follows_groups(before, after, changed, count - 1, node)
  }
}

spec fn Network.are_sending(self, senders: Mask, phase: Phase) -> Bool {
  senders & ~@senders == 0 and @have_one_sender(senders, phase) and every node: Node {
    if has(senders, node) { phase.is_sending(@outboxes.of_node(node).loaded()?.frame) }
  }
}
