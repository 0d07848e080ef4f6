// Why a frame that `run` carries in one go has just one winner, and a node to acknowledge it.

part of bus

spec fn Network.is_idle(self, nodes: Mask) -> Bool {
  @is_sound() and @groups == [Group { nodes, phase: :idle }]
}

// Whether the only new events are of these nodes, and are starts or losses.
spec fn has_only_noted(events: [Event], before: [Event], nodes: Mask) -> Bool {
  outcomes(events) == outcomes(before) and every node: Node {
    (tally, earlier) = (tally_of(events, node), tally_of(before, node))
    tally.sent == earlier.sent
      and tally.dropped == earlier.dropped
      and tally.rejoins == earlier.rejoins
      and tally.errors == earlier.errors
      and (has(nodes, node) or tally == earlier)
  }
}

proof fn one_is_leading(outboxes: Outboxes, left: Mask, contenders: Mask) {
  require outboxes.identifiers.are_leading(left, contenders, id_bits)
  require outboxes.identifiers.are_distinct(contenders)
  require every node: Node {
    if has(contenders, node) { outboxes.of_node(node).loaded() is not none }
  }

  claim left == only(first(left)) and leads(outboxes, contenders, first(left))

  prove every node: Node {
    if has(contenders, node) {
      outboxes.identifiers.is_ranked(first(left), node, has(left, node), id_bits)
    } else {
      not has(left, node)
    }
  }
}

spec fn Network.has_winner(self, nodes: Mask, winner: Mask) -> Bool {
  winner != 0
    and winner == only(first(winner))
    and winner == nodes & @senders
    and @outboxes.of_node(first(winner)).loaded() is not none
}

proof fn someone_acknowledges(network: Network, nodes: Mask, winner: Mask) {
  require network.is_idle(nodes), network.has_winner(nodes, winner), has_several(nodes)
  claim nodes & ~winner & ~network.faults.silenced() != 0

  // The winner isn't alone, and no idle node is silenced.
  others_are_left(nodes, first(winner))
  receiver = first(nodes & ~winner)
  prove has(nodes, receiver) and not network.state_of(receiver).is_silenced()
}

proof fn others_are_left(nodes: Mask, node: Node) {
  claim if has_several(nodes) { nodes & ~only(node) != 0 } by bits
}
