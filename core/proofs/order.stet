// Why an error-free bus makes orderly deliveries.

part of bus

// Whether a bus that was orderly still is. `taken` stands for the events that have been taken.
spec fn Network.has_kept_order(self, before: Network) -> Bool {
  opaque

  every taken: Traffic {
    if before.is_orderly(taken) { @is_orderly(taken) }
  }
}

spec fn Network.is_orderly(self, taken: Traffic) -> Bool {
  opaque

  [Group { nodes, phase }] = @groups else return false
  traffic = taken.after(outcomes(@events))
  @is_in_step()
    and nodes == traffic.nodes
    and traffic.is_at(phase, @outboxes, nodes & @senders, @now)
}

spec fn Traffic.is_at(self, phase: Phase, outboxes: Outboxes, senders: Mask, now: Int) -> Bool {
  @has_been_fair(outboxes, now)
    and (if phase.ending_frame() is some(frame) {
      @was_received(frame, @nodes & ~senders)
    } else {
      @receipt is none
    })
    and match phase {
      :idle => @is_free(outboxes, now)
      :intermission(passed) => @free_from() == now + claimed.gap_bits - Int(passed)
      else => every node: Node {
        if leads(outboxes, senders, node) {
          outboxes.of_node(node).loaded() is some(queued)
            and @may_send(outboxes, queued)
            and @start_of(queued) < now
            and now + phase.most_bits_left(queued.frame) <= @deadline(queued)
        }
      }
    }
}

spec fn Traffic.deadline(self, queued: Queued) -> Int {
  @start_of(queued) + claimed.frame_bits(queued.frame.size)
}

// The bus is free, and no frame could have started earlier.
spec fn Traffic.is_free(self, outboxes: Outboxes, now: Int) -> Bool {
  @free_from() <= now and every node: Node {
    every queued: Queued {
      if @holds(outboxes, node, queued) { now <= @start_of(queued) }
    }
  }
}

spec fn Traffic.may_send(self, outboxes: Outboxes, loaded: Queued) -> Bool {
  @was_fair_to(loaded) and every node: Node {
    every queued: Queued {
      if @holds(outboxes, node, queued) {
        @next(loaded.frame, loaded.queued_at, 0).is_fair_to(queued.frame.id, queued.queued_at)
      }
    }
  }
}

// Each node starts its most urgent frame, so the lowest of those is the most urgent of all.
proof fn leader_may_send(traffic: Traffic, before: Network, after: Network, leader: Node) {
  require traffic.is_at(:idle, before.outboxes, 0, before.now)
  require after.has_loaded(before, traffic.nodes & before.outboxes.pending)
  require leads(after.outboxes, traffic.nodes & before.outboxes.pending, leader)
  claim after.outboxes.of_node(leader).loaded() is some(loaded)
    and traffic.start_of(loaded) == before.now
    and traffic.may_send(after.outboxes, loaded)

  ids = after.outboxes.identifiers
  prove every node: Node {
    every queued: Queued {
      if traffic.holds(after.outboxes, node, queued) {
        has(after.outboxes.pending, node)
          and after.outboxes.of_node(node).has_loaded_first()
          and (node == leader or ids.get(leader) < ids.get(node))
      }
    }
  }
}

proof fn delivery_is_fair(
  traffic: Traffic,
  before: Outboxes,
  after: Outboxes,
  loaded: Queued,
  event: Event,
) {
  require traffic.has_been_fair(before, event.at), traffic.may_send(before, loaded)
  require traffic.start_of(loaded) <= event.at,
    event.at + 1 + claimed.gap_bits <= traffic.deadline(loaded)
  require event.reports_sent(loaded), holds_no_more(after, before)
  require traffic.was_received(loaded.frame, traffic.nodes & ~event.nodes.mask)

  spec next = traffic.add(event)

  claim next.nodes == traffic.nodes and next.is_at(:intermission(0), after, 0, event.at + 1)
}

proof fn one_more_event(taken: Traffic, events: [Event], event: Event) {
  claim taken.after(events + [event]) == taken.after(events).add(event)
}

proof fn start_keeps_order(traffic: Traffic, before: Network, after: Network, next: Phase) {
  spec nodes = traffic.nodes

  require traffic.is_at(:idle, before.outboxes, 0, before.now),
    after.has_started(before, nodes, next)

  claim traffic.is_at(next, after.outboxes, nodes & after.senders, before.now + 1)

  prove traffic.has_been_fair(after.outboxes, before.now + 1)

  prove every leader: Node {
    if leads(after.outboxes, nodes & after.senders, leader) {
      after.outboxes.of_node(leader).loaded() is some(loaded)
        and traffic.start_of(loaded) == before.now
        and traffic.may_send(after.outboxes, loaded)
    }
  } by {
    leader_may_send(traffic, before, after, leader)
  }
}

proof fn going_on_keeps_order(
  taken: Traffic,
  before: Network,
  after: Network,
  phase: Phase,
  next: Phase,
) {
  spec traffic = taken.after(outcomes(before.events))
  spec later = taken.after(outcomes(after.events))
  spec nodes = traffic.nodes

  require phase.is_in_frame(), not phase.is_last_bit()
  require traffic.is_at(phase, before.outboxes, nodes & before.senders, before.now)
  require after.has_gone_on(before, nodes, phase, next)

  claim later.nodes == nodes
    and later.is_at(next, after.outboxes, nodes & after.senders, before.now + 1)

  if next.ending_frame() is some(frame) {
    receivers = NodeSet { mask: nodes & ~after.senders }
    one_more_event(taken, outcomes(before.events), Event {
      at: before.now,
      nodes: receivers,
      kind: :received(frame),
    })
  }

  prove identical(later, Traffic { ..traffic, receipt: later.receipt })
  prove every queued: Queued {
    if traffic.may_send(after.outboxes, queued) { later.may_send(after.outboxes, queued) }
  }
}

proof fn step_keeps_order(before: Network, after: Network, taken: Traffic) {
  require before.is_sound(),
    before.is_orderly(taken),
    before.is_in_step(),
    after.now == before.now + 1
  require after.has_read_quiet_bit(before, before.groups[0].nodes, before.groups[0].phase)
  claim after.is_orderly(taken)

  Group { nodes, phase } = before.groups[0]
  traffic = taken.after(outcomes(before.events))
  groups_are_sound(before)
  next = after.groups[0].phase
  if phase is :idle {
    start_keeps_order(traffic, before, after, next)
  } else if phase.is_last_bit() {
    sender = first(nodes & before.senders)
    prove leads(before.outboxes, nodes & before.senders, sender)
    if before.outboxes.of_node(sender).loaded() is some(loaded)
        and after.events.last() is some(event) {
      delivery_is_fair(traffic, before.outboxes, after.outboxes, loaded, event)
    }
  } else if phase.is_in_frame() {
    going_on_keeps_order(taken, before, after, phase, next)
  }
}

// Whether the winner's frame has been received and then sent, with time left for its intermission.
spec fn Network.has_delivered(
  self,
  before: Network,
  nodes: Mask,
  winner: Mask,
  start: Int,
) -> Bool {
  opaque

  if winner == 0 { return false }
  loaded = before.outboxes.of_node(first(winner)).loaded() else return false
  sent = @events.last() else return false
  received = Event {
    at: @now - 1,
    nodes: NodeSet { mask: nodes & ~winner },
    kind: :received(loaded.frame),
  }

  outcomes(@events) == outcomes(before.events) + [received] + [sent]
    and sent.at == @now
    and sent.nodes.mask == winner
    and sent.reports_sent(loaded)
    and start < @now < start + claimed.frame_bits(loaded.frame.size) - claimed.gap_bits
    and holds_no_more(@outboxes, before.outboxes)
}

// The four networks are those before and after each stage of `carry_frame`.
proof fn carrying_keeps_order(
  taken: Traffic,
  before: Network,
  started: Network,
  delivered: Network,
  after: Network,
  nodes: Mask,
  winner: Mask,
) {
  require before.is_idle(nodes), before.is_orderly(taken), winner != 0
  require started.has_loaded(before, nodes & before.outboxes.pending)
  require leads(started.outboxes, nodes & before.outboxes.pending, first(winner))
  require delivered.has_delivered(started, nodes, winner, before.now)
  require after.is_idle(nodes),
    after.is_in_step(),
    after.now == delivered.now + 1 + claimed.gap_bits
  require after.events == delivered.events, identical(after.outboxes, delivered.outboxes)
  claim after.is_orderly(taken)

  earlier = outcomes(before.events)
  traffic = taken.after(earlier)
  leader_may_send(traffic, before, started, first(winner))
  if started.outboxes.of_node(first(winner)).loaded() is some(loaded)
      and delivered.events.last() is some(sent) {
    received = Event {
      at: delivered.now - 1,
      nodes: NodeSet { mask: nodes & ~winner },
      kind: :received(loaded.frame),
    }

    one_more_event(taken, earlier, received)
    prove identical(traffic.add(received), Traffic { ..traffic, receipt: received })
    delivery_is_fair(traffic.add(received), started.outboxes, delivered.outboxes, loaded, sent)
  }
}

proof fn staying_in_step_adds_up(early: Network, middle: Network, late: Network) {
  about middle.has_stayed_in_step(early), late.has_stayed_in_step(middle)
  claim if middle.has_stayed_in_step(early) and late.has_stayed_in_step(middle) {
    late.has_stayed_in_step(early)
  }
}

proof fn queuing_keeps_order(
  traffic: Traffic,
  phase: Phase,
  before: Outboxes,
  after: Outboxes,
  senders: Mask,
  now: Int,
) {
  require traffic.is_at(phase, before, senders, now),
    identical(after.identifiers, before.identifiers)
  require every node: Node {
    if has(senders, node) and phase is not :idle and phase is not :intermission(_) {
      after.of_node(node).loaded() == before.of_node(node).loaded()
    }
  }

  require every node: Node {
    every queued: Queued {
      if traffic.holds(after, node, queued) {
        traffic.holds(before, node, queued) or queued.queued_at == now
      }
    }
  }

  claim traffic.is_at(phase, after, senders, now)
}

proof fn settled_is_orderly(network: Network, start: Traffic) {
  require network.is_sound(), network.is_settled(), network.events == []
  require start == Traffic { nodes: network.groups[0].nodes }
  claim outcomes([]) == [] and network.is_orderly(start)
  claim every node: Node {
    has(start.nodes, node)
      == (node < network.node_count and not network.state_of(node).is_silenced())
  }

  place_in_one_group(network.groups)
  prove every node: Node {
    every queued: Queued { not start.holds(network.outboxes, node, queued) }
  }
}

proof fn outcomes_add_up(start: Traffic, earlier: [Event], later: [Event]) {
  claim start.after(outcomes(earlier + later))
    == start.after(outcomes(earlier)).after(outcomes(later))
  claim outcomes([]) == []

  events_add_up(start, outcomes(earlier), outcomes(later))
}

proof fn events_add_up(start: Traffic, earlier: [Event], later: [Event]) {
  claim start.after(earlier + later) == start.after(earlier).after(later)

  if later.last() is some(last) { events_add_up(start, earlier, later[..later.size - 1]) }
}

proof fn orderly_is_under_way(network: Network, traffic: Traffic) {
  require network.is_sound(), network.is_orderly(traffic), network.events == []
  claim traffic.has_been_fair(network.outboxes, network.now)
  claim traffic.is_under_way(network.outboxes, network.now)

  unfold network.is_orderly(traffic)
  groups_are_sound(network)
  prove outcomes(network.events) == []
  senders = network.groups[0].nodes & network.senders
  if network.groups[0].phase.is_in_frame() {
    leader = lowest(network.outboxes, senders, 64)
    prove leads(network.outboxes, senders, leader)

    // The leader's frame started no later than any other could have, and ends by its deadline.
    prove network.outboxes.of_node(leader).loaded() is some(loaded)
      and traffic.may_send(network.outboxes, loaded)
      and network.now < traffic.start_of(loaded) + claimed.longest_frame_bits
  }
}

// A sender whose identifier is no higher than those of the senders below node `count`.
spec fn lowest(outboxes: Outboxes, senders: Mask, count: Int) -> Node {
  require senders != 0, 0 <= count <= 64

  spec ids = outboxes.identifiers

  claim has(senders, result) and every node in 0..count {
    if has(senders, node) { ids.get(result) <= ids.get(node) }
  }

  if count == 0 { return first(senders) }
  best = lowest(outboxes, senders, count - 1)
  is_lower = outboxes.identifiers.get(count - 1) < outboxes.identifiers.get(best)
  if has(senders, count - 1) and is_lower { count - 1 } else { best }
}
