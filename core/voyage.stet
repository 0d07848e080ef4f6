// The claims about a whole error-free voyage: any calls without noise, from a settled bus.

part of bus

pub type Call =
  | send(Node, Frame)
  | post(Node, Frame, Lifetime)
  | repeat(Node, Frame, Lifetime, Period, BitTime)
  | change_repeat(Node, Frame)
  | stop_repeat(Node, Id)
  | hand_over(Node, Id, Node)
  | step
  | run(Size)
  | take_events

// Makes the calls, and returns all their events. It's only here to be proved.
pub fn sail(edit bus: Bus, calls: [Call]) -> List<Event> {
  require bus.is_settled()

  spec start = Traffic { nodes: (old bus).network.groups[0].nodes }

  claim every node: Node {
    has(start.nodes, node) == (node < bus.node_count and not (old bus).state_of(node).is_silenced())
  }

  // Rule 1: there's no error, the most urgent frame goes first, and all the others receive it.
  claim start.after(outcomes(result)).has_been_fair(bus.network.outboxes, bus.now)

  // Rule 4: if the frames keep to a schedule, none waits longer than that schedule's bound.
  claim keep_their_bounds(start.after(outcomes(result)).deliveries)

  // Nor can the bus keep those rules by sending nothing.
  claim start.after(outcomes(result)).is_under_way(bus.network.outboxes, bus.now)

  _ = bus.take_events()
  proof settled_is_orderly(bus.network, start)

  var events = List<Event>()
  for call in calls {
    // Bus claims this already, but the proof takes five times as long without it.
    invariant bus.network.is_sound()

    // No call brings noise, so each one keeps the deliveries orderly.
    invariant bus.network.is_orderly(start.after(outcomes(events)))

    if call is :take_events {
      collect(edit bus, edit events, proof_only(start))
    } else {
      make_call(edit bus, call)
    }
  }

  collect(edit bus, edit events, proof_only(start))
  proof orderly_is_under_way(bus.network, start.after(outcomes(events)))
  proof orderly_waits_are_bounded(start.after(outcomes(events)).deliveries)
  events
}

fn make_call(edit bus: Bus, call: Call) {
  claim bus.network.has_kept_order((old bus).network)

  match call {
    :send(node, frame) => if node < bus.node_count {
      bus.send(node, frame) catch _ {}
    }
    :post(node, frame, lifetime) => if node < bus.node_count {
      bus.post(node, frame, lifetime) catch _ {}
    }
    :repeat(node, frame, lifetime, period, delay) => if node < bus.node_count {
      bus.repeat(node, frame, lifetime, period, delay) catch _ {}
    }
    :change_repeat(node, frame) => if node < bus.node_count {
      bus.change_repeat(node, frame) catch _ {}
    }
    :stop_repeat(node, id) => if node < bus.node_count {
      bus.stop_repeat(node, id) catch _ {}
    }
    :hand_over(from, id, to) => if from < bus.node_count and to < bus.node_count {
      bus.hand_over(from, id, to) catch _ {}
    }
    :step => _ = bus.step() catch _ { return }
    :run(bits) => bus.run(bits) catch _ {}
    :take_events => {}
  }
}

fn collect(edit bus: Bus, edit events: List<Event>, start: ProofOnly<Traffic>) {
  proved require bus.network.is_orderly(start.after(outcomes(events)))
  claim bus.network.is_orderly(start.after(outcomes(events))) and bus.network.events == []

  proof outcomes_add_up(start, events, bus.network.events)
  events.append(bus.take_events())
}
