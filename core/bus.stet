// The bus: a wire, and the nodes on it.

part network, protocol, signals, restarting, shortcuts, post_and_drop
part node_state, rule_sets, freshness, traffic, voyage
part proofs/moving, proofs/in_step, proofs/order, proofs/refreshing, proofs/ties, proofs/winner

import ./arbitration
import ./claimed
import ./deliveries { Delivery, are_orderly, free_after }
import ./faults { Charge, Faults, Health }
import ./frame { Bit, Frame, Id, ack_bits, end_bits, id_bits, id_count, intermission_bits }
import ./nodes { Mask, Node, NodeCount, NodeSet, first, first_nodes, has, has_several, only }
import ./outbox { DropReason, Outbox, Queued }
import ./outboxes { Outboxes }
import ./owners { IdTaken, NotOwner, Owners, StillQueued, WrongKind }
import ./pauses { Pauses, longest_pause }
import ./postings { Posting, latest }
import ./reader { Reader, bit_was_sent, stuffed_length, zero_is_lower }
import ./repeats { AlreadyRepeating, NotRepeating, Repeat, Repeats }
import ./schedule { keep_their_bounds, orderly_waits_are_bounded }
import ./time { BitTime, Lifetime, Period, Time, time_after }

// One bit on the wire, and the nodes that drove a zero. A node sends a one by driving nothing.
pub data Wire { level: Bit, drivers: NodeSet }

// What disturbs one bit. A short or a break forces the wire's level for everyone. A node with a bad
// contact misreads it, and sees the opposite of what the others do.
pub data Noise { forced: Bit? = none, misread_by: NodeSet = NodeSet {} }

// Something that happened to all of `nodes`, during the bit at time `at`, or just before it.
pub data Event { at: Int, nodes: NodeSet, kind: EventKind }

pub type EventKind =
  | started
  // They withdrew in favor of a lower identifier, and will try again.
  | lost_arbitration
  | received(Frame)
  // The frame was acknowledged. The number is its wait, from being queued to its last bit.
  | sent(Frame, Int)
  // A reading has left its node without being sent.
  | dropped(Frame, DropReason)
  // They noticed an error, and signal it from the next bit. A sender will try again.
  | error(BusError)
  // They passed the fault limit, and have left the wire. They keep their queued frames.
  | silenced
  // They were restarted, and are back with no faults.
  | rejoined

pub type BusError =
  // The node sent one level and read the other.
  | bit
  // It read six equal bits inside a frame.
  | stuffing
  | checksum
  // It read a zero where the protocol has a one.
  | form
  // Nobody acknowledged its frame.
  | no_ack

// The clock is an Int, which lasts for a million years at 250 kbit/s. But idle time passes at once,
// so a few long runs can use it up.
pub data OutOfTime {}

OutOfTime is Shown {
  fn text(self) -> Text { "the bus's clock can't count that many bits" }
}

pub type Bus {
  pub readonly node_count: NodeCount,
  // The number of bits so far, which is the time of the next one.
  pub readonly now: Time = 0,
  // It's a record of its own, so that the claims here only have to hold between calls.
  network: Network,
}
  claim @now == @network.now and @node_count == @network.node_count
  claim @network.is_sound() and @network.is_up_to_date()

  // A node past its fault limit stays there until it has rejoined, which takes a restart.
  claim every pub method {
    every node: Node {
      (before, after) = ((old self).state_of(node), @state_of(node))
      if before.is_silenced() {
        after.is_silenced() or after.tally.rejoins > before.tally.rejoins
      }
    }
  }

  claim every pub method except [restart] {
    every node: Node {
      if (old self).state_of(node).awaits_restart() { @state_of(node).awaits_restart() }
    }
  }

  // However many arbitrations a node loses, only an error adds to its fault counts.
  claim every pub method except [take_events] {
    every node: Node {
      @state_of(node).has_paid_only_for_errors((old self).state_of(node))
    }
  }

  // A node that keeps sending without errors works off all its faults, of either kind.
  claim every pub method except [take_events] {
    every node: Node {
      @state_of(node).has_recovered_by_sending((old self).state_of(node))
    }
  }

  // A node keeps each frame until it reports it as sent or, if it's a reading, as dropped.
  claim every pub method except [send, take_events] {
    @network.has_accounted_for_frames(old @network)
  }

  // An identifier gets its node and kind by being sent, posted or repeated. After that, only a
  // hand-over changes its node.
  claim every pub method except [send, post, repeat, hand_over] {
    every id: Id { @owner_of(id) == (old self).owner_of(id) }
  }

  claim every pub method except [send, post, repeat] {
    every id: Id { @owners().kind_of(id) == (old self).owners().kind_of(id) }
  }

spec fn Bus.state_of(self, node: Node) -> NodeState { @network.state_of(node) }

spec fn Bus.outboxes(self) -> Outboxes { @network.outboxes }

spec fn Bus.owners(self) -> Owners { @network.outboxes.owners }

spec fn Bus.owner_of(self, id: Id) -> Node? { @owners().owner_of(id) }

// Returns an idle bus, whose nodes are numbered from 0.
pub fn Bus.new(node_count: NodeCount) -> Bus {
  claim result.node_count == node_count and result.is_settled() == (node_count >= 2)
  claim every id: Id { result.owner_of(id) is none }

  everyone = Group { nodes: first_nodes(node_count), phase: :idle }
  Bus { node_count, network: Network { node_count: proof_only(node_count), groups: [everyone] } }
}

// Queues an ordinary frame. The node keeps trying until it has been sent and acknowledged.
pub fn Bus.send(edit self, node: Node, frame: Frame) fails IdTaken | WrongKind {
  require node < @node_count

  // It's only refused if the identifier is another node's or carries readings, and is otherwise
  // queued just once.
  claim fails == not (old self).owners().is_open_to(node, frame.id, :ordinary)
  claim if succeeds {
    @owners().has_reserved((old self).owners(), node, frame.id, :ordinary)
  }

  claim if fails { identical(self, old self) }
  claim every other: Node {
    every queued: Queued {
      is_new = succeeds and other == node and queued == Queued { frame, queued_at: @now }
      @state_of(other).outbox.copies(queued)
        == (old self).state_of(other).outbox.copies(queued) + Int(is_new)
    }
  }

  // Queuing a frame reports nothing, and changes no node's counts or phase.
  claim identical(@network, Network { ..old @network, outboxes: @network.outboxes })
  claim @network.has_kept_order(old @network)

  @network.outboxes.push(node, frame, @now)
  proof waiting_makes_no_tie(old @network, @network)
  prove every taken: Traffic {
    if (old @network).is_orderly(taken) { @network.is_orderly(taken) }
  } by {
    Group { nodes, phase } = @network.groups[0]
    traffic = taken.after(outcomes(@network.events))
    queuing_keeps_order(
      traffic,
      phase,
      (old @network).outboxes,
      @network.outboxes,
      nodes & @network.senders,
      @now,
    )
  }
}

// Queues a frame as a reading, which replaces any earlier one with its identifier. It's dropped if
// it's still waiting after `lifetime` bits.
pub fn Bus.post(edit self, node: Node, frame: Frame, lifetime: Lifetime)
    fails IdTaken | WrongKind | AlreadyRepeating {
  require node < @node_count
  claim fails == not (old @network).accepts_reading(node, frame.id)
  claim if succeeds {
    @owners().has_reserved((old self).owners(), node, frame.id, :reading)
  }

  claim if fails { identical(self, old self) }
  claim @network.has_only_refreshed(old @network) and @network.has_kept_order(old @network)
  claim if succeeds {
    @outboxes().postings.history
      == (old self).outboxes().postings.history
        + [Posting { node, queued: Queued { frame, queued_at: @now }, lifetime }]
  }

  @network.reserve_reading(node, frame.id)
  @network.post(node, frame, lifetime)
}

// Has a node post a reading as bit `now + delay` begins, and then every `period` bits.
pub fn Bus.repeat(
  edit self,
  node: Node,
  frame: Frame,
  lifetime: Lifetime,
  period: Period,
  delay: BitTime = 0,
) fails IdTaken | WrongKind | AlreadyRepeating {
  require node < @node_count
  claim fails == not (old @network).accepts_reading(node, frame.id)
  claim if succeeds {
    @owners().has_reserved((old self).owners(), node, frame.id, :reading)
  }

  claim if fails { identical(self, old self) }
  claim @network.has_only_refreshed(old @network) and @network.has_kept_order(old @network)
  claim if succeeds {
    @network.repeats.has_set(
      (old @network).repeats,
      frame.id,
      Repeat { node, frame, lifetime, period },
      @now + delay,
    )
  }

  @network.reserve_reading(node, frame.id)
  @network.repeats.start(Repeat { node, frame, lifetime, period }, time_after(@now, delay))
}

// Has the later beats of this frame's identifier carry its data. It posts nothing itself.
pub fn Bus.change_repeat(edit self, node: Node, frame: Frame) fails NotRepeating {
  require node < @node_count
  claim fails == ((old @network).repeats.get(frame.id)?.node != node)
  claim if fails { identical(self, old self) }
  claim identical(@network, Network { ..old @network, repeats: @network.repeats })
  claim @network.has_only_refreshed(old @network) and @network.has_kept_order(old @network)
  claim if succeeds and (old @network).repeats.get(frame.id) is some(repeat) {
    before = (old @network).repeats
    @network.repeats.has_set(
      before,
      frame.id,
      Repeat { ..repeat, frame },
      before.beats.time_of(frame.id),
    )
  }

  @network.repeats.change(node, frame)
}

// Stops a repeat, and leaves what it has already posted.
pub fn Bus.stop_repeat(edit self, node: Node, id: Id) fails NotRepeating {
  require node < @node_count
  claim fails == ((old @network).repeats.get(id)?.node != node)
  claim if fails { identical(self, old self) }
  claim identical(@network, Network { ..old @network, repeats: @network.repeats })
  claim @network.has_only_refreshed(old @network) and @network.has_kept_order(old @network)
  claim if succeeds {
    @network.repeats.has_set((old @network).repeats, id, none, Int.max_value())
  }

  @network.repeats.stop(node, id)
}

// Gives an identifier, and any repeat of it, to another node. It moves no frame, so a reading that
// the old node holds stays there until it's sent, replaced or expired.
pub fn Bus.hand_over(edit self, from: Node, id: Id, to: Node) fails NotOwner | StillQueued {
  require from < @node_count, to < @node_count

  // It's only refused if the identifier isn't that node's, or would leave an ordinary frame behind.
  claim fails == not (old self).outboxes().may_hand_over(from, id, to)
  claim if fails or to == from { identical(self, old self) }
  claim if succeeds {
    @owners().has_reserved((old self).owners(), to, id, (old self).owners().kind_of(id))
      and @network.repeats.has_handed_over((old @network).repeats, id, to)
  }

  // It takes no time, reports and posts nothing, and leaves each node its frames, counts and phase.
  claim identical(@network, Network {
    ..old @network,
    outboxes: @network.outboxes,
    repeats: @network.repeats,
  })

  claim @outboxes().postings.history == (old self).outboxes().postings.history
  claim every node: Node { identical(@state_of(node), (old self).state_of(node)) }
  claim @network.has_only_refreshed(old @network) and @network.has_kept_order(old @network)

  @network.outboxes.hand_over(from, id, to)
  @network.repeats.hand_over(id, to)
}

// Returns how many frames a node has yet to send, including one that it's sending.
pub fn Bus.backlog(self, node: Node) -> Int {
  require node < @node_count
  claim result == @state_of(node).outbox.backlog()

  @network.outboxes.backlog(node)
}

pub fn Bus.health(self, node: Node) -> Health {
  require node < @node_count
  claim result == @state_of(node).health

  @network.faults.health(node)
}

// Whether nothing is left of earlier traffic or errors. From any such moment, the bounds on waits
// apply to the nodes that aren't silenced, until the next noise or restart.
pub fn Bus.is_settled(self) -> Bool { @network.is_settled() }

// Simulates one bit.
pub fn Bus.step(edit self, noise: Noise = Noise {}) -> ignorable Wire fails OutOfTime {
  // A node past its fault limit drives no bits, and only drivers or noise can make the wire a zero.
  claim every node: Node {
    if succeeds and (old @network).faults.health(node).send_faults > 255 {
      not result.drivers.has(node)
    }
  }

  claim if succeeds and noise.forced is none { (result.level == 0) == (result.drivers.mask != 0) }

  // A silenced node takes no part, losing arbitration is no fault, and a node that has lost or has
  // sent its frame pays nothing as a sender, whatever the noise.
  claim every node: Node {
    (before, after) = ((old self).state_of(node), @state_of(node))
    after.has_kept_silence(before)
      and after.has_lost_for_free(before)
      and after.has_stayed_receiver(before)
  }

  // A node that keeps causing errors keeps paying for them.
  claim every node: Node {
    @state_of(node).has_paid_for_error((old self).state_of(node))
  }

  // A frame isn't sent without an acknowledgment, and a node that gives one honors it.
  claim every node: Node {
    (before, after) = ((old self).state_of(node), @state_of(node))
    if succeeds {
      after.has_waited_for_ack(before, as_read(result.level, noise.misread_by.mask, node))
        and after.has_honored_ack(before)
    }
  }

  claim if succeeds { @network.has_posted_beats(old @network) }
  claim if noise == Noise {} { @network.has_kept_order(old @network) }
  claim if old @now < Int.max_value() {
    succeeds and @now == old @now + 1
  } else {
    fails and identical(self, old self)
  }

  if @now == Int.max_value() { fail OutOfTime {} }
  wire = @network.step(noise)
  @now = @network.now
  wire
}

// Simulates a number of bits, without noise. It does just what that many steps would, but faster.
pub fn Bus.run(edit self, bits: Size) fails OutOfTime {
  // A silenced node doesn't start, send or receive a frame.
  claim every node: Node { @state_of(node).has_kept_silence((old self).state_of(node)) }
  claim @network.has_kept_order(old @network)

  // Bus claims this already, but an importer needs it here to prove that a next step never panics.
  claim @network.is_sound() and @network.is_up_to_date()

  claim if old @now + bits <= Int.max_value() {
    succeeds and @now == old @now + bits
  } else {
    fails and identical(self, old self)
  }

  end = @now.checked_add(bits) else fail OutOfTime {}
  @network.run_until(end)
  @now = @network.now
}

// Starts bringing a silenced node back, which takes at least 1,408 bits. Returns false, and does
// nothing, if the node isn't silenced or is already on its way.
pub fn Bus.restart(edit self, node: Node) -> ignorable Bool {
  require node < @node_count

  // A silenced node can always be restarted, and that brings no other node back.
  claim result == (old self).state_of(node).awaits_restart()
  claim every other: Node {
    before = (old self).state_of(other)
    identical(
      @state_of(other),
      if result and other == node { before.at(:restarting(Restart {})) } else { before },
    )
  }

  @network.restart(node)
}

// Returns what has happened since the last call, oldest first. Events pile up until they're taken.
pub fn Bus.take_events(edit self) -> List<Event> {
  claim result == old @network.events
  claim identical(@network, Network { ..old @network, events: [] })

  replace(edit @network.events, [])
}

// Whatever the noise, and whatever has been handed over, an arbitration leaves just one sender
// among the nodes that have read the same bits.
pub proof fn arbitration_leaves_one_sender(bus: Bus, a: Node, b: Node) {
  claim a == b or not bus.state_of(a).is_tied_with(bus.state_of(b))

  senders_never_tie(bus.network, a, b)
}
