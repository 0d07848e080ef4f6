// The fault counts that take a failing node off the wire. Each node has one count for the errors
// that it meets as a sender, and one for those that it meets as a receiver.
import ./counters { Counters }
import ./nodes { Mask, Node, has }

// What a node pays for. `Faults.charge` has the costs.
pub type Charge =
  // It has noticed an error. A receiver pays less, as it's seldom the cause.
  | ordinary
  // A sender's stuff bit may have met the flag of a corroded node that was still between frames,
  // and paid only 1 for that. At the ordinary cost, the healthy sender would be silenced first.
  | slight
  // No frame was spoiled, so a sender whose attempt has failed pays as a receiver.
  | between_frames
  // It has probably caused the error.
  | blamed
  // It flagged an error before anyone else. Receivers work their faults off on everybody's short
  // frames, so at a sender's cost they'd outlast the sender of a long one.
  | first_to_flag

pub type Standing =
  // The node signals an error with zeros, which spoil the frame for everyone.
  | active
  // One of its counts is over 127. It signals with ones, and pauses after each frame that it sends.
  | passive
  // Its count as a sender is over 255, which is the fault limit. It drives no bits.
  | silenced

pub data Health { standing: Standing, send_faults: Int, receive_faults: Int }

pub type Faults { sending: Counters, receiving: Counters }

pub fn Faults.new() -> Faults {
  claim result.passive() == 0
  claim every node: Node {
    result.health(node).send_faults == 0 and result.health(node).receive_faults == 0
  }

  Faults { sending: Counters(), receiving: Counters() }
}

pub fn Faults.silenced(self) -> Mask { @sending.over_255() }

// The nodes that aren't active, including those that are silenced.
pub fn Faults.passive(self) -> Mask {
  claim @silenced() & ~result == 0

  @sending.over_127() | @receiving.over_127()
}

pub fn Faults.health(self, node: Node) -> Health {
  claim (result.standing is :silenced) == (result.send_faults > 255)
  claim (result.standing is :active) == (result.send_faults <= 127 and result.receive_faults <= 127)
  claim has(@silenced(), node) == (result.standing is :silenced)
  claim has(@passive(), node) == (result.standing is not :active)

  var standing = Standing.active
  if has(@passive(), node) { standing = :passive }
  if has(@silenced(), node) { standing = :silenced }
  Health { standing, send_faults: @sending.get(node), receive_faults: @receiving.get(node) }
}

pub fn Faults.charge(edit self, senders: Mask, receivers: Mask, charge: Charge) {
  // Only these nodes pay, and only the senders among them pay as senders.
  claim every node: Node {
    (before, after) = ((old self).health(node), @health(node))
    (has(senders, node) or has(receivers, node) or after == before)
      and (has(senders, node) or after.send_faults == before.send_faults)
      and before.send_faults <= after.send_faults <= before.send_faults + 8
  }

  // Each of them does pay, unless its count has stopped, or it's a sender that was first to flag.
  claim every node: Node {
    (before, after) = ((old self).health(node), @health(node))
    if has(senders, node) and charge is not :between_frames {
      charge is :first_to_flag or after.send_faults > min(before.send_faults, 255)
    } else if has(senders, node) or has(receivers, node) {
      after.receive_faults > min(before.receive_faults, 255)
    }
  }

  match charge {
    :ordinary => @add(senders, 8, receivers, 1)
    :slight => @add(senders, 1, receivers, 1)
    :between_frames => @receiving.add(senders | receivers, 1)
    :blamed => @add(senders, 8, receivers, 8)
    :first_to_flag => @receiving.add(receivers, 32)
  }
}

inline fn Faults.add(
  edit self,
  senders: Mask,
  send_faults: u8,
  receivers: Mask,
  receive_faults: u8,
) {
  @sending.add(senders, send_faults)
  @receiving.add(receivers, receive_faults)
}

// A sender with no faults as a sender works off those that it has as a receiver, since there may
// be no frames for it to receive.
pub fn Faults.credit_senders(edit self, senders: Mask) {
  claim @has_only_credited(old self, senders)
  claim every node: Node {
    if has(senders, node) {
      @health(node).all_faults() == max((old self).health(node).all_faults() - 1, 0)
    }
  }

  @receiving.decrement(senders & ~@sending.over_0())
  @sending.decrement(senders)
}

// CAN makes a passive receiver active again after one good frame. A corroded one could then spoil
// every other frame, and it would be the healthy sender that was silenced.
pub fn Faults.credit_receivers(edit self, receivers: Mask) {
  claim @has_only_credited(old self, receivers)

  @receiving.decrement(receivers)
}

// Whether no count has risen, and only those of `nodes` may have fallen.
pub spec fn Faults.has_only_credited(self, before: Faults, nodes: Mask) -> Bool {
  (every active: Mask {
    if active & before.passive() == 0 { active & @passive() == 0 }
  })
    and every node: Node {
      @health(node).is_no_worse(before.health(node))
        and (has(nodes, node) or @health(node) == before.health(node))
    }
}

internal spec fn Health.all_faults(self) -> Int { @send_faults + @receive_faults }

internal spec fn Health.is_no_worse(self, before: Health) -> Bool {
  @send_faults <= before.send_faults and @receive_faults <= before.receive_faults
}

pub fn Faults.clear(edit self, nodes: Mask) {
  @sending.clear(nodes)
  @receiving.clear(nodes)
}
