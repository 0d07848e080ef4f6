// The nodes that lost the arbitration of their latest frame, and where they lost it.
//
// A node that misreads a one in its identifier withdraws, and then meets an error, since nobody is
// left sending or it has misread the winner. It can't tell that from a winner that failed, so every
// loser that meets an error in that frame gives way. The last to withdraw waits longest.
//
// A node that misreads another's zero as its own one wins falsely. If the others are passive, all
// that it notices is a missing acknowledgment. So a passive sender that misses one counts as having
// lost two places after the identifier, and waits longer than any true loser. One place would tie
// with the last loser, which meets a wrong checksum in the bit after the acknowledgment.
import ./arbitration { IdPosition }
import ./frame { id_bits }
import ./nodes { Mask }

// The bits of the identifier, and two places after them.
pub const places = id_bits + 2

pub type Losers {
  // Plane k has the nodes that lost at position k of the identifier, or later, so plane 0 has all.
  planes: [Mask; places],
  // The losers that went on to meet an error in that frame.
  pub readonly giving_way: Mask = 0,
}

pub fn Losers.new() -> Losers { Losers { planes: [0; places] } }

pub fn Losers.add(edit self, nodes: Mask, position: IdPosition) {
  for k in 0..=position { @planes[k] |= nodes }
}

pub fn Losers.note_error(edit self, nodes: Mask) { @giving_way |= nodes & @planes[0] }

pub fn Losers.add_unacknowledged(edit self, nodes: Mask) {
  for k in 0..places { @planes[k] |= nodes }
  @giving_way |= nodes
}

// Returns the nodes that give way for more than this many bits beyond a passive sender's pause.
pub fn Losers.waiting_after(self, extra_bits: Size) -> Mask {
  if extra_bits < places { @giving_way & @planes[extra_bits] } else { 0 }
}

// These nodes are done with their latest frame, and with any pause after it.
pub fn Losers.forget(edit self, nodes: Mask) {
  for k in 0..places { @planes[k] &= ~nodes }
  @giving_way &= ~nodes
}
