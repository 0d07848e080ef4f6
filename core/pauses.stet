// Why a node pauses before it starts a frame, and for how long. A pause follows the intermission,
// and lets the other nodes go first. There are three reasons for one.
import ./arbitration { IdPosition }
import ./frame { id_bits }
import ./nodes { Mask }

// A passive node pauses after each attempt, whether that failed or its frame was sent.
const sender_pause = 8

// A node that misreads a one in its identifier withdraws, and then meets an error, since nobody is
// left sending or it has misread the winner. It can't tell that from a winner that failed, so every
// loser that meets an error in that frame pauses. The last to withdraw waits longest.
fn loser_pause(position: IdPosition) -> Int { sender_pause + 1 + position }

// A node that misreads another's zero as its own one wins falsely. If the others are passive, all
// that it notices is a missing acknowledgment. So a passive sender that misses one waits two bits
// longer than any loser. One bit would tie with the last loser, which meets a wrong checksum in the
// bit after the acknowledgment.
const unacknowledged_pause = 21

pub const longest_pause = unacknowledged_pause

// How each node's latest frame went, as far as that decides its pause.
pub type Pauses {
  // The nodes that sent it.
  sent: Mask = 0,
  // The nodes that lost its arbitration. Plane k has those whose pause would be more than k bits
  // longer than a sender's, so plane 0 has them all.
  losers: [Mask; id_bits],
  // The losers that went on to meet an error in it.
  erring_losers: Mask = 0,
  // The senders that were already passive when they missed its acknowledgment.
  unacknowledged: Mask = 0,
}

pub fn Pauses.new() -> Pauses { Pauses { losers: [0; id_bits] } }

// Returns the nodes that have to pause. `senders` have started their latest frame, and have neither
// lost nor sent it.
pub fn Pauses.due(self, senders: Mask, passive: Mask) -> Mask {
  ((senders | @sent) & passive) | @giving_way()
}

// Returns the nodes that owe one of the two longer pauses, even if they're active.
pub fn Pauses.giving_way(self) -> Mask { @erring_losers | @unacknowledged }

// Returns those of the pausing nodes whose pause is longer than this.
pub fn Pauses.longer_than(self, pausing: Mask, bits: Size) -> Mask {
  claim result & ~pausing == 0 and if bits >= longest_pause { result == 0 }

  if bits < sender_pause { return pausing }
  if bits >= unacknowledged_pause { return 0 }
  late_losers = @losers.get(bits - sender_pause) else return pausing & @unacknowledged
  pausing & (@unacknowledged | (late_losers & @erring_losers))
}

pub fn Pauses.note_sent(edit self, nodes: Mask) { @sent |= nodes }

pub fn Pauses.note_loss(edit self, nodes: Mask, position: IdPosition) {
  for k in 0..loser_pause(position) - sender_pause { @losers[k] |= nodes }
}

pub fn Pauses.note_frame_error(edit self, nodes: Mask) { @erring_losers |= nodes & @losers[0] }

pub fn Pauses.note_missing_ack(edit self, senders: Mask, passive: Mask) {
  @unacknowledged |= senders & passive
}

// These nodes are done with their latest frame, and with any pause after it.
pub fn Pauses.forget(edit self, nodes: Mask) {
  @sent &= ~nodes
  for k in 0..id_bits { @losers[k] &= ~nodes }
  @erring_losers &= ~nodes
  @unacknowledged &= ~nodes
}
