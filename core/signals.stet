// Error signals. A node that notices an error sends a flag of six zeros. No frame has those, so the
// other nodes notice an error too, and add their own flags. When the last flag has ended, they all
// count a delimiter of eight ones, which puts them back in step.
//
// CAN answers a zero just after a frame with an overload flag, which costs no fault, so a corroded
// node could hold the wire with those forever. Here that zero counts as an error.

part of bus

const flag_bits = 6
const delimiter_bits = 8

// The others' flags can't add this many zeros to a node's own, so it counts them as a fault.
const too_many_zeros = 8

type Signal =
  | flag(u8)
  | passive_flag(PassiveFlag)
  // The first bit after a node's own flag.
  | after_flag
  // Waiting for the others' flags to end. The u8 counts the zeros toward `too_many_zeros`.
  | other_flags(u8)
  | delimiter(u8)

// A passive node drives nothing, and its flag lasts until it has read six equal bits.
type PassiveFlag { last_bit: Bit = 1, run_length: u8 = 0, has_deferred_fault: Bool }

// Raises an error that's inside a frame, from its start bit to its last.
fn Network.raise_frame_error(edit self, nodes: Mask, error: BusError, charge: Charge = :ordinary) {
  proved require charge is not :first_to_flag

  @pauses.note_frame_error(nodes)
  @raise_error(nodes, error, charge)
}

// Has these nodes report an error, pay for it and start their flags.
fn Network.raise_error(edit self, nodes: Mask, error: BusError, charge: Charge) {
  proved require charge is not :first_to_flag
  claim if nodes == 0 { identical(self, old self) }
  claim every node: Node {
    before = (old self).state_of(node)
    after = @state_of(node)
    if has(nodes, node) { after.has_erred(before) } else { identical(after, before) }
  }

  claim every node: Node {
    (before, after) = ((old @faults).health(node), @faults.health(node))
    if has(nodes, node) and (error is not :no_ack or before.standing is :active) {
      if has(@senders, node) and charge is not :between_frames {
        after.send_faults > min(before.send_faults, 255)
      } else {
        after.receive_faults > min(before.receive_faults, 255)
      }
    }
  }

  claim every node: Node {
    has(@senders, node)
      or @faults.health(node).send_faults == (old @faults).health(node).send_faults
  }

  // An active node flags the error with zeros.
  claim every node: Node {
    before = (old self).state_of(node)
    if has(nodes, node) and before.place is :off and before.health.standing is :active {
      @state_of(node).place == :at(:signal(:flag(0)))
    }
  }

  if nodes == 0 { return }
  @report(nodes, :error(error))

  // This is read first, since the error that makes a node passive still gets a flag of zeros.
  passive = nodes & @faults.passive()

  // A node shouldn't be silenced just for being alone. So once it's passive, a missing
  // acknowledgment only counts if another node then flags the frame.
  has_deferred_fault = error is :no_ack
  @charge(if has_deferred_fault { nodes & ~passive } else { nodes }, charge)

  @enter(nodes & ~passive, :signal(:flag(0)))
  @enter(passive, :signal(:passive_flag(PassiveFlag { has_deferred_fault })))
}

inline fn Network.charge(edit self, nodes: Mask, charge: Charge) {
  @faults.charge(nodes & @senders, nodes & ~@senders, charge)
}

fn Network.read_signal(edit self, nodes: Mask, signal: Signal, bit: Bit) {
  proved require @are_moving(nodes, :signal(signal))
  claim @has_moved(old self, nodes, :signal(signal), bit)

  match signal {
    :flag(passed) => @read_flag(nodes, passed + 1, bit)
    :passive_flag(flag) => @read_passive_flag(nodes, flag, bit)
    :after_flag => @read_after_flag(nodes, bit)
    :other_flags(zeros) => @read_other_flags(nodes, zeros + 1, bit)
    :delimiter(passed) => @read_delimiter(nodes, passed + 1, bit)
  }
}

fn Network.read_flag(edit self, nodes: Mask, count: u8, bit: Bit) {
  if bit == 1 { return @raise_error(nodes, :bit, :blamed) }
  @enter(nodes, :signal(if count < flag_bits { :flag(count) } else { :after_flag }))
}

fn Network.read_passive_flag(edit self, nodes: Mask, flag: PassiveFlag, bit: Bit) {
  proved require flag.run_length < flag_bits

  if flag.has_deferred_fault and bit == 0 { @charge(nodes, :ordinary) }
  next = PassiveFlag {
    last_bit: bit,
    run_length: if bit == flag.last_bit { flag.run_length + 1 } else { 1 },
    has_deferred_fault: flag.has_deferred_fault and bit == 1,
  }

  if next.run_length < flag_bits { return @enter(nodes, :signal(:passive_flag(next))) }

  // Ones count toward the delimiter too. A frame that went on without this node ends in eight of
  // them, so the node is back in step for the next one.
  @enter(nodes, :signal(if bit == 1 { :delimiter(flag_bits) } else { :after_flag }))
}

// If the others' flags end later, this node was the first to complain, and is the likely cause.
fn Network.read_after_flag(edit self, nodes: Mask, bit: Bit) {
  if bit == 0 { @charge(nodes, :first_to_flag) }
  @read_other_flags(nodes, 1, bit)
}

fn Network.read_other_flags(edit self, nodes: Mask, count: u8, bit: Bit) {
  if bit == 1 { return @enter(nodes, :signal(:delimiter(1))) }
  if count == too_many_zeros { @charge(nodes, :blamed) }
  @enter(nodes, :signal(:other_flags(count % too_many_zeros)))
}

fn Network.read_delimiter(edit self, nodes: Mask, count: u8, bit: Bit) {
  if bit == 0 { return @raise_error(nodes, :form, :between_frames) }
  @enter(nodes, if count < delimiter_bits { :signal(:delimiter(count)) } else { :intermission(0) })
}
