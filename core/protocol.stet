// What nodes drive in each phase of the protocol, and what they do with the bit that they read.
//
// Nodes that are in the same phase make up a group, and are handled together as one word.

part of bus

const end_bits = 7
const intermission_bits = 3

type Group { nodes: Mask, phase: Phase }

// A phase is named for the bit that comes next. A u8 counts the phase's bits that have passed.
type Phase =
  | idle
  | frame(Reader)
  // In these three, the frame is none if its checksum was wrong.
  | gap_before_ack(Frame?)
  | ack(Frame?)
  | gap_after_ack(Frame?)
  | frame_end(Frame, u8)
  | intermission(u8)

// Returns the nodes of a group that drive a zero during the next bit.
fn Bus.drivers_in(self, group: Group) -> Mask {
  match group.phase {
    :idle => group.nodes & @outboxes.pending
    :frame(reader) => @frame_drivers(group.nodes & @senders, reader)
    :ack(some(_)) => group.nodes & ~@senders
    else => 0
  }
}

fn Bus.frame_drivers(self, senders: Mask, reader: Reader) -> Mask {
  if senders == 0 { return 0 }
  if reader.implied_bit() is some(bit) {
    return if bit == 0 { senders } else { 0 }
  }

  if reader.position < id_bits { return @outboxes.identifiers.zeros(senders, reader.position) }

  // No two nodes share an identifier, so only one sender is left.
  if @outboxes.loaded(first(senders)).content_bit(reader.position) == 0 { senders } else { 0 }
}

// Moves nodes that were in one phase, and all read the same bit, to their next phases.
fn Bus.read_bit(edit self, nodes: Mask, phase: Phase, bit: Bit) {
  match phase {
    :idle => @read_idle(nodes, bit)
    :frame(reader) => @read_frame(nodes, reader, bit)
    :gap_before_ack(frame) => @enter(nodes, :ack(frame))
    :ack(frame) => @enter(nodes, :gap_after_ack(if bit == 0 { frame } else { none }))
    :gap_after_ack(none) => @enter(nodes, :intermission(0))
    :gap_after_ack(some(frame)) => @enter(nodes, :frame_end(frame, 0))
    :frame_end(frame, passed) => @read_frame_end(nodes, frame, passed + 1)
    :intermission(passed) => @read_intermission(nodes, passed + 1)
  }
}

// Puts nodes in a phase for the next bit, together with any others that are in it.
fn Bus.enter(edit self, nodes: Mask, phase: Phase) {
  if nodes == 0 { return }
  if edit @groups.first_where(group => group.phase == phase) is some(same) {
    same.nodes |= nodes
  } else {
    @groups.push(Group { nodes, phase })
  }
}

fn Bus.read_idle(edit self, nodes: Mask, bit: Bit) {
  @choose_senders(nodes, nodes & @outboxes.pending)
  @enter(nodes, if bit == 0 { :frame(Reader()) } else { :idle })
}

// Makes `starting` the senders of a new frame, and the rest of `nodes` its receivers.
fn Bus.choose_senders(edit self, nodes: Mask, starting: Mask) {
  @senders = (@senders & ~nodes) | starting
  @outboxes.load(starting)
  @report(starting, :started)
}

fn Bus.read_frame(edit self, nodes: Mask, reader: Reader, bit: Bit) {
  senders = nodes & @senders
  if bit == 0 and reader.is_in_arbitration() {
    @withdraw(senders & ~@frame_drivers(senders, reader))
  }

  var next = reader
  if not next.push(bit) {
    panic("a wire without noise never has six equal bits in a frame")
  }

  @enter(nodes, if next.is_done() { :gap_before_ack(next.frame()) } else { :frame(next) })
}

// The losers of an arbitration read the rest of the frame as receivers.
fn Bus.withdraw(edit self, losers: Mask) {
  @senders &= ~losers
  @report(losers, :lost_arbitration)
}

fn Bus.read_frame_end(edit self, nodes: Mask, frame: Frame, count: u8) {
  if count == end_bits - 1 { @report(nodes & ~@senders, :received(frame)) }
  if count < end_bits { return @enter(nodes, :frame_end(frame, count)) }
  if nodes & @senders != 0 { @finish_sending(nodes & @senders) }
  @enter(nodes, :intermission(0))
}

fn Bus.finish_sending(edit self, sender: Mask) {
  queued = @outboxes.finish(first(sender))
  @report(sender, :sent(queued.frame, @now + 1 - queued.queued_at))
}

fn Bus.read_intermission(edit self, nodes: Mask, count: u8) {
  @enter(nodes, if count < intermission_bits { :intermission(count) } else { :idle })
}
