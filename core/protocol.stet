// What nodes drive in each phase of the protocol, and what they do with the bit that they read.
//
// Nodes that are in the same phase make up a group, and are handled together as one word. Noise
// can split a group, and its nodes come together again once they reach the same phase.

part of bus

type Group { nodes: Mask, phase: Phase }

// A phase is named for the bit that comes next. A u8 counts the phase's bits that have passed.
type Phase =
  | idle
  | frame(Reader)
  // In these three, the frame is none if its checksum was wrong.
  | gap_before_ack(Frame?)
  | ack(Frame?)
  | gap_after_ack(Frame?)
  | frame_end(Frame, u8)
  | intermission(u8)
  // The node lets the others go first, for one of the reasons in pauses.stet.
  | pause(u8)
  | signal(Signal)
  | restarting(Restart)

fn Phase.is_in_frame(self) -> Bool {
  self is :frame(_) | :gap_before_ack(_) | :ack(_) | :gap_after_ack(_) | :frame_end(_, _)
}

// The frame that this phase's receivers acknowledge, or have acknowledged, and have yet to receive.
fn Phase.unreceived_frame(self) -> Frame? {
  match self {
    :ack(frame) | :gap_after_ack(frame) => frame
    :frame_end(frame, passed) if passed < end_bits - 1 => frame
    else => none
  }
}

// Returns the nodes of a group that drive a zero during the next bit.
fn Network.drivers_in(self, group: Group) -> Mask {
  proved require @are_sending(group.nodes & @senders, group.phase)
  claim result & ~group.nodes == 0

  match group.phase {
    :idle => group.nodes & @outboxes.pending
    :frame(reader) => @frame_drivers(group.nodes & @senders, reader)
    :ack(some(_)) => group.nodes & ~@senders
    :signal(:flag(_)) => group.nodes
    else => 0
  }
}

fn Network.frame_drivers(self, senders: Mask, reader: Reader) -> Mask {
  proved require @are_sending(senders, :frame(reader))

  // Each sender drives the next bit of the frame that it loaded.
  claim result & ~senders == 0
  claim if reader.position < id_bits and reader.implied_bit() is none {
    result == @outboxes.identifiers.zeros(senders, reader.position)
  }

  claim result == 0 or result == senders or reader.position < id_bits
  claim every node: Node {
    if has(senders, node) and @outboxes.of_node(node).loaded() is some(queued) {
      has(result, node) == (reader.next_bit(queued.frame) == 0)
    }
  }

  if senders == 0 { return 0 }
  if reader.implied_bit() is some(bit) {
    return if bit == 0 { senders } else { 0 }
  }

  if reader.position < id_bits { return @outboxes.identifiers.zeros(senders, reader.position) }

  // No two senders tie, so only one is left.
  proof one_sender_is_left(self, senders, :frame(reader))
  if @outboxes.loaded(first(senders)).content_bit(reader.position) == 0 { senders } else { 0 }
}

fn Network.read_wire(edit self, level: Bit, misread: Mask) {
  proved require @is_sound(), @now < @next_timer(), @has_dropped_all_but(0)
  claim @is_sound() and @has_only_read_bits(old self) and @now == old @now
  claim @has_kept_bit_rules(old self, level, misread)
  claim if misread == 0
      and old @groups is [group]
      and (old self).is_quiet_bit(group.nodes, group.phase, level) {
    @has_read_quiet_bit(old self, group.nodes, group.phase)
  }

  silenced = @faults.silenced()
  swap(edit @groups, edit @earlier_groups)
  @groups.clear()
  for index in 0..@earlier_groups.size {
    invariant @is_partway(old self, index, level, misread)
    invariant if index == 0 {
      identical(self, Network { ..old self, groups: [], earlier_groups: old @groups })
    }

    invariant if index == 1
        and misread == 0
        and old @groups is [group]
        and (old self).is_quiet_bit(group.nodes, group.phase, level) {
      @has_read_quiet_bit(old self, group.nodes, group.phase)
    }

    proof group_is_ready(self, old self, index, level, misread)
    Group { nodes, phase } = @earlier_groups[index]
    @read_group(nodes, phase, level, misread)
  }

  @report(@faults.silenced() & ~silenced, :silenced)
  proof advancing_makes_no_tie(old self, self, level, misread)
}

inline fn Network.read_group(edit self, nodes: Mask, phase: Phase, level: Bit, misread: Mask) {
  proved require nodes == 0 or @are_moving(nodes, phase)
  claim @now == old @now and @has_only_changed(old self, nodes)
  claim if misread == 0 { @has_moved_together(old self, nodes, phase, level) }

  claim every node: Node {
    bit = as_read(level, misread, node)
    if has(nodes, node) {
      @state_of(node).has_moved((old self).state_of(node).at(phase), bit)
    }
  }

  if nodes & ~misread != 0 { @read_bit(nodes & ~misread, phase, level) }
  if nodes & misread != 0 { @read_bit(nodes & misread, phase, 1 - level) }
}

// Moves nodes that were in one phase, and all read the same bit, to their next phases.
fn Network.read_bit(edit self, nodes: Mask, phase: Phase, bit: Bit) {
  proved require @are_moving(nodes, phase)
  claim @has_moved(old self, nodes, phase, bit)
  claim @has_moved_together(old self, nodes, phase, bit)

  match phase {
    :idle => @read_idle(nodes, bit)
    :frame(reader) => @read_frame(nodes, reader, bit)
    :gap_before_ack(_) | :gap_after_ack(_) | :frame_end(_, _) if bit == 0 =>
      @raise_late_error(nodes, phase, :form)
    :gap_before_ack(frame) => @enter(nodes, :ack(frame))
    :ack(frame) => @read_ack(nodes, frame, bit)
    :gap_after_ack(none) => @raise_frame_error(nodes, :checksum)
    :gap_after_ack(some(frame)) => @enter(nodes, :frame_end(frame, 0))
    :frame_end(frame, passed) => @read_frame_end(nodes, frame, passed + 1)
    :intermission(passed) => @read_intermission(nodes, passed + 1, bit)
    :pause(passed) => @read_pause(nodes, passed + 1, bit)
    :signal(signal) => @read_signal(nodes, signal, bit)
    :restarting(restart) => @read_restarting(nodes, restart, bit)
  }
}

// Puts nodes in a phase for the next bit, leaving out any that have just been silenced.
inline fn Network.enter(edit self, nodes: Mask, phase: Phase) {
  claim if (old self).has_placed_nobody() and nodes != 0 and nodes & @faults.passive() == 0 {
    @groups == [Group { nodes, phase }]
  }

  claim if nodes == 0 { identical(self, old self) }
  claim @has_only_changed(old self, nodes)
  claim every node: Node {
    before = (old self).state_of(node)
    if has(nodes, node) and before.place is :off {
      @state_of(node).place == if before.is_silenced() { Place.off } else { :at(phase) }
    }
  }

  @join(nodes & ~@faults.silenced(), phase)
}

inline fn Network.join(edit self, nodes: Mask, phase: Phase) {
  claim every node: Node {
    before = place_in(old @groups, old @groups.size, node)
    after = place_in(@groups, @groups.size, node)
    if has(nodes, node) { before is not :off or after == :at(phase) } else { after == before }
  } by {
    changed = (old @groups).find_where(group => group.phase == phase) else old @groups.size
    if nodes != 0 {
      place_follows_groups(old @groups, @groups, changed, old @groups.size, node)
    }
  }

  claim if (old self).has_placed_nobody() and nodes != 0 { @groups == [Group { nodes, phase }] }
  claim if nodes == 0 { @groups == old @groups }

  if nodes == 0 { return }
  if edit @groups.first_where(group => group.phase == phase) is some(same) {
    same.nodes |= nodes
  } else {
    @groups.push(Group { nodes, phase })
  }
}

fn Network.read_idle(edit self, nodes: Mask, bit: Bit) {
  proved require @are_moving(nodes, :idle)
  claim @has_moved(old self, nodes, :idle, bit)
  claim @has_moved_together(old self, nodes, :idle, bit)

  starting = nodes & @outboxes.pending

  // Most idle bits change nothing.
  if bit == 1 and starting == 0 and nodes & @senders == 0 { return @enter(nodes, :idle) }
  @choose_senders(nodes, starting)
  if bit == 0 { return @enter(nodes, :frame(Reader())) }
  @raise_frame_error(starting, :bit)
  @enter(nodes & ~starting, :idle)
}

// Makes `starting` the senders of a new frame, and the rest of `nodes` its receivers.
fn Network.choose_senders(edit self, nodes: Mask, starting: Mask) {
  proved require starting & ~(nodes & @outboxes.pending) == 0
  proved require nodes & @outboxes.outdated == 0, @now < @outboxes.postings.expiries.next

  // Every attempt starts here, and none is of a reading that has been replaced or has expired.
  claim every node: Node {
    if has(starting, node) { @outboxes.may_start(node, @now) }
  }

  // Nodes that start together never tie, whatever has been handed over.
  claim @outboxes.identifiers.are_distinct(starting)

  claim nodes & @senders == starting and @has_only_changed(old self, nodes)
  claim nodes & @pauses.giving_way() == 0
  claim @outboxes.has_only_loaded(old @outboxes, starting)
    and @are_sending(starting, :frame(Reader()))
  claim every node: Node {
    if has(starting, node) { @outboxes.of_node(node).has_loaded_first() }
  }

  claim outcomes(@events) == outcomes(old @events)
  claim every node: Node {
    before = tally_of(old @events, node)
    added = Int(has(starting, node))
    tally_of(@events, node)
      == Tally { ..before, events: before.events + added, starts: before.starts + added }
  }

  @senders = (@senders & ~nodes) | starting
  @pauses.forget(nodes)
  @outboxes.load(starting)
  @report(starting, :started)
}

// It isn't `inline`, since that slows the bits of every other phase, such as idle ones.
fn Network.read_frame(edit self, nodes: Mask, reader: Reader, bit: Bit) {
  proved require @are_moving(nodes, :frame(reader))
  claim @has_moved(old self, nodes, :frame(reader), bit)
  claim @has_moved_together(old self, nodes, :frame(reader), bit)

  // Being overridden in arbitration is no fault, wherever the zero came from.
  claim if reader.position < id_bits and reader.implied_bit() is none and bit == 0 {
    identical(@faults, old @faults)
  }

  // If a bit of the identifiers is read as it was sent, just the overridden senders withdraw, and
  // nobody counts a fault.
  claim if reader.position < id_bits and reader.implied_bit() is none {
    ids = (old @outboxes).identifiers
    contenders = nodes & old @senders
    if (bit == 0) == (ids.zeros(contenders, reader.position) != 0) {
      nodes & @senders == ids.survivors(contenders, reader.position)
        and identical(@faults, old @faults)
    }
  }

  senders = nodes & @senders
  drivers = @frame_drivers(senders, reader)
  agreeing = if bit == 0 { drivers } else { senders & ~drivers }

  // These senders have read just what they sent.
  prove are_sending_bit(@outboxes, agreeing, reader, bit)
  proof drivers_are_lower(self, senders, reader)
  prove if @is_quiet_bit(nodes, :frame(reader), bit) {
    agreeing != 0 and (agreeing == drivers or agreeing == senders)
  }

  may_be_overridden = bit == 0 and reader.is_in_arbitration()
  if may_be_overridden or agreeing == senders { return @take_bit(nodes, agreeing, reader, bit) }

  // Without noise, nodes that are in step never get here.
  prove not @is_quiet_bit(nodes, :frame(reader), bit)
  failed = senders & ~agreeing
  @raise_frame_error(failed, :bit)
  @take_bit(nodes & ~failed, agreeing, reader, bit)
}

// Adds a bit to what these nodes have read. Their senders have lost, apart from `agreeing`.
inline fn Network.take_bit(edit self, nodes: Mask, agreeing: Mask, reader: Reader, bit: Bit) {
  proved require @are_moving(nodes, :frame(reader)),
    are_sending_bit(@outboxes, agreeing, reader, bit)
  proved require agreeing & ~(nodes & @senders) == 0
  proved require agreeing == nodes & @senders
    or reader.position < id_bits
    or (reader.expects_stuff_bit() and reader.implied_bit() != bit)
  claim @has_moved(old self, nodes, :frame(reader), bit)
  claim reader.expects_stuff_bit() or identical(@faults, old @faults)
  claim if agreeing != 0 or not reader.expects_stuff_bit() { nodes & @senders == agreeing }
  claim if agreeing != 0
      and (old self).has_placed_nobody()
      and (old self).are_in_step(nodes, :frame(reader)) {
    identical(@faults, old @faults)
      and @pauses.giving_way() == (old @pauses).giving_way()
      and outcomes(@events) == outcomes(old @events)
      and @groups is [group]
      and group.nodes == nodes
      and group.phase.is_past(reader, bit)
  }

  var next = reader
  if not next.push(bit) {
    // A sender only meets this error in its identifier, as it would be a bit error anywhere else.
    return @raise_frame_error(nodes, :stuffing, :slight)
  }

  prove phase_after(next).is_past(reader, bit)
  overridden = nodes & @senders & ~agreeing
  if overridden != 0 {
    @pauses.note_loss(overridden, reader.position)
    @withdraw(overridden)
  }

  @enter(nodes, phase_after(next))
}

inline fn phase_after(reader: Reader) -> Phase {
  claim result is :frame(_) | :gap_before_ack(_) and result.is_unfinished()
  claim every frame: Frame {
    if reader.is_reading(frame) {
      result.is_sending(frame)
        and result.most_bits_left(frame) == reader.most_bits_left(frame) + claimed.tail_bits
    }
  }

  if reader.is_done() { :gap_before_ack(reader.frame()) } else { :frame(reader) }
}

// The losers of an arbitration read the rest of the frame as receivers.
fn Network.withdraw(edit self, losers: Mask) {
  @senders &= ~losers
  @report(losers, :lost_arbitration)
}

fn Network.read_ack(edit self, nodes: Mask, frame: Frame?, bit: Bit) {
  proved require @are_moving(nodes, :ack(frame))
  claim @has_moved(old self, nodes, :ack(frame), bit)
  claim @has_moved_together(old self, nodes, :ack(frame), bit)

  proof someone_receives(self, nodes, :ack(frame))
  if frame is none {
    @enter(nodes, :gap_after_ack(none))
  } else if bit == 0 {
    @faults.credit_receivers(nodes & ~@senders)
    @enter(nodes, :gap_after_ack(frame))
  } else {
    @pauses.note_missing_ack(nodes & @senders, @faults.passive())
    @raise_frame_error(nodes & @senders, :no_ack)
    spec between = self
    @raise_late_error(nodes & ~@senders, :ack(frame), :bit)
    proof moving_adds_up(old self, between, self, nodes, @senders, :ack(frame), bit)
  }
}

// Raises an error that follows the checksum. A passive node's flag can't tell the sender to try
// again, so if it has acknowledged the frame, it receives it all the same.
fn Network.raise_late_error(edit self, nodes: Mask, phase: Phase, error: BusError) {
  proved require @are_moving(nodes, phase), phase.is_in_frame(), error is :bit | :form
  claim every bit: Bit { @has_moved(old self, nodes, phase, bit) }

  if phase.unreceived_frame() is some(frame) {
    @report(nodes & ~@senders & @faults.passive(), :received(frame))
  }

  @raise_frame_error(nodes, error)
}

// Receivers accept a frame one bit before its sender does, so that it hears any of their errors.
fn Network.read_frame_end(edit self, nodes: Mask, frame: Frame, count: u8) {
  proved require count > 0, @are_moving(nodes, :frame_end(frame, count - 1))
  claim @has_moved(old self, nodes, :frame_end(frame, count - 1), 1)
  claim @has_moved_together(old self, nodes, :frame_end(frame, count - 1), 1)

  proof someone_receives(self, nodes, :frame_end(frame, count - 1))
  if count == end_bits - 1 { @report(nodes & ~@senders, :received(frame)) }
  if count < end_bits { return @enter(nodes, :frame_end(frame, count)) }
  if nodes & @senders != 0 {
    proof one_sender_is_left(self, nodes & @senders, :frame_end(frame, count))
    @finish_sending(nodes & @senders)
  }

  @enter(nodes, :intermission(0))
}

fn Network.finish_sending(edit self, sender: Mask) {
  proved require sender != 0 and sender == only(first(sender))
  proved require @outboxes.of_node(first(sender)).loaded() is not none, @now < Int.max_value()
  claim @faults.has_only_credited(old @faults, sender) and @senders == old @senders & ~sender
  claim if old @outboxes.outdated == 0 { @outboxes.outdated == 0 }
  claim @has_only_changed(old self, sender) and @has_finished(old self, sender)
  claim every node: Node {
    (after, before) = (@state_of(node), (old self).state_of(node))
    after.has_kept_frames(before)
      and after.has_recovered_by_sending(before)
      and after.tally.received == before.tally.received
      and after.tally.losses == before.tally.losses
      and after.tally.errors == before.tally.errors
      and after.tally.rejoins == before.tally.rejoins
  }

  queued = @outboxes.finish(first(sender))
  @senders &= ~sender
  @pauses.note_sent(sender)
  @faults.credit_senders(sender)
  @report(sender, :sent(queued.frame, @now + 1 - queued.queued_at))
}

fn Network.read_intermission(edit self, nodes: Mask, count: u8, bit: Bit) {
  proved require count > 0, @are_moving(nodes, :intermission(count - 1))
  claim @has_moved(old self, nodes, :intermission(count - 1), bit)
  claim @has_moved_together(old self, nodes, :intermission(count - 1), bit)

  pausing = nodes & @pauses.due(@senders, @faults.passive())
  if count < intermission_bits {
    if bit == 0 {
      @raise_error(nodes, :form, :between_frames)
    } else {
      @enter(nodes, :intermission(count))
    }
  } else if bit == 0 {
    // Another node has started one bit early. Those with a frame take that start as their own.
    @choose_senders(nodes, nodes & @outboxes.pending & ~pausing)
    @enter(nodes, :frame(Reader()))
  } else {
    // Nodes that are in step don't pause, so they stay together.
    prove if @are_in_step(nodes, :intermission(count - 1)) {
      pausing == 0 and nodes & ~pausing == nodes
    }

    @enter(pausing, :pause(0))
    @enter(nodes & ~pausing, :idle)
  }
}

fn Network.read_pause(edit self, nodes: Mask, count: u8, bit: Bit) {
  proved require count > 0, @are_moving(nodes, :pause(count - 1))
  claim @has_moved(old self, nodes, :pause(count - 1), bit)

  if bit == 1 {
    waiting = @pauses.longer_than(nodes, count)
    @enter(waiting, :pause(count))
    return @enter(nodes & ~waiting, :idle)
  }

  @choose_senders(nodes, 0)
  @enter(nodes, :frame(Reader()))
}
