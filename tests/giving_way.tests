// A node that loses to a zero that nobody sent has to give way to the healthy ones.
import boatbus { Bus, Frame, Health, Id, NodeSet, Noise }
import random { Rng }
import ../core/plain_wire { encode, ends_with_run }
import ./helpers {
  BadContact, ThreeOrMore, errors_of, faultless, force_wire, misread_by, next_level, sendings,
  wait_for_start,
}

test "a node that keeps misreading the first one in its identifier lets a less urgent frame by" {
  (id, sent_at) = each((0x700, 87), (0x200, 89))
  var trial = BadContact(0x120, 3)
  trial.bus.send(0, Frame(id, []))
  expect sendings(trial.run(50_000)) == [(id, sent_at, sent_at + 1)]
  expect trial.bus.backlog(2) == 1
  for node in 0..3 { expect trial.bus.health(node).send_faults == 0 }
}

test "a sluggish contact doesn't hold the bus, or get the others silenced" {
  var bus = Bus(3), level: u8 = 1
  bus.send(0, Frame(0x700, []))
  bus.send(2, Frame(0x120, []))
  for _ in 0..50_000 {
    is_missed = level == 0 and next_level(bus) == 1
    level = bus.step(if is_missed { misread_by(2) } else { Noise {} }).level
  }

  expect sendings(bus.take_events()) is [(0x700, at, _)] and at < 1000
  for node in 0..2 { expect bus.health(node).standing is not :silenced }
}

// Returns a bus just after its only node has misread this bit of its frame, and met a stuffing
// error.
fn after_false_loss(id: Id, offset: Size) -> Bus {
  var bus = Bus(1)
  bus.send(0, Frame(id, []))
  bus.run(offset)
  bus.step(misread_by(0))
  bus.run(6)
  expect errors_of(bus.take_events(), 0) == [:stuffing]
  bus
}

// A flag, a delimiter and the gap between frames.
const signal_bits = 6 + 8 + 3

test "a loser pauses for 8 bits plus its place, without the stuff bits, and at no cost" {
  place = each(1..=11)
  id = 1 << (11 - place)
  var bus = after_false_loss(id, offsets_of_ones(id)[0])
  expect wait_for_start(edit bus) == signal_bits + 8 + place
  expect bus.health(0) == Health { ..faultless, receive_faults: 1 }
}

test "another error before the pause doesn't cancel it" {
  var bus = after_false_loss(0x120, 3)

  // In bit 6 a zero is another node's flag, and in bit 16 it's a start.
  bus.run(each(0, 5, 7, 13, 14, 15))
  bus.step(misread_by(0))
  expect wait_for_start(edit bus) == signal_bits + 8 + 3
}

test "if another node starts first, the pause is over and the loser receives that frame" {
  var bus = after_false_loss(0x120, 3)
  bus.run(signal_bits + each(-1..8 + 3))
  for bit in encode(0x700, []) { expect bus.step(Noise { forced: bit }).drivers.list() == [] }
  bus.run(10)
  expect bus.take_events().map(event => event.kind) == [:received(Frame(0x700, []))]
  expect wait_for_start(edit bus) == 3
}

// Returns a bus whose only node has lost at place 1, and has read this from the wire.
fn after_losing_to(wire: [u8]) -> Bus {
  var bus = Bus(1)
  bus.send(0, Frame(0x700, []))
  for bit in wire { bus.step(Noise { forced: bit }) }
  bus
}

// A gap, the acknowledgment, another gap and the seven end bits.
const good_tail: List<u8> = [1, 0, 1, 1, 1, 1, 1, 1, 1, 1]

test "a loser pauses for an error in any bit after the checksum, up to the frame's last" {
  at = each(0..good_tail.size)
  var bus = after_losing_to(encode(0x120, []) + good_tail[..at] + [1 - good_tail[at]])
  expect errors_of(bus.take_events(), 0) == [if at == 1 { :bit } else { :form }]
  expect wait_for_start(edit bus) == signal_bits + 8 + 1
}

test "a loser pauses for a wrong checksum" {
  var wire = encode(0x120, []) + good_tail[..3]
  wire[4] = 1
  var bus = after_losing_to(wire)
  expect errors_of(bus.take_events(), 0) == [:checksum]
  expect wait_for_start(edit bus) == signal_bits + 8 + 1
}

test "a loser doesn't pause for an error after the frame, or for one in that error's flag" {
  var bus = after_losing_to(encode(0x120, []) + good_tail)
  bus.run(each(0, 1))
  for _ in 0..each(1, 2) { bus.step(misread_by(0)) }
  expect errors_of(bus.take_events(), 0).first() == :form
  expect wait_for_start(edit bus) == signal_bits
}

test "a loser doesn't pause again for a stuffing error in a later frame" {
  var bus = after_false_loss(0x120, 3)
  bus.run(signal_bits)
  force_wire(edit bus, 0, bits: 6)
  expect errors_of(bus.take_events(), 0) == [:stuffing]
  expect wait_for_start(edit bus) == signal_bits
}

// Returns a bus just after its only node has missed this many acknowledgments.
fn after_missed_acks(count: Size) -> Bus {
  var bus = Bus(1)
  bus.send(0, Frame(0x120, []))
  for _ in 0..count {
    while errors_of(bus.take_events(), 0) != [:no_ack] { bus.step() }
  }

  bus
}

// A passive flag of ones is also the first six bits of the delimiter.
const passive_signal_bits = 8 + 3

test "a sender pauses 21 bits for a missing acknowledgment, if it was passive already" {
  // The 16th makes it passive.
  (count, bits) = each((15, signal_bits), (16, signal_bits + 8), (17, passive_signal_bits + 21))
  var bus = after_missed_acks(count)
  expect wait_for_start(edit bus) == bits
}

test "another error doesn't cancel the pause for a missing acknowledgment" {
  var bus = after_missed_acks(17)
  bus.run(each(6..10))
  bus.step(misread_by(0))
  expect errors_of(bus.take_events(), 0) == [:form]
  expect wait_for_start(edit bus) == passive_signal_bits + 21
}

test "a passive sender pauses 8 bits again if its next attempt fails in another way" {
  var bus = after_missed_acks(17)
  wait_for_start(edit bus)
  bus.step(misread_by(0))
  expect wait_for_start(edit bus) == passive_signal_bits + 8
}

// Returns where an identifier's ones are on the wire, counted from the start bit.
fn offsets_of_ones(id: Id) -> List<Int> {
  wire = encode(id, [])
  unstuffed = List.filled_by(wire.size, at => at).filter(at => not ends_with_run(wire[..at], 5))
  unstuffed[1..12].filter(at => wire[at] == 1)
}

// Node 0 misreads a one of its identifier in each attempt, unless it has lost before that bit.
type FalseLoser {
  offsets: List<Int>,
  next_misread: Int = 0,
  competing: NodeSet = NodeSet {},
  // The senders of each misread bit that a healthy node was sending too.
  victims: List<NodeSet> = [],
}

fn FalseLoser.step(edit self, edit bus: Bus, edit rng: Rng) {
  is_missed = @competing.has(0) and @next_misread == bus.now and next_level(bus) == 1
  if is_missed and @competing.list() != [0] { @victims.push(@competing) }
  bus.step(if is_missed { misread_by(0) } else { Noise {} })
  for event in bus.take_events() {
    if event.kind is :started {
      @competing.mask |= event.nodes.mask
      if event.nodes.has(0) {
        @next_misread = event.at + @offsets[rng.below(@offsets.size)]
      }
    } else {
      @competing.mask &= ~event.nodes.mask
    }
  }
}

test "wherever a node keeps losing falsely, the healthy nodes' frames get their turn" (
  node_count: ThreeOrMore,
  seed: Int,
) {
  var rng = random.new(seed), bus = Bus(node_count)
  var ids = List.filled_by(2047, index => index + 1)
  rng.shuffle(edit ids)
  var offsets = offsets_of_ones(ids[0])
  if rng.chance(0.7) { offsets = [offsets[rng.below(offsets.size)]] }
  var loser = FalseLoser { offsets }

  // With a long head start, it turns the others passive.
  bus.send(0, Frame(ids[0], []))
  for _ in 0..rng.below(10_000) { loser.step(edit bus, edit rng) }

  senders = List.filled_by(1 + rng.below(12), _ => 1 + rng.below(node_count - 1))
  for node in senders { bus.send(node, Frame(ids[node], rng.bytes(rng.below(9)))) }
  deadline = bus.now + 500 * senders.size
  while senders.any(node => bus.backlog(node) > 0 and bus.health(node).standing is not :silenced) {
    // An attempt that the misread bit was part of may have to be repeated.
    expect bus.now < deadline + 200 * loser.victims.size
    loser.step(edit bus, edit rng)
  }

  // A sender only pays when the misread bit was its own too, which can get it silenced.
  for node in senders {
    expect bus.health(node).send_faults <= 8 * loser.victims.count(nodes => nodes.has(node))
  }

  expect bus.backlog(0) == 1 and bus.health(0).send_faults == 0
}
