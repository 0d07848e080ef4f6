// A passive node that misreads a bit has to get back in step, however busy the bus is.
import boatbus { Bus, Frame, Health, NodeCount, Noise }
import random
import ../core/plain_wire { encode }
import ./helpers {
  ThreeOrMore, after_failures, faultless, force_wire, misread_by, next_level, received_by, sendings,
}

// Returns an idle bus on which only node 0 is passive.
fn with_passive_receiver(node_count: NodeCount) -> Bus {
  var bus = Bus(node_count)
  for _ in 0..250 {
    bus.step(if next_level(bus) == 1 { misread_by(0) } else { Noise {} })
  }

  bus.run(300)
  expect bus.health(0) == Health { standing: :passive, send_faults: 0, receive_faults: 257 }
  bus
}

// Node 0 misreads this bit of node 1's thousand frames, and then queues a more urgent one.
fn after_misreading(bit: Size) -> Bus {
  var bus = with_passive_receiver(3)
  for _ in 0..1000 { bus.send(1, Frame(0x700, [])) }
  bus.run(bit)
  bus.step(misread_by(0))
  bus.send(0, Frame(0x155, []))
  bus.run(60_000)
  bus
}

test "a passive node that misreads one bit misses just that frame, and sends its own next" {
  var bus = after_misreading(9)
  events = bus.take_events()
  expect sendings(events)[1] == (0x155, 645, 86)
  expect received_by(events, 0).size == 999 and bus.health(0) == faultless
}

test "whichever bit of a frame it misreads, at most two frames go before its own" {
  var bus = after_misreading(each(0..encode(0x700, []).size + 10))
  expect sendings(bus.take_events())[..3].any(((id, _, _)) => id == 0x155)
}

test "a passive flag of ones counts toward the delimiter, and one of zeros doesn't" {
  (level, ones_left) = each((u8(1), 2), (u8(0), 8))
  var bus = with_passive_receiver(1)
  force_wire(edit bus, 0, bits: 6)
  force_wire(edit bus, level, bits: 6)
  bus.send(0, Frame(0x155, []))
  for _ in 0..ones_left + 3 { expect bus.step().level == 1 }
  expect bus.step().level == 0
}

test "on any busy bus, one misread bit keeps a passive node out for at most two frames" (
  node_count: ThreeOrMore,
  is_passive_as_sender: Bool,
  seed: Int,
) {
  var rng = random.new(seed)
  var bus = if is_passive_as_sender {
    after_failures(20, node_count)
  } else {
    with_passive_receiver(node_count)
  }

  bus.run(300)
  for _ in 0..20 {
    node = 1 + rng.below(node_count - 1)
    data = rng.bytes(rng.below(9)).map(byte => [byte, byte, 0, 0xff][rng.below(4)])
    bus.send(node, Frame(0x200 + 64 * rng.below(24) + node, data))
  }

  bus.run(rng.below(400))
  _ = bus.take_events()
  bus.step(misread_by(0))
  urgent = rng.below(0x200)
  bus.send(0, Frame(urgent, []))
  bus.run(5000)

  events = bus.take_events()
  sent = sendings(events).map(((id, _, _)) => id)
  later = sent[3..]
  expect sent[..3].has(urgent)
  expect received_by(events, 0).map(frame => frame.id).last_items(later.size) == later
}
