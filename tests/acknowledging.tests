// An acknowledgment tells a sender that its frame has arrived, so the frame has to be received.
import boatbus { Bus, EventKind, Frame, Health, Noise }
import random
import ./helpers {
  TwoToFour, after_failures, force_wire, history, misread_by, next_level, received_by, sendings,
}

const frame = Frame(0x120, [1]) catch _ { panic("one byte fits") }

// A short leaves both nodes passive. Node 0 then starts the frame in bit 1,000, and the
// acknowledgment is bit 1,047.
fn passive_pair() -> Bus {
  var bus = Bus(2)
  force_wire(edit bus, 0, bits: 250)
  bus.run(1000 - bus.now)
  _ = bus.take_events()
  bus.send(0, frame)
  bus
}

// Returns that bus once this noise has disturbed one bit of the frame.
fn disturb_passive(at: Int, noise: Noise) -> Bus {
  var bus = passive_pair()
  bus.run(at - bus.now)
  bus.step(noise)
  bus.run(500)
  bus
}

test "a passive node that has acknowledged a frame receives it, just before it reports an error" {
  at = each(1047..=1054)
  var bus = disturb_passive(at, misread_by(1))
  events = bus.take_events()
  error: EventKind = if at == 1047 { :error(:bit) } else { :error(:form) }
  expect history(events, 1) == [(at, :received(frame)), (at, error)]
  expect sendings(events) == [(0x120, 1055, 56)]
}

test "that error costs it 1, as any other does" {
  var bus = after_failures(20, node_count: 2)
  bus.run(300)
  bus.send(1, frame)
  bus.run(each(47..=54))
  before = bus.health(0)
  bus.step(misread_by(0))
  expect before.standing == :passive and received_by(bus.take_events(), 0) == [frame]
  expect bus.health(0) == Health { ..before, receive_faults: before.receive_faults + 1 }
}

test "it doesn't receive a frame again for an error in the last bit" {
  var bus = disturb_passive(1055, misread_by(1))
  expect history(bus.take_events(), 1) == [(1054, :received(frame)), (1055, :error(:form))]
}

test "after an error just before the acknowledgment, it only receives the retry" {
  var bus = disturb_passive(1046, misread_by(1))
  expect history(bus.take_events(), 1) == [(1046, :error(:form)), (1134, :received(frame))]
}

test "if the sender meets that error too, the node receives the frame and then its retry" {
  var bus = disturb_passive(1050, Noise { forced: 0 })
  events = bus.take_events()
  expect history(events, 1)
    == [(1050, :received(frame)), (1050, :error(:form)), (1124, :received(frame))]
  expect sendings(events) == [(0x120, 1125, 126)]
}

// Whoever is in an attempt reads every bit correctly, and the others misread at random.
test "a frame that's sent has been received, if noise leaves its sender alone" (
  node_count: TwoToFour,
  seed: Int,
) {
  var rng = random.new(seed), bus = Bus(node_count)
  force_wire(edit bus, 0, bits: rng.below(250))
  bus.run(100)

  odds = 10 + rng.below(300)
  var attempting: u64 = 0, receipts = List<(Int, Frame)>()
  while bus.now < 10_000 {
    node = rng.below(node_count)
    if rng.chance(0.02) {
      bus.send(node, Frame(64 * rng.below(32) + node, rng.bytes(1)))
    }

    is_misread = rng.below(odds) == 0 and (attempting >> node) & 1 == 0
    bus.step(if is_misread { misread_by(node) } else { Noise {} })
    for event in bus.take_events() {
      attempting &= ~event.nodes.mask
      match event.kind {
        :started => attempting |= event.nodes.mask
        :received(received) => receipts.push((event.at, received))
        :sent(sent, _) =>
          expect receipts.any(((at, received)) => at >= event.at - 8 and received == sent)
        else => {}
      }
    }
  }
}

// README.md gives this as a limit.
test "a node that has missed a whole frame can forge its acknowledgment, with a start bit" {
  var bus = passive_pair()

  // Node 1 reads nothing but ones, even as it starts a frame of its own.
  while bus.now <= 1055 {
    if bus.now == 1047 { bus.send(1, Frame(0x700, [])) }
    bus.step(if next_level(bus) == 0 { misread_by(1) } else { Noise {} })
  }

  events = bus.take_events()
  expect sendings(events) == [(0x120, 1055, 56)] and received_by(events, 1) == []
}
