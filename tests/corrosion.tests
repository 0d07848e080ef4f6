// A corroded node mustn't take the healthy ones down with it.
import boatbus { Bus, Event, Frame, Health, NodeCount, Noise }
import random
import ./helpers {
  ThreeOrMore, faultless, force_wire, misread_by, next_level, sendings, silencings, wait_for_start,
}

// Node 0 sends a frame in each period, while node 2 misreads some bits.
fn run_corroded(frames: Size, period: Size, misreads: fn(Int) -> Bool) -> Bus {
  var bus = Bus(3)
  for count in 0..frames {
    bus.send(0, Frame(0x120, [u8.wrap(count), 42]))
    for _ in 0..period {
      bus.step(if misreads(bus.now) { misread_by(2) } else { Noise {} })
    }
  }

  bus
}

test "a node that misreads at a steady interval can't hold the bus" {
  interval = each(1..40)
  expect run_corroded(50, 300, now => now % interval == 0).backlog(0) == 0
}

test "a receiver that misreads at random doesn't get a healthy sender silenced" {
  odds = each(3, 10, 30, 60, 100, 200, 300, 600, 1000)
  var rng = random.new(1)
  bus = run_corroded(10_000, 70, _ => rng.below(odds) == 0)
  expect bus.health(0).standing is not :silenced
}

// This is a minute at 250 kbit/s.
const minute = 15_000_000

// Node 0 repeats the depth, node 1 repeats this many more urgent frames, and the rest only listen.
fn bus_with_traffic(node_count: NodeCount, count: Size, data: [u8]) -> Bus {
  var bus = Bus(node_count)
  bus.repeat(0, Frame(0x120, "12345678"), lifetime: 2500, period: 2500)
  for id in 0x080..0x080 + count { bus.repeat(1, Frame(id, data), lifetime: 2500, period: 2500) }
  bus
}

// It's two thirds busy.
fn busy_bus() -> Bus { bus_with_traffic(4, count: 24, data: "12") }

// The shortest frames leave it no spare time.
fn full_bus(node_count: NodeCount) -> Bus { bus_with_traffic(node_count, count: 44, data: []) }

// The last node misreads some of the bits before `end`. Returns all that happened.
fn corrode_display(take bus: Bus, end: Int, misreads: fn(Int) -> Bool) -> List<Event> {
  for now in 0..end {
    if not misreads(now) { continue }
    bus.run(now - bus.now)
    bus.step(misread_by(bus.node_count - 1))
  }

  bus.run(end - bus.now)
  bus.take_events()
}

test "on a busy bus, a display that misreads every 833rd bit costs the depth no reading" {
  set_time_limit(120s)
  events = corrode_display(busy_bus(), minute, now => now % 833 == 0)
  expect silencings(events) == []
  expect sendings(events).count(((id, _, _)) => id == 0x120) == 6000
}

test "on a busy bus, a display that misreads at random gets nobody silenced" {
  set_time_limit(120s)
  odds = each(300, 500, 700)
  var rng = random.new(1)
  expect silencings(corrode_display(busy_bus(), minute, _ => rng.below(odds) == 0)) == []
}

test "whatever the traffic, a display that misreads at random gets nobody silenced" (
  node_count: ThreeOrMore,
  seed: Int,
) {
  set_time_limit(120s)
  var rng = random.new(seed), bus = Bus(node_count)
  var ids = List.filled_by(2048, id => id)
  rng.shuffle(edit ids)

  // A long frame among short ones is most at risk, if it has its node to itself.
  largest = [0, 0, 2, 8][rng.below(4)]
  sizes = [8] + List.filled_by(rng.below(50), _ => rng.below(largest + 1))

  // The bus is anything from quiet to overloaded.
  percent_busy = if rng.chance(0.3) { 1 + rng.below(120) } else { 70 + rng.below(30) }
  period = sizes.sum(size => 50 + 9 * size) * 100 / percent_busy
  for at, size in sizes {
    node = if at == 0 { 0 } else { 1 + rng.below(node_count - 2) }
    bus.repeat(node, Frame(ids[at], rng.bytes(size)), period, period, rng.below(period))
  }

  odds = 2 + rng.below([30, 1000, 1000, 3000][rng.below(4)])
  end = min(3000 * odds, 1_500_000)
  expect silencings(corrode_display(bus, end, _ => rng.below(odds) == 0)) == []
}

// Each of these identifiers has a stuff bit that's a one.
test "a sensor that misses the one after five zeros is silenced, and doesn't hold the bus" {
  var bus = Bus(3), zeros = 0
  bus.send(0, Frame(0x700, []))
  bus.send(2, Frame(each(0x010, 0x120, 0x1a0), []))
  for _ in 0..20_000 {
    is_missed = zeros == 5 and next_level(bus) == 1
    wire = bus.step(if is_missed { misread_by(2) } else { Noise {} })
    zeros = if wire.level == 0 { zeros + 1 } else { 0 }
  }

  expect bus.health(2).standing == :silenced
  expect bus.backlog(0) == 0
}

// Node 2 meets an error between frames, and flags it as node 0 starts. If that cost node 0 a whole
// penalty, it would be silenced.
test "a healthy sender outlasts a node whose flags keep landing on its identifier's stuff bit" {
  interval = each(17, 22)
  var bus = Bus(3)
  bus.send(0, Frame(0x011, [1, 2]))
  bus.send(2, Frame(0x010, [1, 2]))
  for now in 0..20_000 {
    bus.step(if now % interval == 0 { misread_by(2) } else { Noise {} })
  }

  expect bus.backlog(0) == 0
}

// The rest of these tests show limits that README.md gives.
test "a healthy sender is silenced if its only receiver is corroded" {
  var bus = Bus(2)

  // Each frame fails once, which costs its sender 8, and its retry gives 1 back.
  for now in 0..37 * 300 {
    if now % 300 == 0 { bus.send(0, Frame(0x120, "4.2")) }
    bus.step(if now % 300 == 30 { misread_by(1) } else { Noise {} })
  }

  expect bus.health(0).standing == :silenced
  expect bus.health(1) == Health { ..faultless, receive_faults: 1 }
}

test "a healthy sender is silenced by noise that's aimed at its frames" {
  var bus = Bus(3)
  bus.send(0, Frame(0x155, []))
  for _ in 0..32 {
    wait_for_start(edit bus)
    bus.step(Noise { forced: 1 })
  }

  expect bus.health(0).standing == :silenced
}

test "a break of 317 bits silences every node that has a frame waiting" {
  bits = each(316, 317)
  var bus = Bus(4)
  for node in 0..3 { bus.send(node, Frame(0x100 + node, [])) }
  force_wire(edit bus, 1, bits)
  bus.run(1000)
  expect silencings(bus.take_events())
    == if bits == 317 { [(0, 316), (1, 316), (2, 316)] } else { [] }
}

// Nobody answers the display's flags with zeros, so it isn't blamed for them.
test "a corroded display gets a sensor silenced if a break has left every healthy node passive" {
  var bus = Bus(3), rng = random.new(1)
  for node in 0..2 { bus.repeat(node, Frame(0x120 + node, "12345678"), 300, 300) }
  force_wire(edit bus, 1, bits: 100)
  for node in 0..2 { expect bus.health(node).standing == :passive }
  events = corrode_display(bus, 10_000, now => now >= 100 and rng.below(200) == 0)
  expect silencings(events) == [(1, 4131), (0, 8637)]
}

test "a display that misreads at a steady interval can keep hitting one sensor's frames" {
  expect silencings(corrode_display(full_bus(4), 1_000_000, now => now % 800 == 0))
    == [(0, 704_814)]
}

test "three displays that misread at random can together get a healthy sensor silenced" {
  var bus = full_bus(6), rng = random.new(1)
  for _ in 0..1_500_000 {
    bus.step(if rng.below(500) == 0 { misread_by(3 + rng.below(3)) } else { Noise {} })
  }

  expect silencings(bus.take_events()) is [(0, _)]
}
