// When the bounds on waits apply again after errors, and why they don't any sooner.
import boatbus { Bus, Event, Frame, Health, Id, Message, Noise, Schedule }
import ./helpers {
  after_failures, corrode_node_0, fates, force_wire, misread_by, reading, sendings,
}

fn longest_wait(events: [Event], id: Id) -> Int {
  waits = events.filter_map(event => {
    if event.kind is :sent(frame, wait) and frame.id == id { wait } else { none }
  })

  waits.max() else panic("no such frame was sent")
}

const compass = Message { id: 0x100, size: 8, period: 2500 }
const depth = Message { id: 0x120, size: 8, period: 25_000 }

// Runs for one of the compass's periods. Node 0 is the compass, and node 1 the depth sounder.
fn sail(edit bus: Bus) {
  bus.send(0, Frame(compass.id, "heading!"))
  if bus.now % depth.period == 0 { bus.send(1, Frame(depth.id, "4.2 m")) }
  bus.run(compass.period)
}

test "the frames that a silenced node kept hold up the others, until the bus has settled" {
  schedule = Schedule([compass, depth])
  var bus = after_failures(32)
  bus.run(depth.period - bus.now)

  // They're in nobody's way while it's silenced.
  expect bus.is_settled()
  while bus.now < 75_000_000 { sail(edit bus) }
  expect longest_wait(bus.take_events(), depth.id) <= schedule.wait_bound(depth.id)

  expect bus.restart(0) and not bus.is_settled()
  sail(edit bus)
  expect [0, 1, 2].all(node => bus.health(node).standing is :active) and not bus.is_settled()
  while not bus.is_settled() { sail(edit bus) }
  expect longest_wait(bus.take_events(), depth.id) > 3_000_000

  for _ in 0..100 { sail(edit bus) }
  events = bus.take_events()
  for id in [compass.id, depth.id] { expect longest_wait(events, id) <= schedule.wait_bound(id) }
}

// README.md gives this as a limit.
test "a rejoined node's old frames can make another node lose readings" {
  var bus = Bus(3)
  for _ in 0..1000 { bus.send(0, Frame(0x080, [])) }
  corrode_node_0(edit bus)
  bus.repeat(1, reading(1), lifetime: 2500, period: 2500)
  expect bus.restart(0)
  bus.run(100_000)

  events = bus.take_events()
  expect sendings(events).count(((id, _, _)) => id == 0x080) == 1000 and bus.backlog(0) == 0
  outcomes = fates(events, 1).map(fate => fate.2)
  expect outcomes.count(fate => fate is :sent_after(_)) == 21
  expect outcomes.count(fate => fate == :dropped(:replaced)) == 19 and outcomes.size == 40
}

test "a bus isn't settled during an error signal, which a frame would wait for" {
  var bus = Bus(2)
  bus.step(Noise { forced: 0 })
  bus.run(7)
  expect not bus.is_settled()

  bus.send(0, Frame(1, []))
  bus.run(200)
  schedule = Schedule([Message { id: 1, size: 0, period: 1000 }])
  expect longest_wait(bus.take_events(), 1) > schedule.wait_bound(1)
  expect bus.is_settled()
}

test "a bus isn't settled while a node is passive, since it pauses between its frames" {
  var bus = after_failures(17)
  bus.run(1000)
  expect bus.backlog(0) == 0 and not bus.is_settled()

  for _ in 0..8 { bus.send(0, Frame(1, [])) }
  bus.run(1000)
  schedule = Schedule([Message { id: 1, size: 0, period: 1000, jitter: 7000 }])
  expect longest_wait(bus.take_events(), 1) > schedule.wait_bound(1)
  expect bus.is_settled()
}

// README.md gives this as a limit.
test "a passive sender that has handed over its only identifier keeps the bus from settling" {
  var bus = Bus(3)
  bus.repeat(0, reading(1), lifetime: 2500, period: 2500)
  for _ in 0..47 { bus.step(misread_by(0)) }
  bus.hand_over(0, 0x120, to: 1)
  bus.run(100_000 - bus.now)
  expect bus.health(0) is Health { standing: :passive, send_faults: 159, .. }
  expect not bus.restart(0) and not bus.is_settled()

  for _ in 0..31 { bus.send(0, Frame(0x700, [])) }
  bus.run(2400)
  expect bus.health(0).send_faults == 128 and not bus.is_settled()

  bus.send(0, Frame(0x700, []))
  bus.run(100)
  expect bus.health(0) is Health { standing: :active, send_faults: 127, .. } and bus.is_settled()
}

fn send_one(edit bus: Bus) {
  bus.send(0, Frame(0x001, []))
  bus.run(200)
}

test "after a short, the only sender recovers as its receiver does, and the bus settles" {
  var bus = Bus(2)
  force_wire(edit bus, 0, bits: 250)
  for rounds in 0..=129 {
    passive = Health { standing: :passive, send_faults: 0, receive_faults: 257 - rounds }
    expect bus.health(0) == passive and bus.health(1) == passive and not bus.is_settled()
    send_one(edit bus)
  }

  active = Health { standing: :active, send_faults: 0, receive_faults: 127 }
  expect bus.health(0) == active and bus.health(1) == active and bus.is_settled()
}

test "a frame that's sent takes 1 from the count as a sender, or else from that as a receiver" {
  var bus = Bus(2)
  for _ in 0..5 {
    bus.step(Noise { forced: 0 })
    bus.run(100)
  }

  // It pays 1 as a sender for a stuff bit in its identifier.
  bus.send(0, Frame(0x001, []))
  bus.run(5)
  bus.step(Noise { forced: 0 })
  expect bus.health(0) == Health { standing: :active, send_faults: 1, receive_faults: 5 }

  bus.run(200)
  for receive_faults in [5, 4, 3, 2, 1, 0, 0] {
    expect bus.health(0) == Health { standing: :active, send_faults: 0, receive_faults }
    send_one(edit bus)
  }
}

test "a new bus is settled, unless there's nobody to acknowledge a frame" {
  node_count = each(0, 1, 2, 64)
  expect Bus(node_count).is_settled() == (node_count >= 2)
}
