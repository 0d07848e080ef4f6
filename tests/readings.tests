// Posting readings, and when they're dropped.
import boatbus { Bus, Event, Frame, IdTaken, Lifetime, NodeSet, WrongKind }
import ./helpers { after_failures, fates, faultless, history, misread_by, reading, received_by }

// Returns a bus on which node 1's reading is about to lose, in bit 3. The bus is free in bit 51.
fn behind_0x080(lifetime: Lifetime = 1000) -> Bus {
  var bus = Bus(3)
  bus.send(0, Frame(0x080, []))
  bus.post(1, reading(1), lifetime)
  bus
}

test "posting replaces a waiting reading at once" {
  var bus = behind_0x080()
  bus.run(20)
  expect bus.take_events().any(event => event.at == 3 and event.kind is :lost_arbitration)
  bus.post(1, reading(2), 1000)
  expect fates(bus.take_events(), 1) == [(1, 20, :dropped(:replaced))] and bus.backlog(1) == 1

  bus.run(2000)
  events = bus.take_events()
  expect fates(events, 1) == [(2, 105, :sent_after(86))]
  for node in 0..3 {
    expect not received_by(events, node).has(reading(1)) and bus.health(node) == faultless
  }
}

// Returns a bus that's 20 bits into node 0's reading.
fn partway(lifetime: Lifetime) -> Bus {
  var bus = Bus(2)
  bus.post(0, reading(1), lifetime)
  bus.run(20)
  bus
}

test "a reading that has started runs on, and only the newest waits behind it" {
  var bus = partway(each(5, 1000))
  bus.post(0, reading(2), 1000)
  bus.run(10)
  bus.post(0, reading(3), 1000)
  expect fates(bus.take_events(), 0) == [(2, 30, :dropped(:replaced))] and bus.backlog(0) == 2
  bus.run(2000)
  expect fates(bus.take_events(), 0) == [(1, 55, :sent_after(56)), (3, 113, :sent_after(84))]
}

test "a replaced reading is dropped in the bit in which it meets an error" {
  var bus = partway(each(5, 1000))
  bus.post(0, reading(2), 1000)
  bus.run(5)
  bus.step(misread_by(0))
  expect fates(bus.take_events(), 0) == [(1, 25, :dropped(:replaced))]
  bus.run(2000)
  expect fates(bus.take_events(), 0) == [(2, 98, :sent_after(79))]
  expect bus.health(0).send_faults == 7
}

test "a replaced reading is dropped in the bit in which it loses" {
  var bus = behind_0x080()
  bus.run(each(1..=3))
  bus.post(1, reading(2), 1000)
  bus.run(2000)
  expect fates(bus.take_events(), 1) is [(1, 3, :dropped(:replaced)), (2, 105, :sent_after(_))]
}

test "a reading expires as the bit after its lifetime begins, and nobody starts in that bit" {
  var bus = behind_0x080(51)
  bus.run(51)
  expect fates(bus.take_events(), 1) == [] and bus.backlog(1) == 1
  expect bus.step().level == 1
  expect bus.take_events()
    == [Event { at: 51, nodes: NodeSet.of([1]), kind: :dropped(reading(1), :expired) }]
  expect bus.is_settled()
}

test "a reading that starts in the last bit of its lifetime is sent" {
  var bus = behind_0x080(52)
  bus.run(2000)
  expect fates(bus.take_events(), 1) == [(1, 106, :sent_after(107))]
}

test "a reading that loses is dropped in that bit if its lifetime is over, or else waits again" {
  lifetime = each(1..=5)
  var bus = behind_0x080(lifetime)
  bus.run(2000)
  events = bus.take_events()
  expect fates(events, 1) == [(1, max(lifetime, 3), :dropped(:expired))]
  expect received_by(events, 1) == [Frame(0x080, [])]
}

test "a reading that meets an error is dropped in that bit if its lifetime is over" {
  lifetime = each(5, 25, 26)
  var bus = partway(lifetime)
  bus.run(5)
  bus.step(misread_by(0))
  bus.run(2000)
  expect fates(bus.take_events(), 0) == [(1, max(lifetime, 25), :dropped(:expired))]
}

test "a reading that's dropped for an error in its last bit has been received all the same" {
  var bus = Bus(3)
  bus.post(0, reading(1), 10)
  bus.run(55)
  bus.step(misread_by(0))
  bus.run(2000)

  events = bus.take_events()
  for node in 1..3 {
    expect received_by(events, node) == [reading(1)]
    expect history(events, node)[0] == (54, :received(reading(1)))
  }

  expect fates(events, 0) == [(1, 55, :dropped(:expired))]
  expect bus.health(0).send_faults == 8
}

test "a reading that fails was replaced, even if the newer one has expired" {
  var bus = partway(each(5, 1000))
  bus.post(0, reading(2), 1)
  bus.run(5)
  bus.step(misread_by(0))
  bus.run(2000)
  expect fates(bus.take_events(), 0) == [(2, 21, :dropped(:expired)), (1, 25, :dropped(:replaced))]
}

test "a reading's lifetime counts from its own posting, whatever the one before it had left" {
  var bus = behind_0x080(each(20, 21, 1000))
  bus.run(20)
  bus.post(1, reading(2), 10)
  bus.run(2000)
  expect fates(bus.take_events(), 1) == [(1, 20, :dropped(:replaced)), (2, 30, :dropped(:expired))]
}

test "a reading expires on a node that's silenced or restarting, and an ordinary frame stays" {
  var bus = after_failures(32)
  expect bus.health(0).standing == :silenced
  if each(false, true) { expect bus.restart(0) }
  bus.post(0, reading(1), 500)
  bus.run(1000)
  expect fates(bus.take_events(), 0) == [(1, bus.now - 500, :dropped(:expired))]
  expect bus.backlog(0) == 1
}

test "a node's readings and ordinary frames go out by identifier, and the latter keep their order" {
  var bus = Bus(2)
  for byte in [u8(1), 2, 3] {
    bus.send(0, Frame(0x200, [byte]))
    for id in [0x7ff, 0x000] { bus.post(0, Frame(id, [byte]), 1000) }
  }

  bus.run(1000)
  expect received_by(bus.take_events(), 1).map(frame => (frame.id, frame.data()[0]))
    == [(0x000, 3), (0x200, 1), (0x200, 2), (0x200, 3), (0x7ff, 3)]
}

test "an identifier keeps its node and its kind, and a refusal changes nothing" {
  var bus = behind_0x080()
  bus.run(each(0, 20, 2000))
  var untouched = copy bus
  expect bus.post(0, Frame(0x080, []), 1000) fails WrongKind { id: 0x080, carries: :ordinary }
  expect bus.send(1, reading(2)) fails WrongKind { id: 0x120, carries: :reading }
  expect bus.post(2, Frame(0x080, []), 1000) fails IdTaken { id: 0x080, owner: 0 }
  expect bus.post(2, reading(2), 1000) fails IdTaken { id: 0x120, owner: 1 }
  expect bus.send(2, reading(2)) fails IdTaken { id: 0x120, owner: 1 }

  bus.run(2000)
  untouched.run(2000)
  expect bus.take_events() == untouched.take_events()
}
