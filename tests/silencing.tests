// Fault counts, and what they do to a node.
import boatbus { Bus, Frame, Health, Noise }
import ./helpers {
  after_failures, corrode_node_0, errors_of, faultless, force_wire, misread_by, received_by,
  sendings, silencings,
}

test "losing arbitration never counts as a fault, however often it happens" {
  var bus = Bus(2)
  bus.send(1, Frame(0x7ff, []))
  for id in 0..300 { bus.send(0, Frame(2046 - id, [])) }
  while bus.backlog(1) > 0 {
    bus.step()
    expect bus.health(0) == faultless and bus.health(1) == faultless
  }

  expect bus.take_events().count(event => event.kind is :lost_arbitration) == 300
}

test "an error costs its sender 8 and each receiver 1, and the retry gives 1 back" {
  var bus = after_failures(1)
  bus.run(12)
  expect bus.health(0).send_faults == 8 and bus.health(1).receive_faults == 1
  bus.run(200)
  expect bus.health(0).send_faults == 7 and bus.health(1) == faultless
}

test "a receiver that complains alone is blamed" {
  var bus = Bus(3)
  bus.send(0, Frame(0, []))
  bus.run(17)
  bus.step(misread_by(2))  // This is a stuff bit.
  bus.run(15)
  expect bus.health(2).receive_faults == 33 and bus.health(1).receive_faults == 1
}

test "a receiver that spoils a frame pays 32 more than the others, and its sender pays 8" {
  var bus = Bus(3)
  bus.send(0, Frame(0x120, [1]))
  bus.run(30)
  bus.step(misread_by(2))
  bus.run(200)
  expect sendings(bus.take_events()) == [(0x120, 122, 123)]
  expect bus.health(0) == Health { ..faultless, send_faults: 7 } and bus.health(1) == faultless
  expect bus.health(2) == Health { ..faultless, receive_faults: 32 }
}

test "a sender pays just 1 when a stuff bit in its identifier is overridden" {
  var bus = Bus(2)
  bus.send(0, Frame(0, []))
  bus.run(5)
  bus.step(Noise { forced: 0 })
  expect errors_of(bus.take_events(), 0) == [:stuffing]
  expect bus.health(0) == Health { ..faultless, send_faults: 1 }
}

test "a passive sender lets a less urgent frame go first" {
  var bus = after_failures(16)
  expect bus.health(0).standing == :passive
  bus.send(1, Frame(0x700, []))
  bus.run(300)
  expect received_by(bus.take_events(), 2).map(frame => frame.id) == [0x700, 0x155]
  expect bus.health(0).standing == :active
}

test "a passive receiver can't spoil the others' frames" {
  var bus = after_failures(20)
  bus.run(300)
  _ = bus.take_events()
  bus.send(1, Frame(0, []))
  bus.run(5)
  bus.step(misread_by(0))
  bus.run(100)

  events = bus.take_events()
  expect errors_of(events, 0) == [:stuffing] and errors_of(events, 1).is_empty()
  expect received_by(events, 2) == [Frame(0, [])] and received_by(events, 0).is_empty()
}

test "a node past its fault limit drives no bits, and the others carry on" (noises: List<Noise>) {
  var bus = after_failures(32)
  expect bus.take_events().any(event => event.kind is :silenced and event.nodes.list() == [0])
  bus.send(1, Frame(0x700, []))
  for _ in 0..200 { expect not bus.step().drivers.has(0) }
  expect received_by(bus.take_events(), 2) == [Frame(0x700, [])]

  for noise in noises { expect not bus.step(noise).drivers.has(0) }
  bus.run(5000)

  // In attempts 17 to 31 its flag was six ones, so the others' flags broke into its delimiter.
  expect bus.health(0) == Health { standing: :silenced, send_faults: 256, receive_faults: 15 }
  expect bus.backlog(0) == 1
}

test "a silenced node doesn't acknowledge a frame, even in a long run" {
  var bus = Bus(2)
  bus.send(0, Frame(1, []))
  force_wire(edit bus, 1, bits: 1000)
  expect bus.health(0).standing == :silenced and bus.health(1) == faultless

  bus.send(1, Frame(2, []))
  bus.run(10_000)
  expect bus.backlog(1) == 1 and errors_of(bus.take_events(), 1).first() == :no_ack
}

test "a node that's alone turns passive, but isn't silenced" {
  var bus = Bus(1)
  bus.send(0, Frame(1, []))
  bus.run(10_000)
  expect bus.health(0) == Health { standing: :passive, send_faults: 128, receive_faults: 0 }
}

test "a shorted wire silences the sender, and only makes a receiver passive" {
  var bus = Bus(2)
  bus.send(0, Frame(0x155, [0xff]))
  bus.run(12)
  force_wire(edit bus, 0, bits: 1000)
  expect bus.health(0).standing == :silenced and bus.health(1).standing == :passive
}

// Node 0 starts a frame whose last bit is 55, and the wire is then shorted for 300 bits.
fn after_short(from: Size) -> Bus {
  var bus = Bus(3)
  bus.send(0, Frame(0x120, [1]))
  bus.run(from)
  force_wire(edit bus, 0, bits: 300)
  bus.run(1000)
  bus
}

test "a short costs a node whose frame has been sent just what it costs the others" {
  var bus = after_short(from: 56)
  events = bus.take_events()
  expect sendings(events) == [(0x120, 55, 56)] and silencings(events) == []
  expect bus.health(each(0..3))
    == Health { standing: :passive, send_faults: 0, receive_faults: 257 }
}

test "a short that starts in a frame's last bit still silences its sender" {
  var bus = after_short(from: 55)
  events = bus.take_events()
  expect sendings(events) == [] and silencings(events) == [(0, 309)]
}

test "a node whose frame has been sent still pauses if a short then makes it passive" {
  var bus = Bus(3)
  bus.send(0, Frame(0x120, [1]))
  bus.run(56)
  force_wire(edit bus, 0, bits: 150)
  expect bus.health(0).standing == :passive
  bus.send(0, Frame(0x120, [2]))
  bus.send(1, Frame(0x700, []))
  bus.run(300)
  expect sendings(bus.take_events()).map(((id, _, _)) => id) == [0x120, 0x700, 0x120]
}

test "a restarted node stays off the wire for 128 gaps, and then sends what it kept" {
  var bus = after_failures(32)
  bus.run(100)
  expect not bus.restart(1)
  expect bus.restart(0)
  for _ in 0..128 * 11 {
    expect bus.health(0).standing == :silenced
    expect not bus.restart(0)
    expect bus.step().level == 1
  }

  expect bus.health(0) == faultless
  bus.run(100)
  expect received_by(bus.take_events(), 1) == [Frame(0x155, [1])]
}

test "a restarting node that misreads a bit loses only the gap that it was counting" {
  var bus = Bus(3)
  bus.send(0, Frame(0x120, [1]))
  corrode_node_0(edit bus)
  expect bus.restart(0)
  bus.run(120)
  bus.step(misread_by(0))
  bus.run(2000)

  events = bus.take_events()
  expect events.any(event => event.at == 2418 and event.kind is :rejoined)
  expect sendings(events) == [(0x120, 2474, 2475)]
}

test "a node rejoins a busy bus without disturbing it" {
  var bus = after_failures(32)
  bus.run(100)
  _ = bus.take_events()
  for _ in 0..140 { bus.send(1, Frame(0x700, [])) }
  bus.restart(0)
  bus.run(10_000)

  events = bus.take_events()
  expect not events.any(event => event.kind is :error(_))
  expect received_by(events, 2).find(Frame(0x155, [1])) == 128
}
