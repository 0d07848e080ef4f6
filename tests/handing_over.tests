// Handing an identifier over to a spare instrument.
import boatbus {
  AlreadyRepeating, Bus, Frame, IdTaken, NodeSet, Noise, NotOwner, NotRepeating, Standing,
  StillQueued, WrongKind,
}
import random
import ../core/plain_wire { encode }
import ./helpers {
  Fate, after_failures, corrode_node_0, fates, faultless, history, misread_by, reading, received_by,
  sendings,
}

fn silence_node_0(edit bus: Bus) {
  corrode_node_0(edit bus)
  expect bus.take_events().any(event => event.at == 142 and event.kind is :silenced)
}

test "an identifier belongs to the new node, and keeps its kind, until it's handed back" {
  var bus = Bus(3)
  bus.send(0, reading(1))
  bus.run(100)
  expect fates(bus.take_events(), 0) == [(1, 55, :sent_after(56))]

  bus.hand_over(0, 0x120, to: 1)
  expect bus.now == 100 and bus.take_events() == [] and bus.is_settled()
  expect bus.send(0, reading(2)) fails IdTaken { id: 0x120, owner: 1 }
  expect bus.post(1, reading(2), 500) fails WrongKind { id: 0x120, carries: :ordinary }
  expect bus.hand_over(0, 0x120, to: 2) fails NotOwner { id: 0x120, node: 0 }
  bus.send(1, reading(2))
  bus.run(100)
  events = bus.take_events()
  expect fates(events, 1) == [(2, 154, :sent_after(55))]
  for node in [0, 2] { expect received_by(events, node) == [reading(2)] }

  bus.hand_over(1, 0x120, to: 0)
  bus.send(0, reading(3))
  bus.run(100)
  expect fates(bus.take_events(), 0) == [(3, 254, :sent_after(55))]
}

test "a repeat goes with its identifier, and only the new node can change or stop it" {
  var bus = Bus(3)
  bus.repeat(0, reading(1), lifetime: 500, period: 1000, delay: 100)
  bus.run(700)
  bus.hand_over(0, 0x120, to: 1)
  expect bus.change_repeat(0, reading(2)) fails NotRepeating { id: 0x120, node: 0 }
  expect bus.stop_repeat(0, 0x120) fails NotRepeating { id: 0x120, node: 0 }
  expect bus.post(1, reading(2), 500) fails AlreadyRepeating { id: 0x120 }
  bus.run(800)
  bus.change_repeat(1, reading(2))
  bus.run(1000)
  bus.stop_repeat(1, 0x120)
  bus.run(10_000)

  events = bus.take_events()
  expect fates(events, 0) == [(1, 155, :sent_after(56))]
  expect fates(events, 1) == [(1, 1155, :sent_after(56)), (2, 2154, :sent_after(55))]
  expect fates(events, 2) == []
}

test "a spare takes over from a silenced sensor, which sends nothing once it has rejoined" {
  var bus = Bus(3)
  bus.repeat(0, reading(1), lifetime: 2000, period: 2500)
  silence_node_0(edit bus)
  bus.run(3600)
  bus.hand_over(0, 0x120, to: 1)
  expect bus.health(0).send_faults == 256
  bus.run(1400)
  expect bus.restart(0)
  bus.run(3000)

  events = bus.take_events()
  expect events.any(event => event.at == 7407 and event.kind is :rejoined)
  expect fates(events, 0) == [(1, 2000, :dropped(:expired)), (1, 4500, :dropped(:expired))]
  expect fates(events, 1) == [(1, 5055, :sent_after(56)), (1, 7555, :sent_after(56))]
}

test "a repeat can be handed to a silenced node, and back" {
  var bus = Bus(3)
  bus.send(0, Frame(0x080, []))
  silence_node_0(edit bus)
  bus.repeat(1, reading(1), lifetime: 500, period: 1000, delay: 100)
  bus.hand_over(1, 0x120, to: 0)
  bus.run(1000)
  bus.hand_over(0, 0x120, to: 1)
  bus.run(1000)

  events = bus.take_events()
  expect fates(events, 0) == [(1, 1600, :dropped(:expired))]
  expect fates(events, 1) == [(1, 2155, :sent_after(56))]
}

test "a passive or restarting node can take an identifier and give it back, at no cost" {
  (failures, standing) = each((16, Standing.passive), (32, Standing.silenced))
  var bus = after_failures(failures)
  bus.restart(0)
  before = bus.health(0)
  expect before.standing == standing
  bus.repeat(1, reading(1), lifetime: 500, period: 1000, delay: 100)
  bus.hand_over(1, 0x120, to: 0)
  bus.change_repeat(0, reading(2))
  bus.hand_over(0, 0x120, to: 2)
  expect bus.health(0) == before
  bus.run(1000)
  expect fates(bus.take_events(), 2) is [(2, _, :sent_after(_))]
}

test "a hand-over doesn't disturb the old node's frame with another identifier" {
  var bus = Bus(3)
  bus.send(0, reading(1))
  bus.run(100)
  bus.send(0, Frame(0x080, []))
  bus.run(20)
  _ = bus.take_events()
  bus.hand_over(0, 0x120, to: 1)
  bus.send(1, reading(2))
  bus.run(200)
  expect sendings(bus.take_events()) == [(0x080, 147, 48), (0x120, 205, 86)]
  expect bus.send(1, Frame(0x080, [])) fails IdTaken { id: 0x080, owner: 0 }
}

test "only the owner can hand an identifier over, even to itself" {
  var bus = Bus(3)
  expect bus.hand_over(0, 0x120, to: each(0, 1)) fails NotOwner { id: 0x120, node: 0 }
  bus.send(2, reading(1))
  bus.run(100)
  expect bus.hand_over(0, 0x120, to: each(0..3)) fails NotOwner { id: 0x120, node: 0 }
  bus.hand_over(2, 0x120, to: 2)
  bus.send(2, reading(1))
  bus.run(100)
  expect fates(bus.take_events(), 2) == [(1, 55, :sent_after(56)), (1, 155, :sent_after(56))]
}

test "an identifier can't be handed over until the last bit of its last ordinary frame" {
  var bus = Bus(3)
  bus.send(0, reading(1))
  bus.send(0, reading(2))
  while bus.backlog(0) > 0 {
    expect bus.hand_over(0, 0x120, to: 1) fails StillQueued { id: 0x120, node: 0 }
    expect bus.send(1, reading(3)) fails IdTaken { id: 0x120, owner: 0 }
    bus.hand_over(0, 0x120, to: 0)
    bus.step()
  }

  bus.hand_over(0, 0x120, to: 1)
  bus.send(1, reading(3))
  bus.run(100)
  expect received_by(bus.take_events(), 2) == [reading(1), reading(2), reading(3)]
  for node in 0..3 { expect bus.health(node) == faultless }
}

test "a silenced node keeps an identifier until it has rejoined, and sent its ordinary frames" {
  var bus = Bus(3)
  bus.send(0, reading(1))
  silence_node_0(edit bus)
  expect bus.hand_over(0, 0x120, to: 1) fails StillQueued { id: 0x120, node: 0 }
  expect bus.restart(0)
  bus.run(2000)
  expect bus.hand_over(0, 0x120, to: 1) succeeds
}

test "a spare takes over from a silenced sensor that always holds a reading" {
  var bus = Bus(3)
  bus.repeat(0, reading(1), lifetime: each(2500, 1 << 40), period: 2500)
  silence_node_0(edit bus)
  bus.hand_over(0, 0x120, to: 1)
  bus.change_repeat(1, reading(2))
  expect bus.backlog(0) == 1 and bus.backlog(1) == 0
  bus.run(2000)

  events = bus.take_events()
  expect fates(events, 0) == [(1, 2500, :dropped(:replaced))]
  expect fates(events, 1) == [(2, 2554, :sent_after(55))]
}

test "a reading that's left behind is sent by the old node, or expires there" {
  (lifetime, at, fate) = each((500, 106, Fate.sent_after(107)), (30, 30, Fate.dropped(:expired)))
  var bus = Bus(3)
  bus.send(2, Frame(0x080, []))
  bus.post(0, reading(1), lifetime)
  bus.run(each(0, 1, 20))
  bus.hand_over(0, 0x120, to: 1)
  expect bus.post(0, reading(2), 500) fails IdTaken { id: 0x120, owner: 1 }
  expect bus.send(1, reading(2)) fails WrongKind { id: 0x120, carries: :reading }
  bus.run(500)
  expect fates(bus.take_events(), 0) == [(1, at, fate)] and bus.is_settled()
}

test "the old node sends a reading that was left behind once it rejoins, if the spare posts none" {
  var bus = Bus(3)
  bus.post(0, reading(1), 100_000)
  silence_node_0(edit bus)
  bus.hand_over(0, 0x120, to: 1)
  expect bus.restart(0)
  bus.run(2000)

  events = bus.take_events()
  expect history(events, 0)
    == [(2407, :rejoined), (2408, :started), (2463, :sent(reading(1), 2464))]
  for node in 1..3 {
    expect history(events, node) == [(2462, :received(reading(1)))]
  }
}

test "a reading that's left behind is replaced by the next, however often it has changed hands" {
  var bus = Bus(3)
  bus.post(0, reading(1), 500)
  bus.hand_over(0, 0x120, to: 1)
  owner = each(0..3)
  bus.hand_over(1, 0x120, to: owner)
  bus.post(owner, reading(2), 500)
  expect fates(bus.take_events(), 0) == [(1, 0, :dropped(:replaced))]
  bus.run(500)
  expect fates(bus.take_events(), owner) == [(2, 54, :sent_after(55))]
}

test "a reading that's on the wire runs on, and the new owner's follows it" {
  var bus = Bus(3)
  bus.post(0, reading(1), 500)
  bus.run(each(1..=55))
  bus.hand_over(0, 0x120, to: 1)
  bus.post(1, reading(2), 500)
  bus.run(500)

  events = bus.take_events()
  expect fates(events, 0) is [(1, 55, :sent_after(56))]
  expect fates(events, 1) is [(2, 113, :sent_after(_))]
  expect received_by(events, 2) == [reading(1), reading(2)]
  for node in 0..3 { expect bus.health(node) == faultless }
}

test "if that attempt fails, the old node drops it as replaced, and doesn't try again" {
  var bus = Bus(3)
  bus.post(0, reading(1), each(5, 500))
  bus.run(10)
  bus.hand_over(0, 0x120, to: 1)
  bus.post(1, reading(2), 500)
  bus.run(10)
  bus.step(misread_by(0))
  bus.run(500)

  events = bus.take_events()
  expect fates(events, 0) == [(1, 20, :dropped(:replaced))]
  expect received_by(events, 2) == [reading(2)]
}

test "the old node's ordinary frames keep their order as its readings are replaced" {
  var bus = Bus(3)
  for id in 1..4 {
    bus.post(0, Frame(id, []), 500)
    bus.hand_over(0, id, to: 1)
  }

  bus.send(0, reading(1))
  for id in 1..4 { bus.post(1, Frame(id, []), 500) }
  bus.send(0, reading(2))
  bus.run(500)
  expect received_by(bus.take_events(), 1) == [reading(1), reading(2)]
}

test "a new owner that's out of step can start while the old one is still sending" {
  var bus = Bus(3)
  bus.post(0, reading(1), 5000)
  bus.step(misread_by(1))  // It misses the start bit, so it's still idle.
  bus.hand_over(0, 0x120, to: 1)
  bus.post(1, reading(each(1, 2)), 5000)
  bus.run(1000)

  events = bus.take_events()
  expect events.any(event => event.at == 1 and event.nodes.has(1) and event.kind is :started)
  expect fates(events, 0) is [(1, _, :dropped(:replaced))]
  expect fates(events, 1) is [(_, _, :sent_after(_))] and bus.is_settled()
}

// README.md gives this as a limit. The noise has each of them read just what it sent.
test "heavy noise can leave both owners sending one identifier, but only at different bits" {
  var bus = Bus(3)
  (older, newer) = (encode(0x120, [1]), [u8(1)] + encode(0x120, [2]))
  bus.post(0, reading(1), 5000)
  for at in 0..20 {
    if at == 1 {
      bus.hand_over(0, 0x120, to: 1)
      bus.post(1, reading(2), 5000)
    }

    bus.step(Noise {
      forced: older[at],
      misread_by: NodeSet { mask: 2 * u64(older[at] ^ newer[at]) },
    })
  }

  events = bus.take_events().filter(event => event.nodes.has(0) or event.nodes.has(1))
  expect events.map(event => (event.at, event.kind)) == [(0, :started), (1, :started)]
}

test "without noise, hand-overs change nothing about which readings are sent, or when" (seed: Int) {
  var rng = random.new(seed), bus = Bus(3), owners = List.filled(1 + rng.below(6), 0)
  for id in 0..owners.size {
    bus.repeat(0, Frame(id, []), 1 + rng.below(600), 1 + rng.below(600), rng.below(100))
  }

  var undisturbed = copy bus
  while bus.now < 5000 {
    (id, to) = (rng.below(owners.size), rng.below(3))
    bus.hand_over(owners[id], id, to)
    owners[id] = to
    bus.run(rng.below([3, 200][rng.below(2)]))
  }

  undisturbed.run(bus.now)
  expect sendings(bus.take_events()) == sendings(undisturbed.take_events())
  for node in 0..3 { expect bus.health(node) == faultless }
}

test "each refusal of a hand-over says why" {
  expect "{NotOwner { id: 0x120, node: 1 }}" == "node 1 doesn't own identifier 0x120"
  expect "{StillQueued { id: 0x120, node: 0 }}"
    == "node 0 still has ordinary frames with identifier 0x120"
}
