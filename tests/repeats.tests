// Readings that repeat by themselves.
import boatbus { AlreadyRepeating, Bus, Frame, IdTaken, NotRepeating, WrongKind }
import ./helpers { Fate, corrode_node_0, fates, reading }

test "each beat carries the latest data, until the repeat is stopped" {
  var bus = Bus(2)
  bus.repeat(0, reading(1), lifetime: 500, period: 1000, delay: 100)
  bus.run(1100)
  expect bus.is_settled()
  bus.change_repeat(0, reading(2))
  bus.run(10)
  bus.change_repeat(0, reading(3))
  bus.run(1000)
  expect bus.post(0, reading(4), 500) fails AlreadyRepeating { id: 0x120 }
  expect bus.repeat(0, reading(4), 500, 10) fails AlreadyRepeating { id: 0x120 }

  bus.stop_repeat(0, 0x120)
  expect bus.change_repeat(0, reading(4)) fails NotRepeating { id: 0x120, node: 0 }
  expect bus.stop_repeat(0, 0x120) fails NotRepeating { id: 0x120, node: 0 }
  expect bus.send(0, reading(4)) fails WrongKind { id: 0x120, carries: :reading }
  expect bus.post(1, reading(4), 500) fails IdTaken { id: 0x120, owner: 0 }

  bus.run(10_000)
  expect fates(bus.take_events(), 0)
    == [(1, 155, :sent_after(56)), (2, 1154, :sent_after(55)), (3, 2154, :sent_after(55))]
}

test "a sensor that's restarted after a long silence sends only its newest reading" {
  var bus = Bus(3)
  bus.repeat(0, reading(1), lifetime: 2000, period: 2500)
  corrode_node_0(edit bus)
  bus.run(99_000)
  var events = bus.take_events()
  expect events.any(event => event.at == 142 and event.kind is :silenced)
  expect fates(events, 0)
    == List.filled_by(40, beat => (u8(1), 2500 * beat + 2000, Fate.dropped(:expired)))
  expect bus.backlog(0) == 0

  bus.change_repeat(0, reading(2))
  expect bus.restart(0)
  bus.run(2000)
  events = bus.take_events()
  expect events.any(event => event.at == 101_407 and event.kind is :rejoined)
  expect fates(events, 0) == [(2, 101_462, :sent_after(1463))]
}

test "a repeat claims its identifier at once, and no refusal disturbs it" {
  var bus = Bus(2)
  bus.repeat(0, reading(1), 500, 1000)
  expect bus.backlog(0) == 0 and bus.is_settled()
  expect bus.send(0, reading(2)) fails WrongKind { id: 0x120, carries: :reading }
  expect bus.repeat(0, reading(2), 1, 1, 1) fails AlreadyRepeating { id: 0x120 }
  expect bus.repeat(1, reading(2), 1, 1) fails IdTaken { id: 0x120, owner: 0 }
  expect bus.change_repeat(1, reading(2)) fails NotRepeating { id: 0x120, node: 1 }
  expect bus.stop_repeat(1, 0x120) fails NotRepeating { id: 0x120, node: 1 }
  bus.run(2000)
  expect fates(bus.take_events(), 0) == [(1, 55, :sent_after(56)), (1, 1055, :sent_after(56))]
}

test "an identifier of ordinary frames can't be repeated" {
  var bus = Bus(2)
  bus.send(0, reading(1))
  expect bus.repeat(0, reading(2), 500, 1000) fails WrongKind { id: 0x120, carries: :ordinary }
  bus.run(2000)
  expect fates(bus.take_events(), 0) == [(1, 55, :sent_after(56))]
}

test "a beat comes before an expiry in the same bit" {
  var bus = Bus(2)
  bus.send(1, Frame(0x080, []))
  bus.post(0, reading(1), 20)
  bus.repeat(0, reading(2), lifetime: 20, period: 20, delay: 20)
  bus.run(50)
  expect fates(bus.take_events(), 0) == [(1, 20, :dropped(:replaced)), (2, 40, :dropped(:replaced))]
}

test "a bit's beats come first and then its expiries, each in the order of their identifiers" {
  var bus = Bus(3)
  bus.send(0, Frame(0x080, []))
  bus.post(1, Frame(0x200, []), 20)
  bus.post(2, Frame(0x100, []), 20)
  bus.repeat(1, Frame(0x400, []), lifetime: 20, period: 20)
  bus.repeat(2, Frame(0x300, []), lifetime: 20, period: 20)
  bus.run(21)

  drops = bus.take_events().filter_map(event => {
    if event.kind is :dropped(frame, reason) { (event.at, frame.id, reason) } else { none }
  })

  expect drops == [
    (20, 0x300, :replaced),
    (20, 0x400, :replaced),
    (20, 0x100, :expired),
    (20, 0x200, :expired),
  ]
}

test "a repeat that beats in every bit still gets frames through, each of them new" {
  var bus = Bus(2)
  bus.repeat(0, reading(1), lifetime: 1, period: 1)
  bus.run(59 * 10)
  outcomes = fates(bus.take_events(), 0).map(fate => fate.2)
  expect outcomes.count(fate => fate == :sent_after(56)) == 10
  expect outcomes.count(fate => fate == :dropped(:replaced)) == 59 * 10 - 10 - 1
  expect bus.backlog(0) == 1
}

test "each refusal says why" {
  expect "{WrongKind { id: 0x120, carries: :reading }}" == "identifier 0x120 carries readings"
  expect "{WrongKind { id: 0x080, carries: :ordinary }}"
    == "identifier 0x080 carries ordinary frames"
  expect "{AlreadyRepeating { id: 0x120 }}" == "identifier 0x120 is already repeating"
  expect "{NotRepeating { id: 0x120, node: 1 }}" == "node 1 isn't repeating identifier 0x120"
}
