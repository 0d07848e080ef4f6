// A node that loses to a zero that nobody sent has to give way to the healthy ones.
import boatbus { Bus, Event, Frame, Id, Noise }
import ./helpers { misread_by, next_level, sendings }

// Returns a bus on which node 0 has queued a frame with this identifier, and node 2 has 0x120.
fn against_0x120(id: Id) -> Bus {
  var bus = Bus(3)
  bus.send(0, Frame(id, []))
  bus.send(2, Frame(0x120, []))
  bus
}

test "a node that keeps misreading the first one in its identifier lets a less urgent frame by" {
  (id, sent_at) = each((0x700, 87), (0x200, 89))
  var bus = against_0x120(id), events = List<Event>(), start = 0
  for now in 0..50_000 {
    bus.step(if now == start + 3 { misread_by(2) } else { Noise {} })
    for event in bus.take_events() {
      if event.nodes.has(2) and event.kind is :started { start = now }
      events.push(event)
    }
  }

  expect sendings(events) == [(id, sent_at, sent_at + 1)]
  expect bus.backlog(2) == 1
  for node in 0..3 { expect bus.health(node).send_faults == 0 }
}

test "a sluggish contact doesn't hold the bus, or get the others silenced" {
  var bus = against_0x120(0x700), level: u8 = 1
  for _ in 0..50_000 {
    is_missed = level == 0 and next_level(bus) == 1
    level = bus.step(if is_missed { misread_by(2) } else { Noise {} }).level
  }

  expect sendings(bus.take_events()) is [(0x700, at, _)] and at < 1000
  for node in 0..2 { expect bus.health(node).standing is not :silenced }
}
