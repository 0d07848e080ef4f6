// Calls at the ends of their ranges, which mustn't panic or hang.
import boatbus { Bus, Frame }
import ./helpers { fates, force_wire, received_by, refusal, sendings }

const longest_run = 1 << 56

test "time passes at once on a bus that has no nodes" {
  var bus = Bus(0)
  bus.step()
  bus.run(longest_run)
  expect bus.now == longest_run + 1
}

test "time passes at once when every node is silenced" {
  var bus = Bus(2)
  for node in 0..2 { bus.send(node, Frame(node, [])) }
  force_wire(edit bus, 1, bits: 1000)
  expect bus.health(each(0, 1)).standing == :silenced
  bus.run(longest_run)
  expect bus.now == longest_run + 1000
}

test "the bus works up to its clock's last bit, and then refuses to go on" {
  var bus = Bus(2)
  for _ in 0..127 { bus.run(longest_run) }
  bus.run(longest_run - 201)
  bus.send(0, Frame(1, "last"))
  expect bus.run(201) fails boatbus.OutOfTime {}
  expect bus.backlog(0) == 1

  bus.run(200)
  expect received_by(bus.take_events(), 1) == [Frame(1, "last")]
  expect bus.step() fails boatbus.OutOfTime {}
  expect refusal(() => bus.run(1)) == "the bus's clock can't count that many bits"
  expect bus.now == Int.max_value()
}

test "a beat or an expiry that's past the end of the clock never comes" {
  var bus = Bus(1)
  for _ in 0..127 { bus.run(longest_run) }
  bus.run(longest_run - 201)

  // The node is alone, so it sends nothing.
  too_late = each(200, 201, 1 << 40)
  bus.repeat(0, Frame(1, [1]), too_late, too_late)
  bus.repeat(0, Frame(2, [2]), 1, 1, too_late)
  bus.post(0, Frame(3, [3]), too_late)
  bus.post(0, Frame(4, [4]), 199)
  bus.repeat(0, Frame(5, [5]), too_late, 199)
  bus.run(200)

  last_bit = Int.max_value() - 1
  expect fates(bus.take_events(), 0)
    == [(5, last_bit, :dropped(:replaced)), (4, last_bit, :dropped(:expired))]
  expect bus.step() fails boatbus.OutOfTime {}
  expect bus.backlog(0) == 3 and bus.take_events() == []
  bus.stop_repeat(0, 2)
}

test "every identifier can be handed over between any two beats, and none is lost" {
  var bus = Bus(64)
  for id in 0..2048 { bus.repeat(id % 64, Frame(id, []), 1 << 40, 1 << 40) }
  for round in 0..3 {
    bus.run(100)
    for id in 0..2048 {
      bus.hand_over((id + round) % 64, id, to: (id + round + 1) % 64)
    }

    bus.run((1 << 40) - 100)
    sent = bus.take_events().filter(event => event.kind is :sent(_, _))
    expect sent.map(event => event.nodes.list()[0]) == List.filled_by(2048, id => (id + round) % 64)
  }
}

test "time passes at once between beats, with every identifier repeating" {
  node_count = each(2, 64)
  spacing = each(0, 1 << 29)
  var bus = Bus(node_count)
  for id in 0..2048 {
    bus.repeat(id % (node_count - 1), Frame(id, []), 1 << 40, 1 << 40, id * spacing)
  }

  bus.run(5 << 40)
  expect sendings(bus.take_events()).map(sent => sent.0)
    == List.filled_by(5 * 2048, at => at % 2048)
  expect bus.is_settled()
}
