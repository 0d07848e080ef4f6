// Calls at the ends of their ranges, which mustn't panic or hang.
import boatbus { Bus, Frame, Noise }
import ./helpers { received_by }

const longest_run = 1 << 56

test "time passes at once on a bus that has no nodes" {
  var bus = Bus(0)
  bus.step()
  bus.run(longest_run)
  expect bus.now == longest_run + 1
}

test "time passes at once when every node is silenced" {
  var bus = Bus(2)
  for node in 0..2 { bus.send(node, Frame(node, [])) }
  for _ in 0..1000 { bus.step(Noise { forced: 1 }) }
  expect bus.health(each(0, 1)).standing == :silenced
  bus.run(longest_run)
  expect bus.now == longest_run + 1000
}

test "the bus works up to its clock's last bit, and then refuses to go on" {
  var bus = Bus(2)
  for _ in 0..127 { bus.run(longest_run) }
  bus.run(longest_run - 201)
  bus.send(0, Frame(1, "last"))
  expect bus.run(201) fails boatbus.OutOfTime {}
  expect bus.backlog(0) == 1

  bus.run(200)
  expect received_by(bus.take_events(), 1) == [Frame(1, "last")]
  expect bus.step() fails boatbus.OutOfTime {}
  expect bus.now == Int.max_value()
}
