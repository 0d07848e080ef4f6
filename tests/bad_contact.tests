// A node with a bad contact misreads the same bit of each attempt. So it loses or wins falsely, or
// misses its acknowledgment.
import boatbus { Bus, Frame, Health }
import ./helpers { BadContact, received_by, sendings, silencings }

test "a false winner doesn't hold the bus once every node is passive" {
  var trial = BadContact(0x42c, 1)
  _ = trial.run(7400)

  // After node 0's frame, nodes 1 and 2 start together.
  trial.bus.send(0, Frame(0x0ef, []))
  trial.bus.send(1, Frame(0x3a2, []))
  expect sendings(trial.run(50_000)) is [(0x0ef, 7459, _), (0x3a2, 7565, _)]
}

test "a false loser that's still active doesn't get a passive sender silenced" {
  var trial = BadContact(0x6ca, 2)
  _ = trial.run(1500)
  trial.bus.send(0, Frame(0x775, []))
  trial.bus.send(1, Frame(0x6b5, []))
  expect sendings(trial.run(50_000)) is [(0x6b5, 1563, _), (0x775, 1676, _)]
  for node in 0..3 { expect trial.bus.health(node).standing is not :silenced }
}

test "behind a false loser, less urgent frames go first" {
  var trial = BadContact(0x120, 3)
  trial.bus.send(0, Frame(0x200, []))
  for _ in 0..500 { trial.bus.send(1, Frame(0x700, [])) }
  expect sendings(trial.run(50_000)).find_where(((id, _, _)) => id == 0x200) == 500
}

// With a pause of 20 bits in place of 21, the two would keep starting together.
test "a false winner gives way to a true one that lost at place 11, and met a wrong checksum" {
  var trial = BadContact(0x472, 5)
  _ = trial.run(5958)
  trial.bus.send(0, Frame(0x1f9, []))
  trial.bus.send(1, Frame(0x433, []))
  expect sendings(trial.run(50_000)) is [(0x1f9, 6003, _), (0x433, 6122, _)]
}

// README.md gives this as a limit. The true winner loses at place 11, and meets its error two bits
// after the false one does.
test "a false winner still holds the bus if the true one's pause ends with its own" {
  var trial = BadContact(0x26d, 2)
  _ = trial.run(5266)
  trial.bus.send(0, Frame(0x030, []))
  trial.bus.send(1, Frame(0x05b, []))
  expect sendings(trial.run(50_000)) is [(0x030, _, _)]
  expect trial.bus.backlog(1) == 1
}

// README.md gives this as a limit. They've read different bits, so each thinks that it has won.
test "one misread bit can leave two senders after an arbitration, and both pay" {
  var trial = BadContact { bus: Bus(3), node: 0, offset: 7 }
  trial.bus.send(0, Frame(0x33e, []))
  trial.bus.send(1, Frame(0x32e, []))
  expect not trial.run(15).any(event => event.kind is :lost_arbitration | :error(_))
  expect trial.bus.step().drivers.list() == [0, 1]
  expect silencings(trial.run(2000)) == [(1, 1716), (0, 1727)]
}

// README.md gives this as a limit. Node 1 pays for each start that it shares with node 0.
test "a false loser that keeps starting with a healthy sender gets it silenced" {
  var trial = BadContact { bus: Bus(3), node: 0, offset: 1 }
  trial.bus.repeat(0, Frame(0x414, []), lifetime: 2500, period: 25_000)
  trial.bus.repeat(1, Frame(0x6dd, []), lifetime: 25_000, period: 25_000)
  trial.bus.repeat(2, Frame(0x700, []), lifetime: 250, period: 250)
  expect silencings(trial.run(1_000_000)) == [(1, 900_038)]
  expect trial.bus.health(0).standing == :active
}

// README.md gives this as a limit. The sender can't tell it from being alone.
test "a sender that can't hear its acknowledgment repeats its frame without end" {
  var trial = BadContact { bus: Bus(3), node: 0, offset: 47 }
  frame = Frame(0x120, [1])
  trial.bus.send(0, frame)
  events = trial.run(100_000)
  expect trial.bus.health(0) is Health { standing: :passive, send_faults: 128, .. }
  expect trial.bus.backlog(0) == 1
  for node in 1..3 { expect received_by(events, node) == List.filled(1237, frame) }
}
