// The claims on `sail` would say nothing if it didn't make its calls.
test "a voyage makes its calls, and returns all their events" {
  var bus = Bus(2)
  (depth, wind) = (Frame(0x120, "4.2"), Frame(0x1a0, "12"))
  events =
    sail(edit bus, [:send(0, wind), :send(1, depth), :step, :run(99), :take_events, :run(200)])
  sent = events.filter_map(event => if event.kind is :sent(frame, _) { frame } else { none })
  expect sent == [depth, wind] and bus.now == 300
}

test "a voyage posts and repeats readings too" {
  var bus = Bus(2)
  (depth, shallower, wind) = (Frame(0x120, "4.2"), Frame(0x120, "3.9"), Frame(0x1a0, "12"))
  events = sail(edit bus, [
    :post(0, wind, 500),
    :repeat(1, depth, 500, 1000, 0),
    :run(1000),
    :change_repeat(1, shallower),
    :run(1000),
    :stop_repeat(1, 0x120),
    :run(1000),
  ])

  sent = events.filter_map(event => if event.kind is :sent(frame, _) { frame } else { none })
  expect sent == [depth, wind, shallower]
}

test "a voyage hands identifiers over too" {
  var bus = Bus(2)
  depth = Frame(0x120, "4.2")
  events = sail(edit bus, [:repeat(0, depth, 500, 1000, 0), :hand_over(0, 0x120, 1), :run(1000)])
  expect events.filter(event => event.kind is :sent(_, _)).map(event => event.nodes.list()) == [[1]]
}
