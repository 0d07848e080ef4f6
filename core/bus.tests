// The claims on `sail` would say nothing if it didn't make its calls.
test "a voyage makes its calls, and returns all their events" {
  var bus = Bus(2)
  (depth, wind) = (Frame(0x120, "4.2"), Frame(0x1a0, "12"))
  events =
    sail(edit bus, [:send(0, wind), :send(1, depth), :step, :run(99), :take_events, :run(200)])
  sent = events.filter_map(event => if event.kind is :sent(frame, _) { frame } else { none })
  expect sent == [depth, wind] and bus.now == 300
}
