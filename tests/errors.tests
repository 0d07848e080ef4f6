// Error signals and retries.
import boatbus { Bus, Frame, Noise }
import ../core/plain_wire { encode }
import ./helpers { after_failures, errors_of, misread_by, received_by }

const ack_time = encode(0x120, "4.2").size + 1

fn depth() -> Frame { Frame(0x120, "4.2") }

// Returns a bus on which node 0 has been sending to nodes 1 and 2 for some bits.
fn sending_for(bits: Size) -> Bus {
  var bus = Bus(3)
  bus.send(0, depth())
  bus.run(bits)
  bus
}

fn settle(edit bus: Bus) -> List<boatbus.Event> {
  bus.run(300)
  expect bus.backlog(0) == 0
  bus.take_events()
}

test "whichever node misreads whichever bit, the frame arrives intact" {
  at = each(0..ack_time + 12)
  node = each(0..3)
  var bus = sending_for(at)
  bus.step(misread_by(node))
  events = settle(edit bus)

  // As in CAN, an error in the last two bits repeats a frame that the other nodes have accepted.
  is_late = at == ack_time + 7 or (at == ack_time + 8 and node == 0)
  for receiver in 1..3 {
    copies = if is_late and receiver != node { 2 } else { 1 }
    expect received_by(events, receiver) == List.filled(copies, depth())
  }
}

test "one node's flag brings on the others', and the retry follows the delimiter" {
  var bus = sending_for(4)
  bus.step(Noise { forced: 1 })  // The sender drove a zero here.
  for _ in 0..6 { expect bus.step().drivers.list() == [0] }
  for _ in 0..6 { expect bus.step().drivers.list() == [1, 2] }
  for _ in 0..8 + 3 { expect bus.step().level == 1 }
  expect bus.step().drivers.list() == [0]

  events = settle(edit bus)
  expect errors_of(events, 0) == [:bit] and errors_of(events, 1) == [:stuffing]
}

test "a node with a wrong checksum withholds its acknowledgment, and has the frame sent again" {
  var bus = sending_for(ack_time - 2)
  bus.step(misread_by(2))
  bus.run(1)
  expect bus.step().drivers.list() == [1]

  events = settle(edit bus)
  expect errors_of(events, 2) == [:checksum] and errors_of(events, 0) == [:form]
}

test "a frame that nobody acknowledges is kept" {
  var bus = Bus(1)
  bus.send(0, depth())
  bus.run(3 * (ack_time + 18))
  expect errors_of(bus.take_events(), 0) == [:no_ack, :no_ack, :no_ack]
  expect bus.backlog(0) == 1
}

test "a zero between frames is an error, but spoils no frame" {
  var bus = sending_for(ack_time + each(9, 10))
  bus.step(Noise { forced: 0 })
  expect bus.step().drivers.list() == [0, 1, 2]

  events = settle(edit bus)
  expect errors_of(events, each(0..3)) == [:form]
  expect received_by(events, 1) == [depth()]
}

test "a passive sender that misreads the acknowledgment repeats a frame that was accepted" {
  var bus = after_failures(20)
  _ = settle(edit bus)
  bus.send(0, depth())
  bus.run(ack_time)
  bus.step(misread_by(0))
  expect received_by(settle(edit bus), 1) == [depth(), depth()]
}

// The bit is in the frame's size, and the last two bytes happen to pass for a checksum. The sender
// is passive and nobody else listens, so there's no flag to stop the receiver.
test "one misread bit can get a damaged frame past the checksum" {
  var bus = after_failures(20, node_count: 2)
  _ = settle(edit bus)
  frame = Frame(0x120, [226, 10, 26, 84, 155, 87])
  bus.send(0, frame)
  bus.run(18)
  bus.step(misread_by(1))
  expect received_by(settle(edit bus), 1) == [Frame(0x120, [226, 10, 26, 84]), frame]
}
