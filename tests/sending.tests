// Sending and arbitration, on a wire without noise.
import boatbus { Bus, DataSize, Event, Frame, Id, IdTaken, Node, NodeSet }
import ../core/plain_wire { encode }
import ./helpers { refusal }

test "a frame goes out bit for bit, and the other nodes acknowledge it" {
  var bus = Bus(3)
  frame = Frame(0x120, "4.2")
  bus.send(1, frame)
  body = encode(0x120, "4.2")
  for bit in body { expect bus.step().level == bit }
  expect bus.step().level == 1
  expect bus.step().drivers == NodeSet.of([0, 2])
  for _ in 0..20 { expect bus.step().level == 1 }

  expect bus.take_events() == [
    Event { at: 0, nodes: NodeSet.of([1]), kind: :started },
    Event { at: body.size + 8, nodes: NodeSet.of([0, 2]), kind: :received(frame) },
    Event { at: body.size + 9, nodes: NodeSet.of([1]), kind: :sent(frame, body.size + 10) },
  ]

  expect bus.backlog(1) == 0
}

type Entry { node: Node, id: Id, bytes: [u8; 8], size: DataSize }

test "frames that start together go out lowest first, as if each were alone" (
  entries: List<Entry>,
) {
  var bus = Bus(64), queued = List<(Frame, Node)>()
  for entry in entries {
    if queued.any(((frame, _)) => frame.id == entry.id) { continue }
    frame = Frame(entry.id, entry.bytes[..entry.size])
    bus.send(entry.node, frame)
    queued.push((frame, entry.node))
  }

  for (frame, node) in queued.sorted_by(pair => pair.0.id) {
    for bit in encode(frame.id, frame.data()) { expect bus.step().level == bit }
    bus.run(13)
    others = NodeSet { mask: ~NodeSet.of([node]).mask }
    expect bus.take_events().any(event => event.nodes == others and event.kind == :received(frame))
  }
}

test "a loser withdraws at the first bit that differs" {
  var bus = Bus(3)
  bus.send(0, Frame(0b101_0101_0101, []))
  bus.send(1, Frame(0b101_0101_0100, []))
  bus.send(2, Frame(0b110_0000_0000, []))
  bus.run(200)
  losses = bus.take_events().filter(event => event.kind is :lost_arbitration)
  expect losses[0].at == 2 and losses[0].nodes.list() == [2]
  expect losses[1].at == 11 and losses[1].nodes.list() == [0]
}

test "an urgent frame doesn't interrupt one that has started" {
  var bus = Bus(2)
  bus.send(0, Frame(0x700, []))
  bus.run(1)
  bus.send(each(0, 1), Frame(0x001, []))
  bus.run(200)
  sent = bus.take_events()
    .filter_map(event => if event.kind is :sent(frame, _) { frame.id } else { none })
  expect sent == [0x700, 0x001]
}

test "a node can't send another's identifier" {
  var bus = Bus(2)
  bus.send(0, Frame(5, [1]))
  expect bus.send(1, Frame(5, [2])) fails IdTaken { id: 5, owner: 0 }
}

test "each refusal of a frame says why" {
  var bus = Bus(3)
  frame = Frame(0x080, [])
  bus.send(0, frame)
  expect refusal(() => bus.send(1, frame)) == "identifier 0x080 belongs to node 0"
  expect refusal(() => { _ = Frame(0x080, "123456789") })
    == "a frame holds at most 8 bytes, and this has 9"
}
