test "frames leave by identifier, and then in the order that they were queued" (ids: List<u8>) {
  var outboxes = Outboxes()
  queued = List.filled_by(ids.size, at => (Int(ids[at] % 4), at))
  for (id, at) in queued { outboxes.push(1, Frame(id, []), at) }
  for (id, at) in queued.sorted() {
    expect outboxes.pending == 0b10
    outboxes.load(0b10)
    expect outboxes.identifiers.get(1) == id and outboxes.loaded(1).id == id
    expect outboxes.finish(1).queued_at == at
  }

  expect outboxes.pending == 0 and outboxes.backlog(1) == 0
}

test "frames that are queued in one bit keep their order" (bursts: List<u8>) {
  var outboxes = Outboxes(), expected = Deque<Frame>()
  for now, burst in bursts {
    for index in 0..Int(burst % 4) + 1 {
      frame = Frame(7, [u8.wrap(now), u8(index)])
      outboxes.push(0, frame, now)
      expected.push_back(frame)
    }

    outboxes.load(1)
    expect outboxes.finish(0).frame == expected.pop_front()
  }
}

test "an urgent frame overtakes the loaded one at the next attempt, and not during this one" {
  var outboxes = Outboxes()
  outboxes.push(0, Frame(9, []), 0)
  outboxes.load(1)
  outboxes.push(0, Frame(2, []), 1)
  expect outboxes.loaded(0).id == 9
  outboxes.load(1)
  expect outboxes.loaded(0).id == 2 and outboxes.backlog(0) == 2
}

test "an identifier belongs to the first node that sends it" {
  var outboxes = Outboxes()
  outboxes.push(0, Frame(9, []), 0)
  expect outboxes.push(1, Frame(9, []), 0) fails IdTaken { id: 9, owner: 0 }
  expect outboxes.backlog(1) == 0
}
