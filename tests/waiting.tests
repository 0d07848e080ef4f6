// The bounds on waits, and how the bus keeps to them.
import boatbus { Bus, Frame, Message, NodeSet, Noise, Schedule }
import random { Rng }
import ./helpers { TwoOrMore, misread_by, refusal, sendings }

test "a message that's alone waits for one frame with all the stuff bits it could have" {
  size = each(0..=8)
  expect Schedule([Message { id: 1, size, period: 1000 }]).wait_bound(1) == 52 + 10 * size
}

fn three_messages() -> Schedule {
  Schedule([
    Message { id: 3, size: 8, period: 1000 },
    Message { id: 1, size: 0, period: 1000 },
    Message { id: 2, size: 4, period: 1000 },
  ])
}

test "a message waits for all that are more urgent, and for one that's less" {
  schedule = three_messages()
  expect schedule.wait_bound(1) == 134 + 52
  expect schedule.wait_bound(2) == 134 + 55 + 92
  expect schedule.wait_bound(3) == 55 + 95 + 132
}

test "a message has a bound only if the bus is free again by the horizon" {
  expect three_messages().wait_bound(3, horizon: 285) == 282
  expect three_messages().wait_bound(3, horizon: 284) fails :overloaded(3, 284)
}

// Davis and others refuted the older analysis with this example. That one would give 372.
test "a message's second frame can wait longer than its first" {
  schedule = Schedule([
    Message { id: 1, size: 7, period: 312 },
    Message { id: 2, size: 7, period: 437 },
    Message { id: 3, size: 7, period: 437 },
  ])

  expect schedule.wait_bound(3) == 6 * 125 + 122 - 437
}

test "jitter lets a message's frames be queued together" {
  schedule = Schedule([Message { id: 1, size: 0, period: 1000, jitter: 2000 }])
  expect schedule.wait_bound(1) == 55 + 55 + 52
}

test "a message that overloads the bus has no bound, and a more urgent one keeps its own" {
  schedule = Schedule([
    Message { id: 1, size: 8, period: 270 },
    Message { id: 2, size: 8, period: each(1, 269, 270) },
  ])

  expect schedule.wait_bound(1) == 134 + 132
  expect schedule.wait_bound(2) fails :overloaded(2, 15_000_000)
}

test "a bus that's just full is refused at once, even at the largest horizon" {
  var messages = List.filled_by(20, id => Message { id, size: 8, period: 2700 })
  expect Schedule(messages).wait_bound(19, 1 << 40) fails :overloaded(19, 0x100_0000_0000)
  expect Schedule(messages).wait_bound(18, 1 << 40) == 2696

  messages[19].period = 2701
  expect Schedule(messages).wait_bound(19, 1 << 40) == 2697
}

test "any bus that's full is refused at once" (seed: Int) {
  var rng = random.new(seed)

  // The shares add up to the whole bus, and each period is exact or else rounded down.
  shares = List.filled_by(1 + rng.below([8, 2048][rng.below(2)]), _ => 1 + rng.below(5))
  whole = shares.sum()
  messages = List.filled_by(shares.size, id => {
    size = rng.below(9)
    period = (55 + 10 * size) * whole / shares[id]
    Message { id, size, period, jitter: if rng.chance(0.1) { rng.below(1000) } else { 0 } }
  })

  expect Schedule(messages).wait_bound(shares.size - 1, 1 << 40) fails :overloaded(_, _)
}

test "the largest numbers don't overflow" {
  messages = List.filled_by(2048, id => Message { id, size: 8, period: 1, jitter: 1 << 40 })
  expect Schedule(messages).wait_bound(2047, 1 << 40) fails :overloaded(2047, _)
}

test "an identifier has to name exactly one message" {
  message = Message { id: 1, size: 0, period: 1000 }
  expect Schedule([message, Message { ..message, id: 2 }, message]) fails :repeated_id(1)
  expect Schedule([]).wait_bound(1) fails :unknown_id(1)
}

test "each refusal by a schedule says why" {
  expect refusal(() => { _ = three_messages().wait_bound(3, horizon: 284) })
    == "messages up to 0x003 can keep the bus busy past the horizon of 284 bits"
  expect refusal(() => { _ = three_messages().wait_bound(4) }) == "no message has identifier 0x004"

  message = Message { id: 1, size: 0, period: 1000 }
  expect refusal(() => { _ = Schedule([message, message]) }) == "two messages have identifier 0x001"
}

data Release { at: Int, index: Int }

// One message gets a head start of a bit, and the rest are then queued together. Each is as late
// as its jitter allows at first, and usually on time afterward, which crowds its frames together.
fn crowded_releases(messages: [Message], edit rng: Rng) -> List<Release> {
  var releases = List<Release>()
  blocker = rng.below(messages.size)
  for index, message in messages {
    first = Int(index != blocker)
    var due = first - message.jitter
    while due < 8000 {
      delay = if rng.chance(0.2) { rng.below(message.jitter + 1) } else { 0 }
      releases.push(Release { at: max(due + delay, first), index })
      due += message.period + if rng.chance(0.1) { rng.below(100) } else { 0 }
    }
  }

  releases.sorted_by(release => release.at)
}

// Returns the longest wait of each identifier, on a bus of three nodes.
fn longest_waits(messages: [Message], releases: [Release]) -> Map<Int, Int> {
  var bus = Bus(3)
  for release in releases {
    bus.run(release.at - bus.now)
    message = messages[release.index]

    // This byte needs the most stuff bits.
    bus.send(release.index % 3, Frame(message.id, List.filled(message.size, u8(0x3c))))
  }

  while [0, 1, 2].any(node => bus.backlog(node) > 0) { bus.run(1000) }

  var waits = Map<Int, Int>()
  for event in bus.take_events() {
    if event.kind is :sent(frame, wait) { waits[frame.id] = max(wait, waits.get(frame.id) else 0) }
  }

  waits
}

test "no message waits longer than its bound" (seed: Int) {
  var rng = random.new(seed)
  count = 1 + rng.below(8)
  var messages = List.filled_by(count, index => Message {
    id: 256 * index + rng.below(256),
    size: rng.below(9),
    period: 136 + rng.below(200 * count),
    jitter: if rng.chance(0.3) { rng.below(1000) } else { 0 },
  })

  rng.shuffle(edit messages)
  waits = longest_waits(messages, crowded_releases(messages, edit rng))
  expect waits.size == count
  for id, wait in waits {
    bound = Schedule(messages).wait_bound(id) catch :overloaded(_, _) {
      expect load(messages.filter(message => message.id <= id)) > 0.999
      continue
    }

    expect wait <= bound
  }
}

// The share of the bus's time that some messages can take.
fn load(messages: [Message]) -> F64 {
  messages.sum(message => F64(55 + 10 * message.size) / F64(message.period))
}

test "a real wait comes within a twentieth of its bound" {
  messages = [0x078, 0x079, 0x07a].map(id => Message { id, size: 8, period: 1000 })
  releases = [Release { at: 0, index: 2 }, Release { at: 1, index: 0 }, Release { at: 1, index: 1 }]
  bound = Schedule(messages).wait_bound(0x079)
  expect longest_waits(messages, releases).get(0x079) is some(wait)
    and bound * 19 / 20 <= wait <= bound
}

// Returns a bus that has been through noise, and has then settled. A node may still be silenced.
fn after_storm(node_count: TwoOrMore, edit rng: Rng) -> Bus {
  var bus = Bus(node_count)
  corroded = rng.below(node_count)
  for _ in 0..rng.below(3000) {
    node = if rng.chance(0.5) { corroded } else { rng.below(node_count) }
    if rng.chance(0.02) { bus.send(node, Frame(node, [])) }
    spark = Noise { misread_by: NodeSet { mask: if rng.chance(0.01) { rng.next() } else { 0 } } }
    bus.step(if rng.chance(0.2) { misread_by(corroded) } else { spark })
  }

  restarted = if rng.chance(0.5) { 2 } else { node_count }
  while not bus.is_settled() {
    expect bus.now < 2_000_000
    for node in 0..restarted { bus.restart(node) }

    // A passive node counts its way down by sending, whichever count made it passive.
    for node in 0..node_count {
      if bus.health(node).standing is not :passive { continue }
      if bus.backlog(node) == 0 { bus.send(node, Frame(node, [])) }
    }

    for _ in 0..100 * node_count {
      if bus.is_settled() { break }
      bus.step()
    }
  }

  _ = bus.take_events()
  bus
}

test "the bounds hold from the bit that a bus settles, for any nodes, frames and calls" (
  node_count: TwoOrMore,
  seed: Int,
) {
  var rng = random.new(seed)
  var bus = after_storm(node_count, edit rng)
  var ids = List.filled_by(2048, id => id)
  ids.retain(id => bus.health(id % node_count).standing is :active)
  rng.shuffle(edit ids)

  // Together, the messages take up to 99% of the bus's time.
  count = 1 + rng.below(if rng.chance(0.3) { 150 } else { 12 })
  messages = ids.first_items(count).map(id => {
    size = rng.below(9)
    period = (55 + 10 * size) * count * (102 + rng.below(30)) / 100
    Message { id, size, period, jitter: if rng.chance(0.3) { rng.below(3 * period) } else { 0 } }
  })

  start = bus.now
  releases = crowded_releases(messages, edit rng)
  for release in releases {
    if rng.chance(0.5) { bus.run(start + release.at - bus.now) }
    while bus.now < start + release.at { bus.step() }

    Message { id, size, .. } = messages[release.index]
    bytes = rng.bytes(if rng.chance(0.8) { size } else { rng.below(size + 1) })
    bus.send(id % node_count, Frame(id, bytes.map(byte => [byte, 0, 0x3c, 0xff][rng.below(4)])))
  }

  bus.run(135 * releases.size)
  schedule = Schedule(messages)
  bounds = Map.of(messages, message => (message.id, schedule.wait_bound(message.id)))
  events = bus.take_events()
  expect events.count(event => event.kind is :sent(_, _)) == releases.size
  for event in events {
    if event.kind is :sent(frame, wait) {
      expect bounds.get(frame.id) is some(most) and wait <= most
    }
  }
}

type Source = ordinary | posted | repeated

test "the bounds cover readings, and a repeat that outlasts its bound loses none" (
  node_count: TwoOrMore,
  seed: Int,
) {
  var rng = random.new(seed)
  var bus = after_storm(node_count, edit rng)

  // The storm has used the first identifiers for ordinary frames.
  var ids = List.filled_by(2048, id => id)
  ids.retain(id => id >= node_count and bus.health(id % node_count).standing is :active)
  rng.shuffle(edit ids)
  count = 1 + rng.below(20)
  messages = ids.first_items(count).map(id => {
    size = rng.below(9)
    Message { id, size, period: (55 + 10 * size) * count * (102 + rng.below(60)) / 100 }
  })

  schedule = Schedule(messages)
  bounds = messages.map(message => schedule.wait_bound(message.id))
  lifetimes = bounds.map(bound => if rng.chance(0.6) { bound } else { 1 + rng.below(bound) })
  sources = messages.map(_ => Source.all[rng.below(3)])

  start = bus.now
  var repeating = Set<Int>()
  for release in crowded_releases(messages, edit rng) {
    bus.run(start + release.at - bus.now)
    Message { id, size, period, .. } = messages[release.index]
    (node, frame) = (id % node_count, Frame(id, List.filled(size, u8(0x3c))))
    match sources[release.index] {
      :ordinary => bus.send(node, frame)
      :posted => bus.post(node, frame, lifetimes[release.index])
      :repeated => if repeating.add(id) {
        bus.repeat(node, frame, lifetimes[release.index], period)
      }
    }
  }

  bus.run(bounds.max() else 0)
  events = bus.take_events()
  for index, message in messages {
    waits = sendings(events).filter(sent => sent.0 == message.id).map(sent => sent.2)
    expect waits.all(wait => wait <= bounds[index])
    if sources[index] is :ordinary or min(lifetimes[index], message.period) >= bounds[index] {
      expect not waits.is_empty()
      expect not events.any(event => event.kind is :dropped(frame, _) and frame.id == message.id)
    }
  }
}
