// Runs the bus beside a list of plain nodes, with the same traffic and noise.
import boatbus {
  Bus, Event, Frame, Id, Node, NodeCount, NodeSet, Noise, NotOwner, StillQueued, Wire,
}
import random { Rng }
import ./helpers { OneToFive }
import ./plain_node { Held, PlainNode }

type Weather =
  | calm
  // Now and then, some of the nodes misread a bit.
  | sparks
  // Node 0 misreads many bits.
  | corrosion
  // The wire is stuck at one level for a while.
  | shorts
  // Every node reads a burst of random bits of its own.
  | lightning

type PlainRepeat { frame: Frame, lifetime: Int, period: Int, first_beat: Int }

type Trial {
  bus: Bus,
  nodes: List<PlainNode>,
  rng: Rng,
  reading_ids: List<Id> = [],
  // Each identifier that has been used, and its node, which also posts any beats.
  owners: Map<Id, Node> = Map(),
  repeats: List<PlainRepeat> = [],
  events: List<Event> = [],
}

fn Trial.send(edit self) {
  node = @rng.below(@nodes.size)
  if @nodes[node].queue.size >= 4 { return }

  // No two nodes draw the same identifier.
  id = @rng.below(2048 / @nodes.size) * @nodes.size + node
  if not @reading_ids.has(id) { @send_with(id) }
}

fn Trial.send_with(edit self, id: Id) {
  (node, frame) = (@reserve(id), @draw_frame(id))
  @bus.send(node, frame)
  @nodes[node].queue.push(Held { frame, queued_at: @bus.now })
}

fn Trial.reserve(edit self, id: Id) -> Node { @owners.get_or_insert(id, id % @nodes.size) }

// Bytes of equal bits bring out the stuffing.
fn Trial.draw_frame(edit self, id: Id) -> Frame {
  Frame(id, @rng.bytes(@rng.below(9)).map(byte => [byte, byte, 0, 0xff][@rng.below(4)]))
}

// Round numbers make beats and expiries fall in the same bit.
fn Trial.draw_bits(edit self) -> Int { (1 + @rng.below(8)) * [1, 10, 40, 200][@rng.below(4)] }

// Posts a reading, or starts, changes or stops a repeat.
fn Trial.use_reading(edit self) {
  frame = @draw_frame(@reading_ids[@rng.below(@reading_ids.size)])
  node = @reserve(frame.id)
  lifetime = @draw_bits()
  match @repeats.find_where(repeat => repeat.frame.id == frame.id) {
    some(at) if @rng.chance(0.5) => {
      @bus.change_repeat(node, frame)
      @repeats[at].frame = frame
    }
    some(at) => {
      @bus.stop_repeat(node, frame.id)
      _ = @repeats.remove(at)
    }
    none if @rng.chance(0.3) => {
      (period, delay) = (@draw_bits(), @draw_bits() * @rng.below(2))
      @bus.repeat(node, frame, lifetime, period, delay)
      @repeats.push(PlainRepeat { frame, lifetime, period, first_beat: @bus.now + delay })
    }
    none => {
      @bus.post(node, frame, lifetime)
      @post_plainly(frame, lifetime)
    }
  }
}

// Tries to hand over an identifier, which is often one that's in use just now.
fn Trial.hand_over(edit self) {
  queued = @nodes.flat_map(node => node.queue.map(held => held.frame.id))
  id = @rng.choice(queued + @reading_ids + @owners.keys().last_items(4)) else return
  (stranger, to) = (@rng.below(@nodes.size), @rng.below(@nodes.size))
  from = if @rng.chance(0.9) { @owners.get(id) else stranger } else { stranger }
  is_ordinary = not @reading_ids.has(id)
  if @owners.get(id) != from {
    expect @bus.hand_over(from, id, to) fails NotOwner { .. }
  } else if to != from and is_ordinary and queued.has(id) {
    expect @bus.hand_over(from, id, to) fails StillQueued { .. }
  } else {
    @bus.hand_over(from, id, to)
    @owners[id] = to
    if is_ordinary { @send_with(id) }
  }
}

fn Trial.post_plainly(edit self, frame: Frame, lifetime: Int) {
  for edit node in @nodes { node.replace_readings(frame.id) }
  edit owner = @nodes[@owners[frame.id]]
  owner.queue.push(Held { frame, queued_at: owner.now, lifetime })
}

fn Trial.step_plain_nodes(edit self, noise: Noise) -> Wire {
  now = @nodes[0].now
  beating = @repeats.filter(
    repeat => now >= repeat.first_beat and (now - repeat.first_beat) % repeat.period == 0
  )
  for repeat in beating.sorted_by(repeat => repeat.frame.id) {
    @post_plainly(repeat.frame, repeat.lifetime)
  }

  var drivers = NodeSet {}
  for index, edit node in @nodes {
    node.drop_expired()
    if node.output() == 0 { drivers.mask |= u64(1) << index }
  }

  level = noise.forced else u8(drivers.mask == 0)
  for index, edit node in @nodes { node.input(level ^ u8(noise.misread_by.has(index))) }
  Wire { level, drivers }
}

fn Trial.step(edit self, noise: Noise) {
  expect @bus.step(noise) == @step_plain_nodes(noise)
  @compare()
}

fn Trial.run(edit self, bits: Size) {
  @bus.run(bits)
  for _ in 0..bits { _ = @step_plain_nodes(Noise {}) }
  @compare()
}

fn Trial.compare(edit self) {
  events = @bus.take_events()
  expect events.map(event => event.at).is_sorted()
  for index, edit node in @nodes {
    own = events.filter(event => event.nodes.has(index))
    expect own.map(event => (event.at, event.kind)) == node.events
    expect @bus.health(index) == node.health()
    expect @bus.backlog(index) == node.queue.size and @bus.now == node.now
    node.events.clear()
  }

  on_wire = @nodes.count(node => node.mode is not :off)
  resting = @nodes.count(node => {
    node.mode is :idle and node.queue.is_empty() and node.health().standing is :active
  })

  expect @bus.is_settled() == (on_wire >= 2 and resting == on_wire)
  @events.append(events)
}

fn Trial.disturb(edit self, weather: Weather) {
  level = u8(@rng.below(2))
  for _ in 0..@rng.below(40) {
    anyone = Noise { misread_by: NodeSet { mask: @rng.next() } }
    noise = match weather {
      :sparks if @rng.chance(0.02) => anyone
      :corrosion if @rng.chance(0.3) => Noise { misread_by: NodeSet.of([0]) }
      :shorts => Noise { forced: level }
      :lightning => anyone
      else => Noise {}
    }

    @step(noise)
  }
}

// Returns all that happened, once the bus and the plain nodes have agreed on it.
fn compare_for(
  bits: Int,
  node_count: NodeCount,
  weather: Weather,
  seed: Int,
  reading_count: Size = 0,
  hand_overs: Size = 0,
) -> List<Event> {
  nodes = List.filled(node_count, PlainNode {})
  var trial = Trial { bus: Bus(node_count), nodes, rng: random.new(seed) }
  traffic = 2 + trial.rng.below(4)
  for _ in 0..reading_count { trial.reading_ids.push(trial.rng.below(2048)) }
  while trial.bus.now < bits {
    for _ in 0..trial.rng.below(traffic) { trial.send() }
    for _ in 0..reading_count {
      if trial.rng.chance(0.3) { trial.use_reading() }
    }

    for _ in 0..hand_overs { trial.hand_over() }
    trial.disturb(weather)
    if trial.rng.chance(0.5) { trial.run(trial.rng.below(400)) }
    node = trial.rng.below(node_count)
    expect trial.bus.restart(node) == trial.nodes[node].restart()
  }

  trial.events
}

test "a small bus agrees with the model" (node_count: OneToFive, weather: Weather, seed: Int) {
  _ = compare_for(3000, node_count, weather, seed)
}

test "a bus of 64 nodes agrees with the model" { _ = compare_for(8000, 64, each(Weather.all), 1) }

test "they agree through every kind of error, and as nodes are silenced and rejoin" {
  events = Weather.all.flat_map(weather => compare_for(60_000, 4, weather, 2))
  for error in boatbus.BusError.all { expect events.any(event => event.kind == :error(error)) }
  expect events.count(event => event.kind is :rejoined) >= 10
}

test "a small bus with readings agrees with the model" (
  node_count: OneToFive,
  weather: Weather,
  seed: Int,
) {
  _ = compare_for(3000, node_count, weather, seed, reading_count: 1 + seed.floor_mod(8))
}

test "a bus of 64 nodes with readings agrees with the model" {
  _ = compare_for(4000, 64, each(Weather.all), 1, reading_count: 100)
}

test "they agree on readings that are dropped for each reason, as attempts fail in each way" {
  events = Weather.all.flat_map(weather => compare_for(60_000, 4, weather, 2, reading_count: 8))
  reason = each(boatbus.DropReason.all)
  var lost = 0, erred = 0
  for at in 1..events.size {
    (cause, event) = (events[at - 1], events[at])
    is_linked = cause.at == event.at and cause.nodes.mask & event.nodes.mask != 0
    if is_linked and event.kind is :dropped(_, why) and why == reason {
      lost += Int(cause.kind is :lost_arbitration)
      erred += Int(cause.kind is :error(_))
    }
  }

  expect lost >= 10 and erred >= 10
}

test "a small bus whose identifiers keep changing hands agrees with the model" (
  node_count: OneToFive,
  weather: Weather,
  seed: Int,
) {
  _ = compare_for(3000, node_count, weather, seed, 1 + seed.floor_mod(8), hand_overs: 3)
}

test "a bus of 64 nodes whose identifiers keep changing hands agrees with the model" {
  _ = compare_for(4000, 64, each(Weather.all), 1, reading_count: 100, hand_overs: 30)
}

test "they agree on hand-overs as nodes are silenced and rejoin" {
  events = Weather.all.flat_map(weather => compare_for(60_000, 4, weather, 2, 3, hand_overs: 3))
  expect events.count(event => event.kind is :rejoined) >= 10
}
