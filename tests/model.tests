// Runs the bus beside a list of plain nodes, with the same traffic and noise.
import boatbus { Bus, Event, Frame, NodeCount, NodeSet, Noise }
import random { Rng }
import ./plain_node { PlainNode }

type Weather =
  | calm
  // Now and then, some of the nodes misread a bit.
  | sparks
  // Node 0 misreads many bits.
  | corrosion
  // The wire is stuck at one level for a while.
  | shorts
  // Every node reads a burst of random bits of its own.
  | lightning

type Trial { bus: Bus, nodes: List<PlainNode>, rng: Rng, events: List<Event> = [] }

fn Trial.send(edit self) {
  node = @rng.below(@nodes.size)
  if @nodes[node].queue.size >= 4 { return }

  // No two nodes share an identifier. Bytes of equal bits bring out the stuffing.
  id = @rng.below(2048 / @nodes.size) * @nodes.size + node
  data = @rng.bytes(@rng.below(9)).map(byte => [byte, byte, 0, 0xff][@rng.below(4)])
  @bus.send(node, Frame(id, data))
  @nodes[node].queue.push((Frame(id, data), @bus.now))
}

fn Trial.step_plain_nodes(edit self, noise: Noise) -> u8 {
  level = noise.forced else u8(@nodes.all(node => node.output() == 1))
  for index, edit node in @nodes { node.input(level ^ u8(noise.misread_by.has(index))) }
  level
}

fn Trial.step(edit self, noise: Noise) {
  wire = @bus.step(noise)
  for index, node in @nodes { expect wire.drivers.has(index) == (node.output() == 0) }
  expect wire.level == @step_plain_nodes(noise)
  @compare()
}

fn Trial.run(edit self, bits: Size) {
  @bus.run(bits)
  for _ in 0..bits { _ = @step_plain_nodes(Noise {}) }
  @compare()
}

fn Trial.compare(edit self) {
  events = @bus.take_events()
  expect events.map(event => event.at).is_sorted()
  for index, edit node in @nodes {
    own = events.filter(event => event.nodes.has(index))
    expect own.map(event => (event.at, event.kind)) == node.events
    expect @bus.health(index) == node.health()
    expect @bus.backlog(index) == node.queue.size and @bus.now == node.now
    node.events.clear()
  }

  on_wire = @nodes.count(node => node.mode is not :off)
  resting = @nodes.count(node => {
    node.mode is :idle and node.queue.is_empty() and node.health().standing is :active
  })

  expect @bus.is_settled() == (on_wire >= 2 and resting == on_wire)
  @events.append(events)
}

fn Trial.disturb(edit self, weather: Weather) {
  level = u8(@rng.below(2))
  for _ in 0..@rng.below(40) {
    anyone = Noise { misread_by: NodeSet { mask: @rng.next() } }
    noise = match weather {
      :sparks if @rng.chance(0.02) => anyone
      :corrosion if @rng.chance(0.3) => Noise { misread_by: NodeSet.of([0]) }
      :shorts => Noise { forced: level }
      :lightning => anyone
      else => Noise {}
    }

    @step(noise)
  }
}

// Returns all that happened, once the bus and the plain nodes have agreed on it.
fn compare_for(bits: Int, node_count: NodeCount, weather: Weather, seed: Int) -> List<Event> {
  nodes = List.filled(node_count, PlainNode {})
  var trial = Trial { bus: Bus(node_count), nodes, rng: random.new(seed) }
  traffic = 2 + trial.rng.below(4)
  while trial.bus.now < bits {
    for _ in 0..trial.rng.below(traffic) { trial.send() }
    trial.disturb(weather)
    if trial.rng.chance(0.5) { trial.run(trial.rng.below(400)) }
    node = trial.rng.below(node_count)
    expect trial.bus.restart(node) == trial.nodes[node].restart()
  }

  trial.events
}

type FewNodes = Int where 1 <= it <= 5

test "a small bus agrees with the model" (node_count: FewNodes, weather: Weather, seed: Int) {
  _ = compare_for(3000, node_count, weather, seed)
}

test "a full bus agrees with the model" { _ = compare_for(8000, 64, each(Weather.all), 1) }

test "they agree through every kind of error, and as nodes are silenced and rejoin" {
  events = Weather.all.flat_map(weather => compare_for(60_000, 4, weather, 2))
  for error in boatbus.BusError.all { expect events.any(event => event.kind == :error(error)) }
  expect events.count(event => event.kind is :rejoined) >= 10
}
