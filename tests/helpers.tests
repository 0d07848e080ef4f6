import boatbus {
  Bit, Bus, BusError, DropReason, Event, EventKind, Frame, Health, Id, Node, NodeCount, NodeSet,
  Noise,
}

// Numbers of nodes, for tests to draw.
pub type OneToFive = Int where 1 <= it <= 5
pub type TwoToFour = Int where 2 <= it <= 4
pub type TwoOrMore = Int where 2 <= it <= 64
pub type ThreeOrMore = Int where 3 <= it <= 64

pub const faultless = Health { standing: :active, send_faults: 0, receive_faults: 0 }

pub fn misread_by(node: Node) -> Noise { Noise { misread_by: NodeSet.of([node]) } }

pub fn next_level(take bus: Bus) -> Bit { bus.step().level }

// A short holds the wire at 0, and a break holds it at 1.
pub fn force_wire(edit bus: Bus, level: Bit, bits: Size) {
  for _ in 0..bits { bus.step(Noise { forced: level }) }
}

// Node 0 misreads each of the next 1,000 bits, which silences it if it has a frame to send.
pub fn corrode_node_0(edit bus: Bus) {
  for _ in 0..1000 { bus.step(misread_by(0)) }
}

// Steps until a node has started, and returns the bits before its start bit. It takes the events.
pub fn wait_for_start(edit bus: Bus) -> ignorable Int {
  start = bus.now
  while not bus.take_events().any(event => event.kind is :started) { bus.step() }
  bus.now - 1 - start
}

// Returns each of a node's events, with its bit.
pub fn history(events: [Event], node: Node) -> List<(Int, EventKind)> {
  events.filter(event => event.nodes.has(node)).map(event => (event.at, event.kind))
}

pub fn errors_of(events: [Event], node: Node) -> List<BusError> {
  events.filter_map(event => {
    if event.nodes.has(node) and event.kind is :error(error) { error } else { none }
  })
}

pub fn received_by(events: [Event], node: Node) -> List<Frame> {
  events.filter_map(event => {
    if event.nodes.has(node) and event.kind is :received(frame) { frame } else { none }
  })
}

// Returns the identifier, last bit and wait of each frame that was sent.
pub fn sendings(events: [Event]) -> List<(Id, Int, Int)> {
  events.filter_map(event => {
    if event.kind is :sent(frame, wait) { (frame.id, event.at, wait) } else { none }
  })
}

// Returns each node that was silenced, and the bit in which it was.
pub fn silencings(events: [Event]) -> List<(Node, Int)> {
  silenced = events.filter(event => event.kind is :silenced)
  silenced.flat_map(event => event.nodes.list().map(node => (node, event.at)))
}

// These frames have one identifier, and are told apart by their only byte. A test may also send one
// as an ordinary frame.
pub fn reading(byte: u8) -> Frame { Frame(0x120, [byte]) }

pub type Fate = sent_after(Int) | dropped(DropReason)

// Returns the byte of each such reading that has left this node, and when and how it left.
pub fn fates(events: [Event], node: Node) -> List<(u8, Int, Fate)> {
  events.filter(event => event.nodes.list() == [node]).filter_map(event => match event.kind {
    :sent(frame, wait) => (frame.data()[0], event.at, Fate.sent_after(wait))
    :dropped(frame, reason) => (frame.data()[0], event.at, Fate.dropped(reason))
    else => none
  })
}

// Returns a bus just after node 0 has failed to send frame 0x155 this many times.
pub fn after_failures(failures: Size, node_count: NodeCount = 3) -> Bus {
  var bus = Bus(node_count)
  bus.send(0, Frame(0x155, [1]))
  for _ in 0..failures {
    wait_for_start(edit bus)
    bus.run(11)
    bus.step(misread_by(0))  // This is the first bit after the identifier.
  }

  bus
}

// Returns the text of a call's failure, or none if it succeeds.
pub fn refusal<E: Shown>(call: fn() fails E) -> Text? {
  call() catch failure { return "{failure}" }
  none
}

// The node misreads the bit at this offset from each of its own start bits, whatever its level.
pub data BadContact { bus: Bus, node: Node, offset: Int, start: Int = 0 }

// Node 2 of three has the bad contact, and has queued a frame with this identifier.
pub fn BadContact.new(id: Id, offset: Int) -> BadContact {
  var bus = Bus(3)
  bus.send(2, Frame(id, []))
  BadContact { bus, node: 2, offset }
}

pub fn BadContact.run(edit self, bits: Size) -> List<Event> {
  var events = List<Event>()
  for _ in 0..bits {
    @bus.step(if @bus.now == @start + @offset { misread_by(@node) } else { Noise {} })
    for event in @bus.take_events() {
      if event.nodes.has(@node) and event.kind is :started { @start = event.at }
      events.push(event)
    }
  }

  events
}
