// The frames that each node has yet to send. A node always competes with its most urgent frame, or
// one of low priority could hold up the rest for longer than their bounds allow.
import ./arbitration { Identifiers }
import ./frame { Frame, Id, id_bits }
import ./nodes { Mask, Node, NodeCount, each_node, only }

// Tickets keep frames with one identifier in the order that they were queued.
pub data Queued { frame: Frame, queued_at: Int, ticket: Int }

// The loaded frame is the one that the node is sending, or last tried to send.
type Outbox { loaded: Queued? = none, waiting: Heap<Queued> = Heap() }

pub type Outboxes {
  by_node: List<Outbox>,
  // The node that each identifier belongs to.
  owners: List<Node?>,
  // The identifiers of the loaded frames.
  pub readonly identifiers: Identifiers = Identifiers(),
  // The nodes that have a frame to send.
  pub readonly pending: Mask = 0,
  // The pending nodes whose most urgent frame may not be the loaded one.
  stale: Mask = 0,
  next_ticket: Int = 0,
}

// Two nodes with one identifier would tie in arbitration, and then spoil each other's data.
pub data IdTaken { id: Id, owner: Node }

IdTaken is Shown {
  fn text(self) -> Text { "identifier 0x{@id.hex(3)} belongs to node {@owner}" }
}

pub fn Outboxes.new(node_count: NodeCount) -> Outboxes {
  Outboxes {
    by_node: List.filled_by(node_count, _ => Outbox {}),
    owners: List.filled(1 << id_bits, none),
  }
}

pub fn Outboxes.push(edit self, node: Node, frame: Frame, now: Int) fails IdTaken {
  if @owners[frame.id] is some(owner) and owner != node { fail IdTaken { id: frame.id, owner } }
  @owners[frame.id] = node
  @by_node[node].waiting.push(Queued { frame, queued_at: now, ticket: @next_ticket }, goes_before)
  @next_ticket += 1
  @pending |= only(node)
  @stale |= only(node)
}

// Loads the most urgent frame of each of these nodes, which are about to start sending.
pub fn Outboxes.load(edit self, nodes: Mask) {
  each_node(nodes & @stale, node => {
    edit outbox = @by_node[node]
    if outbox.loaded is some(queued) { outbox.waiting.push(queued, goes_before) }
    next = outbox.waiting.pop(goes_before) else panic("a stale node has a frame")
    outbox.loaded = next
    @identifiers.set(node, next.frame.id)
  })

  @stale &= ~nodes
}

pub fn Outboxes.loaded(self, node: Node) -> Frame {
  @by_node[node].loaded?.frame else panic("a sender has loaded a frame")
}

// Removes the loaded frame, once it has been sent. This is the only way that a frame leaves.
pub fn Outboxes.finish(edit self, node: Node) -> Queued {
  edit outbox = @by_node[node]
  sent = outbox.loaded.take() else panic("a sender has loaded a frame")
  if outbox.waiting.is_empty() { @pending &= ~only(node) } else { @stale |= only(node) }
  sent
}

pub fn Outboxes.backlog(self, node: Node) -> Int {
  @by_node[node].waiting.size + Int(@by_node[node].loaded is not none)
}

fn goes_before(a: Queued, b: Queued) -> Bool { (a.frame.id, a.ticket) < (b.frame.id, b.ticket) }
