// The frames that each node has yet to send. A node always competes with its most urgent frame, or
// one of low priority could hold up the rest for longer than their bounds allow.
import ./arbitration { Identifiers }
import ./frame { Frame, Id, id_count }
import ./id_set { IdSet }
import ./nodes { Mask, Node, first, has, max_nodes, only }
import ./outbox { DropReason, Outbox, Queued, Time }
import ./timers { Timers, time_after }

// The number of bits for which a reading may start an attempt.
pub type Lifetime = Int where 1 <= it <= 1 << 40

pub type Outboxes {
  by_node: List<Outbox>,
  // The node that each identifier belongs to.
  owners: List<Node?>,
  // The identifiers that carry readings.
  reading_ids: IdSet = IdSet(),
  // The identifiers of the loaded frames.
  pub readonly identifiers: Identifiers = Identifiers(),
  // The nodes that have a frame to send.
  pub readonly pending: Mask = 0,
  // The pending nodes whose most urgent frame may not be the loaded one.
  stale: Mask = 0,
  // The nodes whose loaded frame is a reading that has been replaced, or has expired.
  pub readonly outdated: Mask = 0,
  // When the lifetime of each identifier's latest reading is over, even if that has been sent.
  pub readonly expiries: Timers = Timers(),
} where by_node.size == max_nodes and owners.size == id_count
  claim every node: Node { has(@pending, node) == (@by_node[node].backlog() > 0) }
  claim every node: Node {
    if has(@stale, node) { has(@pending, node) }
  }
  claim every node: Node {
    if has(@pending, node) and not has(@stale, node) { @by_node[node].has_loaded_first() }
  }

  // A node competes with the identifier of the frame that it has loaded.
  claim every node: Node {
    if @by_node[node].loaded() is some(queued) {
      @identifiers.get(node) == queued.frame.id and @owners[queued.frame.id] == node
    }
  }

  claim every node: Node {
    every queued: Queued {
      if @by_node[node].copies(queued) > 0 { @owners[queued.frame.id] == node }
    }
  }

// Two nodes with one identifier would tie in arbitration, and then spoil each other's data.
pub data IdTaken { id: Id, owner: Node }

IdTaken is Shown {
  fn text(self) -> Text { "identifier 0x{@id.hex(3)} belongs to node {@owner}" }
}

pub type FrameKind = ordinary | reading

// The identifier has been used for the other kind of frame, which is the one that it `carries`.
pub data WrongKind { id: Id, carries: FrameKind }

WrongKind is Shown {
  fn text(self) -> Text {
    frames = if @carries is :reading { "readings" } else { "ordinary frames" }
    "identifier 0x{@id.hex(3)} carries {frames}"
  }
}

pub fn Outboxes.new() -> Outboxes {
  claim result.pending == 0

  Outboxes {
    by_node: List.filled_by(max_nodes, _ => Outbox()),
    owners: List.filled(id_count, none),
  }
}

pub spec fn Outboxes.of_node(self, node: Node) -> Outbox { @by_node[node] }

pub fn Outboxes.owner_of(self, id: Id) -> Node? { @owners[id] }

// It's ordinary if the identifier hasn't been used.
pub fn Outboxes.kind_of(self, id: Id) -> FrameKind {
  if @reading_ids.has(id) { :reading } else { :ordinary }
}

// Gives an identifier to a node for good, for one kind of frame.
pub fn Outboxes.reserve(edit self, node: Node, id: Id, kind: FrameKind) fails IdTaken | WrongKind {
  if @owners[id] is some(owner) {
    if owner != node { fail IdTaken { id, owner } }
    if @kind_of(id) != kind { fail WrongKind { id, carries: @kind_of(id) } }
    return
  }

  @owners[id] = node
  if kind is :reading { @reading_ids.add(id) }
}

pub fn Outboxes.push(edit self, node: Node, frame: Frame, now: Time) fails IdTaken | WrongKind {
  claim if fails { identical(self, old self) }
  claim identical(@identifiers, old @identifiers)
  claim every other: Node {
    @of_node(other).loaded() == (old self).of_node(other).loaded()
  }

  claim every other: Node {
    every queued: Queued {
      is_new = succeeds and other == node and queued == Queued { frame, queued_at: now }
      @of_node(other).copies(queued) == (old self).of_node(other).copies(queued) + Int(is_new)
    }
  }

  @reserve(node, frame.id, :ordinary)
  @by_node[node].push(Queued { frame, queued_at: now })
  @pending |= only(node)
  @stale |= only(node)
}

// Adds a reading, whose identifier has been reserved. Returns the one that it has removed, if any.
pub fn Outboxes.post(edit self, node: Node, queued: Queued, lifetime: Lifetime) -> Queued? {
  replaced = @outdate(node, queued.frame.id, :replaced)
  @by_node[node].post(queued)
  @pending |= only(node)
  @stale |= only(node)
  @expiries.set(queued.frame.id, time_after(queued.queued_at, lifetime))
  replaced
}

// Ends the lifetime of an identifier's reading. Returns the reading, if that has removed it.
pub fn Outboxes.expire(edit self, node: Node, id: Id) -> Queued? {
  expired = @outdate(node, id, :expired)
  @expiries.cancel(id)
  expired
}

fn Outboxes.outdate(edit self, node: Node, id: Id, reason: DropReason) -> Queued? {
  edit outbox = @by_node[node]
  removed = outbox.outdate(id, reason)
  if outbox.drop_reason() is not none { @outdated |= only(node) }
  if outbox.backlog() == 0 {
    @pending &= ~only(node)
    @stale &= ~only(node)
  }

  removed
}

pub fn Outboxes.drop_reason(self, node: Node) -> DropReason? { @by_node[node].drop_reason() }

// Loads the most urgent frame of each of these nodes, which are about to start sending.
pub fn Outboxes.load(edit self, nodes: Mask) {
  claim @has_only_loaded(old self, nodes)
  claim every node: Node {
    if has(nodes & @pending, node) { @of_node(node).has_loaded_first() }
  }

  var rest = nodes & @stale
  while rest != 0 {
    invariant @has_only_loaded(old self, nodes) and rest == nodes & @stale

    @load_node(first(rest))
    rest &= rest - 1
  }
}

fn Outboxes.load_node(edit self, node: Node) {
  proved require has(@stale, node)
  claim @has_only_loaded(old self, only(node)) and @stale == old @stale & ~only(node)

  @identifiers.set(node, @by_node[node].load().id)
  @stale &= ~only(node)
}

// Whether every node holds the frames that it did, and only `nodes` may have loaded another.
pub spec fn Outboxes.has_only_loaded(self, before: Outboxes, nodes: Mask) -> Bool {
  @pending == before.pending
    and (every node: Node {
      has(nodes, node) or identical(@of_node(node), before.of_node(node))
    })
    and every node: Node {
      every queued: Queued {
        @of_node(node).copies(queued) == before.of_node(node).copies(queued)
      }
    }
}

pub fn Outboxes.loaded(self, node: Node) -> Frame {
  proved require @of_node(node).loaded() is not none

  @by_node[node].loaded()?.frame else never
}

// Removes the loaded frame, once it has been sent or is to be dropped.
pub fn Outboxes.finish(edit self, node: Node) -> Queued {
  proved require @of_node(node).loaded() is not none
  claim (old self).of_node(node).loaded() == result
  claim every other: Node {
    other == node or identical(@of_node(other), (old self).of_node(other))
  }

  claim every queued: Queued {
    @of_node(node).copies(queued) == (old self).of_node(node).copies(queued) - Int(queued == result)
  }

  edit outbox = @by_node[node]
  finished = outbox.finish()
  @outdated &= ~only(node)
  if outbox.backlog() > 0 {
    @stale |= only(node)
  } else {
    @pending &= ~only(node)
    @stale &= ~only(node)
  }

  finished
}

pub fn Outboxes.backlog(self, node: Node) -> Int { @by_node[node].backlog() }
