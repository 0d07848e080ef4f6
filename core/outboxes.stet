// The frames that each node has yet to send. A node always competes with its most urgent frame, or
// one of low priority could hold up the rest for longer than their bounds allow.
import ./arbitration { Identifiers }
import ./frame { Frame, Id, id_count }
import ./nodes { Mask, Node, first, has, max_nodes, only }
import ./outbox { Outbox, Queued, Time }

pub type Outboxes {
  by_node: List<Outbox>,
  // The node that each identifier belongs to.
  owners: List<Node?>,
  // The identifiers of the loaded frames.
  pub readonly identifiers: Identifiers = Identifiers(),
  // The nodes that have a frame to send.
  pub readonly pending: Mask = 0,
  // The pending nodes whose most urgent frame may not be the loaded one.
  stale: Mask = 0,
} where by_node.size == max_nodes and owners.size == id_count
  claim every node: Node { has(@pending, node) == (@by_node[node].backlog() > 0) }
  claim every node: Node {
    if has(@stale, node) { has(@pending, node) }
  }
  claim every node: Node {
    if has(@pending, node) and not has(@stale, node) { @by_node[node].has_loaded_first() }
  }

  // A node competes with the identifier of the frame that it has loaded.
  claim every node: Node {
    if @by_node[node].loaded() is some(queued) {
      @identifiers.get(node) == queued.frame.id and @owners[queued.frame.id] == node
    }
  }

  claim every node: Node {
    every queued: Queued {
      if @by_node[node].copies(queued) > 0 { @owners[queued.frame.id] == node }
    }
  }

// Two nodes with one identifier would tie in arbitration, and then spoil each other's data.
pub data IdTaken { id: Id, owner: Node }

IdTaken is Shown {
  fn text(self) -> Text { "identifier 0x{@id.hex(3)} belongs to node {@owner}" }
}

pub fn Outboxes.new() -> Outboxes {
  claim result.pending == 0

  Outboxes {
    by_node: List.filled_by(max_nodes, _ => Outbox()),
    owners: List.filled(id_count, none),
  }
}

pub spec fn Outboxes.of_node(self, node: Node) -> Outbox { @by_node[node] }

pub spec fn Outboxes.owner_of(self, id: Id) -> Node? { @owners[id] }

pub fn Outboxes.push(edit self, node: Node, frame: Frame, now: Time) fails IdTaken {
  claim if fails { identical(self, old self) }
  claim identical(@identifiers, old @identifiers)
  claim every other: Node {
    @of_node(other).loaded() == (old self).of_node(other).loaded()
  }

  claim every other: Node {
    every queued: Queued {
      is_new = succeeds and other == node and queued == Queued { frame, queued_at: now }
      @of_node(other).copies(queued) == (old self).of_node(other).copies(queued) + Int(is_new)
    }
  }

  if @owners[frame.id] is some(owner) and owner != node { fail IdTaken { id: frame.id, owner } }
  @owners[frame.id] = node
  @by_node[node].push(Queued { frame, queued_at: now })
  @pending |= only(node)
  @stale |= only(node)
}

// Loads the most urgent frame of each of these nodes, which are about to start sending.
pub fn Outboxes.load(edit self, nodes: Mask) {
  claim @has_only_loaded(old self, nodes)
  claim every node: Node {
    if has(nodes & @pending, node) { @of_node(node).has_loaded_first() }
  }

  var rest = nodes & @stale
  while rest != 0 {
    invariant @has_only_loaded(old self, nodes) and rest == nodes & @stale

    @load_node(first(rest))
    rest &= rest - 1
  }
}

fn Outboxes.load_node(edit self, node: Node) {
  proved require has(@stale, node)
  claim @has_only_loaded(old self, only(node)) and @stale == old @stale & ~only(node)

  @identifiers.set(node, @by_node[node].load().id)
  @stale &= ~only(node)
}

// Whether every node holds the frames that it did, and only `nodes` may have loaded another.
pub spec fn Outboxes.has_only_loaded(self, before: Outboxes, nodes: Mask) -> Bool {
  @pending == before.pending
    and (every node: Node {
      has(nodes, node) or identical(@of_node(node), before.of_node(node))
    })
    and every node: Node {
      every queued: Queued {
        @of_node(node).copies(queued) == before.of_node(node).copies(queued)
      }
    }
}

pub fn Outboxes.loaded(self, node: Node) -> Frame {
  proved require @of_node(node).loaded() is not none

  @by_node[node].loaded()?.frame else never
}

// Removes the loaded frame, once it has been sent. This is the only way that a frame leaves.
pub fn Outboxes.finish(edit self, node: Node) -> Queued {
  proved require @of_node(node).loaded() is not none
  claim (old self).of_node(node).loaded() == result
  claim every other: Node {
    other == node or identical(@of_node(other), (old self).of_node(other))
  }

  claim every queued: Queued {
    @of_node(node).copies(queued) == (old self).of_node(node).copies(queued) - Int(queued == result)
  }

  edit outbox = @by_node[node]
  sent = outbox.finish()
  if outbox.backlog() > 0 {
    @stale |= only(node)
  } else {
    @pending &= ~only(node)
    @stale &= ~only(node)
  }

  sent
}

pub fn Outboxes.backlog(self, node: Node) -> Int { @by_node[node].backlog() }
