// The frames that each node has yet to send. A node always competes with its most urgent frame, or
// one of low priority could hold up the rest for longer than their bounds allow.
//
// `Owners` says which node may queue an identifier, and `Postings` which reading is its latest. The
// claims here say that the queues agree with those two.
import ./arbitration { Identifiers }
import ./frame { Frame, Id }
import ./nodes { Mask, Node, first, has, max_nodes, only }
import ./outbox { DropReason, Outbox, Queued }
import ./owners { FrameKind, IdTaken, NotOwner, Owners, StillQueued, WrongKind }
import ./postings { Posting, Postings, latest }
import ./time { Lifetime, Time, end_of_time }

pub type Outboxes {
  by_node: List<Outbox>,
  pub readonly owners: Owners = Owners(),
  pub readonly postings: Postings = Postings(),
  // The identifiers of the loaded frames.
  pub readonly identifiers: Identifiers = Identifiers(),
  // The nodes that have a frame to send.
  pub readonly pending: Mask = 0,
  // The pending nodes whose most urgent frame may not be the loaded one.
  needing_load: Mask = 0,
  // The nodes whose loaded frame is a reading that has been replaced, or has expired.
  pub readonly outdated: Mask = 0,
} where by_node.size == max_nodes
  claim every node: Node { has(@pending, node) == (@by_node[node].backlog() > 0) }
  claim every node: Node {
    if has(@needing_load, node) { has(@pending, node) }
  }
  claim every node: Node {
    if has(@pending, node) and not has(@needing_load, node) { @by_node[node].has_loaded_first() }
  }

  // A node competes with the identifier of the frame that it has loaded.
  claim every node: Node {
    if @by_node[node].loaded() is some(queued) { @identifiers.get(node) == queued.frame.id }
  }

  // Only an identifier's owner holds ordinary frames with it, and one node at most a fresh reading.
  claim every node: Node {
    every queued: Queued {
      if @by_node[node].has_ordinary(queued) { @owners.owner_of(queued.frame.id) == node }
    }
  }

  claim every node: Node {
    every id: Id {
      if @by_node[node].fresh(id) is not none { @postings.poster_of(id) == node }
    }
  }

  claim every node: Node {
    has(@outdated, node) == (@by_node[node].drop_reason() is not none)
  }
  claim every id: Id {
    if @owners.owner_of(id) is none { @postings.expiries.time_of(id) == end_of_time }
  }

  // An identifier's frames are all of its kind.
  claim every node: Node {
    every queued: Queued {
      if @by_node[node].has_ordinary(queued) { @owners.kind_of(queued.frame.id) is :ordinary }
    }
  }

  claim every node: Node {
    if has(@outdated, node) {
      @by_node[node].loaded() is some(queued) and @owners.kind_of(queued.frame.id) is :reading
    }
  }

  // A reading that isn't outdated is its identifier's latest, and has a timer for its lifetime.
  claim every node: Node {
    every id: Id {
      if @by_node[node].fresh(id) is some(queued) {
        @owners.kind_of(id) is :reading
          and latest(@postings.history, id) is some(posting)
          and posting.queued == queued
          and @postings.expiries.time_of(id)
            == min(queued.queued_at + posting.lifetime, end_of_time)
      }
    }
  }

pub fn Outboxes.new() -> Outboxes {
  claim result.pending == 0 and result.outdated == 0

  Outboxes { by_node: List.filled_by(max_nodes, _ => Outbox()) }
}

pub spec fn Outboxes.of_node(self, node: Node) -> Outbox { @by_node[node] }

pub fn Outboxes.reserve(edit self, node: Node, id: Id, kind: FrameKind) fails IdTaken | WrongKind {
  @owners.reserve(node, id, kind)
}

// A reading stays behind, since the new owner's first one replaces it before the two can compete.
pub fn Outboxes.hand_over(edit self, from: Node, id: Id, to: Node) fails NotOwner | StillQueued {
  claim fails == not (old self).may_hand_over(from, id, to)
  claim if fails or to == from { identical(self, old self) }
  claim if succeeds {
    @owners.has_reserved(old @owners, to, id, (old @owners).kind_of(id))
  }

  claim identical(self, Outboxes { ..old self, owners: @owners })

  @owners.check_owner(from, id)
  if to == from { return }
  if @owners.kind_of(id) is :ordinary and @by_node[from].has_ordinary_with(id) {
    fail StillQueued { id, node: from }
  }

  @owners.hand_over(id, to)
}

pub spec fn Outboxes.may_hand_over(self, from: Node, id: Id, to: Node) -> Bool {
  @owners.owner_of(id) == from
    and (to == from or every queued: Queued {
      if @of_node(from).has_ordinary(queued) { queued.frame.id != id }
    })
}

pub fn Outboxes.push(edit self, node: Node, frame: Frame, now: Time) fails IdTaken | WrongKind {
  claim if fails { identical(self, old self) }
  claim identical(@identifiers, old @identifiers)
  claim every other: Node {
    @of_node(other).loaded() == (old self).of_node(other).loaded()
  }

  claim every other: Node {
    every queued: Queued {
      is_new = succeeds and other == node and queued == Queued { frame, queued_at: now }
      @of_node(other).copies(queued) == (old self).of_node(other).copies(queued) + Int(is_new)
    }
  }

  @reserve(node, frame.id, :ordinary)
  @by_node[node].push(Queued { frame, queued_at: now })
  @pending |= only(node)
  @needing_load |= only(node)
}

// Adds a reading, whose identifier has been reserved. Returns the one that it has removed from that
// identifier's holder, if any.
pub fn Outboxes.post(edit self, node: Node, queued: Queued, lifetime: Lifetime) -> Queued? {
  proved require @owners.is_reserved(node, queued.frame.id, :reading)

  spec holder = (old @postings).poster_of(queued.frame.id) else node

  claim @has_exchanged(old self, holder, result, Posting { node, queued, lifetime })
  claim @postings.history == old @postings.history + [Posting { node, queued, lifetime }]
  claim @postings.expiries.next >= min(old @postings.expiries.next, queued.queued_at)

  replaced = @outdate(@postings.poster_of(queued.frame.id) else node, queued.frame.id, :replaced)
  @by_node[node].post(queued)
  @pending |= only(node)
  @needing_load |= only(node)
  @postings.add(Posting { node, queued, lifetime })
  replaced
}

// Ends the lifetime of an identifier's reading. Returns the reading, if that has removed it.
pub fn Outboxes.expire(edit self, node: Node, id: Id) -> Queued? {
  proved require @postings.poster_of(id) == node
  claim @has_exchanged(old self, node, result, none)
    and @postings.expiries.next >= old @postings.expiries.next
  claim every now: Int {
    if (old @postings.expiries).time_of(id) <= now < end_of_time {
      0 <= @postings.expiries.due_by(now) < (old @postings.expiries).due_by(now)
    }
  }

  expired = @outdate(node, id, :expired)
  @postings.cancel_expiry(id)
  expired
}

fn Outboxes.outdate(edit self, node: Node, id: Id, reason: DropReason) -> Queued? {
  claim @has_exchanged(old self, node, result, none) and @of_node(node).fresh(id) is none

  edit outbox = @by_node[node]
  removed = outbox.outdate(id, reason)
  if outbox.drop_reason() is not none { @outdated |= only(node) }
  if outbox.backlog() == 0 {
    @pending &= ~only(node)
    @needing_load &= ~only(node)
  }

  removed
}

// Whether the only change is that the holder has lost one reading, and a node has posted another.
// Every node has kept its loaded frame.
pub spec fn Outboxes.has_exchanged(
  self,
  before: Outboxes,
  holder: Node,
  removed: Queued?,
  added: Posting?,
) -> Bool {
  (if removed is some(queued) { @owners.kind_of(queued.frame.id) is :reading })
    and every node: Node {
      (outbox, earlier) = (@of_node(node), before.of_node(node))
      outbox.loaded() == earlier.loaded()
        and (node == holder or outbox.drop_reason() == earlier.drop_reason())
        and (node == holder or node == added?.node or identical(outbox, earlier))
        and every queued: Queued {
          outbox.copies(queued)
            == earlier.copies(queued)
              + Int(added is some(posting) and posting.node == node and posting.queued == queued)
              - Int(node == holder and removed == queued)
        }
    }
}

// Rule 10: whether the node's loaded frame is an ordinary one, or else is the newest reading with
// its identifier, and within its lifetime.
pub spec fn Outboxes.may_start(self, node: Node, now: Int) -> Bool {
  queued = @of_node(node).loaded() else return false
  if @owners.kind_of(queued.frame.id) is :ordinary { return true }
  latest(@postings.history, queued.frame.id) is some(posting)
    and posting.queued == queued
    and now < queued.queued_at + posting.lifetime
}

pub fn Outboxes.drop_reason(self, node: Node) -> DropReason? { @by_node[node].drop_reason() }

// Loads the most urgent frame of each of these nodes, which are about to start sending.
pub fn Outboxes.load(edit self, nodes: Mask) {
  proved require nodes & @outdated == 0
  claim @has_only_loaded(old self, nodes)
  claim every node: Node {
    if has(nodes & @pending, node) { @of_node(node).has_loaded_first() }
  }

  var rest = nodes & @needing_load
  while rest != 0 {
    invariant @has_only_loaded(old self, nodes) and rest == nodes & @needing_load

    @load_node(first(rest))
    rest &= rest - 1
  }
}

fn Outboxes.load_node(edit self, node: Node) {
  proved require has(@needing_load, node), not has(@outdated, node)
  claim @has_only_loaded(old self, only(node)) and @needing_load == old @needing_load & ~only(node)

  @identifiers.set(node, @by_node[node].load().id)
  @needing_load &= ~only(node)
}

// Whether every node holds the frames that it did, and only `nodes` may have loaded another.
pub spec fn Outboxes.has_only_loaded(self, before: Outboxes, nodes: Mask) -> Bool {
  @pending == before.pending
    and (every node: Node {
      has(nodes, node) or identical(@of_node(node), before.of_node(node))
    })
    and every node: Node {
      every queued: Queued {
        @of_node(node).copies(queued) == before.of_node(node).copies(queued)
      }
    }
}

pub fn Outboxes.loaded(self, node: Node) -> Frame {
  proved require @of_node(node).loaded() is not none

  @by_node[node].loaded()?.frame else never
}

// Removes the loaded frame, once it has been sent or is to be dropped.
pub fn Outboxes.finish(edit self, node: Node) -> Queued {
  proved require @of_node(node).loaded() is not none
  claim (old self).of_node(node).loaded() == result and @outdated == old @outdated & ~only(node)
  claim every other: Node {
    other == node or identical(@of_node(other), (old self).of_node(other))
  }

  claim every queued: Queued {
    @of_node(node).copies(queued) == (old self).of_node(node).copies(queued) - Int(queued == result)
  }

  edit outbox = @by_node[node]
  finished = outbox.finish()
  @outdated &= ~only(node)
  if outbox.backlog() > 0 {
    @needing_load |= only(node)
  } else {
    @pending &= ~only(node)
    @needing_load &= ~only(node)
  }

  finished
}

pub fn Outboxes.backlog(self, node: Node) -> Int { @by_node[node].backlog() }
