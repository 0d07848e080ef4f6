// The node that each identifier belongs to, and the kind of frame that it carries.
import ./frame { Id, id_count }
import ./id_set { IdSet }
import ./nodes { Node, NodeByte }

pub type FrameKind = ordinary | reading

pub type Owners { by_id: List<NodeByte?>, reading_ids: IdSet = IdSet() }
  where by_id.size == id_count
  claim every id: Id {
    if @by_id[id] is none { not @reading_ids.has(id) }
  }

// Two nodes with one identifier would tie in arbitration, and then spoil each other's data.
pub data IdTaken { id: Id, owner: Node }

IdTaken is Shown {
  fn text(self) -> Text { "identifier 0x{@id.hex(3)} belongs to node {@owner}" }
}

// The identifier has been used for the other kind of frame, which is the one that it `carries`.
pub data WrongKind { id: Id, carries: FrameKind }

WrongKind is Shown {
  fn text(self) -> Text {
    frames = if @carries is :reading { "readings" } else { "ordinary frames" }
    "identifier 0x{@id.hex(3)} carries {frames}"
  }
}

pub data NotOwner { id: Id, node: Node }

NotOwner is Shown {
  fn text(self) -> Text { "node {@node} doesn't own identifier 0x{@id.hex(3)}" }
}

// A node can only be rid of ordinary frames by sending them, and they'd tie with a new owner's.
pub data StillQueued { id: Id, node: Node }

StillQueued is Shown {
  fn text(self) -> Text {
    "node {@node} still has ordinary frames with identifier 0x{@id.hex(3)}"
  }
}

pub fn Owners.new() -> Owners {
  claim every id: Id { result.owner_of(id) is none }

  Owners { by_id: List.filled(id_count, none) }
}

pub fn Owners.owner_of(self, id: Id) -> Node? { Int(try @by_id[id]) }

// It's ordinary if the identifier hasn't been used.
pub fn Owners.kind_of(self, id: Id) -> FrameKind {
  if @reading_ids.has(id) { :reading } else { :ordinary }
}

// Gives an unused identifier to a node, for one kind of frame.
pub fn Owners.reserve(edit self, node: Node, id: Id, kind: FrameKind) fails IdTaken | WrongKind {
  claim fails == not (old self).is_open_to(node, id, kind)
  claim if fails or (old self).owner_of(id) is not none { identical(self, old self) }
  claim if succeeds { @has_reserved(old self, node, id, kind) }

  if @owner_of(id) is some(owner) {
    if owner != node { fail IdTaken { id, owner } }
    if @kind_of(id) != kind { fail WrongKind { id, carries: @kind_of(id) } }
    return
  }

  @by_id[id] = u8(node)
  if kind is :reading { @reading_ids.add(id) }
}

pub fn Owners.check_owner(self, node: Node, id: Id) fails NotOwner {
  if @owner_of(id) != node { fail NotOwner { id, node } }
}

// Gives an identifier to another node. It keeps its kind.
pub fn Owners.hand_over(edit self, id: Id, to: Node) {
  claim @has_reserved(old self, to, id, (old self).kind_of(id))

  @by_id[id] = u8(to)
}

pub spec fn Owners.is_reserved(self, node: Node, id: Id, kind: FrameKind) -> Bool {
  @owner_of(id) == node and @kind_of(id) == kind
}

pub spec fn Owners.is_open_to(self, node: Node, id: Id, kind: FrameKind) -> Bool {
  @owner_of(id) is none or @is_reserved(node, id, kind)
}

// Whether this identifier is reserved, and no other has changed its node or its kind.
pub spec fn Owners.has_reserved(self, before: Owners, node: Node, id: Id, kind: FrameKind) -> Bool {
  @is_reserved(node, id, kind) and every other: Id {
    other == id
      or (@owner_of(other) == before.owner_of(other) and @kind_of(other) == before.kind_of(other))
  }
}
