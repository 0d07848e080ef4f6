// Sets of nodes. Each node has one bit of a word, so one word operation acts on all of them.

pub const max_nodes = 64

pub type Node = Int where 0 <= it < max_nodes
pub type NodeCount = Int where 0 <= it <= max_nodes

// A node's number in one byte, for a table with an entry for each identifier.
pub type NodeByte = u8 where it < max_nodes

// Bit n stands for node n.
pub type Mask = u64

pub fn only(node: Node) -> Mask { u64(1) << node }

// Returns nodes 0 to count - 1.
pub fn first_nodes(count: NodeCount) -> Mask {
  claim every node in 0..64 { has(result, node) == (node < count) }

  if count == max_nodes { u64.max_value() } else { only(count) - 1 }
}

pub fn has(nodes: Mask, node: Node) -> Bool { (nodes >> node) & 1 == 1 }

pub fn has_several(nodes: Mask) -> Bool { nodes & (nodes -% 1) != 0 }

pub fn first(nodes: Mask) -> Node {
  require nodes != 0
  claim has(nodes, result)

  nodes.trailing_zeros()
}

pub inline fn each_node(nodes: Mask, visit: fn(Node)) {
  var rest = nodes
  while rest != 0 {
    visit(first(rest))
    rest &= rest - 1
  }
}

// A set of nodes, as the package's users see it.
pub data NodeSet { mask: Mask = 0 }

pub fn NodeSet.of(nodes: [Node]) -> NodeSet {
  var mask: Mask = 0
  for node in nodes { mask |= only(node) }
  NodeSet { mask }
}

pub fn NodeSet.has(self, node: Node) -> Bool { has(@mask, node) }

pub fn NodeSet.list(self) -> List<Node> {
  var nodes = List<Node>()
  each_node(@mask, node => nodes.push(node))
  nodes
}
