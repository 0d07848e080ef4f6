// Sets of nodes. Each node has one bit of a word, so one word operation acts on all of them.

pub const max_nodes = 64

pub type Node = Int where 0 <= it < max_nodes
pub type NodeCount = Int where 0 <= it <= max_nodes

// Bit n stands for node n.
pub type Mask = u64

pub fn only(node: Node) -> Mask { u64(1) << node }

pub fn has(nodes: Mask, node: Node) -> Bool { (nodes >> node) & 1 == 1 }

pub fn first(nodes: Mask) -> Node {
  require nodes != 0

  nodes.trailing_zeros()
}

pub inline fn each_node(nodes: Mask, visit: fn(Node)) {
  var rest = nodes
  while rest != 0 {
    visit(first(rest))
    rest &= rest - 1
  }
}
