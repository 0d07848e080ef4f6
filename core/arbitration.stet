// The identifiers that the nodes compete with, stored sideways, so that one word has the same bit
// of all of them.

part proofs/arbitration

import ./frame { Id, id_bits }
import ./nodes { Mask, Node, has, only }

// Position 0 is an identifier's highest bit, which is sent first.
pub type IdPosition = Int where 0 <= it < id_bits

pub type Identifiers { planes: [Mask; id_bits] }

pub fn Identifiers.new() -> Identifiers { Identifiers { planes: [0; id_bits] } }

pub fn Identifiers.get(self, node: Node) -> Int {
  var id: u64 = 0
  for position in 0..id_bits { id = (id << 1) | ((@planes[position] >> node) & 1) }
  Int(id)
}

pub fn Identifiers.set(edit self, node: Node, id: Id) {
  claim every other in 0..64 {
    @get(other) == if other == node { id } else { (old self).get(other) }
  } by bits

  var planes = @planes
  for position in 0..id_bits {
    bit = (u64(id) >> (id_bits - 1 - position)) & 1
    planes[position] = (planes[position] & ~only(node)) | (bit << node)
  }

  @planes = planes
}

// Returns the contenders that send a zero at this position.
pub fn Identifiers.zeros(self, contenders: Mask, position: IdPosition) -> Mask {
  claim every node in 0..64 {
    has(result, node) == (has(contenders, node) and (@get(node) >> (10 - position)) & 1 == 0)
  } by bits

  contenders & ~@planes[position]
}

// Returns the contenders that are left after this position. A zero overrides a one.
pub fn Identifiers.survivors(self, contenders: Mask, position: IdPosition) -> Mask {
  zeros = @zeros(contenders, position)
  if zeros == 0 { contenders } else { zeros }
}

pub spec fn Identifiers.are_distinct(self, nodes: Mask) -> Bool {
  opaque

  every a: Node {
    every b: Node {
      if has(nodes, a) and has(nodes, b) and @get(a) == @get(b) { a == b }
    }
  }
}

// Whether `left` is just those contenders whose identifiers are lowest in their first `count` bits.
pub spec fn Identifiers.are_leading(self, left: Mask, contenders: Mask, count: Int) -> Bool {
  left != 0 and left & ~contenders == 0 and every a: Node {
    every b: Node {
      if has(left, a) and has(contenders, b) { @is_ranked(a, b, has(left, b), count) }
    }
  }
}

// Whether the first `count` bits of a's identifier tie with b's, or else are lower.
pub spec fn Identifiers.is_ranked(self, a: Node, b: Node, is_tie: Bool, count: Int) -> Bool {
  if not (0 <= count <= id_bits) { return false }
  if is_tie {
    @prefix(a, count) == @prefix(b, count)
  } else {
    @prefix(a, count) < @prefix(b, count)
  }
}

pub fn Identifiers.prefix(self, node: Node, count: Int) -> Int {
  require 0 <= count <= id_bits

  @get(node) >> (id_bits - count)
}
