// The identifiers that the nodes compete with, stored sideways, so that one word has the same bit
// of all of them.
import ./frame { Id, id_bits }
import ./nodes { Mask, Node, only }

// Position 0 is an identifier's highest bit, which is sent first.
pub type IdPosition = Int where 0 <= it < id_bits

pub type Identifiers { planes: [Mask; id_bits] }

pub fn Identifiers.new() -> Identifiers { Identifiers { planes: [0; id_bits] } }

pub fn Identifiers.get(self, node: Node) -> Int {
  var id: u64 = 0
  for position in 0..id_bits { id = (id << 1) | ((@planes[position] >> node) & 1) }
  Int(id)
}

pub fn Identifiers.set(edit self, node: Node, id: Id) {
  claim every other in 0..64 {
    @get(other) == if other == node { id } else { (old self).get(other) }
  } by bits

  var planes = @planes
  for position in 0..id_bits {
    bit = (u64(id) >> (id_bits - 1 - position)) & 1
    planes[position] = (planes[position] & ~only(node)) | (bit << node)
  }

  @planes = planes
}

// Returns the contenders that send a zero at this position.
pub fn Identifiers.zeros(self, contenders: Mask, position: IdPosition) -> Mask {
  contenders & ~@planes[position]
}
