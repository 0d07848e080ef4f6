// A counter for each node, stored sideways: plane k has bit k of all 64 counters. So one ripple of
// carries through the planes counts for any set of nodes.
import ./nodes { Mask, Node, has }

const width = 9

pub type Counters { planes: [Mask; width] }

pub fn Counters.new() -> Counters {
  claim every node in 0..64 { result.get(node) == 0 }

  Counters { planes: [0; width] }
}

pub fn Counters.get(self, node: Node) -> Int {
  var count: u64 = 0
  for k in 0..width { count |= ((@planes[k] >> node) & 1) << k }
  Int(count)
}

pub fn Counters.over_0(self) -> Mask {
  claim every node in 0..64 { has(result, node) == (@get(node) > 0) } by bits

  var nodes: Mask = 0
  for k in 0..width { nodes |= @planes[k] }
  nodes
}

pub fn Counters.over_127(self) -> Mask {
  claim every node in 0..64 { has(result, node) == (@get(node) > 127) } by bits

  @planes[7] | @planes[8]
}

pub fn Counters.over_255(self) -> Mask {
  claim every node in 0..64 { has(result, node) == (@get(node) > 255) } by bits

  @planes[8]
}

// A count stops once it's over 255, so it never wraps around.
pub fn Counters.add(edit self, nodes: Mask, amount: u8) {
  claim every node in 0..64 {
    before = (old self).get(node)
    @get(node) == if has(nodes, node) and before <= 255 { before + amount } else { before }
  } by bits

  counting = nodes & ~@over_255()
  var planes = @planes, carry: Mask = 0
  for k in 0..width {
    added = counting * ((u64(amount) >> k) & 1)
    plane = planes[k]
    planes[k] = plane ^ added ^ carry
    carry = (plane & added) | (carry & (plane ^ added))
  }

  @planes = planes
}

// A count stops at zero.
pub fn Counters.decrement(edit self, nodes: Mask) {
  claim every node in 0..64 {
    before = (old self).get(node)
    @get(node) == if has(nodes, node) and before > 0 { before - 1 } else { before }
  } by bits

  var borrow = nodes & @over_0()
  if borrow == 0 { return }

  var planes = @planes
  for k in 0..width {
    planes[k] ^= borrow
    borrow &= planes[k]
  }

  @planes = planes
}

pub fn Counters.clear(edit self, nodes: Mask) {
  claim every node in 0..64 {
    @get(node) == if has(nodes, node) { 0 } else { (old self).get(node) }
  } by bits

  var planes = @planes
  for k in 0..width { planes[k] &= ~nodes }
  @planes = planes
}
