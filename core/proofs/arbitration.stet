// Why comparing identifiers a bit at a time leaves the lowest.

part of arbitration

pub proof fn all_lead_at_first(ids: Identifiers, contenders: Mask) {
  require contenders != 0
  claim ids.are_leading(contenders, contenders, 0)
}

pub proof fn survivors_lead(ids: Identifiers, left: Mask, contenders: Mask, position: IdPosition) {
  require ids.are_leading(left, contenders, position)
  claim ids.are_leading(ids.survivors(left, position), contenders, position + 1)

  next = ids.survivors(left, position)
  prove every a: Node {
    every b: Node {
      if has(next, a) and has(contenders, b) { ids.is_ranked(a, b, has(next, b), position + 1) }
    }
  } by {
    prefix_grows(ids, a, position)
    prefix_grows(ids, b, position)
  }
}

proof fn prefix_grows(ids: Identifiers, node: Node, position: IdPosition) {
  claim ids.prefix(node, position + 1)
    == 2 * ids.prefix(node, position) + Int(has(ids.planes[position], node)) by bits
}
