// Bringing a silenced node back. It only listens until it has read 128 gaps of eleven ones. Every
// frame ends with such a gap, so it comes back between frames, even on a busy bus.

part of bus

const gap_bits = 11
const gaps_to_rejoin = 128

type Restart { gaps: u8 = 0, ones: u8 = 0 }

fn Network.restart(edit self, node: Node) -> Bool {
  proved require @is_sound(), node < @node_count
  claim @is_sound()

  proof place_is_found(@groups, @groups.size, node)

  if @groups.any(group => group.nodes & only(node) != 0) { return false }
  @join(only(node), :restarting(Restart {}))
  true
}

fn Network.read_restarting(edit self, nodes: Mask, restart: Restart, bit: Bit) {
  proved require @are_moving(nodes, :restarting(restart))
  claim @has_moved(old self, nodes, :restarting(restart), bit)

  var next = Restart { ..restart, ones: if bit == 1 { restart.ones + 1 } else { 0 } }
  if next.ones == gap_bits { next = Restart { gaps: next.gaps + 1 } }
  if next.gaps < gaps_to_rejoin { return @join(nodes, :restarting(next)) }

  @faults.clear(nodes)
  @report(nodes, :rejoined)
  @enter(nodes, :idle)
}
