// Ten minutes of a sloop's traffic at 250 kbit/s, with one corroded node. Node 6 only listens.
import boatbus { Bus, Frame, Message, NodeSet, Noise, Schedule }
import random

fn sail(bad: Int, odds: Int, restart_at: Int) {
  messages = [
    Message { id: 0x080, size: 8, period: 2500 },
    Message { id: 0x100, size: 8, period: 2500 },
    Message { id: 0x120, size: 8, period: 5000 },
    Message { id: 0x1a0, size: 8, period: 25_000 },
    Message { id: 0x300, size: 8, period: 25_000 },
    Message { id: 0x510, size: 1, period: 250_000 },
  ]
  schedule = Schedule(messages)
  bounds = messages.map(m => schedule.wait_bound(m.id))
  var bus = Bus(7)
  var rng = random.new(odds)
  var worst = [0; 6]
  var late = [0; 6]
  var sent = [0; 6]
  var spoiled = 0
  for now in 0..150_000_000 {
    if now % 2500 == 0 {
      for node, m in messages {
        if now % m.period == 0 { bus.send(node, Frame(m.id, rng.bytes(m.size))) }
      }

      for event in bus.take_events() {
        if event.kind is :error(_) and event.nodes.has(5) { spoiled += 1 }
        :sent(_, wait) = event.kind else continue
        node = event.nodes.list()[0]
        worst[node] = max(worst[node], wait)
        sent[node] += 1
        if wait > bounds[node] { late[node] += 1 }
      }
    }

    if now == restart_at { bus.restart(bad) }
    hit = now < restart_at and rng.below(odds) == 0
    bus.step(if hit { Noise { misread_by: NodeSet.of([bad]) } } else { Noise {} })
  }

  Console.print(
    "node {bad} misreads 1 in {odds}, mended at {restart_at}: {spoiled} errors seen by node 5"
  )
  for node in 0..6 {
    Console.print(
      "  {node} {bus.health(node).standing.name} sent {sent[node]} late {late[node]} worst {worst[node]} bound {bounds[node]} backlog {bus.backlog(node)}"
    )
  }

  Console.print("  6 {bus.health(6).standing.name} {bus.health(6).receive_faults}")
}

fn main() {
  for odds in [100, 1000, 10_000] {
    sail(1, odds, 1 << 40)
    sail(6, odds, 1 << 40)
  }

  sail(1, 100, 75_000_000)
}
