// Minutes of a busy bus with a corroded display (node 3), and then a sole receiver that's corroded.
import boatbus { Bus, Frame, NodeSet, Noise }
import random

fn minute(repeats: Int, odds: Int, beat: Int, seed: Int) -> Int {
  var bus = Bus(4), rng = random.new(seed), at = -1
  bus.repeat(0, Frame(0x120, "12345678"), lifetime: 2_500, period: 2_500)
  for k in 0..repeats {
    bus.repeat(1, Frame(0x080 + k, "12"), lifetime: 2_500, period: 2_500)
  }

  for now in 0..15_000_000 {
    hit = if beat > 0 { now % beat == 0 } else { rng.below(odds) == 0 }
    bus.step(if hit { Noise { misread_by: NodeSet.of([3]) } } else { Noise {} })
    if now % 10_000 == 0 {
      for event in bus.take_events() {
        if event.kind is :silenced { return event.at }
      }
    }
  }

  at
}

fn main() {
  for odds in [300, 500, 700, 1000] {
    Console.print("1 in {odds}: {List.filled_by(10, seed => minute(24, odds, 0, seed + 1))}")
  }

  Console.print("beat 833: {minute(24, 1, 833, 1)}")

  var silenced = 0
  for seed in 0..20 {
    var bus = Bus(2), rng = random.new(seed)
    for _ in 0..1_000_000 {
      if bus.backlog(0) < 2 { bus.send(0, Frame(0x120, "12345678")) }
      bus.step(if rng.below(300) == 0 { Noise { misread_by: NodeSet.of([1]) } } else { Noise {} })
    }

    if bus.health(0).standing is :silenced { silenced += 1 }
  }

  Console.print("sole corroded receiver: {silenced} of 20")
}
