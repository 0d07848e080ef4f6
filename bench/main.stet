// Times the package on a saturated bus, on the most repeats, and on the largest schedule.
import boatbus {
  BitTime, Bus, Frame, Message, NodeCount, NodeSet, Noise, OutOfTime, Period, Schedule,
}
import random

const total_bits = 50_000_000
const batch_bits = 2000

// Keeps every node supplied with frames, while `advance` simulates a batch of bits at a time.
fn time_bus(title: Str, node_count: NodeCount, advance: fn(edit Bus) fails OutOfTime) {
  var bus = Bus(node_count), rng = random.new(1), sent = 0
  start = Clock.monotonic()
  while bus.now < total_bits {
    for node in 0..node_count {
      while bus.backlog(node) < 8 { bus.send(node, Frame(31 * node, rng.next().be_bytes())) }
      bus.restart(node)
    }

    advance(edit bus)
    sent += bus.take_events().count(event => event.kind is :sent(_, _))
  }

  rate = F64(bus.now) / (Clock.monotonic() - start).float_seconds() / 1e6
  Console.print("{title}, {node_count} nodes: {rate.to_fixed(0)} Mbit/s, {sent} frames sent")
}

// One node repeats every identifier, with `spacing` bits from each one's first beat to the next's.
fn time_repeats(title: Str, period: Period, spacing: BitTime) {
  var bus = Bus(2), sent = 0
  start = Clock.monotonic()
  for id in 0..2048 {
    bus.repeat(0, Frame(id, "12345678"), period, period, id * spacing)
  }

  for _ in 0..200 {
    bus.run(period)
    sent += bus.take_events().count(event => event.kind is :sent(_, _))
  }

  rate = F64(sent) / (Clock.monotonic() - start).float_seconds() / 1e6
  Console.print("2048 repeats, {title}: {rate.to_fixed(1)} million frames a second")
}

fn time_bounds() {
  messages = List.filled_by(2048, id => Message { id, size: 8, period: 200_000 + 100 * id })
  start = Clock.monotonic()
  schedule = Schedule(messages)
  var longest = 0
  for message in messages { longest = max(longest, schedule.wait_bound(message.id)) }
  Console.print("2048 bounds: {Clock.monotonic() - start}, the longest is {longest} bits")
}

fn main() {
  var rng = random.new(2)
  for node_count in [4, 64] {
    time_bus("run", node_count, (edit bus) => bus.run(batch_bits))
    time_bus("step", node_count, (edit bus) => {
      for _ in 0..batch_bits { bus.step() }
    })

    time_bus("step, with one bit in 200 misread", node_count, (edit bus) => {
      for _ in 0..batch_bits {
        bus.step(Noise {
          misread_by: NodeSet { mask: if rng.below(200) == 0 { rng.next() } else { 0 } },
        })
      }
    })
  }

  time_repeats("far apart", 1 << 40, 1 << 29)
  time_repeats("all at once", 1 << 40, 0)
  time_repeats("back to back", 2048 * 125, 125)
  time_bounds()
}
