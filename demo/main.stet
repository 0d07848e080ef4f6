// Four instruments on a sloop settle who goes first, and then carry on without a corroded sensor.
// The last scene has that sensor repeat a reading, and come back with only the newest.
import boatbus { Bus, DataSize, Event, Frame, Id, Message, Node, NodeSet, Noise, Period, Schedule }

const bits_per_second = 250_000
const bit_time = 4us

table Instrument | node: Node | id: Id | size: DataSize | period: Period {
  depth          | 0          | 0x120  | 2              | 25_000
  compass        | 1          | 0x128  | 2              | 5_000
  wind           | 2          | 0x1a0  | 4              | 25_000
  bilge          | 3          | 0x510  | 1              | 250_000
}

fn send_frames(edit bus: Bus) {
  for instrument in Instrument.all {
    bus.send(instrument.node, Frame(instrument.id, List.filled(instrument.size, u8(42))))
  }
}

fn print_row(label: Str, text: Str) { Console.print("  {label.pad_end(9)}{text}") }

fn show_arbitration() {
  Console.print("All four start together. One that sends a 1 and reads a 0 withdraws.")
  var bus = Bus(4), rows = List<Text>.filled(4, ""), levels = "", has_lost = [false; 4]
  send_frames(edit bus)
  for _ in 0..12 {
    wire = bus.step()
    levels.add("{wire.level}")
    for node, edit row in rows {
      row.add(if has_lost[node] { "." } else if wire.drivers.has(node) { "0" } else { "1" })
    }

    for event in bus.take_events().filter(event => event.kind is :lost_arbitration) {
      for node in event.nodes.list() { has_lost[node] = true }
    }
  }

  for instrument in Instrument.all { print_row(instrument.name, rows[instrument.node]) }
  print_row("the wire", levels)
}

fn show_waits() {
  Console.print("The losers try again, and each frame arrives within its bound.")
  schedule = Schedule(Instrument.all.map(instrument => {
    Message { id: instrument.id, size: instrument.size, period: instrument.period }
  }))

  var bus = Bus(4)
  send_frames(edit bus)
  bus.run(1000)
  for event in bus.take_events() {
    :sent(frame, wait) = event.kind else continue
    sender = Instrument.all[event.nodes.list()[0]]
    bound = schedule.wait_bound(frame.id)
    print_row(sender.name, "waited {bit_time * wait}, of at most {bit_time * bound}")
  }
}

fn show_corrosion() {
  Console.print("The wind sensor corrodes, and misreads one bit in 50. Each has 20 frames to send.")
  var bus = Bus(4)
  corrosion = Noise { misread_by: NodeSet.of([Instrument.wind.node]) }
  for _ in 0..20 {
    send_frames(edit bus)
    for bit in 0..1000 {
      bus.step(if bit % 50 == 49 { corrosion } else { Noise {} })
    }
  }

  events = bus.take_events()
  for instrument in Instrument.all {
    sent = events.count(event => event.nodes.has(instrument.node) and event.kind is :sent(_, _))
    health = bus.health(instrument.node)
    print_row(
      instrument.name,
      "sent {sent}, and is {health.standing.name} with {health.send_faults} faults",
    )
  }
}

fn show_repeating() {
  Console.print(
    "The wind sensor repeats a reading ten times a second, and is out for five minutes."
  )
  wind = Instrument.wind
  var bus = Bus(4)
  bus.repeat(wind.node, Frame(wind.id, "12kn"), lifetime: 20_000, period: wind.period)
  bus.run(bits_per_second)
  print_readings("healthy", bus.take_events())

  for _ in 0..1000 { bus.step(Noise { misread_by: NodeSet.of([wind.node]) }) }
  bus.run(300 * bits_per_second - 1000)
  print_readings("silenced", bus.take_events())

  bus.change_repeat(wind.node, Frame(wind.id, "19kn"))
  bus.restart(wind.node)
  bus.run(wind.period)
  print_readings("back", bus.take_events())
}

fn print_readings(label: Str, events: [Event]) {
  sent = events.filter_map(event => if event.kind is :sent(frame, _) { frame } else { none })
  dropped = events.count(event => event.kind is :dropped(_, _))
  latest = if sent.last() is some(frame) { " of {frame.data().utf8_lossy()}" } else { "" }
  print_row(label, "sent {sent.size}{latest}, and dropped {dropped}")
}

fn main() {
  show_arbitration()
  show_waits()
  show_corrosion()
  show_repeating()
}
