// What the bus does today in cases that NOTES.md puts to the owner. None of this is wanted, so
// change a test when its question is settled.
import boatbus { Bus, Frame, Health, Noise }
import ./helpers { faultless, misread_by }

test "a healthy sender is silenced if its only receiver is corroded" {
  var bus = Bus(2)

  // Each frame fails once, which costs its sender 8, and its retry gives 1 back.
  for now in 0..37 * 300 {
    if now % 300 == 0 { bus.send(0, Frame(0x120, "4.2")) }
    bus.step(if now % 300 == 30 { misread_by(1) } else { Noise {} })
  }

  expect bus.health(0).standing == :silenced
  expect bus.health(1) == Health { ..faultless, receive_faults: 1 }
}
