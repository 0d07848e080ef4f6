import ./nodes { only }

test "a sender turns passive at its 16th error, and is silenced at its 32nd" {
  var faults = Faults()
  for errors in 1..=100 {
    faults.charge(only(63), 0, :ordinary)
    standing: Standing = if errors < 16 {
      :active
    } else if errors < 32 {
      :passive
    } else {
      :silenced
    }

    expect faults.health(63)
      == Health { standing, send_faults: 8 * min(errors, 32), receive_faults: 0 }
  }

  expect faults.passive() == only(63)
}

test "a receiver turns passive but is never silenced, and has to earn its way back" {
  var faults = Faults()
  for _ in 0..1000 { faults.charge(0, only(0), :ordinary) }
  expect faults.health(0) == Health { standing: :passive, send_faults: 0, receive_faults: 256 }
  for _ in 0..128 { faults.credit_receivers(only(0)) }
  expect faults.health(0).standing == :passive
  faults.credit_receivers(only(0))
  expect faults.health(0) == Health { standing: :active, send_faults: 0, receive_faults: 127 }
}

test "each success takes one fault away, down to zero" (
  senders: Mask,
  receivers: Mask,
  node: Node,
) {
  var faults = Faults()
  faults.charge(senders, receivers, :blamed)
  for left in [7, 6, 5, 4, 3, 2, 1, 0, 0] {
    faults.credit_senders(senders | ~receivers)
    faults.credit_receivers(u64.max_value())
    expect faults.health(node).send_faults == if has(senders, node) { left } else { 0 }
    expect faults.health(node).receive_faults == if has(receivers, node) { left } else { 0 }
  }
}

test "a sender with no faults as a sender loses one as a receiver, and only then" {
  var faults = Faults()
  faults.charge(0b001, 0b111, :blamed)
  faults.credit_senders(0b011)
  expect faults.health(0) == Health { standing: :active, send_faults: 7, receive_faults: 8 }
  expect faults.health(1) == Health { standing: :active, send_faults: 0, receive_faults: 7 }
  expect faults.health(2) == Health { standing: :active, send_faults: 0, receive_faults: 8 }
}

test "clearing one node's counts leaves its neighbor's" {
  var faults = Faults()
  faults.charge(0b11, 0b11, :blamed)
  faults.clear(only(0))
  expect faults.health(0) == Health { standing: :active, send_faults: 0, receive_faults: 0 }
  expect faults.health(1) == Health { standing: :active, send_faults: 8, receive_faults: 8 }
}
