// Words for claims about the frames that a bus has carried. The bus is proved to make orderly
// deliveries, and orderly deliveries are proved to keep to the bounds on waits.
import ./claimed
import ./frame { Frame, Id }

// The frame's last bit is just before `end`, and the intermission before it ended at `free_from`.
pub spec data Delivery { frame: Frame, queued_at: Int, free_from: Int, end: Int }

pub spec fn Delivery.start(self) -> Int { max(@free_from, @queued_at) }

// The bus didn't idle while this other frame was waiting, or pass over it for one less urgent.
pub spec fn Delivery.is_fair_to(self, id: Id, queued_at: Int) -> Bool {
  @start() <= max(@free_from, queued_at)
    and if queued_at <= @start() {
      @frame.id < id or (@frame.id == id and @queued_at <= queued_at)
    }
}

// When the bus is free after the first `count` deliveries.
pub spec fn free_after(deliveries: [Delivery], count: Int) -> Int {
  if 0 < count <= deliveries.size { deliveries[count - 1].end + claimed.gap_bits } else { 0 }
}

// Each frame took no longer than one of its size may, and was fair to all that followed it.
pub spec fn are_orderly(deliveries: [Delivery]) -> Bool {
  opaque

  every at, delivery in deliveries {
    delivery.queued_at >= 0
      and delivery.free_from == free_after(deliveries, at)
      and delivery.end + claimed.gap_bits
        <= delivery.start() + claimed.frame_bits(delivery.frame.size)
      and every earlier in 0..at {
        deliveries[earlier].is_fair_to(delivery.frame.id, delivery.queued_at)
      }
  }
}
