// Words for claims about a schedule: the frames that keep to it, and the load that it puts on a
// bus.

part of schedule

// Whether each frame's wait is within its bound, for any schedule that the frames keep to.
pub spec fn keep_their_bounds(deliveries: [Delivery]) -> Bool {
  opaque

  every schedule: Schedule {
    every dues: List<Int> {
      every horizon: BitTime {
        every delivery in deliveries {
          if schedule.allows(deliveries, dues)
              and schedule.wait_bound(delivery.frame.id, horizon) returns bound {
            delivery.end - delivery.queued_at <= bound
          }
        }
      }
    }
  }
}

// Whether these frames keep to the schedule, if they fell due at these times.
spec fn Schedule.allows(self, deliveries: [Delivery], dues: [Int]) -> Bool {
  dues.size == deliveries.size and every at, delivery in deliveries {
    @messages.get(@rank_of(delivery.frame.id)) is some(message)
      and delivery.frame.size <= message.size
      and dues[at] <= delivery.queued_at <= dues[at] + message.jitter
      and every earlier in 0..at {
        if deliveries[earlier].frame.id == message.id { dues[earlier] + message.period <= dues[at] }
      }
  }
}

// This is the number of messages, if none has the identifier.
spec fn Schedule.rank_of(self, id: Id) -> Size {
  opaque

  claim result <= @messages.size and if result < @messages.size { @messages[result].id == id }

  @messages.find_where(message => message.id == id) else @messages.size
}

// Whether this message and those more urgent need all of the bus's time, or more.
spec fn Schedule.is_full_at(self, id: Id) -> Bool {
  rank = @rank_of(id)
  rank < @messages.size and every span: Int {
    if span >= 0 { all_needed_in(@messages[..rank + 1], span) >= span }
  }
}

spec fn is_full_from(messages: [Message], rank: Int) -> Bool {
  0 <= rank <= messages.size and every at in 0..messages.size {
    (all_needed_in(messages[..at + 1], load_span) >= load_span) == (at >= rank)
  }
}

spec fn all_needed_in(messages: [Message], span: Int) -> Int {
  messages.sum(message => needed_in(message, span))
}

// The bits that a message needs in a span of time, at its average rate, rounded up.
spec fn needed_in(message: Message, span: Int) -> Int {
  (span * most_bits(message) + message.period - 1) / message.period
}
