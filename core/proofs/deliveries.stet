// Why orderly deliveries keep to the bounds: each one ends a busy stretch that fits the model.

part of schedule

// The first delivery of the busy stretch that has the one at `at`, for the message `id`.
spec fn stretch_start(deliveries: [Delivery], at: Int, id: Id) -> Int {
  require 0 <= at < deliveries.size
  claim 0 <= result <= at and not is_held_up(deliveries, result, id)
  claim every later in result + 1..at + 1 { is_held_up(deliveries, later, id) }
  claim every earlier in result..at { deliveries[earlier].frame.id <= id }

  if is_held_up(deliveries, at, id) { stretch_start(deliveries, at - 1, id) } else { at }
}

// Whether a delivery directly follows one that's at least as urgent as `id`.
spec fn is_held_up(deliveries: [Delivery], at: Int, id: Id) -> Bool {
  0 < at < deliveries.size
    and deliveries[at - 1].frame.id <= id
    and deliveries[at].start() == deliveries[at - 1].end + claimed.gap_bits
}

// Whether the turns are the deliveries from `first` on, with times counted from `origin`.
spec fn Stretch.is_made_of(
  self,
  schedule: Schedule,
  deliveries: [Delivery],
  first: Int,
  origin: Int,
) -> Bool {
  0 <= first < first + @turns.size <= deliveries.size
    and @blocked == deliveries[first].start() - origin
    and every at, turn in @turns {
      delivery = deliveries[first + at]
      turn.rank == schedule.rank_of(delivery.frame.id)
        and turn.bits == delivery.end + claimed.gap_bits - delivery.start()
        and delivery.queued_at >= origin
        and (at == 0 or delivery.start() == deliveries[first + at - 1].end + claimed.gap_bits)
    }
}

proof fn turn_is_on_time(
  stretch: Stretch,
  schedule: Schedule,
  deliveries: [Delivery],
  first: Int,
  origin: Int,
  turn: Int,
) {
  require stretch.is_made_of(schedule, deliveries, first, origin), 0 <= turn < stretch.turns.size
  claim stretch.start_of(turn) == deliveries[first + turn].start() - origin

  if turn > 0 {
    turn_is_on_time(stretch, schedule, deliveries, first, origin, turn - 1)
  }
}

// A turn's frame is due a period later for each of its message's frames in the first `count` turns.
proof fn turn_is_not_early(
  stretch: Stretch,
  schedule: Schedule,
  deliveries: [Delivery],
  dues: [Int],
  first: Int,
  origin: Int,
  turn: Int,
  count: Int,
) {
  require stretch.is_made_of(schedule, deliveries, first, origin), schedule.allows(deliveries, dues)
  require 0 <= count <= turn < stretch.turns.size
  decreases count

  spec rank = stretch.turns[turn].rank

  claim schedule.messages.get(rank) is some(message)
    and dues[first + turn]
      >= origin - message.jitter + stretch.sent_before(count, rank) * message.period

  if count > 0 {
    turn_is_not_early(stretch, schedule, deliveries, dues, first, origin, turn, count - 1)
    turn_is_not_early(stretch, schedule, deliveries, dues, first, origin, count - 1, count - 1)
  }
}

proof fn stretch_fits(
  stretch: Stretch,
  schedule: Schedule,
  deliveries: [Delivery],
  dues: [Int],
  first: Int,
  origin: Int,
  rank: Int,
) {
  require stretch.is_made_of(schedule, deliveries, first, origin), schedule.allows(deliveries, dues)
  require are_orderly(deliveries)
  require 0 <= rank < schedule.messages.size, every turn in stretch.turns { turn.rank <= rank }
  claim stretch.carries(schedule.messages[rank], schedule.messages[..rank])

  prove every at, turn in stretch.turns {
    schedule.messages.get(turn.rank) is some(message)
      and turn.bits <= most_bits(message)
      and first_queued(message, stretch.sent_before(at, turn.rank)) <= stretch.start_of(at)
  } by {
    turn_is_on_time(stretch, schedule, deliveries, first, origin, at)
    turn_is_not_early(stretch, schedule, deliveries, dues, first, origin, at, at)
  }
}

proof fn wait_is_bounded(
  schedule: Schedule,
  deliveries: [Delivery],
  dues: [Int],
  last: Int,
  bound: Int,
) {
  require are_orderly(deliveries), schedule.allows(deliveries, dues), 0 <= last < deliveries.size
  require schedule.bounds_stretches(deliveries[last].frame.id, bound)
  claim deliveries[last].end - deliveries[last].queued_at <= bound

  id = deliveries[last].frame.id
  rank = schedule.rank_of(id)
  first = stretch_start(deliveries, last, id)

  // If a less urgent frame was in the way, it started before any of these was queued.
  is_blocked =
    first > 0 and deliveries[first].start() == deliveries[first - 1].end + claimed.gap_bits
  origin = if is_blocked { deliveries[first - 1].start() + 1 } else { deliveries[first].start() }
  prove every at in first..last + 1 { deliveries[at].queued_at >= origin }

  stretch = Stretch {
    blocked: deliveries[first].start() - origin,
    turns: deliveries[first..last + 1].map(delivery => Turn {
      rank: schedule.rank_of(delivery.frame.id),
      bits: delivery.end + claimed.gap_bits - delivery.start(),
    }),
  }

  if is_blocked {
    blocker = schedule.rank_of(deliveries[first - 1].frame.id)
    prove stretch.blocked < most_bits(schedule.messages[rank + 1..][blocker - rank - 1])
  }

  stretch_fits(stretch, schedule, deliveries, dues, first, origin, rank)
  prove stretch.has_waits_within(schedule.messages[rank], rank, bound)

  turn = last - first
  turn_is_on_time(stretch, schedule, deliveries, first, origin, turn)
  turn_is_not_early(stretch, schedule, deliveries, dues, first, origin, turn, turn)
}

pub proof fn orderly_waits_are_bounded(deliveries: [Delivery]) {
  require are_orderly(deliveries)
  claim keep_their_bounds(deliveries)

  prove every schedule: Schedule {
    every dues: List<Int> {
      every horizon: BitTime {
        every at, delivery in deliveries {
          if schedule.allows(deliveries, dues)
              and schedule.wait_bound(delivery.frame.id, horizon) returns bound {
            delivery.end - delivery.queued_at <= bound
          }
        }
      }
    }
  } by {
    if schedule.wait_bound(delivery.frame.id, horizon) returns most {
      wait_is_bounded(schedule, deliveries, dues, at, most)
    }
  }
}
