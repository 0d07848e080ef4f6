// Why the bound holds. If the bus has room by some time for all that can be queued by then, no turn
// starts later, because each turn before it was queued by then too.

part of schedule

spec fn most_queued(message: Message, time: Int) -> Int {
  (time + message.jitter) / message.period + 1
}

spec fn demand(urgent: [Message], time: Int) -> Int {
  urgent.sum(message => most_queued(message, time) * most_bits(message))
}

proof fn demand_fits(urgent: [Message], time: BitTime) {
  claim every message in urgent {
    0 <= most_queued(message, time) * most_bits(message) <= 1 << 49
  }

  claim 0 <= demand(urgent, time) <= urgent.size * (1 << 49)
}

// By `time`, there's room for `sent` of the message's own frames, and for all the urgent ones.
spec fn has_room(own: Message, urgent: [Message], blocking: Int, sent: Int, time: Int) -> Bool {
  time >= 0 and sent >= 0 and blocking + sent * most_bits(own) + demand(urgent, time) <= time
}

spec fn bounds_first_frames(
  own: Message,
  urgent: [Message],
  blocking: Int,
  count: Int,
  bound: Int,
) -> Bool {
  every stretch: Stretch {
    every at, turn in stretch.turns {
      if stretch.blocked <= blocking
          and stretch.carries(own, urgent)
          and turn.rank == urgent.size
          and stretch.sent_before(at, urgent.size) < count {
        stretch.wait_of(at, own, urgent.size) <= bound
      }
    }
  }
}

spec fn bounds_all_frames(own: Message, urgent: [Message], blocking: Int, bound: Int) -> Bool {
  every stretch: Stretch {
    if stretch.blocked <= blocking and stretch.carries(own, urgent) {
      stretch.has_waits_within(own, urgent.size, bound)
    }
  }
}

// The most bits that the first `ranks` messages have taken before a turn.
spec fn taken(stretch: Stretch, urgent: [Message], turn: Int, ranks: Int) -> Int {
  if not (0 < ranks <= urgent.size) { return 0 }
  taken(stretch, urgent, turn, ranks - 1)
    + stretch.sent_before(turn, ranks - 1) * most_bits(urgent[ranks - 1])
}

proof fn taken_grows(stretch: Stretch, urgent: [Message], turn: Int, ranks: Int) {
  require 0 <= turn < stretch.turns.size, 0 <= ranks <= urgent.size

  spec rank = stretch.turns[turn].rank

  claim taken(stretch, urgent, turn + 1, ranks)
    == taken(stretch, urgent, turn, ranks)
      + if 0 <= rank < ranks { most_bits(urgent[rank]) } else { 0 }

  if ranks > 0 { taken_grows(stretch, urgent, turn, ranks - 1) }
}

proof fn turns_add_up(stretch: Stretch, own: Message, urgent: [Message], turn: Int) {
  require stretch.carries(own, urgent), 0 <= turn <= stretch.turns.size
  claim stretch.start_of(turn)
    <= stretch.blocked
      + taken(stretch, urgent, turn, urgent.size)
      + stretch.sent_before(turn, urgent.size) * most_bits(own)

  if turn > 0 {
    turns_add_up(stretch, own, urgent, turn - 1)
    taken_grows(stretch, urgent, turn - 1, urgent.size)
  }
}

proof fn starts_in_time(
  stretch: Stretch,
  own: Message,
  urgent: [Message],
  sent: Int,
  time: Int,
  turn: Int,
) {
  require stretch.carries(own, urgent), has_room(own, urgent, stretch.blocked, sent, time)
  require 0 <= turn <= stretch.turns.size, stretch.sent_before(turn, urgent.size) <= sent
  claim every rank, message in urgent {
    stretch.sent_before(turn, rank) <= most_queued(message, time)
  }

  claim stretch.start_of(turn) <= time

  if turn > 0 { starts_in_time(stretch, own, urgent, sent, time, turn - 1) }

  turns_add_up(stretch, own, urgent, turn)
}

proof fn no_more_frames(
  stretch: Stretch,
  own: Message,
  urgent: [Message],
  sent: Int,
  time: Int,
  turn: Int,
) {
  require stretch.carries(own, urgent), has_room(own, urgent, stretch.blocked, sent, time)
  require 0 <= turn <= stretch.turns.size, first_queued(own, sent) > time
  claim stretch.sent_before(turn, urgent.size) <= sent

  if turn > 0 {
    no_more_frames(stretch, own, urgent, sent, time, turn - 1)
    starts_in_time(stretch, own, urgent, sent, time, turn - 1)
  }
}

proof fn one_more_frame(
  own: Message,
  urgent: [Message],
  blocking: Int,
  sent: Int,
  time: Int,
  bound: Int,
  next: Int,
) {
  require bounds_first_frames(own, urgent, blocking, sent, bound)
  require has_room(own, urgent, blocking, sent, time)
  require next >= bound, next >= time + most_bits(own) - claimed.gap_bits - first_queued(own, sent)
  claim bounds_first_frames(own, urgent, blocking, sent + 1, next)

  prove every stretch: Stretch {
    every at, turn in stretch.turns {
      if stretch.blocked <= blocking
          and stretch.carries(own, urgent)
          and turn.rank == urgent.size
          and stretch.sent_before(at, urgent.size) == sent {
        stretch.wait_of(at, own, urgent.size) <= next
      }
    }
  } by {
    starts_in_time(stretch, own, urgent, sent, time, at)
  }
}

proof fn stretch_has_ended(
  own: Message,
  urgent: [Message],
  blocking: Int,
  sent: Int,
  time: Int,
  bound: Int,
) {
  require bounds_first_frames(own, urgent, blocking, sent, bound)
  require has_room(own, urgent, blocking, sent, time), first_queued(own, sent) > time
  claim bounds_all_frames(own, urgent, blocking, bound)

  prove every stretch: Stretch {
    every at, turn in stretch.turns {
      if stretch.blocked <= blocking and stretch.carries(own, urgent) and turn.rank == urgent.size {
        stretch.sent_before(at, urgent.size) < sent
      }
    }
  } by {
    no_more_frames(stretch, own, urgent, sent, time, at + 1)
  }
}

// If a stretch ends within a horizon, the bus has at least one bit to spare in that time.
proof fn bus_is_not_full(own: Message, urgent: [Message], sent: Int, time: BitTime) {
  require urgent.size <= id_count, has_room(own, urgent, 0, sent, time)
  require first_queued(own, sent) > time
  claim all_needed_in(urgent, load_span) + needed_in(own, load_span) < load_span

  frames_cover_load(own, sent, time)
  demand_covers_load(urgent, time)
}

proof fn demand_covers_load(urgent: [Message], time: BitTime) {
  claim (time + 1) * (all_needed_in(urgent, load_span) - urgent.size)
    <= demand(urgent, time) * load_span

  if urgent.last() is some(last) {
    demand_covers_load(urgent[..urgent.size - 1], time)
    frames_cover_load(last, most_queued(last, time), time)
  }
}

proof fn frames_cover_load(message: Message, count: Int, time: BitTime) {
  require count * message.period > time
  claim (time + 1) * (needed_in(message, load_span) - 1) < count * most_bits(message) * load_span
}
