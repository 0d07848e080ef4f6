// What the bound is proved of: a busy stretch of an error-free bus, seen as whole frames. It begins
// when one of a message's frames or a more urgent one is queued, and lasts until none is left.

part of schedule

// A frame in its turn on the wire. Its message's rank is 0 for the most urgent, and its bits
// include the intermission.
spec data Turn { rank: Int, bits: Int }

// The rest of a less urgent frame comes first, and the turns follow it with no time between them.
spec data Stretch { blocked: Int, turns: List<Turn> }

spec fn most_bits(message: Message) -> Int { claimed.frame_bits(message.size) }

spec fn first_queued(message: Message, earlier: Int) -> Int {
  max(earlier * message.period - message.jitter, 0)
}

spec fn Stretch.start_of(self, turn: Int) -> Int {
  if 0 < turn <= @turns.size { @start_of(turn - 1) + @turns[turn - 1].bits } else { @blocked }
}

spec fn Stretch.sent_before(self, turn: Int, rank: Int) -> Int {
  claim result >= 0

  if not (0 < turn <= @turns.size) { return 0 }
  @sent_before(turn - 1, rank) + Int(@turns[turn - 1].rank == rank)
}

spec fn Stretch.is_blocked_by(self, less_urgent: [Message]) -> Bool {
  @blocked == 0 or any message in less_urgent { @blocked < most_bits(message) }
}

// Every turn belongs to one of these messages, isn't too long, and doesn't start before its frame
// could have been queued. They may come in any order.
spec fn Stretch.carries(self, own: Message, urgent: [Message]) -> Bool {
  every at, turn in @turns {
    message = if 0 <= turn.rank < urgent.size { urgent[turn.rank] } else { own }
    0 <= turn.rank <= urgent.size
      and turn.bits <= most_bits(message)
      and first_queued(message, @sent_before(at, turn.rank)) <= @start_of(at)
  }
}

// The wait of a turn's frame, if it was queued as early as it could be.
spec fn Stretch.wait_of(self, turn: Int, own: Message, rank: Int) -> Int {
  @start_of(turn + 1) - claimed.gap_bits - first_queued(own, @sent_before(turn, rank))
}

spec fn Stretch.has_waits_within(self, own: Message, rank: Int, bound: Int) -> Bool {
  every at, turn in @turns {
    if turn.rank == rank { @wait_of(at, own, rank) <= bound }
  }
}

spec fn Schedule.bounds_stretches(self, id: Id, bound: Int) -> Bool {
  rank = @rank_of(id)
  rank < @messages.size and every stretch: Stretch {
    if stretch.is_blocked_by(@messages[rank + 1..])
        and stretch.carries(@messages[rank], @messages[..rank]) {
      stretch.has_waits_within(@messages[rank], rank, bound)
    }
  }
}
