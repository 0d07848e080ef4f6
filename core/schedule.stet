// The longest that each message can wait on an error-free bus.
//
// This is the analysis of Davis, Burns, Bril and Lukkien (2007). A frame waits for at most one less
// urgent frame, which has already started. After that the bus is busy with the message's own frames
// and more urgent ones, until none of those is left. Any of its frames in that stretch may be the
// one that waits longest, so each is worked out. Times here are counted from the stretch's start.

part stretch, proofs/schedule, proofs/deliveries

import ./deliveries { Delivery, are_orderly }
import ./frame {
  DataSize, Id, ack_bits, checksum_bits, end_bits, header_bits, id_count, intermission_bits,
}
import ./time { BitTime, Period }

// This is a minute at 250 kbit/s.
const default_horizon = 15_000_000

// The span over which a bus's load is added up. Rounding adds less than a bit for each message, and
// so less than one part in 2^41, which is too little to matter within any horizon.
const load_span = 1 << 52

// A series of frames with one identifier and at most `size` bytes each. They fall due at least
// `period` bits apart, and each is queued at most `jitter` bits after it's due.
pub data Message { id: Id, size: DataSize, period: Period, jitter: BitTime = 0 }

pub type ScheduleError =
  | repeated_id(Id)
  | unknown_id(Id)
  // The message and those more urgent can keep the bus busy for longer than this horizon.
  | overloaded(Id, BitTime)

ScheduleError is Shown {
  fn text(self) -> Text {
    match self {
      :repeated_id(id) => "two messages have identifier 0x{id.hex(3)}"
      :unknown_id(id) => "no message has identifier 0x{id.hex(3)}"
      :overloaded(id, horizon) =>
        "messages up to 0x{id.hex(3)} can keep the bus busy past the horizon of {horizon} bits"
    }
  }
}

// All the messages that a bus carries, with the most urgent first.
pub type Schedule {
  messages: List<Message>,
  // The messages from this rank on have no bound, since the bus is full.
  full_rank: Size,
}
  claim @messages.size <= id_count and is_full_from(@messages, @full_rank)
  claim every later in 0..@messages.size {
    every at in 0..later { @messages[at].id < @messages[later].id }
  }

pub fn Schedule.new(messages: [Message]) -> Schedule fails ScheduleError {
  claim never panics
  claim if fails {
    any message in messages { messages.count(other => other.id == message.id) > 1 }
  }

  claim if succeeds {
    is_permutation(result.messages, messages)
      and every at in 1..messages.size { result.messages[at - 1].id < result.messages[at].id }
  }

  sorted = messages.sorted_by(message => message.id)
  for at in 1..sorted.size {
    if sorted[at - 1].id == sorted[at].id { fail :repeated_id(sorted[at].id) }
  }

  prove every at in 0..sorted.size { sorted[at].id >= at }
  Schedule { full_rank: find_full_rank(sorted), messages: sorted }
}

// Returns the most bits that can pass from queuing one of a message's frames to the end of that
// frame. A nearly full bus can stay busy for very long, so the search gives up at `horizon`.
pub fn Schedule.wait_bound(self, id: Id, horizon: BitTime = default_horizon) -> Int
    fails ScheduleError {
  claim never panics
  claim terminates

  // No frame of the message waits longer, however its frames and the others' are timed.
  claim if succeeds { @bounds_stretches(id, result) }

  // A full bus is refused without a search, whatever the horizon.
  claim if @is_full_at(id) { fails :overloaded(_, _) }
  claim if @is_full_at(id) { longest_wait never called }

  // Nothing is refused as overloaded that a search would find a bound for.
  claim if fails :overloaded(_, _) {
    at = @rank_of(id)
    blocked = longest_blocking(@messages[at + 1..])
    longest_wait(@messages[at], @messages[..at], blocked, horizon) is none
  }

  rank = @messages.find_where(message => message.id == id) else fail :unknown_id(id)
  if rank >= @full_rank { fail :overloaded(id, horizon) }
  blocking = longest_blocking(@messages[rank + 1..])
  longest_wait(@messages[rank], @messages[..rank], blocking, horizon)
    else fail :overloaded(id, horizon)
}

// Whether each frame's wait is within its bound, for any schedule that the frames keep to.
pub spec fn keep_their_bounds(deliveries: [Delivery]) -> Bool {
  opaque

  every schedule: Schedule {
    every dues: List<Int> {
      every horizon: BitTime {
        every delivery in deliveries {
          if schedule.allows(deliveries, dues)
              and schedule.wait_bound(delivery.frame.id, horizon) returns bound {
            delivery.end - delivery.queued_at <= bound
          }
        }
      }
    }
  }
}

// Whether these frames keep to the schedule, if they fell due at these times.
spec fn Schedule.allows(self, deliveries: [Delivery], dues: [Int]) -> Bool {
  dues.size == deliveries.size and every at, delivery in deliveries {
    @messages.get(@rank_of(delivery.frame.id)) is some(message)
      and delivery.frame.size <= message.size
      and dues[at] <= delivery.queued_at <= dues[at] + message.jitter
      and every earlier in 0..at {
        if deliveries[earlier].frame.id == message.id { dues[earlier] + message.period <= dues[at] }
      }
  }
}

// Whether this message and those more urgent need all of the bus's time, or more.
spec fn Schedule.is_full_at(self, id: Id) -> Bool {
  rank = @rank_of(id)
  rank < @messages.size and every span: Int {
    if span >= 0 { all_needed_in(@messages[..rank + 1], span) >= span }
  }
}

spec fn all_needed_in(messages: [Message], span: Int) -> Int {
  messages.sum(message => needed_in(message, span))
}

// The bits that a message needs in a span of time, at its average rate, rounded up.
spec fn needed_in(message: Message, span: Int) -> Int {
  (span * most_bits(message) + message.period - 1) / message.period
}

// This is the number of messages, if none has the identifier.
spec fn Schedule.rank_of(self, id: Id) -> Size {
  opaque

  claim result <= @messages.size and if result < @messages.size { @messages[result].id == id }

  @messages.find_where(message => message.id == id) else @messages.size
}

// Returns the first rank at which the messages so far fill the bus, or else their number.
fn find_full_rank(messages: [Message]) -> Size {
  claim is_full_from(messages, result)

  var load = 0
  for rank, message in messages {
    invariant load == all_needed_in(messages[..rank], load_span) and 0 <= load < load_span

    load += (load_span * message.slot()).ceil_div(message.period)
    if load >= load_span { return rank }
  }

  messages.size
}

// A less urgent frame is only in the way if it started at least one bit earlier.
fn longest_blocking(less_urgent: [Message]) -> Int {
  claim 0 <= result < 135 and every message in less_urgent { most_bits(message) - 1 <= result }

  var blocking = 0
  for message in less_urgent { blocking = max(blocking, message.slot() - 1) }
  blocking
}

fn longest_wait(own: Message, urgent: [Message], blocking: Int, horizon: BitTime) -> Int? {
  proved require urgent.size <= id_count, 0 <= blocking < 135
  claim if result is some(bound) { bounds_all_frames(own, urgent, blocking, bound) }
  claim if all_needed_in(urgent, load_span) + needed_in(own, load_span) >= load_span {
    result is none
  }

  var longest = 0, start = 0
  for sent in 0..horizon + 1 {
    // The message's first `sent` frames in a stretch wait no longer than `longest`.
    invariant bounds_first_frames(own, urgent, blocking, sent, longest)

    start = try latest_start(urgent, blocking + sent * own.slot(), start, horizon)
    queued_at = own.earliest(sent)
    if queued_at > start {
      proof stretch_has_ended(own, urgent, blocking, sent, start, longest)
      proof bus_is_not_full(own, urgent, sent, start)
      return longest
    }

    wait = start + own.slot() - intermission_bits - queued_at
    proof one_more_frame(own, urgent, blocking, sent, start, longest, max(longest, wait))
    longest = max(longest, wait)
  }

  none
}

// Returns the first time from `from` on by which the bus has carried `other_bits`, and also every
// urgent frame that can have been queued.
fn latest_start(urgent: [Message], other_bits: Int, from: Int, horizon: BitTime) -> Int? {
  require from >= 0
  proved require urgent.size <= id_count, 0 <= other_bits <= 1 << 50
  claim if result is some(time) {
    other_bits <= time <= horizon and other_bits + demand(urgent, time) <= time
  }

  var start = from
  while start <= horizon {
    invariant start >= 0

    proof demand_fits(urgent, start)
    needed = other_bits + urgent.sum(message => message.queued_by(start) * message.slot())
    if needed <= start { return start }
    start = needed
  }

  none
}

// The most bits that one frame takes, with its intermission. At worst, there's a stuff bit after
// the first five bits, and then after every four.
fn Message.slot(self) -> Int {
  claim result == most_bits(self)

  stuffed_part = 1 + header_bits + 8 * @size + checksum_bits
  stuffed_part + (stuffed_part - 1) / 4 + ack_bits + end_bits + intermission_bits
}

// The earliest that a frame can be queued, if `earlier` frames of the message came before it.
fn Message.earliest(self, earlier: Int) -> Int { max(earlier * @period - @jitter, 0) }

// The most frames that can be queued in time to compete at `time`.
fn Message.queued_by(self, time: Int) -> Int { (time + @jitter) / @period + 1 }
