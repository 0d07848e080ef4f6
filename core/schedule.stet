// The longest that each message can wait on an error-free bus.
//
// This is the analysis of Davis, Burns, Bril and Lukkien (2007). A frame waits for at most one less
// urgent frame, which has already started. After that the bus is busy with the message's own frames
// and more urgent ones, until none of those is left. Any of its frames in that stretch may be the
// one that waits longest, so each is worked out. Times here are counted from the stretch's start.

part full_bus, schedule_terms, stretch, proofs/schedule, proofs/deliveries

import ./claimed
import ./deliveries { Delivery, are_orderly }
import ./frame {
  DataSize, Id, ack_bits, checksum_bits, end_bits, header_bits, id_count, intermission_bits,
}
import ./time { BitTime, Period }

// This is a minute at 250 kbit/s.
const default_horizon = 15_000_000

// A series of frames with one identifier and at most `size` bytes each. They fall due at least
// `period` bits apart, and each is queued at most `jitter` bits after it's due.
pub data Message { id: Id, size: DataSize, period: Period, jitter: BitTime = 0 }

pub type ScheduleError =
  | repeated_id(Id)
  | unknown_id(Id)
  // The message and those more urgent can keep the bus busy for longer than this horizon.
  | overloaded(Id, BitTime)

ScheduleError is Shown {
  fn text(self) -> Text {
    match self {
      :repeated_id(id) => "two messages have identifier 0x{id.hex(3)}"
      :unknown_id(id) => "no message has identifier 0x{id.hex(3)}"
      :overloaded(id, horizon) =>
        "messages up to 0x{id.hex(3)} can keep the bus busy past the horizon of {horizon} bits"
    }
  }
}

// All the messages that a bus carries, with the most urgent first.
pub type Schedule {
  messages: List<Message>,
  // The messages from this rank on have no bound, since the bus is full.
  full_rank: Size,
}
  claim @messages.size <= id_count and is_full_from(@messages, @full_rank)
  claim every later in 0..@messages.size {
    every at in 0..later { @messages[at].id < @messages[later].id }
  }

pub fn Schedule.new(messages: [Message]) -> Schedule fails ScheduleError {
  claim never panics
  claim if fails {
    any message in messages { messages.count(other => other.id == message.id) > 1 }
  }

  claim if succeeds {
    is_permutation(result.messages, messages)
      and every at in 1..messages.size { result.messages[at - 1].id < result.messages[at].id }
  }

  sorted = messages.sorted_by(message => message.id)
  for at in 1..sorted.size {
    if sorted[at - 1].id == sorted[at].id { fail :repeated_id(sorted[at].id) }
  }

  prove every at in 0..sorted.size { sorted[at].id >= at }
  Schedule { full_rank: find_full_rank(sorted), messages: sorted }
}

// Returns the most bits that can pass from queuing one of a message's frames to the end of that
// frame. A nearly full bus can stay busy for very long, so the search gives up at `horizon`.
pub fn Schedule.wait_bound(self, id: Id, horizon: BitTime = default_horizon) -> Int
    fails ScheduleError {
  claim never panics
  claim terminates

  // No frame of the message waits longer, however its frames and the others' are timed.
  claim if succeeds { @bounds_stretches(id, result) }

  // A full bus is refused without a search, whatever the horizon.
  claim if @is_full_at(id) { fails :overloaded(_, _) }
  claim if @is_full_at(id) { longest_wait never called }

  // Nothing is refused as overloaded that a search would find a bound for.
  claim if fails :overloaded(_, _) {
    at = @rank_of(id)
    blocked = longest_blocking(@messages[at + 1..])
    longest_wait(@messages[at], @messages[..at], blocked, horizon) is none
  }

  rank = @messages.find_where(message => message.id == id) else fail :unknown_id(id)
  if rank >= @full_rank { fail :overloaded(id, horizon) }
  blocking = longest_blocking(@messages[rank + 1..])
  longest_wait(@messages[rank], @messages[..rank], blocking, horizon)
    else fail :overloaded(id, horizon)
}

// Works out the wait of each of the message's frames in a busy stretch, and returns the longest.
// Returns none if the stretch can last past the horizon.
fn longest_wait(own: Message, urgent: [Message], blocking: Int, horizon: BitTime) -> Int? {
  proved require urgent.size <= id_count, 0 <= blocking < claimed.longest_frame_bits
  claim if result is some(bound) { bounds_all_frames(own, urgent, blocking, bound) }
  claim if all_needed_in(urgent, load_span) + needed_in(own, load_span) >= load_span {
    result is none
  }

  var longest = 0, start = 0
  for sent in 0..horizon + 1 {
    // The message's first `sent` frames in a stretch wait no longer than `longest`.
    invariant bounds_first_frames(own, urgent, blocking, sent, longest)

    start = try latest_start(urgent, blocking + sent * own.slot(), start, horizon)
    queued_at = own.earliest(sent)

    // The bus is free before this frame can be queued, so the stretch is over.
    if queued_at > start {
      proof stretch_has_ended(own, urgent, blocking, sent, start, longest)
      proof bus_is_not_full(own, urgent, sent, start)
      return longest
    }

    wait = start + own.slot() - intermission_bits - queued_at
    proof one_more_frame(own, urgent, blocking, sent, start, longest, max(longest, wait))
    longest = max(longest, wait)
  }

  none
}

// Returns the first time from `from` on by which the bus has carried `other_bits`, and also every
// urgent frame that can have been queued.
fn latest_start(urgent: [Message], other_bits: Int, from: Int, horizon: BitTime) -> Int? {
  require from >= 0
  proved require urgent.size <= id_count, 0 <= other_bits <= 1 << 50
  claim if result is some(time) {
    other_bits <= time <= horizon and other_bits + demand(urgent, time) <= time
  }

  var start = from
  while start <= horizon {
    invariant start >= 0

    proof demand_fits(urgent, start)
    needed = other_bits + urgent.sum(message => message.queued_by(start) * message.slot())
    if needed <= start { return start }
    start = needed
  }

  none
}

// A less urgent frame is only in the way if it started at least one bit earlier.
fn longest_blocking(less_urgent: [Message]) -> Int {
  claim 0 <= result < claimed.longest_frame_bits
    and every message in less_urgent { most_bits(message) - 1 <= result }

  var blocking = 0
  for message in less_urgent { blocking = max(blocking, message.slot() - 1) }
  blocking
}

// The most bits that one frame takes, with its intermission. At worst, there's a stuff bit after
// the first five bits, and then after every four.
fn Message.slot(self) -> Int {
  claim result == most_bits(self)

  stuffed_part = 1 + header_bits + 8 * @size + checksum_bits
  stuffed_part + (stuffed_part - 1) / 4 + ack_bits + end_bits + intermission_bits
}

// The earliest that a frame can be queued, if `earlier` frames of the message came before it.
fn Message.earliest(self, earlier: Int) -> Int { max(earlier * @period - @jitter, 0) }

// The most frames that can be queued in time to compete at `time`.
fn Message.queued_by(self, time: Int) -> Int { (time + @jitter) / @period + 1 }
