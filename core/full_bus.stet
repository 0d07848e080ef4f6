// The test for a full bus, which has no spare time. A search for a bound would only find that out
// at its horizon.

part of schedule

// The span over which a bus's load is added up. Rounding adds less than a bit for each message, and
// so less than one part in 2^41, which is too little to matter within any horizon.
const load_span = 1 << 52

// Returns the first rank at which the messages so far fill the bus, or else their number.
fn find_full_rank(messages: [Message]) -> Size {
  claim is_full_from(messages, result)

  var load = 0
  for rank, message in messages {
    invariant load == all_needed_in(messages[..rank], load_span) and 0 <= load < load_span

    load += (load_span * message.slot()).ceil_div(message.period)
    if load >= load_span { return rank }
  }

  messages.size
}
