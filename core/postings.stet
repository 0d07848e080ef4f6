// Which node posted each identifier's latest reading, and when that reading's lifetime is over.
import ./frame { Id, id_count }
import ./nodes { Node, NodeByte }
import ./outbox { Queued }
import ./time { Lifetime, end_of_time, time_after }
import ./timers { Timers }

pub data Posting { node: Node, queued: Queued, lifetime: Lifetime }

pub type Postings {
  // It's empty until the first posting, so a bus without readings stays quick to make and copy.
  posters: List<NodeByte?> = [],
  // A reading's timer runs on even if it has been sent.
  pub readonly expiries: Timers = Timers(),
  // Every reading that has been posted, oldest first.
  pub readonly history: ProofOnly<List<Posting>> = proof_only([]),
} where posters.size == 0 or posters.size == id_count
  claim every id: Id {
    if @poster_of(id) is none { @expiries.time_of(id) == end_of_time }
  }

pub fn Postings.new() -> Postings { Postings {} }

// Only this node can hold a reading with this identifier that isn't outdated. After a hand-over, it
// may no longer be the owner.
pub fn Postings.poster_of(self, id: Id) -> Node? {
  if @posters.is_empty() { none } else { Int(try @posters[id]) }
}

pub fn Postings.add(edit self, posting: Posting) {
  claim every other: Id {
    @poster_of(other)
      == if other == posting.queued.frame.id { posting.node } else { (old self).poster_of(other) }
  }

  id = posting.queued.frame.id
  if @posters.is_empty() { @posters = List.filled(id_count, none) }
  @posters[id] = u8(posting.node)
  @expiries.set(id, time_after(posting.queued.queued_at, posting.lifetime))
  @history = proof_only(@history + [posting])
}

pub fn Postings.cancel_expiry(edit self, id: Id) { @expiries.cancel(id) }

pub spec fn latest(postings: [Posting], id: Id) -> Posting? {
  last = postings.last() else return none
  if last.queued.frame.id == id { last } else { latest(postings[..postings.size - 1], id) }
}
