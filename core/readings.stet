// The readings that are waiting on one node. There's at most one for each identifier.
import ./frame { Id }
import ./id_set { IdSet }
import ./outbox { Queued }

pub type Readings { by_id: Map<Id, Queued> = Map(), ids: IdSet = IdSet() }
  claim every id: Id { @ids.has(id) == @by_id.has(id) }
  claim every id, queued in @by_id { queued.frame.id == id }

pub fn Readings.new() -> Readings {
  claim result.count() == 0 and every id: Id { result.get(id) is none }

  Readings {}
}

pub fn Readings.count(self) -> Size { @by_id.size }

pub spec fn Readings.get(self, id: Id) -> Queued? { @by_id.get(id) }

pub fn Readings.add(edit self, queued: Queued) {
  proved require @get(queued.frame.id) is none
  claim @count() == (old self).count() + 1
  claim every id: Id {
    @get(id) == if id == queued.frame.id { queued } else { (old self).get(id) }
  }

  @by_id[queued.frame.id] = queued
  @ids.add(queued.frame.id)
}

pub fn Readings.remove(edit self, id: Id) -> ignorable Queued? {
  claim result == (old self).get(id) and @count() == (old self).count() - Int(result is not none)
  claim every other: Id {
    @get(other) == if other == id { none } else { (old self).get(other) }
  }

  @ids.remove(id)
  @by_id.swap_remove(id)
}

pub fn Readings.most_urgent(self) -> Queued? {
  claim if result is some(queued) { @get(queued.frame.id) == queued } else { @count() == 0 }
  claim every id: Id {
    if @get(id) is not none { result is some(queued) and queued.frame.id <= id }
  }

  // This saves searching the set on a node that has no readings.
  if @by_id.is_empty() { return none }
  @by_id[try @ids.lowest()]
}
