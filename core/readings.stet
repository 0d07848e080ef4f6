// The readings that are waiting on one node. There's at most one for each identifier.
import ./frame { Id }
import ./id_set { IdSet }
import ./outbox { Queued }

pub type Readings { by_id: Map<Id, Queued> = Map(), ids: IdSet = IdSet() }
  claim every id: Id { @ids.has(id) == @by_id.has(id) }
  claim every id, queued in @by_id { queued.frame.id == id }

pub fn Readings.new() -> Readings { Readings {} }

pub fn Readings.count(self) -> Size { @by_id.size }

pub spec fn Readings.get(self, id: Id) -> Queued? { @by_id.get(id) }

pub fn Readings.add(edit self, queued: Queued) {
  @by_id[queued.frame.id] = queued
  @ids.add(queued.frame.id)
}

pub fn Readings.remove(edit self, id: Id) -> ignorable Queued? {
  @ids.remove(id)
  @by_id.swap_remove(id)
}

pub fn Readings.most_urgent(self) -> Queued? {
  // This saves searching the set on a node that has no readings.
  if @by_id.is_empty() { return none }
  @by_id[try @ids.lowest()]
}
