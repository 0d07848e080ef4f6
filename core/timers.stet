// One timer for each identifier. Setting one, or finding the earliest, takes 11 steps.
import ./frame { Id, id_count }
import ./time { Time, end_of_time }

pub type Timers {
  // A binary tree of times, which stays empty until a timer is set. The root is at 1, and the
  // timers are the leaves, from `id_count` on. Each parent has the earlier of its children's times.
  tree: List<Time> = [],
  // The time of the earliest timer.
  pub readonly next: Time = end_of_time,
} where tree.size == 0 or tree.size == 2 * id_count
  claim @next == (@tree.get(1) else end_of_time) and (@tree.is_empty() or @tree[0] == end_of_time)
  claim @tree.is_empty() or every at in 1..id_count { has_earlier_child(@tree, at) }
  claim every time in @tree { @next <= time }
  claim every id: Id { @next <= @time_of(id) }

spec fn has_earlier_child(tree: [Time], at: Int) -> Bool {
  1 <= at < tree.size / 2 and tree[at] == min(tree[2 * at], tree[2 * at + 1])
}

pub fn Timers.new() -> Timers { Timers {} }

pub spec fn Timers.time_of(self, id: Id) -> Int { @tree.get(id_count + id) else end_of_time }

// How many timers are set for this time or an earlier one.
pub spec fn Timers.due_by(self, now: Int) -> Int {
  claim 0 <= result <= id_count
  claim if @next <= now < end_of_time { result > 0 } by {
    prove @time_of(@earliest()) <= now
    prove @tree[id_count..][@earliest()] <= now
  }

  if @tree.is_empty() { 0 } else { @tree[id_count..].count(time => time <= now) }
}

pub fn Timers.set(edit self, id: Id, time: Time) {
  claim every other: Id {
    @time_of(other) == if other == id { time } else { (old self).time_of(other) }
  }

  claim @next >= min(old @next, time)
  claim every now: Int {
    if (old self).time_of(id) <= now < time { 0 <= @due_by(now) < (old self).due_by(now) }
  }

  if @tree.is_empty() { @tree = List.filled(2 * id_count, end_of_time) }
  var at = id_count + id
  @tree[at] = time
  while at > 1 {
    invariant every other in @tree { other >= min(@next, time) }
    invariant every parent in 1..id_count { parent == at / 2 or has_earlier_child(@tree, parent) }

    at /= 2
    @tree[at] = min(@tree[2 * at], @tree[2 * at + 1])
  }

  @next = @tree[1]
  prove every place, other in @tree { @next <= other } by {
    if place > 0 { root_is_earliest(@tree, place) }
  }
}

pub fn Timers.cancel(edit self, id: Id) { @set(id, end_of_time) }

// Returns the lowest identifier whose timer is set for `next`.
pub fn Timers.earliest(self) -> Id {
  proved require @next < end_of_time
  claim @time_of(result) == @next

  var at = 1
  while at < id_count { at = 2 * at + Int(@tree[2 * at] != @next) }

  at - id_count
}

proof fn root_is_earliest(tree: [Time], at: Int) {
  require tree.size == 2 * id_count, 1 <= at < tree.size
  require every parent in 1..id_count { has_earlier_child(tree, parent) }
  claim tree[1] <= tree[at]

  if at > 1 { root_is_earliest(tree, at / 2) }
}
