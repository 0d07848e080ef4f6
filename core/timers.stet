// One timer for each identifier. Setting one, or finding the earliest, takes 11 steps.
import ./frame { Id, id_count }
import ./outbox { Time }

// The clock stops at this time, so its bit never begins.
pub const end_of_time = Int.max_value()

pub type Timers {
  // A binary tree of times, which stays empty until a timer is set. The root is at 1, and the
  // timers are the leaves, from `id_count` on. Each parent has the earlier of its children's times.
  tree: List<Time> = [],
  // The time of the earliest timer.
  pub readonly next: Time = end_of_time,
} where tree.size == 0 or tree.size == 2 * id_count

// Returns the time that's this many bits from now. One that's past the clock's end never comes.
pub fn time_after(now: Time, bits: Size) -> Time { now.checked_add(bits) else end_of_time }

pub fn Timers.new() -> Timers { Timers {} }

pub fn Timers.set(edit self, id: Id, time: Time) {
  if @tree.is_empty() { @tree = List.filled(2 * id_count, end_of_time) }
  var at = id_count + id
  @tree[at] = time
  while at > 1 {
    at /= 2
    @tree[at] = min(@tree[2 * at], @tree[2 * at + 1])
  }

  @next = @tree[1]
}

pub fn Timers.cancel(edit self, id: Id) { @set(id, end_of_time) }

// Returns the lowest identifier whose timer is set for `next`.
pub fn Timers.earliest(self) -> Id {
  proved require @next < end_of_time

  var at = 1
  while at < id_count { at = 2 * at + Int(@tree[2 * at] != @next) }
  at - id_count
}
