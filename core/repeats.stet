// The readings that repeat by themselves, and the time of each one's next beat.
import ./frame { Frame, Id }
import ./nodes { Node }
import ./time { Lifetime, Period, Time, end_of_time, time_after }
import ./timers { Timers }

pub data Repeat { node: Node, frame: Frame, lifetime: Lifetime, period: Period }

pub type Repeats { by_id: Map<Id, Repeat> = Map(), pub readonly beats: Timers = Timers() }
  claim every id: Id {
    if @by_id.get(id) is some(repeat) {
      repeat.frame.id == id
    } else {
      @beats.time_of(id) == end_of_time
    }
  }

pub data AlreadyRepeating { id: Id }

AlreadyRepeating is Shown {
  fn text(self) -> Text { "identifier 0x{@id.hex(3)} is already repeating" }
}

pub data NotRepeating { id: Id, node: Node }

NotRepeating is Shown {
  fn text(self) -> Text { "node {@node} isn't repeating identifier 0x{@id.hex(3)}" }
}

pub fn Repeats.new() -> Repeats { Repeats {} }

pub fn Repeats.get(self, id: Id) -> Repeat? { @by_id.get(id) }

// Whether this identifier has this repeat and next beat, and no other has changed.
pub spec fn Repeats.has_set(self, before: Repeats, id: Id, repeat: Repeat?, beat: Int) -> Bool {
  @get(id) == repeat and @beats.time_of(id) == min(beat, end_of_time) and every other: Id {
    other == id
      or (@get(other) == before.get(other) and @beats.time_of(other) == before.beats.time_of(other))
  }
}

// Rule 13: this identifier's repeat, if any, has changed nothing but its node, and no beat has
// moved.
pub spec fn Repeats.has_handed_over(self, before: Repeats, id: Id, to: Node) -> Bool {
  moved = if before.get(id) is some(repeat) { Repeat { ..repeat, node: to } } else { none }
  @has_set(before, id, moved, before.beats.time_of(id))
}

pub fn Repeats.start(edit self, repeat: Repeat, first_beat: Time) {
  @by_id[repeat.frame.id] = repeat
  @beats.set(repeat.frame.id, first_beat)
}

pub fn Repeats.change(edit self, node: Node, frame: Frame) fails NotRepeating {
  @by_id[frame.id] = Repeat { ..@find(node, frame.id), frame }
}

pub fn Repeats.stop(edit self, node: Node, id: Id) fails NotRepeating {
  _ = @find(node, id)
  _ = @by_id.swap_remove(id)
  @beats.cancel(id)
}

// Has another node post this identifier's later beats, if it's repeating.
pub fn Repeats.hand_over(edit self, id: Id, to: Node) {
  claim @has_handed_over(old self, id, to)
  claim ((old self).get(id) is some(repeat) and repeat.node != to) or identical(self, old self)

  if edit @by_id.get(id) is some(repeat) { repeat.node = to }
}

fn Repeats.find(self, node: Node, id: Id) -> Repeat fails NotRepeating {
  if @get(id) is some(repeat) and repeat.node == node { return repeat }
  fail NotRepeating { id, node }
}

// Returns the repeat whose beat is next, and moves that beat on by a period.
pub fn Repeats.take_beat(edit self) -> Repeat {
  proved require @beats.next < end_of_time
  claim @has_set(old self, result.frame.id, result, old @beats.next + result.period)
  claim (old @beats).time_of(result.frame.id) == old @beats.next
  claim 0 <= @beats.due_by(old @beats.next) < (old @beats).due_by(old @beats.next)
  claim @beats.next >= old @beats.next

  id = @beats.earliest()
  repeat = @by_id[id]
  @beats.set(id, time_after(@beats.next, repeat.period))
  repeat
}
