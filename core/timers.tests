type Change = set(Id, u8) | cancel(Id) | cancel_earliest

test "the earliest timer is the one that a search of a plain list finds" (changes: List<Change>) {
  var timers = Timers(), times = List.filled(id_count, end_of_time)
  for change in changes {
    (id, time) = match change {
      :set(id, time) => (id, Int(time))
      :cancel(id) => (id, end_of_time)
      :cancel_earliest => (times.find(timers.next) else panic("no such timer"), end_of_time)
    }

    if time == end_of_time { timers.cancel(id) } else { timers.set(id, time) }
    times[id] = time
    expect timers.next == times.min()
    if timers.next < end_of_time { expect timers.earliest() == times.find(timers.next) }
  }
}
