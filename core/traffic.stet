// Words for claims about the events of an error-free bus.

part of bus

// What a caller can work out from the events so far.
spec data Traffic {
  // The nodes that aren't silenced.
  nodes: Mask,
  deliveries: List<Delivery> = [],
  // The event of a frame that has been received, and that its sender has yet to report.
  receipt: Event? = none,
  // No node has met an error, and each frame that was sent was received once by all the others.
  is_clean: Bool = true,
}

// The events are those that `outcomes` keeps.
spec fn Traffic.after(self, events: [Event]) -> Traffic {
  last = events.last() else return self
  @after(events[..events.size - 1]).add(last)
}

spec fn Traffic.add(self, event: Event) -> Traffic {
  match event.kind {
    :received(_) if @receipt is none => Traffic { ..self, receipt: event }
    :sent(frame, wait) if @was_received(frame, @nodes & ~event.nodes.mask) => Traffic {
      ..self,
      receipt: none,
      deliveries: @deliveries + [@next(frame, event.at + 1 - wait, event.at + 1)],
    }
    else => Traffic { ..self, is_clean: false }
  }
}

spec fn Traffic.was_received(self, frame: Frame, receivers: Mask) -> Bool {
  @receipt is some(event) and event.kind == :received(frame) and event.nodes.mask == receivers
}

spec fn Traffic.free_from(self) -> Int { free_after(@deliveries, @deliveries.size) }

spec fn Traffic.next(self, frame: Frame, queued_at: Int, end: Int) -> Delivery {
  Delivery { frame, queued_at, free_from: @free_from(), end }
}

// While any frame is waiting, the next delivery is less than a longest frame away.
spec fn Traffic.is_under_way(self, outboxes: Outboxes, now: Int) -> Bool {
  every node: Node {
    every queued: Queued {
      if @holds(outboxes, node, queued) { now < @start_of(queued) + claimed.longest_frame_bits }
    }
  }
}

spec fn Traffic.start_of(self, queued: Queued) -> Int { max(@free_from(), queued.queued_at) }

spec fn Traffic.holds(self, outboxes: Outboxes, node: Node, queued: Queued) -> Bool {
  has(@nodes, node) and outboxes.of_node(node).copies(queued) > 0
}

spec fn Traffic.was_fair_to(self, queued: Queued) -> Bool {
  every delivery in @deliveries { delivery.is_fair_to(queued.frame.id, queued.queued_at) }
}

// The deliveries so far were fair to the frames that are waiting, and to any that are queued later.
spec fn Traffic.has_been_fair(self, outboxes: Outboxes, now: Int) -> Bool {
  @is_clean
    and are_orderly(@deliveries)
    and (every delivery in @deliveries { delivery.start() < now })
    and every node: Node {
      every queued: Queued {
        if @holds(outboxes, node, queued) { queued.queued_at <= now and @was_fair_to(queued) }
      }
    }
}
