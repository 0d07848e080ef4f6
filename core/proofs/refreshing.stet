// Why the rules still hold when readings are posted and dropped between the bits.

part of bus

// What holds over any number of bits, with their beats and drops.
spec fn Network.has_kept_rules(self, before: Network) -> Bool {
  opaque

  @has_accounted_for_frames(before) and every node: Node {
    (after, earlier) = (@state_of(node), before.state_of(node))
    after.has_kept_silence(earlier)
      and after.has_paid_only_for_errors(earlier)
      and after.has_recovered_by_sending(earlier)
      and if earlier.place is :off { after.place is :off and after.health == earlier.health }
  }
}

// What holds over one bit.
spec fn Network.has_stepped(self, before: Network, level: Bit, misread: Mask) -> Bool {
  @is_sound()
    and @is_up_to_date()
    and @has_kept_rules(before)
    and @now == before.now + 1
    and @has_kept_to_acks(before, level, misread)
    and every node: Node {
      (after, earlier) = (@state_of(node), before.state_of(node))
      after.has_lost_for_free(earlier)
        and after.has_stayed_receiver(earlier)
        and after.has_paid_for_error(earlier)
    }
}

proof fn rules_add_up(early: Network, middle: Network, late: Network) {
  about middle.has_kept_rules(early), late.has_kept_rules(middle)
  claim if middle.has_kept_rules(early) and late.has_kept_rules(middle) {
    late.has_kept_rules(early)
  }
}

proof fn following_keeps_rules(before: Network, after: Network) {
  require after.follows(before), after.drops == before.drops
  require after.outboxes.postings.history == before.outboxes.postings.history
  require every id: Id {
    after.outboxes.owners.kind_of(id) == before.outboxes.owners.kind_of(id)
  }

  claim after.has_kept_rules(before)
}

proof fn refreshing_adds_up(early: Network, middle: Network, late: Network) {
  about middle.has_only_refreshed(early), late.has_only_refreshed(middle)
  claim if middle.has_only_refreshed(early) and late.has_only_refreshed(middle) {
    late.has_only_refreshed(early)
  }
}

proof fn refreshing_is_harmless(before: Network, after: Network) {
  about after.has_only_refreshed(before)
  claim if after.has_only_refreshed(before) and before.is_sound() {
    after.is_sound() and after.has_kept_rules(before) and after.has_stayed_calm(before)
  }

  if after.has_only_refreshed(before) and before.is_sound() {
    prove every taken: Traffic {
      if before.is_orderly(taken) { after.is_orderly(taken) }
    } by {
      refreshing_keeps_order(before, after, taken)
    }

    unfold after.has_only_refreshed(before)
    waiting_makes_no_tie(before, after)
    prove after.is_sound()
    prove after.has_kept_rules(before)
  }
}

proof fn refreshing_keeps_order(before: Network, after: Network, taken: Traffic) {
  require after.has_only_refreshed(before), before.is_orderly(taken)
  claim after.is_orderly(taken)

  Group { nodes, phase } = before.groups[0]
  traffic = taken.after(outcomes(before.events))
  place_in_one_group(before.groups)
  queuing_keeps_order(
    traffic,
    phase,
    before.outboxes,
    after.outboxes,
    nodes & before.senders,
    before.now,
  )
}

proof fn nothing_is_outdated(network: Network, nodes: Mask) {
  require network.is_idle(nodes), network.has_dropped_all_but(0)
  claim network.outboxes.outdated == 0

  place_in_one_group(network.groups)
}
