// Why the rules still hold when readings are posted and dropped between the bits.

part of bus

proof fn span_rules_add_up(early: Network, middle: Network, late: Network) {
  about middle.has_kept_span_rules(early), late.has_kept_span_rules(middle)
  claim if middle.has_kept_span_rules(early) and late.has_kept_span_rules(middle) {
    late.has_kept_span_rules(early)
  }
}

proof fn bits_keep_span_rules(before: Network, after: Network) {
  require after.has_only_read_bits(before), after.drops == before.drops
  require after.outboxes.postings.history == before.outboxes.postings.history
  require every id: Id {
    after.outboxes.owners.kind_of(id) == before.outboxes.owners.kind_of(id)
  }

  claim after.has_kept_span_rules(before)
}

proof fn refreshing_adds_up(early: Network, middle: Network, late: Network) {
  about middle.has_only_refreshed(early), late.has_only_refreshed(middle)
  claim if middle.has_only_refreshed(early) and late.has_only_refreshed(middle) {
    late.has_only_refreshed(early)
  }
}

proof fn refreshing_is_harmless(before: Network, after: Network) {
  about after.has_only_refreshed(before)
  claim if after.has_only_refreshed(before) and before.is_sound() {
    after.is_sound() and after.has_kept_span_rules(before) and after.has_stayed_in_step(before)
  }

  if after.has_only_refreshed(before) and before.is_sound() {
    prove every taken: Traffic {
      if before.is_orderly(taken) { after.is_orderly(taken) }
    } by {
      refreshing_keeps_order(before, after, taken)
    }

    unfold after.has_only_refreshed(before)
    waiting_makes_no_tie(before, after)
    prove after.is_sound()
    prove after.has_kept_span_rules(before)
  }
}

proof fn refreshing_keeps_order(before: Network, after: Network, taken: Traffic) {
  require after.has_only_refreshed(before), before.is_orderly(taken)
  claim after.is_orderly(taken)

  Group { nodes, phase } = before.groups[0]
  traffic = taken.after(outcomes(before.events))
  place_in_one_group(before.groups)
  queuing_keeps_order(
    traffic,
    phase,
    before.outboxes,
    after.outboxes,
    nodes & before.senders,
    before.now,
  )
}

proof fn nothing_is_outdated(network: Network, nodes: Mask) {
  require network.is_idle(nodes), network.has_dropped_all_but(0)
  claim network.outboxes.outdated == 0

  place_in_one_group(network.groups)
}
