// The state of all the nodes, and how it moves on by one bit or by many.

part of bus

type Network {
  node_count: ProofOnly<NodeCount>,
  now: Time = 0,
  outboxes: Outboxes = Outboxes(),
  repeats: Repeats = Repeats(),
  faults: Faults = Faults(),
  // Every node is in one group, unless it's silenced and hasn't been restarted.
  groups: List<Group>,
  // The groups as they were before the current bit. It's only kept to save allocating it.
  earlier_groups: List<Group> = [],
  // The nodes that started their latest frame, and have neither lost arbitration nor sent it.
  senders: Mask = 0,
  pauses: Pauses = Pauses(),
  events: List<Event> = [],
  // Every reading that has been dropped.
  drops: ProofOnly<List<Drop>> = proof_only([]),
}

data Drop { node: Node, queued: Queued }

fn Network.step(edit self, noise: Noise) -> ignorable Wire {
  proved require @is_sound(), @is_up_to_date(), @now < Int.max_value()
  claim @has_stepped(old self, result.level, noise.misread_by.mask)
  claim if noise == Noise {} { @has_stayed_in_step(old self) }
  claim @has_posted_beats(old self)
  claim result.is_driven_without((old @faults).silenced(), noise)

  if @next_timer() <= @now { @fire_timers() }
  @finish_bit(noise)
}

// Simulates the rest of a bit, once its timers have fired.
inline fn Network.finish_bit(edit self, noise: Noise) -> ignorable Wire {
  proved require @is_sound(), @is_up_to_date(), @now < @next_timer()
  claim @has_stepped(old self, result.level, noise.misread_by.mask)
  claim if noise == Noise {} { @has_stayed_in_step(old self) }
  claim result.is_driven_without((old @faults).silenced(), noise)

  wire = @carry_bit(noise)
  proof bits_keep_span_rules(old self, self)
  if @outboxes.outdated != 0 { @drop_failed_readings() }
  wire
}

// Puts the current bit on the wire, has every node read it, and moves the clock on.
inline fn Network.carry_bit(edit self, noise: Noise) -> Wire {
  proved require @is_sound(), @now < @next_timer(), @has_dropped_all_but(0)
  claim @is_sound() and @has_only_read_bits(old self) and @now == old @now + 1
  claim result.is_driven_without((old @faults).silenced(), noise)
  claim @has_kept_bit_rules(old self, result.level, noise.misread_by.mask)
  claim if noise == Noise {} { @has_stayed_in_step(old self) }
  claim if noise == Noise {} and (old self).is_in_step() {
    @has_read_quiet_bit(old self, (old @groups)[0].nodes, (old @groups)[0].phase)
  }

  proof groups_are_sound(self)

  var drivers: Mask = 0
  for at, group in @groups {
    invariant if at <= 1 {
      drivers == if at == 0 { 0 } else { @drivers_in(@groups[0]) }
    }

    drivers |= @drivers_in(group)
  }

  proof if @is_in_step() { active_nodes_drive(@faults, @groups[0].nodes, drivers) }
  drivers &= ~@faults.silenced()
  level = noise.forced else u8(drivers == 0)

  is_quiet = noise == Noise {}
  prove if is_quiet and @is_in_step() { @is_quiet_bit(@groups[0].nodes, @groups[0].phase, level) }
  if not (is_quiet and @continue_frame(level)) { @read_wire(level, noise.misread_by.mask) }
  @now += 1
  prove every taken: Traffic {
    if is_quiet and (old self).is_orderly(taken) { @is_orderly(taken) }
  } by {
    step_keeps_order(old self, self, taken)
  }

  Wire { level, drivers: NodeSet { mask: drivers } }
}

fn Network.run_until(edit self, end: Time) {
  proved require @is_sound(), @is_up_to_date(), @now <= end
  claim @is_sound() and @is_up_to_date() and @has_kept_span_rules(old self)
  claim @now == end and @has_stayed_in_step(old self)

  // Each pass takes at least one bit.
  for earliest in @now..end {
    // The rules hold after a shortcut, just as they do after a step.
    invariant @is_sound() and @is_up_to_date() and @has_kept_span_rules(old self)
    invariant earliest <= @now <= end

    // There's no noise, so nodes that began in step are still in step.
    invariant @has_stayed_in_step(old self)

    if @now == end { return }
    if @next_timer() <= @now { @fire_timers() }
    if not @skip_ahead(min(end, @next_timer())) { @finish_bit(Noise {}) }
  }
}

fn Network.is_settled(self) -> Bool {
  [Group { nodes, phase: :idle }] = @groups else return false

  // A node that's alone gets no acknowledgment, and a passive one pauses after each frame.
  has_several(nodes) and nodes & (@outboxes.pending | @faults.passive()) == 0
}

fn Network.report(edit self, nodes: Mask, kind: EventKind) {
  proved require kind is not :dropped(_, _)
  claim @events
    == if nodes == 0 {
      old @events
    } else {
      old @events + [Event { at: @now, nodes: NodeSet { mask: nodes }, kind }]
    }

  claim outcomes(@events)
    == if nodes == 0 or kind is :started | :lost_arbitration {
      outcomes(old @events)
    } else {
      outcomes(old @events) + [Event { at: @now, nodes: NodeSet { mask: nodes }, kind }]
    }

  claim every node: Node {
    event = Event { at: @now, nodes: NodeSet { mask: nodes }, kind }
    before = tally_of(old @events, node)
    tally_of(@events, node) == if has(nodes, node) { before.add(event) } else { before }
  }

  if nodes != 0 {
    @events.push(Event { at: @now, nodes: NodeSet { mask: nodes }, kind })
  }
}
