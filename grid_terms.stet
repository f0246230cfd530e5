// The terms in which Grid's claims are written. None of this is compiled.
part of grid

// A slot's layer, or -1 if it has none.
internal spec fn Grid.level(self, slot: Slot) -> Int {
  if @layers.layer_of(slot) is some(layer) { layer } else { -1 }
}

internal spec fn Grid.has(self, slot: Slot) -> Bool { @level(slot) >= 0 }

// Whether this layer comes after all of a slot's predecessors, and the one before it doesn't.
spec fn Grid.is_earliest(self, slot: Slot, layer: Int) -> Bool {
  (every lane: Lane {
    if @rows.previous(slot, lane) is some(other) { 0 <= @level(other) < layer }
  })
    and (layer == 0 or any lane: Lane {
      @rows.previous(slot, lane) is some(other) and @level(other) == layer - 1
    })
}

internal spec fn Grid.is_settled(self, slot: Slot) -> Bool {
  if @has(slot) {
    @is_earliest(slot, @level(slot))
  } else {
    every lane: Lane { not @rows.uses(slot, lane) }
  }
}

internal spec fn Grid.is_packed(self) -> Bool {
  every slot: Slot { @is_settled(slot) }
}

// Whether each of a lane's slots is in a later layer than those ahead of it.
internal spec fn Grid.is_rising(self, lane: Lane) -> Bool {
  row = @rows.row(lane)
  every j in 0..row.size {
    @has(row[j]) and every i in 0..j { @level(row[i]) < @level(row[j]) }
  }
}

// Whether two slots share a lane, and the first is in the earlier layer.
internal spec fn Grid.precedes(self, a: Slot, b: Slot) -> Bool {
  @level(a) < @level(b) and any lane: Lane { @rows.uses(a, lane) and @rows.uses(b, lane) }
}

// Whether a chain of slots leads from the earlier one to the later, each preceding the next.
internal spec fn Grid.depends_on(self, later: Slot, earlier: Slot) -> Bool {
  decreases @level(later) + 1

  any step: Slot {
    @precedes(step, later) and (step == earlier or @depends_on(step, earlier))
  }
}

internal spec fn Grid.depends_on_any(self, slot: Slot, members: Set<Slot>) -> Bool {
  any member in members { @depends_on(slot, member) }
}

// Whether a slot is outside a block, but has to come after one part of it and before another.
internal spec fn Grid.interrupts(self, slot: Slot, block: Set<Slot>) -> Bool {
  not block.has(slot)
    and @depends_on_any(slot, block)
    and any member in block { @depends_on(member, slot) }
}

// Whether a slot is in an earlier layer than a block's last, and doesn't depend on the block.
internal spec fn Grid.stays_ahead_of(self, slot: Slot, block: Set<Slot>) -> Bool {
  (any member in block { @level(slot) < @level(member) }) and not @depends_on_any(slot, block)
}

internal spec fn Grid.is_ahead_of(self, slot: Slot, cut: Cut) -> Bool {
  @level(slot) < cut.layer and not cut.held_back.has(slot)
}

// Whether nothing that's after the cut precedes something that's ahead of it.
internal spec fn Grid.is_cut(self, cut: Cut) -> Bool {
  every lane: Lane { @is_cut_on(lane, cut) }
}

internal spec fn Grid.is_cut_on(self, lane: Lane, cut: Cut) -> Bool {
  row = @rows.row(lane)
  every j in 0..row.size {
    every i in 0..j {
      if @is_ahead_of(row[j], cut) { @is_ahead_of(row[i], cut) }
    }
  }
}

// The order that two slots have on a lane, once the arrivals have been added to this grid.
internal spec fn Grid.may_precede(
  self,
  a: Slot,
  b: Slot,
  cut: Cut,
  arrivals: [Arrival<Lane>],
) -> Bool {
  if @has(a) and @has(b) {
    @level(a) < @level(b)
  } else if @has(a) {
    @is_ahead_of(a, cut)
  } else if @has(b) {
    not @is_ahead_of(b, cut)
  } else {
    arrives_sooner(a, b, arrivals)
  }
}

internal spec fn arrives_sooner<Lane>(a: Slot, b: Slot, arrivals: [Arrival<Lane>]) -> Bool {
  every i in 0..arrivals.size {
    every j in 0..arrivals.size {
      if arrivals[i].slot == a and arrivals[j].slot == b { i < j }
    }
  }
}

internal spec fn are_distinct<Lane>(arrivals: [Arrival<Lane>]) -> Bool {
  every j in 0..arrivals.size {
    every i in 0..j { arrivals[i].slot != arrivals[j].slot }
  }
}

internal spec fn arrives<Lane>(arrivals: [Arrival<Lane>], slot: Slot) -> Bool {
  any arrival in arrivals { arrival.slot == slot }
}

internal spec fn arrives_on<Lane: Equal>(
  arrivals: [Arrival<Lane>],
  slot: Slot,
  lane: Lane,
) -> Bool {
  any arrival in arrivals { arrival.slot == slot and arrival.lanes.has(lane) }
}
