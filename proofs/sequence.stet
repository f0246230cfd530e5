part of lanepack

// What the grid says about slots carries over to their ids.
proof fn Sequence.ids_follow_slots(self) {
  claim every a: Id {
    every b: Id {
      @precedes(a, b)
        == (@ops.find(a) is some(first)
          and @ops.find(b) is some(second)
          and @grid.precedes(first, second))
    }
  }
}

spec fn has_stored<T: Owned, Lane: Copy + Owned + Equal>(
  slots: Slots<Op<T, Lane>>,
  before: Slots<Op<T, Lane>>,
  arrivals: [Arrival<Lane>],
  ops: [Op<T, Lane>],
) -> Bool {
  arrivals.size == ops.size
    and are_distinct(arrivals)
    and slots.is_no_older_than(before)
    and (every slot: Slot { arrives(arrivals, slot) or slots.keeps(before, slot) })
    and every i, arrival in arrivals {
      not before.is_used(arrival.slot)
        and identical(slots.get(arrival.slot), some(ops[i]))
        and not before.has_issued(slots.id_at(arrival.slot))
        and arrival.lanes == ops[i].lanes
    }
}

internal proof fn Sequence.is_packed(self) {
  claim every a: Id {
    every b: Id {
      every lane: Lane {
        if a != b and @uses(a, lane) and @uses(b, lane) { @level(a) != @level(b) }
      }
    }
  }

  claim every id: Id {
    if @has(id) {
      @level(id) == 0 or any other: Id { @precedes(other, id) and @level(other) == @level(id) - 1 }
    }
  }

  @grid.rows_rise()
  @ids_follow_slots()
  prove every id: Id {
    if @ops.find(id) is some(slot) {
      every lane: Lane {
        if @grid.rows.previous(slot, lane) is some(other) {
          @ops.is_used(other)
            and @precedes(@ops.id_at(other), id)
            and @level(@ops.id_at(other)) == @grid.level(other)
        }
      }
    }
  }
}

proof fn Sequence.no_layer_is_empty(self) {
  claim every layer in 0..@grid.layers.depth() {
    any id: Id { @level(id) == layer }
  }

  prove every layer in 0..@grid.layers.depth() {
    any id: Id { @level(id) == layer }
  } by {
    @layer_is_used(layer)
  }
}

// The last layer has an operation, and each operation has a predecessor in the layer before it.
proof fn Sequence.layer_is_used(self, layer: Int) {
  require 0 <= layer < @grid.layers.depth()
  decreases @grid.layers.depth() - layer
  claim any id: Id { @level(id) == layer }

  if layer + 1 < @grid.layers.depth() {
    @layer_is_used(layer + 1)
    @is_packed()
  } else {
    prove every slot: Slot {
      if @grid.has(slot) { @level(@ops.id_at(slot)) == @grid.level(slot) }
    }
  }
}

proof fn Sequence.chains_follow_slots(self) {
  claim every a: Id {
    every b: Id {
      @depends_on(a, b)
        == (@ops.find(a) is some(later)
          and @ops.find(b) is some(earlier)
          and @grid.depends_on(later, earlier))
    }
  } by {
    @chain_follows_slots(a, b)
  }
}

proof fn Sequence.chain_follows_slots(self, a: Id, b: Id) {
  decreases @level(a) + 1
  claim @depends_on(a, b)
    == (@ops.find(a) is some(later)
      and @ops.find(b) is some(earlier)
      and @grid.depends_on(later, earlier))

  @ids_follow_slots()
  prove every step: Id {
    if @precedes(step, a) {
      @depends_on(step, b)
        == (@ops.find(step) is some(later)
          and @ops.find(b) is some(earlier)
          and @grid.depends_on(later, earlier))
    }
  } by {
    @chain_follows_slots(step, b)
  }

  if @ops.find(a) is some(later) {
    prove every slot: Slot {
      if @grid.precedes(slot, later) {
        @ops.is_used(slot)
          and @ops.find(@ops.id_at(slot)) == slot
          and @precedes(@ops.id_at(slot), a)
      }
    }
  }
}

proof fn Sequence.block_follows_slots(self, block: [Id], slots: Set<Slot>) {
  require every id in block { @has(id) }
  require every slot: Slot {
    slots.has(slot) == any id in block { @ops.find(id) == slot }
  }

  claim every id: Id {
    @interrupts(id, block) == (@ops.find(id) is some(slot) and @grid.interrupts(slot, slots))
  }

  claim every id: Id {
    if @ops.find(id) is some(slot) {
      @stays_ahead_of(id, block) == @grid.stays_ahead_of(slot, slots)
    }
  }

  @chains_follow_slots()
}
