part of lanepack

// What the grid says about slots carries over to their ids.
proof fn Sequence.ids_follow_slots(self) {
  claim every a: Id {
    every b: Id {
      @precedes(a, b)
        == (@ops.find(a) is some(first)
          and @ops.find(b) is some(second)
          and @grid.precedes(first, second))
    }
  }
}

proof fn Sequence.lanes_follow_rows(self) {
  claim every lane: Lane { @has_lane(lane) == not @grid.rows.row(lane).is_empty() }

  prove every lane: Lane {
    if @grid.rows.row(lane).first() is some(slot) { @uses(@ops.id_at(slot), lane) }
  }
}

// Whether a lane has been renamed in just these slots, and every id is as it was.
spec fn has_renamed_slots<T: Owned, Lane: Key + Copy + Owned>(
  ops: Slots<Op<T, Lane>>,
  before: Slots<Op<T, Lane>>,
  slots: [Slot],
  old_name: Lane,
  new_name: Lane,
) -> Bool {
  ops.has_same_ids(before) and every slot: Slot {
    if slots.has(slot) {
      ops.get(slot) is some(op)
        and before.get(slot) is some(was)
        and is_renamed(op, was, old_name, new_name)
    } else {
      ops.keeps(before, slot)
    }
  }
}

proof fn renamed_lanes<T: Owned, Lane: Key + Copy + Owned>(
  op: Op<T, Lane>,
  was: Op<T, Lane>,
  old_name: Lane,
  new_name: Lane,
) {
  require is_renamed(op, was, old_name, new_name)
  claim every lane: Lane {
    op.lanes.has(lane)
      == ((lane != old_name and was.lanes.has(lane))
        or (lane == new_name and was.lanes.has(old_name)))
  }
}

// No layer uses a lane twice, and no operation could be in an earlier one.
internal proof fn Sequence.layers_are_packed(self) {
  claim every a: Id {
    every b: Id {
      every lane: Lane {
        if a != b and @uses(a, lane) and @uses(b, lane) { @level(a) != @level(b) }
      }
    }
  }

  claim every id: Id {
    if @has(id) {
      @level(id) == 0 or any other: Id { @precedes(other, id) and @level(other) == @level(id) - 1 }
    }
  }

  @grid.rows_rise()
  @ids_follow_slots()
  prove every id: Id {
    if @ops.find(id) is some(slot) {
      every lane: Lane {
        if @grid.rows.previous(slot, lane) is some(other) {
          @ops.is_used(other)
            and @precedes(@ops.id_at(other), id)
            and @level(@ops.id_at(other)) == @grid.level(other)
        }
      }
    }
  }
}

// Whether each operation has a lane, and none comes after one with a higher key.
spec fn is_sorted_by<T: Owned, Lane: Owned, Rank: Ordered>(
  ops: [Op<T, Lane>],
  key: fn(Op<T, Lane>) -> Rank,
) -> Bool {
  (every op in ops { not op.lanes.is_empty() }) and every j in 0..ops.size {
    every i in 0..j { not (key(ops[j]) < key(ops[i])) }
  }
}

proof fn Sequence.layer_can_be_reordered(
  self,
  layer: Int,
  before: [Op<T, Lane>],
  ops: [Op<T, Lane>],
) {
  require @is_layer(layer, before) and is_permutation(ops, before)
  claim @is_layer(layer, ops)

  permutation_distinct(ops, before, op => op.lanes.first())  // None is repeated.
  permutation_has_same_items(ops, before)                    // None is lost or added.
}

proof fn Sequence.no_layer_is_empty(self) {
  claim every layer in 0..@grid.layers.depth() {
    any id: Id { @level(id) == layer }
  }

  prove every layer in 0..@grid.layers.depth() {
    any id: Id { @level(id) == layer }
  } by {
    @layer_is_used(layer)
  }
}

// The last layer has an operation, and each operation has a predecessor in the layer before it.
proof fn Sequence.layer_is_used(self, layer: Int) {
  require 0 <= layer < @grid.layers.depth()
  decreases @grid.layers.depth() - layer
  claim any id: Id { @level(id) == layer }

  if layer + 1 < @grid.layers.depth() {
    @layer_is_used(layer + 1)
    @layers_are_packed()
  } else {
    prove every slot: Slot {
      if @grid.has(slot) { @level(@ops.id_at(slot)) == @grid.level(slot) }
    }
  }
}

proof fn Sequence.chains_follow_slots(self) {
  claim every a: Id {
    every b: Id {
      @depends_on(a, b)
        == (@ops.find(a) is some(later)
          and @ops.find(b) is some(earlier)
          and @grid.depends_on(later, earlier))
    }
  } by {
    @chain_follows_slots(a, b)
  }
}

proof fn Sequence.chain_follows_slots(self, a: Id, b: Id) {
  decreases @level(a) + 1
  claim @depends_on(a, b)
    == (@ops.find(a) is some(later)
      and @ops.find(b) is some(earlier)
      and @grid.depends_on(later, earlier))

  @ids_follow_slots()
  prove every step: Id {
    if @precedes(step, a) {
      @depends_on(step, b)
        == (@ops.find(step) is some(later)
          and @ops.find(b) is some(earlier)
          and @grid.depends_on(later, earlier))
    }
  } by {
    @chain_follows_slots(step, b)
  }

  if @ops.find(a) is some(later) {
    prove every slot: Slot {
      if @grid.precedes(slot, later) {
        @ops.is_used(slot)
          and @ops.find(@ops.id_at(slot)) == slot
          and @precedes(@ops.id_at(slot), a)
      }
    }
  }
}

proof fn Sequence.block_follows_slots(self, block: [Id], slots: Set<Slot>) {
  require every id in block { @has(id) }
  require every slot: Slot {
    slots.has(slot) == any id in block { @ops.find(id) == slot }
  }

  claim every id: Id {
    @interrupts(id, block) == (@ops.find(id) is some(slot) and @grid.interrupts(slot, slots))
  } by {
    @block_looks_the_same_from(id, block, slots)
  }

  claim every id: Id {
    if @ops.find(id) is some(slot) {
      @stays_ahead_of(id, block) == @grid.stays_ahead_of(slot, slots)
    }
  } by {
    // This comes from the same lemma.
    @block_looks_the_same_from(id, block, slots)
  }
}

proof fn Sequence.block_looks_the_same_from(self, id: Id, block: [Id], slots: Set<Slot>) {
  require every member in block { @has(member) }
  require every slot: Slot {
    slots.has(slot) == any member in block { @ops.find(member) == slot }
  }

  claim @interrupts(id, block) == (@ops.find(id) is some(slot) and @grid.interrupts(slot, slots))
  claim if @ops.find(id) is some(slot) {
    @stays_ahead_of(id, block) == @grid.stays_ahead_of(slot, slots)
  }

  prove every member in block {
    @ops.find(member) is some(own) and slots.has(own) and @level(member) == @grid.level(own)
  }

  prove every own in slots {
    @ops.is_used(own) and block.has(@ops.id_at(own)) and @ops.find(@ops.id_at(own)) == own
  }

  @chains_follow_slots()

  // Each part of the two definitions carries over separately.
  if @ops.find(id) is some(slot) {
    prove block.has(id) == slots.has(slot)
    prove (any member in block { @depends_on(id, member) }) == @grid.depends_on_any(slot, slots)
    prove (any member in block { @depends_on(member, id) })
      == any own in slots { @grid.depends_on(own, slot) }
    prove (any member in block { @level(id) < @level(member) })
      == any own in slots { @grid.level(slot) < @grid.level(own) }
  }
}

proof fn Sequence.dependencies_are_earlier(self, id: Id) {
  claim every other: Id {
    if @depends_on(id, other) { @has(other) and @level(other) < @level(id) }
  }

  @chains_follow_slots()
  prove every later: Slot {
    every earlier: Slot {
      if @grid.depends_on(later, earlier) { @grid.level(earlier) < @grid.level(later) }
    }
  } by {
    @grid.chains_rise(later, earlier)
  }
}

// Whether a list has whatever precedes its members.
spec fn Sequence.is_closed(self, ids: [Id]) -> Bool {
  every b in ids {
    every a: Id {
      if @precedes(a, b) { ids.has(a) }
    }
  }
}

proof fn Sequence.copies_are_exact(self, ids: [Id], ops: [Op<T, Lane>], other: Sequence<T, Lane>) {
  require @is_layer_by_layer(ids) and @is_closed(ids)
  require ids.size == ops.size and every i, id in ids { @holds(id, ops[i]) }
  require any twins: List<Id> { other.is_made_of(twins, ops) }
  claim every id: Id { @has_copy_in(id, other) == ids.has(id) }
  claim every twin: Id {
    if other.has(twin) { other.has_copy_in(twin, self) }
  }

  claim other.ops.size() == ids.size

  prove every twins: List<Id> {
    if other.is_made_of(twins, ops) {
      (every id: Id { @has_copy_in(id, other) == ids.has(id) })
        and (every twin: Id {
          if other.has(twin) { other.has_copy_in(twin, self) }
        })
        and other.ops.size() == ids.size
    }
  } by {
    other.ops.size_counts(twins)
    @layers_are_packed()
    prove every j in 0..ids.size { other.level(twins[j]) == @level(ids[j]) } by {
      @copy_keeps_its_layer(ids, ops, other, twins, j)
    }

    prove every j, id in ids {
      @is_copied_as(id, other, twins[j]) and other.is_copied_as(twins[j], self, id)
    }

    prove every j in 0..ids.size {
      every id: Id {
        if @is_copied_as(id, other, twins[j]) { id == ids[j] }
      }
    } by {
      prove @uses(id, ops[j].lanes[0]) and @uses(ids[j], ops[j].lanes[0])
    }
  }
}

// An operation and its copy have the same predecessors, which by induction have the same layers.
proof fn Sequence.copy_keeps_its_layer(
  self,
  ids: [Id],
  ops: [Op<T, Lane>],
  other: Sequence<T, Lane>,
  twins: [Id],
  j: Int,
) {
  require @is_layer_by_layer(ids) and @is_closed(ids)
  require ids.size == ops.size and every i, id in ids { @holds(id, ops[i]) }
  require other.is_made_of(twins, ops) and 0 <= j < ids.size
  decreases j
  claim other.level(twins[j]) == @level(ids[j])

  prove every i in 0..j { other.level(twins[i]) == @level(ids[i]) } by {
    @copy_keeps_its_layer(ids, ops, other, twins, i)
  }

  @layers_are_packed()
  other.layers_are_packed()

  prove every i in 0..ids.size {
    if @precedes(ids[i], ids[j]) { i < j and other.precedes(twins[i], twins[j]) }
  }

  prove every i in 0..ids.size {
    if other.precedes(twins[i], twins[j]) { i < j and @precedes(ids[i], ids[j]) }
  }
}

proof fn Sequence.dependencies_follow_slots(self, id: Id, ids: [Id], found: [Slot]) {
  require every other: Id {
    ids.has(other) == (@ops.find(other) is some(slot) and found.has(slot))
  }

  require every slot in found { @ops.is_used(slot) }
  require @ops.find(id) is some(start) and every a: Slot {
    found.has(a) == any b: Slot { (b == start or found.has(b)) and @grid.precedes(a, b) }
  }

  claim @are_dependencies(ids, id)

  @ids_follow_slots()

  // This names the id of each slot that the proof may need.
  prove every slot in found {
    @ops.find(@ops.id_at(slot)) == slot and ids.has(@ops.id_at(slot))
  }
}
