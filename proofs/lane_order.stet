// The order on each lane settles every layer, by induction on the layers.
part of lanepack

internal proof fn Sequence.lanes_decide_layers<T: Owned + Equal, Lane: Key + Copy + Owned>(
  self,
  other: Sequence<T, Lane>,
) {
  require @has_same_lanes(other)
  claim @has_same_layers(other)

  @rows_match(other)
  @all_have_twins(other)

  // This is the same argument from the other side.
  other.all_have_twins(self)
}

// This is `has_same_lanes`, in terms of slots.
spec fn Sequence.has_same_rows<T: Owned + Equal, Lane: Key + Copy + Owned>(
  self,
  other: Sequence<T, Lane>,
) -> Bool {
  every lane: Lane {
    (row, other_row) = (@grid.rows.row(lane), other.grid.rows.row(lane))
    row.size == other_row.size
      and every at in 0..row.size { @ops.get(row[at]) == other.ops.get(other_row[at]) }
  }
}

proof fn Sequence.rows_match<T: Owned + Equal, Lane: Key + Copy + Owned>(
  self,
  other: Sequence<T, Lane>,
) {
  require @has_same_lanes(other)
  claim @has_same_rows(other)

  prove every lane: Lane {
    (row, other_row) = (@grid.rows.row(lane), other.grid.rows.row(lane))
    row.size == other_row.size
      and every at in 0..row.size { @ops.get(row[at]) == other.ops.get(other_row[at]) }
  } by {
    (row, other_row) = (@grid.rows.row(lane), other.grid.rows.row(lane))

    prove @op_on(lane, row.size) is none and other.op_on(lane, other_row.size) is none
  }
}

// Whether the operations in this sequence's first layers have the same layers in the other.
spec fn Sequence.agrees_below(self, other: Sequence<T, Lane>, end: Int) -> Bool {
  every lane: Lane {
    every at, slot in @grid.rows.row(lane) {
      if @grid.level(slot) < end {
        other.grid.rows.row(lane).get(at) is some(twin)
          and other.grid.level(twin) == @grid.level(slot)
      }
    }
  }
}

proof fn Sequence.all_have_twins<T: Owned + Equal, Lane: Key + Copy + Owned>(
  self,
  other: Sequence<T, Lane>,
) {
  require @has_same_rows(other) and other.has_same_rows(self)
  claim @is_within(other)

  @layers_agree_below(other, @depth())
  prove every id: Id {
    if @has(id) { @has_twin_in(id, other) }
  } by {
    if @ops.find(id) is some(slot) {
      lane = @ops.value_at(slot).lanes[0]
      prove @grid.rows.uses(slot, lane)
      if @grid.rows.row(lane).find(slot) is some(at) {
        twin = other.grid.rows.row(lane)[at]
        prove other.get(other.ops.id_at(twin)) == @get(id)
          and other.level(other.ops.id_at(twin)) == @level(id)
      }
    }
  }
}

proof fn Sequence.layers_agree_below<T: Owned + Equal, Lane: Key + Copy + Owned>(
  self,
  other: Sequence<T, Lane>,
  end: Size,
) {
  require @has_same_rows(other) and other.has_same_rows(self)
  decreases end
  claim @agrees_below(other, end) and other.agrees_below(self, end)

  if end > 0 {
    @layers_agree_below(other, end - 1)
    @next_layer_agrees(other, end - 1)

    // This is the same argument from the other side.
    other.next_layer_agrees(self, end - 1)
  }
}

proof fn Sequence.next_layer_agrees<T: Owned + Equal, Lane: Key + Copy + Owned>(
  self,
  other: Sequence<T, Lane>,
  layer: Size,
) {
  require @has_same_rows(other) and @agrees_below(other, layer) and other.agrees_below(self, layer)
  claim @agrees_below(other, layer + 1)

  prove every lane: Lane {
    every at, slot in @grid.rows.row(lane) {
      if @grid.level(slot) == layer {
        other.grid.rows.row(lane).get(at) is some(twin) and other.grid.level(twin) == layer
      }
    }
  } by {
    @twin_is_level(other, layer, lane, at)
  }
}

// An operation in this layer is the first that's left on each of its lanes, once the earlier layers
// are set aside. In the other sequence, an equal operation is then the first that's left on each.
// Those all share the same lanes, so they're one operation, and nothing holds it in a later layer.
proof fn Sequence.twin_is_level<T: Owned + Equal, Lane: Key + Copy + Owned>(
  self,
  other: Sequence<T, Lane>,
  layer: Size,
  lane: Lane,
  at: Int,
) {
  require @has_same_rows(other) and @agrees_below(other, layer) and other.agrees_below(self, layer)
  require @grid.rows.row(lane).get(at) is some(slot) and @grid.level(slot) == layer
  claim other.grid.rows.row(lane).get(at) is some(twin) and other.grid.level(twin) == layer

  (slot, twin) = (@grid.rows.row(lane)[at], other.grid.rows.row(lane)[at])
  @twin_is_first_left(other, layer, lane, at)
  prove every second: Lane {
    other.grid.rows.uses(twin, second) == @grid.rows.uses(slot, second)
  }

  prove every second: Lane {
    if other.grid.rows.uses(twin, second) { other.is_first_left(twin, second, layer) }
  } by {
    if @grid.rows.row(second).find(slot) is some(place) {
      rival = other.grid.rows.row(second)[place]
      @twin_is_first_left(other, layer, second, place)
      prove other.grid.rows.uses(rival, lane)
      prove other.grid.level(rival) == other.grid.level(twin)
    }
  }

  prove every second: Lane {
    if other.grid.rows.previous(twin, second) is some(earlier) {
      other.grid.rows.uses(twin, second)
        and other.grid.rows.uses(earlier, second)
        and other.grid.level(earlier) < layer
    }
  }
}

// Whether no slot on a lane is in this layer or a later one, and ahead of this slot.
spec fn Sequence.is_first_left(self, slot: Slot, lane: Lane, layer: Int) -> Bool {
  @grid.level(slot) >= layer and every rival: Slot {
    if @grid.rows.uses(rival, lane) and @grid.level(rival) >= layer {
      @grid.level(rival) >= @grid.level(slot)
    }
  }
}

proof fn Sequence.twin_is_first_left<T: Owned + Equal, Lane: Key + Copy + Owned>(
  self,
  other: Sequence<T, Lane>,
  layer: Size,
  lane: Lane,
  at: Int,
) {
  require @has_same_rows(other) and @agrees_below(other, layer) and other.agrees_below(self, layer)
  require @grid.rows.row(lane).get(at) is some(slot) and @grid.level(slot) == layer
  claim other.grid.rows.row(lane).get(at) is some(twin) and other.is_first_left(twin, lane, layer)

  @grid.rows_rise()
  other.grid.rows_rise()
  (row, other_row) = (@grid.rows.row(lane), other.grid.rows.row(lane))
  prove every i in 0..at {
    @grid.level(row[i]) < layer and other.grid.level(other_row[i]) < layer
  }
}

proof fn Sequence.lanes_follow_list(self, ids: [Id], ops: [Op<T, Lane>]) {
  require @is_made_of(ids, ops)
  claim @has_lanes_of(ops)

  prove every lane: Lane {
    every position: Size {
      identical(@op_on(lane, position), on_lane(ops, lane).get(position))
    }
  } by {
    @lane_follows_list(ids, ops, lane)
    @filters_agree(ids, ops, lane)
  }
}

// Both lists have the lane's operations, in rising layers.
proof fn Sequence.lane_follows_list(self, ids: [Id], ops: [Op<T, Lane>], lane: Lane) {
  require @is_made_of(ids, ops)
  claim @grid.rows.row(lane).map(slot => @ops.id_in(slot))
    == ids.filter(id => @uses(id, lane)).map(id => some(id))

  @grid.rows_rise()
  @layers_are_packed()
  row = @grid.rows.row(lane)
  users = ids.filter(id => @uses(id, lane))
  prove every j in 0..ids.size {
    every i in 0..j {
      if @uses(ids[i], lane) and @uses(ids[j], lane) { @level(ids[i]) < @level(ids[j]) }
    }
  }

  prove every j in 0..users.size {
    every i in 0..j { @level(users[i]) < @level(users[j]) }
  }

  slots = users.map(id => @ops.find(id) else 0)
  prove every i, slot in slots {
    @ops.find(users[i]) == slot and @grid.level(slot) == @level(users[i])
  }

  prove every slot in slots { row.has(slot) }
  prove every slot in row { @ops.is_used(slot) and @uses(@ops.id_at(slot), lane) }
  prove every slot in row { users.has(@ops.id_at(slot)) and slots.has(slot) }
  same_members_sorted(row, slots, (a, b) => @grid.level(a) < @grid.level(b))
}

proof fn Sequence.filters_agree(self, ids: [Id], ops: [Op<T, Lane>], lane: Lane) {
  spec users = ids.filter(id => @uses(id, lane))

  require ids.size == ops.size and every i, id in ids { @holds(id, ops[i]) }
  decreases ids.size

  claim users.size == on_lane(ops, lane).size
  claim every i, id in users { @holds(id, on_lane(ops, lane)[i]) }

  if ids.size > 0 {
    @filters_agree(ids[..ids.size - 1], ops[..ids.size - 1], lane)
  }
}

internal proof fn Sequence.layers_decide_lanes<T: Owned + Equal, Lane: Key + Copy + Owned>(
  self,
  other: Sequence<T, Lane>,
) {
  require @has_same_layers(other)
  claim @has_same_lanes(other)

  @grid.rows_rise()
  other.grid.rows_rise()
  prove every lane: Lane {
    every position: Size { @op_on(lane, position) == other.op_on(lane, position) }
  } by {
    (row, other_row) = (@grid.rows.row(lane), other.grid.rows.row(lane))
    @row_has_twins(other, lane)
    other.row_has_twins(self, lane)
    (levels, other_levels) =
      (row.map(slot => @grid.level(slot)), other_row.map(slot => other.grid.level(slot)))
    same_members_sorted(levels, other_levels, (a, b) => a < b)
    prove row.size == other_row.size
  }
}

proof fn Sequence.row_has_twins<T: Owned + Equal, Lane: Key + Copy + Owned>(
  self,
  other: Sequence<T, Lane>,
  lane: Lane,
) {
  require @is_within(other)
  claim every slot in @grid.rows.row(lane) {
    any twin in other.grid.rows.row(lane) {
      other.grid.level(twin) == @grid.level(slot) and other.ops.get(twin) == @ops.get(slot)
    }
  } by {
    id = @ops.id_at(slot)
    prove @uses(id, lane) and @has_twin_in(id, other)
    prove every twin: Id {
      if other.uses(twin, lane) {
        other.ops.find(twin) is some(found) and other.grid.rows.row(lane).has(found)
      }
    }
  }
}
