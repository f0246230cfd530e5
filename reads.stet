// Finds operations by layer, by lane, and as neighbors on a lane.
part of lanepack

// Returns a layer's operations, in no particular order. A layer that doesn't exist has none.
pub fn Sequence.layer(self, layer: Int) -> List<Id> {
  claim every id: Id { result.has(id) == (@has(id) and @level(id) == layer) }
  claim result.all_distinct(id => id)

  @ops.ids_at(@grid.layers.members_of(layer))
}

// Returns every operation, layer by layer, so each comes after all that it depends on.
pub fn Sequence.ids(self) -> List<Id> {
  claim every id: Id { result.has(id) == @has(id) }
  claim @is_layer_by_layer(result)

  var ids = List<Id>()
  for layer in 0..@depth() {
    invariant every id: Id { ids.has(id) == (0 <= @level(id) < layer) }

    ids.append(@layer(layer))
  }

  ids
}

// Returns the operation that occupies a lane in a layer.
pub fn Sequence.at(self, layer: Int, lane: Lane) -> Id? {
  claim every id: Id { (result == id) == (@uses(id, lane) and @level(id) == layer) }

  @ops.id_at(try @grid.at(layer, lane))
}

// Returns the lanes that some operation uses, in no particular order.
pub fn Sequence.lanes(self) -> List<Lane> {
  claim every lane: Lane {
    result.has(lane) == any id: Id { @uses(id, lane) }
  }

  claim result.all_distinct(lane => lane)

  prove every lane: Lane {
    if @grid.rows.row(lane).first() is some(slot) { @uses(@ops.id_at(slot), lane) }
  }

  @grid.rows.lanes()
}

// Returns the operations that use a lane, in order.
pub fn Sequence.lane(self, lane: Lane) -> List<Id> {
  claim every id: Id { result.has(id) == @uses(id, lane) }
  claim every i in 1..result.size { @level(result[i - 1]) < @level(result[i]) }

  proof @grid.rows_rise()
  @ops.ids_at(@grid.rows.row(lane))
}

pub fn Sequence.lane_size(self, lane: Lane) -> Size {
  claim result == @lane(lane).size

  @grid.rows.row(lane).size
}

// Returns the operation at a position within a lane, counting from 0.
pub fn Sequence.nth(self, lane: Lane, position: Int) -> Id? {
  claim result == @lane(lane).get(position)

  @ops.id_at(try @grid.rows.row(lane).get(position))
}

pub fn Sequence.first(self, lane: Lane) -> Id? {
  claim result == @lane(lane).first()

  @nth(lane, 0)
}

pub fn Sequence.last(self, lane: Lane) -> Id? {
  claim result == @lane(lane).last()

  @nth(lane, @lane_size(lane) - 1)
}

// Returns an operation's position within a lane, or none if it isn't on that lane.
pub fn Sequence.position(self, id: Id, lane: Lane) -> Size? {
  claim if result is some(position) { @nth(lane, position) == id } else { not @uses(id, lane) }

  slot = try @ops.find(id)
  proof @grid.rows_rise()
  if @grid.rows.uses(slot, lane) { @grid.count_before(@grid.layer(slot), lane) } else { none }
}

// Returns the lane's first operation that's in a later layer than this one, which needn't use the
// lane. A removed id is refused, so that a walk can't mistake it for the end of the lane.
pub fn Sequence.next(self, id: Id, lane: Lane) -> Id? fails Refusal {
  claim fails == not @has(id)
  claim if fails { fails :unknown_id(named) and named == id }
  claim if succeeds and result is some(next) { @uses(next, lane) and @level(next) > @level(id) }
  claim every other: Id {
    if succeeds and @uses(other, lane) and @level(other) > @level(id) {
      result is some(next) and @level(next) <= @level(other)
    }
  }

  @ops.id_at(try @grid.next(@slot_or_refuse(id), lane))
}

// Returns the lane's last operation that's in an earlier layer than this one.
pub fn Sequence.previous(self, id: Id, lane: Lane) -> Id? fails Refusal {
  claim fails == not @has(id)
  claim if fails { fails :unknown_id(named) and named == id }
  claim if succeeds and result is some(previous) {
    @uses(previous, lane) and @level(previous) < @level(id)
  }

  claim every other: Id {
    if succeeds and @uses(other, lane) and @level(other) < @level(id) {
      result is some(previous) and @level(previous) >= @level(other)
    }
  }

  @ops.id_at(try @grid.previous(@slot_or_refuse(id), lane))
}
