// Compares two sequences.
part of lanepack

// Two sequences are equal if their layers have equal operations, however they were built.
pub Sequence<T: Owned + Equal, Lane: Key + Copy + Owned> is Equal {
  fn equals(self, other: Sequence<T, Lane>) -> Bool {
    claim result == @has_same_layers(other)

    proof @twins_decide(other)

    @size() == other.size() and @finds_twins(other)
  }
}

// Whether each operation has an equal in the same layer of the other sequence.
fn Sequence.finds_twins<T: Owned + Equal, Lane: Key + Copy + Owned>(
  self,
  other: Sequence<T, Lane>,
) -> Bool {
  claim result == @is_within(other)

  for layer in 0..@depth() {
    invariant every id: Id {
      if 0 <= @level(id) < layer { @has_twin_in(id, other) }
    }

    if not @finds_twins_in(layer, other) { return false }
  }

  true
}

fn Sequence.finds_twins_in<T: Owned + Equal, Lane: Key + Copy + Owned>(
  self,
  layer: Size,
  other: Sequence<T, Lane>,
) -> Bool {
  claim result == every id: Id {
    if @level(id) == layer { @has_twin_in(id, other) }
  }

  members = @grid.layers.members_of(layer)

  // Each operation in the layer is a member.
  prove every id: Id {
    if @level(id) == layer {
      @ops.find(id) is some(slot) and members.has(slot) and @ops.id_at(slot) == id
    }
  }

  // And each member is an operation in the layer.
  prove every slot in members {
    @grid.level(slot) == layer and @level(@ops.id_at(slot)) == layer
  }

  members.all(slot => @finds_twin(slot, layer, other))
}

fn Sequence.finds_twin<T: Owned + Equal, Lane: Key + Copy + Owned>(
  self,
  slot: Slot,
  layer: Size,
  other: Sequence<T, Lane>,
) -> Bool {
  claim if @grid.level(slot) == layer { result == @has_twin_in(@ops.id_at(slot), other) }

  op = @ops.value_at(slot)
  found = other.grid.at(layer, op.lanes[0])
  prove if found is some(twin) { other.ops.find(other.ops.id_at(twin)) == twin }
  found is some(twin) and other.ops.value_at(twin) == op
}
