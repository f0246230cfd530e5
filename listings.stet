// Copies out the layers, each in an order that doesn't depend on how the sequence was built.
part of lanepack

// Returns a copy of every layer. Each is sorted by its operations' first lanes, so the result
// doesn't depend on the order in which independent operations were added.
pub fn Sequence.layers<T: Owned + Copy, Lane: Key + Copy + Owned + Ordered>(
  self,
) -> List<List<Op<T, Lane>>> {
  claim result.size == @depth() and every layer, ops in result { @is_sorted_layer(layer, ops) }

  @sorted_layers(op => op.lanes[0])
}

// Returns a copy of every layer, sorted by the ranks of its operations' first lanes, lowest first.
// Those that are ranked alike may come either way round.
pub fn Sequence.layers_by<T: Owned + Copy, Lane: Key + Copy + Owned, Rank: Ordered>(
  self,
  rank: fn(Lane) -> Rank,
) -> List<List<Op<T, Lane>>> {
  claim result.size == @depth() and every layer, ops in result { @is_layer(layer, ops) }

  // This calls `rank`, so it only covers a closure that has no effects.
  claim every ops in result { is_ranked(ops, rank) }

  @sorted_layers(op => rank(op.lanes[0]))
}

// The key is given the whole operation, since `lane => lane` would copy each lane that it compared.
fn Sequence.sorted_layers<T: Owned + Copy, Lane: Key + Copy + Owned, Rank: Ordered>(
  self,
  key: fn(Op<T, Lane>) -> Rank,
) -> List<List<Op<T, Lane>>> {
  claim result.size == @depth() and every layer, ops in result { @is_layer(layer, ops) }
  claim every ops in result { is_sorted_by(ops, key) }

  var layers = List<List<Op<T, Lane>>>()
  for layer in 0..@depth() {
    invariant layers.size == layer and every i, ops in layers { @is_layer(i, ops) }
    invariant every ops in layers { is_sorted_by(ops, key) }

    layers.push(@sorted_layer(layer, key))
  }

  layers
}

fn Sequence.sorted_layer<T: Owned + Copy, Lane: Key + Copy + Owned, Rank: Ordered>(
  self,
  layer: Int,
  key: fn(Op<T, Lane>) -> Rank,
) -> List<Op<T, Lane>> {
  claim @is_layer(layer, result)
  claim is_sorted_by(result, key)

  var ops = @copy_of_layer(layer)
  spec unsorted = ops
  ops.sort_by(key)
  proof @layer_can_be_reordered(layer, unsorted, ops)
  ops
}

fn Sequence.copy_of_layer<T: Owned + Copy, Lane: Key + Copy + Owned>(
  self,
  layer: Int,
) -> List<Op<T, Lane>> {
  claim @is_layer(layer, result)

  members = @grid.layers.members_of(layer)
  ops = members.map(slot => copy @ops.value_at(slot))
  proof @layers_are_packed()
  prove every i, slot in members {
    @holds(@ops.id_at(slot), ops[i])
      and @level(@ops.id_at(slot)) == layer
      and not ops[i].lanes.is_empty()
      and @uses(@ops.id_at(slot), ops[i].lanes[0])
  }

  ops
}
