// Swapping two neighbors that share no lane moves no operation to another layer.
part of proved

// Appends operations to an empty sequence, and then reads the layer of each.
fn layers_after_appending(ops: [Op<Int, Int>]) -> List<Int> {
  claim fails == ops.any(op => op.lanes.is_empty())
  claim if succeeds { is_packing(ops, result) }

  var sequence = Numbers.new(), ids = List<Id>()
  for done, op in ops {
    invariant ids.size == done and every i in 0..done { not ops[i].lanes.is_empty() }
    invariant every i, id in ids { sequence.get(id) is some(own) and own.lanes == ops[i].lanes }
    invariant every id: Id { sequence.has(id) == ids.has(id) }
    invariant every j in 0..done {
      every i in 0..j {
        if share_a_lane(ops[i], ops[j]) { sequence.level(ids[i]) < sequence.level(ids[j]) }
      }
    }

    id = sequence.append(op.value, op.lanes)
    proof sequence.layers_are_packed()
    ids.push(id)
  }

  proof sequence.layers_are_packed()
  prove every j in 0..ops.size {
    sequence.level(ids[j]) == 0 or any i in 0..j {
      share_a_lane(ops[i], ops[j]) and sequence.level(ids[i]) == sequence.level(ids[j]) - 1
    }
  }

  ids.map(id => Int(sequence.layer_of(id) else panic("nothing was removed")))
}

// Whether each operation has the earliest layer that those before it in the list allow.
spec fn is_packing(ops: [Op<Int, Int>], layers: [Int]) -> Bool {
  layers.size == ops.size and every j in 0..ops.size {
    layers[j] >= 0
      and (every i in 0..j {
        if share_a_lane(ops[i], ops[j]) { layers[i] < layers[j] }
      })
      and (layers[j] == 0
        or any i in 0..j { share_a_lane(ops[i], ops[j]) and layers[i] == layers[j] - 1 })
  }
}

// Where an item goes when those at `at` and `at + 1` are swapped.
spec fn partner(i: Int, at: Int) -> Int {
  if i == at { at + 1 } else if i == at + 1 { at } else { i }
}

proof fn packings_agree(
  ops: [Op<Int, Int>],
  layers: [Int],
  swapped: [Op<Int, Int>],
  swapped_layers: [Int],
  at: Int,
) {
  require 0 <= at < ops.size - 1 and not share_a_lane(ops[at], ops[at + 1])
  require swapped.size == ops.size and every i in 0..ops.size { swapped[partner(i, at)] == ops[i] }
  require is_packing(ops, layers) and is_packing(swapped, swapped_layers)
  claim every i in 0..ops.size { layers[i] == swapped_layers[partner(i, at)] }

  // By induction along each list, neither packing puts an operation later than the other does.
  prove every j in 0..ops.size { layers[j] <= swapped_layers[partner(j, at)] }

  // This is the same argument from the other side.
  prove every j in 0..ops.size { swapped_layers[j] <= layers[partner(j, at)] }
}
