// A sequence's memory has to follow what it holds, and not all that has passed through it.
import lanepack { Id, Op, Rewrite, Sequence }
import sim

type Numbers = Sequence<Int, Int>

const width = 500
const rounds = 100

// A copy of a Map or a Set gets all the spare room that the original has.
fn bytes_to_copy(sequence: Numbers) -> Int {
  var copies = List<Numbers>()
  sim.bytes_allocated(() => copies.push(sequence))
}

fn rebuilt(sequence: Numbers) -> Numbers { Numbers.of(sequence.layers().flatten()) }

test "a wide layer leaves no room behind in the layers that it's pushed through" {
  every_lane = List.filled_by(width, lane => lane)
  var sequence = Numbers.new()
  _ = sequence.append(0, every_lane)
  for lane in every_lane { _ = sequence.append(0, [lane]) }
  for _ in 0..rounds { _ = sequence.insert(0, 0, [0]) }
  expect bytes_to_copy(sequence) < 2 * bytes_to_copy(rebuilt(sequence))
}

test "a wide operation that's removed leaves no room behind for the next one to keep" {
  every_lane = List.filled_by(width, lane => lane)
  var sequence = Numbers.new()
  for lane in every_lane { _ = sequence.append(0, [lane]) }
  for _ in 0..rounds {
    sequence.remove(sequence.append(0, every_lane))
    _ = sequence.append(0, [0])
  }

  expect bytes_to_copy(sequence) < 2 * bytes_to_copy(rebuilt(sequence))
}

test "a lane's old names leave no room behind" {
  var sequence = Numbers.new()
  for _ in 0..rounds { _ = sequence.append(0, [0, -1]) }
  for name in 0..width { sequence.rename_lane(name, name + 1) }
  expect bytes_to_copy(sequence) < 2 * bytes_to_copy(rebuilt(sequence))
}

type Bulk = wide_operation | wide_layer | both
type Removal = one_by_one | remove_all | retain | replace | rewrite

// Adds many operations or lanes, moves them to a later layer, and then takes them out again.
data Burst { bulk: Bulk, is_first: Bool, is_pushed_back: Bool, removal: Removal }

type Bursts = List<Burst> where 1 <= it.size <= 3

fn Bulk.ops(self, lanes: [Int]) -> List<Op<Int, Int>> {
  wide_operation: List<Op<Int, Int>> = [Op { value: 1, lanes: copy lanes }]
  wide_layer = lanes.map(lane => Op<Int, Int> { value: 1, lanes: [lane] })
  match self {
    :wide_operation => wide_operation
    :wide_layer => wide_layer
    :both => wide_operation + wide_layer
  }
}

fn Removal.apply(self, edit sequence: Numbers, ids: [Id]) {
  match self {
    :one_by_one => for id in reverse ids { sequence.remove(id) }
    :remove_all => sequence.remove_all(ids)
    :retain => sequence.retain((_, op) => op.value == 0)
    :replace => { _ = sequence.replace(ids, []) }
    :rewrite => { _ = sequence.rewrite([Rewrite { block: ids, ops: [] }]) }
  }
}

// Small operations keep in use the layers and the slots that each burst had.
test "no series of bursts leaves much more room than the largest one needed" (bursts: Bursts) {
  lanes = List.filled_by(150, lane => lane)
  var sequence = Numbers.new(), most_needed = 0
  for _ in 0..rounds { _ = sequence.append(0, [-1]) }
  for round in 0..rounds {
    burst = bursts[round % bursts.size]
    layer = if burst.is_first { 0 } else { sequence.depth() }
    ids = sequence.insert_all(layer, burst.bulk.ops(lanes))
    if burst.is_pushed_back { _ = sequence.insert_before(ids[0], 0, [0]) }
    if round >= rounds - bursts.size {
      most_needed = max(most_needed, bytes_to_copy(rebuilt(sequence)))
    }

    burst.removal.apply(edit sequence, ids)
    _ = sequence.append(0, [0])
  }

  expect bytes_to_copy(sequence) < 2 * most_needed
}
