// Runs every kind of call on a million operations, in shapes that are wide, deep and mixed. It
// checks the rules after the edits, and prints how long each stage took.
import lanepack { Id, Op, Sequence }
import random
import ./stages { Wrong, check, timed }

const count = 1_000_000

type Numbers = Sequence<Int, Int>

// Checks that each operation is in the layer just after its latest predecessor's.
fn check_packed(sequence: Numbers) {
  var earliest = Map<Id, Int>()
  for lane in sequence.lanes() {
    var free_from = 0
    for id in sequence.lane(lane) {
      edit layer = earliest.get_or_insert(id, 0)
      layer = max(layer, free_from)
      free_from = (sequence.layer_of(id) else fail Wrong { what: "a lane has a removed id" }) + 1
    }
  }

  check(earliest.size == sequence.size(), "every operation is on a lane")
  check(sequence.ids().size == sequence.size(), "every operation is in a layer")
  check(earliest.all((id, layer) => sequence.layer_of(id) == layer), "the layers are packed")
}

fn found(id: Id?) -> Id { id else fail Wrong { what: "an operation is missing" } }

fn mixed() {
  var sequence = Numbers.new(), rng = random.new(1)
  timed("mixed: append", () => {
    for value in 0..count { _ = sequence.append(value, [rng.below(64), rng.below(64)]) }
  })

  timed("mixed: look up each by position, by layer and as a neighbor", () => {
    for lane in 0..64 {
      for position in 0..sequence.lane_size(lane) {
        id = found(sequence.nth(lane, position))
        check(sequence.position(id, lane) == position, "position")
        check(sequence.layer_of(id) is some(layer) and sequence.at(layer, lane) == id, "at")
        check(sequence.next(id, lane) == sequence.nth(lane, position + 1), "next")
      }
    }
  })

  timed("mixed: insert ahead of everything", () => {
    _ = sequence.insert(0, -1, List.filled_by(64, lane => lane))
  })

  timed("mixed: replace a thousand, with nothing moving", () => {
    for _ in 0..1000 {
      id = found(sequence.nth(0, rng.below(sequence.lane_size(0))))
      op = sequence.get(id) else fail Wrong { what: "get" }
      _ = sequence.replace([id], [op])
    }
  })

  timed("mixed: extract", () => {
    last = found(sequence.last(0))
    check(sequence.extract(last).size() == sequence.dependencies(last).size + 1, "extract")
  })

  timed("mixed: dependents", () => {
    check(sequence.dependents(found(sequence.first(0))).size == count, "dependents")
  })

  timed("mixed: remove every third", () => {
    sequence.retain((_, op) => {
      check(op.value < count, "retain is shown an operation that was added")
      op.value % 3 != 0
    })
  })

  timed("mixed: list, rebuild and compare", () => {
    check(Numbers.of(sequence.layers().flat_map(layer => copy layer)) == sequence, "equal")
  })

  check_packed(sequence)
}

fn deep() {
  var sequence = Numbers.new()
  ops = List.filled_by(count, value => Op<Int, Int> { value, lanes: [0] })
  timed("deep: insert all", () => { _ = sequence.insert_all(0, ops) })
  timed("deep: list", () => check(sequence.layers_by(lane => lane).size == count, "every layer"))
  timed("deep: remove the first", () => { sequence.remove(found(sequence.first(0))) })
  timed("deep: replace the first half", () => {
    _ = sequence.replace(sequence.lane(0)[..count / 2], copy ops[..count / 4])
  })

  check_packed(sequence)
  timed("deep: remove each from the end", () => {
    while sequence.last(0) is some(id) { sequence.remove(id) }
  })

  check(sequence.depth() == 0 and sequence.lanes().is_empty(), "nothing is left")
}

fn wide() {
  var sequence = Numbers.new()
  every_lane = List.filled_by(count, lane => lane)
  timed("wide: append", () => {
    for lane in every_lane { _ = sequence.append(lane, [lane]) }
    _ = sequence.append(-1, every_lane)
  })

  timed("wide: list from the last lane to the first", () => {
    listed = sequence.layers_by(lane => -lane)
    check(listed[0].map(op => op.value) == every_lane.reversed(), "the layer is in that order")
  })

  timed("wide: insert one on every lane", () => { _ = sequence.insert(0, -2, every_lane) })
  check_packed(sequence)
  timed("wide: remove a layer", () => sequence.remove_all(sequence.layer(1)))
  check(sequence.depth() == 2, "two layers are left")
}

fn main() {
  mixed()
  deep()
  wide()
}
