// Renames lanes of long sequences, in shapes that would take hours if a rename did work for the
// operations on other lanes, or for the names that a lane has had.
import lanepack { Sequence }
import ./stages { check, timed_under_limit }

const count = 1_000_000

type Numbers = Sequence<Int, Int>

fn rename_every_lane() {
  var sequence = Numbers.new()
  ids = List.filled_by(200_000, i => sequence.append(i, [i % 100_000]))
  for lane in 0..100_000 { sequence.rename_lane(lane, lane + 100_000) }
  check(sequence.depth() == 2, "there are still two layers")
  check(sequence.lane(100_007) == [ids[7], ids[100_007]], "the new name has the operations")
  check(sequence.lane(7).is_empty(), "the old name has none")
}

fn deep() {
  var sequence = Numbers.new()
  first = sequence.append(-1, [-1, 0])
  ids = [first] + List.filled_by(count, i => sequence.append(i, [-1]))
  timed_under_limit("deep: rename the long lane", () => sequence.rename_lane(-1, -2))
  check(sequence.lane(-2) == ids, "the lane keeps its order")
  timed_under_limit("deep: rename a short lane ahead of it a million times", () => {
    for name in 0..count { sequence.rename_lane(name, name + 1) }
  })

  check(sequence.get(first)?.lanes == [-2, count], "the first operation has the latest names")
  check(sequence.depth() == count + 1, "nothing has moved")
}

fn wide() {
  var sequence = Numbers.new()
  each_once = sequence.append(0, List.filled_by(count, lane => lane))
  repeated = sequence.append(0, List.filled(count, 0))
  timed_under_limit(
    "wide: rename a lane that's named a million times",
    () => sequence.rename_lane(0, -1),
  )
  check(sequence.lane(-1) == [each_once, repeated], "each operation is on the lane once")
  check(sequence.get(repeated)?.lanes == List.filled(count, -1), "every spot has the new name")

  // These share a layer and the table of lanes with the wide operation, but no lane.
  _ = sequence.append(0, [count])
  timed_under_limit("wide: rename a lane beside it a million times", () => {
    for name in count..2 * count { sequence.rename_lane(name, name + 1) }
  })

  check(sequence.lanes().size == count + 1, "no old name is left")
}

fn main() {
  timed_under_limit("rename every lane", rename_every_lane)
  deep()
  wide()
}
