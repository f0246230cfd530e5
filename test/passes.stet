// Finds runs and applies rewrites on long sequences, in shapes that would take hours if either call
// did work for each block across its span, or for each slot that the sequence had ever used.
import lanepack { Id, Op, Rewrite, Sequence }
import ./stages { Wrong, check, timed, timed_under_limit }

const count = 1_000_000

type Numbers = Sequence<Int, Int>

fn on(lanes: [Int]) -> Op<Int, Int> { Op { value: 0, lanes: copy lanes } }

fn split_every_gate() {
  var sequence = Numbers.new()
  for i in 0..200_000 { _ = sequence.append(i, [i % 20, (i + 1) % 20]) }
  runs = sequence.runs((_, _) => true)
  check(runs.size == 200_000 and runs.all(run => run.size == 1), "each gate is a run")
  _ = sequence.rewrite(runs.map(run => {
    [x, y] = sequence.get(run[0])?.lanes else fail Wrong { what: "a gate has two lanes" }
    Rewrite { block: run, ops: [on([y]), on([x, y]), on([y])] }
  }))

  check(sequence.size() == 600_000 and sequence.depth() == 400_001, "each gate is split in three")
}

// Each block has an operation in the first layer, and one that's far along a chain.
fn long_blocks() {
  var sequence = Numbers.new()
  rewrites = List.filled_by(count / 2, i => Rewrite {
    block: [sequence.append(i, [i]), sequence.append(i, [-1])],
    ops: [on([i, -1])],
  })

  timed("long blocks", () => { _ = sequence.rewrite(rewrites.reversed()) })
  check(sequence.size() == count / 2 and sequence.depth() == count / 2, "the blocks make a chain")
}

// Each block is first on its own lane, and second on the next block's.
fn one_long_tangle() {
  var sequence = Numbers.new()
  firsts = List.filled_by(count / 2, i => sequence.append(i, [i]))
  rewrites = List.filled_by(count / 2, i => Rewrite<Int, Int> {
    block: [firsts[i], sequence.append(i, [(i + 1) % firsts.size])],
    ops: [],
  })

  var tangled = List<Size>()
  timed("one long tangle", () => {
    _ = sequence.rewrite(rewrites) catch :tangled(positions) { tangled = positions }
  })

  check(tangled.sorted() == List.filled_by(count / 2, i => Size(i)), "every block is in the tangle")
  check(sequence.size() == count, "a refusal removes nothing")
}

fn deep() {
  var sequence = Numbers.new(), runs = List<List<Id>>(), is_interrupted = false
  ids = List.filled_by(count, i => sequence.append(i, [0]))
  timed("deep: refuse the two ends", () => {
    _ = sequence.rewrite([
      Rewrite { block: [ids[0], ids[count - 1]], ops: [] },
    ]) catch :refused_alone(0, :interrupted_by(_)) {
      is_interrupted = true
    }
  })

  check(is_interrupted, "the rest is in the way")
  timed("deep: find the runs", () => { runs = sequence.runs((_, _) => true) })
  check(runs == [ids], "the chain is one run")
  timed("deep: fuse the run", () => {
    _ = sequence.rewrite([Rewrite { block: ids, ops: [on([0])] }])
  })

  timed("deep: make 100,000 passes over what's left", () => {
    for _ in 0..100_000 {
      _ = sequence.rewrite(sequence
        .runs((_, _) => true)
        .map(run => Rewrite { block: run, ops: [on([0])] }))
    }
  })

  check(sequence.size() == 1, "one operation is left")
}

fn wide() {
  var sequence = Numbers.new(), is_shared = false
  every_lane = List.filled_by(count, lane => lane)
  id = sequence.append(0, every_lane)
  timed("wide: refuse it in many blocks", () => {
    _ = sequence.rewrite(List.filled(count, Rewrite<Int, Int> {
      block: [id],
      ops: [],
    })) catch :shared_op(_, _, _) {
      is_shared = true
    }
  })

  check(is_shared, "the blocks share it")
  timed("wide: name it many times, and split it by lane", () => {
    _ = sequence.rewrite([
      Rewrite { block: List.filled(count, id), ops: every_lane.map(lane => on([lane])) },
    ])
  })

  _ = sequence.append(0, every_lane)
  timed("wide: find the runs", () => {
    check(sequence.runs((_, _) => true).size == count + 1, "each operation is a run")
  })
}

fn main() {
  timed_under_limit("split every gate", split_every_gate)
  long_blocks()
  one_long_tangle()
  deep()
  wide()
}
