// The laws of the package, in terms of what its users can call. This file is only here for its
// proofs, and users can't import it. The few terms that only these laws use are at the end.
part lane_kinds, proofs/listings, proofs/swaps

import ./lanepack { Id, Op, Rewrite, Sequence, is_in_any, is_ranked, on_lane }

type Numbers = Sequence<Int, Int>

// No layer uses a lane twice. Like the next law, this holds of every Sequence, however it was made.
pub proof fn no_layer_uses_a_lane_twice(sequence: Numbers, a: Id, b: Id, lane: Int) {
  require a != b and sequence.uses(a, lane) and sequence.uses(b, lane)
  claim sequence.layer_of(a) != sequence.layer_of(b)

  sequence.layers_are_packed()
}

// An operation is in the first layer, or shares a lane with one in the layer just before its own.
pub proof fn no_operation_could_be_earlier(sequence: Numbers, id: Id) {
  require sequence.has(id)
  claim sequence.layer_of(id) is some(layer)
    and (layer == 0 or any other: Id {
      sequence.precedes(other, id) and sequence.layer_of(other) == layer - 1
    })

  sequence.layers_are_packed()
}

// Every edit claims that an id that has been issued finds what it did before, but for a lane that's
// renamed, or nothing, and that the sequence may issue just the ids that it could before. This
// shows that both cover every id that's in use.
pub proof fn ids_in_use_have_been_issued(sequence: Numbers, id: Id) {
  require sequence.has(id)
  claim sequence.has_issued(id) and sequence.may_issue(id)
}

// The order on each lane settles the layers, whichever edits led to it. So it makes no difference
// in what order independent operations came, or what has been inserted, removed or replaced since.
// And sequences that differ on some lane are never equal.
pub fn same_lanes_make_equal_layers(a: Numbers, b: Numbers) -> Bool {
  claim result == a.has_same_lanes(b)

  proof if a.has_same_layers(b) { a.layers_decide_lanes(b) }
  proof if a.has_same_lanes(b) { a.lanes_decide_layers(b) }
  a == b
}

// Two sequences are equal just when `layers` returns equal lists.
pub fn equality_agrees_with_layers(a: Numbers, b: Numbers) -> Bool {
  claim result

  (left, right) = (a.layers(), b.layers())
  proof listings_agree(a, left, b, right, lane => lane)
  (a == b) == (left == right)
}

// The same goes for `layers_by`, under any order that tells their lanes apart. With the right
// table of ranks, this closure does whatever any without effects could do.
pub fn equality_agrees_with_layers_by(a: Numbers, b: Numbers, ranks: Map<Int, Int>) -> Bool {
  proved require tells_lanes_apart(lane => rank_in(ranks, lane), a)
  claim result

  (left, right) = (ranked_layers(a, ranks), ranked_layers(b, ranks))
  proof listings_agree(a, left, b, right, lane => rank_in(ranks, lane))
  (a == b) == (left == right)
}

// A list's operations can be put in any order that leaves each lane's order alone.
pub fn reordering_is_harmless(ops: [Op<Int, Int>], reordered: [Op<Int, Int>]) -> Bool {
  proved require every lane: Int { on_lane(ops, lane) == on_lane(reordered, lane) }
  claim if succeeds { result }

  same_lanes_make_equal_layers(Numbers.of(ops), Numbers.of(reordered))
}

// Swapping two neighbors that share no lane is one such reordering, and so is any series of swaps.
pub proof fn swap_leaves_lanes_alone(
  before: [Op<Int, Int>],
  a: Op<Int, Int>,
  b: Op<Int, Int>,
  after: [Op<Int, Int>],
  lane: Int,
) {
  require not share_a_lane(a, b)
  claim on_lane(before + [a, b] + after, lane) == on_lane(before + [b, a] + after, lane)
}

// Swapping two neighbors that share no lane leaves every operation in the layer that it had.
pub fn swap_is_harmless(ops: [Op<Int, Int>], at: Size) -> ProofOnly<Bool> {
  require at + 1 < ops.size
  proved require not share_a_lane(ops[at], ops[at + 1])
  claim if succeeds { result }

  var swapped = copy ops
  swapped.swap(at, at + 1)
  (layers, swapped_layers) = (layers_after_appending(ops), layers_after_appending(swapped))
  proof packings_agree(ops, layers, swapped, swapped_layers, at)
  proof_only(every i in 0..ops.size { layers[i] == swapped_layers[partner(i, at)] })
}

// `retain` is only proved for the closures that it's passed. With the right two sets, this one does
// whatever any closure without effects could do.
pub fn retain_goes_by_each_answer(
  edit sequence: Numbers,
  kept: Set<Question>,
  failing: Set<Question>,
) {
  claim fails == any id: Id {
    (old sequence).get(id) is some(op) and failing.has(Question { id, op })
  }

  claim if fails { identical(sequence, old sequence) }
  claim if succeeds {
    every id: Id {
      sequence.has(id) == ((old sequence).get(id) is some(op) and kept.has(Question { id, op }))
    }
  }

  sequence.retain((id, op) => {
    question = Question { id, op }
    if failing.has(question) { fail Objection {} }
    kept.has(question)
  })
}

// This does the same for `runs`.
pub fn runs_go_by_each_answer(
  sequence: Numbers,
  accepted: Set<Question>,
  failing: Set<Question>,
) -> List<List<Id>> {
  claim fails == any id: Id {
    sequence.get(id) is some(op) and failing.has(Question { id, op })
  }

  claim if succeeds {
    sequence.are_runs(result) and every id: Id {
      is_in_any(result, id) == (sequence.get(id) is some(op) and accepted.has(Question { id, op }))
    }
  }

  sequence.runs((id, op) => {
    question = Question { id, op }
    if failing.has(question) { fail Objection {} }
    accepted.has(question)
  })
}

// A list that's accepted gives the same layers as making its replacements one at a time, in any
// order, and none of those is refused. `schedule` lists the rewrites' positions in that order.
pub fn one_at_a_time_is_the_same(
  sequence: Numbers,
  rewrites: [Rewrite<Int, Int>],
  schedule: [Size],
) -> Bool {
  proved require sequence.can_rewrite(rewrites) and schedule.all_distinct(position => position)
  proved require every position: Size { schedule.has(position) == (position < rewrites.size) }
  claim succeeds and result

  // Only the proof uses the plan, which gives an order that both ways keep to.
  _plan = sequence.plan_for(rewrites)
  var together = copy sequence, apart = copy sequence
  _added_together = together.rewrite(copy rewrites)
  proof together.rewrite_keeps_to_plan(sequence, _plan, rewrites, schedule, _added_together)

  var added = List.filled(rewrites.size, List<Id>())
  proof apart.start_keeps_to_plan(sequence, _plan, rewrites, added)
  for done, position in schedule {
    invariant apart.keeps_to_plan(sequence, _plan, rewrites, schedule[..done], added)

    spec (was, was_added) = (apart, added)
    proof apart.is_still_a_block(sequence, _plan, rewrites, schedule[..done], added, position)
    ids = apart.replace(rewrites[position].block, rewrites[position].ops)
    added[position] = ids
    proof apart.replace_keeps_to_plan(
      was, sequence, _plan, rewrites, schedule, done, was_added, added,
    )
  }

  _ids = together.ids()
  proof together.plan_decides_lanes(
    apart, sequence, _plan, rewrites, schedule, _added_together, added, _ids,
  )
  same_lanes_make_equal_layers(together, apart)
}

// Any of the runs that were found can be rewritten together, given replacements on their own lanes.
pub fn runs_can_be_rewritten(
  edit sequence: Numbers,
  runs: [List<Id>],
  rewrites: [Rewrite<Int, Int>],
) -> List<List<Id>> {
  proved require sequence.are_runs(runs) and rewrites.all_distinct(rewrite => rewrite.block)
  proved require every rewrite in rewrites {
    runs.has(rewrite.block) and sequence.stays_on_its_lanes(rewrite)
  }

  claim succeeds and sequence.has_rewritten(old sequence, rewrites, result)

  proof sequence.runs_allow(runs, rewrites)
  sequence.rewrite(copy rewrites)
}

spec fn share_a_lane(a: Op<Int, Int>, b: Op<Int, Int>) -> Bool {
  any lane in a.lanes { b.lanes.has(lane) }
}

fn rank_in(ranks: Map<Int, Int>, lane: Int) -> Int { ranks.get(lane) else 0 }

spec fn tells_lanes_apart(rank: fn(Int) -> Int, sequence: Numbers) -> Bool {
  every a: Int {
    every b: Int {
      if a != b and sequence.has_lane(a) and sequence.has_lane(b) { rank(a) != rank(b) }
    }
  }
}

// What `retain` or `runs` asks its closure about.
pub data Question { id: Id, op: Op<Int, Int> }

pub data Objection {}
