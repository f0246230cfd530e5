// The laws of the package, in terms of what its users can call. This file is only here for its
// proofs, and users can't import it.
part proofs/proved

import ./lanepack { Id, Op, Rewrite, Sequence, is_in_any, is_ranked, on_lane }

type Numbers = Sequence<Int, Int>

// No layer uses a lane twice. Like the next law, this holds of every Sequence, however it was made.
pub proof fn no_layer_uses_a_lane_twice(sequence: Numbers, a: Id, b: Id, lane: Int) {
  require a != b and sequence.uses(a, lane) and sequence.uses(b, lane)
  claim sequence.layer_of(a) != sequence.layer_of(b)

  sequence.layers_are_packed()
}

// An operation is in the first layer, or shares a lane with one in the layer just before its own.
pub proof fn no_operation_could_be_earlier(sequence: Numbers, id: Id) {
  require sequence.has(id)
  claim sequence.layer_of(id) is some(layer)
    and (layer == 0 or any other: Id {
      sequence.precedes(other, id) and sequence.layer_of(other) == layer - 1
    })

  sequence.layers_are_packed()
}

// Every edit claims that an id that has been issued finds what it did before, but for a lane that's
// renamed, or nothing, and that the sequence may issue just the ids that it could before. This
// shows that both cover every id that's in use.
pub proof fn ids_in_use_have_been_issued(sequence: Numbers, id: Id) {
  require sequence.has(id)
  claim sequence.has_issued(id) and sequence.may_issue(id)
}

// The order on each lane settles the layers, whichever edits led to it. So it makes no difference
// in what order independent operations came, or what has been inserted, removed or replaced since.
// And sequences that differ on some lane are never equal.
pub fn same_lanes_make_equal_layers(a: Numbers, b: Numbers) -> Bool {
  claim result == a.has_same_lanes(b)

  proof if a.has_same_layers(b) { a.layers_decide_lanes(b) }
  proof if a.has_same_lanes(b) { a.lanes_decide_layers(b) }
  a == b
}

// Two sequences are equal just when `layers` returns equal lists.
pub fn equality_agrees_with_layers(a: Numbers, b: Numbers) -> Bool {
  claim result

  (left, right) = (a.layers(), b.layers())
  proof listings_agree(a, left, b, right, lane => lane)
  (a == b) == (left == right)
}

// The same goes for `layers_by`, under any order that tells their lanes apart. With the right
// table of ranks, this closure does whatever any without effects could do.
pub fn equality_agrees_with_layers_by(a: Numbers, b: Numbers, ranks: Map<Int, Int>) -> Bool {
  proved require tells_lanes_apart(lane => rank_in(ranks, lane), a)
  claim result

  (left, right) = (ranked_layers(a, ranks), ranked_layers(b, ranks))
  proof listings_agree(a, left, b, right, lane => rank_in(ranks, lane))
  (a == b) == (left == right)
}

fn ranked_layers(sequence: Numbers, ranks: Map<Int, Int>) -> Listing {
  claim is_listing(sequence, result)
    and every ops in result { is_ranked(ops, lane => rank_in(ranks, lane)) }

  sequence.layers_by(lane => rank_in(ranks, lane))
}

fn rank_in(ranks: Map<Int, Int>, lane: Int) -> Int { ranks.get(lane) else 0 }

spec fn tells_lanes_apart(rank: fn(Int) -> Int, sequence: Numbers) -> Bool {
  every a: Int {
    every b: Int {
      if a != b and sequence.has_lane(a) and sequence.has_lane(b) { rank(a) != rank(b) }
    }
  }
}

// A list's operations can be put in any order that leaves each lane's order alone.
pub fn reordering_is_harmless(ops: [Op<Int, Int>], reordered: [Op<Int, Int>]) -> Bool {
  proved require every lane: Int { on_lane(ops, lane) == on_lane(reordered, lane) }
  claim if succeeds { result }

  same_lanes_make_equal_layers(Numbers.of(ops), Numbers.of(reordered))
}

// Swapping two neighbors that share no lane is one such reordering, and so is any series of swaps.
pub proof fn swap_leaves_lanes_alone(
  before: [Op<Int, Int>],
  a: Op<Int, Int>,
  b: Op<Int, Int>,
  after: [Op<Int, Int>],
  lane: Int,
) {
  require not share_a_lane(a, b)
  claim on_lane(before + [a, b] + after, lane) == on_lane(before + [b, a] + after, lane)
}

// Swapping two neighbors that share no lane leaves every operation in the layer that it had.
pub fn swap_is_harmless(ops: [Op<Int, Int>], at: Size) -> ProofOnly<Bool> {
  require at + 1 < ops.size
  proved require not share_a_lane(ops[at], ops[at + 1])
  claim if succeeds { result }

  var swapped = copy ops
  swapped.swap(at, at + 1)
  (layers, swapped_layers) = (layers_after_appending(ops), layers_after_appending(swapped))
  proof packings_agree(ops, layers, swapped, swapped_layers, at)
  proof_only(every i in 0..ops.size { layers[i] == swapped_layers[partner(i, at)] })
}

// Appends operations to an empty sequence, and then reads the layer of each.
fn layers_after_appending(ops: [Op<Int, Int>]) -> List<Int> {
  claim fails == ops.any(op => op.lanes.is_empty())
  claim if succeeds { is_packing(ops, result) }

  var sequence = Numbers.new(), ids = List<Id>()
  for done, op in ops {
    invariant ids.size == done and every i in 0..done { not ops[i].lanes.is_empty() }
    invariant every i, id in ids { sequence.get(id) is some(own) and own.lanes == ops[i].lanes }
    invariant every id: Id { sequence.has(id) == ids.has(id) }
    invariant every j in 0..done {
      every i in 0..j {
        if share_a_lane(ops[i], ops[j]) { sequence.level(ids[i]) < sequence.level(ids[j]) }
      }
    }

    id = sequence.append(op.value, op.lanes)
    proof sequence.layers_are_packed()
    ids.push(id)
  }

  proof sequence.layers_are_packed()
  prove every j in 0..ops.size {
    sequence.level(ids[j]) == 0 or any i in 0..j {
      share_a_lane(ops[i], ops[j]) and sequence.level(ids[i]) == sequence.level(ids[j]) - 1
    }
  }

  ids.map(id => Int(sequence.layer_of(id) else panic("nothing was removed")))
}

spec fn share_a_lane(a: Op<Int, Int>, b: Op<Int, Int>) -> Bool {
  any lane in a.lanes { b.lanes.has(lane) }
}

// Whether each operation has the earliest layer that those before it in the list allow.
spec fn is_packing(ops: [Op<Int, Int>], layers: [Int]) -> Bool {
  layers.size == ops.size and every j in 0..ops.size {
    layers[j] >= 0
      and (every i in 0..j {
        if share_a_lane(ops[i], ops[j]) { layers[i] < layers[j] }
      })
      and (layers[j] == 0
        or any i in 0..j { share_a_lane(ops[i], ops[j]) and layers[i] == layers[j] - 1 })
  }
}

// Where an item goes when those at `at` and `at + 1` are swapped.
spec fn partner(i: Int, at: Int) -> Int {
  if i == at { at + 1 } else if i == at + 1 { at } else { i }
}

proof fn packings_agree(
  ops: [Op<Int, Int>],
  layers: [Int],
  swapped: [Op<Int, Int>],
  swapped_layers: [Int],
  at: Int,
) {
  require 0 <= at < ops.size - 1 and not share_a_lane(ops[at], ops[at + 1])
  require swapped.size == ops.size and every i in 0..ops.size { swapped[partner(i, at)] == ops[i] }
  require is_packing(ops, layers) and is_packing(swapped, swapped_layers)
  claim every i in 0..ops.size { layers[i] == swapped_layers[partner(i, at)] }

  // By induction along each list, neither packing puts an operation later than the other does.
  prove every j in 0..ops.size { layers[j] <= swapped_layers[partner(j, at)] }

  // This is the same argument from the other side.
  prove every j in 0..ops.size { swapped_layers[j] <= layers[partner(j, at)] }
}

// What `retain` or `runs` asks its closure about.
pub data Question { id: Id, op: Op<Int, Int> }

pub data Objection {}

// `retain` is only proved for the closures that it's passed. With the right two sets, this one does
// whatever any closure without effects could do.
pub fn retain_goes_by_each_answer(
  edit sequence: Numbers,
  kept: Set<Question>,
  failing: Set<Question>,
) {
  claim fails == any id: Id {
    (old sequence).get(id) is some(op) and failing.has(Question { id, op })
  }

  claim if fails { identical(sequence, old sequence) }
  claim if succeeds {
    every id: Id {
      sequence.has(id) == ((old sequence).get(id) is some(op) and kept.has(Question { id, op }))
    }
  }

  sequence.retain((id, op) => {
    question = Question { id, op }
    if failing.has(question) { fail Objection {} }
    kept.has(question)
  })
}

// This does the same for `runs`.
pub fn runs_go_by_each_answer(
  sequence: Numbers,
  accepted: Set<Question>,
  failing: Set<Question>,
) -> List<List<Id>> {
  claim fails == any id: Id {
    sequence.get(id) is some(op) and failing.has(Question { id, op })
  }

  claim if succeeds {
    sequence.are_runs(result) and every id: Id {
      is_in_any(result, id) == (sequence.get(id) is some(op) and accepted.has(Question { id, op }))
    }
  }

  sequence.runs((id, op) => {
    question = Question { id, op }
    if failing.has(question) { fail Objection {} }
    accepted.has(question)
  })
}

// A list that's accepted gives the same layers as making its replacements one at a time, in any
// order, and none of those is refused. `schedule` lists the rewrites' positions in that order.
pub fn one_at_a_time_is_the_same(
  sequence: Numbers,
  rewrites: [Rewrite<Int, Int>],
  schedule: [Size],
) -> Bool {
  proved require sequence.can_rewrite(rewrites) and schedule.all_distinct(position => position)
  proved require every position: Size { schedule.has(position) == (position < rewrites.size) }
  claim succeeds and result

  // Only the proof uses the plan, which gives an order that both ways keep to.
  _plan = sequence.plan_for(rewrites)
  var together = copy sequence, apart = copy sequence
  _added_together = together.rewrite(copy rewrites)
  proof together.rewrite_keeps_to_plan(sequence, _plan, rewrites, schedule, _added_together)

  var added = List.filled(rewrites.size, List<Id>())
  proof apart.start_keeps_to_plan(sequence, _plan, rewrites, added)
  for done, position in schedule {
    invariant apart.keeps_to_plan(sequence, _plan, rewrites, schedule[..done], added)

    spec (was, was_added) = (apart, added)
    proof apart.is_still_a_block(sequence, _plan, rewrites, schedule[..done], added, position)
    ids = apart.replace(rewrites[position].block, rewrites[position].ops)
    added[position] = ids
    proof apart.replace_keeps_to_plan(
      was, sequence, _plan, rewrites, schedule, done, was_added, added,
    )
  }

  _ids = together.ids()
  proof together.plan_decides_lanes(
    apart, sequence, _plan, rewrites, schedule, _added_together, added, _ids,
  )
  same_lanes_make_equal_layers(together, apart)
}

// Any of the runs that were found can be rewritten together, given replacements on their own lanes.
pub fn runs_can_be_rewritten(
  edit sequence: Numbers,
  runs: [List<Id>],
  rewrites: [Rewrite<Int, Int>],
) -> List<List<Id>> {
  proved require sequence.are_runs(runs) and rewrites.all_distinct(rewrite => rewrite.block)
  proved require every rewrite in rewrites {
    runs.has(rewrite.block) and sequence.stays_on_its_lanes(rewrite)
  }

  claim succeeds and sequence.has_rewritten(old sequence, rewrites, result)

  proof sequence.runs_allow(runs, rewrites)
  sequence.rewrite(copy rewrites)
}

pub type Two = a | b
pub type Three = a | b | c
pub type Four = a | b | c | d
pub type Five = a | b | c | d | e
pub type Six = a | b | c | d | e | f
pub type Seven = a | b | c | d | e | f | g
pub type Eight = a | b | c | d | e | f | g | h
pub type Register = Int where 0 <= it < 64

// A generic function is proved afresh for each type that it's called with, and a proof that's found
// for one may not be for another. These have every call's claims proved for each kind of lane that
// README.md says is checked.
pub fn check_two_cases(lane: Two) { call_everything(lane) }
pub fn check_three_cases(lane: Three) { call_everything(lane) }
pub fn check_four_cases(lane: Four) { call_everything(lane) }
pub fn check_five_cases(lane: Five) { call_everything(lane) }
pub fn check_six_cases(lane: Six) { call_everything(lane) }
pub fn check_seven_cases(lane: Seven) { call_everything(lane) }
pub fn check_eight_cases(lane: Eight) { call_everything(lane) }
pub fn check_bool(lane: Bool) { _ = call_everything(lane).layers() }
pub fn check_u8(lane: u8) { _ = call_everything(lane).layers() }
pub fn check_u32(lane: u32) { _ = call_everything(lane).layers() }
pub fn check_register(lane: Register) { _ = call_everything(lane).layers() }
pub fn check_int(lane: Int) { _ = call_everything(lane).layers() }
pub fn check_text(lane: Text) { _ = call_everything(lane).layers() }

// Makes every call that any lane allows, directly or through another.
fn call_everything<Lane: Key + Copy + Owned>(lane: Lane) -> ignorable Sequence<Text, Lane> {
  ops: List<Op<Text, Lane>> = [Op { value: "p", lanes: [lane] }]
  var song = Sequence.of(ops)
  id = song.append("q", [lane])
  _ = song.insert_before(id, "r", [lane])
  _ = song.insert_after(id, "s", [lane])
  _ = (song.size(), song.lanes(), song.lane(lane), song.at(0, lane), song.position(id, lane))
  _ = (song.first(lane), song.last(lane), song.next(id, lane), song.previous(id, lane))
  _ = (song.dependents(id), song.extract(id) == song)
  _ = song.layers_by(other => other != lane)
  song.rename_lane(lane, lane)
  runs = song.runs((_, op) => op.value == "p")
  _ = song.rewrite(runs.map(run => Rewrite { block: run, ops }))
  _ = song.replace([id], ops)
  song.retain((_, op) => op.value == "p")
  song.remove_all([id])
  song.remove(id)
  song
}
