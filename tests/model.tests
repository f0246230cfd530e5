// Tries generated edits on a Sequence and the plain version together, by way of pair.tests.
import lanepack { Id, Sequence }
import random
import ./pair { Edit, Lanes, Pair, Pick }
import ./plain { Item, Lane, PlainRewrite, lane_count, share_a_lane }

// This doesn't rely on the plain version, which could share a mistake about where an edit goes.
fn keeps_order(before: Sequence<Int, Lane>, step: Edit, after: Sequence<Int, Lane>) -> Bool {
  before.lanes().all(lane => {
    name = match step {
      :rename_lane(old_name, new_name) if lane == old_name and before.lane_size(new_name) == 0 =>
        new_name
      else => lane
    }

    before.lane(lane).filter(id => after.has(id)) == after.lane(name).filter(id => before.has(id))
  })
}

// The plain version is slow, and a fault shows after a few edits as well as after many.
type Start = List<Lanes> where it.size <= 16
type Edits = List<Edit> where it.size <= 24

test "it agrees with the plain version after every edit" (start: Start, edits: Edits) {
  var pair = Pair.of(start)
  for step in edits {
    before = copy pair.real
    pair.apply(step)
    pair.compare()
    expect keeps_order(before, step, pair.real)
    expect pair.real == Sequence.of(pair.plain.items)
    expect (pair.real == before) == (pair.real.layers() == before.layers())
  }

  for item in pair.plain.items { pair.compare_reach(item.value) }
}

// With so few ranks, lanes often tie.
type Rank = Int where 0 <= it < lane_count

test "a listing is the plain version's, but for ties" (
  start: Start,
  edits: Edits,
  drawn: [Rank; lane_count],
) {
  var pair = Pair.of(start)
  for step in edits { pair.apply(step) }

  strict = List.filled_by(lane_count, lane => drawn[lane] * lane_count + lane)
  expected = pair.plain.listing(strict)
  expect pair.real.layers_by(lane => strict[lane]) == expected
  expect Sequence.of(pair.plain.items).layers_by(lane => strict[lane]) == expected
  expect pair.real.layers_by(lane => lane) == pair.real.layers()

  tied = pair.real.layers_by(lane => drawn[lane])
  expect tied.all(items => items.map(item => drawn[item.lanes[0]]).is_sorted())
  expect tied.map(items => items.sorted_by(item => strict[item.lanes[0]])) == expected
}

// Whether one sequence takes none of these ids for its own.
fn knows_none(sequence: Sequence<Int, Lane>, ids: [Id]) -> Bool {
  ids.all(id => not sequence.has(id))
}

test "a sequence and its extracts never share an id" (start: Start, pick: Pick, edits: Edits) {
  var pair = Pair.of(start)
  value = pair.picked_value(pick) else return
  var extracted = pair.real.extract(pair.ids[value])
  inner = extracted.extract(extracted.ids()[0])
  for step in edits {
    pair.apply(step)
    _ = extracted.append(-1, [0])
    expect knows_none(extracted, pair.ids) and knows_none(inner, pair.ids + extracted.ids())
    expect knows_none(pair.real, extracted.ids() + inner.ids())
  }
}

type ShortStart = List<Lanes> where it.size <= 6

// The edits above pick at most four operations, and seldom ones that are far apart.
test "every subset is replaced or refused as in the plain version" (start: ShortStart, new: Lanes) {
  whole = Pair.of(start)
  values = whole.plain.items.map(item => item.value)
  for subset in 0..(1 << values.size) {
    var pair = copy whole
    pair.replace(values.filter(value => ((subset >> value) & 1) == 1), pair.new_items([new]))
    expect pair.real.layers() == Sequence.of(pair.plain.items).layers()
  }
}

test "the runs are the plain version's, whatever is rejected" (start: Start, rejected: List<Pick>) {
  pair = Pair.of(start)
  pair.compare_runs(pair.picked_values(rejected))
}

// Any value that has been used may be in a block, and a replacement may have any lanes, or none.
type Few<T> = List<T> where it.size <= 3

test "a list is only refused for a true reason" (
  start: Start,
  removed: Pick,
  drawn: Few<(Few<Pick>, Few<Few<Lane>>)>,
) {
  var pair = Pair.of(start + [:one(0)]), rewrites = List<PlainRewrite>()
  pair.apply(:remove(removed))
  for (picks, all_lanes) in drawn {
    first = pair.ids.size + rewrites.sum(rewrite => rewrite.new.size)
    rewrites.push(PlainRewrite {
      block: picks.map(pick => Int(pick) % pair.ids.size),
      new: List.filled_by(all_lanes.size, at => Item { value: first + at, lanes: all_lanes[at] }),
    })
  }

  _ = pair.rewrite(rewrites)
  pair.compare()
}

test "any of the runs can be rewritten together" (start: Start, rejected: List<Pick>, seed: u64) {
  var pair = Pair.of(start), rewrites = List<PlainRewrite>(), rng = random.new(seed)
  values = pair.picked_values(rejected)
  takes_all = rng.below(2) == 0
  for run in pair.real.runs((_, op) => not values.has(op.value)) {
    if takes_all or rng.below(2) == 0 {
      pair.add_rewrite(edit rewrites, pair.values(run), few_lanes(edit rng))
    }
  }

  expect pair.rewrite(rewrites)
  pair.compare()
}

// Blocks of up to three operations that don't overlap, so that only their order can be at fault.
fn random_rewrites(pair: Pair, edit rng: random.Rng) -> List<PlainRewrite> {
  var rewrites = List<PlainRewrite>(), values = pair.plain.items.map(item => item.value)
  rng.shuffle(edit values)
  for block in values.chunks(1 + rng.below(3)).list().first_items(2 + rng.below(3)) {
    pair.add_rewrite(edit rewrites, block, few_lanes(edit rng))
  }

  rewrites
}

// Generated picks seldom make a tangle, or several scattered blocks that are accepted.
test "a list does what its replacements do one at a time, in any order" {
  var rng = random.new(1), accepted = 0, tangled = 0
  for _ in 0..1000 {
    var pair = Pair.of(List.filled_by(4 + rng.below(8), _ => random_lanes(edit rng)))
    var rewrites = random_rewrites(pair, edit rng), one_by_one = copy pair.real
    if rewrites.all(rewrite => pair.plain.intruders(rewrite.block).is_empty()) {
      tangled += Int(pair.plain.is_tangled(rewrites))
    }

    if pair.rewrite(rewrites) {
      accepted += 1
      rng.shuffle(edit rewrites)
      for rewrite in rewrites {
        _ = one_by_one.replace(pair.ids_of(rewrite.block), rewrite.new)
      }
    }

    expect pair.real == one_by_one
    pair.compare_layers()
  }

  // These show that the test reaches both outcomes.
  expect accepted >= 200 and tangled >= 20
}

fn few_lanes(edit rng: random.Rng) -> List<Lanes> {
  List.filled_by(rng.below(4), _ => random_lanes(edit rng))
}

fn random_lanes(edit rng: random.Rng) -> Lanes {
  (a, b) = (rng.below(lane_count), rng.below(lane_count))
  if rng.below(3) == 0 { :two(a, b) } else { :one(a) }
}

// Generated lists of edits are short, and their picks lean toward the first few operations.
test "it agrees with the plain version over many edits" {
  var pair = Pair.of([]), rng = random.new(each(u64(1), 2, 3))
  for _ in 0..300 {
    picks = List.filled_by(2, _ => u8(rng.below(256)))
    all_lanes = List.filled_by(2, _ => random_lanes(edit rng))
    before = copy pair.real
    step: Edit = match rng.below(5) {
      0 => :append(all_lanes[0])
      1 => :insert_all(picks[0], all_lanes)
      2 => :insert_after(picks[0], all_lanes[0])
      3 => :remove_all(picks)
      else => :replace(picks, all_lanes)
    }

    pair.apply(step)
    expect keeps_order(before, step, pair.real)
  }

  pair.compare()
}

// Generated edits soon use every name, and then no lane can be renamed. Here one is kept spare.
test "edits go on as in the plain version after each of many renames" {
  var pair = Pair.of([]), rng = random.new(each(u64(1), 2, 3))
  var spare: Lane = 0, renamed = 0
  for _ in 0..100 {
    names = List.filled_by(lane_count, lane => Lane(lane)).filter(lane => lane != spare)
    (a, b) = (names[rng.below(names.size)], names[rng.below(names.size)])
    pick = u8(rng.below(256))
    pair.apply(match rng.below(5) {
      0 => :append(:two(a, b))
      1 => :insert(pick, :three(a, b, a))
      2 => :remove(pick)
      3 => :replace([pick], [:one(a), :two(b, a)])
      else => :rewrite([([pick], [:two(a, b)])])
    })

    old_name = names[rng.below(names.size)]
    renamed += Int(pair.plain.can_rename(old_name, spare))
    pair.apply(:rename_lane(old_name, spare))
    spare = old_name
    pair.compare()
  }

  expect renamed >= 75
}

test "swapping independent neighbors leaves the layers equal" (all_lanes: List<Lanes>, seed: u64) {
  items = List.filled_by(all_lanes.size, value => Item { value, lanes: all_lanes[value].list() })
  if items.size < 2 { return }

  var swapped = copy items, rng = random.new(seed)
  for _ in 0..10 * items.size {
    at = rng.below(items.size - 1)
    if not share_a_lane(swapped[at], swapped[at + 1]) { swapped.swap(at, at + 1) }
  }

  expect Sequence.of(swapped).layers() == Sequence.of(items).layers()
  expect Sequence.of(swapped) == Sequence.of(items)
}
