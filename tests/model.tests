// Makes the same edits to a Sequence and to the plain version, and compares all that can be read.
import lanepack { Id, Refusal, Rewrite, RewriteRefusal, Sequence }
import random
import ./plain { Item, Lane, Plain, PlainRewrite, lane_count, share_a_lane }

// A lane may come up more than once.
type Lanes = one(Lane) | two(Lane, Lane) | three(Lane, Lane, Lane)

// Chooses one of the things that there are by then, such as a layer or an operation.
type Pick = u8

type Edit =
  | append(Lanes)
  | insert(Pick, Lanes)
  | insert_before(Pick, Lanes)
  | insert_after(Pick, Lanes)
  | insert_all(Pick, List<Lanes>)
  | remove(Pick)
  | remove_all(List<Pick>)
  | retain_unless_on(Lane)
  | replace(List<Pick>, List<Lanes>)
  | rewrite(List<(List<Pick>, List<Lanes>)>)
  | rename_lane(Lane, Lane)

// An operation's value is its position in `ids`, which keeps the ids of removed operations too.
type Pair { real: Sequence<Int, Lane>, plain: Plain = Plain {}, ids: List<Id> = [] }

fn Lanes.list(self) -> List<Lane> {
  match self {
    :one(a) => [a]
    :two(a, b) => [a, b]
    :three(a, b, c) => [a, b, c]
  }
}

fn Pair.apply(edit self, step: Edit) {
  match step {
    :append(lanes) => {
      item = @new_items([lanes])[0]
      @ids.push(@real.append(item.value, item.lanes))
      @plain.items.push(item)
    }
    :insert(pick, lanes) => {
      (layer, item) = (@picked_layer(pick), @new_items([lanes])[0])
      @ids.push(@real.insert(layer, item.value, item.lanes))
      @plain.insert(layer, [item])
    }
    :insert_before(pick, lanes) => if @picked_value(pick) is some(anchor) {
      item = @new_items([lanes])[0]
      @ids.push(@real.insert_before(@ids[anchor], item.value, item.lanes))
      @plain.insert(@plain.layers()[anchor], [item])
    }
    :insert_after(pick, lanes) => if @picked_value(pick) is some(anchor) {
      item = @new_items([lanes])[0]
      @ids.push(@real.insert_after(@ids[anchor], item.value, item.lanes))
      @plain.insert(@plain.layers()[anchor] + 1, [item])
    }
    :insert_all(pick, all_lanes) => {
      (layer, items) = (@picked_layer(pick), @new_items(all_lanes.first_items(4)))
      @ids.append(@real.insert_all(layer, items))
      @plain.insert(layer, items)
    }
    :remove(pick) => if @picked_value(pick) is some(value) {
      expect @real.remove(@ids[value]) == @plain.items.first_where(item => item.value == value)
      @plain.remove([value])
    }
    :remove_all(picks) => {
      values = @picked_values(picks)
      @real.remove_all(values.map(value => @ids[value]))
      @plain.remove(values)
    }
    :retain_unless_on(lane) => {
      @real.retain((id, op) => {
        expect id == @ids[op.value]
        op.lanes[0] != lane
      })

      @plain.items.retain(item => item.lanes[0] != lane)
    }
    :replace(picks, all_lanes) => {
      @replace(@picked_values(picks), @new_items(all_lanes.first_items(4)))
    }
    :rewrite(drawn) => {
      var rewrites = List<PlainRewrite>()
      for (picks, all_lanes) in drawn.first_items(3) {
        @add_rewrite(edit rewrites, @picked_values(picks), all_lanes.first_items(3))
      }

      _ = @rewrite(rewrites)
    }
    :rename_lane(old_name, new_name) => @rename_lane(old_name, new_name)
  }
}

fn Pair.rename_lane(edit self, old_name: Lane, new_name: Lane) {
  @real.rename_lane(old_name, new_name) catch refusal {
    expect not @plain.can_rename(old_name, new_name)
    expect refusal
      == if @plain.uses(old_name) { :name_taken(new_name) } else { :unknown_lane(old_name) }
    return
  }

  expect @plain.can_rename(old_name, new_name)
  @plain.rename_lane(old_name, new_name)
}

fn Pair.replace(edit self, block: [Int], items: [Item]) {
  (ids, intruders) = (block.map(value => @ids[value]), @plain.intruders(block))
  added = @real.replace(ids, items) catch refusal {
    if refusal is :interrupted_by(id) {
      expect intruders.has(@values([id])[0])
    } else {
      expect refusal is :empty_block and block.is_empty()
    }

    return
  }

  expect intruders.is_empty()
  @ids.append(added)
  @plain.replace(block, items)
}

// Returns whether the list was accepted. The plain version makes one replacement at a time.
fn Pair.rewrite(edit self, rewrites: [PlainRewrite]) -> Bool {
  by_ids = rewrites.map(rewrite => Rewrite { block: @ids_of(rewrite.block), ops: rewrite.new })
  added = @real.rewrite(by_ids) catch refusal {
    expect @is_true(refusal, rewrites) and not @plain.can_rewrite(rewrites)
    return false
  }

  expect @plain.can_rewrite(rewrites)
  expect added.map(ids => @values(ids))
    == rewrites.map(rewrite => rewrite.new.map(item => item.value))
  @ids.append(added.flatten())
  for rewrite in rewrites { @plain.replace(rewrite.block, rewrite.new) }
  true
}

fn Pair.is_true(self, refusal: RewriteRefusal<Lane>, rewrites: [PlainRewrite]) -> Bool {
  match refusal {
    :refused_alone(at, :empty_block) => rewrites[at].block.is_empty()
    :refused_alone(at, :no_lanes) => rewrites[at].new.any(item => item.lanes.is_empty())
    :refused_alone(at, :unknown_id(id)) => @ids_of(rewrites[at].block).has(id) and not @real.has(id)
    :refused_alone(at, :interrupted_by(id)) => @ids_of(@plain.intruders(rewrites[at].block)).has(id)
    :foreign_lane(at, lane) => {
      rewrites[at].new.any(item => item.lanes.has(lane))
        and not @plain.lanes_of(rewrites[at].block).has(lane)
    }
    :shared_op(first, second, id) => {
      first < second and [first, second].all(at => @ids_of(rewrites[at].block).has(id))
    }
    :tangled(positions) => {
      blocks = positions.map(at => rewrites[at].block)
      positions.size >= 2
        and Set.of(positions).size == positions.size
        and every at, block in blocks { @plain.comes_before(blocks[(at + 1) % blocks.size], block) }
    }
  }
}

// The replacements are moved onto the block's own lanes, since few lists would be accepted
// otherwise.
fn Pair.add_rewrite(self, edit rewrites: List<PlainRewrite>, block: [Int], all_lanes: [Lanes]) {
  own = @plain.lanes_of(block)
  var new = @new_items(all_lanes)
  for edit item in new {
    item.value += rewrites.sum(rewrite => rewrite.new.size)
    if not own.is_empty() { item.lanes = item.lanes.map(lane => own[lane % own.size]) }
  }

  rewrites.push(PlainRewrite { block, new })
}

fn Pair.ids_of(self, values: [Int]) -> List<Id> { values.map(value => @ids[value]) }

fn Pair.new_items(self, all_lanes: [Lanes]) -> List<Item> {
  List.filled_by(all_lanes.size, at => Item { value: @ids.size + at, lanes: all_lanes[at].list() })
}

// This may be past the last layer.
fn Pair.picked_layer(self, pick: Pick) -> Size { Int(pick) % (@real.depth() + 2) }

fn Pair.picked_value(self, pick: Pick) -> Int? {
  if @plain.items.is_empty() { none } else { @plain.items[Int(pick) % @plain.items.size].value }
}

fn Pair.picked_values(self, picks: [Pick]) -> List<Int> {
  picks.first_items(4).filter_map(pick => @picked_value(pick))
}

fn Pair.values(self, ids: [Id]) -> List<Int> {
  ids.map(id => @real.get(id)?.value else panic("an id that was just returned finds nothing"))
}

fn Pair.compare_layers(self) {
  layers = @plain.layers()
  expect @real.size() == @plain.items.size
  expect @real.depth() == (layers.values().max() else -1) + 1
  for value, id in @ids {
    expect @real.get(id) == @plain.items.first_where(item => item.value == value)
    expect @real.has(id) == layers.has(value) and @real.layer_of(id) == layers.get(value)
  }

  for layer in -1..=@real.depth() {
    expected = layers.filter((_, own) => own == layer).keys()
    expect @values(@real.layer(layer)).sorted() == expected.sorted()
  }

  in_order = @values(@real.ids())
  expect in_order.sorted() == layers.keys().sorted()
  expect in_order.map(value => layers[value]).is_sorted()
}

fn Pair.compare_lane(self, lane: Lane) {
  layers = @plain.layers()
  row = @plain.items.filter(item => item.lanes.has(lane)).map(item => item.value)
  ids = row.map(value => @ids[value])
  expect @real.lane(lane) == ids and @real.lane_size(lane) == ids.size
  expect @real.lanes().count(used => used == lane) == Int(not row.is_empty())
  expect @real.first(lane) == ids.first() and @real.last(lane) == ids.last()
  for position in -1..=ids.size { expect @real.nth(lane, position) == ids.get(position) }
  for layer in -1..=@real.depth() {
    found = row.first_where(value => layers[value] == layer)
    expect @real.at(layer, lane) == found.map(value => @ids[value])
  }

  for value, id in @ids {
    expect @real.position(id, lane) == row.find(value)
    if layers.get(value) is some(layer) {
      next = row.first_where(other => layers[other] > layer)
      previous = row.last_where(other => layers[other] < layer)
      expect @real.next(id, lane) == next.map(other => @ids[other])
      expect @real.previous(id, lane) == previous.map(other => @ids[other])
    } else {
      expect @real.next(id, lane) fails :unknown_id(named) and named == id
      expect @real.previous(id, lane) fails :unknown_id(named) and named == id
    }
  }
}

fn Pair.compare_reach(self, value: Int) {
  (id, layers) = (@ids[value], @plain.layers())
  (earlier, later) = (@values(@real.dependencies(id)), @values(@real.dependents(id)))
  expect earlier.sorted() == @plain.dependencies([value]).sorted()
  expect later.sorted() == @plain.dependents([value]).sorted()
  expect (earlier + [value] + later).map(each => layers[each]).is_sorted()

  extracted = @real.extract(id)
  expect extracted.size() == earlier.size + 1
  expect extracted.layers() == @real.layers()[..=layers[value]]
    .map(ops => { ops.filter(op => op.value == value or earlier.has(op.value)) })
}

fn Pair.compare_runs(self, rejected: [Int]) {
  layers = @plain.layers()
  runs = @real.runs((_, op) => not rejected.has(op.value)).map(run => @values(run))
  expect runs.map(run => run.sorted()).sorted()
    == @plain.runs(rejected).map(run => run.sorted()).sorted()
  expect runs.all(run => run.map(value => layers[value]).is_sorted())
  expect runs.map(run => layers[run[0]]).is_sorted()
}

fn Pair.compare(self) {
  @compare_layers()
  for lane in 0..lane_count { @compare_lane(lane) }
  @compare_runs([])
}

// This doesn't rely on the plain version, which could share a mistake about where an edit goes.
fn keeps_order(before: Sequence<Int, Lane>, step: Edit, after: Sequence<Int, Lane>) -> Bool {
  before.lanes().all(lane => {
    name = match step {
      :rename_lane(old_name, new_name) if lane == old_name and before.lane_size(new_name) == 0 =>
        new_name
      else => lane
    }

    before.lane(lane).filter(id => after.has(id)) == after.lane(name).filter(id => before.has(id))
  })
}

// The plain version is slow, and a fault shows after a few edits as well as after many.
type Start = List<Lanes> where it.size <= 16
type Edits = List<Edit> where it.size <= 24

test "it agrees with the plain version after every edit" (start: Start, edits: Edits) {
  var pair = Pair { real: Sequence.new() }
  for lanes in start { pair.apply(:append(lanes)) }
  for step in edits {
    before = copy pair.real
    pair.apply(step)
    pair.compare()
    expect keeps_order(before, step, pair.real)
    expect pair.real == Sequence.of(pair.plain.items)
    expect (pair.real == before) == (pair.real.layers() == before.layers())
  }

  for item in pair.plain.items { pair.compare_reach(item.value) }
}

// With so few ranks, lanes often tie.
type Rank = Int where 0 <= it < lane_count

test "a listing is the plain version's, but for ties" (
  start: Start,
  edits: Edits,
  drawn: [Rank; lane_count],
) {
  var pair = Pair { real: Sequence.new() }
  for lanes in start { pair.apply(:append(lanes)) }
  for step in edits { pair.apply(step) }

  strict = List.filled_by(lane_count, lane => drawn[lane] * lane_count + lane)
  expected = pair.plain.listing(strict)
  expect pair.real.layers_by(lane => strict[lane]) == expected
  expect Sequence.of(pair.plain.items).layers_by(lane => strict[lane]) == expected
  expect pair.real.layers_by(lane => lane) == pair.real.layers()

  tied = pair.real.layers_by(lane => drawn[lane])
  expect tied.all(items => items.map(item => drawn[item.lanes[0]]).is_sorted())
  expect tied.map(items => items.sorted_by(item => strict[item.lanes[0]])) == expected
}

// Whether one sequence takes none of these ids for its own.
fn knows_none(sequence: Sequence<Int, Lane>, ids: [Id]) -> Bool {
  ids.all(id => not sequence.has(id))
}

test "a sequence and its extracts never share an id" (start: Start, pick: Pick, edits: Edits) {
  var pair = Pair { real: Sequence.new() }
  for lanes in start { pair.apply(:append(lanes)) }
  value = pair.picked_value(pick) else return
  var extracted = pair.real.extract(pair.ids[value])
  inner = extracted.extract(extracted.ids()[0])
  for step in edits {
    pair.apply(step)
    _ = extracted.append(-1, [0])
    expect knows_none(extracted, pair.ids) and knows_none(inner, pair.ids + extracted.ids())
    expect knows_none(pair.real, extracted.ids() + inner.ids())
  }
}

type ShortStart = List<Lanes> where it.size <= 6

// The edits above pick at most four operations, and seldom ones that are far apart.
test "every subset is replaced or refused as in the plain version" (start: ShortStart, new: Lanes) {
  var whole = Pair { real: Sequence.new() }
  for lanes in start { whole.apply(:append(lanes)) }
  values = whole.plain.items.map(item => item.value)
  for subset in 0..(1 << values.size) {
    var pair = copy whole
    pair.replace(values.filter(value => ((subset >> value) & 1) == 1), pair.new_items([new]))
    expect pair.real.layers() == Sequence.of(pair.plain.items).layers()
  }
}

test "the runs are the plain version's, whatever is rejected" (start: Start, rejected: List<Pick>) {
  var pair = Pair { real: Sequence.new() }
  for lanes in start { pair.apply(:append(lanes)) }
  pair.compare_runs(pair.picked_values(rejected))
}

// Any value that has been used may be in a block, and a replacement may have any lanes, or none.
type Few<T> = List<T> where it.size <= 3

test "a list is only refused for a true reason" (
  start: Start,
  removed: Pick,
  drawn: Few<(Few<Pick>, Few<Few<Lane>>)>,
) {
  var pair = Pair { real: Sequence.new() }, rewrites = List<PlainRewrite>()
  for lanes in start + [:one(0)] { pair.apply(:append(lanes)) }
  pair.apply(:remove(removed))
  for (picks, all_lanes) in drawn {
    first = pair.ids.size + rewrites.sum(rewrite => rewrite.new.size)
    rewrites.push(PlainRewrite {
      block: picks.map(pick => Int(pick) % pair.ids.size),
      new: List.filled_by(all_lanes.size, at => Item { value: first + at, lanes: all_lanes[at] }),
    })
  }

  _ = pair.rewrite(rewrites)
  pair.compare()
}

test "any of the runs can be rewritten together" (start: Start, rejected: List<Pick>, seed: u64) {
  var pair = Pair { real: Sequence.new() }, rewrites = List<PlainRewrite>(), rng = random.new(seed)
  for lanes in start { pair.apply(:append(lanes)) }
  values = pair.picked_values(rejected)
  takes_all = rng.below(2) == 0
  for run in pair.real.runs((_, op) => not values.has(op.value)) {
    if takes_all or rng.below(2) == 0 {
      pair.add_rewrite(edit rewrites, pair.values(run), few_lanes(edit rng))
    }
  }

  expect pair.rewrite(rewrites)
  pair.compare()
}

// Blocks of up to three operations that don't overlap, so that only their order can be at fault.
fn Pair.random_rewrites(self, edit rng: random.Rng) -> List<PlainRewrite> {
  var rewrites = List<PlainRewrite>(), values = @plain.items.map(item => item.value)
  rng.shuffle(edit values)
  for block in values.chunks(1 + rng.below(3)).list().first_items(2 + rng.below(3)) {
    @add_rewrite(edit rewrites, block, few_lanes(edit rng))
  }

  rewrites
}

// Generated picks seldom make a tangle, or several scattered blocks that are accepted.
test "a list does what its replacements do one at a time, in any order" {
  var rng = random.new(1), accepted = 0, tangled = 0
  for _ in 0..1000 {
    var pair = Pair { real: Sequence.new() }
    for _ in 0..4 + rng.below(8) { pair.apply(:append(random_lanes(edit rng))) }
    var rewrites = pair.random_rewrites(edit rng), one_by_one = copy pair.real
    if rewrites.all(rewrite => pair.plain.intruders(rewrite.block).is_empty()) {
      tangled += Int(pair.plain.is_tangled(rewrites))
    }

    if pair.rewrite(rewrites) {
      accepted += 1
      rng.shuffle(edit rewrites)
      for rewrite in rewrites {
        _ = one_by_one.replace(pair.ids_of(rewrite.block), rewrite.new)
      }
    }

    expect pair.real == one_by_one
    pair.compare_layers()
  }

  // These show that the test reaches both outcomes.
  expect accepted >= 200 and tangled >= 20
}

fn few_lanes(edit rng: random.Rng) -> List<Lanes> {
  List.filled_by(rng.below(4), _ => random_lanes(edit rng))
}

fn random_lanes(edit rng: random.Rng) -> Lanes {
  (a, b) = (rng.below(lane_count), rng.below(lane_count))
  if rng.below(3) == 0 { :two(a, b) } else { :one(a) }
}

// Generated lists of edits are short, and their picks lean toward the first few operations.
test "it agrees with the plain version over many edits" {
  var pair = Pair { real: Sequence.new() }, rng = random.new(each(u64(1), 2, 3))
  for _ in 0..300 {
    picks = List.filled_by(2, _ => u8(rng.below(256)))
    all_lanes = List.filled_by(2, _ => random_lanes(edit rng))
    before = copy pair.real
    step: Edit = match rng.below(5) {
      0 => :append(all_lanes[0])
      1 => :insert_all(picks[0], all_lanes)
      2 => :insert_after(picks[0], all_lanes[0])
      3 => :remove_all(picks)
      else => :replace(picks, all_lanes)
    }

    pair.apply(step)
    expect keeps_order(before, step, pair.real)
  }

  pair.compare()
}

// Generated edits soon use every name, and then no lane can be renamed. Here one is kept spare.
test "edits go on as in the plain version after each of many renames" {
  var pair = Pair { real: Sequence.new() }, rng = random.new(each(u64(1), 2, 3))
  var spare: Lane = 0, renamed = 0
  for _ in 0..100 {
    names = List.filled_by(lane_count, lane => Lane(lane)).filter(lane => lane != spare)
    (a, b) = (names[rng.below(names.size)], names[rng.below(names.size)])
    pick = u8(rng.below(256))
    pair.apply(match rng.below(5) {
      0 => :append(:two(a, b))
      1 => :insert(pick, :three(a, b, a))
      2 => :remove(pick)
      3 => :replace([pick], [:one(a), :two(b, a)])
      else => :rewrite([([pick], [:two(a, b)])])
    })

    old_name = names[rng.below(names.size)]
    renamed += Int(pair.plain.can_rename(old_name, spare))
    pair.apply(:rename_lane(old_name, spare))
    spare = old_name
    pair.compare()
  }

  expect renamed >= 75
}

test "swapping independent neighbors leaves the layers equal" (all_lanes: List<Lanes>, seed: u64) {
  items = List.filled_by(all_lanes.size, value => Item { value, lanes: all_lanes[value].list() })
  if items.size < 2 { return }

  var swapped = copy items, rng = random.new(seed)
  for _ in 0..10 * items.size {
    at = rng.below(items.size - 1)
    if not share_a_lane(swapped[at], swapped[at + 1]) { swapped.swap(at, at + 1) }
  }

  expect Sequence.of(swapped).layers() == Sequence.of(items).layers()
  expect Sequence.of(swapped) == Sequence.of(items)
}
