// Makes the same edits to a Sequence and to the plain version, and compares all that can be read.
import lanepack { Id, Sequence }
import random
import ./plain { Item, Lane, Plain, lane_count, share_a_lane }

// A lane may come up more than once.
type Lanes = one(Lane) | two(Lane, Lane) | three(Lane, Lane, Lane)

// Chooses one of the things that there are by then, such as a layer or an operation.
type Pick = u8

type Edit =
  | append(Lanes)
  | insert(Pick, Lanes)
  | insert_before(Pick, Lanes)
  | insert_after(Pick, Lanes)
  | insert_all(Pick, List<Lanes>)
  | remove(Pick)
  | remove_all(List<Pick>)
  | retain_unless_on(Lane)
  | replace(List<Pick>, List<Lanes>)

// An operation's value is its position in `ids`, which keeps the ids of removed operations too.
type Pair { real: Sequence<Int, Lane>, plain: Plain = Plain {}, ids: List<Id> = [] }

fn Lanes.list(self) -> List<Lane> {
  match self {
    :one(a) => [a]
    :two(a, b) => [a, b]
    :three(a, b, c) => [a, b, c]
  }
}

fn Pair.apply(edit self, step: Edit) {
  match step {
    :append(lanes) => {
      item = @new_items([lanes])[0]
      @ids.push(@real.append(item.value, item.lanes))
      @plain.items.push(item)
    }
    :insert(pick, lanes) => {
      (layer, item) = (@picked_layer(pick), @new_items([lanes])[0])
      @ids.push(@real.insert(layer, item.value, item.lanes))
      @plain.insert(layer, [item])
    }
    :insert_before(pick, lanes) => if @picked_value(pick) is some(anchor) {
      item = @new_items([lanes])[0]
      @ids.push(@real.insert_before(@ids[anchor], item.value, item.lanes))
      @plain.insert(@plain.layers()[anchor], [item])
    }
    :insert_after(pick, lanes) => if @picked_value(pick) is some(anchor) {
      item = @new_items([lanes])[0]
      @ids.push(@real.insert_after(@ids[anchor], item.value, item.lanes))
      @plain.insert(@plain.layers()[anchor] + 1, [item])
    }
    :insert_all(pick, all_lanes) => {
      (layer, items) = (@picked_layer(pick), @new_items(all_lanes.first_items(4)))
      @ids.append(@real.insert_all(layer, items))
      @plain.insert(layer, items)
    }
    :remove(pick) => if @picked_value(pick) is some(value) {
      expect @real.remove(@ids[value]) == @plain.items.first_where(item => item.value == value)
      @plain.remove([value])
    }
    :remove_all(picks) => {
      values = @picked_values(picks)
      @real.remove_all(values.map(value => @ids[value]))
      @plain.remove(values)
    }
    :retain_unless_on(lane) => {
      @real.retain((id, op) => {
        expect id == @ids[op.value]
        op.lanes[0] != lane
      })

      @plain.items.retain(item => item.lanes[0] != lane)
    }
    :replace(picks, all_lanes) => {
      @replace(@picked_values(picks), @new_items(all_lanes.first_items(4)))
    }
  }
}

fn Pair.replace(edit self, block: [Int], items: [Item]) {
  (ids, intruders) = (block.map(value => @ids[value]), @plain.intruders(block))
  added = @real.replace(ids, items) catch refusal {
    if refusal is :interrupted_by(id) {
      expect intruders.has(@values([id])[0])
    } else {
      expect refusal is :empty_block and block.is_empty()
    }

    return
  }

  expect intruders.is_empty()
  @ids.append(added)
  @plain.replace(block, items)
}

fn Pair.new_items(self, all_lanes: [Lanes]) -> List<Item> {
  List.filled_by(all_lanes.size, at => Item { value: @ids.size + at, lanes: all_lanes[at].list() })
}

// This may be past the last layer.
fn Pair.picked_layer(self, pick: Pick) -> Size { Int(pick) % (@real.depth() + 2) }

fn Pair.picked_value(self, pick: Pick) -> Int? {
  if @plain.items.is_empty() { none } else { @plain.items[Int(pick) % @plain.items.size].value }
}

fn Pair.picked_values(self, picks: [Pick]) -> List<Int> {
  picks.first_items(4).filter_map(pick => @picked_value(pick))
}

fn Pair.values(self, ids: [Id]) -> List<Int> {
  ids.map(id => @real.get(id)?.value else panic("an id that was just returned finds nothing"))
}

fn Pair.compare_layers(self) {
  layers = @plain.layers()
  expect @real.size() == @plain.items.size
  expect @real.depth() == (layers.values().max() else -1) + 1
  for value, id in @ids {
    expect @real.get(id) == @plain.items.first_where(item => item.value == value)
    expect @real.has(id) == layers.has(value) and @real.layer_of(id) == layers.get(value)
  }

  for layer in -1..=@real.depth() {
    expected = layers.filter((_, own) => own == layer).keys()
    expect @values(@real.layer(layer)).sorted() == expected.sorted()
  }

  in_order = @values(@real.ids())
  expect in_order.sorted() == layers.keys().sorted()
  expect in_order.map(value => layers[value]).is_sorted()
}

fn Pair.compare_lane(self, lane: Lane) {
  layers = @plain.layers()
  row = @plain.items.filter(item => item.lanes.has(lane)).map(item => item.value)
  ids = row.map(value => @ids[value])
  expect @real.lane(lane) == ids and @real.lane_size(lane) == ids.size
  expect @real.lanes().count(used => used == lane) == Int(not row.is_empty())
  expect @real.first(lane) == ids.first() and @real.last(lane) == ids.last()
  for position in -1..=ids.size { expect @real.nth(lane, position) == ids.get(position) }
  for layer in -1..=@real.depth() {
    found = row.first_where(value => layers[value] == layer)
    expect @real.at(layer, lane) == found.map(value => @ids[value])
  }

  for value, id in @ids {
    expect @real.position(id, lane) == row.find(value)
    if layers.get(value) is some(layer) {
      next = row.first_where(other => layers[other] > layer)
      previous = row.last_where(other => layers[other] < layer)
      expect @real.next(id, lane) == next.map(other => @ids[other])
      expect @real.previous(id, lane) == previous.map(other => @ids[other])
    } else {
      expect @real.next(id, lane) fails :unknown_id(named) and named == id
      expect @real.previous(id, lane) fails :unknown_id(named) and named == id
    }
  }
}

fn Pair.compare_reach(self, value: Int) {
  (id, layers) = (@ids[value], @plain.layers())
  (earlier, later) = (@values(@real.dependencies(id)), @values(@real.dependents(id)))
  expect earlier.sorted() == @plain.dependencies([value]).sorted()
  expect later.sorted() == @plain.dependents([value]).sorted()
  expect (earlier + [value] + later).map(each => layers[each]).is_sorted()

  extracted = @real.extract(id)
  expect extracted.size() == earlier.size + 1
  expect extracted.layers() == @real.layers()[..=layers[value]]
    .map(ops => { ops.filter(op => op.value == value or earlier.has(op.value)) })
}

fn Pair.compare_runs(self, rejected: [Int]) {
  layers = @plain.layers()
  runs = @real.runs((_, op) => not rejected.has(op.value)).map(run => @values(run))
  expect runs.map(run => run.sorted()).sorted()
    == @plain.runs(rejected).map(run => run.sorted()).sorted()
  expect runs.all(run => run.map(value => layers[value]).is_sorted())
  expect runs.map(run => layers[run[0]]).is_sorted()
}

fn Pair.compare(self) {
  @compare_layers()
  for lane in 0..lane_count { @compare_lane(lane) }
  @compare_runs([])
}

// This doesn't rely on the plain version, which could share a mistake about where an edit goes.
fn keeps_order(before: Sequence<Int, Lane>, after: Sequence<Int, Lane>) -> Bool {
  before.lanes().all(lane => {
    before.lane(lane).filter(id => after.has(id)) == after.lane(lane).filter(id => before.has(id))
  })
}

// The plain version is slow, and a fault shows in a short run as well as in a long one.
type Start = List<Lanes> where it.size <= 16
type Edits = List<Edit> where it.size <= 24

test "it agrees with the plain version after every edit" (start: Start, edits: Edits) {
  var pair = Pair { real: Sequence.new() }
  for lanes in start { pair.apply(:append(lanes)) }
  for step in edits {
    before = copy pair.real
    pair.apply(step)
    pair.compare()
    expect keeps_order(before, pair.real)
    expect pair.real == Sequence.of(pair.plain.items)
    expect (pair.real == before) == (pair.real.layers() == before.layers())
  }

  for item in pair.plain.items { pair.compare_reach(item.value) }
}

// Whether one sequence takes none of these ids for its own.
fn knows_none(sequence: Sequence<Int, Lane>, ids: [Id]) -> Bool {
  ids.all(id => not sequence.has(id))
}

test "a sequence and its extracts never share an id" (start: Start, pick: Pick, edits: Edits) {
  var pair = Pair { real: Sequence.new() }
  for lanes in start { pair.apply(:append(lanes)) }
  value = pair.picked_value(pick) else return
  var extracted = pair.real.extract(pair.ids[value])
  inner = extracted.extract(extracted.ids()[0])
  for step in edits {
    pair.apply(step)
    _ = extracted.append(-1, [0])
    expect knows_none(extracted, pair.ids) and knows_none(inner, pair.ids + extracted.ids())
    expect knows_none(pair.real, extracted.ids() + inner.ids())
  }
}

type ShortStart = List<Lanes> where it.size <= 6

// The edits above pick at most four operations, and seldom ones that are far apart.
test "every subset is replaced or refused as in the plain version" (start: ShortStart, new: Lanes) {
  var whole = Pair { real: Sequence.new() }
  for lanes in start { whole.apply(:append(lanes)) }
  values = whole.plain.items.map(item => item.value)
  for subset in 0..(1 << values.size) {
    var pair = copy whole
    pair.replace(values.filter(value => ((subset >> value) & 1) == 1), pair.new_items([new]))
    expect pair.real.layers() == Sequence.of(pair.plain.items).layers()
  }
}

test "the runs are the plain version's, whatever is rejected" (start: Start, rejected: List<Pick>) {
  var pair = Pair { real: Sequence.new() }
  for lanes in start { pair.apply(:append(lanes)) }
  pair.compare_runs(pair.picked_values(rejected))
}

fn random_lanes(edit rng: random.Rng) -> Lanes {
  (a, b) = (rng.below(lane_count), rng.below(lane_count))
  if rng.below(3) == 0 { :two(a, b) } else { :one(a) }
}

// Generated runs are short, and their picks lean toward the first few operations.
test "it agrees with the plain version over a long run" {
  var pair = Pair { real: Sequence.new() }, rng = random.new(each(u64(1), 2, 3))
  for _ in 0..300 {
    picks = List.filled_by(2, _ => u8(rng.below(256)))
    all_lanes = List.filled_by(2, _ => random_lanes(edit rng))
    before = copy pair.real
    pair.apply(match rng.below(5) {
      0 => :append(all_lanes[0])
      1 => :insert_all(picks[0], all_lanes)
      2 => :insert_after(picks[0], all_lanes[0])
      3 => :remove_all(picks)
      else => :replace(picks, all_lanes)
    })

    expect keeps_order(before, pair.real)
  }

  pair.compare()
}

test "swapping independent neighbors leaves the layers equal" (all_lanes: List<Lanes>, seed: u64) {
  items = List.filled_by(all_lanes.size, value => Item { value, lanes: all_lanes[value].list() })
  if items.size < 2 { return }

  var swapped = copy items, rng = random.new(seed)
  for _ in 0..10 * items.size {
    at = rng.below(items.size - 1)
    if not share_a_lane(swapped[at], swapped[at + 1]) { swapped.swap(at, at + 1) }
  }

  expect Sequence.of(swapped).layers() == Sequence.of(items).layers()
  expect Sequence.of(swapped) == Sequence.of(items)
}
