// Makes the same edits to a Sequence and to the plain version, and compares all that can be read.
import lanepack { Id, Rewrite, RewriteRefusal, Sequence }
import ./plain { Item, Lane, Plain, PlainRewrite, lane_count }

// A lane may come up more than once.
pub type Lanes = one(Lane) | two(Lane, Lane) | three(Lane, Lane, Lane)

// Chooses one of the things that there are by then, such as a layer or an operation.
pub type Pick = u8

pub type Edit =
  | append(Lanes)
  | insert(Pick, Lanes)
  | insert_before(Pick, Lanes)
  | insert_after(Pick, Lanes)
  | insert_all(Pick, List<Lanes>)
  | remove(Pick)
  | remove_all(List<Pick>)
  | retain_unless_on(Lane)
  | replace(List<Pick>, List<Lanes>)
  | rewrite(List<(List<Pick>, List<Lanes>)>)
  | rename_lane(Lane, Lane)

// An operation's value is its position in `ids`, which keeps the ids of removed operations too.
pub data Pair { real: Sequence<Int, Lane>, plain: Plain = Plain {}, ids: List<Id> = [] }

pub fn Lanes.list(self) -> List<Lane> {
  match self {
    :one(a) => [a]
    :two(a, b) => [a, b]
    :three(a, b, c) => [a, b, c]
  }
}

// Appends an operation on each of these sets of lanes.
pub fn Pair.of(start: [Lanes]) -> Pair {
  var pair = Pair { real: Sequence.new() }
  for lanes in start { pair.apply(:append(lanes)) }
  pair
}

pub fn Pair.apply(edit self, step: Edit) {
  match step {
    :append(lanes) => {
      item = @new_items([lanes])[0]
      @ids.push(@real.append(item.value, item.lanes))
      @plain.items.push(item)
    }
    :insert(pick, lanes) => {
      (layer, item) = (@picked_layer(pick), @new_items([lanes])[0])
      @ids.push(@real.insert(layer, item.value, item.lanes))
      @plain.insert(layer, [item])
    }
    :insert_before(pick, lanes) => if @picked_value(pick) is some(anchor) {
      item = @new_items([lanes])[0]
      @ids.push(@real.insert_before(@ids[anchor], item.value, item.lanes))
      @plain.insert(@plain.layers()[anchor], [item])
    }
    :insert_after(pick, lanes) => if @picked_value(pick) is some(anchor) {
      item = @new_items([lanes])[0]
      @ids.push(@real.insert_after(@ids[anchor], item.value, item.lanes))
      @plain.insert(@plain.layers()[anchor] + 1, [item])
    }
    :insert_all(pick, all_lanes) => {
      (layer, items) = (@picked_layer(pick), @new_items(all_lanes.first_items(4)))
      @ids.append(@real.insert_all(layer, items))
      @plain.insert(layer, items)
    }
    :remove(pick) => if @picked_value(pick) is some(value) {
      expect @real.remove(@ids[value]) == @plain.items.first_where(item => item.value == value)
      @plain.remove([value])
    }
    :remove_all(picks) => {
      values = @picked_values(picks)
      @real.remove_all(values.map(value => @ids[value]))
      @plain.remove(values)
    }
    :retain_unless_on(lane) => {
      @real.retain((id, op) => {
        expect id == @ids[op.value]
        op.lanes[0] != lane
      })

      @plain.items.retain(item => item.lanes[0] != lane)
    }
    :replace(picks, all_lanes) => {
      @replace(@picked_values(picks), @new_items(all_lanes.first_items(4)))
    }
    :rewrite(drawn) => {
      var rewrites = List<PlainRewrite>()
      for (picks, all_lanes) in drawn.first_items(3) {
        @add_rewrite(edit rewrites, @picked_values(picks), all_lanes.first_items(3))
      }

      _ = @rewrite(rewrites)
    }
    :rename_lane(old_name, new_name) => @rename_lane(old_name, new_name)
  }
}

fn Pair.rename_lane(edit self, old_name: Lane, new_name: Lane) {
  @real.rename_lane(old_name, new_name) catch refusal {
    expect not @plain.can_rename(old_name, new_name)
    expect refusal
      == if @plain.uses(old_name) { :name_taken(new_name) } else { :unknown_lane(old_name) }
    return
  }

  expect @plain.can_rename(old_name, new_name)
  @plain.rename_lane(old_name, new_name)
}

pub fn Pair.replace(edit self, block: [Int], items: [Item]) {
  (ids, intruders) = (block.map(value => @ids[value]), @plain.intruders(block))
  added = @real.replace(ids, items) catch refusal {
    if refusal is :interrupted_by(id) {
      expect intruders.has(@values([id])[0])
    } else {
      expect refusal is :empty_block and block.is_empty()
    }

    return
  }

  expect intruders.is_empty()
  @ids.append(added)
  @plain.replace(block, items)
}

// Returns whether the list was accepted. The plain version makes one replacement at a time.
pub fn Pair.rewrite(edit self, rewrites: [PlainRewrite]) -> Bool {
  by_ids = rewrites.map(rewrite => Rewrite { block: @ids_of(rewrite.block), ops: rewrite.new })
  added = @real.rewrite(by_ids) catch refusal {
    expect @is_true(refusal, rewrites) and not @plain.can_rewrite(rewrites)
    return false
  }

  expect @plain.can_rewrite(rewrites)
  expect added.map(ids => @values(ids))
    == rewrites.map(rewrite => rewrite.new.map(item => item.value))
  @ids.append(added.flatten())
  for rewrite in rewrites { @plain.replace(rewrite.block, rewrite.new) }
  true
}

fn Pair.is_true(self, refusal: RewriteRefusal<Lane>, rewrites: [PlainRewrite]) -> Bool {
  match refusal {
    :refused_alone(at, :empty_block) => rewrites[at].block.is_empty()
    :refused_alone(at, :no_lanes) => rewrites[at].new.any(item => item.lanes.is_empty())
    :refused_alone(at, :unknown_id(id)) => @ids_of(rewrites[at].block).has(id) and not @real.has(id)
    :refused_alone(at, :interrupted_by(id)) => @ids_of(@plain.intruders(rewrites[at].block)).has(id)
    :foreign_lane(at, lane) => {
      rewrites[at].new.any(item => item.lanes.has(lane))
        and not @plain.lanes_of(rewrites[at].block).has(lane)
    }
    :shared_op(first, second, id) => {
      first < second and [first, second].all(at => @ids_of(rewrites[at].block).has(id))
    }
    :tangled(positions) => {
      blocks = positions.map(at => rewrites[at].block)
      positions.size >= 2
        and Set.of(positions).size == positions.size
        and every at, block in blocks { @plain.comes_before(blocks[(at + 1) % blocks.size], block) }
    }
  }
}

// The replacements are moved onto the block's own lanes, since few lists would be accepted
// otherwise.
pub fn Pair.add_rewrite(self, edit rewrites: List<PlainRewrite>, block: [Int], all_lanes: [Lanes]) {
  own = @plain.lanes_of(block)
  var new = @new_items(all_lanes)
  for edit item in new {
    item.value += rewrites.sum(rewrite => rewrite.new.size)
    if not own.is_empty() { item.lanes = item.lanes.map(lane => own[lane % own.size]) }
  }

  rewrites.push(PlainRewrite { block, new })
}

pub fn Pair.ids_of(self, values: [Int]) -> List<Id> { values.map(value => @ids[value]) }

pub fn Pair.new_items(self, all_lanes: [Lanes]) -> List<Item> {
  List.filled_by(all_lanes.size, at => Item { value: @ids.size + at, lanes: all_lanes[at].list() })
}

// This may be past the last layer.
fn Pair.picked_layer(self, pick: Pick) -> Size { Int(pick) % (@real.depth() + 2) }

pub fn Pair.picked_value(self, pick: Pick) -> Int? {
  if @plain.items.is_empty() { none } else { @plain.items[Int(pick) % @plain.items.size].value }
}

pub fn Pair.picked_values(self, picks: [Pick]) -> List<Int> {
  picks.first_items(4).filter_map(pick => @picked_value(pick))
}

pub fn Pair.values(self, ids: [Id]) -> List<Int> {
  ids.map(id => @real.get(id)?.value else panic("an id that was just returned finds nothing"))
}

pub fn Pair.compare_layers(self) {
  layers = @plain.layers()
  expect @real.size() == @plain.items.size
  expect @real.depth() == (layers.values().max() else -1) + 1
  for value, id in @ids {
    expect @real.get(id) == @plain.items.first_where(item => item.value == value)
    expect @real.has(id) == layers.has(value) and @real.layer_of(id) == layers.get(value)
  }

  for layer in -1..=@real.depth() {
    expected = layers.filter((_, own) => own == layer).keys()
    expect @values(@real.layer(layer)).sorted() == expected.sorted()
  }

  in_order = @values(@real.ids())
  expect in_order.sorted() == layers.keys().sorted()
  expect in_order.map(value => layers[value]).is_sorted()
}

fn Pair.compare_lane(self, lane: Lane) {
  layers = @plain.layers()
  row = @plain.items.filter(item => item.lanes.has(lane)).map(item => item.value)
  ids = row.map(value => @ids[value])
  expect @real.lane(lane) == ids and @real.lane_size(lane) == ids.size
  expect @real.lanes().count(used => used == lane) == Int(not row.is_empty())
  expect @real.first(lane) == ids.first() and @real.last(lane) == ids.last()
  for position in -1..=ids.size { expect @real.nth(lane, position) == ids.get(position) }
  for layer in -1..=@real.depth() {
    found = row.first_where(value => layers[value] == layer)
    expect @real.at(layer, lane) == found.map(value => @ids[value])
  }

  for value, id in @ids {
    expect @real.position(id, lane) == row.find(value)
    if layers.get(value) is some(layer) {
      next = row.first_where(other => layers[other] > layer)
      previous = row.last_where(other => layers[other] < layer)
      expect @real.next(id, lane) == next.map(other => @ids[other])
      expect @real.previous(id, lane) == previous.map(other => @ids[other])
    } else {
      expect @real.next(id, lane) fails :unknown_id(named) and named == id
      expect @real.previous(id, lane) fails :unknown_id(named) and named == id
    }
  }
}

pub fn Pair.compare_reach(self, value: Int) {
  (id, layers) = (@ids[value], @plain.layers())
  (earlier, later) = (@values(@real.dependencies(id)), @values(@real.dependents(id)))
  expect earlier.sorted() == @plain.dependencies([value]).sorted()
  expect later.sorted() == @plain.dependents([value]).sorted()
  expect (earlier + [value] + later).map(each => layers[each]).is_sorted()

  extracted = @real.extract(id)
  expect extracted.size() == earlier.size + 1
  expect extracted.layers() == @real.layers()[..=layers[value]]
    .map(ops => { ops.filter(op => op.value == value or earlier.has(op.value)) })
}

pub fn Pair.compare_runs(self, rejected: [Int]) {
  layers = @plain.layers()
  runs = @real.runs((_, op) => not rejected.has(op.value)).map(run => @values(run))
  expect runs.map(run => run.sorted()).sorted()
    == @plain.runs(rejected).map(run => run.sorted()).sorted()
  expect runs.all(run => run.map(value => layers[value]).is_sorted())
  expect runs.map(run => layers[run[0]]).is_sorted()
}

pub fn Pair.compare(self) {
  @compare_layers()
  for lane in 0..lane_count { @compare_lane(lane) }
  @compare_runs([])
}
