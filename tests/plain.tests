// A slow version of the package, written from the spec. It's one list of operations in order, and
// works everything else out from that each time.
import lanepack { Op }

// With only a few lanes, operations often share one.
pub const lane_count = 5

pub type Lane = Int where 0 <= it < lane_count

// Each operation's value is different, so the value can stand for the operation.
pub type Item = Op<Int, Lane>

pub data Plain { items: List<Item> = [] }

pub fn share_a_lane(a: Item, b: Item) -> Bool { a.lanes.any(lane => b.lanes.has(lane)) }

// Returns each value's layer.
pub fn Plain.layers(self) -> Map<Int, Int> {
  var layers = Map<Int, Int>()
  for at, item in @items {
    predecessors = @items[..at].filter(earlier => share_a_lane(earlier, item))
    layers[item.value] = predecessors.map(earlier => layers[earlier.value] + 1).max() else 0
  }

  layers
}

// Returns each layer's items, by the ranks of their first lanes.
pub fn Plain.listing(self, ranks: [Int]) -> List<List<Item>> {
  layers = @layers()
  by_rank = @items.sorted_by(item => ranks[item.lanes[0]])
  depth = (layers.values().max() else -1) + 1
  List.filled_by(depth, layer => by_rank.filter(item => layers[item.value] == layer))
}

pub fn Plain.insert(edit self, layer: Int, new: [Item]) {
  layers = @layers()
  @items = @items.filter(item => layers[item.value] < layer)
    + new
    + @items.filter(item => layers[item.value] >= layer)
}

pub fn Plain.remove(edit self, values: [Int]) { @items.retain(item => not values.has(item.value)) }

pub fn Plain.uses(self, lane: Lane) -> Bool { @items.any(item => item.lanes.has(lane)) }

pub fn Plain.can_rename(self, old_name: Lane, new_name: Lane) -> Bool {
  @uses(old_name) and (new_name == old_name or not @uses(new_name))
}

pub fn Plain.rename_lane(edit self, old_name: Lane, new_name: Lane) {
  for edit item in @items {
    item.lanes = item.lanes.map(lane => if lane == old_name { new_name } else { lane })
  }
}

// Returns the values that come after one of these and share a lane with it, or with one that does.
pub fn Plain.dependents(self, values: [Int]) -> List<Int> { reached(@items, values) }

pub fn Plain.dependencies(self, values: [Int]) -> List<Int> { reached(@items.reversed(), values) }

fn reached(items: [Item], values: [Int]) -> List<Int> {
  var sources = List<Item>(), found = List<Int>()
  for item in items {
    is_reached = sources.any(source => share_a_lane(source, item))
    if is_reached { found.push(item.value) }
    if is_reached or values.has(item.value) { sources.push(item) }
  }

  found
}

// Returns the values outside a block that both depend on it and are depended on by it.
pub fn Plain.intruders(self, block: [Int]) -> List<Int> {
  earlier = @dependencies(block)
  @dependents(block).filter(value => earlier.has(value) and not block.has(value))
}

pub fn Plain.replace(edit self, block: [Int], new: [Item]) {
  (layers, later) = (@layers(), @dependents(block))
  last_layer = block.map(value => layers[value]).max() else panic("a block isn't empty")
  @remove(block)
  before = @items.filter(item => layers[item.value] < last_layer and not later.has(item.value))
  @items = before + new + @items.filter(item => not before.has(item))
}

// Returns the values in each run, in the list's order.
pub fn Plain.runs(self, rejected: [Int]) -> List<List<Int>> {
  var runs = List<List<Int>>()
  for at, item in @items {
    if rejected.has(item.value) { continue }
    just_before =
      item.lanes.map(lane => @items[..at].last_where(other => other.lanes.has(lane))?.value)
    joined =
      runs.find_where(run => just_before.all(found => found is some(value) and run.has(value)))
    if joined is some(run) { runs[run].push(item.value) } else { runs.push([item.value]) }
  }

  runs
}

// A block's values, and what replaces them.
pub data PlainRewrite { block: List<Int>, new: List<Item> }

pub fn Plain.lanes_of(self, block: [Int]) -> List<Lane> {
  @items.filter(item => block.has(item.value)).flat_map(item => copy item.lanes)
}

// Whether some part of the first block has to come before some part of the second.
pub fn Plain.comes_before(self, first: [Int], second: [Int]) -> Bool {
  @dependents(first).any(value => second.has(value))
}

pub fn Plain.is_tangled(self, rewrites: [PlainRewrite]) -> Bool {
  // Blocks that wait for no other are set aside, until none are left or all of them are waiting.
  var left = List.filled_by(rewrites.size, at => at)
  loop {
    waiting = left.filter(at => {
      left.any(other => other != at and @comes_before(rewrites[other].block, rewrites[at].block))
    })

    if waiting.size == left.size { return not left.is_empty() }
    left = waiting
  }
}

pub fn Plain.can_rewrite(self, rewrites: [PlainRewrite]) -> Bool {
  is_shared = @items.any(item => rewrites.count(rewrite => rewrite.block.has(item.value)) > 1)
  not is_shared and not @is_tangled(rewrites) and rewrites.all(rewrite => {
    lanes = @lanes_of(rewrite.block)
    not rewrite.block.is_empty()
      and rewrite.block.all(value => @items.any(item => item.value == value))
      and @intruders(rewrite.block).is_empty()
      and rewrite.new.all(
        item => not item.lanes.is_empty() and item.lanes.all(lane => lanes.has(lane))
      )
  })
}
