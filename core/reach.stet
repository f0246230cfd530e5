// Follows a grid's links, to find what some slots depend on or what depends on them.
import ./grid { Cut, Grid }
import ./rows { Link }
import ./slots { Slot }

pub type Direction = backward | forward

// A slot outside a block that has to come after one part of it, and before another.
pub data Intruder { slot: Slot }

// Returns the starting slots, and all that can be reached from them in the first `depth` layers.
pub fn reach<Lane: Key + Copy + Owned>(
  grid: Grid<Lane>,
  start: Set<Slot>,
  direction: Direction,
  depth: Int,
) -> Set<Slot> {
  var found = copy start, unvisited = start.keys()
  while unvisited.pop() is some(slot) {
    for _, link in grid.rows.links_of(slot) {
      if neighbor(link, direction) is some(other)
          and grid.layer(other) < depth
          and found.add(other) {
        unvisited.push(other)
      }
    }
  }

  found
}

// Returns the place where a block's replacement goes, which is after all that the block depends on,
// and before all that depends on it.
pub fn cut_for<Lane: Key + Copy + Owned>(grid: Grid<Lane>, block: Set<Slot>) -> Cut fails Intruder {
  var last_layer: Size = 0
  for slot in block { last_layer = max(last_layer, grid.layer(slot)) }

  held_back = reach(grid, block, :forward, last_layer)
  for slot in block {
    for _, link in grid.rows.links_of(slot) {
      if link.previous is some(previous) and held_back.has(previous) and not block.has(previous) {
        fail Intruder { slot: previous }
      }
    }
  }

  Cut { layer: last_layer, held_back }
}

fn neighbor(link: Link, direction: Direction) -> Slot? {
  match direction {
    :backward => link.previous
    :forward => link.next
  }
}
