// Follows a grid's links, to find what some slots depend on or what depends on them.
import ./grid { Grid }
import ./rows { Link }
import ./slots { Slot }

pub type Direction = backward | forward

// Returns the starting slots, and all that can be reached from them in the first `depth` layers.
pub fn reach<Lane: Key + Copy + Owned>(
  grid: Grid<Lane>,
  start: Set<Slot>,
  direction: Direction,
  depth: Int,
) -> Set<Slot> {
  var found = copy start, unvisited = start.keys()
  while unvisited.pop() is some(slot) {
    for _, link in grid.rows.links_of(slot) {
      if neighbor(link, direction) is some(other)
          and grid.layer(other) < depth
          and found.add(other) {
        unvisited.push(other)
      }
    }
  }

  found
}

fn neighbor(link: Link, direction: Direction) -> Slot? {
  match direction {
    :backward => link.previous
    :forward => link.next
  }
}
