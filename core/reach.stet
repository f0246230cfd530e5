// Follows a grid's links, to find what some slots depend on or what depends on them.
import ./grid { Cut, Grid }
import ./rows { Link }
import ./slots { Slot }

pub type Direction = backward | forward

// A slot outside a block that has to come after one part of it, and before another.
pub data Intruder { slot: Slot }

// Returns the starting slots, and all that can be reached from them in the first `depth` layers.
pub fn reach<Lane: Key + Copy + Owned>(
  grid: Grid<Lane>,
  start: Set<Slot>,
  direction: Direction,
  depth: Int,
) -> Set<Slot> {
  claim every slot in start { result.has(slot) }
  claim every slot in result { has_neighbors(grid, result, slot, direction, depth) }
  claim every slot in result { start.has(slot) or is_led_to(grid, result, slot, direction) }

  var found = copy start, unvisited = start.keys()
  while unvisited.pop() is some(slot) {
    invariant (every first in start { found.has(first) })
      and every other in unvisited { found.has(other) }
    invariant every other in found {
      unvisited.has(other) or has_neighbors(grid, found, other, direction, depth)
    }

    invariant every other in found { start.has(other) or is_led_to(grid, found, other, direction) }

    spec (was_found, was_unvisited) = (found, unvisited)
    links = grid.rows.links_of(slot)
    for _, link in links {
      invariant every other in was_found { found.has(other) }
      invariant every other in was_unvisited { unvisited.has(other) }
      invariant every other in unvisited { found.has(other) }
      invariant every other in found {
        was_found.has(other) or (unvisited.has(other) and leads_to(grid, slot, other, direction))
      }

      invariant every lane: Lane {
        if step(grid, slot, lane, direction) is some(other) and not _rest.has(lane) {
          grid.level(other) >= depth or found.has(other)
        }
      }

      other = neighbor(link, direction) else continue
      if grid.layer(other) < depth and found.add(other) { unvisited.push(other) }
    }
  }

  found
}

// Returns the place where a block's replacement goes, which is after all that the block depends on,
// and before all that depends on it.
pub fn cut_for<Lane: Key + Copy + Owned>(grid: Grid<Lane>, block: Set<Slot>) -> Cut fails Intruder {
  proved require grid.is_packed()
  claim if succeeds { grid.is_cut(result) }
  claim if succeeds {
    every member in block {
      every slot: Slot {
        if not block.has(slot) {
          (if grid.precedes(slot, member) { grid.is_ahead_of(slot, result) })
            and if grid.precedes(member, slot) { not grid.is_ahead_of(slot, result) }
        }
      }
    }
  }

  var last_layer: Size = 0
  for slot in block { last_layer = max(last_layer, grid.layer(slot)) }

  held_back = reach(grid, block, :forward, last_layer)
  if find_intruder(grid, block, held_back) is some(slot) { fail Intruder { slot } }
  cut = Cut { layer: last_layer, held_back }
  proof closed_set_makes_a_cut(grid, cut)
  proof cut_surrounds_block(grid, cut, block)
  cut
}

// Returns a slot outside the block that depends on it, and directly precedes one of its members.
fn find_intruder<Lane: Key + Copy + Owned>(
  grid: Grid<Lane>,
  block: Set<Slot>,
  dependents: Set<Slot>,
) -> Slot? {
  claim if result is none {
    every slot in block { is_undisturbed(grid, slot, block, dependents) }
  }

  for slot in block {
    invariant every done in block {
      _rest.has(done) or is_undisturbed(grid, done, block, dependents)
    }

    links = grid.rows.links_of(slot)
    for _, link in links {
      invariant every lane: Lane {
        if grid.rows.previous(slot, lane) is some(other) and not _rest.has(lane) {
          block.has(other) or not dependents.has(other)
        }
      }

      previous = link.previous else continue
      if dependents.has(previous) and not block.has(previous) { return previous }
    }
  }

  none
}

fn neighbor(link: Link, direction: Direction) -> Slot? {
  match direction {
    :backward => link.previous
    :forward => link.next
  }
}

spec fn step<Lane: Key + Copy + Owned>(
  grid: Grid<Lane>,
  slot: Slot,
  lane: Lane,
  direction: Direction,
) -> Slot? {
  match direction {
    :backward => grid.rows.previous(slot, lane)
    :forward => grid.rows.next(slot, lane)
  }
}

spec fn leads_to<Lane: Key + Copy + Owned>(
  grid: Grid<Lane>,
  slot: Slot,
  other: Slot,
  direction: Direction,
) -> Bool {
  any lane: Lane { step(grid, slot, lane, direction) == other }
}

spec fn is_led_to<Lane: Key + Copy + Owned>(
  grid: Grid<Lane>,
  found: Set<Slot>,
  slot: Slot,
  direction: Direction,
) -> Bool {
  any other: Slot { found.has(other) and leads_to(grid, other, slot, direction) }
}

spec fn has_neighbors<Lane: Key + Copy + Owned>(
  grid: Grid<Lane>,
  found: Set<Slot>,
  slot: Slot,
  direction: Direction,
  depth: Int,
) -> Bool {
  every lane: Lane {
    if step(grid, slot, lane, direction) is some(other) and grid.level(other) < depth {
      found.has(other)
    }
  }
}

proof fn closed_set_makes_a_cut<Lane: Key + Copy + Owned>(grid: Grid<Lane>, cut: Cut) {
  require grid.is_packed()
  require every slot in cut.held_back {
    has_neighbors(grid, cut.held_back, slot, :forward, cut.layer)
  }

  claim grid.is_cut(cut)

  grid.rows_rise()
  prove every lane: Lane { grid.is_cut_on(lane, cut) } by {
    row = grid.rows.row(lane)
    prove every j in 1..row.size { grid.rows.next(row[j - 1], lane) == row[j] }
    prove every j in 1..row.size {
      if grid.is_ahead_of(row[j], cut) { grid.is_ahead_of(row[j - 1], cut) }
    }

    prove every j in 0..row.size {
      every i in 0..j {
        if grid.is_ahead_of(row[j], cut) { grid.is_ahead_of(row[i], cut) }
      }
    }
  }
}

spec fn is_undisturbed<Lane: Key + Copy + Owned>(
  grid: Grid<Lane>,
  slot: Slot,
  block: Set<Slot>,
  dependents: Set<Slot>,
) -> Bool {
  every lane: Lane {
    if grid.rows.previous(slot, lane) is some(other) {
      block.has(other) or not dependents.has(other)
    }
  }
}

proof fn cut_surrounds_block<Lane: Key + Copy + Owned>(
  grid: Grid<Lane>,
  cut: Cut,
  block: Set<Slot>,
) {
  require grid.is_packed() and grid.is_cut(cut)
  require every member in block {
    grid.level(member) <= cut.layer
      and cut.held_back.has(member)
      and is_undisturbed(grid, member, block, cut.held_back)
  }

  claim every member in block {
    every slot: Slot {
      if grid.precedes(member, slot) { not grid.is_ahead_of(slot, cut) }
    }
  }

  claim every member in block {
    every slot: Slot {
      if grid.precedes(slot, member) { block.has(slot) or grid.is_ahead_of(slot, cut) }
    }
  }

  grid.rows_rise()
  prove every lane: Lane {
    row = grid.rows.row(lane)
    every j in 0..row.size {
      every i in 0..j {
        if block.has(row[j]) { block.has(row[i]) or grid.is_ahead_of(row[i], cut) }
      }
    }
  } by {
    row = grid.rows.row(lane)
    prove every j in 1..row.size { grid.rows.previous(row[j], lane) == row[j - 1] }
    prove every j in 1..row.size {
      if block.has(row[j]) { block.has(row[j - 1]) or grid.is_ahead_of(row[j - 1], cut) }
    }

    prove every j in 0..row.size {
      every i in 0..j {
        if block.has(row[j]) { block.has(row[i]) or grid.is_ahead_of(row[i], cut) }
      }
    }
  }
}
