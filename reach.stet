// Follows a grid's links, to find what some slots depend on or what depends on them.
part proofs/reach

import ./grid { Cut, Grid }
import ./rows { Link }
import ./slots { Slot }

internal type Direction = backward | forward

// A slot outside a block that has to come after one part of it, and before another.
internal data Intruder { slot: Slot }

// Returns the other slots that can be reached from this one, layer by layer.
internal fn reached_from<Lane: Key + Copy + Owned>(
  grid: Grid<Lane>,
  slot: Slot,
  direction: Direction,
) -> List<Slot> {
  proved require grid.is_packed()
  claim every other in result { grid.has(other) }
  claim if direction is :backward {
    every a: Slot {
      result.has(a) == any b: Slot { (b == slot or result.has(b)) and grid.precedes(a, b) }
    }
  }

  claim every other: Slot {
    result.has(other) == match direction {
      :backward => grid.depends_on(slot, other)
      :forward => grid.depends_on(other, slot)
    }
  }

  claim every j in 0..result.size {
    every i in 0..j {
      result[i] != result[j] and grid.level(result[i]) <= grid.level(result[j])
    }
  }

  spec start = Set.of([slot])
  found = reach(grid, Set.of([slot]), direction, grid.layers.depth())
  proof if direction is :forward {
    descendants_are_exact(grid, found, start, grid.layers.depth())
  }

  proof if direction is :backward { ancestors_are_exact(grid, found, slot) }
  proof { all_are_placed(grid, found, slot, direction) }
  var others = found.keys()
  others.retain(other => other != slot)
  others.sort_by_int(other => grid.layer(other))
  prove every other: Slot { not grid.depends_on(other, other) } by {
    if grid.depends_on(other, other) { grid.chains_rise(other, other) }
  }

  prove every other: Slot { others.has(other) == (other != slot and found.has(other)) }
  others
}

// Returns the starting slots, and all that can be reached from them in the first `depth` layers.
fn reach<Lane: Key + Copy + Owned>(
  grid: Grid<Lane>,
  start: Set<Slot>,
  direction: Direction,
  depth: Int,
) -> Set<Slot> {
  claim every slot in start { result.has(slot) }
  claim every slot in result { has_neighbors(grid, result, slot, direction, depth) }
  claim every slot in result { start.has(slot) or is_led_to(grid, result, slot, direction) }

  var found = copy start, unvisited = start.keys()
  while unvisited.pop() is some(slot) {
    invariant (every first in start { found.has(first) })
      and every other in unvisited { found.has(other) }
    invariant every other in found {
      unvisited.has(other) or has_neighbors(grid, found, other, direction, depth)
    }

    invariant every other in found { start.has(other) or is_led_to(grid, found, other, direction) }

    spec (was_found, was_unvisited) = (found, unvisited)
    links = grid.rows.links_of(slot)
    for _lane, link in links {
      invariant every other in was_found { found.has(other) }
      invariant every other in was_unvisited { unvisited.has(other) }
      invariant every other in unvisited { found.has(other) }
      invariant every other in found {
        was_found.has(other) or (unvisited.has(other) and leads_to(grid, slot, other, direction))
      }

      invariant every lane: Lane {
        if step(grid, slot, lane, direction) is some(other) and not _rest.has(lane) {
          grid.level(other) >= depth or found.has(other)
        }
      }

      other = neighbor(link, direction) else continue
      proof link_leads_to(grid, slot, _lane, link, direction)
      if grid.layer(other) < depth and found.add(other) { unvisited.push(other) }
    }

    prove has_neighbors(grid, found, slot, direction, depth)
    proof more_keeps_neighbors(grid, was_found, found, direction, depth)
  }

  found
}

// Returns the place where a block's replacement goes, which is after all that the block depends on,
// and before all that depends on it.
internal fn cut_for<Lane: Key + Copy + Owned>(grid: Grid<Lane>, block: Set<Slot>) -> Cut
    fails Intruder {
  proved require grid.is_packed()
  claim if fails Intruder { slot } { grid.has(slot) and grid.interrupts(slot, block) }
  claim if succeeds {
    grid.is_cut(result) and every slot: Slot { not grid.interrupts(slot, block) }
  }

  claim if succeeds {
    every slot: Slot {
      if grid.has(slot) and not block.has(slot) {
        grid.is_ahead_of(slot, result) == grid.stays_ahead_of(slot, block)
      }
    }
  }

  claim if succeeds {
    every member in block {
      every slot: Slot {
        if not block.has(slot) {
          (if grid.precedes(slot, member) { grid.is_ahead_of(slot, result) })
            and if grid.precedes(member, slot) { not grid.is_ahead_of(slot, result) }
        }
      }
    }
  }

  var last_layer: Size = 0
  for slot in block { last_layer = max(last_layer, grid.layer(slot)) }
  prove last_layer == 0 or any member in block { grid.level(member) == last_layer }

  held_back = reach(grid, block, :forward, last_layer)
  proof descendants_are_exact(grid, held_back, block, last_layer)
  if find_intruder(grid, block, held_back) is some(slot) {
    proof steps_back_are_dependencies(grid, slot)
    fail Intruder { slot }
  }

  cut = Cut { layer: last_layer, held_back }
  proof closed_set_makes_a_cut(grid, cut)
  proof cut_surrounds_block(grid, cut, block)
  proof nothing_interrupts(grid, block)
  cut
}

// Returns a slot outside the block that depends on it, and directly precedes one of its members.
fn find_intruder<Lane: Key + Copy + Owned>(
  grid: Grid<Lane>,
  block: Set<Slot>,
  dependents: Set<Slot>,
) -> Slot? {
  claim if result is some(other) {
    dependents.has(other)
      and not block.has(other)
      and any slot in block { leads_to(grid, slot, other, :backward) }
  }

  claim if result is none {
    every slot in block { is_undisturbed(grid, slot, block, dependents) }
  }

  for slot in block {
    links = grid.rows.links_of(slot)
    for _lane, link in links {
      invariant every lane: Lane {
        if grid.rows.previous(slot, lane) is some(other) and not _rest.has(lane) {
          block.has(other) or not dependents.has(other)
        }
      }

      previous = link.previous else continue
      proof link_leads_to(grid, slot, _lane, link, :backward)
      if dependents.has(previous) and not block.has(previous) { return previous }
    }

    prove is_undisturbed(grid, slot, block, dependents)
  }

  none
}

fn neighbor(link: Link, direction: Direction) -> Slot? {
  match direction {
    :backward => link.previous
    :forward => link.next
  }
}
