part of reach

spec fn step<Lane: Key + Copy + Owned>(
  grid: Grid<Lane>,
  slot: Slot,
  lane: Lane,
  direction: Direction,
) -> Slot? {
  match direction {
    :backward => grid.rows.previous(slot, lane)
    :forward => grid.rows.next(slot, lane)
  }
}

spec fn leads_to<Lane: Key + Copy + Owned>(
  grid: Grid<Lane>,
  slot: Slot,
  other: Slot,
  direction: Direction,
) -> Bool {
  any lane: Lane { step(grid, slot, lane, direction) == other }
}

spec fn is_led_to<Lane: Key + Copy + Owned>(
  grid: Grid<Lane>,
  found: Set<Slot>,
  slot: Slot,
  direction: Direction,
) -> Bool {
  any other: Slot { found.has(other) and leads_to(grid, other, slot, direction) }
}

spec fn has_neighbors<Lane: Key + Copy + Owned>(
  grid: Grid<Lane>,
  found: Set<Slot>,
  slot: Slot,
  direction: Direction,
  depth: Int,
) -> Bool {
  every lane: Lane {
    if step(grid, slot, lane, direction) is some(other) and grid.level(other) < depth {
      found.has(other)
    }
  }
}

proof fn link_leads_to<Lane: Key + Copy + Owned>(
  grid: Grid<Lane>,
  slot: Slot,
  lane: Lane,
  link: Link,
  direction: Direction,
) {
  require grid.rows.link(slot, lane) == link
  claim step(grid, slot, lane, direction) == neighbor(link, direction)
  claim if neighbor(link, direction) is some(other) { leads_to(grid, slot, other, direction) }
}

proof fn more_keeps_neighbors<Lane: Key + Copy + Owned>(
  grid: Grid<Lane>,
  before: Set<Slot>,
  found: Set<Slot>,
  direction: Direction,
  depth: Int,
) {
  require every slot in before { found.has(slot) }
  claim every slot: Slot {
    if has_neighbors(grid, before, slot, direction, depth) {
      has_neighbors(grid, found, slot, direction, depth)
    }
  }

  claim every slot: Slot {
    if is_led_to(grid, before, slot, direction) { is_led_to(grid, found, slot, direction) }
  }
}

proof fn steps_back_are_dependencies<Lane: Key + Copy + Owned>(grid: Grid<Lane>, earlier: Slot) {
  require grid.is_packed()
  claim every slot: Slot {
    if leads_to(grid, slot, earlier, :backward) {
      grid.has(earlier) and grid.depends_on(slot, earlier)
    }
  } by {
    grid.neighbors_precede()            // The two are neighbors on some lane.
    prove grid.precedes(earlier, slot)  // That makes a chain of one step.
  }
}

// What's found on a lane is followed by more that's found, as far as the search went.
proof fn spreads_forward<Lane: Key + Copy + Owned>(
  grid: Grid<Lane>,
  found: Set<Slot>,
  depth: Int,
  lane: Lane,
) {
  spec row = grid.rows.row(lane)

  require grid.is_rising(lane)
  require every slot in found { has_neighbors(grid, found, slot, :forward, depth) }

  claim every j in 0..row.size {
    every i in 0..j {
      if found.has(row[i]) and grid.level(row[j]) < depth { found.has(row[j]) }
    }
  }

  grid.rows.row_is_linked(lane)
  prove every j in 1..row.size {
    if found.has(row[j - 1]) and grid.level(row[j]) < depth { found.has(row[j]) }
  } by {
    prove has_neighbors(grid, found, row[j - 1], :forward, depth)
    prove step(grid, row[j - 1], lane, :forward) == row[j]
  }
}

proof fn spreads_backward<Lane: Key + Copy + Owned>(
  grid: Grid<Lane>,
  found: Set<Slot>,
  lane: Lane,
) {
  spec row = grid.rows.row(lane)

  require every slot in found {
    has_neighbors(grid, found, slot, :backward, grid.layers.depth())
  }

  claim every j in 0..row.size {
    every i in 0..j {
      if found.has(row[j]) { found.has(row[i]) }
    }
  }

  grid.rows.row_is_linked(lane)
  prove every j in 1..row.size {
    if found.has(row[j]) { found.has(row[j - 1]) }
  } by {
    prove has_neighbors(grid, found, row[j], :backward, grid.layers.depth())
    prove step(grid, row[j], lane, :backward) == row[j - 1]
  }
}

proof fn closed_set_makes_a_cut<Lane: Key + Copy + Owned>(grid: Grid<Lane>, cut: Cut) {
  require grid.is_packed()
  require every slot in cut.held_back {
    has_neighbors(grid, cut.held_back, slot, :forward, cut.layer)
  }

  claim grid.is_cut(cut)

  grid.rows_rise()
  prove every lane: Lane { grid.is_cut_on(lane, cut) } by {
    spreads_forward(grid, cut.held_back, cut.layer, lane)
  }
}

spec fn is_undisturbed<Lane: Key + Copy + Owned>(
  grid: Grid<Lane>,
  slot: Slot,
  block: Set<Slot>,
  dependents: Set<Slot>,
) -> Bool {
  every lane: Lane {
    if grid.rows.previous(slot, lane) is some(other) {
      block.has(other) or not dependents.has(other)
    }
  }
}

proof fn cut_surrounds_block<Lane: Key + Copy + Owned>(
  grid: Grid<Lane>,
  cut: Cut,
  block: Set<Slot>,
) {
  require grid.is_packed() and grid.is_cut(cut)
  require every member in block {
    grid.level(member) <= cut.layer
      and cut.held_back.has(member)
      and is_undisturbed(grid, member, block, cut.held_back)
  }

  claim every member in block {
    every slot: Slot {
      if grid.precedes(member, slot) { not grid.is_ahead_of(slot, cut) }
    }
  }

  claim every member in block {
    every slot: Slot {
      if grid.precedes(slot, member) { block.has(slot) or grid.is_ahead_of(slot, cut) }
    }
  }

  grid.rows_rise()
  prove every lane: Lane {
    row = grid.rows.row(lane)
    every j in 0..row.size {
      every i in 0..j {
        if block.has(row[j]) { block.has(row[i]) or grid.is_ahead_of(row[i], cut) }
      }
    }
  } by {
    row = grid.rows.row(lane)
    grid.rows.row_is_linked(lane)
    prove every j in 1..row.size {
      if block.has(row[j]) { block.has(row[j - 1]) or grid.is_ahead_of(row[j - 1], cut) }
    }

    prove every j in 0..row.size {
      every i in 0..j {
        if block.has(row[j]) { block.has(row[i]) or grid.is_ahead_of(row[i], cut) }
      }
    }
  }
}

proof fn ancestors_are_exact<Lane: Key + Copy + Owned>(
  grid: Grid<Lane>,
  found: Set<Slot>,
  start: Slot,
) {
  require grid.is_packed() and found.has(start)
  require every slot in found {
    has_neighbors(grid, found, slot, :backward, grid.layers.depth())
  }

  require every slot in found { slot == start or is_led_to(grid, found, slot, :backward) }
  claim every a: Slot {
    (a != start and found.has(a)) == any b: Slot { found.has(b) and grid.precedes(a, b) }
  }

  claim every a: Slot { (a != start and found.has(a)) == grid.depends_on(start, a) }

  grid.rows_rise()
  grid.neighbors_precede()
  prove every b in found {
    every a: Slot {
      every lane: Lane {
        if grid.precedes_on(lane, a, b) { found.has(a) }
      }
    }
  } by {
    spreads_backward(grid, found, lane)
    grid.row_is_by_level(lane, a, b)
  }

  prove every a in found {
    a == start or any b: Slot { found.has(b) and grid.precedes(a, b) }
  }

  prove every a in found {
    a == start or (grid.depends_on(start, a) and grid.level(a) < grid.level(start))
  } by {
    leads_to_start(grid, found, start, a)
  }

  prove every a: Slot {
    if grid.depends_on(start, a) { a != start and found.has(a) }
  } by {
    grid.chains_rise(start, a)
    chain_stays_inside(grid, found, start, a)
  }
}

// A set that has whatever precedes its members has all that they depend on.
proof fn chain_stays_inside<Lane: Key + Copy + Owned>(
  grid: Grid<Lane>,
  found: Set<Slot>,
  later: Slot,
  earlier: Slot,
) {
  require found.has(later) and grid.depends_on(later, earlier)
  require every b in found {
    every a: Slot {
      if grid.precedes(a, b) { found.has(a) }
    }
  }

  decreases grid.level(later) + 1
  claim found.has(earlier)

  prove every a: Slot {
    if grid.precedes(a, later) and grid.depends_on(a, earlier) { found.has(earlier) }
  } by {
    chain_stays_inside(grid, found, a, earlier)
  }
}

proof fn leads_to_start<Lane: Key + Copy + Owned>(
  grid: Grid<Lane>,
  found: Set<Slot>,
  start: Slot,
  slot: Slot,
) {
  require found.has(slot)
  require every a in found {
    a == start or any b: Slot { found.has(b) and grid.precedes(a, b) }
  }

  decreases grid.layers.depth() - grid.level(slot)
  claim slot == start or grid.depends_on(start, slot)

  prove every b in found {
    if grid.precedes(slot, b) { grid.depends_on(start, slot) }
  } by {
    leads_to_start(grid, found, start, b)
    if b != start { grid.chains_join(start, b, slot) }
  }
}

// A search forward finds only what depends on its start, and all of that in the first layers.
proof fn descendants_are_exact<Lane: Key + Copy + Owned>(
  grid: Grid<Lane>,
  found: Set<Slot>,
  start: Set<Slot>,
  depth: Int,
) {
  require grid.is_packed() and every slot in start { found.has(slot) }
  require every slot in found { has_neighbors(grid, found, slot, :forward, depth) }
  require every slot in found { start.has(slot) or is_led_to(grid, found, slot, :forward) }
  claim every slot in found { start.has(slot) or grid.depends_on_any(slot, start) }
  claim every slot: Slot {
    if grid.level(slot) < depth and grid.depends_on_any(slot, start) { found.has(slot) }
  }

  grid.rows_rise()
  grid.neighbors_precede()
  prove every b in found {
    start.has(b) or any a in found { grid.precedes(a, b) }
  }

  prove every slot in found { start.has(slot) or grid.depends_on_any(slot, start) } by {
    comes_from_start(grid, found, start, slot)
  }

  prove every a in found {
    every b: Slot {
      every lane: Lane {
        if grid.precedes_on(lane, a, b) and grid.level(b) < depth { found.has(b) }
      }
    }
  } by {
    spreads_forward(grid, found, depth, lane)
    grid.row_is_by_level(lane, a, b)
  }

  prove every first in start {
    every slot: Slot {
      if grid.level(slot) < depth and grid.depends_on(slot, first) { found.has(slot) }
    }
  } by {
    chain_is_followed(grid, found, depth, slot, first)
  }
}

proof fn comes_from_start<Lane: Key + Copy + Owned>(
  grid: Grid<Lane>,
  found: Set<Slot>,
  start: Set<Slot>,
  slot: Slot,
) {
  require found.has(slot)
  require every b in found {
    start.has(b) or any a in found { grid.precedes(a, b) }
  }

  decreases grid.level(slot) + 1
  claim start.has(slot) or grid.depends_on_any(slot, start)

  prove every a in found {
    if grid.precedes(a, slot) { grid.depends_on_any(slot, start) }
  } by {
    comes_from_start(grid, found, start, a)
  }
}

proof fn chain_is_followed<Lane: Key + Copy + Owned>(
  grid: Grid<Lane>,
  found: Set<Slot>,
  depth: Int,
  later: Slot,
  earlier: Slot,
) {
  require found.has(earlier) and grid.depends_on(later, earlier) and grid.level(later) < depth
  require every a in found {
    every b: Slot {
      if grid.precedes(a, b) and grid.level(b) < depth { found.has(b) }
    }
  }

  decreases grid.level(later) + 1
  claim found.has(later)

  prove every a: Slot {
    if grid.precedes(a, later) and grid.depends_on(a, earlier) { found.has(a) }
  } by {
    chain_is_followed(grid, found, depth, a, earlier)
  }
}

proof fn all_are_placed<Lane: Key + Copy + Owned>(
  grid: Grid<Lane>,
  found: Set<Slot>,
  start: Slot,
  direction: Direction,
) {
  require grid.is_packed()
  require every slot in found { slot == start or is_led_to(grid, found, slot, direction) }
  claim every slot in found { slot == start or grid.has(slot) }
}

// A chain that leaves a block has to come back in by a last step, so it's enough to look at those.
proof fn nothing_interrupts<Lane: Key + Copy + Owned>(grid: Grid<Lane>, block: Set<Slot>) {
  require every member in block {
    every slot: Slot {
      if grid.precedes(slot, member) { block.has(slot) or not grid.depends_on_any(slot, block) }
    }
  }

  claim every slot: Slot { not grid.interrupts(slot, block) }

  prove every member in block {
    every slot: Slot {
      if grid.depends_on(member, slot) and grid.depends_on_any(slot, block) { block.has(slot) }
    }
  } by {
    chain_stays_in_block(grid, block, member, slot)
  }
}

proof fn chain_stays_in_block<Lane: Key + Copy + Owned>(
  grid: Grid<Lane>,
  block: Set<Slot>,
  later: Slot,
  earlier: Slot,
) {
  require block.has(later)
    and grid.depends_on(later, earlier)
    and grid.depends_on_any(earlier, block)
  require every member in block {
    every slot: Slot {
      if grid.precedes(slot, member) { block.has(slot) or not grid.depends_on_any(slot, block) }
    }
  }

  decreases grid.level(later) + 1
  claim block.has(earlier)

  prove every step: Slot {
    if grid.precedes(step, later) and grid.depends_on(step, earlier) { block.has(earlier) }
  } by {
    prove every first in block {
      if grid.depends_on(earlier, first) { grid.depends_on(step, first) }
    } by {
      grid.chains_join(step, earlier, first)
    }

    chain_stays_in_block(grid, block, step, earlier)
  }
}
