part of reach

spec fn step<Lane: Key + Copy + Owned>(
  grid: Grid<Lane>,
  slot: Slot,
  lane: Lane,
  direction: Direction,
) -> Slot? {
  match direction {
    :backward => grid.rows.previous(slot, lane)
    :forward => grid.rows.next(slot, lane)
  }
}

spec fn leads_to<Lane: Key + Copy + Owned>(
  grid: Grid<Lane>,
  slot: Slot,
  other: Slot,
  direction: Direction,
) -> Bool {
  any lane: Lane { step(grid, slot, lane, direction) == other }
}

spec fn is_led_to<Lane: Key + Copy + Owned>(
  grid: Grid<Lane>,
  found: Set<Slot>,
  slot: Slot,
  direction: Direction,
) -> Bool {
  any other: Slot { found.has(other) and leads_to(grid, other, slot, direction) }
}

spec fn has_neighbors<Lane: Key + Copy + Owned>(
  grid: Grid<Lane>,
  found: Set<Slot>,
  slot: Slot,
  direction: Direction,
  depth: Int,
) -> Bool {
  every lane: Lane {
    if step(grid, slot, lane, direction) is some(other) and grid.level(other) < depth {
      found.has(other)
    }
  }
}

proof fn closed_set_makes_a_cut<Lane: Key + Copy + Owned>(grid: Grid<Lane>, cut: Cut) {
  require grid.is_packed()
  require every slot in cut.held_back {
    has_neighbors(grid, cut.held_back, slot, :forward, cut.layer)
  }

  claim grid.is_cut(cut)

  grid.rows_rise()
  prove every lane: Lane { grid.is_cut_on(lane, cut) } by {
    row = grid.rows.row(lane)
    prove every j in 1..row.size { grid.rows.next(row[j - 1], lane) == row[j] }
    prove every j in 1..row.size {
      if grid.is_ahead_of(row[j], cut) { grid.is_ahead_of(row[j - 1], cut) }
    }

    prove every j in 0..row.size {
      every i in 0..j {
        if grid.is_ahead_of(row[j], cut) { grid.is_ahead_of(row[i], cut) }
      }
    }
  }
}

spec fn is_undisturbed<Lane: Key + Copy + Owned>(
  grid: Grid<Lane>,
  slot: Slot,
  block: Set<Slot>,
  dependents: Set<Slot>,
) -> Bool {
  every lane: Lane {
    if grid.rows.previous(slot, lane) is some(other) {
      block.has(other) or not dependents.has(other)
    }
  }
}

proof fn cut_surrounds_block<Lane: Key + Copy + Owned>(
  grid: Grid<Lane>,
  cut: Cut,
  block: Set<Slot>,
) {
  require grid.is_packed() and grid.is_cut(cut)
  require every member in block {
    grid.level(member) <= cut.layer
      and cut.held_back.has(member)
      and is_undisturbed(grid, member, block, cut.held_back)
  }

  claim every member in block {
    every slot: Slot {
      if grid.precedes(member, slot) { not grid.is_ahead_of(slot, cut) }
    }
  }

  claim every member in block {
    every slot: Slot {
      if grid.precedes(slot, member) { block.has(slot) or grid.is_ahead_of(slot, cut) }
    }
  }

  grid.rows_rise()
  prove every lane: Lane {
    row = grid.rows.row(lane)
    every j in 0..row.size {
      every i in 0..j {
        if block.has(row[j]) { block.has(row[i]) or grid.is_ahead_of(row[i], cut) }
      }
    }
  } by {
    row = grid.rows.row(lane)
    prove every j in 1..row.size { grid.rows.previous(row[j], lane) == row[j - 1] }
    prove every j in 1..row.size {
      if block.has(row[j]) { block.has(row[j - 1]) or grid.is_ahead_of(row[j - 1], cut) }
    }

    prove every j in 0..row.size {
      every i in 0..j {
        if block.has(row[j]) { block.has(row[i]) or grid.is_ahead_of(row[i], cut) }
      }
    }
  }
}

proof fn ancestors_are_exact<Lane: Key + Copy + Owned>(
  grid: Grid<Lane>,
  found: Set<Slot>,
  start: Slot,
) {
  require grid.is_packed() and found.has(start)
  require every slot in found {
    has_neighbors(grid, found, slot, :backward, grid.layers.depth())
  }

  require every slot in found { slot == start or is_led_to(grid, found, slot, :backward) }
  claim every a: Slot {
    (a != start and found.has(a)) == any b: Slot { found.has(b) and grid.precedes(a, b) }
  }

  grid.rows_rise()
  grid.rows.links_are_mutual()
  prove every lane: Lane {
    row = grid.rows.row(lane)
    every j in 0..row.size {
      every i in 0..j {
        if found.has(row[j]) { found.has(row[i]) }
      }
    }
  } by {
    row = grid.rows.row(lane)
    prove every j in 1..row.size { grid.rows.previous(row[j], lane) == row[j - 1] }
    prove every j in 1..row.size {
      if found.has(row[j]) { found.has(row[j - 1]) }
    }
  }

  prove every a in found {
    a == start or any b: Slot { found.has(b) and grid.precedes(a, b) }
  }

  prove every a in found { grid.level(a) <= grid.level(start) } by {
    none_is_later(grid, found, start, a)
  }
}

proof fn none_is_later<Lane: Key + Copy + Owned>(
  grid: Grid<Lane>,
  found: Set<Slot>,
  start: Slot,
  slot: Slot,
) {
  require found.has(slot)
  require every a in found {
    a == start or any b: Slot { found.has(b) and grid.precedes(a, b) }
  }

  decreases grid.layers.depth() - grid.level(slot)
  claim grid.level(slot) <= grid.level(start)

  prove every b in found {
    if grid.precedes(slot, b) { grid.level(b) <= grid.level(start) }
  } by {
    none_is_later(grid, found, start, b)
  }
}

proof fn all_are_placed<Lane: Key + Copy + Owned>(
  grid: Grid<Lane>,
  found: Set<Slot>,
  start: Slot,
  direction: Direction,
) {
  require grid.is_packed()
  require every slot in found { slot == start or is_led_to(grid, found, slot, direction) }
  claim every slot in found { slot == start or grid.has(slot) }
}
