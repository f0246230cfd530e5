part of units

// Whether a unit other than a slot's own comes directly before that slot.
spec fn is_need<Lane: Key + Copy + Owned>(
  grid: Grid<Lane>,
  owners: Owners,
  slot: Slot,
  unit: Unit,
) -> Bool {
  unit != unit_of(owners, slot) and any lane: Lane {
    grid.rows.previous(slot, lane) is some(other) and unit_of(owners, other) == unit
  }
}

spec fn are_needs<Lane: Key + Copy + Owned>(
  grid: Grid<Lane>,
  owners: Owners,
  needs: Map<Unit, List<Unit>>,
) -> Bool {
  (every unit: Unit {
    needs.has(unit) == any slot: Slot { grid.has(slot) and unit_of(owners, slot) == unit }
  })
    and every unit: Unit {
      every needed: Unit {
        has_need(needs, unit, needed) == any slot: Slot {
          grid.has(slot) and unit_of(owners, slot) == unit and is_need(grid, owners, slot, needed)
        }
      }
    }
}

proof fn order_is_a_lineup<Lane: Key + Copy + Owned>(
  grid: Grid<Lane>,
  owners: Owners,
  needs: Map<Unit, List<Unit>>,
  units: [Unit],
) {
  require grid.is_packed() and are_needs(grid, owners, needs) and is_order(needs, units)
  require every unit: Unit { units.has(unit) == needs.has(unit) }
  claim is_lineup(grid, owners, units)

  grid.rows_rise()
  prove every unit: Unit {
    every needed: Unit {
      if has_need(needs, unit, needed) { turn_of(units, needed) < turn_of(units, unit) }
    }
  }

  prove every lane: Lane {
    row = grid.rows.row(lane)
    every j in 0..row.size {
      every i in 0..j {
        turn_of(units, unit_of(owners, row[i])) <= turn_of(units, unit_of(owners, row[j]))
      }
    }
  } by {
    row = grid.rows.row(lane)
    prove every j in 1..row.size {
      unit_of(owners, row[j - 1]) == unit_of(owners, row[j])
        or is_need(grid, owners, row[j], unit_of(owners, row[j - 1]))
    }

    prove every j in 1..row.size {
      turn_of(units, unit_of(owners, row[j - 1])) <= turn_of(units, unit_of(owners, row[j]))
    }
  }
}

proof fn rotation_is_a_loop(needs: Map<Unit, List<Unit>>, units: [Unit], rotated: [Unit]) {
  require is_loop(needs, units)
    and any start in 0..units.size { rotated == units[start..] + units[..start] }
  claim is_loop(needs, rotated)
}

proof fn needs_are_waits<Lane: Key + Copy + Owned>(
  grid: Grid<Lane>,
  owners: Owners,
  needs: Map<Unit, List<Unit>>,
) {
  require grid.is_packed() and are_needs(grid, owners, needs)
  claim every unit: Unit {
    every needed: Unit {
      if has_need(needs, unit, needed) { unit != needed and waits_for(grid, owners, unit, needed) }
    }
  }

  prove every slot: Slot {
    every lane: Lane {
      if grid.rows.previous(slot, lane) is some(other) {
        grid.precedes(other, slot) and grid.depends_on(slot, other)
      }
    }
  }
}

// The positions of the blocks among some units.
spec fn positions_in(units: [Unit]) -> [Size] {
  claim every position: Size { result.has(position) == units.has(:block(position)) }

  last = units.last() else return []
  positions_in(units[..units.size - 1]) + if last is :block(position) { [position] } else { [] }
}

spec fn is_read_from(units: [Unit], obstacle: Obstacle) -> Bool {
  match obstacle {
    :intruder(position, slot) => positions_in(units) == [position] and units.last() == :lone(slot)
    :tangle(positions) => {
      positions == positions_in(units) and (positions.size != 1 or units.last() is some(:block(_)))
    }
  }
}

// Whether these are different units that start with a block, and each waits for the next.
spec fn is_path<Lane: Key + Copy + Owned>(grid: Grid<Lane>, owners: Owners, units: [Unit]) -> Bool {
  units.first() is some(:block(_))
    and units.all_distinct(unit => unit)
    and every at in 1..units.size { waits_for(grid, owners, units[at - 1], units[at]) }
}

proof fn obstacle_is_true<Lane: Key + Copy + Owned>(
  grid: Grid<Lane>,
  owners: Owners,
  units: [Unit],
  obstacle: Obstacle,
) {
  require is_path(grid, owners, units) and units.size >= 2 and is_read_from(units, obstacle)
  require waits_for(grid, owners, units[units.size - 1], units[0])
  claim is_obstacle(grid, owners, obstacle)

  blocks_make_a_chain(grid, owners, units)
  positions = positions_in(units)
  if units[units.size - 1] is :lone(slot) {
    waits_join(grid, owners, :block(positions[positions.size - 1]), slot, units[0])
  }
}

// A block waits for the next one on a path, through the lone slots that are between them.
proof fn blocks_make_a_chain<Lane: Key + Copy + Owned>(
  grid: Grid<Lane>,
  owners: Owners,
  units: [Unit],
) {
  spec positions = positions_in(units)

  require is_path(grid, owners, units)
  decreases units.size

  claim positions.size >= 1 and units[0] == :block(positions[0])
  claim positions.all_distinct(position => position) and is_chain(grid, owners, positions)
  claim match units[units.size - 1] {
    :block(position) => position == positions[positions.size - 1]
    :lone(slot) => waits_for(grid, owners, :block(positions[positions.size - 1]), :lone(slot))
  }

  if units.size > 1 {
    blocks_make_a_chain(grid, owners, units[..units.size - 1])
    earlier = positions_in(units[..units.size - 1])
    if units[units.size - 2] is :lone(slot) {
      waits_join(grid, owners, :block(earlier[earlier.size - 1]), slot, units[units.size - 1])
    }
  }
}

proof fn waits_join<Lane: Key + Copy + Owned>(
  grid: Grid<Lane>,
  owners: Owners,
  last: Unit,
  slot: Slot,
  first: Unit,
) {
  require waits_for(grid, owners, last, :lone(slot)) and waits_for(grid, owners, :lone(slot), first)
  claim waits_for(grid, owners, last, first)

  prove every a: Slot {
    every b: Slot {
      if grid.depends_on(a, slot) and grid.depends_on(slot, b) { grid.depends_on(a, b) }
    }
  } by {
    grid.chains_join(a, slot, b)
  }
}
