// Takes each of several blocks as one operation on all of its lanes, and finds an order in which
// they and the other slots can run.
part proofs/units

import ./grid { Grid }
import ./order { has_need, is_closed, is_loop, is_order }
import ./slots { Slot }

// Gives the position of the block that has each slot. A slot that's in no block isn't a key.
internal type Owners = Map<Slot, Size>

// What runs as one operation: the block at a position, or a slot that's in no block.
internal type Unit = block(Size) | lone(Slot)

// Why there's no order.
internal type Obstacle =
  | intruder(Size, Slot)  // The slot has to run in the middle of the block at this position.
  | tangle(List<Size>)    // Each of these blocks depends on the next, and the last on the first.

// Returns every unit, each after all that precede it.
internal fn in_order<Lane: Key + Copy + Owned>(grid: Grid<Lane>, owners: Owners) -> List<Unit>
    fails Obstacle {
  proved require grid.is_packed()
  claim if succeeds { is_lineup(grid, owners, result) }
  claim if fails Obstacle(obstacle) { is_obstacle(grid, owners, obstacle) }

  needs = needs_of(grid, owners)
  units = order.sorted(needs) catch found {
    circle = from_a_block(found.nodes)
    proof rotation_is_a_loop(needs, found.nodes, circle)
    proof needs_are_waits(grid, owners, needs)
    obstacle = obstacle_in(circle)
    proof obstacle_is_true(grid, owners, circle, obstacle)
    fail obstacle
  }

  proof order_is_a_lineup(grid, owners, needs, units)
  units
}

internal fn unit_of(owners: Owners, slot: Slot) -> Unit {
  if owners.get(slot) is some(position) { :block(position) } else { :lone(slot) }
}

// Returns the other units that come directly before each one.
fn needs_of<Lane: Key + Copy + Owned>(grid: Grid<Lane>, owners: Owners) -> Map<Unit, List<Unit>> {
  proved require grid.is_packed()
  claim is_closed(result) and are_needs(grid, owners, result)

  var needs = Map<Unit, List<Unit>>()
  slots = grid.slots()
  for done, slot in slots {
    invariant every unit: Unit {
      needs.has(unit) == any other in slots[..done] { unit_of(owners, other) == unit }
    }

    invariant every unit: Unit {
      every needed: Unit {
        has_need(needs, unit, needed) == any other in slots[..done] {
          unit_of(owners, other) == unit and is_need(grid, owners, other, needed)
        }
      }
    }

    add_needs(edit needs, unit_of(owners, slot), needed_by(grid, owners, slot))
  }

  needs
}

fn add_needs(edit needs: Map<Unit, List<Unit>>, unit: Unit, take more: List<Unit>) {
  claim every other: Unit {
    needs.has(other) == (other == unit or (old needs).has(other))
  }

  claim every other: Unit {
    every needed: Unit {
      has_need(needs, other, needed)
        == (has_need(old needs, other, needed) or (other == unit and (old more).has(needed)))
    }
  }

  needs.get_or_insert(unit, []).append(more)
}

fn needed_by<Lane: Key + Copy + Owned>(grid: Grid<Lane>, owners: Owners, slot: Slot) -> List<Unit> {
  claim every unit: Unit { result.has(unit) == is_need(grid, owners, slot, unit) }

  own = unit_of(owners, slot)
  var needed = List<Unit>()
  links = grid.rows.links_of(slot)
  for _, link in links {
    invariant every unit in needed { is_need(grid, owners, slot, unit) }
    invariant every lane: Lane {
      if grid.rows.previous(slot, lane) is some(other) and not _rest.has(lane) {
        unit_of(owners, other) == own or needed.has(unit_of(owners, other))
      }
    }

    unit = unit_of(owners, link.previous else continue)
    if unit != own { needed.push(unit) }
  }

  needed
}

// Returns the same loop, starting at one of its blocks.
fn from_a_block(units: [Unit]) -> List<Unit> {
  claim result[0] is :block(_)
    and any start in 0..units.size { result == units[start..] + units[..start] }

  start = units.find_where(unit => unit is :block(_)) else panic("slots alone never make a loop")
  units[start..] + units[..start]
}

// A loop through only one block leaves it and comes back, so its other units interrupt that block.
fn obstacle_in(units: [Unit]) -> Obstacle {
  claim is_read_from(units, result)

  var positions = List<Size>()
  for done, unit in units {
    invariant positions == positions_in(units[..done])

    if unit is :block(position) { positions.push(position) }
  }

  if positions.size == 1 and units[units.size - 1] is :lone(slot) {
    :intruder(positions[0], slot)
  } else {
    :tangle(positions)
  }
}

// A unit's place in a list of them.
internal spec fn turn_of(units: [Unit], unit: Unit) -> Int { units.find(unit) else -1 }

// Whether these are the units of a grid's slots, each once, and none is ahead of one that precedes
// it.
internal spec fn is_lineup<Lane: Key + Copy + Owned>(
  grid: Grid<Lane>,
  owners: Owners,
  units: [Unit],
) -> Bool {
  units.all_distinct(unit => unit)
    and (every unit: Unit {
      units.has(unit) == any slot: Slot { grid.has(slot) and unit_of(owners, slot) == unit }
    })
    and every a: Slot {
      every b: Slot {
        if grid.precedes(a, b) {
          turn_of(units, unit_of(owners, a)) <= turn_of(units, unit_of(owners, b))
        }
      }
    }
}

// Whether some slot of one unit depends on some slot of another.
internal spec fn waits_for<Lane: Key + Copy + Owned>(
  grid: Grid<Lane>,
  owners: Owners,
  later: Unit,
  earlier: Unit,
) -> Bool {
  any a: Slot {
    any b: Slot {
      unit_of(owners, a) == later and unit_of(owners, b) == earlier and grid.depends_on(a, b)
    }
  }
}

// Whether each of these blocks waits for the next.
internal spec fn is_chain<Lane: Key + Copy + Owned>(
  grid: Grid<Lane>,
  owners: Owners,
  positions: [Size],
) -> Bool {
  every at in 1..positions.size {
    waits_for(grid, owners, :block(positions[at - 1]), :block(positions[at]))
  }
}

internal spec fn is_obstacle<Lane: Key + Copy + Owned>(
  grid: Grid<Lane>,
  owners: Owners,
  obstacle: Obstacle,
) -> Bool {
  match obstacle {
    :intruder(position, slot) => {
      waits_for(grid, owners, :block(position), :lone(slot))
        and waits_for(grid, owners, :lone(slot), :block(position))
    }
    :tangle(positions) => {
      positions.size >= 2
        and positions.all_distinct(position => position)
        and is_chain(grid, owners, positions)
        and waits_for(grid, owners, :block(positions[positions.size - 1]), :block(positions[0]))
    }
  }
}
