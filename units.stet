// Takes each of several blocks as one operation on all of its lanes, and finds an order in which
// they and the other slots can run.
import ./grid { Grid }
import ./order
import ./slots { Slot }

// Gives the position of the block that has each slot. A slot that's in no block isn't a key.
internal type Owners = Map<Slot, Size>

// What runs as one operation: the block at a position, or a slot that's in no block.
internal type Unit = block(Size) | lone(Slot)

// Why there's no order.
internal type Obstacle =
  | intruder(Size, Slot)  // The slot has to run in the middle of the block at this position.
  | tangle(List<Size>)    // Each of these blocks depends on the next, and the last on the first.

// Returns every unit, each after all that precede it.
internal fn in_order<Lane: Key + Copy + Owned>(grid: Grid<Lane>, owners: Owners) -> List<Unit>
    fails Obstacle {
  order.sorted(needs_of(grid, owners)) catch found { fail obstacle_in(from_a_block(found.nodes)) }
}

fn unit_of(owners: Owners, slot: Slot) -> Unit {
  if owners.get(slot) is some(position) { :block(position) } else { :lone(slot) }
}

// Returns the other units that come directly before each one.
fn needs_of<Lane: Key + Copy + Owned>(grid: Grid<Lane>, owners: Owners) -> Map<Unit, List<Unit>> {
  var needs = Map<Unit, List<Unit>>()
  for slot in grid.slots() {
    needs.get_or_insert(unit_of(owners, slot), []).append(needed_by(grid, owners, slot))
  }

  needs
}

fn needed_by<Lane: Key + Copy + Owned>(grid: Grid<Lane>, owners: Owners, slot: Slot) -> List<Unit> {
  own = unit_of(owners, slot)
  var needed = List<Unit>()
  links = grid.rows.links_of(slot)
  for _, link in links {
    unit = unit_of(owners, link.previous else continue)
    if unit != own { needed.push(unit) }
  }

  needed
}

// Returns the same loop, starting at one of its blocks.
fn from_a_block(units: [Unit]) -> List<Unit> {
  start = units.find_where(unit => unit is :block(_)) else panic("slots alone never make a loop")
  units[start..] + units[..start]
}

// A loop through only one block leaves it and comes back, so its other units interrupt that block.
fn obstacle_in(units: [Unit]) -> Obstacle {
  var positions = List<Size>()
  for unit in units {
    if unit is :block(position) { positions.push(position) }
  }

  if positions.size == 1 and units[units.size - 1] is :lone(slot) {
    :intruder(positions[0], slot)
  } else {
    :tangle(positions)
  }
}
