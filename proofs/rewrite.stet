// Packing the units again in a plan's order puts each block's replacements in its place.
part of lanepack

spec fn is_added(added: [List<Slot>], slot: Slot) -> Bool {
  any own in added { own.has(slot) }
}

spec fn are_disjoint(added: [List<Slot>]) -> Bool {
  every j in 0..added.size {
    every i in 0..j {
      every slot in added[i] { not added[j].has(slot) }
    }
  }
}

spec fn has_added_slots<T: Owned, Lane: Owned>(
  ops: Slots<Op<T, Lane>>,
  before: Slots<Op<T, Lane>>,
  added: [List<Slot>],
  rewrites: [Rewrite<T, Lane>],
) -> Bool {
  added.size == rewrites.size
    and ops.is_no_older_than(before)
    and are_disjoint(added)
    and every i, own in added { ops.holds_new(before, own, rewrites[i].ops) }
}

// A slot's unit, once each block stands for its replacements.
spec fn new_unit(added: [List<Slot>], slot: Slot) -> Unit {
  if added.find_where(own => own.has(slot)) is some(found) and Size.of(found) is some(position) {
    :block(position)
  } else {
    :lone(slot)
  }
}

spec fn members(added: [List<Slot>], unit: Unit) -> [Slot] {
  match unit {
    :block(position) => if position < added.size { added[position] } else { [] }
    :lone(slot) => [slot]
  }
}

spec fn can_refill(order: [Unit], added: [List<Slot>]) -> Bool {
  order.all_distinct(unit => unit) and every unit in order {
    has_no_repeats(members(added, unit)) and every slot: Slot {
      members(added, unit).has(slot) == (new_unit(added, slot) == unit)
    }
  }
}

// Whether each of a grid's slots is on just the lanes that its operation names.
spec fn has_own_lanes<T: Owned, Lane: Key + Copy + Owned>(
  grid: Grid<Lane>,
  ops: Slots<Op<T, Lane>>,
) -> Bool {
  every slot: Slot {
    if grid.has(slot) {
      ops.get(slot) is some(op)
        and every lane: Lane { grid.rows.uses(slot, lane) == op.lanes.has(lane) }
    }
  }
}

spec fn is_in_sequence<Lane: Key + Copy + Owned>(grid: Grid<Lane>, slots: [Slot]) -> Bool {
  every j in 0..slots.size {
    every i in 0..j { not grid.precedes(slots[j], slots[i]) }
  }
}

spec fn has_appended<Lane: Key + Copy + Owned>(
  grid: Grid<Lane>,
  before: Grid<Lane>,
  slots: [Slot],
) -> Bool {
  (every slot: Slot { grid.has(slot) == (before.has(slot) or slots.has(slot)) })
    and is_in_sequence(grid, slots)
    and every a: Slot {
      every b: Slot {
        if grid.precedes(a, b) { slots.has(b) or before.precedes(a, b) }
      }
    }
}

spec fn is_refilled<Lane: Key + Copy + Owned>(
  grid: Grid<Lane>,
  order: [Unit],
  added: [List<Slot>],
) -> Bool {
  (every slot: Slot { grid.has(slot) == order.has(new_unit(added, slot)) })
    and (every unit in order { is_in_sequence(grid, members(added, unit)) })
    and every a: Slot {
      every b: Slot {
        if grid.precedes(a, b) {
          turn_of(order, new_unit(added, a)) <= turn_of(order, new_unit(added, b))
        }
      }
    }
}

proof fn refill_goes_on<Lane: Key + Copy + Owned>(
  grid: Grid<Lane>,
  before: Grid<Lane>,
  order: [Unit],
  done: Int,
  added: [List<Slot>],
) {
  require 0 <= done < order.size and can_refill(order, added) and before.is_packed()
  require is_refilled(before, order[..done], added)
    and has_appended(grid, before, members(added, order[done]))
  claim is_refilled(grid, order[..done + 1], added)

  prove every unit in order[..done] {
    turn_of(order[..done + 1], unit) == turn_of(order[..done], unit)
  }

  prove turn_of(order[..done + 1], order[done]) == done
  prove every a: Slot {
    every b: Slot {
      if before.precedes(a, b) { before.has(a) and before.has(b) }
    }
  }
}

proof fn Sequence.plan_fits(
  self,
  plan: Plan,
  rewrites: [Rewrite<T, Lane>],
  stored: Slots<Op<T, Lane>>,
  added: [List<Slot>],
) {
  require @is_plan(plan, rewrites) and has_added_slots(stored, @ops, added, rewrites)
  claim can_refill(plan.order, added)
  claim every slot: Slot {
    plan.order.has(new_unit(added, slot))
      == (is_added(added, slot) or (@ops.is_used(slot) and not plan.owners.has(slot)))
  }

  @turns_follow_slots(plan, rewrites)
  prove every slot: Slot {
    plan.order.has(:lone(slot)) == (@ops.is_used(slot) and not plan.owners.has(slot))
  }
}

proof fn new_units_are_exact(added: [List<Slot>]) {
  require are_disjoint(added) and added.size <= Size.max_items()
  claim every position, own in added {
    every slot in own { new_unit(added, slot) is :block(found) and found == position }
  }

  claim every slot: Slot {
    match new_unit(added, slot) {
      :block(position) => position < added.size and added[position].has(slot)
      :lone(own) => own == slot and not is_added(added, slot)
    }
  }
}

proof fn Sequence.refill_rewrites(
  self,
  before: Sequence<T, Lane>,
  plan: Plan,
  rewrites: [Rewrite<T, Lane>],
  added: [List<Slot>],
  ids: [List<Id>],
) {
  require before.is_plan(plan, rewrites) and has_added_slots(@ops, before.ops, added, rewrites)
  require is_refilled(@grid, plan.order, added)
  require every slot: Slot {
    if plan.owners.has(slot) {
      not @ops.is_used(slot)
    } else {
      is_added(added, slot) or @ops.keeps(before.ops, slot)
    }
  }

  require ids.size == added.size and every i, own in ids {
    own.size == added[i].size and every at, id in own { id == @ops.id_at(added[i][at]) }
  }

  claim @keeps_order(before) and @keeps_ids(before) and @issues_like(before)
  claim @has_rewritten(before, rewrites, ids)

  before.turns_follow_slots(plan, rewrites)
  new_units_are_exact(added)
  @ids_follow_slots()
  prove every i, own in ids {
    every at, id in own {
      @ops.find(id) == added[i][at]
        and not before.has_issued(id)
        and @holds(id, rewrites[i].ops[at])
    }
  }

  prove every id: Id {
    if before.ops.find(id) is some(slot) { is_replaced(rewrites, id) == plan.owners.has(slot) }
  }

  prove every id: Id {
    if before.has(id) {
      @ops.find(id) == if is_replaced(rewrites, id) { none } else { before.ops.find(id) }
    }
  }

  prove every id: Id {
    if @has(id) { before.has(id) or is_in_any(ids, id) }
  }

  prove every id: Id {
    @has(id) == ((before.has(id) and not is_replaced(rewrites, id)) or is_in_any(ids, id))
  }

  prove @keeps_ids(before)
  prove every a: Id {
    every b: Id {
      if @precedes(a, b) { @new_turn(plan, added, a) <= @new_turn(plan, added, b) }
    }
  }

  prove every id: Id {
    if @has(id) and before.has(id) { @new_turn(plan, added, id) == before.turn(plan, id) }
  }

  prove every i, own in ids {
    every id in own { @new_turn(plan, added, id) == block_turn(plan, i) }
  }

  prove every i, rewrite in rewrites {
    every id: Id {
      rewrite.block.has(id) == (before.turn(plan, id) == block_turn(plan, i))
    }
  }

  prove every a: Id {
    every b: Id {
      if before.has(a) and before.has(b) and @has(a) and a != b {
        before.turn(plan, a) != before.turn(plan, b)
      }
    }
  }

  @layers_are_packed()
  prove @keeps_order(before)
  prove every i, rewrite in rewrites { @has_added_all(before, ids[i], rewrite.ops) }
  prove every i, rewrite in rewrites {
    every new in ids[i] {
      every replaced in rewrite.block { @stands_in_for(before, new, replaced) }
    }
  }

  prove every i in 0..ids.size {
    every j in 0..ids.size { i == j or block_turn(plan, i) != block_turn(plan, j) }
  }
}

spec fn Sequence.new_turn(self, plan: Plan, added: [List<Slot>], id: Id) -> Int {
  if @ops.find(id) is some(slot) { turn_of(plan.order, new_unit(added, slot)) } else { -1 }
}
