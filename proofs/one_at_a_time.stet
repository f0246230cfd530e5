// A plan gives each operation a turn, and a replacement takes its block's. `rewrite` leaves every
// lane in the order of those turns, and so does each `replace`, so they end with the same lanes.
part of lanepack

// The turn of one of this sequence's operations, or of one that was added in place of a block.
spec fn Sequence.turn_with(self, plan: Plan, added: [List<Id>], id: Id) -> Int {
  if added.find_where(own => own.has(id)) is some(position) {
    block_turn(plan, position)
  } else {
    @turn(plan, id)
  }
}

spec fn Sequence.is_in_turn(
  self,
  before: Sequence<T, Lane>,
  plan: Plan,
  added: [List<Id>],
) -> Bool {
  every a: Id {
    every b: Id {
      if @precedes(a, b) {
        before.turn_with(plan, added, a) <= before.turn_with(plan, added, b)
      }
    }
  }
}

// Whether just the rewrites at these positions have been made, wherever their operations went.
spec fn Sequence.has_applied(
  self,
  before: Sequence<T, Lane>,
  rewrites: [Rewrite<T, Lane>],
  done: [Size],
  added: [List<Id>],
) -> Bool {
  added.size == rewrites.size
    and @keeps_ids(before)
    and (every position in done {
      position < added.size and @has_added_all(before, added[position], rewrites[position].ops)
    })
    and (every position: Size {
      position >= added.size or done.has(position) or added[position].is_empty()
    })
    and (every id: Id {
      @has(id)
        == (is_in_any(added, id)
          or (before.has(id) and every position in done { not rewrites[position].block.has(id) }))
    })
    and every i in 0..added.size {
      every j in 0..added.size {
        i == j or every id in added[i] { not added[j].has(id) }
      }
    }
}

internal spec fn Sequence.keeps_to_plan(
  self,
  before: Sequence<T, Lane>,
  plan: Plan,
  rewrites: [Rewrite<T, Lane>],
  done: [Size],
  added: [List<Id>],
) -> Bool {
  @has_applied(before, rewrites, done, added) and @is_in_turn(before, plan, added)
}

// Two operations have the same turn only if they're in the same block, or replace the same one.
proof fn Sequence.turns_are_exact(
  self,
  before: Sequence<T, Lane>,
  plan: Plan,
  rewrites: [Rewrite<T, Lane>],
  done: [Size],
  added: [List<Id>],
) {
  require before.is_plan(plan, rewrites) and @has_applied(before, rewrites, done, added)
  claim every id: Id {
    if before.has(id) {
      not is_in_any(added, id) and before.turn_with(plan, added, id) == before.turn(plan, id)
    }
  }

  claim every i, own in added {
    every id in own { before.turn_with(plan, added, id) == block_turn(plan, i) }
  }

  claim every i, rewrite in rewrites {
    every id: Id {
      rewrite.block.has(id) == (before.turn(plan, id) == block_turn(plan, i))
    }
  }

  claim every i in 0..rewrites.size {
    every j in 0..rewrites.size { i == j or block_turn(plan, i) != block_turn(plan, j) }
  }

  claim every a: Id {
    every b: Id {
      if before.has(a) and before.has(b) and a != b and not is_replaced(rewrites, a) {
        before.turn(plan, a) != before.turn(plan, b)
      }
    }
  }

  before.turns_follow_slots(plan, rewrites)
  prove every i, own in added {
    every id in own { done.has(Size(i)) and not before.has_issued(id) }
  }
}

internal proof fn Sequence.start_keeps_to_plan(
  self,
  before: Sequence<T, Lane>,
  plan: Plan,
  rewrites: [Rewrite<T, Lane>],
  added: [List<Id>],
) {
  require identical(self, before) and before.is_plan(plan, rewrites)
  require added.size == rewrites.size and every own in added { own.is_empty() }
  claim @keeps_to_plan(before, plan, rewrites, [], added)

  before.turns_follow_slots(plan, rewrites)
}

internal proof fn Sequence.rewrite_keeps_to_plan(
  self,
  before: Sequence<T, Lane>,
  plan: Plan,
  rewrites: [Rewrite<T, Lane>],
  done: [Size],
  added: [List<Id>],
) {
  require before.is_plan(plan, rewrites) and @has_rewritten(before, rewrites, added)
  require @keeps_order(before) and @keeps_ids(before)
  require every position: Size { done.has(position) == (position < rewrites.size) }
  claim @keeps_to_plan(before, plan, rewrites, done, added)

  prove every i in 0..rewrites.size { done.has(Size(i)) }

  @turns_are_exact(before, plan, rewrites, done, added)
  before.turns_follow_slots(plan, rewrites)
  @order_is_the_same(before)
  prove every a: Id {
    every b: Id {
      if @precedes(a, b) {
        before.turn_with(plan, added, a) <= before.turn_with(plan, added, b)
      }
    }
  } by {
    if added.find_where(own => own.has(a)) is some(i) {
      if added.find_where(own => own.has(b)) is some(j) {
        if i != j {
          before.blocks_meet(self, rewrites[i], added[i], a, rewrites[j], added[j], b)
        }

        prove @block_precedes(added[i], added[j])
        prove i == j or before.block_precedes(rewrites[i].block, rewrites[j].block)
      } else {
        @neighbors_carry_over(before, rewrites[i], added[i])
        prove any replaced in rewrites[i].block { before.precedes(replaced, b) }
      }
    } else if added.find_where(own => own.has(b)) is some(j) {
      @neighbors_carry_over(before, rewrites[j], added[j])
      prove any replaced in rewrites[j].block { before.precedes(a, replaced) }
    } else {
      prove before.precedes(a, b)
    }
  }
}

// If two replacements share a lane, so did their blocks.
proof fn Sequence.blocks_meet(
  self,
  after: Sequence<T, Lane>,
  first: Rewrite<T, Lane>,
  first_ids: [Id],
  a: Id,
  second: Rewrite<T, Lane>,
  second_ids: [Id],
  b: Id,
) {
  require @stays_on_its_lanes(first) and after.has_added_all(self, first_ids, first.ops)
  require @stays_on_its_lanes(second) and after.has_added_all(self, second_ids, second.ops)
  require first_ids.has(a) and second_ids.has(b) and after.precedes(a, b)
  require every id in first.block { not second.block.has(id) }
  claim @block_precedes(first.block, second.block) or @block_precedes(second.block, first.block)

  @layers_are_packed()
  prove any lane: Lane {
    @block_uses(first.block, lane) and @block_uses(second.block, lane)
  }
}

proof fn Sequence.chain_is_in_turn(
  self,
  before: Sequence<T, Lane>,
  plan: Plan,
  added: [List<Id>],
  later: Id,
  earlier: Id,
) {
  require @is_in_turn(before, plan, added) and @depends_on(later, earlier)
  decreases @level(later) + 1
  claim before.turn_with(plan, added, earlier) <= before.turn_with(plan, added, later)

  prove every step: Id {
    if @precedes(step, later) and @depends_on(step, earlier) {
      before.turn_with(plan, added, earlier) <= before.turn_with(plan, added, step)
    }
  } by {
    @chain_is_in_turn(before, plan, added, step, earlier)
  }
}

// Whatever ran in the middle of a block would have the block's own turn.
internal proof fn Sequence.is_still_a_block(
  self,
  before: Sequence<T, Lane>,
  plan: Plan,
  rewrites: [Rewrite<T, Lane>],
  done: [Size],
  added: [List<Id>],
  position: Size,
) {
  require before.is_plan(plan, rewrites) and @keeps_to_plan(before, plan, rewrites, done, added)
  require position < rewrites.size and not done.has(position)
  claim @is_block(rewrites[position].block)
    and every op in rewrites[position].ops { not op.lanes.is_empty() }

  @turns_are_exact(before, plan, rewrites, done, added)
  block = rewrites[position].block
  prove every id: Id {
    if @has(id) {
      block.has(id) == (before.turn_with(plan, added, id) == block_turn(plan, position))
    }
  }

  prove every a: Id {
    every b: Id {
      if @depends_on(a, b) {
        @has(a) and before.turn_with(plan, added, b) <= before.turn_with(plan, added, a)
      }
    }
  } by {
    @chain_is_in_turn(before, plan, added, a, b)
  }
}

internal proof fn Sequence.replace_keeps_to_plan(
  self,
  was: Sequence<T, Lane>,
  before: Sequence<T, Lane>,
  plan: Plan,
  rewrites: [Rewrite<T, Lane>],
  schedule: [Size],
  done: Size,
  was_added: [List<Id>],
  added: [List<Id>],
) {
  spec position = schedule[done]
  spec block = rewrites[position].block

  require done < schedule.size and position < rewrites.size and not schedule[..done].has(position)
  require before.is_plan(plan, rewrites)
    and was.keeps_to_plan(before, plan, rewrites, schedule[..done], was_added)
  require added.size == was_added.size
    and every i, own in added { i == position or own == was_added[i] }
  require @keeps_order(was) and @keeps_ids(was) and @has_only_changed(was, block, added[position])
  require @has_added_all(was, added[position], rewrites[position].ops)
  require every new in added[position] {
    every replaced in block { @stands_in_for(was, new, replaced) }
  }

  claim @keeps_to_plan(before, plan, rewrites, schedule[..done + 1], added)

  was.is_still_a_block(before, plan, rewrites, schedule[..done], was_added, position)
  @replace_applies(
    was,
    before,
    rewrites,
    schedule[..done],
    schedule[..done + 1],
    position,
    was_added,
    added,
  )
  was.turns_are_exact(before, plan, rewrites, schedule[..done], was_added)

  prove every lane: Lane {
    if before.block_uses(block, lane) { was.block_uses(block, lane) }
  }

  @neighbors_carry_over(was, rewrites[position], added[position])
  before.turns_carry_over(plan, was_added, added, position)
  @replace_is_in_turn(was, before, plan, block, position, was_added, added)
}

proof fn Sequence.order_is_the_same(self, was: Sequence<T, Lane>) {
  require @keeps_order(was) and @keeps_ids(was)
  claim every a: Id {
    every b: Id {
      if @precedes(a, b) and was.has(a) and was.has(b) { was.precedes(a, b) }
    }
  }

  was.layers_are_packed()
}

proof fn Sequence.replace_applies(
  self,
  was: Sequence<T, Lane>,
  before: Sequence<T, Lane>,
  rewrites: [Rewrite<T, Lane>],
  was_done: [Size],
  done: [Size],
  position: Size,
  was_added: [List<Id>],
  added: [List<Id>],
) {
  require position < rewrites.size and not was_done.has(position)
  require every other: Size {
    done.has(other) == (other == position or was_done.has(other))
  }

  require was.has_applied(before, rewrites, was_done, was_added)
    and every id in rewrites[position].block { before.has(id) }
  require added.size == was_added.size
    and every i, own in added { i == position or own == was_added[i] }
  require @keeps_order(was)
    and @keeps_ids(was)
    and @has_only_changed(was, rewrites[position].block, added[position])
  require @has_added_all(was, added[position], rewrites[position].ops)
  claim @has_applied(before, rewrites, done, added)

  @order_is_the_same(was)
  prove every i, own in was_added {
    every id in own {
      was_done.has(Size(i)) and was.has(id) and not before.has(id) and @has(id)
    }
  }

  prove every id in added[position] { not was.has(id) and not before.has_issued(id) }
  prove every id: Id {
    is_in_any(added, id) == (is_in_any(was_added, id) or added[position].has(id))
  }

  prove @keeps_ids(before)
  prove every other in was_done { @has_added_all(before, added[other], rewrites[other].ops) }
}

// What's on either side of a replacement was on that side of some operation of its block.
proof fn Sequence.neighbors_carry_over(
  self,
  was: Sequence<T, Lane>,
  rewrite: Rewrite<T, Lane>,
  added: [Id],
) {
  require was.stays_on_its_lanes(rewrite)
    and @keeps_ids(was)
    and @has_added_all(was, added, rewrite.ops)
  require every replaced in rewrite.block { not @has(replaced) }
  require every new in added {
    every replaced in rewrite.block { @stands_in_for(was, new, replaced) }
  }

  claim every new in added {
    every id: Id {
      if was.has(id) and @precedes(new, id) {
        any replaced in rewrite.block { was.precedes(replaced, id) }
      }
    }
  }

  claim every new in added {
    every id: Id {
      if was.has(id) and @precedes(id, new) {
        any replaced in rewrite.block { was.precedes(id, replaced) }
      }
    }
  }

  was.layers_are_packed()
  prove every new in added {
    every lane: Lane {
      if @uses(new, lane) { was.block_uses(rewrite.block, lane) }
    }
  }
}

proof fn Sequence.turns_carry_over(
  self,
  plan: Plan,
  was_added: [List<Id>],
  added: [List<Id>],
  position: Size,
) {
  require position < added.size and was_added.size == added.size and was_added[position].is_empty()
  require every i, own in added { i == position or own == was_added[i] }
  require every id in added[position] { not is_in_any(was_added, id) }
  claim every id: Id {
    @turn_with(plan, added, id)
      == if added[position].has(id) {
        block_turn(plan, position)
      } else {
        @turn_with(plan, was_added, id)
      }
  }
}

proof fn Sequence.replace_is_in_turn(
  self,
  was: Sequence<T, Lane>,
  before: Sequence<T, Lane>,
  plan: Plan,
  block: [Id],
  position: Size,
  was_added: [List<Id>],
  added: [List<Id>],
) {
  require position < added.size and was.is_in_turn(before, plan, was_added)
  require @keeps_order(was) and @keeps_ids(was) and @has_only_changed(was, block, added[position])
  require every id in block {
    before.turn_with(plan, was_added, id) == block_turn(plan, position)
  }

  require every id: Id {
    before.turn_with(plan, added, id)
      == if added[position].has(id) {
        block_turn(plan, position)
      } else {
        before.turn_with(plan, was_added, id)
      }
  }

  require every new in added[position] {
    every id: Id {
      if was.has(id) and @precedes(new, id) {
        any replaced in block { was.precedes(replaced, id) }
      }
    }
  }

  require every new in added[position] {
    every id: Id {
      if was.has(id) and @precedes(id, new) {
        any replaced in block { was.precedes(id, replaced) }
      }
    }
  }

  claim @is_in_turn(before, plan, added)

  @order_is_the_same(was)
}

// The id that an operation has when the same rewrites are made another way.
spec fn twin_of(added: [List<Id>], other: [List<Id>], id: Id) -> Id {
  position = added.find_where(own => own.has(id)) else return id
  at = added[position].find(id) else return id
  twins = other.get(position) else return id
  twins.get(at) else id
}

internal proof fn Sequence.plan_decides_lanes<T: Owned + Equal, Lane: Key + Copy + Owned>(
  self,
  other: Sequence<T, Lane>,
  before: Sequence<T, Lane>,
  plan: Plan,
  rewrites: [Rewrite<T, Lane>],
  done: [Size],
  added: [List<Id>],
  other_added: [List<Id>],
  ids: [Id],
) {
  require before.is_plan(plan, rewrites)
  require every position: Size { done.has(position) == (position < rewrites.size) }
  require @keeps_to_plan(before, plan, rewrites, done, added)
    and other.keeps_to_plan(before, plan, rewrites, done, other_added)
  require @is_layer_by_layer(ids) and every id: Id { ids.has(id) == @has(id) }
  claim @has_same_lanes(other)

  @twins_match(other, before, plan, rewrites, done, added, other_added)
  other.twins_match(self, before, plan, rewrites, done, other_added, added)
  twins = ids.map(id => twin_of(added, other_added, id))
  ops = ids.filter_map(id => @get(id))
  prove ops.size == ids.size and every i, id in ids { @holds(id, ops[i]) }
  prove every id: Id {
    if other.has(id) { ids.has(twin_of(other_added, added, id)) and twins.has(id) }
  }

  @layers_are_packed()
  prove every j in 0..ids.size {
    every i in 0..j {
      if other.precedes(twins[j], twins[i]) { @precedes(ids[i], ids[j]) }
    }
  }

  @lanes_follow_list(ids, ops)
  other.lanes_follow_list(twins, ops)
}

proof fn Sequence.twins_match(
  self,
  other: Sequence<T, Lane>,
  before: Sequence<T, Lane>,
  plan: Plan,
  rewrites: [Rewrite<T, Lane>],
  done: [Size],
  added: [List<Id>],
  other_added: [List<Id>],
) {
  require before.is_plan(plan, rewrites)
  require every position: Size { done.has(position) == (position < rewrites.size) }
  require @keeps_to_plan(before, plan, rewrites, done, added)
    and other.keeps_to_plan(before, plan, rewrites, done, other_added)
  claim every id: Id {
    if @get(id) is some(op) {
      other.holds(twin_of(added, other_added, id), op)
        and twin_of(other_added, added, twin_of(added, other_added, id)) == id
    }
  }

  claim every a: Id {
    every b: Id {
      if @precedes(a, b) {
        not other.precedes(twin_of(added, other_added, b), twin_of(added, other_added, a))
      }
    }
  }

  @turns_are_exact(before, plan, rewrites, done, added)
  other.turns_are_exact(before, plan, rewrites, done, other_added)
  prove every i, rewrite in rewrites {
    done.has(Size(i))
      and @has_added_all(before, added[i], rewrite.ops)
      and other.has_added_all(before, other_added[i], rewrite.ops)
  }

  prove every i, own in added {
    every at, id in own { twin_of(added, other_added, id) == other_added[i][at] }
  }

  prove every i, own in other_added {
    every at, id in own { twin_of(other_added, added, id) == added[i][at] }
  }

  prove every id: Id {
    if before.has(id) {
      twin_of(added, other_added, id) == id and twin_of(other_added, added, id) == id
    }
  }

  prove every id: Id {
    if @has(id) and not is_in_any(added, id) {
      before.has(id) and not is_replaced(rewrites, id) and other.has(id)
    }
  }

  prove every id: Id {
    if @has(id) {
      before.turn_with(plan, other_added, twin_of(added, other_added, id))
        == before.turn_with(plan, added, id)
    }
  }

  prove every a: Id {
    every b: Id {
      if @has(a)
          and @has(b)
          and a != b
          and before.turn_with(plan, added, a) == before.turn_with(plan, added, b) {
        any own in added { own.has(a) and own.has(b) }
      }
    }
  }
}
