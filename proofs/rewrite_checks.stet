// A list of rewrites has a plan just when there's no reason to refuse it.
part of lanepack

// Whether a block isn't empty, and this position owns the slots of all its operations.
spec fn Sequence.is_owned(self, owners: Owners, block: [Id], position: Int) -> Bool {
  not block.is_empty() and every id in block {
    @ops.find(id) is some(slot) and owners.get(slot) is some(owner) and owner == position
  }
}

spec fn Sequence.has_only_blocks(self, owners: Owners, rewrites: [Rewrite<T, Lane>]) -> Bool {
  every slot, owner in owners {
    owner < rewrites.size and @ops.id_in(slot) is some(id) and rewrites[owner].block.has(id)
  }
}

spec fn Sequence.are_owners(self, owners: Owners, rewrites: [Rewrite<T, Lane>]) -> Bool {
  @has_only_blocks(owners, rewrites)
    and every position, rewrite in rewrites { @is_owned(owners, rewrite.block, position) }
}

spec fn Sequence.is_plan(self, plan: Plan, rewrites: [Rewrite<T, Lane>]) -> Bool {
  rewrites.size <= Size.max_items()
    and @are_owners(plan.owners, rewrites)
    and (every rewrite in rewrites { @stays_on_its_lanes(rewrite) })
    and is_lineup(@grid, plan.owners, plan.order)
}

// When the operation's unit is packed.
spec fn Sequence.turn(self, plan: Plan, id: Id) -> Int {
  if @ops.find(id) is some(slot) { turn_of(plan.order, unit_of(plan.owners, slot)) } else { -1 }
}

spec fn block_turn(plan: Plan, position: Int) -> Int {
  if Size.of(position) is some(own) { turn_of(plan.order, :block(own)) } else { -1 }
}

proof fn Sequence.reasons_rule_out(self, rewrites: [Rewrite<T, Lane>]) {
  claim every refusal: RewriteRefusal<Lane> {
    if @is_reason(refusal, rewrites) { not @can_rewrite(rewrites) }
  }
}

proof fn Sequence.waits_follow_slots(self, owners: Owners, rewrites: [Rewrite<T, Lane>]) {
  require @are_owners(owners, rewrites)
  claim every later: Size {
    every earlier: Size {
      if units.waits_for(@grid, owners, :block(later), :block(earlier)) {
        later < rewrites.size
          and earlier < rewrites.size
          and @waits_for(rewrites[later].block, rewrites[earlier].block)
      }
    }
  }

  claim every position: Size {
    every slot: Slot {
      if units.waits_for(@grid, owners, :block(position), :lone(slot))
          and units.waits_for(@grid, owners, :lone(slot), :block(position)) {
        position < rewrites.size
          and @ops.id_in(slot) is some(id)
          and @interrupts(id, rewrites[position].block)
      }
    }
  }

  @chains_follow_slots()
  prove every a: Slot {
    every b: Slot {
      if @grid.depends_on(a, b) { @ops.is_used(a) }
    }
  }

  prove every a: Slot {
    every b: Slot {
      if @grid.depends_on(a, b) and @ops.is_used(b) { @depends_on(@ops.id_at(a), @ops.id_at(b)) }
    }
  }
}

proof fn Sequence.turns_follow_slots(self, plan: Plan, rewrites: [Rewrite<T, Lane>]) {
  require @is_plan(plan, rewrites)
  claim every a: Id {
    every b: Id {
      if @precedes(a, b) { @turn(plan, a) <= @turn(plan, b) }
    }
  }

  claim every position, rewrite in rewrites {
    plan.order.has(:block(position)) and every id: Id {
      rewrite.block.has(id) == (@turn(plan, id) == turn_of(plan.order, :block(position)))
    }
  }

  @ids_follow_slots()
  prove every position, rewrite in rewrites {
    @ops.find(rewrite.block[0]) is some(slot)
      and @grid.has(slot)
      and unit_of(plan.owners, slot) == :block(position)
  }
}

proof fn Sequence.chain_keeps_turns(self, plan: Plan, later: Id, earlier: Id) {
  require @depends_on(later, earlier)
  require every a: Id {
    every b: Id {
      if @precedes(a, b) { @turn(plan, a) <= @turn(plan, b) }
    }
  }

  decreases @level(later) + 1
  claim @turn(plan, earlier) <= @turn(plan, later)

  prove every step: Id {
    if @precedes(step, later) and @depends_on(step, earlier) {
      @turn(plan, earlier) <= @turn(plan, step)
    }
  } by {
    @chain_keeps_turns(plan, step, earlier)
  }
}

// Blocks can't be tangled if each has a rank, and only waits for others of lower rank.
proof fn Sequence.ranks_rule_out_tangle(
  self,
  rewrites: [Rewrite<T, Lane>],
  ranks: [Int],
  positions: [Size],
) {
  require ranks.size == rewrites.size
  require every i in 0..ranks.size {
    every j in 0..ranks.size {
      if i != j and @waits_for(rewrites[i].block, rewrites[j].block) { ranks[j] < ranks[i] }
    }
  }

  claim not @is_tangle(rewrites, positions)

  if @is_tangle(rewrites, positions) {
    prove every at in 1..positions.size { ranks[positions[at]] < ranks[positions[0]] }
  }
}

proof fn Sequence.plan_allows(self, plan: Plan, rewrites: [Rewrite<T, Lane>]) {
  require @is_plan(plan, rewrites)
  claim @can_rewrite(rewrites)

  @turns_follow_slots(plan, rewrites)
  prove every a: Id {
    every b: Id {
      if @depends_on(a, b) { @turn(plan, b) <= @turn(plan, a) }
    }
  } by {
    @chain_keeps_turns(plan, a, b)
  }

  prove are_apart(rewrites)
  prove every rewrite in rewrites { @is_block(rewrite.block) }
  ranks = range_list(0, rewrites.size).map(position => block_turn(plan, position))
  prove every i, rewrite in rewrites {
    every id: Id { rewrite.block.has(id) == (@turn(plan, id) == ranks[i]) }
  }

  prove every positions: List<Size> { not @is_tangle(rewrites, positions) } by {
    @ranks_rule_out_tangle(rewrites, ranks, positions)
  }
}
