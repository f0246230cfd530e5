// Replaces many blocks in one pass.
part of lanepack

// A block, and the operations that replace it, which may be none.
pub data Rewrite<T, Lane> { block: List<Id>, ops: List<Op<T, Lane>> }

// Why a list of rewrites was refused. Each number is a rewrite's position in the list.
pub type RewriteRefusal<Lane> =
  | refused_alone(Size, Refusal)  // `replace` would refuse this rewrite, for this reason.
  | foreign_lane(Size, Lane)  // A replacement uses this lane, and its own block doesn't.
  | shared_op(Size, Size, Id)  // Both blocks have this operation. The earlier position is first.
  | tangled(List<Size>)  // Each of these blocks depends on the next, and the last on the first.

RewriteRefusal<Lane: Shown> is Shown {
  fn text(self) -> LogLine {
    match self {
      :refused_alone(position, refusal) => "rewrite {position}: {refusal}"
      :foreign_lane(position, lane) =>
        "rewrite {position}: a replacement uses the lane {lane}, which its block doesn't"
      :shared_op(first, second, _) => "rewrites {first} and {second}: the blocks share an operation"
      :tangled(positions) => "rewrites {positions}: each block has to come before the others"
    }
  }
}

// Applies all of the rewrites or none, and returns the new ids of each, in the order given. On each
// of a block's lanes, its replacements take its place, and they can't use any other lane.
//
// It packs the whole sequence again, so for a few small changes to a long one, use `replace`.
pub fn Sequence.rewrite(edit self, take rewrites: List<Rewrite<T, Lane>>) -> List<List<Id>>
    fails RewriteRefusal<Lane> {
  claim succeeds == (old self).can_rewrite(old rewrites)
  claim if fails RewriteRefusal(refusal) { (old self).is_reason(refusal, old rewrites) }
  claim if fails or (old rewrites).is_empty() { identical(self, old self) }
  claim if succeeds { @has_rewritten(old self, old rewrites, result) }

  if rewrites.is_empty() { return [] }
  plan = @plan_for(rewrites)
  @carry_out(plan, rewrites)
}

// Which rewrite replaces each slot, and the order in which to pack the blocks and the other slots.
internal data Plan { owners: Owners, order: List<Unit> }

internal fn Sequence.plan_for(self, rewrites: [Rewrite<T, Lane>]) -> Plan
    fails RewriteRefusal<Lane> {
  claim succeeds == @can_rewrite(rewrites)
  claim if fails RewriteRefusal(refusal) { @is_reason(refusal, rewrites) }
  claim if succeeds { @is_plan(result, rewrites) }

  proof @reasons_rule_out(rewrites)

  // This comes first, so that an operation's lanes are only read for one block.
  owners = @owners_in(rewrites)
  @check_lanes(rewrites)
  order = units.in_order(@grid, owners) catch obstacle {
    proof @waits_follow_slots(owners, rewrites)
    fail match obstacle {
      :intruder(position, slot) =>
        RewriteRefusal<Lane>.refused_alone(position, :interrupted_by(@ops.id_at(slot)))
      :tangle(positions) => :tangled(positions)
    }
  }

  plan = Plan { owners, order }
  proof @plan_allows(plan, rewrites)
  plan
}

fn Sequence.owners_in(self, rewrites: [Rewrite<T, Lane>]) -> Owners fails RewriteRefusal<Lane> {
  claim if fails RewriteRefusal(refusal) { @is_reason(refusal, rewrites) }
  claim if succeeds { @are_owners(result, rewrites) }

  var owners = Owners()
  for position, rewrite in rewrites {
    invariant @has_only_blocks(owners, rewrites) and every _, owner in owners { owner < position }
    invariant every earlier in 0..position { @is_owned(owners, rewrites[earlier].block, earlier) }

    if rewrite.block.is_empty() { fail :refused_alone(position, :empty_block) }
    for done, id in rewrite.block {
      invariant @has_only_blocks(owners, rewrites)
        and every _, owner in owners { owner <= position }
      invariant every earlier in 0..position { @is_owned(owners, rewrites[earlier].block, earlier) }
      invariant done == 0 or @is_owned(owners, rewrite.block[..done], position)

      slot = @ops.find(id) else fail :refused_alone(position, :unknown_id(id))
      owner = owners.get_or_insert(slot, position)
      if owner != position { fail :shared_op(owner, position, id) }
    }
  }

  owners
}

fn Sequence.check_lanes(self, rewrites: [Rewrite<T, Lane>]) fails RewriteRefusal<Lane> {
  claim if fails RewriteRefusal(refusal) { @is_reason(refusal, rewrites) }
  claim if succeeds {
    every rewrite in rewrites { @stays_on_its_lanes(rewrite) }
  }

  for position, rewrite in rewrites {
    invariant every earlier in 0..position { @stays_on_its_lanes(rewrites[earlier]) }

    lanes = @lanes_of(rewrite.block)
    for op in rewrite.ops {
      if op.lanes.is_empty() { fail :refused_alone(position, :no_lanes) }
      if op.lanes.first_where(lane => not lanes.has(lane)) is some(lane) {
        fail :foreign_lane(position, lane)
      }
    }
  }
}

fn Sequence.lanes_of(self, block: [Id]) -> Set<Lane> {
  claim every lane: Lane { result.has(lane) == @block_uses(block, lane) }

  var lanes = Set<Lane>(), seen = Set<Id>()
  for done, id in block {
    invariant every other in seen { block[..done].has(other) }
    invariant every lane: Lane { lanes.has(lane) == @block_uses(block[..done], lane) }

    // A wide operation may be named many times.
    if seen.add(id) { lanes.extend(@ops.value_at(@slot_or_panic(id)).lanes) }
  }

  lanes
}

fn Sequence.carry_out(
  edit self,
  plan: Plan,
  take rewrites: List<Rewrite<T, Lane>>,
) -> List<List<Id>> {
  proved require @is_plan(plan, rewrites)
  claim @keeps_order(old self) and @keeps_ids(old self) and @issues_like(old self)
  claim @has_rewritten(old self, old rewrites, result)

  added = store_replacements(edit @ops, rewrites)
  spec stored = @ops
  proof { (old self).plan_fits(plan, old rewrites, stored, added) }
  refill(edit @grid, @ops, plan.order, added)
  @ops.remove_all(Set.of(plan.owners.keys()))
  prove has_added_slots(@ops, old @ops, added, old rewrites)
  prove every slot: Slot { @grid.has(slot) == @ops.is_used(slot) }
  ids = added.map(own => @ops.ids_at(own))
  proof @refill_rewrites(old self, plan, old rewrites, added, ids)
  ids
}

// Returns the slots of each rewrite's new operations.
fn store_replacements<T: Owned, Lane: Copy + Owned + Equal>(
  edit ops: Slots<Op<T, Lane>>,
  take rewrites: List<Rewrite<T, Lane>>,
) -> List<List<Slot>> {
  claim has_added_slots(ops, old ops, result, old rewrites)
  claim every slot: Slot { is_added(result, slot) or ops.keeps(old ops, slot) }

  var added = List<List<Slot>>()
  for done, rewrite in take rewrites {
    invariant has_added_slots(ops, old ops, added, (old rewrites)[..done])
    invariant every slot: Slot { is_added(added, slot) or ops.keeps(old ops, slot) }

    added.push(ops.add_all(take rewrite.ops))
  }

  added
}

// Empties a grid, and then appends each unit in turn, with a block's replacements in its place.
// Editing the rows instead could move the same operation once for every block.
fn refill<T: Owned, Lane: Key + Copy + Owned>(
  edit grid: Grid<Lane>,
  ops: Slots<Op<T, Lane>>,
  order: [Unit],
  added: [List<Slot>],
) {
  proved require grid.is_packed() and can_refill(order, added)
  claim grid.is_packed() and has_own_lanes(grid, ops) and is_refilled(grid, order, added)

  grid.clear()
  for done, unit in order {
    invariant grid.is_packed()
      and has_own_lanes(grid, ops)
      and is_refilled(grid, order[..done], added)

    spec before = grid
    match unit {
      :block(position) => append_all(edit grid, ops, added[position])
      :lone(slot) => append_all(edit grid, ops, [slot])
    }

    proof refill_goes_on(grid, before, order, done, added)
  }
}

fn append_all<T: Owned, Lane: Key + Copy + Owned>(
  edit grid: Grid<Lane>,
  ops: Slots<Op<T, Lane>>,
  slots: [Slot],
) {
  proved require grid.is_packed() and has_own_lanes(grid, ops)
  proved require has_no_repeats(slots) and every slot in slots { not grid.has(slot) }
  claim grid.is_packed() and has_own_lanes(grid, ops) and has_appended(grid, old grid, slots)

  for done, slot in slots {
    invariant grid.is_packed()
      and has_own_lanes(grid, ops)
      and has_appended(grid, old grid, slots[..done])

    spec before = grid
    grid.append(slot, ops.value_at(slot).lanes)
    prove every other: Slot {
      every lane: Lane {
        other == slot or grid.rows.uses(other, lane) == before.rows.uses(other, lane)
      }
    }

    prove every a: Slot {
      every b: Slot {
        if grid.precedes(a, b) { b == slot or before.precedes(a, b) }
      }
    }
  }
}
