// The terms in which Sequence's claims are written. None of this is compiled.
part of lanepack

// An operation's layer, or -1 if it isn't in the sequence.
pub spec fn Sequence.level(self, id: Id) -> Int {
  if @layer_of(id) is some(layer) { layer } else { -1 }
}

pub spec fn Sequence.holds(self, id: Id, op: Op<T, Lane>) -> Bool {
  @get(id) is some(own) and identical(own, op)
}

pub spec fn Sequence.uses(self, id: Id, lane: Lane) -> Bool {
  @get(id) is some(op) and op.lanes.has(lane)
}

pub spec fn Sequence.has_lane(self, lane: Lane) -> Bool {
  any id: Id { @uses(id, lane) }
}

// Whether two operations share a lane, and the first is in the earlier layer.
pub spec fn Sequence.precedes(self, a: Id, b: Id) -> Bool {
  @level(a) < @level(b) and any lane: Lane { @uses(a, lane) and @uses(b, lane) }
}

// Whether a chain of operations leads from the earlier one to the later, each preceding the next.
pub spec fn Sequence.depends_on(self, later: Id, earlier: Id) -> Bool {
  decreases @level(later) + 1

  any step: Id {
    @precedes(step, later) and (step == earlier or @depends_on(step, earlier))
  }
}

// Whether an operation is outside a block, but has to run after one part of it and before another.
pub spec fn Sequence.interrupts(self, id: Id, block: [Id]) -> Bool {
  not block.has(id)
    and (any member in block { @depends_on(id, member) })
    and any member in block { @depends_on(member, id) }
}

// Whether these are one or more operations of the sequence that nothing else interrupts.
pub spec fn Sequence.is_block(self, ids: [Id]) -> Bool {
  not ids.is_empty()
    and (every id in ids { @has(id) })
    and every id: Id { not @interrupts(id, ids) }
}

// Whether no operation is listed twice, or after one that's in a later layer.
pub spec fn Sequence.is_layer_by_layer(self, ids: [Id]) -> Bool {
  every j in 0..ids.size {
    every i in 0..j { ids[i] != ids[j] and @level(ids[i]) <= @level(ids[j]) }
  }
}

pub spec fn Sequence.keeps_order(self, before: Sequence<T, Lane>) -> Bool {
  every a: Id {
    every b: Id {
      if before.precedes(a, b) and @has(a) and @has(b) { @precedes(a, b) }
    }
  }
}

// Whether an id is one of those that the sequence draws its own from.
pub spec fn Sequence.may_issue(self, id: Id) -> Bool { @ops.may_issue(id) }

// Whether two sequences draw from the same ids.
pub spec fn Sequence.issues_like(self, other: Sequence<T, Lane>) -> Bool {
  every id: Id { @may_issue(id) == other.may_issue(id) }
}

// Whether an id is in use, or ever has been.
pub spec fn Sequence.has_issued(self, id: Id) -> Bool { @ops.has_issued(id) }

// Whether each id that had been issued finds what it did before, or nothing.
pub spec fn Sequence.keeps_ids(self, before: Sequence<T, Lane>) -> Bool {
  every id: Id {
    if before.has_issued(id) {
      @has_issued(id) and if @get(id) is some(op) { before.holds(id, op) }
    }
  }
}

// Whether just these operations have gone, and just these have come.
pub spec fn Sequence.has_only_changed(
  self,
  before: Sequence<T, Lane>,
  removed: [Id],
  added: [Id],
) -> Bool {
  every id: Id {
    @has(id) == ((before.has(id) and not removed.has(id)) or added.has(id))
  }
}

// Whether this is the only operation that has come or gone, and has a new id.
pub spec fn Sequence.has_added(
  self,
  before: Sequence<T, Lane>,
  id: Id,
  value: T,
  lanes: [Lane],
) -> Bool {
  @get(id) is some(op)
    and identical(op.value, value)
    and op.lanes == lanes
    and not before.has_issued(id)
    and @has_only_changed(before, [], [id])
}

// Whether each of these operations has a new id, and those that share a lane are in this order.
pub spec fn Sequence.has_added_all(
  self,
  before: Sequence<T, Lane>,
  ids: [Id],
  ops: [Op<T, Lane>],
) -> Bool {
  ids.size == ops.size
    and (every i, id in ids { @holds(id, ops[i]) and not before.has_issued(id) })
    and every j in 0..ids.size {
      every i in 0..j { ids[i] != ids[j] and not @precedes(ids[j], ids[i]) }
    }
}

// Whether these operations are all that there is, and those that share a lane are in this order.
pub spec fn Sequence.is_made_of(self, ids: [Id], ops: [Op<T, Lane>]) -> Bool {
  ids.size == ops.size
    and (every id: Id { @has(id) == ids.has(id) })
    and (every i, id in ids { @holds(id, ops[i]) })
    and every j in 0..ids.size {
      every i in 0..j { ids[i] != ids[j] and not @precedes(ids[j], ids[i]) }
    }
}

// Whether another sequence has a copy of this operation, in the same layer.
pub spec fn Sequence.has_copy_in(self, id: Id, other: Sequence<T, Lane>) -> Bool {
  any twin: Id { @is_copied_as(id, other, twin) }
}

pub spec fn Sequence.is_copied_as(self, id: Id, other: Sequence<T, Lane>, twin: Id) -> Bool {
  @get(id) is some(op) and other.holds(twin, op) and other.level(twin) == @level(id)
}

// The operation at a position within a lane.
pub spec fn Sequence.op_on(self, lane: Lane, position: Int) -> Op<T, Lane>? {
  @get(try @nth(lane, position))
}

// The operations of a list that use a lane, in order.
pub spec fn on_lane<T: Owned, Lane: Equal + Owned>(
  ops: [Op<T, Lane>],
  lane: Lane,
) -> [Op<T, Lane>] {
  ops.filter(op => op.lanes.has(lane))
}

// Whether each lane has just those of these operations that use it, in this order.
pub spec fn Sequence.has_lanes_of(self, ops: [Op<T, Lane>]) -> Bool {
  every lane: Lane {
    every position: Size {
      identical(@op_on(lane, position), on_lane(ops, lane).get(position))
    }
  }
}

// Whether each lane has equal operations in the same order in both sequences.
pub spec fn Sequence.has_same_lanes<T: Owned + Equal, Lane: Key + Copy + Owned>(
  self,
  other: Sequence<T, Lane>,
) -> Bool {
  every lane: Lane {
    every position: Size { @op_on(lane, position) == other.op_on(lane, position) }
  }
}

// Whether each layer of either sequence has an equal of every operation in that layer of the other.
pub spec fn Sequence.has_same_layers<T: Owned + Equal, Lane: Key + Copy + Owned>(
  self,
  other: Sequence<T, Lane>,
) -> Bool {
  @is_within(other) and other.is_within(self)
}

pub spec fn Sequence.is_within<T: Owned + Equal, Lane: Key + Copy + Owned>(
  self,
  other: Sequence<T, Lane>,
) -> Bool {
  every id: Id {
    if @has(id) { @has_twin_in(id, other) }
  }
}

pub spec fn Sequence.has_twin_in<T: Owned + Equal, Lane: Key + Copy + Owned>(
  self,
  id: Id,
  other: Sequence<T, Lane>,
) -> Bool {
  any twin: Id {
    other.get(twin) == @get(id) and other.level(twin) == @level(id)
  }
}

// Whether these are just the operations of a layer, each once. No two of those share a first lane.
pub spec fn Sequence.is_layer(self, layer: Int, ops: [Op<T, Lane>]) -> Bool {
  (every op in ops {
    not op.lanes.is_empty() and any id: Id { @holds(id, op) and @level(id) == layer }
  })
    and (every id: Id {
      if @has(id) and @level(id) == layer {
        any op in ops { @holds(id, op) }
      }
    })
    and every j in 0..ops.size {
      every i in 0..j { ops[i].lanes[0] != ops[j].lanes[0] }
    }
}

// Whether these are just the operations of a layer, each once, in the order of their first lanes.
pub spec fn Sequence.is_sorted_layer<T: Owned, Lane: Key + Copy + Owned + Ordered>(
  self,
  layer: Int,
  ops: [Op<T, Lane>],
) -> Bool {
  @is_layer(layer, ops) and every j in 0..ops.size {
    every i in 0..j { ops[i].lanes[0] < ops[j].lanes[0] }
  }
}

// Whether no operation comes after one whose first lane has a higher rank.
pub spec fn is_ranked<T: Owned, Lane: Owned, Rank: Ordered>(
  ops: [Op<T, Lane>],
  rank: fn(Lane) -> Rank,
) -> Bool {
  (every op in ops { not op.lanes.is_empty() }) and every j in 0..ops.size {
    every i in 0..j { not (rank(ops[j].lanes[0]) < rank(ops[i].lanes[0])) }
  }
}

// Whether a new operation follows what was in earlier layers than this one, and precedes the rest.
pub spec fn Sequence.went_in_at(self, before: Sequence<T, Lane>, new: Id, layer: Int) -> Bool {
  every id: Id {
    if before.has(id) {
      if before.level(id) < layer { not @precedes(new, id) } else { not @precedes(id, new) }
    }
  }
}

// Whether a new operation is on the same side of the others as one that it replaced.
pub spec fn Sequence.stands_in_for(self, before: Sequence<T, Lane>, new: Id, replaced: Id) -> Bool {
  every id: Id {
    not (before.precedes(id, replaced) and @precedes(new, id))
      and not (before.precedes(replaced, id) and @precedes(id, new))
  }
}

// Whether an operation is in an earlier layer than a block's last, and doesn't depend on the block.
pub spec fn Sequence.stays_ahead_of(self, id: Id, block: [Id]) -> Bool {
  (any member in block { @level(id) < @level(member) })
    and every member in block { not @depends_on(id, member) }
}

// Whether a new operation follows what stays ahead of a block, and precedes the rest.
pub spec fn Sequence.went_in_for(self, before: Sequence<T, Lane>, new: Id, block: [Id]) -> Bool {
  every id: Id {
    if before.has(id) {
      if before.stays_ahead_of(id, block) { not @precedes(new, id) } else { not @precedes(id, new) }
    }
  }
}

// Whether these are all that precede an operation or one another, and each of them does precede
// one.
pub spec fn Sequence.are_dependencies(self, ids: [Id], id: Id) -> Bool {
  every a: Id {
    ids.has(a) == any b: Id { (b == id or ids.has(b)) and @precedes(a, b) }
  }
}

// Whether both operations use a lane, and the first is the last one there that's before the second.
pub spec fn Sequence.is_just_before(self, a: Id, b: Id, lane: Lane) -> Bool {
  @uses(a, lane) and @uses(b, lane) and @level(a) < @level(b) and every other: Id {
    if @uses(other, lane) and @level(other) < @level(b) { @level(other) <= @level(a) }
  }
}

// Whether, on every one of an operation's lanes, the operation just before it is in this run.
pub spec fn Sequence.continues(self, id: Id, run: [Id]) -> Bool {
  every lane: Lane {
    if @uses(id, lane) {
      any other in run { @is_just_before(other, id, lane) }
    }
  }
}

// Whether these are operations, layer by layer, and each but the first continues the run.
pub spec fn Sequence.is_run(self, run: [Id]) -> Bool {
  not run.is_empty()
    and (every id in run { @has(id) })
    and @is_layer_by_layer(run)
    and every at in 1..run.size { @continues(run[at], run) }
}

// Whether these are runs that share nothing, by their first layers, and none could join another.
pub spec fn Sequence.are_runs(self, runs: [List<Id>]) -> Bool {
  (every run in runs { @is_run(run) })
    and (every run in runs {
      every other in runs { not @continues(run[0], other) }
    })
    and every j in 0..runs.size {
      every i in 0..j {
        @level(runs[i][0]) <= @level(runs[j][0]) and every id in runs[i] { not runs[j].has(id) }
      }
    }
}

pub spec fn is_in_any(lists: [List<Id>], id: Id) -> Bool {
  any list in lists { list.has(id) }
}

pub spec fn Sequence.block_uses(self, block: [Id], lane: Lane) -> Bool {
  any id in block { @uses(id, lane) }
}

// Whether some operation of one block depends on some operation of another.
pub spec fn Sequence.waits_for(self, later: [Id], earlier: [Id]) -> Bool {
  any a in later {
    any b in earlier { @depends_on(a, b) }
  }
}

// Whether these are two or more blocks, each of which waits for the next, and the last for the
// first.
pub spec fn Sequence.is_tangle(self, rewrites: [Rewrite<T, Lane>], positions: [Size]) -> Bool {
  positions.size >= 2
    and positions.all_distinct(position => position)
    and (every position in positions { position < rewrites.size })
    and (every at in 1..positions.size {
      @waits_for(rewrites[positions[at - 1]].block, rewrites[positions[at]].block)
    })
    and @waits_for(rewrites[positions[positions.size - 1]].block, rewrites[positions[0]].block)
}

// Whether what a refusal says of these rewrites is true.
pub spec fn Sequence.is_reason(
  self,
  refusal: RewriteRefusal<Lane>,
  rewrites: [Rewrite<T, Lane>],
) -> Bool {
  match refusal {
    :refused_alone(position, reason) => rewrites.get(position) is some(rewrite) and match reason {
      :empty_block => rewrite.block.is_empty()
      :no_lanes => any op in rewrite.ops { op.lanes.is_empty() }
      :unknown_id(id) => rewrite.block.has(id) and not @has(id)
      :interrupted_by(id) => @interrupts(id, rewrite.block)
    }
    :foreign_lane(position, lane) => {
      rewrites.get(position) is some(rewrite)
        and (any op in rewrite.ops { op.lanes.has(lane) })
        and not @block_uses(rewrite.block, lane)
    }
    :shared_op(first, second, id) => {
      first < second < rewrites.size
        and @has(id)
        and rewrites[first].block.has(id)
        and rewrites[second].block.has(id)
    }
    :tangled(positions) => @is_tangle(rewrites, positions)
  }
}

// Whether each of a rewrite's new operations uses one or more of its block's lanes, and no other.
pub spec fn Sequence.stays_on_its_lanes(self, rewrite: Rewrite<T, Lane>) -> Bool {
  every op in rewrite.ops {
    not op.lanes.is_empty() and every lane in op.lanes { @block_uses(rewrite.block, lane) }
  }
}

pub spec fn are_apart<T: Owned, Lane: Owned>(rewrites: [Rewrite<T, Lane>]) -> Bool {
  every j in 0..rewrites.size {
    every i in 0..j {
      every id in rewrites[i].block { not rewrites[j].block.has(id) }
    }
  }
}

// Whether there's no reason to refuse these rewrites.
pub spec fn Sequence.can_rewrite(self, rewrites: [Rewrite<T, Lane>]) -> Bool {
  (every rewrite in rewrites { @is_block(rewrite.block) and @stays_on_its_lanes(rewrite) })
    and are_apart(rewrites)
    and every positions: List<Size> { not @is_tangle(rewrites, positions) }
}

pub spec fn is_replaced<T: Owned, Lane: Owned>(rewrites: [Rewrite<T, Lane>], id: Id) -> Bool {
  any rewrite in rewrites { rewrite.block.has(id) }
}

// Whether just the blocks have gone, and just their replacements have come, with these new ids. On
// each lane, a replacement is on the same side as its block was of other operations, and of what
// replaced them.
pub spec fn Sequence.has_rewritten(
  self,
  before: Sequence<T, Lane>,
  rewrites: [Rewrite<T, Lane>],
  added: [List<Id>],
) -> Bool {
  added.size == rewrites.size
    and (every id: Id {
      @has(id) == ((before.has(id) and not is_replaced(rewrites, id)) or is_in_any(added, id))
    })
    and (every i, rewrite in rewrites { @has_added_all(before, added[i], rewrite.ops) })
    and (every i, rewrite in rewrites {
      every new in added[i] {
        every replaced in rewrite.block { @stands_in_for(before, new, replaced) }
      }
    })
    and every i in 0..added.size {
      every j in 0..added.size {
        if i != j {
          (every id in added[i] { not added[j].has(id) })
            and not (before.block_precedes(rewrites[i].block, rewrites[j].block)
              and @block_precedes(added[j], added[i]))
        }
      }
    }
}

// Whether some operation of one block precedes some operation of another.
pub spec fn Sequence.block_precedes(self, first: [Id], second: [Id]) -> Bool {
  any a in first {
    any b in second { @precedes(a, b) }
  }
}

// Whether an operation is as it was, but for the new name at each spot where the old one was.
pub spec fn is_renamed<T: Owned, Lane: Equal + Owned>(
  op: Op<T, Lane>,
  before: Op<T, Lane>,
  old_name: Lane,
  new_name: Lane,
) -> Bool {
  identical(op.value, before.value)
    and op.lanes.size == before.lanes.size
    and every at, lane in before.lanes {
      op.lanes[at] == if lane == old_name { new_name } else { lane }
    }
}

// Whether each id finds what it did before, with nothing altered but this name.
pub spec fn Sequence.has_renamed(
  self,
  before: Sequence<T, Lane>,
  old_name: Lane,
  new_name: Lane,
) -> Bool {
  every id: Id {
    if before.get(id) is some(was) {
      @get(id) is some(op) and is_renamed(op, was, old_name, new_name)
    } else {
      not @has(id)
    }
  }
}
