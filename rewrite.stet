// Replaces many blocks in one pass.
part of lanepack

// A block, and the operations that replace it, which may be none.
pub data Rewrite<T, Lane> { block: List<Id>, ops: List<Op<T, Lane>> }

// Why a list of rewrites was refused. Each number is a rewrite's position in the list.
pub type RewriteRefusal<Lane> =
  | refused_alone(Size, Refusal)  // `replace` would refuse this rewrite, for this reason.
  | foreign_lane(Size, Lane)  // A replacement uses this lane, and its own block doesn't.
  | shared_op(Size, Size, Id)  // Both blocks have this operation. The earlier position is first.
  | tangled(List<Size>)  // Each of these blocks depends on the next, and the last on the first.

RewriteRefusal<Lane> is Shown {
  fn text(self) -> LogLine {
    match self {
      :refused_alone(position, refusal) => "rewrite {position}: {refusal}"
      :foreign_lane(position, _) =>
        "rewrite {position}: a replacement uses a lane that its block doesn't"
      :shared_op(first, second, _) => "rewrites {first} and {second}: the blocks share an operation"
      :tangled(positions) => "rewrites {positions}: each block has to come before the others"
    }
  }
}

// Applies all of the rewrites or none, and returns the new ids of each, in the order given. On each
// of a block's lanes, its replacements take its place, and they can't use any other lane.
//
// It packs the whole sequence again, so for a few small changes to a long one, use `replace`.
pub fn Sequence.rewrite(edit self, take rewrites: List<Rewrite<T, Lane>>) -> List<List<Id>>
    fails RewriteRefusal<Lane> {
  if rewrites.is_empty() { return [] }

  // This comes first, so that an operation's lanes are only read for one block.
  owners = @owners_in(rewrites)
  for position, rewrite in rewrites { @check_alone(position, rewrite) }
  order = units.in_order(@grid, owners) catch obstacle { fail @refusal_for(obstacle) }

  added = store_replacements(edit @ops, rewrites)
  refill(edit @grid, @ops, order, added)
  @ops.remove_all(Set.of(owners.keys()))
  added.map(own => own.map(slot => @ops.id_at(slot)))
}

fn Sequence.owners_in(self, rewrites: [Rewrite<T, Lane>]) -> Owners fails RewriteRefusal<Lane> {
  var owners = Owners()
  for position, rewrite in rewrites {
    for id in rewrite.block {
      slot = @ops.find(id) else fail :refused_alone(position, :unknown_id(id))
      owner = owners.get_or_insert(slot, position)
      if owner != position { fail :shared_op(owner, position, id) }
    }
  }

  owners
}

// Checks what doesn't depend on the other rewrites, or on the order of the operations.
fn Sequence.check_alone(self, position: Size, rewrite: Rewrite<T, Lane>)
    fails RewriteRefusal<Lane> {
  if rewrite.block.is_empty() { fail :refused_alone(position, :empty_block) }
  lanes = @lanes_of(rewrite.block)
  for op in rewrite.ops {
    if op.lanes.is_empty() { fail :refused_alone(position, :no_lanes) }
    if op.lanes.first_where(lane => not lanes.has(lane)) is some(lane) {
      fail :foreign_lane(position, lane)
    }
  }
}

fn Sequence.lanes_of(self, block: [Id]) -> Set<Lane> {
  var lanes = Set<Lane>(), seen = Set<Id>()
  for id in block {
    // A wide operation may be named many times.
    if seen.add(id) { lanes.extend(@ops.value_at(@used_slot(id)).lanes) }
  }

  lanes
}

fn Sequence.refusal_for(self, obstacle: Obstacle) -> RewriteRefusal<Lane> {
  match obstacle {
    :intruder(position, slot) => :refused_alone(position, :interrupted_by(@ops.id_at(slot)))
    :tangle(positions) => :tangled(positions)
  }
}

// Returns the slots of each rewrite's new operations.
fn store_replacements<T: Owned, Lane: Copy + Owned + Equal>(
  edit ops: Slots<Op<T, Lane>>,
  take rewrites: List<Rewrite<T, Lane>>,
) -> List<List<Slot>> {
  var added = List<List<Slot>>()
  for rewrite in take rewrites {
    added.push(store(edit ops, take rewrite.ops).map(arrival => arrival.slot))
  }

  added
}

// Empties a grid, and then appends each unit in turn, with a block's replacements in its place.
// Editing the rows instead could move the same operation once for every block.
fn refill<T: Owned, Lane: Key + Copy + Owned>(
  edit grid: Grid<Lane>,
  ops: Slots<Op<T, Lane>>,
  order: [Unit],
  added: [List<Slot>],
) {
  grid.clear()
  for unit in order {
    match unit {
      :block(position) => append_all(edit grid, ops, added[position])
      :lone(slot) => append_all(edit grid, ops, [slot])
    }
  }
}

fn append_all<T: Owned, Lane: Key + Copy + Owned>(
  edit grid: Grid<Lane>,
  ops: Slots<Op<T, Lane>>,
  slots: [Slot],
) {
  for slot in slots { grid.append(slot, ops.value_at(slot).lanes) }
}
