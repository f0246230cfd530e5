// A sequence of operations that each occupy some lanes, packed into the earliest possible layers.
//
// Operations on separate lanes can share a layer, and those that share a lane keep their order.
// Layers are numbered from 0. A lane is any value that can be a Map's key, and needn't be declared.
//
// This file has the types, and the calls that build a sequence and read one operation. Each other
// job has a part of its own.

pub module

part reads, listings, equality, dependencies, edits, rename, rewrite, runs, ids, terms
part proofs/sequence, proofs/equality, proofs/lane_order
part proofs/rewrite_checks, proofs/rewrite, proofs/one_at_a_time, proofs/runs

import ./grid { Arrival, Cut, Grid }
import ./reach
import ./slots { Slot, Slots, has_no_repeats }
import ./units { Owners, Unit, is_lineup, turn_of, unit_of }

// Refers to one operation, wherever it moves, until it's removed. Use it only with the sequence
// that it came from, or with a later copy of that. A sequence and what's extracted from it never
// share an id, but any other two sequences may.
pub type Id = slots.Id

// The lanes are kept as they're given. One that's named twice is occupied once.
pub data Op<T, Lane> { value: T, lanes: List<Lane> }

// Why a call was refused. A call that's refused changes nothing.
pub type Refusal =
  | no_lanes
  | unknown_id(Id)
  | empty_block
  | interrupted_by(Id)  // This operation is outside a block, but has to run in the middle of it.

Refusal is Shown {
  fn text(self) -> LogLine {
    match self {
      :no_lanes => "an operation has to use at least one lane"
      :unknown_id(_) => "the operation isn't in the sequence"
      :empty_block => "an empty block doesn't say where its replacement goes"
      :interrupted_by(_) => "an operation outside the block has to run in the middle of it"
    }
  }
}

pub type Sequence<T: Owned, Lane: Key + Copy + Owned> { ops: Slots<Op<T, Lane>>, grid: Grid<Lane> }
  claim @grid.is_packed()
  claim every slot: Slot { @grid.has(slot) == @ops.is_used(slot) }
  claim every slot: Slot {
    if @ops.get(slot) is some(op) {
      not op.lanes.is_empty()
        and every lane: Lane { @grid.rows.uses(slot, lane) == op.lanes.has(lane) }
    }
  }
  // Operations that share a lane never change order.
  claim every pub method { @keeps_order(old self) }
  // An id never comes to mean another operation. `rename_lane` claims that for itself, since it
  // does change one name in an operation's lanes.
  claim every pub method except [rename_lane] { @keeps_ids(old self) }
  claim every pub method { @issues_like(old self) }

pub fn Sequence.new() -> Sequence<T, Lane> {
  claim every id: Id { not result.has(id) }

  Sequence { ops: Slots.new(), grid: Grid.new() }
}

// Adds an operation after everything that shares a lane with it.
pub fn Sequence.append(edit self, take value: T, lanes: [Lane]) -> Id fails Refusal {
  claim fails == lanes.is_empty()
  claim if fails { fails :no_lanes }
  claim if fails { identical(self, old self) }
  claim if succeeds {
    @has_added(old self, result, old value, lanes) and every id: Id { not @precedes(result, id) }
  }

  claim every id: Id {
    if (old self).has(id) { @layer_of(id) == (old self).layer_of(id) }
  }

  if lanes.is_empty() { fail :no_lanes }
  slot = @ops.add(Op { value, lanes: copy lanes })
  @grid.append(slot, lanes)

  // Without this, the proof that nothing follows the new operation takes a long search.
  proof @ids_follow_slots()
  @ops.id_at(slot)
}

// Packs a list of operations, as if each were appended in turn.
pub fn Sequence.of(take ops: List<Op<T, Lane>>) -> Sequence<T, Lane> fails Refusal {
  claim fails == (old ops).any(op => op.lanes.is_empty())
  claim if fails { fails :no_lanes }
  claim if succeeds {
    any ids: List<Id> { result.is_made_of(ids, old ops) }
  }

  claim if succeeds { result.has_lanes_of(old ops) }

  Sequence.of_generation(0, ops)
}

fn Sequence.of_generation(generation: Size, take ops: List<Op<T, Lane>>) -> Sequence<T, Lane>
    fails Refusal {
  claim fails == (old ops).any(op => op.lanes.is_empty())
  claim if fails { fails :no_lanes }
  claim if succeeds {
    any ids: List<Id> { result.is_made_of(ids, old ops) }
  }

  claim if succeeds {
    result.has_lanes_of(old ops) and result.ops.generation == generation
  }

  var sequence = Sequence<T, Lane> { ops: Slots.new(generation), grid: Grid.new() }
  spec var ids = List<Id>()
  for done, op in take ops {
    invariant sequence.ops.generation == generation
    invariant sequence.is_made_of(ids, (old ops)[..done])
    invariant every i in 0..done { not (old ops)[i].lanes.is_empty() }

    _id = sequence.append(take op.value, op.lanes)
    spec ids = ids + [_id]
  }

  proof sequence.lanes_follow_list(ids, old ops)
  sequence
}

// Returns the number of operations.
pub fn Sequence.size(self) -> Int {
  claim result == @ids().size

  proof @ops.size_counts(@ids())
  @ops.size()
}

// Returns the number of layers. None of them is empty.
pub fn Sequence.depth(self) -> Size {
  claim every id: Id { @level(id) < result }
  claim every layer in 0..result {
    any id: Id { @level(id) == layer }
  }

  proof @no_layer_is_empty()
  @grid.layers.depth()
}

pub fn Sequence.has(self, id: Id) -> Bool { @ops.find(id) is not none }

pub fn Sequence.get(self, id: Id) -> read Op<T, Lane>? { @ops.value_at(try @ops.find(id)) }

pub fn Sequence.layer_of(self, id: Id) -> Size? { @grid.layers.layer_of(try @ops.find(id)) }
