// A sequence of operations that each occupy some lanes, packed into the earliest possible layers.
//
// Operations on separate lanes can share a layer, and those that share a lane keep their order.
// Layers are numbered from 0. A lane is any value that can be a Map's key, and needn't be declared.

pub module

part rename, rewrite, runs, terms, proofs/sequence, proofs/equality, proofs/lane_order
part proofs/rewrite_checks, proofs/rewrite, proofs/one_at_a_time, proofs/runs

import ./grid { Arrival, Cut, Grid, are_distinct, arrives }
import ./reach
import ./rows { has_no_repeats }
import ./slots { Slot, Slots }
import ./units { Owners, Unit, is_lineup, turn_of, unit_of }

// Refers to one operation, wherever it moves, until it's removed. Use it only with the sequence
// that it came from, or with a later copy of that. A sequence and what's extracted from it never
// share an id, but any other two sequences may.
pub type Id = slots.Id

// The lanes are kept as they're given. One that's named twice is occupied once.
pub data Op<T, Lane> { value: T, lanes: List<Lane> }

// Why a call was refused. A call that's refused changes nothing.
pub type Refusal =
  | no_lanes
  | unknown_id(Id)
  | empty_block
  | interrupted_by(Id)  // This operation is outside a block, but has to run in the middle of it.

Refusal is Shown {
  fn text(self) -> LogLine {
    match self {
      :no_lanes => "an operation has to use at least one lane"
      :unknown_id(_) => "the operation isn't in the sequence"
      :empty_block => "an empty block doesn't say where its replacement goes"
      :interrupted_by(_) => "an operation outside the block has to run in the middle of it"
    }
  }
}

pub type Sequence<T: Owned, Lane: Key + Copy + Owned> { ops: Slots<Op<T, Lane>>, grid: Grid<Lane> }
  claim @grid.is_packed()
  claim every slot: Slot { @grid.has(slot) == @ops.is_used(slot) }
  claim every slot: Slot {
    if @ops.get(slot) is some(op) {
      not op.lanes.is_empty()
        and every lane: Lane { @grid.rows.uses(slot, lane) == op.lanes.has(lane) }
    }
  }
  // Operations that share a lane never change order.
  claim every pub method { @keeps_order(old self) }
  // An id never comes to mean another operation. `rename_lane` claims that for itself, since it
  // does change one name in an operation's lanes.
  claim every pub method except [rename_lane] { @keeps_ids(old self) }
  claim every pub method { @issues_like(old self) }

// Two sequences are equal if their layers have equal operations, however they were built.
pub Sequence<T: Owned + Equal, Lane: Key + Copy + Owned> is Equal {
  fn equals(self, other: Sequence<T, Lane>) -> Bool {
    claim result == @has_same_layers(other)

    proof @twins_decide(other)

    @size() == other.size() and @finds_twins(other)
  }
}

// Whether each operation has an equal in the same layer of the other sequence.
fn Sequence.finds_twins<T: Owned + Equal, Lane: Key + Copy + Owned>(
  self,
  other: Sequence<T, Lane>,
) -> Bool {
  claim result == @is_within(other)

  for layer in 0..@depth() {
    invariant every id: Id {
      if 0 <= @level(id) < layer { @has_twin_in(id, other) }
    }

    if not @finds_twins_in(layer, other) { return false }
  }

  true
}

fn Sequence.finds_twins_in<T: Owned + Equal, Lane: Key + Copy + Owned>(
  self,
  layer: Size,
  other: Sequence<T, Lane>,
) -> Bool {
  claim result == every id: Id {
    if @level(id) == layer { @has_twin_in(id, other) }
  }

  members = @grid.layers.members_of(layer)

  // Each operation in the layer is a member.
  prove every id: Id {
    if @level(id) == layer {
      @ops.find(id) is some(slot) and members.has(slot) and @ops.id_at(slot) == id
    }
  }

  // And each member is an operation in the layer.
  prove every slot in members {
    @grid.level(slot) == layer and @level(@ops.id_at(slot)) == layer
  }

  members.all(slot => @finds_twin(slot, layer, other))
}

fn Sequence.finds_twin<T: Owned + Equal, Lane: Key + Copy + Owned>(
  self,
  slot: Slot,
  layer: Size,
  other: Sequence<T, Lane>,
) -> Bool {
  claim if @grid.level(slot) == layer { result == @has_twin_in(@ops.id_at(slot), other) }

  op = @ops.value_at(slot)
  found = other.grid.at(layer, op.lanes[0])
  prove if found is some(twin) { other.ops.find(other.ops.id_at(twin)) == twin }
  found is some(twin) and other.ops.value_at(twin) == op
}

pub fn Sequence.new() -> Sequence<T, Lane> {
  claim every id: Id { not result.has(id) }

  Sequence { ops: Slots.new(), grid: Grid.new() }
}

// Packs a list of operations, as if each were appended in turn.
pub fn Sequence.of(take ops: List<Op<T, Lane>>) -> Sequence<T, Lane> fails Refusal {
  claim fails == (old ops).any(op => op.lanes.is_empty())
  claim if fails { fails :no_lanes }
  claim if succeeds {
    any ids: List<Id> { result.is_made_of(ids, old ops) }
  }

  claim if succeeds { result.has_lanes_of(old ops) }

  Sequence.of_generation(0, ops)
}

fn Sequence.of_generation(generation: Size, take ops: List<Op<T, Lane>>) -> Sequence<T, Lane>
    fails Refusal {
  claim fails == (old ops).any(op => op.lanes.is_empty())
  claim if fails { fails :no_lanes }
  claim if succeeds {
    any ids: List<Id> { result.is_made_of(ids, old ops) }
  }

  claim if succeeds {
    result.has_lanes_of(old ops) and result.ops.generation == generation
  }

  var sequence = Sequence<T, Lane> { ops: Slots.new(generation), grid: Grid.new() }
  spec var ids = List<Id>()
  for done, op in take ops {
    invariant sequence.ops.generation == generation
    invariant sequence.is_made_of(ids, (old ops)[..done])
    invariant every i in 0..done { not (old ops)[i].lanes.is_empty() }

    _id = sequence.append(take op.value, op.lanes)
    spec ids = ids + [_id]
  }

  proof sequence.lanes_follow_list(ids, old ops)
  sequence
}

// Returns the number of operations.
pub fn Sequence.size(self) -> Int {
  claim result == @ids().size

  proof @ops.size_counts(@ids())
  @ops.size()
}

// Returns the number of layers. None of them is empty.
pub fn Sequence.depth(self) -> Size {
  claim every id: Id { @level(id) < result }
  claim every layer in 0..result {
    any id: Id { @level(id) == layer }
  }

  proof @no_layer_is_empty()
  @grid.layers.depth()
}

pub fn Sequence.has(self, id: Id) -> Bool { @ops.find(id) is not none }

pub fn Sequence.get(self, id: Id) -> read Op<T, Lane>? { @ops.value_at(try @ops.find(id)) }

pub fn Sequence.layer_of(self, id: Id) -> Size? { @grid.layers.layer_of(try @ops.find(id)) }

// Returns a layer's operations, in no particular order. A layer that doesn't exist has none.
pub fn Sequence.layer(self, layer: Int) -> List<Id> {
  claim every id: Id { result.has(id) == (@has(id) and @level(id) == layer) }
  claim result.all_distinct(id => id)

  @ids_at(@grid.layers.members_of(layer))
}

// Returns every operation, layer by layer, so each comes after all that it depends on.
pub fn Sequence.ids(self) -> List<Id> {
  claim every id: Id { result.has(id) == @has(id) }
  claim @is_layer_by_layer(result)

  var ids = List<Id>()
  for layer in 0..@depth() {
    invariant every id: Id { ids.has(id) == (0 <= @level(id) < layer) }

    ids.append(@layer(layer))
  }

  ids
}

// Returns a copy of every layer. Each is sorted by its operations' first lanes, so the result
// doesn't depend on the order in which independent operations were added.
pub fn Sequence.layers<T: Owned + Copy, Lane: Key + Copy + Owned + Ordered>(
  self,
) -> List<List<Op<T, Lane>>> {
  claim result.size == @depth() and every layer, ops in result { @is_sorted_layer(layer, ops) }

  List.filled_by(@depth(), layer => @sorted_layer(layer))
}

fn Sequence.sorted_layer<T: Owned + Copy, Lane: Key + Copy + Owned + Ordered>(
  self,
  layer: Int,
) -> List<Op<T, Lane>> {
  claim @is_sorted_layer(layer, result)

  ops = @copy_of_layer(layer)
  spec unsorted = ops
  sorted = ops.sorted_by(op => op.lanes[0])
  proof @layer_can_be_reordered(layer, unsorted, sorted)
  sorted
}

// Returns a copy of every layer, sorted by the ranks of its operations' first lanes, lowest first.
// Those that are ranked alike may come either way round.
pub fn Sequence.layers_by<T: Owned + Copy, Lane: Key + Copy + Owned, Rank: Ordered>(
  self,
  rank: fn(Lane) -> Rank,
) -> List<List<Op<T, Lane>>> {
  claim result.size == @depth() and every layer, ops in result { @is_layer(layer, ops) }

  // This calls `rank`, so it only covers a closure that has no effects.
  claim every ops in result { is_ranked(ops, rank) }

  var layers = List<List<Op<T, Lane>>>()
  for layer in 0..@depth() {
    invariant layers.size == layer and every i, ops in layers { @is_layer(i, ops) }
    invariant every ops in layers { is_ranked(ops, rank) }

    layers.push(@ranked_layer(layer, rank))
  }

  layers
}

fn Sequence.ranked_layer<T: Owned + Copy, Lane: Key + Copy + Owned, Rank: Ordered>(
  self,
  layer: Int,
  rank: fn(Lane) -> Rank,
) -> List<Op<T, Lane>> {
  claim @is_layer(layer, result)
  claim is_ranked(result, rank)

  var ops = @copy_of_layer(layer)
  spec unsorted = ops
  ops.sort_by(op => rank(op.lanes[0]))
  proof @layer_can_be_reordered(layer, unsorted, ops)
  ops
}

fn Sequence.copy_of_layer<T: Owned + Copy, Lane: Key + Copy + Owned>(
  self,
  layer: Int,
) -> List<Op<T, Lane>> {
  claim @is_layer(layer, result)

  members = @grid.layers.members_of(layer)
  ops = members.map(slot => copy @ops.value_at(slot))
  proof @is_packed()
  prove every i, slot in members {
    @holds(@ops.id_at(slot), ops[i])
      and @level(@ops.id_at(slot)) == layer
      and not ops[i].lanes.is_empty()
      and @uses(@ops.id_at(slot), ops[i].lanes[0])
  }

  ops
}

// Returns the operation that occupies a lane in a layer.
pub fn Sequence.at(self, layer: Int, lane: Lane) -> Id? {
  claim every id: Id { (result == id) == (@uses(id, lane) and @level(id) == layer) }

  @ops.id_at(try @grid.at(layer, lane))
}

// Returns the lanes that some operation uses, in no particular order.
pub fn Sequence.lanes(self) -> List<Lane> {
  claim every lane: Lane {
    result.has(lane) == any id: Id { @uses(id, lane) }
  }

  claim result.all_distinct(lane => lane)

  prove every lane: Lane {
    if @grid.rows.row(lane).first() is some(slot) { @uses(@ops.id_at(slot), lane) }
  }

  @grid.rows.lanes()
}

// Returns the operations that use a lane, in order.
pub fn Sequence.lane(self, lane: Lane) -> List<Id> {
  claim every id: Id { result.has(id) == @uses(id, lane) }
  claim every i in 1..result.size { @level(result[i - 1]) < @level(result[i]) }

  proof @grid.rows_rise()
  @ids_at(@grid.rows.row(lane))
}

pub fn Sequence.lane_size(self, lane: Lane) -> Size {
  claim result == @lane(lane).size

  @grid.rows.row(lane).size
}

// Returns the operation at a position within a lane, counting from 0.
pub fn Sequence.nth(self, lane: Lane, position: Int) -> Id? {
  claim result == @lane(lane).get(position)

  @ops.id_at(try @grid.rows.row(lane).get(position))
}

pub fn Sequence.first(self, lane: Lane) -> Id? {
  claim result == @lane(lane).first()

  @nth(lane, 0)
}

pub fn Sequence.last(self, lane: Lane) -> Id? {
  claim result == @lane(lane).last()

  @nth(lane, @lane_size(lane) - 1)
}

// Returns an operation's position within a lane, or none if it isn't on that lane.
pub fn Sequence.position(self, id: Id, lane: Lane) -> Size? {
  claim if result is some(position) { @nth(lane, position) == id } else { not @uses(id, lane) }

  slot = try @ops.find(id)
  proof @grid.rows_rise()
  if @grid.rows.uses(slot, lane) { @grid.count_before(@grid.layer(slot), lane) } else { none }
}

// Returns the lane's first operation that's in a later layer than this one, which needn't use the
// lane. A removed id is refused, so that a walk can't mistake it for the end of the lane.
pub fn Sequence.next(self, id: Id, lane: Lane) -> Id? fails Refusal {
  claim fails == not @has(id)
  claim if fails { fails :unknown_id(named) and named == id }
  claim if succeeds and result is some(next) { @uses(next, lane) and @level(next) > @level(id) }
  claim every other: Id {
    if succeeds and @uses(other, lane) and @level(other) > @level(id) {
      result is some(next) and @level(next) <= @level(other)
    }
  }

  @ops.id_at(try @grid.next(@slot_of(id), lane))
}

// Returns the lane's last operation that's in an earlier layer than this one.
pub fn Sequence.previous(self, id: Id, lane: Lane) -> Id? fails Refusal {
  claim fails == not @has(id)
  claim if fails { fails :unknown_id(named) and named == id }
  claim if succeeds and result is some(previous) {
    @uses(previous, lane) and @level(previous) < @level(id)
  }

  claim every other: Id {
    if succeeds and @uses(other, lane) and @level(other) < @level(id) {
      result is some(previous) and @level(previous) >= @level(other)
    }
  }

  @ops.id_at(try @grid.previous(@slot_of(id), lane))
}

// Returns all that an operation depends on, directly or not, layer by layer.
pub fn Sequence.dependencies(self, id: Id) -> List<Id> fails Refusal {
  claim fails == not @has(id)
  claim if fails { fails :unknown_id(named) and named == id }
  claim if succeeds { @are_dependencies(result, id) and @is_layer_by_layer(result) }
  claim if succeeds {
    every other: Id { result.has(other) == @depends_on(id, other) }
  }

  found = reach.reached_from(@grid, @slot_of(id), :backward)
  ids = @ids_at(found)
  proof @dependencies_follow_slots(id, ids, found)
  proof @chains_follow_slots()
  ids
}

// Returns all that depends on an operation, directly or not, layer by layer.
pub fn Sequence.dependents(self, id: Id) -> List<Id> fails Refusal {
  claim fails == not @has(id)
  claim if fails { fails :unknown_id(named) and named == id }
  claim if succeeds { @is_layer_by_layer(result) }
  claim if succeeds {
    every other: Id { result.has(other) == @depends_on(other, id) }
  }

  proof @chains_follow_slots()
  @ids_at(reach.reached_from(@grid, @slot_of(id), :forward))
}

// Copies an operation and all that it depends on into a new sequence, where each has the layer that
// it has here, and a new id.
pub fn Sequence.extract<T: Owned + Copy, Lane: Key + Copy + Owned>(
  self,
  id: Id,
) -> Sequence<T, Lane> fails Refusal {
  claim fails == not @has(id)
  claim if fails { fails :unknown_id(named) and named == id }
  claim if succeeds {
    every own: Id {
      @has_copy_in(own, result) == (own == id or @depends_on(id, own))
    }
  }

  claim if succeeds {
    every twin: Id {
      if result.has(twin) { result.has_copy_in(twin, self) }
    }
  }

  claim if succeeds and @dependencies(id) returns earlier { result.size() == earlier.size + 1 }
  claim if succeeds {
    every any_id: Id { not (@has(any_id) and result.has(any_id)) }
  }

  // Nor will later edits to either give them an id in common.
  claim if succeeds {
    every any_id: Id { not (@may_issue(any_id) and result.may_issue(any_id)) }
  }

  ids = @dependencies(id) + [id]
  proof @dependencies_are_earlier(id)
  ops = ids.map(each => copy @ops.value_at(@slot_of(each)))
  spec copied = ops
  extracted = Sequence.of_generation(@ops.generation + 1, ops)
  proof @copies_are_exact(ids, copied, extracted)
  extracted
}

// Adds an operation after everything that shares a lane with it.
pub fn Sequence.append(edit self, take value: T, lanes: [Lane]) -> Id fails Refusal {
  claim fails == lanes.is_empty()
  claim if fails { fails :no_lanes }
  claim if fails { identical(self, old self) }
  claim if succeeds {
    @has_added(old self, result, old value, lanes) and every id: Id { not @precedes(result, id) }
  }

  claim every id: Id {
    if (old self).has(id) { @layer_of(id) == (old self).layer_of(id) }
  }

  if lanes.is_empty() { fail :no_lanes }
  slot = @ops.add(Op { value, lanes: copy lanes })
  @grid.append(slot, lanes)

  // Without this, the proof that nothing follows the new operation takes a long search.
  proof @ids_follow_slots()
  @ops.id_at(slot)
}

// Adds an operation after what's in earlier layers than this one, and before the rest, as far as
// they share lanes with it. It then sinks as far as it can, and pushes back what has to follow it.
pub fn Sequence.insert(edit self, layer: Size, take value: T, lanes: [Lane]) -> Id fails Refusal {
  claim fails == lanes.is_empty()
  claim if fails { fails :no_lanes }
  claim if fails { identical(self, old self) }
  claim if succeeds {
    @has_added(old self, result, old value, lanes) and @went_in_at(old self, result, layer)
  }

  @insert_all(layer, [Op { value, lanes: copy lanes }])[0]
}

// Inserts an operation at another's layer, so it comes just before it on any lane that they share.
pub fn Sequence.insert_before(edit self, id: Id, take value: T, lanes: [Lane]) -> Id fails Refusal {
  claim fails == (lanes.is_empty() or not (old self).has(id))
  claim if fails {
    (fails :no_lanes and lanes.is_empty())
      or (fails :unknown_id(named) and named == id and not (old self).has(id))
  }

  claim if fails { identical(self, old self) }
  claim if succeeds {
    @has_added(old self, result, old value, lanes)
      and @went_in_at(old self, result, (old self).level(id))
  }

  @insert(@grid.layer(@slot_of(id)), value, lanes)
}

// Inserts an operation at the layer after another's.
pub fn Sequence.insert_after(edit self, id: Id, take value: T, lanes: [Lane]) -> Id fails Refusal {
  claim fails == (lanes.is_empty() or not (old self).has(id))
  claim if fails {
    (fails :no_lanes and lanes.is_empty())
      or (fails :unknown_id(named) and named == id and not (old self).has(id))
  }

  claim if fails { identical(self, old self) }
  claim if succeeds {
    @has_added(old self, result, old value, lanes)
      and @went_in_at(old self, result, (old self).level(id) + 1)
  }

  @insert(@grid.layer(@slot_of(id)) + 1, value, lanes)
}

// Inserts several operations at one place, in order, and returns their ids in that order.
pub fn Sequence.insert_all(edit self, layer: Size, take ops: List<Op<T, Lane>>) -> List<Id>
    fails Refusal {
  claim fails == (old ops).any(op => op.lanes.is_empty())
  claim if fails { fails :no_lanes }
  claim if fails { identical(self, old self) }
  claim if succeeds {
    @has_added_all(old self, result, old ops) and @has_only_changed(old self, [], result)
  }

  claim if succeeds {
    every id in result { @went_in_at(old self, id, layer) }
  }

  if ops.any(op => op.lanes.is_empty()) { fail :no_lanes }
  proof @grid.rows_rise()
  @change(Set(), Cut { layer }, ops)
}

// Removes an operation and closes up the gap. Returns none if it had already been removed.
pub fn Sequence.remove(edit self, id: Id) -> ignorable Op<T, Lane>? {
  claim (result is not none) == (old self).has(id) and @has_only_changed(old self, [id], [])
  claim if result is some(op) { (old self).holds(id, op) } else { identical(self, old self) }

  slot = try @ops.find(id)
  @grid.change(Set.of([slot]), Cut {}, [])
  op = @ops.remove(slot)
  proof {
    (old self).ids_follow_slots()
    @ids_follow_slots()
  }

  op
}

// Removes several operations, and then closes up the gaps once.
pub fn Sequence.remove_all(edit self, ids: [Id]) fails Refusal {
  claim fails == ids.any(id => not (old self).has(id))
  claim if fails {
    fails :unknown_id(id) and ids.has(id) and not (old self).has(id)
  }

  claim if succeeds { @has_only_changed(old self, ids, []) } else { identical(self, old self) }

  _ = @change(@slots_of(ids), Cut {}, [])
}

// Removes the operations for which `keep` returns false, and then closes up the gaps once. It asks
// about them layer by layer, and if it fails, nothing is removed.
pub fn Sequence.retain<T: Owned, Lane: Key + Copy + Owned, E>(
  edit self,
  keep: fn(Id, Op<T, Lane>) -> Bool fails E,
) fails E {
  claim if fails { identical(self, old self) }
  claim every id: Id {
    if @has(id) { (old self).has(id) }
  }

  // These call `keep`, so they only cover a closure that has no effects.
  claim fails == any id: Id { (old self).get(id) is some(op) and keep(id, op) fails }
  claim if succeeds {
    every id: Id {
      @has(id) == ((old self).get(id) is some(op) and keep(id, op))
    }
  }

  var gone = Set<Slot>()
  for layer in 0..@depth() {
    invariant every slot in gone { 0 <= @grid.level(slot) < layer }
    invariant every id: Id {
      if @ops.find(id) is some(slot) and @level(id) < layer {
        keep(id, @ops.value_at(slot)) returns is_kept and gone.has(slot) == not is_kept
      }
    }

    members = @grid.layers.members_of(layer)
    for done, slot in members {
      invariant every other in gone {
        0 <= @grid.level(other) < layer or members[..done].has(other)
      }

      invariant every id: Id {
        if @ops.find(id) is some(other) and (@level(id) < layer or members[..done].has(other)) {
          keep(id, @ops.value_at(other)) returns is_kept and gone.has(other) == not is_kept
        }
      }

      if not keep(@ops.id_at(slot), @ops.value_at(slot)) { gone.add(slot) }
    }
  }

  _ = @change(gone, Cut {}, [])
}

// Replaces a block of operations with others, and returns their ids in order. A block is any set of
// operations that nothing else has to run in the middle of.
//
// On each of the block's lanes, the new operations take its place. On any other lane, they go in at
// the block's last layer, or earlier if that keeps them ahead of what depends on the block.
pub fn Sequence.replace(edit self, block: [Id], take ops: List<Op<T, Lane>>) -> List<Id>
    fails Refusal {
  claim succeeds == ((old self).is_block(block) and (old ops).all(op => not op.lanes.is_empty()))
  claim if fails :empty_block { block.is_empty() }
  claim if fails :no_lanes { (old ops).any(op => op.lanes.is_empty()) }
  claim if fails :unknown_id(id) { block.has(id) and not (old self).has(id) }
  claim if fails :interrupted_by(id) { (old self).interrupts(id, block) }
  claim if fails { identical(self, old self) }
  claim if succeeds {
    @has_added_all(old self, result, old ops) and @has_only_changed(old self, block, result)
  }

  claim if succeeds {
    every new in result { @went_in_for(old self, new, block) }
  }

  claim if succeeds {
    every new in result {
      every replaced in block { @stands_in_for(old self, new, replaced) }
    }
  }

  if block.is_empty() { fail :empty_block }
  if ops.any(op => op.lanes.is_empty()) { fail :no_lanes }
  gone = @slots_of(block)
  proof @block_follows_slots(block, gone)
  cut = reach.cut_for(@grid, gone) catch intruder {
    fail :interrupted_by(@ops.id_at(intruder.slot))
  }

  prove every replaced in block {
    every id: Id {
      if @ops.find(id) is some(slot) and not block.has(id) {
        (if @precedes(id, replaced) { @grid.is_ahead_of(slot, cut) })
          and if @precedes(replaced, id) { not @grid.is_ahead_of(slot, cut) }
      }
    }
  }

  // This is what places the new operations on lanes that the block didn't use.
  prove every id: Id {
    if @ops.find(id) is some(slot) and not block.has(id) {
      @grid.is_ahead_of(slot, cut) == @stays_ahead_of(id, block)
    }
  }

  ids = @change(gone, cut, ops)
  prove every replaced in block { not @has(replaced) }
  ids
}

fn Sequence.change(edit self, gone: Set<Slot>, cut: Cut, take ops: List<Op<T, Lane>>) -> List<Id> {
  proved require every op in ops { not op.lanes.is_empty() }
  proved require @grid.is_cut(cut) and every slot in gone { @ops.is_used(slot) }
  claim @keeps_order(old self)
    and @keeps_ids(old self)
    and @issues_like(old self)
    and @has_added_all(old self, result, old ops)
  claim every id: Id {
    @has(id) == (((old @ops).find(id) is some(slot) and not gone.has(slot)) or result.has(id))
  }

  claim every new in result {
    every id: Id {
      if (old @ops).find(id) is some(slot) {
        if (old @grid).is_ahead_of(slot, cut) {
          not @precedes(new, id)
        } else {
          not @precedes(id, new)
        }
      }
    }
  }

  arrivals = store(edit @ops, ops)
  @grid.change(gone, cut, arrivals)
  ids = arrivals.map(arrival => @ops.id_at(arrival.slot))
  @ops.remove_all(gone)
  proof {
    (old self).ids_follow_slots()
    @ids_follow_slots()
  }

  prove every i, id in ids {
    @ops.find(id) == arrivals[i].slot and not (old @grid).has(arrivals[i].slot)
  }

  prove every id: Id {
    if (old self).has(id) and @has(id) { @ops.find(id) == (old @ops).find(id) }
  }

  prove every id: Id {
    if (old @ops).find(id) is some(slot) { @has(id) == not gone.has(slot) }
  }

  prove every i, id in ids { @holds(id, (old ops)[i]) and not (old self).has_issued(id) }
  prove every j in 0..ids.size {
    every i in 0..j { not @grid.precedes(arrivals[j].slot, arrivals[i].slot) }
  }

  ids
}

fn store<T: Owned, Lane: Copy + Owned + Equal>(
  edit slots: Slots<Op<T, Lane>>,
  take ops: List<Op<T, Lane>>,
) -> List<Arrival<Lane>> {
  claim has_stored(slots, old slots, result, old ops)

  var arrivals = List<Arrival<Lane>>()
  for op in take ops {
    lanes = copy op.lanes
    arrivals.push(Arrival { slot: slots.add(op), lanes })
  }

  arrivals
}

fn Sequence.slot_of(self, id: Id) -> Slot fails Refusal { @ops.find(id) else fail :unknown_id(id) }

fn Sequence.used_slot(self, id: Id) -> Slot {
  @ops.find(id) else panic("the operation is in the sequence")
}

fn Sequence.slots_of(self, ids: [Id]) -> Set<Slot> fails Refusal {
  claim fails == ids.any(id => not @has(id))
  claim if fails { fails :unknown_id(id) and ids.has(id) and not @has(id) }
  claim if succeeds {
    every slot: Slot {
      result.has(slot) == any id in ids { @ops.find(id) == slot }
    }
  }

  var found = Set<Slot>()
  for id in ids { found.add(@slot_of(id)) }
  found
}

fn Sequence.ids_at(self, slots: [Slot]) -> List<Id> {
  proved require every slot in slots { @ops.is_used(slot) }
  claim result.size == slots.size and every i, id in result { @ops.find(id) == slots[i] }
  claim every id: Id {
    result.has(id) == (@ops.find(id) is some(slot) and slots.has(slot))
  }

  slots.map(slot => @ops.id_at(slot))
}
