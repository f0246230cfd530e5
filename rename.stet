// Gives a lane another name.
part of lanepack

// Why a rename was refused.
pub type RenameRefusal<Lane> =
  | unknown_lane(Lane)  // No operation uses this old name.
  | name_taken(Lane)    // Another lane has this new name.

RenameRefusal<Lane: Shown> is Shown {
  fn text(self) -> LogLine {
    match self {
      :unknown_lane(lane) => "no operation uses the lane {lane}, which was to be renamed"
      :name_taken(lane) => "another lane already has the new name {lane}"
    }
  }
}

// Changes a lane's name wherever an operation has it. Every operation keeps its id, its value and
// its layer.
pub fn Sequence.rename_lane(edit self, old_name: Lane, new_name: Lane) fails RenameRefusal<Lane> {
  claim succeeds
    == ((old self).has_lane(old_name)
      and (new_name == old_name or not (old self).has_lane(new_name)))
  claim if fails :unknown_lane(lane) { lane == old_name and not (old self).has_lane(lane) }
  claim if fails :name_taken(lane) {
    lane == new_name and (old self).has_lane(lane) and (old self).has_lane(old_name)
  }

  claim if fails or new_name == old_name { identical(self, old self) }
  claim if succeeds { @has_renamed(old self, old_name, new_name) }

  claim if succeeds and new_name != old_name {
    @lane(new_name) == (old self).lane(old_name) and @lane(old_name).is_empty()
  }

  claim every other: Lane {
    other == old_name or other == new_name or @lane(other) == (old self).lane(other)
  }

  // No operation moves, and none gains or loses a reason to wait for another.
  claim every id: Id {
    @layer_of(id) == (old self).layer_of(id) and @has_issued(id) == (old self).has_issued(id)
  }

  claim every a: Id {
    every b: Id { @precedes(a, b) == (old self).precedes(a, b) }
  }

  proof @lanes_follow_rows()
  if @lane_size(old_name) == 0 { fail :unknown_lane(old_name) }
  if new_name == old_name { return }

  // Joining two lanes could have a layer use the same one twice.
  if @lane_size(new_name) > 0 { fail :name_taken(new_name) }

  proof @grid.rows.row_is_linked(old_name)
  prove every slot in @grid.rows.row(old_name) { @grid.has(slot) }
  rename_in_ops(edit @ops, @grid.rows.row(old_name), old_name, new_name)
  @grid.rename_lane(old_name, new_name)
  prove every slot: Slot {
    if @ops.get(slot) is some(op) {
      every lane: Lane { @grid.rows.uses(slot, lane) == op.lanes.has(lane) }
    }
  } by {
    if @ops.get(slot) is some(op) and (old @ops).get(slot) is some(was) {
      prove is_renamed(op, was, old_name, new_name)
      renamed_lanes(op, was, old_name, new_name)
    }
  }
}

fn rename_in_ops<T: Owned, Lane: Key + Copy + Owned>(
  edit ops: Slots<Op<T, Lane>>,
  row: [Slot],
  old_name: Lane,
  new_name: Lane,
) {
  proved require has_no_repeats(row) and every slot in row { ops.is_used(slot) }
  claim has_renamed_slots(ops, old ops, row, old_name, new_name)

  for done, slot in row {
    invariant has_renamed_slots(ops, old ops, row[..done], old_name, new_name)

    rename_in(edit ops.value_at(slot), old_name, new_name)
  }
}

fn rename_in<T: Owned, Lane: Key + Copy + Owned>(
  edit op: Op<T, Lane>,
  old_name: Lane,
  new_name: Lane,
) {
  claim is_renamed(op, old op, old_name, new_name)

  for edit lane in op.lanes {
    if lane == old_name { lane = new_name }
  }
}
