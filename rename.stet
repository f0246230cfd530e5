// Gives a lane another name.
part of lanepack

// Why a rename was refused.
pub type RenameRefusal<Lane> =
  | unknown_lane(Lane)  // No operation uses this old name.
  | name_taken(Lane)    // Another lane has this new name.

RenameRefusal<Lane> is Shown {
  fn text(self) -> LogLine {
    match self {
      :unknown_lane(_) => "no operation uses the lane that's to be renamed"
      :name_taken(_) => "another lane already has the new name"
    }
  }
}

// Changes a lane's name wherever an operation has it. Every operation keeps its id, its value and
// its layer.
pub fn Sequence.rename_lane(edit self, old_name: Lane, new_name: Lane) fails RenameRefusal<Lane> {
  if @lane_size(old_name) == 0 { fail :unknown_lane(old_name) }
  if new_name == old_name { return }

  // Joining two lanes could have a layer use the same one twice.
  if @lane_size(new_name) > 0 { fail :name_taken(new_name) }

  for slot in @grid.rows.row(old_name) {
    for edit lane in @ops.value_at(slot).lanes {
      if lane == old_name { lane = new_name }
    }
  }

  @grid.rename_lane(old_name, new_name)
}
