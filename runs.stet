// Finds the stretches of neighboring operations that a pass could fuse.
part of lanepack

// Groups the operations for which `accept` returns true into runs. It asks about each operation
// once, layer by layer. One that's accepted joins a run if the operation just before it on each of
// its lanes is in that run, and otherwise starts a new one.
//
// Each run is listed layer by layer, and the runs by the layers of their first operations.
pub fn Sequence.runs<T: Owned, Lane: Key + Copy + Owned, E>(
  self,
  accept: fn(Id, Op<T, Lane>) -> Bool fails E,
) -> List<List<Id>> fails E {
  @runs_among(@ids().filter(id => accept(id, @ops.value_at(@used_slot(id)))))
}

fn Sequence.runs_among(self, accepted: [Id]) -> List<List<Id>> {
  var runs = List<List<Id>>(), run_by_id = Map<Id, Size>()
  for id in accepted {
    run = @run_to_join(id, run_by_id) else runs.size
    if run == runs.size { runs.push([id]) } else { runs[run].push(id) }
    run_by_id[id] = run
  }

  runs
}

// Returns the run that has the operation just before this one on every one of its lanes.
fn Sequence.run_to_join(self, id: Id, run_by_id: Map<Id, Size>) -> Size? {
  lanes = @ops.value_at(@used_slot(id)).lanes
  run = try @run_before(id, lanes[0], run_by_id)
  if lanes.all(lane => @run_before(id, lane, run_by_id) == run) { run } else { none }
}

fn Sequence.run_before(self, id: Id, lane: Lane, run_by_id: Map<Id, Size>) -> Size? {
  run_by_id.get(@ops.id_at(try @grid.previous(@used_slot(id), lane)))
}
