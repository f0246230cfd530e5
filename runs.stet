// Finds the stretches of neighboring operations that a pass could fuse.
part of lanepack

// Groups the operations for which `accept` returns true into runs. It asks about each operation
// once, layer by layer. One that's accepted joins a run if the operation just before it on each of
// its lanes is in that run, and otherwise starts a new one.
//
// Each run is listed layer by layer, and the runs by the layers of their first operations.
pub fn Sequence.runs<T: Owned, Lane: Key + Copy + Owned, E>(
  self,
  accept: fn(Id, Op<T, Lane>) -> Bool fails E,
) -> List<List<Id>> fails E {
  claim if succeeds { @are_runs(result) }

  // These call `accept`, so they only cover a closure that has no effects.
  claim fails == any id: Id { @get(id) is some(op) and accept(id, op) fails }
  claim if succeeds {
    every id: Id {
      is_in_any(result, id) == (@get(id) is some(op) and accept(id, op))
    }
  }

  ids = @ids()
  var accepted = List<Id>()
  for done, id in ids {
    invariant @is_layer_by_layer(accepted) and every other in accepted { ids[..done].has(other) }
    invariant every other in ids[..done] {
      @get(other) is some(op)
        and accept(other, op) returns is_accepted
        and accepted.has(other) == is_accepted
    }

    if accept(id, @ops.value_at(@slot_or_panic(id))) { accepted.push(id) }
  }

  @runs_among(accepted)
}

fn Sequence.runs_among(self, accepted: [Id]) -> List<List<Id>> {
  proved require @is_layer_by_layer(accepted) and every id in accepted { @has(id) }
  claim @are_runs(result) and every id: Id { is_in_any(result, id) == accepted.has(id) }

  var runs = List<List<Id>>(), run_by_id = Map<Id, Size>()
  for done, id in accepted {
    invariant is_index_of(run_by_id, runs)
    invariant every other: Id { run_by_id.has(other) == accepted[..done].has(other) }
    invariant @are_runs(runs)

    spec before = runs
    run = @run_to_join(id, run_by_id) else runs.size
    prove every i, own in runs { @continues(id, own) == (i == run) }
    prove every own in runs {
      every other in own { other != id and @level(other) <= @level(id) }
    }

    if run == runs.size { runs.push([id]) } else { runs[run].push(id) }
    run_by_id[id] = run
    proof if run == before.size {
      @new_run_keeps_runs(before, id, runs)
    } else {
      @joining_keeps_runs(before, id, run, runs)
    }
  }

  runs
}

// Returns the run that has the operation just before this one on every one of its lanes.
fn Sequence.run_to_join(self, id: Id, run_by_id: Map<Id, Size>) -> Size? {
  proved require @has(id)
  claim every run: Size {
    (result == run) == every lane: Lane {
      if @uses(id, lane) { @follows_run(id, lane, run_by_id, run) }
    }
  }

  lanes = @ops.value_at(@slot_or_panic(id)).lanes
  run = try @run_before(id, lanes[0], run_by_id)
  if lanes.all(lane => @run_before(id, lane, run_by_id) == run) { run } else { none }
}

fn Sequence.run_before(self, id: Id, lane: Lane, run_by_id: Map<Id, Size>) -> Size? {
  claim every run: Size {
    if @uses(id, lane) { (result == run) == @follows_run(id, lane, run_by_id, run) }
  }

  proof @layers_are_packed()
  previous = @ops.id_at(try @grid.previous(@slot_or_panic(id), lane))
  prove @uses(previous, lane) and @level(previous) < @level(id)
  prove every other: Id {
    if @uses(other, lane) {
      @ops.find(other) is some(slot) and @grid.rows.row(lane).has(slot)
    }
  }

  prove if @uses(id, lane) { @is_just_before(previous, id, lane) }
  run_by_id.get(previous)
}
