part of lanepack

spec fn is_index_of(run_by_id: Map<Id, Size>, runs: [List<Id>]) -> Bool {
  (every id: Id {
    if run_by_id.get(id) is some(run) { run < runs.size and runs[run].has(id) }
  })
    and every run, own in runs {
      every id in own { run_by_id.get(id) is some(found) and found == run }
    }
}

// Whether the operation just before this one on a lane is in this run.
spec fn Sequence.follows_run(
  self,
  id: Id,
  lane: Lane,
  run_by_id: Map<Id, Size>,
  run: Size,
) -> Bool {
  any other: Id {
    @is_just_before(other, id, lane) and run_by_id.get(other) == run
  }
}

// Whether an operation is in none of these runs, and in no earlier layer than any of theirs.
spec fn Sequence.is_next_for(self, id: Id, runs: [List<Id>]) -> Bool {
  @has(id) and every run in runs {
    every other in run { other != id and @level(other) <= @level(id) }
  }
}

proof fn Sequence.new_run_keeps_runs(self, before: [List<Id>], id: Id, runs: [List<Id>]) {
  require @are_runs(before) and @is_next_for(id, before)
  require every run in before { not @continues(id, run) }
  require runs.size == before.size + 1 and runs[before.size] == [id]
  require every i, run in before { runs[i] == run }
  claim @are_runs(runs)

  prove every run in runs { not @continues(run[0], [id]) } by {
    prove @get(run[0]) is some(op) and @uses(run[0], op.lanes[0])
  }
}

proof fn Sequence.joining_keeps_runs(
  self,
  before: [List<Id>],
  id: Id,
  joined: Size,
  runs: [List<Id>],
) {
  require @are_runs(before) and @is_next_for(id, before)
  require joined < before.size and @continues(id, before[joined])
  require runs.size == before.size and runs[joined] == before[joined] + [id]
  require every i, run in before { i == joined or runs[i] == run }
  claim @are_runs(runs)

  prove every other: Id {
    if @continues(other, before[joined]) { @continues(other, runs[joined]) }
  }

  prove every run in before { not @continues(run[0], runs[joined]) }
  prove @is_run(runs[joined])
}
