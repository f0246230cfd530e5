part of lanepack

spec fn is_index_of(run_by_id: Map<Id, Size>, runs: [List<Id>]) -> Bool {
  (every id: Id {
    if run_by_id.get(id) is some(run) { run < runs.size and runs[run].has(id) }
  })
    and every run, own in runs {
      every id in own { run_by_id.get(id) is some(found) and found == run }
    }
}

// Whether the operation just before this one on a lane is in this run.
spec fn Sequence.follows_run(
  self,
  id: Id,
  lane: Lane,
  run_by_id: Map<Id, Size>,
  run: Size,
) -> Bool {
  any other: Id {
    @is_just_before(other, id, lane) and run_by_id.get(other) == run
  }
}

// Whether an operation is in none of these runs, and in no earlier layer than any of theirs.
spec fn Sequence.is_next_for(self, id: Id, runs: [List<Id>]) -> Bool {
  @has(id) and every run in runs {
    every other in run { other != id and @level(other) <= @level(id) }
  }
}

proof fn Sequence.new_run_keeps_runs(self, before: [List<Id>], id: Id, runs: [List<Id>]) {
  require @are_runs(before) and @is_next_for(id, before)
  require every run in before { not @continues(id, run) }
  require runs.size == before.size + 1 and runs[before.size] == [id]
  require every i, run in before { runs[i] == run }
  claim @are_runs(runs)

  prove every run in runs { not @continues(run[0], [id]) } by {
    prove @get(run[0]) is some(op) and @uses(run[0], op.lanes[0])
  }
}

proof fn Sequence.joining_keeps_runs(
  self,
  before: [List<Id>],
  id: Id,
  joined: Size,
  runs: [List<Id>],
) {
  require @are_runs(before) and @is_next_for(id, before)
  require joined < before.size and @continues(id, before[joined])
  require runs.size == before.size and runs[joined] == before[joined] + [id]
  require every i, run in before { i == joined or runs[i] == run }
  claim @are_runs(runs)

  prove every run in before { not @continues(run[0], runs[joined]) }
  prove @is_run(runs[joined])
}

// Whatever leads into a run from outside leads to its first operation.
proof fn Sequence.step_enters_at_first(self, run: [Id], at: Int, outside: Id) {
  require @is_run(run)
    and 0 <= at < run.size
    and @precedes(outside, run[at])
    and not run.has(outside)
  decreases at
  claim @level(outside) < @level(run[0])

  if at > 0 {
    @layers_are_packed()
    prove @continues(run[at], run)
    prove every earlier in 0..at {
      if @precedes(outside, run[earlier]) { @level(outside) < @level(run[0]) }
    } by {
      @step_enters_at_first(run, earlier, outside)
    }
  }
}

proof fn Sequence.chain_enters_at_first(self, run: [Id], member: Id, outside: Id) {
  require @is_run(run) and run.has(member) and @depends_on(member, outside) and not run.has(outside)
  decreases @level(member) + 1
  claim @level(outside) < @level(run[0])

  prove every step: Id {
    if @precedes(step, member) and (step == outside or @depends_on(step, outside)) {
      @level(outside) < @level(run[0])
    }
  } by {
    if run.has(step) {
      @chain_enters_at_first(run, step, outside)
    } else if run.find(member) is some(at) {
      @step_enters_at_first(run, at, step)
      @dependencies_are_earlier(step)
    }
  }
}

// A run only depends on what's in earlier layers than its first, so those layers rank the runs.
internal proof fn Sequence.runs_allow(self, runs: [List<Id>], rewrites: [Rewrite<T, Lane>]) {
  require @are_runs(runs) and rewrites.all_distinct(rewrite => rewrite.block)
  require every rewrite in rewrites { runs.has(rewrite.block) and @stays_on_its_lanes(rewrite) }
  claim @can_rewrite(rewrites)

  prove are_apart(rewrites)

  ranks = rewrites.map(rewrite => if rewrite.block.first() is some(id) { @level(id) } else { -1 })
  prove every i, rewrite in rewrites {
    every member in rewrite.block { ranks[i] <= @level(member) }
  }

  prove every i, rewrite in rewrites {
    every member in rewrite.block {
      every outside: Id {
        if @depends_on(member, outside) and not rewrite.block.has(outside) {
          @level(outside) < ranks[i]
        }
      }
    }
  } by {
    @chain_enters_at_first(rewrite.block, member, outside)
  }

  prove every rewrite in rewrites {
    every id: Id { not @interrupts(id, rewrite.block) }
  } by {
    @dependencies_are_earlier(id)
  }

  prove every positions: List<Size> { not @is_tangle(rewrites, positions) } by {
    @ranks_rule_out_tangle(rewrites, ranks, positions)
  }
}
