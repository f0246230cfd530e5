part of grid

internal proof fn Grid.rows_rise(self) {
  require @is_packed()
  claim every lane: Lane { @is_rising(lane) }

  prove every lane: Lane { @is_rising(lane) } by {
    row = @rows.row(lane)
    prove every j in 0..row.size { @has(row[j]) }
    prove every j in 1..row.size { @level(row[j - 1]) < @level(row[j]) }
    prove every j in 0..row.size {
      every i in 0..j { @level(row[i]) < @level(row[j]) }
    }
  }
}

proof fn Grid.rises_without(self, before: Grid<Lane>, lane: Lane, gone: Set<Slot>) {
  require before.is_rising(lane) and @rows.row(lane) == without(before.rows.row(lane), gone)
  require every slot: Slot { gone.has(slot) or @level(slot) == before.level(slot) }
  claim @is_rising(lane)
}

spec fn is_queued(pending: Heap<Turn>, slot: Slot) -> Bool {
  any turn in pending.items() { turn.slot == slot }
}

// Whether a slot is outside a set, and directly follows one of its members.
spec fn Grid.follows_any(self, slot: Slot, members: Set<Slot>) -> Bool {
  not members.has(slot) and any member: Slot { members.has(member) and @rows.follows(slot, member) }
}

spec fn covers<Lane: Key>(spans: Map<Lane, Span>, lane: Lane, layer: Int) -> Bool {
  spans.get(lane) is some(span) and span.first <= layer <= span.last
}

spec fn Grid.is_absent(self, slot: Slot) -> Bool {
  not @has(slot) and every lane: Lane { not @rows.uses(slot, lane) }
}

// Whether a run has just the arrivals that use a lane.
spec fn is_run<Lane: Equal>(run: [Slot], arrivals: [Arrival<Lane>], lane: Lane) -> Bool {
  has_no_repeats(run) and every slot: Slot { run.has(slot) == arrives_on(arrivals, slot, lane) }
}

spec fn Grid.has_gained(self, before: Grid<Lane>, lane: Lane, arrivals: [Arrival<Lane>]) -> Bool {
  every slot: Slot {
    @rows.uses(slot, lane) == (before.rows.uses(slot, lane) or arrives_on(arrivals, slot, lane))
  }
}

// Whether only the arrivals and their followers have new predecessors on a lane.
spec fn Grid.only_displaced(
  self,
  before: Grid<Lane>,
  lane: Lane,
  arrivals: [Arrival<Lane>],
  followers: [Slot],
) -> Bool {
  every slot: Slot {
    arrives(arrivals, slot)
      or followers.has(slot)
      or @rows.previous(slot, lane) == before.rows.previous(slot, lane)
  }
}

spec fn is_in_arrival_order<Lane>(run: [Slot], arrivals: [Arrival<Lane>]) -> Bool {
  every j in 0..run.size {
    every i in 0..j { arrives_sooner(run[i], run[j], arrivals) }
  }
}

spec fn Grid.is_in_order(self, row: [Slot], cut: Cut, arrivals: [Arrival<Lane>]) -> Bool {
  every j in 0..row.size {
    every i in 0..j { @may_precede(row[i], row[j], cut, arrivals) }
  }
}

proof fn Grid.run_fits_in(
  self,
  lane: Lane,
  at: Int,
  run: [Slot],
  cut: Cut,
  arrivals: [Arrival<Lane>],
) {
  spec row = @rows.row(lane)

  require @is_rising(lane) and 0 <= at <= row.size
  require every i, slot in row { (i < at) == @is_ahead_of(slot, cut) }
  require is_in_arrival_order(run, arrivals) and every slot in run { not @has(slot) }

  claim @is_in_order(row[..at] + run + row[at..], cut, arrivals)
}

internal proof fn Grid.chains_rise(self, later: Slot, earlier: Slot) {
  require @depends_on(later, earlier)
  decreases @level(later) + 1
  claim @level(earlier) < @level(later)

  prove every step: Slot {
    if @precedes(step, later) and @depends_on(step, earlier) { @level(earlier) < @level(step) }
  } by {
    @chains_rise(step, earlier)
  }
}

internal proof fn Grid.chains_join(self, last: Slot, middle: Slot, first: Slot) {
  require @depends_on(last, middle) and @depends_on(middle, first)
  decreases @level(last) + 1
  claim @depends_on(last, first)

  prove every step: Slot {
    if @precedes(step, last) and @depends_on(step, middle) { @depends_on(step, first) }
  } by {
    @chains_join(step, middle, first)
  }
}
