part of grid

internal proof fn Grid.rows_rise(self) {
  require @is_packed()
  claim every lane: Lane { @is_rising(lane) }

  prove every lane: Lane { @is_rising(lane) } by { @row_rises(lane) }
}

proof fn Grid.row_rises(self, lane: Lane) {
  require @is_packed()
  claim @is_rising(lane)

  row = @rows.row(lane)
  @rows.row_is_linked(lane)

  // A slot that's on a lane is only settled if it has a layer.
  prove every j in 0..row.size { @has(row[j]) } by {
    prove @rows.uses(row[j], lane) and @is_settled(row[j])
  }

  // That layer is later than its predecessor's.
  prove every j in 1..row.size { @level(row[j - 1]) < @level(row[j]) } by {
    prove @is_earliest(row[j], @level(row[j]))
  }

  // The rest is induction along the row.
  prove every j in 0..row.size {
    every i in 0..j { @level(row[i]) < @level(row[j]) }
  }
}

proof fn Grid.row_lacks(self, lane: Lane, slot: Slot) {
  require @is_settled(slot) and not @has(slot)
  claim not @rows.uses(slot, lane) and not @rows.row(lane).has(slot)

  @rows.row_is_linked(lane)
  prove not @rows.uses(slot, lane)
}

internal proof fn Grid.neighbors_precede(self) {
  require @is_packed()
  claim every slot: Slot {
    every lane: Lane {
      (if @rows.previous(slot, lane) is some(other) { @has(other) and @precedes(other, slot) })
        and if @rows.next(slot, lane) is some(other) { @has(slot) and @precedes(slot, other) }
    }
  }
}

// After a rename, a slot has the same links, though one may be under another name.
proof fn Grid.stays_settled(self, before: Grid<Lane>, old_name: Lane, new_name: Lane, slot: Slot) {
  require before.is_settled(slot) and before.rows.row(new_name).is_empty()
  require identical(@layers, before.layers) and @rows.has_renamed(before.rows, old_name, new_name)
  claim @is_settled(slot)

  before.rows.link_names_neighbors(slot, new_name)
  prove before.rows.link(slot, new_name) is none
  prove every lane: Lane {
    lane == old_name or lane == new_name or @rows.link(slot, lane) == before.rows.link(slot, lane)
  }

  prove @rows.link(slot, new_name) == before.rows.link(slot, old_name)
  prove @rows.link(slot, old_name) is none
  if not before.has(slot) { prove not before.rows.uses(slot, old_name) }
}

proof fn Grid.rises_without(self, before: Grid<Lane>, lane: Lane, gone: Set<Slot>) {
  require before.is_rising(lane) and @rows.row(lane) == without(before.rows.row(lane), gone)
  require every slot: Slot { gone.has(slot) or @level(slot) == before.level(slot) }
  claim @is_rising(lane)
}

proof fn Grid.loss_only_moves_followers(self, before: Grid<Lane>, gone: Set<Slot>, slot: Slot) {
  require before.is_settled(slot) and every lane: Lane { @rows.has_lost(before.rows, lane, gone) }
  require every other: Slot {
    @level(other) == if gone.has(other) { -1 } else { before.level(other) }
  }

  claim @is_settled(slot) or before.follows_any(slot, gone)

  prove every lane: Lane {
    @rows.uses(slot, lane) == (before.rows.uses(slot, lane) and not gone.has(slot))
  }

  if not gone.has(slot) and not before.follows_any(slot, gone) {
    before.rows.links_are_mutual()
    prove every lane: Lane {
      if before.rows.previous(slot, lane) is some(other) { not gone.has(other) }
    } by {
      if before.rows.previous(slot, lane) is some(other) { prove before.rows.follows(slot, other) }
    }

    prove every lane: Lane {
      @rows.previous(slot, lane) == before.rows.previous(slot, lane)
    }
  }
}

proof fn Grid.cut_holds_without(self, before: Grid<Lane>, lane: Lane, gone: Set<Slot>, cut: Cut) {
  require before.is_cut_on(lane, cut) and @rows.row(lane) == without(before.rows.row(lane), gone)
  require every slot: Slot { gone.has(slot) or @level(slot) == before.level(slot) }
  claim @is_cut_on(lane, cut)
}

spec fn is_queued(pending: Heap<Queued>, slot: Slot) -> Bool {
  any entry in pending.items() { entry.slot == slot }
}

// Whether a slot is outside a set, and directly follows one of its members.
spec fn Grid.follows_any(self, slot: Slot, members: Set<Slot>) -> Bool {
  not members.has(slot) and any member: Slot { members.has(member) and @rows.follows(slot, member) }
}

spec fn covers<Lane: Key>(spans: Map<Lane, Span>, lane: Lane, layer: Int) -> Bool {
  spans.get(lane) is some(span) and span.first <= layer <= span.last
}

spec fn Grid.is_absent(self, slot: Slot) -> Bool {
  not @has(slot) and every lane: Lane { not @rows.uses(slot, lane) }
}

// Whether a batch has just the arrivals that use a lane.
spec fn is_batch<Lane: Equal>(batch: [Slot], arrivals: [Arrival<Lane>], lane: Lane) -> Bool {
  has_no_repeats(batch) and every slot: Slot { batch.has(slot) == arrives_on(arrivals, slot, lane) }
}

spec fn Grid.has_gained(self, before: Grid<Lane>, lane: Lane, arrivals: [Arrival<Lane>]) -> Bool {
  every slot: Slot {
    @rows.uses(slot, lane) == (before.rows.uses(slot, lane) or arrives_on(arrivals, slot, lane))
  }
}

// Whether only the arrivals and their followers have new predecessors on a lane.
spec fn Grid.only_displaced(
  self,
  before: Grid<Lane>,
  lane: Lane,
  arrivals: [Arrival<Lane>],
  followers: [Slot],
) -> Bool {
  every slot: Slot {
    arrives(arrivals, slot)
      or followers.has(slot)
      or @rows.previous(slot, lane) == before.rows.previous(slot, lane)
  }
}

spec fn is_in_arrival_order<Lane>(batch: [Slot], arrivals: [Arrival<Lane>]) -> Bool {
  every j in 0..batch.size {
    every i in 0..j { arrives_sooner(batch[i], batch[j], arrivals) }
  }
}

proof fn has_one_more<Lane: Equal>(lanes: [Lane], done: Int) {
  require 0 <= done < lanes.size
  claim every lane: Lane {
    lanes[..done + 1].has(lane) == (lane == lanes[done] or lanes[..done].has(lane))
  }
}

proof fn batch_grows<Lane: Equal>(
  before: [Slot],
  batch: [Slot],
  arrivals: [Arrival<Lane>],
  done: Int,
  lane: Lane,
) {
  require 0 <= done < arrivals.size and are_distinct(arrivals)
  require is_batch(before, arrivals[..done], lane) and is_in_arrival_order(before, arrivals)
  require batch == before + if arrivals[done].lanes.has(lane) { [arrivals[done].slot] } else { [] }
  claim is_batch(batch, arrivals[..done + 1], lane) and is_in_arrival_order(batch, arrivals)
}

spec fn Grid.is_in_order(self, row: [Slot], cut: Cut, arrivals: [Arrival<Lane>]) -> Bool {
  every j in 0..row.size {
    every i in 0..j { @may_precede(row[i], row[j], cut, arrivals) }
  }
}

// Whether both slots use this lane, and the first is in the earlier layer.
internal spec fn Grid.precedes_on(self, lane: Lane, a: Slot, b: Slot) -> Bool {
  @level(a) < @level(b) and @rows.uses(a, lane) and @rows.uses(b, lane)
}

// Once the rows rise again, the order of the layers is the order that the rows were given.
proof fn Grid.order_follows_rows(self, before: Grid<Lane>, cut: Cut, arrivals: [Arrival<Lane>]) {
  require every lane: Lane { @is_rising(lane) and before.is_rising(lane) }
  require every lane: Lane { @has_gained(before, lane, arrivals) }
  require every lane: Lane { before.is_in_order(@rows.row(lane), cut, arrivals) }
  claim every a: Slot {
    every b: Slot {
      if before.precedes(a, b) { @precedes(a, b) }
    }
  }

  claim every a: Slot {
    every b: Slot {
      if @precedes(a, b) {
        @has(a) and @has(b) and before.may_precede(a, b, cut, arrivals)
      }
    }
  }

  prove every lane: Lane {
    every a: Slot {
      every b: Slot {
        if @precedes_on(lane, a, b) {
          @has(a) and @has(b) and before.may_precede(a, b, cut, arrivals)
        }
      }
    }
  } by {
    @row_is_by_level(lane, a, b)
    prove before.is_in_order(@rows.row(lane), cut, arrivals)
  }

  prove every lane: Lane {
    every a: Slot {
      every b: Slot {
        if before.precedes_on(lane, a, b) { @precedes(a, b) }
      }
    }
  } by {
    @keeps_order_on(before, lane, cut, arrivals, a, b)
  }
}

proof fn Grid.keeps_order_on(
  self,
  before: Grid<Lane>,
  lane: Lane,
  cut: Cut,
  arrivals: [Arrival<Lane>],
  a: Slot,
  b: Slot,
) {
  require @is_rising(lane) and before.is_rising(lane) and @has_gained(before, lane, arrivals)
  require before.is_in_order(@rows.row(lane), cut, arrivals)
  require before.precedes_on(lane, a, b)
  claim @precedes(a, b)

  prove @rows.uses(a, lane) and @rows.uses(b, lane)
}

internal proof fn Grid.row_is_by_level(self, lane: Lane, a: Slot, b: Slot) {
  spec row = @rows.row(lane)

  require @is_rising(lane)

  claim if @precedes_on(lane, a, b) {
    @has(a) and row.find(a) is some(i) and row.find(b) is some(j) and i < j
  }
}

// Whether a lane has taken in its arrivals, in their places.
spec fn Grid.has_made_room(
  self,
  before: Grid<Lane>,
  lane: Lane,
  cut: Cut,
  arrivals: [Arrival<Lane>],
  followers: [Slot],
) -> Bool {
  @has_gained(before, lane, arrivals)
    and @only_displaced(before, lane, arrivals, followers)
    and before.is_in_order(@rows.row(lane), cut, arrivals)
}

proof fn Grid.other_lanes_stay(
  self,
  was: Grid<Lane>,
  before: Grid<Lane>,
  lane: Lane,
  cut: Cut,
  arrivals: [Arrival<Lane>],
  were_following: [Slot],
  followers: [Slot],
) {
  require @rows.only_changed(was.rows, lane)
    and every slot in were_following { followers.has(slot) }
  claim every other: Lane {
    if other != lane and was.has_made_room(before, other, cut, arrivals, were_following) {
      @has_made_room(before, other, cut, arrivals, followers)
    }
  }

  claim every other: Lane {
    if other != lane and was.rows.has_same_lane(before.rows, other) {
      @rows.has_same_lane(before.rows, other)
    }
  }
}

proof fn Grid.batch_fits_in(
  self,
  lane: Lane,
  at: Int,
  batch: [Slot],
  cut: Cut,
  arrivals: [Arrival<Lane>],
) {
  spec row = @rows.row(lane)

  require @is_rising(lane) and 0 <= at <= row.size
  require every i, slot in row { (i < at) == @is_ahead_of(slot, cut) }
  require is_in_arrival_order(batch, arrivals) and every slot in batch { not @has(slot) }

  claim @is_in_order(row[..at] + batch + row[at..], cut, arrivals)
}

internal proof fn Grid.chains_rise(self, later: Slot, earlier: Slot) {
  require @depends_on(later, earlier)
  decreases @level(later) + 1
  claim @level(earlier) < @level(later)

  prove every step: Slot {
    if @precedes(step, later) and @depends_on(step, earlier) { @level(earlier) < @level(step) }
  } by {
    @chains_rise(step, earlier)
  }
}

internal proof fn Grid.chains_join(self, last: Slot, middle: Slot, first: Slot) {
  require @depends_on(last, middle) and @depends_on(middle, first)
  decreases @level(last) + 1
  claim @depends_on(last, first)

  prove every step: Slot {
    if @precedes(step, last) and @depends_on(step, middle) { @depends_on(step, first) }
  } by {
    @chains_join(step, middle, first)
  }
}
