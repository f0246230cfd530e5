// Keeps slots packed into the earliest layers that the order of their lanes allows.
part grid_terms, proofs/grid

import ./layers { Layers }
import ./rows { Link, Rows, without }
import ./slots { Slot, has_no_repeats }

internal type Grid<Lane: Key + Copy + Owned> {
  pub readonly rows: Rows<Lane>,
  pub readonly layers: Layers,
}

// A slot that's to be added, and the lanes that it uses, which are borrowed from its operation.
internal data Arrival<Lane> { slot: Slot, lanes: [Lane] }

// A place to add slots. What's in earlier layers comes before it, unless that's held back. Whatever
// follows a slot that's held back has to be after the cut too, or the order could have a cycle.
internal data Cut { layer: Size = 0, held_back: Set<Slot> = Set() }

internal fn Grid.new() -> Grid<Lane> {
  claim result.is_packed() and every slot: Slot { not result.has(slot) }

  Grid { rows: Rows.new(), layers: Layers.new() }
}

internal fn Grid.layer(self, slot: Slot) -> Size {
  @layers.layer_of(slot) else panic("a slot that's in use has a layer")
}

// Returns every slot, layer by layer.
internal fn Grid.slots(self) -> List<Slot> {
  claim every slot: Slot { result.has(slot) == @has(slot) }

  var all = List<Slot>()
  for layer in 0..@layers.depth() {
    invariant every slot: Slot { all.has(slot) == (0 <= @level(slot) < layer) }

    all.append(@layers.members_of(layer))
  }

  all
}

// Returns how many of a lane's slots are in earlier layers than this one.
internal fn Grid.count_before(self, layer: Int, lane: Lane) -> Size {
  proved require @is_rising(lane)
  claim result <= @rows.row(lane).size
  claim every at, slot in @rows.row(lane) { (at < result) == (@level(slot) < layer) }

  @rows.row(lane).partition_point(slot => @layer(slot) < layer)
}

internal fn Grid.at(self, layer: Int, lane: Lane) -> Slot? {
  proved require @is_packed()
  claim every slot: Slot {
    (result == slot) == (@rows.uses(slot, lane) and @level(slot) == layer)
  }

  proof @rows_rise()
  slot = try @rows.row(lane).get(@count_before(layer, lane))
  if @layer(slot) == layer { slot } else { none }
}

// Returns the lane's first slot that's in a later layer than this one, which needn't use the lane.
internal fn Grid.next(self, slot: Slot, lane: Lane) -> Slot? {
  proved require @is_packed()
  claim if result is some(next) { @rows.uses(next, lane) and @level(next) > @level(slot) }
  claim every other in @rows.row(lane) {
    @level(other) <= @level(slot) or (result is some(next) and @level(next) <= @level(other))
  }

  proof @row_rises(lane)
  proof @rows.link_names_neighbors(slot, lane)
  if @rows.link(slot, lane) is some(link) { return link.next }
  @rows.row(lane).get(@count_before(@layer(slot) + 1, lane))
}

internal fn Grid.previous(self, slot: Slot, lane: Lane) -> Slot? {
  proved require @is_packed()
  claim if result is some(previous) {
    @rows.uses(previous, lane) and @level(previous) < @level(slot)
  }

  claim every other in @rows.row(lane) {
    @level(other) >= @level(slot)
      or (result is some(previous) and @level(previous) >= @level(other))
  }

  proof @row_rises(lane)
  proof @rows.link_names_neighbors(slot, lane)
  if @rows.link(slot, lane) is some(link) { return link.previous }
  @rows.row(lane).get(@count_before(@layer(slot), lane) - 1)
}

// Puts a new slot at the end of each of its lanes. Nothing follows it, so nothing else moves.
internal fn Grid.append(edit self, slot: Slot, lanes: [Lane]) {
  proved require @is_packed() and not @has(slot)
  claim @is_packed() and @has(slot) and every other: Slot { not @precedes(slot, other) }
  claim every other: Slot { other == slot or @level(other) == (old self).level(other) }
  claim every lane: Lane {
    @rows.row(lane) == (old @rows).row(lane) + if lanes.has(lane) { [slot] } else { [] }
  }

  for done, lane in lanes {
    invariant every other: Lane {
      @rows.row(other)
        == (old @rows).row(other) + if lanes[..done].has(other) { [slot] } else { [] }
    }

    invariant every other: Slot { other == slot or @rows.keeps_predecessors(old @rows, other) }

    proof has_one_more(lanes, done)
    proof { (old self).row_lacks(lane, slot) }
    prove @rows.uses(slot, lane) == lanes[..done].has(lane) by {
      prove @rows.row(lane)
        == (old @rows).row(lane) + if lanes[..done].has(lane) { [slot] } else { [] }
    }

    end = @rows.row(lane).size
    if not @rows.uses(slot, lane) { @rows.insert(lane, end, [slot]) }
  }

  @settle(slot)
  proof @rows_rise()
}

// Gives a new slot its layer, once its predecessors have theirs.
fn Grid.settle(edit self, slot: Slot) {
  proved require not @has(slot)
  claim identical(@rows, old @rows) and @has(slot) and @is_settled(slot)
  claim every other: Slot { other == slot or @level(other) == (old self).level(other) }
  claim every other: Slot {
    if (old self).is_settled(other) { @is_settled(other) }
  }

  @layers.set(slot, @earliest_layer(slot))
}

// Takes out the slots that are gone, adds the arrivals at a cut, in order, and then repacks.
internal fn Grid.change(edit self, gone: Set<Slot>, cut: Cut, arrivals: [Arrival<Lane>]) {
  proved require @is_packed() and @is_cut(cut) and are_distinct(arrivals)
  proved require every arrival in arrivals { not @has(arrival.slot) }
  claim @is_packed()
  claim every slot: Slot {
    @has(slot) == (((old self).has(slot) and not gone.has(slot)) or arrives(arrivals, slot))
  }

  claim every lane: Lane {
    every slot: Slot {
      @rows.uses(slot, lane)
        == (((old @rows).uses(slot, lane) and not gone.has(slot))
          or arrives_on(arrivals, slot, lane))
    }
  }

  claim every a: Slot {
    every b: Slot {
      if @precedes(a, b) { (old self).may_precede(a, b, cut, arrivals) }
    }
  }

  claim every a: Slot {
    every b: Slot {
      if (old self).precedes(a, b) and not gone.has(a) and not gone.has(b) { @precedes(a, b) }
    }
  }

  var disturbed = @followers_of(gone)
  @take_out(gone)
  prove every lane: Lane { @is_cut_on(lane, cut) } by {
    @cut_holds_without(old self, lane, gone, cut)
  }

  spec emptied = self
  disturbed.append(@put_in(cut, arrivals))
  @repack(disturbed)
  proof @rows_rise()
  proof @order_follows_rows(emptied, cut, arrivals)

  // That lemma compares with the emptied grid, where no slot that's left had moved yet.
  prove every slot: Slot {
    if @has(slot) { emptied.level(slot) == (old self).level(slot) }
  }

  // So those slots were still in their old order.
  prove every a: Slot {
    every b: Slot {
      if (old self).precedes(a, b) and not gone.has(a) and not gone.has(b) {
        emptied.precedes(a, b)
      }
    }
  }
}

// Takes out every slot. A new grid would take time for each slot that has ever been used.
internal fn Grid.clear(edit self) {
  proved require @is_packed()
  claim @is_packed() and every slot: Slot { not @has(slot) }

  @take_out(Set.of(@slots()))
}

// Gives a lane a name that no other has. No slot's neighbors change, so nothing moves.
internal fn Grid.rename_lane(edit self, old_name: Lane, new_name: Lane) {
  proved require @is_packed()
  proved require not @rows.row(old_name).is_empty() and @rows.row(new_name).is_empty()
  claim @is_packed() and identical(@layers, old @layers)
  claim @rows.has_renamed(old @rows, old_name, new_name)

  @rows.rename(old_name, new_name)
  prove every slot: Slot { @is_settled(slot) } by {
    @stays_settled(old self, old_name, new_name, slot)
  }
}

// Adds slots to their rows and layers. Returns those that follow them, which haven't made room yet.
fn Grid.put_in(edit self, cut: Cut, arrivals: [Arrival<Lane>]) -> List<Slot> {
  proved require are_distinct(arrivals) and every arrival in arrivals { @is_absent(arrival.slot) }
  proved require @is_cut(cut) and every lane: Lane { @is_rising(lane) }
  claim every lane: Lane { (old self).is_in_order(@rows.row(lane), cut, arrivals) }
  claim every slot: Slot {
    if arrives(arrivals, slot) { @has(slot) } else { @level(slot) == (old self).level(slot) }
  }

  claim every lane: Lane { @has_gained(old self, lane, arrivals) }
  claim every slot: Slot {
    if (old self).is_settled(slot) { @is_settled(slot) or result.has(slot) }
  }

  followers = @put_in_rows(cut, arrivals)
  spec linked = self
  prove every slot: Slot {
    if (old self).is_settled(slot) {
      @is_settled(slot) or followers.has(slot) or arrives(arrivals, slot)
    }
  }

  for done, arrival in arrivals {
    invariant every slot: Slot {
      arrives(arrivals[..done], slot) or @level(slot) == linked.level(slot)
    }

    invariant every i in 0..done { @has(arrivals[i].slot) and @is_settled(arrivals[i].slot) }
    invariant every slot: Slot {
      if linked.is_settled(slot) { @is_settled(slot) }
    }

    @settle(arrival.slot)
  }

  followers
}

fn Grid.put_in_rows(edit self, cut: Cut, arrivals: [Arrival<Lane>]) -> List<Slot> {
  proved require are_distinct(arrivals) and every arrival in arrivals { @is_absent(arrival.slot) }
  proved require @is_cut(cut) and every lane: Lane { @is_rising(lane) }
  claim every lane: Lane { (old self).is_in_order(@rows.row(lane), cut, arrivals) }
  claim identical(@layers, old @layers)
  claim every lane: Lane { @has_gained(old self, lane, arrivals) }
  claim every lane: Lane { @only_displaced(old self, lane, arrivals, result) }

  var followers = List<Slot>()
  batches = batches_by_lane(arrivals)
  for lane, batch in batches {
    invariant identical(@layers, old @layers)
    invariant every other: Lane {
      if batches.has(other) and not _rest.has(other) {
        @has_made_room(old self, other, cut, arrivals, followers)
      } else {
        @rows.has_same_lane(old @rows, other)
      }
    }

    spec (was, were_following) = (self, followers)
    prove @rows.has_same_lane(old @rows, lane) and is_batch(batch, arrivals, lane)
    at = @count_ahead_of(cut, lane)
    proof { (old self).batch_fits_in(lane, at, batch, cut, arrivals) }
    if @rows.row(lane).get(at) is some(follower) { followers.push(follower) }
    @rows.insert(lane, at, batch)
    prove @has_gained(old self, lane, arrivals)
    prove @only_displaced(old self, lane, arrivals, followers)
    proof @other_lanes_stay(was, old self, lane, cut, arrivals, were_following, followers)
  }

  followers
}

// Returns how many of a lane's slots come before a cut.
fn Grid.count_ahead_of(self, cut: Cut, lane: Lane) -> Size {
  proved require @is_rising(lane) and @is_cut_on(lane, cut)
  claim result <= @rows.row(lane).size
  claim every at, slot in @rows.row(lane) { (at < result) == @is_ahead_of(slot, cut) }

  @rows.row(lane).partition_point(slot => @layer(slot) < cut.layer and not cut.held_back.has(slot))
}

// A lane's batch is the slots that go into it together, in order.
fn batches_by_lane<Lane: Key + Copy + Owned>(arrivals: [Arrival<Lane>]) -> Map<Lane, List<Slot>> {
  proved require are_distinct(arrivals)
  claim every lane: Lane { is_batch(result.get(lane) else [], arrivals, lane) }
  claim every lane: Lane { is_in_arrival_order(result.get(lane) else [], arrivals) }

  var batches = Map<Lane, List<Slot>>()
  for done, arrival in arrivals {
    invariant every lane: Lane { is_batch(batches.get(lane) else [], arrivals[..done], lane) }
    invariant every lane: Lane { is_in_arrival_order(batches.get(lane) else [], arrivals) }

    spec before = batches
    for named, lane in arrival.lanes {
      invariant every other: Lane {
        (batches.get(other) else [])
          == (before.get(other) else [])
            + if arrival.lanes[..named].has(other) { [arrival.slot] } else { [] }
      }

      spec was = batches
      edit batch = batches.get_or_insert(lane, [])
      prove (batch.last() == arrival.slot) == arrival.lanes[..named].has(lane)
      if batch.last() != arrival.slot { batch.push(arrival.slot) }
      prove (batches.get(lane) else []) == (before.get(lane) else []) + [arrival.slot]
      prove every other: Lane {
        other == lane or (batches.get(other) else []) == (was.get(other) else [])
      }
    }

    prove every lane: Lane {
      is_batch(batches.get(lane) else [], arrivals[..done + 1], lane)
        and is_in_arrival_order(batches.get(lane) else [], arrivals)
    } by {
      batch_grows(before.get(lane) else [], batches.get(lane) else [], arrivals, done, lane)
    }
  }

  batches
}

// Returns the slots outside a set that directly follow one of its members.
fn Grid.followers_of(self, members: Set<Slot>) -> List<Slot> {
  claim every slot: Slot {
    if @follows_any(slot, members) { result.has(slot) }
  }

  var followers = List<Slot>()
  for slot in members {
    invariant every other: Slot {
      every done: Slot {
        if members.has(done) and not _rest.has(done) and @rows.follows(other, done) {
          members.has(other) or followers.has(other)
        }
      }
    }

    spec before = followers
    links = @rows.links_of(slot)
    for _, link in links {
      invariant every other: Slot {
        if before.has(other) { followers.has(other) }
      }

      invariant every lane: Lane {
        if @rows.next(slot, lane) is some(other) and not _rest.has(lane) {
          members.has(other) or followers.has(other)
        }
      }

      if link.next is some(next) and not members.has(next) { followers.push(next) }
    }
  }

  followers
}

// Takes slots out of their rows and layers, and leaves the gaps open.
fn Grid.take_out(edit self, gone: Set<Slot>) {
  proved require @is_packed()
  claim every slot: Slot {
    @level(slot) == if gone.has(slot) { -1 } else { (old self).level(slot) }
  }

  claim every lane: Lane { @rows.row(lane) == without((old @rows).row(lane), gone) }
  claim every lane: Lane {
    every slot: Slot {
      @rows.uses(slot, lane) == ((old @rows).uses(slot, lane) and not gone.has(slot))
    }
  }

  claim every lane: Lane { @is_rising(lane) }
  claim every slot: Slot { @is_settled(slot) or (old self).follows_any(slot, gone) }

  proof @rows_rise()
  @take_out_of_rows(gone)
  for slot in gone { @layers.set(slot, none) }

  prove every slot: Slot { @is_settled(slot) or (old self).follows_any(slot, gone) } by {
    @loss_only_moves_followers(old self, gone, slot)
  }

  // Without this, the proof takes a long search.
  prove every lane: Lane { @is_rising(lane) } by { @rises_without(old self, lane, gone) }
}

// Each row is spliced once, however many of its slots go.
fn Grid.take_out_of_rows(edit self, gone: Set<Slot>) {
  proved require @is_packed()
  claim identical(@layers, old @layers)
  claim every lane: Lane { @rows.has_lost(old @rows, lane, gone) }

  proof @rows_rise()
  spans = @spans_by_lane(gone)
  for lane, span in spans {
    invariant identical(@layers, old @layers)
    invariant every other: Lane {
      @rows.row(other)
        == if spans.has(other) and not _rest.has(other) {
          without((old @rows).row(other), gone)
        } else {
          (old @rows).row(other)
        }
    }

    prove @rows.row(lane) == (old @rows).row(lane)
    (start, end) = (@count_before(span.first, lane), @count_before(span.last + 1, lane))
    @rows.remove(lane, start, end, gone)
  }

  prove every lane: Lane { @rows.has_lost(old @rows, lane, gone) } by {
    // A lane without a span had nothing to lose.
    filter_all((old @rows).row(lane), slot => not gone.has(slot))
    @rows.links_follow_loss(old @rows, lane, gone)
  }
}

// The first and last layers in which some slots use a lane.
data Span { first: Size, last: Size } where first <= last

fn Grid.spans_by_lane(self, members: Set<Slot>) -> Map<Lane, Span> {
  claim every slot in members {
    every lane: Lane {
      if @rows.uses(slot, lane) { covers(result, lane, @level(slot)) }
    }
  }

  var spans = Map<Lane, Span>()
  for slot in members {
    invariant every done in members {
      every lane: Lane {
        if @rows.uses(done, lane) and not _rest.has(done) { covers(spans, lane, @level(done)) }
      }
    }

    widen(edit spans, @rows.links_of(slot), @layer(slot))
  }

  spans
}

fn widen<Lane: Key + Copy + Owned>(
  edit spans: Map<Lane, Span>,
  links: Map<Lane, Link>,
  layer: Size,
) {
  claim every lane: Lane {
    if links.has(lane) { covers(spans, lane, layer) }
  }

  claim every lane: Lane {
    every other: Size {
      if covers(old spans, lane, other) { covers(spans, lane, other) }
    }
  }

  for lane, _ in links {
    edit span = spans.get_or_insert(lane, Span { first: layer, last: layer })
    span = Span { first: min(span.first, layer), last: max(span.last, layer) }
  }
}

// Moves each slot whose predecessors have changed to its earliest layer, and follows the changes
// for as far as they spread.
//
// Slots are visited in the order of the layers that they had. So a slot's predecessors have all
// settled when it's reached, and it moves at most once.
fn Grid.repack(edit self, disturbed: [Slot]) {
  proved require every slot: Slot { @is_settled(slot) or disturbed.has(slot) }
  claim @is_packed() and identical(@rows, old @rows)
  claim every slot: Slot { @has(slot) == (old self).has(slot) }

  var pending = Heap<Queued>(), latest: Slot? = none
  for done, slot in disturbed {
    invariant every queued in disturbed[..done] { is_queued(pending, queued) }

    @queue(edit pending, slot)
  }

  while dequeue(edit pending) is some(slot) {
    invariant every other: Slot { @is_settled(other) or is_queued(pending, other) }
    invariant if latest is some(other) { @is_settled(other) }

    // A slot is queued once for each predecessor that moves, and those entries come out together.
    if latest == slot { continue }
    latest = slot
    if @move_to_earliest(slot) { @queue_followers(edit pending, slot) }
  }
}

// Returns whether the slot had to move.
fn Grid.move_to_earliest(edit self, slot: Slot) -> Bool {
  claim identical(@rows, old @rows) and @is_settled(slot)
  claim every other: Slot { @has(other) == (old self).has(other) }
  claim every other: Slot {
    if (old self).is_settled(other) {
      @is_settled(other) or (result and @rows.follows(other, slot))
    }
  }

  earliest = @earliest_layer(slot)
  if earliest == @layer(slot) { return false }
  proof @rows.links_are_mutual()
  @layers.set(slot, earliest)
  true
}

fn Grid.queue_followers(self, edit pending: Heap<Queued>, slot: Slot) {
  claim every other: Slot {
    if is_queued(old pending, other) or @rows.follows(other, slot) { is_queued(pending, other) }
  }

  links = @rows.links_of(slot)
  for _, link in links {
    invariant every other: Slot {
      if is_queued(old pending, other) { is_queued(pending, other) }
    }

    invariant every lane: Lane {
      if @rows.next(slot, lane) is some(other) and not _rest.has(lane) { is_queued(pending, other) }
    }

    if link.next is some(next) { @queue(edit pending, next) }
  }
}

fn Grid.queue(self, edit pending: Heap<Queued>, slot: Slot) {
  claim is_queued(pending, slot)
  claim every other: Slot {
    if is_queued(old pending, other) { is_queued(pending, other) }
  }

  pending.push(Queued { layer: @layer(slot), slot }, is_sooner)
}

fn dequeue(edit pending: Heap<Queued>) -> Slot? {
  claim every slot: Slot {
    if is_queued(old pending, slot) {
      result == slot or (result is not none and is_queued(pending, slot))
    }
  }

  pending.pop(is_sooner)?.slot
}

// A slot that's waiting to be repacked, and the layer that it had when it was queued.
data Queued { layer: Size, slot: Slot }

fn is_sooner(a: Queued, b: Queued) -> Bool { (a.layer, a.slot) < (b.layer, b.slot) }

fn Grid.earliest_layer(self, slot: Slot) -> Size {
  claim @is_earliest(slot, result)

  var earliest: Size = 0
  links = @rows.links_of(slot)
  for _, link in links {
    invariant every lane: Lane {
      if @rows.previous(slot, lane) is some(other) and not _rest.has(lane) {
        0 <= @level(other) < earliest
      }
    }

    invariant earliest == 0 or any lane: Lane {
      @rows.previous(slot, lane) is some(other) and @level(other) == earliest - 1
    }

    if link.previous is some(previous) { earliest = max(earliest, @layer(previous) + 1) }
  }

  earliest
}
