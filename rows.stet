// Keeps the order of the slots on each lane, and knows nothing about layers.
//
// The order is stored twice. A lane's row answers questions about positions, and a slot's links
// give its neighbors without a search, which is what repacking spends its time on.
part proofs/rows

import ./peak { Peak }
import ./slots { Slot, has_no_repeats }

internal data Link { previous: Slot?, next: Slot? }

type Row { slots: List<Slot> = [], peak: Peak = Peak.new() }

internal type Rows<Lane: Key + Copy + Owned> {
  rows: Map<Lane, Row> = Map(),
  links: List<Map<Lane, Link>> = [],
}
  claim every lane: Lane { is_linked(row_in(@rows, lane), @links, lane) }
  claim every lane: Lane {
    if @rows.get(lane) is some(row) { not row.slots.is_empty() }
  }

internal fn Rows.new() -> Rows<Lane> {
  claim every lane: Lane { result.row(lane).is_empty() }

  Rows {}
}

// Returns the lanes that some slot uses.
internal fn Rows.lanes(self) -> List<Lane> {
  claim every lane: Lane { result.has(lane) == not @row(lane).is_empty() }
  claim result.all_distinct(lane => lane)

  @rows.keys()
}

internal fn Rows.row(self, lane: Lane) -> [Slot] {
  from self

  if @rows.get(lane) is some(row) { row.slots } else { [] }
}

internal fn Rows.link(self, slot: Slot, lane: Lane) -> Link? { link_in(@links, slot, lane) }

internal fn Rows.uses(self, slot: Slot, lane: Lane) -> Bool {
  claim result == @row(lane).has(slot)

  @link(slot, lane) is not none
}

// The slot has to have been put in a row.
internal fn Rows.links_of(self, slot: Slot) -> read Map<Lane, Link> {
  claim every lane: Lane { result.get(lane) == @link(slot, lane) }

  @links[slot]
}

// Replaces the part `start..end` of a lane's row.
fn Rows.splice(edit self, lane: Lane, start: Size, end: Size, take batch: List<Slot>) {
  spec spliced = (old self).row(lane)[..start] + old batch + (old self).row(lane)[end..]

  proved require start <= end <= @row(lane).size and has_no_repeats(spliced)
  claim @row(lane) == spliced
  claim @only_changed(old self, lane)

  edit row = @rows.get_or_insert(lane, Row {})
  before = row.slots.size
  splice_row(edit row.slots, edit @links, lane, start, end, batch)
  if row.peak.follow(before, row.slots.size) { row.slots.shrink_to_fit() }
  if row.slots.is_empty() { @rows.swap_remove(lane) }
}

// Puts a batch of slots into a lane's row, ahead of the one that's at this position.
internal fn Rows.insert(edit self, lane: Lane, at: Size, take batch: List<Slot>) {
  proved require at <= @row(lane).size
  proved require has_no_repeats(batch) and every slot in batch { not @uses(slot, lane) }
  claim @row(lane) == (old self).row(lane)[..at] + old batch + (old self).row(lane)[at..]
  claim @only_changed(old self, lane)
  claim every slot: Slot {
    @uses(slot, lane) == ((old self).uses(slot, lane) or (old batch).has(slot))
  }

  claim every slot: Slot {
    (old batch).has(slot)
      or (old self).row(lane).get(at) == slot
      or @previous(slot, lane) == (old self).previous(slot, lane)
  }

  @splice(lane, at, at, batch)
}

// Takes the slots that are gone out of a lane's row. They all have to be in its part `start..end`.
internal fn Rows.remove(edit self, lane: Lane, start: Size, end: Size, gone: Set<Slot>) {
  proved require start <= end <= @row(lane).size
  proved require every at, slot in @row(lane) {
    if gone.has(slot) { start <= at < end }
  }

  claim @has_lost(old self, lane, gone) and @only_changed(old self, lane)

  spec row = @row(lane)
  kept = @row(lane)[start..end].filter(slot => not gone.has(slot))
  proof @row_is_linked(lane)
  proof without_part(row, start, end, gone)
  proof without_adds_no_repeats(row, gone)
  @splice(lane, start, end, kept)
  proof @links_follow_loss(old self, lane, gone)
}

// Moves a lane's row and its links to a name that no lane has.
internal fn Rows.rename(edit self, old_name: Lane, new_name: Lane) {
  proved require not @row(old_name).is_empty() and @row(new_name).is_empty()
  claim @has_renamed(old self, old_name, new_name)

  row = @rows.swap_remove(old_name) else panic("the lane is in use")
  unlink(edit @links, old_name, row.slots)
  relink(edit @links, new_name, row.slots, 0, row.slots.size)
  @rows[new_name] = row
}

fn splice_row<Lane: Key + Copy + Owned>(
  edit row: List<Slot>,
  edit links: List<Map<Lane, Link>>,
  lane: Lane,
  start: Size,
  end: Size,
  take batch: List<Slot>,
) {
  proved require start <= end <= row.size and is_linked(row, links, lane)
  proved require has_no_repeats(row[..start] + batch + row[end..])
  claim row == (old row)[..start] + old batch + (old row)[end..] and is_linked(row, links, lane)
  claim every other: Lane {
    every slot: Slot {
      other == lane or link_in(links, slot, other) == link_in(old links, slot, other)
    }
  }

  batch_end = start + batch.size
  unlink(edit links, lane, row[start..end])
  row.replace_range(start, end, batch)
  prove every at in 0..start - 1 { link_in(links, row[at], lane) == link_at(row, at) }
  prove every at in batch_end + 1..row.size { link_in(links, row[at], lane) == link_at(row, at) }

  // The slots on either side of the batch have a new neighbor too.
  relink(edit links, lane, row, max(start - 1, 0), min(batch_end + 1, row.size))
}

fn unlink<Lane: Key + Copy + Owned>(edit links: List<Map<Lane, Link>>, lane: Lane, gone: [Slot]) {
  claim every other: Lane {
    every slot: Slot {
      link_in(links, slot, other)
        == if other == lane and gone.has(slot) { none } else { link_in(old links, slot, other) }
    }
  }

  for slot in gone {
    edit own = links[slot]
    own.swap_remove(lane)

    // The slot may be reused by an operation with far fewer lanes.
    if own.is_empty() { own.shrink_to_fit() }
  }
}

fn relink<Lane: Key + Copy + Owned>(
  edit links: List<Map<Lane, Link>>,
  lane: Lane,
  row: [Slot],
  start: Size,
  end: Size,
) {
  proved require start <= end <= row.size and has_no_repeats(row)
  claim every at in start..end { link_in(links, row[at], lane) == link_at(row, at) }
  claim every other: Lane {
    every slot: Slot {
      (other == lane and any at in start..end { row[at] == slot })
        or link_in(links, slot, other) == link_in(old links, slot, other)
    }
  }

  for at in start..end { set_link(edit links, row[at], lane, link_at(row, at)) }
}

fn set_link<Lane: Key + Copy + Owned>(
  edit links: List<Map<Lane, Link>>,
  slot: Slot,
  lane: Lane,
  link: Link,
) {
  claim every other_lane: Lane {
    every other: Slot {
      link_in(links, other, other_lane)
        == if other == slot and other_lane == lane {
          link
        } else {
          link_in(old links, other, other_lane)
        }
    }
  }

  links.grow_to(slot + 1, Map())
  links[slot][lane] = link
}

fn link_in<Lane: Key>(links: [Map<Lane, Link>], slot: Slot, lane: Lane) -> Link? {
  (try links.get(slot)).get(lane)
}

fn link_at(row: [Slot], at: Size) -> Link {
  Link { previous: row.get(at - 1), next: row.get(at + 1) }
}

internal spec fn Rows.previous(self, slot: Slot, lane: Lane) -> Slot? {
  (try @link(slot, lane)).previous
}

internal spec fn Rows.next(self, slot: Slot, lane: Lane) -> Slot? { (try @link(slot, lane)).next }

// Whether one slot comes directly after another on some lane.
internal spec fn Rows.follows(self, later: Slot, earlier: Slot) -> Bool {
  any lane: Lane { @next(earlier, lane) == later }
}

// Whether a slot has the lanes that it had before, and comes directly after the same slots on them.
internal spec fn Rows.keeps_predecessors(self, before: Rows<Lane>, slot: Slot) -> Bool {
  every lane: Lane {
    @uses(slot, lane) == before.uses(slot, lane)
      and @previous(slot, lane) == before.previous(slot, lane)
  }
}

internal spec fn Rows.has_same_lane(self, before: Rows<Lane>, lane: Lane) -> Bool {
  @row(lane) == before.row(lane)
    and every slot: Slot { @link(slot, lane) == before.link(slot, lane) }
}

internal spec fn Rows.only_changed(self, before: Rows<Lane>, lane: Lane) -> Bool {
  every other: Lane { other == lane or @has_same_lane(before, other) }
}

// Whether the new name has all that the old one had, the old one has nothing, and no other changed.
internal spec fn Rows.has_renamed(
  self,
  before: Rows<Lane>,
  old_name: Lane,
  new_name: Lane,
) -> Bool {
  @row(new_name) == before.row(old_name)
    and @row(old_name).is_empty()
    and (every slot: Slot {
      @link(slot, new_name) == before.link(slot, old_name) and @link(slot, old_name) is none
    })
    and every other: Lane {
      other == old_name or other == new_name or @has_same_lane(before, other)
    }
}

// Whether a lane has lost just the slots that are gone, so that only their followers are affected.
internal spec fn Rows.has_lost(self, before: Rows<Lane>, lane: Lane, gone: Set<Slot>) -> Bool {
  @row(lane) == without(before.row(lane), gone)
    and (every slot: Slot {
      @uses(slot, lane) == (before.uses(slot, lane) and not gone.has(slot))
    })
    and every slot: Slot {
      gone.has(slot)
        or (before.previous(slot, lane) is some(previous) and gone.has(previous))
        or @previous(slot, lane) == before.previous(slot, lane)
    }
}

internal spec fn without(row: [Slot], gone: Set<Slot>) -> [Slot] {
  row.filter(slot => not gone.has(slot))
}

spec fn row_in<Lane: Key>(rows: Map<Lane, Row>, lane: Lane) -> [Slot] {
  if rows.get(lane) is some(row) { row.slots } else { [] }
}

// Whether the links on a lane say the same as its row.
spec fn is_linked<Lane: Key>(row: [Slot], links: [Map<Lane, Link>], lane: Lane) -> Bool {
  has_no_repeats(row)
    and (every at, slot in row { link_in(links, slot, lane) == link_at(row, at) })
    and every slot: Slot { link_in(links, slot, lane) is none or row.has(slot) }
}
