part of rows

internal proof fn Rows.links_are_mutual(self) {
  claim every lane: Lane {
    every slot: Slot {
      if @previous(slot, lane) is some(other) { other != slot and @next(other, lane) == slot }
    }
  }

  claim every lane: Lane {
    every slot: Slot {
      if @next(slot, lane) is some(other) { @previous(other, lane) == slot }
    }
  }
}

// On one lane, the links name the neighbors in the row.
internal proof fn Rows.row_is_linked(self, lane: Lane) {
  spec row = @row(lane)

  claim has_no_repeats(row) and every slot in row { @uses(slot, lane) }
  claim every j in 1..row.size {
    @previous(row[j], lane) == row[j - 1] and @next(row[j - 1], lane) == row[j]
  }
}

internal proof fn Rows.link_names_neighbors(self, slot: Slot, lane: Lane) {
  spec row = @row(lane)

  claim if @link(slot, lane) is some(link) {
    row.find(slot) is some(at) and link.previous == row.get(at - 1) and link.next == row.get(at + 1)
  }
}

// Whatever made a row lose some slots, its links have kept up.
internal proof fn Rows.links_follow_loss(self, before: Rows<Lane>, lane: Lane, gone: Set<Slot>) {
  require @row(lane) == without(before.row(lane), gone)
  claim @has_lost(before, lane, gone)

  prove every slot: Slot {
    @uses(slot, lane) == (before.uses(slot, lane) and not gone.has(slot))
  }

  prove every slot: Slot {
    gone.has(slot)
      or (before.previous(slot, lane) is some(previous) and gone.has(previous))
      or @previous(slot, lane) == before.previous(slot, lane)
  } by {
    if before.row(lane).find(slot) is some(at) {
      without_keeps_neighbors(before.row(lane), gone, at)
    }
  }
}

proof fn without_part(row: [Slot], start: Int, end: Int, gone: Set<Slot>) {
  require 0 <= start <= end <= row.size
  require every at, slot in row {
    if gone.has(slot) { start <= at < end }
  }

  claim without(row, gone) == row[..start] + without(row[start..end], gone) + row[end..]
}

proof fn without_adds_no_repeats(row: [Slot], gone: Set<Slot>) {
  require has_no_repeats(row)
  claim has_no_repeats(without(row, gone))
}

proof fn without_keeps_neighbors(row: [Slot], gone: Set<Slot>, at: Int) {
  spec rest = without(row, gone)
  spec moved_to = without(row[..at], gone).size

  require 0 <= at < row.size

  claim if not gone.has(row[at]) {
    rest.get(moved_to) == row[at]
      and ((at > 0 and gone.has(row[at - 1])) or rest.get(moved_to - 1) == row.get(at - 1))
  }

  prove row == row[..at] + row[at..]
  filter_join(row[..at], row[at..], slot => not gone.has(slot))
}
