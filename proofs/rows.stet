part of rows

internal proof fn Rows.links_are_mutual(self) {
  claim every lane: Lane {
    every slot: Slot {
      if @previous(slot, lane) is some(other) { other != slot and @next(other, lane) == slot }
    }
  }

  claim every lane: Lane {
    every slot: Slot {
      if @next(slot, lane) is some(other) { @previous(other, lane) == slot }
    }
  }
}

proof fn without_part(row: [Slot], start: Int, end: Int, gone: Set<Slot>) {
  require 0 <= start <= end <= row.size
  require every at, slot in row {
    if gone.has(slot) { start <= at < end }
  }

  claim without(row, gone) == row[..start] + without(row[start..end], gone) + row[end..]
}

proof fn without_adds_no_repeats(row: [Slot], gone: Set<Slot>) {
  require has_no_repeats(row)
  claim has_no_repeats(without(row, gone))
}

proof fn without_keeps_neighbors(row: [Slot], gone: Set<Slot>, at: Int) {
  spec rest = without(row, gone)
  spec moved_to = without(row[..at], gone).size

  require 0 <= at < row.size

  claim if not gone.has(row[at]) {
    rest.get(moved_to) == row[at]
      and ((at > 0 and gone.has(row[at - 1])) or rest.get(moved_to - 1) == row.get(at - 1))
  }

  prove row == row[..at] + row[at..]
  filter_join(row[..at], row[at..], slot => not gone.has(slot))
}
