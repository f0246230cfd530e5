part of lanepack

// What the grid says about slots carries over to their ids.
proof fn Sequence.ids_follow_slots(self) {
  claim every a: Id {
    every b: Id {
      @precedes(a, b)
        == (@ops.find(a) is some(first)
          and @ops.find(b) is some(second)
          and @grid.precedes(first, second))
    }
  }
}

spec fn has_stored<T: Owned, Lane: Copy + Owned + Equal>(
  slots: Slots<Op<T, Lane>>,
  before: Slots<Op<T, Lane>>,
  arrivals: [Arrival<Lane>],
  ops: [Op<T, Lane>],
) -> Bool {
  arrivals.size == ops.size
    and are_distinct(arrivals)
    and slots.is_no_older_than(before)
    and (every slot: Slot { arrives(arrivals, slot) or slots.keeps(before, slot) })
    and every i, arrival in arrivals {
      not before.is_used(arrival.slot)
        and identical(slots.get(arrival.slot), some(ops[i]))
        and not before.has_issued(slots.id_at(arrival.slot))
        and arrival.lanes == ops[i].lanes
    }
}
