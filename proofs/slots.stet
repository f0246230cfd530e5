part of slots

// A list that has each id in use, once, is as long as `size` says.
internal proof fn Slots.size_counts(self, ids: [Id]) {
  require ids.all_distinct(id => id) and every id: Id { ids.has(id) == (@find(id) is not none) }
  claim ids.size == @size()

  used = range_list(0, @entries.size).filter(slot => @entries[slot].value is not none)

  prove every slot in 0..@entries.size {
    if @is_used(slot) { used.has(slot) }
  }

  // Each id has its own slot, and each slot in use has its own id.
  pigeonhole(ids, id => Int(id.slot), used)
  prove every slot in used { ids.has(@id_at(Size(slot))) }
  pigeonhole(used, slot => slot, ids.map(id => Int(id.slot)))
}

// The ids that are in use. Unlike a list that code builds, it can't run out of room.
internal spec fn Slots.ids(self) -> [Id] {
  claim result.all_distinct(id => id) and every id: Id { result.has(id) == (@find(id) is not none) }

  @ids_below(@entries.size)
}

spec fn Slots.ids_below(self, end: Size) -> [Id] {
  require end <= @entries.size
  claim result.all_distinct(id => id)
  claim every id: Id { result.has(id) == (id.slot < end and @find(id) is not none) }

  if end == 0 { return [] }
  @ids_below(end - 1) + if @is_used(end - 1) { [@id_at(end - 1)] } else { [] }
}
