// Turns the ids that callers hold into the slots that the private modules use.
part of lanepack

fn Sequence.slot_or_refuse(self, id: Id) -> Slot fails Refusal {
  @ops.find(id) else fail :unknown_id(id)
}

// This is for an id that the package has found or checked itself.
fn Sequence.slot_or_panic(self, id: Id) -> Slot {
  @ops.find(id) else panic("the operation is in the sequence")
}

fn Sequence.slots_or_refuse(self, ids: [Id]) -> Set<Slot> fails Refusal {
  claim fails == ids.any(id => not @has(id))
  claim if fails { fails :unknown_id(id) and ids.has(id) and not @has(id) }
  claim if succeeds {
    every slot: Slot {
      result.has(slot) == any id in ids { @ops.find(id) == slot }
    }
  }

  var found = Set<Slot>()
  for id in ids { found.add(@slot_or_refuse(id)) }
  found
}
