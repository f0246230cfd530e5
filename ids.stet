// Goes between the ids that callers hold and the slots that the private modules use.
part of lanepack

fn Sequence.slot_of(self, id: Id) -> Slot fails Refusal { @ops.find(id) else fail :unknown_id(id) }

fn Sequence.used_slot(self, id: Id) -> Slot {
  @ops.find(id) else panic("the operation is in the sequence")
}

fn Sequence.slots_of(self, ids: [Id]) -> Set<Slot> fails Refusal {
  claim fails == ids.any(id => not @has(id))
  claim if fails { fails :unknown_id(id) and ids.has(id) and not @has(id) }
  claim if succeeds {
    every slot: Slot {
      result.has(slot) == any id in ids { @ops.find(id) == slot }
    }
  }

  var found = Set<Slot>()
  for id in ids { found.add(@slot_of(id)) }
  found
}
