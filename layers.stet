// Records which layer each slot is in, and which slots each layer has. It knows nothing about
// lanes.
import ./peak { Peak }
import ./slots { Slot }

type Members { slots: Set<Slot> = Set(), peak: Peak = Peak.new() }

internal type Layers { layer_by_slot: List<Size?> = [], members: List<Members> = [] }
  claim agree(@layer_by_slot, @members)
  claim @members.is_empty() or not @members[@members.size - 1].slots.is_empty()

internal fn Layers.new() -> Layers {
  claim every slot: Slot { result.layer_of(slot) is none }

  Layers {}
}

// Returns the number of layers, up to the last one that isn't empty.
internal fn Layers.depth(self) -> Size {
  claim every slot: Slot {
    if @layer_of(slot) is some(layer) { layer < result }
  }

  claim result == 0 or any slot: Slot { @layer_of(slot) is some(layer) and layer == result - 1 }

  @members.size
}

internal fn Layers.layer_of(self, slot: Slot) -> Size? { try @layer_by_slot.get(slot) }

internal fn Layers.members_of(self, layer: Int) -> List<Slot> {
  claim every slot: Slot {
    result.has(slot) == (@layer_of(slot) is some(own) and own == layer)
  }

  claim result.all_distinct(slot => slot)

  if @members.get(layer) is some(members) { members.slots.keys() } else { [] }
}

// Moves a slot to a layer, or with none, takes it out of the one that it's in.
internal fn Layers.set(edit self, slot: Slot, layer: Size?) {
  claim @layer_of(slot) == layer
  claim every other: Slot {
    other == slot or @layer_of(other) == (old self).layer_of(other)
  }

  @layer_by_slot.grow_to(slot + 1, none)
  if @layer_by_slot[slot] is some(left) { @members[left].remove(slot) }
  @layer_by_slot[slot] = layer
  if layer is some(joined) {
    @members.grow_to(joined + 1, Members {})
    @members[joined].slots.add(slot)
  }

  while @members.last() is some(top) and top.slots.is_empty() {
    invariant agree(@layer_by_slot, @members)
    decreases @members.size

    @members.pop()
  }
}

fn Members.remove(edit self, slot: Slot) {
  before = @slots.size
  @slots.swap_remove(slot)
  if @peak.follow(before, @slots.size) { @slots.shrink_to_fit() }
}

spec fn agree(layer_by_slot: [Size?], members: [Members]) -> Bool {
  (every slot, placed in layer_by_slot {
    if placed is some(layer) { layer < members.size and members[layer].slots.has(slot) }
  })
    and every layer, own in members {
      every slot: Slot {
        if own.slots.has(slot) { slot < layer_by_slot.size and layer_by_slot[slot] == layer }
      }
    }
}
