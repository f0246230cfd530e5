// Stores values in numbered slots, which are reused. The other modules index their own lists by
// slot, while users get an Id, which isn't reused.
part proofs/slots

internal type Slot = Size

// The serial number tells apart the values that have had the same slot. Stores of different
// generations never take each other's ids.
pub type Id { slot: Slot, serial: Size, generation: Size }
Id is Equal

type Entry<T: Owned> { serial: Size, value: T? }

internal type Slots<T: Owned> {
  pub readonly generation: Size,
  entries: List<Entry<T>> = [],
  vacant: List<Slot> = [],
  next_serial: Size = 0,
}
  claim every slot in @vacant { slot < @entries.size and @entries[slot].value is none }
  claim every j in 0..@vacant.size {
    every i in 0..j { @vacant[i] != @vacant[j] }
  }
  claim @vacant.size == @entries.count(entry => entry.value is none)
  claim every entry in @entries { entry.serial < @next_serial }

internal fn Slots.new(generation: Size = 0) -> Slots<T> {
  claim result.generation == generation and every slot: Slot { not result.is_used(slot) }

  Slots { generation }
}

internal fn Slots.size(self) -> Int { @entries.size - @vacant.size }

// Returns none if the id's value has been removed, or the id is of another generation.
internal fn Slots.find(self, id: Id) -> Slot? {
  if id.generation != @generation { return none }
  entry = try @entries.get(id.slot)
  if entry.serial == id.serial and entry.value is not none { id.slot } else { none }
}

internal fn Slots.id_at(self, slot: Slot) -> Id {
  Id { slot, serial: @entries[slot].serial, generation: @generation }
}

internal fn Slots.ids_at(self, slots: [Slot]) -> List<Id> {
  claim result.size == slots.size and every i, id in result { id == @id_at(slots[i]) }

  // As a `proved require`, this condition would give the proof of `rewrite` a long search.
  claim if every slot in slots { @is_used(slot) } {
    (every i, id in result { @find(id) == slots[i] }) and every id: Id {
      result.has(id) == (@find(id) is some(slot) and slots.has(slot))
    }
  }

  slots.map(slot => @id_at(slot))
}

internal fn Slots.value_at(self, slot: Slot) -> edit T {
  @entries[slot].value else panic("the slot is in use")
}

internal fn Slots.add(edit self, take value: T) -> Slot {
  claim not (old self).is_used(result) and identical(@get(result), some(old value))
  claim not (old self).has_issued(@id_at(result))
  claim @size() == (old self).size() + 1
  claim @only_changed(old self, result)

  entry = Entry<T> { serial: @next_serial, value }
  @next_serial += 1
  if @vacant.pop() is some(slot) {
    @entries[slot] = entry
    return slot
  }

  @entries.push(entry)
  @entries.size - 1
}

// Returns the slot of each value, in order.
internal fn Slots.add_all(edit self, take values: List<T>) -> List<Slot> {
  claim @holds_new(old self, result, old values) and @is_no_older_than(old self)
  claim every slot: Slot { result.has(slot) or @keeps(old self, slot) }

  var added = List<Slot>()
  for done, value in take values {
    // Without these, the proof takes a long search.
    invariant @holds_new(old self, added, (old values)[..done]) and @is_no_older_than(old self)
    invariant every slot: Slot { added.has(slot) or @keeps(old self, slot) }

    added.push(@add(value))
  }

  added
}

internal fn Slots.remove(edit self, slot: Slot) -> T {
  claim identical(some(result), (old self).get(slot)) and not @is_used(slot)
  claim @size() == (old self).size() - 1
  claim @only_changed(old self, slot)

  value = @entries[slot].value.take() else panic("the slot is in use")
  @vacant.push(slot)
  value
}

internal fn Slots.remove_all(edit self, gone: Set<Slot>) {
  claim every slot: Slot {
    if gone.has(slot) { not @is_used(slot) } else { @keeps(old self, slot) }
  }

  claim @is_no_older_than(old self)

  for slot in gone { _ = @remove(slot) }
}

internal spec fn Slots.get(self, slot: Slot) -> T? {
  if slot < @entries.size { @entries[slot].value } else { none }
}

internal spec fn Slots.is_used(self, slot: Slot) -> Bool { @get(slot) is not none }

internal spec fn Slots.may_issue(self, id: Id) -> Bool { id.generation == @generation }

// Whether this id is too old to be given to another value.
internal spec fn Slots.has_issued(self, id: Id) -> Bool {
  @may_issue(id) and id.serial < @next_serial
}

// Whether it's the same generation, and the ids that had been issued still count as issued.
internal spec fn Slots.is_no_older_than(self, before: Slots<T>) -> Bool {
  @generation == before.generation and @next_serial >= before.next_serial
}

internal spec fn Slots.id_in(self, slot: Slot) -> Id? {
  if @is_used(slot) { @id_at(slot) } else { none }
}

// Whether the same ids have been issued, and the same slots have them.
internal spec fn Slots.has_same_ids(self, before: Slots<T>) -> Bool {
  @generation == before.generation
    and @next_serial == before.next_serial
    and every slot: Slot { @id_in(slot) == before.id_in(slot) }
}

// Whether a slot has the same value as before, under the same id.
internal spec fn Slots.keeps(self, before: Slots<T>, slot: Slot) -> Bool {
  identical(@get(slot), before.get(slot)) and @id_in(slot) == before.id_in(slot)
}

// Whether these slots were free, and now hold these values under new ids.
internal spec fn Slots.holds_new(self, before: Slots<T>, added: [Slot], values: [T]) -> Bool {
  added.size == values.size and has_no_repeats(added) and every i, slot in added {
    not before.is_used(slot)
      and identical(@get(slot), some(values[i]))
      and not before.has_issued(@id_at(slot))
  }
}

internal spec fn Slots.only_changed(self, before: Slots<T>, slot: Slot) -> Bool {
  @is_no_older_than(before) and every other: Slot { other == slot or @keeps(before, other) }
}

internal spec fn has_no_repeats(slots: [Slot]) -> Bool {
  every j in 0..slots.size {
    every i in 0..j { slots[i] != slots[j] }
  }
}
