// Inserts, removes and replaces operations anywhere in a sequence.
part of lanepack

// Adds an operation after what's in earlier layers than this one, and before the rest, as far as
// they share lanes with it. It then sinks as far as it can, and pushes back what has to follow it.
pub fn Sequence.insert(edit self, layer: Size, take value: T, lanes: [Lane]) -> Id fails Refusal {
  claim fails == lanes.is_empty()
  claim if fails { fails :no_lanes }
  claim if fails { identical(self, old self) }
  claim if succeeds {
    @has_added(old self, result, old value, lanes) and @went_in_at(old self, result, layer)
  }

  @insert_all(layer, [Op { value, lanes: copy lanes }])[0]
}

// Inserts an operation at another's layer, so it comes just before it on any lane that they share.
pub fn Sequence.insert_before(edit self, id: Id, take value: T, lanes: [Lane]) -> Id fails Refusal {
  claim fails == (lanes.is_empty() or not (old self).has(id))
  claim if fails {
    (fails :no_lanes and lanes.is_empty())
      or (fails :unknown_id(named) and named == id and not (old self).has(id))
  }

  claim if fails { identical(self, old self) }
  claim if succeeds {
    @has_added(old self, result, old value, lanes)
      and @went_in_at(old self, result, (old self).level(id))
  }

  @insert(@grid.layer(@slot_or_refuse(id)), value, lanes)
}

// Inserts an operation at the layer after another's.
pub fn Sequence.insert_after(edit self, id: Id, take value: T, lanes: [Lane]) -> Id fails Refusal {
  claim fails == (lanes.is_empty() or not (old self).has(id))
  claim if fails {
    (fails :no_lanes and lanes.is_empty())
      or (fails :unknown_id(named) and named == id and not (old self).has(id))
  }

  claim if fails { identical(self, old self) }
  claim if succeeds {
    @has_added(old self, result, old value, lanes)
      and @went_in_at(old self, result, (old self).level(id) + 1)
  }

  @insert(@grid.layer(@slot_or_refuse(id)) + 1, value, lanes)
}

// Inserts several operations at one place, in order, and returns their ids in that order.
pub fn Sequence.insert_all(edit self, layer: Size, take ops: List<Op<T, Lane>>) -> List<Id>
    fails Refusal {
  claim fails == (old ops).any(op => op.lanes.is_empty())
  claim if fails { fails :no_lanes }
  claim if fails { identical(self, old self) }
  claim if succeeds {
    @has_added_all(old self, result, old ops) and @has_only_changed(old self, [], result)
  }

  claim if succeeds {
    every id in result { @went_in_at(old self, id, layer) }
  }

  if ops.any(op => op.lanes.is_empty()) { fail :no_lanes }
  proof @grid.rows_rise()
  @change(Set(), Cut { layer }, ops)
}

// Removes an operation and closes up the gap. Returns none if it had already been removed.
pub fn Sequence.remove(edit self, id: Id) -> ignorable Op<T, Lane>? {
  claim (result is not none) == (old self).has(id) and @has_only_changed(old self, [id], [])
  claim if result is some(op) { (old self).holds(id, op) } else { identical(self, old self) }

  slot = try @ops.find(id)
  @grid.change(Set.of([slot]), Cut {}, [])
  op = @ops.remove(slot)
  proof {
    (old self).ids_follow_slots()
    @ids_follow_slots()
  }

  op
}

// Removes several operations, and then closes up the gaps once.
pub fn Sequence.remove_all(edit self, ids: [Id]) fails Refusal {
  claim fails == ids.any(id => not (old self).has(id))
  claim if fails {
    fails :unknown_id(id) and ids.has(id) and not (old self).has(id)
  }

  claim if succeeds { @has_only_changed(old self, ids, []) } else { identical(self, old self) }

  _ = @change(@slots_or_refuse(ids), Cut {}, [])
}

// Removes the operations for which `keep` returns false, and then closes up the gaps once. It asks
// about them layer by layer, and if it fails, nothing is removed.
pub fn Sequence.retain<T: Owned, Lane: Key + Copy + Owned, E>(
  edit self,
  keep: fn(Id, Op<T, Lane>) -> Bool fails E,
) fails E {
  claim if fails { identical(self, old self) }
  claim every id: Id {
    if @has(id) { (old self).has(id) }
  }

  // These call `keep`, so they only cover a closure that has no effects.
  claim fails == any id: Id { (old self).get(id) is some(op) and keep(id, op) fails }
  claim if succeeds {
    every id: Id {
      @has(id) == ((old self).get(id) is some(op) and keep(id, op))
    }
  }

  var gone = Set<Slot>()
  for layer in 0..@depth() {
    invariant every slot in gone { 0 <= @grid.level(slot) < layer }
    invariant every id: Id {
      if @ops.find(id) is some(slot) and @level(id) < layer {
        keep(id, @ops.value_at(slot)) returns is_kept and gone.has(slot) == not is_kept
      }
    }

    members = @grid.layers.members_of(layer)
    for done, slot in members {
      invariant every other in gone {
        0 <= @grid.level(other) < layer or members[..done].has(other)
      }

      invariant every id: Id {
        if @ops.find(id) is some(other) and (@level(id) < layer or members[..done].has(other)) {
          keep(id, @ops.value_at(other)) returns is_kept and gone.has(other) == not is_kept
        }
      }

      if not keep(@ops.id_at(slot), @ops.value_at(slot)) { gone.add(slot) }
    }
  }

  _ = @change(gone, Cut {}, [])
}

// Replaces a block of operations with others, and returns their ids in order. A block is any set of
// operations that nothing else has to run in the middle of.
//
// On each of the block's lanes, the new operations take its place. On any other lane, they go in at
// the block's last layer, or earlier if that keeps them ahead of what depends on the block.
pub fn Sequence.replace(edit self, block: [Id], take ops: List<Op<T, Lane>>) -> List<Id>
    fails Refusal {
  claim succeeds == ((old self).is_block(block) and (old ops).all(op => not op.lanes.is_empty()))
  claim if fails :empty_block { block.is_empty() }
  claim if fails :no_lanes { (old ops).any(op => op.lanes.is_empty()) }
  claim if fails :unknown_id(id) { block.has(id) and not (old self).has(id) }
  claim if fails :interrupted_by(id) { (old self).interrupts(id, block) }
  claim if fails { identical(self, old self) }
  claim if succeeds {
    @has_added_all(old self, result, old ops) and @has_only_changed(old self, block, result)
  }

  claim if succeeds {
    every new in result { @went_in_for(old self, new, block) }
  }

  claim if succeeds {
    every new in result {
      every replaced in block { @stands_in_for(old self, new, replaced) }
    }
  }

  if block.is_empty() { fail :empty_block }
  if ops.any(op => op.lanes.is_empty()) { fail :no_lanes }
  gone = @slots_or_refuse(block)
  proof @block_follows_slots(block, gone)
  cut = reach.cut_for(@grid, gone) catch intruder {
    fail :interrupted_by(@ops.id_at(intruder.slot))
  }

  prove every replaced in block {
    every id: Id {
      if @ops.find(id) is some(slot) and not block.has(id) {
        (if @precedes(id, replaced) { @grid.is_ahead_of(slot, cut) })
          and if @precedes(replaced, id) { not @grid.is_ahead_of(slot, cut) }
      }
    }
  }

  // This is what places the new operations on lanes that the block didn't use.
  prove every id: Id {
    if @ops.find(id) is some(slot) and not block.has(id) {
      @grid.is_ahead_of(slot, cut) == @stays_ahead_of(id, block)
    }
  }

  ids = @change(gone, cut, ops)
  prove every replaced in block { not @has(replaced) }
  ids
}

fn Sequence.change(edit self, gone: Set<Slot>, cut: Cut, take ops: List<Op<T, Lane>>) -> List<Id> {
  proved require every op in ops { not op.lanes.is_empty() }
  proved require @grid.is_cut(cut) and every slot in gone { @ops.is_used(slot) }
  claim @keeps_order(old self)
    and @keeps_ids(old self)
    and @issues_like(old self)
    and @has_added_all(old self, result, old ops)
  claim every id: Id {
    @has(id) == (((old @ops).find(id) is some(slot) and not gone.has(slot)) or result.has(id))
  }

  claim every new in result {
    every id: Id {
      if (old @ops).find(id) is some(slot) {
        if (old @grid).is_ahead_of(slot, cut) {
          not @precedes(new, id)
        } else {
          not @precedes(id, new)
        }
      }
    }
  }

  added = @ops.add_all(ops)
  arrivals = added.map(slot => Arrival { slot, lanes: @ops.value_at(slot).lanes[..] })
  @grid.change(gone, cut, arrivals)
  ids = @ops.ids_at(added)
  @ops.remove_all(gone)
  proof {
    (old self).ids_follow_slots()
    @ids_follow_slots()
  }

  prove every i, id in ids { @ops.find(id) == added[i] and not (old @grid).has(added[i]) }

  prove every id: Id {
    if (old self).has(id) and @has(id) { @ops.find(id) == (old @ops).find(id) }
  }

  prove every id: Id {
    if (old @ops).find(id) is some(slot) { @has(id) == not gone.has(slot) }
  }

  prove every i, id in ids { @holds(id, (old ops)[i]) and not (old self).has_issued(id) }
  prove every j in 0..ids.size {
    every i in 0..j { not @grid.precedes(added[j], added[i]) }
  }

  ids
}
