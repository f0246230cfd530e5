// Finds what an operation depends on and what depends on it, and extracts the former.
part of lanepack

// Returns all that an operation depends on, directly or not, layer by layer.
pub fn Sequence.dependencies(self, id: Id) -> List<Id> fails Refusal {
  claim fails == not @has(id)
  claim if fails { fails :unknown_id(named) and named == id }
  claim if succeeds { @are_dependencies(result, id) and @is_layer_by_layer(result) }
  claim if succeeds {
    every other: Id { result.has(other) == @depends_on(id, other) }
  }

  found = reach.reached_from(@grid, @slot_or_refuse(id), :backward)
  ids = @ops.ids_at(found)
  proof @dependencies_follow_slots(id, ids, found)
  proof @chains_follow_slots()
  ids
}

// Returns all that depends on an operation, directly or not, layer by layer.
pub fn Sequence.dependents(self, id: Id) -> List<Id> fails Refusal {
  claim fails == not @has(id)
  claim if fails { fails :unknown_id(named) and named == id }
  claim if succeeds { @is_layer_by_layer(result) }
  claim if succeeds {
    every other: Id { result.has(other) == @depends_on(other, id) }
  }

  proof @chains_follow_slots()
  @ops.ids_at(reach.reached_from(@grid, @slot_or_refuse(id), :forward))
}

// Copies an operation and all that it depends on into a new sequence, where each has the layer that
// it has here, and a new id.
pub fn Sequence.extract<T: Owned + Copy, Lane: Key + Copy + Owned>(
  self,
  id: Id,
) -> Sequence<T, Lane> fails Refusal {
  claim fails == not @has(id)
  claim if fails { fails :unknown_id(named) and named == id }
  claim if succeeds {
    every own: Id {
      @has_copy_in(own, result) == (own == id or @depends_on(id, own))
    }
  }

  claim if succeeds {
    every twin: Id {
      if result.has(twin) { result.has_copy_in(twin, self) }
    }
  }

  claim if succeeds and @dependencies(id) returns earlier { result.size() == earlier.size + 1 }
  claim if succeeds {
    every any_id: Id { not (@has(any_id) and result.has(any_id)) }
  }

  // Nor will later edits to either give them an id in common.
  claim if succeeds {
    every any_id: Id { not (@may_issue(any_id) and result.may_issue(any_id)) }
  }

  ids = @dependencies(id) + [id]
  proof @dependencies_are_earlier(id)
  ops = ids.map(each => copy @ops.value_at(@slot_or_refuse(each)))
  spec copied = ops
  extracted = Sequence.of_generation(@ops.generation + 1, ops)
  proof @copies_are_exact(ids, copied, extracted)
  extracted
}
