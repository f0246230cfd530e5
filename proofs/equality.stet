part of lanepack

// The operation in the other sequence that's at this one's layer, on its first lane.
spec fn Sequence.twin_of(self, id: Id, other: Sequence<T, Lane>) -> Id? {
  other.at(@level(id), try (try @get(id)).lanes.first())
}

// `==` only looks for twins in one direction. If the sizes are equal, that leaves none unmatched.
proof fn Sequence.twins_decide<T: Owned + Equal, Lane: Key + Copy + Owned>(
  self,
  other: Sequence<T, Lane>,
) {
  claim @has_same_layers(other) == (@ops.size() == other.ops.size() and @is_within(other))

  if @is_within(other) { @twins_are_distinct(other) }
  if other.is_within(self) { other.twins_are_distinct(self) }
}

proof fn Sequence.twins_are_distinct<T: Owned + Equal, Lane: Key + Copy + Owned>(
  self,
  other: Sequence<T, Lane>,
) {
  require @is_within(other)
  claim @ops.size() <= other.ops.size()
  claim if @ops.size() == other.ops.size() { other.is_within(self) }

  (ids, twins) = (@ops.ids(), other.ops.ids())
  @ops.size_counts(ids)
  other.ops.size_counts(twins)
  @layers_are_packed()
  prove every id in ids {
    @twin_of(id, other) is some(twin)
      and other.get(twin) == @get(id)
      and other.level(twin) == @level(id)
  }

  prove every a in ids {
    every b in ids {
      if @twin_of(a, other) == @twin_of(b, other) { a == b }
    }
  }

  pigeonhole(ids, id => @twin_of(id, other) else id, twins)
}
