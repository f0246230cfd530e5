// Keeps slots packed into the earliest layers that the order of their lanes allows.
import ./layers { Layers }
import ./rows { Rows }
import ./slots { Slot }

pub type Grid<Lane: Key + Copy + Owned> {
  pub readonly rows: Rows<Lane>,
  pub readonly layers: Layers,
}

pub fn Grid.new() -> Grid<Lane> { Grid { rows: Rows.new(), layers: Layers.new() } }

pub fn Grid.layer(self, slot: Slot) -> Size {
  @layers.layer_of(slot) else panic("a slot that's in use has a layer")
}

// Returns how many of a lane's slots are in earlier layers than this one.
pub fn Grid.count_before(self, layer: Int, lane: Lane) -> Size {
  @rows.row(lane).partition_point(slot => @layer(slot) < layer)
}

pub fn Grid.at(self, layer: Int, lane: Lane) -> Slot? {
  slot = try @rows.row(lane).get(@count_before(layer, lane))
  if @layer(slot) == layer { slot } else { none }
}

// Returns the lane's first slot that's in a later layer than this one, which needn't use the lane.
pub fn Grid.next(self, slot: Slot, lane: Lane) -> Slot? {
  if @rows.link(slot, lane) is some(link) { return link.next }
  @rows.row(lane).get(@count_before(@layer(slot) + 1, lane))
}

pub fn Grid.previous(self, slot: Slot, lane: Lane) -> Slot? {
  if @rows.link(slot, lane) is some(link) { return link.previous }
  @rows.row(lane).get(@count_before(@layer(slot), lane) - 1)
}

// Puts a new slot at the end of each of its lanes. Nothing follows it, so nothing else moves.
pub fn Grid.append(edit self, slot: Slot, lanes: [Lane]) {
  for lane in lanes {
    end = @rows.row(lane).size
    if not @rows.uses(slot, lane) { @rows.splice(lane, end, end, [slot]) }
  }

  @layers.set(slot, @earliest_layer(slot))
}

fn Grid.earliest_layer(self, slot: Slot) -> Size {
  var earliest: Size = 0
  for _, link in @rows.links_of(slot) {
    if link.previous is some(previous) { earliest = max(earliest, @layer(previous) + 1) }
  }

  earliest
}
