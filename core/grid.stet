// Keeps slots packed into the earliest layers that the order of their lanes allows.
import ./layers { Layers }
import ./rows { Rows }
import ./slots { Slot }

pub type Grid<Lane: Key + Copy + Owned> {
  pub readonly rows: Rows<Lane>,
  pub readonly layers: Layers,
}

// A slot that's to be added, and the lanes that it uses.
pub data Arrival<Lane> { slot: Slot, lanes: List<Lane> }

// A place to add slots. What's in earlier layers comes before it, unless that's held back. Whatever
// follows a slot that's held back has to be after the cut too, or the order could have a cycle.
pub data Cut { layer: Size = 0, held_back: Set<Slot> = Set() }

pub fn Grid.new() -> Grid<Lane> { Grid { rows: Rows.new(), layers: Layers.new() } }

pub fn Grid.layer(self, slot: Slot) -> Size {
  @layers.layer_of(slot) else panic("a slot that's in use has a layer")
}

// Returns how many of a lane's slots are in earlier layers than this one.
pub fn Grid.count_before(self, layer: Int, lane: Lane) -> Size {
  @rows.row(lane).partition_point(slot => @layer(slot) < layer)
}

pub fn Grid.at(self, layer: Int, lane: Lane) -> Slot? {
  slot = try @rows.row(lane).get(@count_before(layer, lane))
  if @layer(slot) == layer { slot } else { none }
}

// Returns the lane's first slot that's in a later layer than this one, which needn't use the lane.
pub fn Grid.next(self, slot: Slot, lane: Lane) -> Slot? {
  if @rows.link(slot, lane) is some(link) { return link.next }
  @rows.row(lane).get(@count_before(@layer(slot) + 1, lane))
}

pub fn Grid.previous(self, slot: Slot, lane: Lane) -> Slot? {
  if @rows.link(slot, lane) is some(link) { return link.previous }
  @rows.row(lane).get(@count_before(@layer(slot), lane) - 1)
}

// Puts a new slot at the end of each of its lanes. Nothing follows it, so nothing else moves.
pub fn Grid.append(edit self, slot: Slot, lanes: [Lane]) {
  for lane in lanes {
    end = @rows.row(lane).size
    if not @rows.uses(slot, lane) { @rows.splice(lane, end, end, [slot]) }
  }

  @layers.set(slot, @earliest_layer(slot))
}

// Takes out the slots that are gone, adds the arrivals at a cut, in order, and then repacks.
pub fn Grid.change(edit self, gone: Set<Slot>, cut: Cut, arrivals: [Arrival<Lane>]) {
  var disturbed = @followers_of(gone)
  @take_out(gone)
  disturbed.append(@put_in(cut, arrivals))
  @repack(disturbed)
}

// Adds slots to their rows and layers. Returns those that follow them, which haven't made room yet.
fn Grid.put_in(edit self, cut: Cut, arrivals: [Arrival<Lane>]) -> List<Slot> {
  var followers = List<Slot>()
  for lane, run in runs_by_lane(arrivals) {
    at = @rows.row(lane).partition_point(slot => @is_before(slot, cut))
    if @rows.row(lane).get(at) is some(follower) { followers.push(follower) }
    @rows.splice(lane, at, at, run)
  }

  for arrival in arrivals { @layers.set(arrival.slot, @earliest_layer(arrival.slot)) }
  followers
}

fn Grid.is_before(self, slot: Slot, cut: Cut) -> Bool {
  @layer(slot) < cut.layer and not cut.held_back.has(slot)
}

fn runs_by_lane<Lane: Key + Copy + Owned>(arrivals: [Arrival<Lane>]) -> Map<Lane, List<Slot>> {
  var runs = Map<Lane, List<Slot>>()
  for arrival in arrivals {
    for lane in arrival.lanes {
      edit run = runs.get_or_insert(lane, [])
      if run.last() != arrival.slot { run.push(arrival.slot) }
    }
  }

  runs
}

// Returns the slots outside a set that directly follow one of its members.
fn Grid.followers_of(self, members: Set<Slot>) -> List<Slot> {
  var followers = List<Slot>()
  for slot in members {
    for _, link in @rows.links_of(slot) {
      if link.next is some(next) and not members.has(next) { followers.push(next) }
    }
  }

  followers
}

// Takes slots out of their rows and layers, and leaves the gaps open. Each row is spliced once,
// however many of its slots go.
fn Grid.take_out(edit self, gone: Set<Slot>) {
  for lane, span in @spans_by_lane(gone) {
    (start, end) = (@count_before(span.first, lane), @count_before(span.last + 1, lane))
    kept = @rows.row(lane)[start..end].filter(slot => not gone.has(slot))
    @rows.splice(lane, start, end, kept)
  }

  for slot in gone { @layers.set(slot, none) }
}

// The first and last layers in which some slots use a lane.
data Span { first: Size, last: Size }

fn Grid.spans_by_lane(self, members: Set<Slot>) -> Map<Lane, Span> {
  var spans = Map<Lane, Span>()
  for slot in members {
    layer = @layer(slot)
    for lane, _ in @rows.links_of(slot) {
      edit span = spans.get_or_insert(lane, Span { first: layer, last: layer })
      span = Span { first: min(span.first, layer), last: max(span.last, layer) }
    }
  }

  spans
}

// Moves each slot whose predecessors have changed to its earliest layer, and follows the changes
// for as far as they spread.
//
// Slots are visited in the order of the layers that they had. So a slot's predecessors have all
// settled when its turn comes, and it moves at most once.
fn Grid.repack(edit self, disturbed: [Slot]) {
  var pending = Heap<Turn>(), latest: Slot? = none
  for slot in disturbed { pending.push(Turn { layer: @layer(slot), slot }, is_sooner) }
  while pending.pop(is_sooner) is some(turn) {
    // A slot is queued once for each predecessor that moves, and those turns come out together.
    if latest == turn.slot { continue }
    latest = turn.slot

    earliest = @earliest_layer(turn.slot)
    if earliest == @layer(turn.slot) { continue }
    @layers.set(turn.slot, earliest)
    for _, link in @rows.links_of(turn.slot) {
      if link.next is some(slot) { pending.push(Turn { layer: @layer(slot), slot }, is_sooner) }
    }
  }
}

data Turn { layer: Size, slot: Slot }

fn is_sooner(a: Turn, b: Turn) -> Bool { (a.layer, a.slot) < (b.layer, b.slot) }

fn Grid.earliest_layer(self, slot: Slot) -> Size {
  var earliest: Size = 0
  for _, link in @rows.links_of(slot) {
    if link.previous is some(previous) { earliest = max(earliest, @layer(previous) + 1) }
  }

  earliest
}
