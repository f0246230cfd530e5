part of proved

type Listing = List<List<Op<Int, Int>>>

spec fn is_listing(sequence: Numbers, layers: Listing) -> Bool {
  layers.size == sequence.depth()
    and every layer, ops in layers { sequence.is_sorted_layer(layer, ops) }
}

proof fn listings_agree(a: Numbers, left: Listing, b: Numbers, right: Listing) {
  require is_listing(a, left) and is_listing(b, right)
  claim a.has_same_layers(b) == (left == right)

  if a.has_same_layers(b) {
    is_no_deeper(a, b)
    is_no_deeper(b, a)
    prove every layer in 0..left.size { left[layer] == right[layer] } by {
      is_listed_too(a, left[layer], b, right[layer], layer)
      is_listed_too(b, right[layer], a, left[layer], layer)
      same_members_sorted(
        left[layer],
        right[layer],
        (x, y) => (x.lanes.first() else 0) < (y.lanes.first() else 0),
      )
    }
  }

  if left == right {
    listing_finds_twins(a, b, left)
    listing_finds_twins(b, a, left)
  }
}

proof fn is_no_deeper(a: Numbers, b: Numbers) {
  require a.is_within(b)
  claim a.depth() <= b.depth()

  if a.depth() > 0 {
    prove any id: Id { a.level(id) == a.depth() - 1 }
  }
}

proof fn is_listed_too(
  a: Numbers,
  left: [Op<Int, Int>],
  b: Numbers,
  right: [Op<Int, Int>],
  layer: Int,
) {
  require a.is_within(b) and a.is_sorted_layer(layer, left) and b.is_sorted_layer(layer, right)
  claim every op in left { right.has(op) }

  prove every op in left { right.has(op) } by {
    prove any id: Id { a.has(id) and a.holds(id, op) and a.level(id) == layer }
    prove any twin: Id { b.has(twin) and b.holds(twin, op) and b.level(twin) == layer }
  }
}

proof fn listing_finds_twins(a: Numbers, b: Numbers, layers: Listing) {
  require is_listing(a, layers) and is_listing(b, layers)
  claim a.is_within(b)

  prove every id: Id {
    if a.has(id) { a.has_twin_in(id, b) }
  } by {
    layer = a.level(id)
    prove 0 <= layer < layers.size
    prove a.is_sorted_layer(layer, layers[layer]) and b.is_sorted_layer(layer, layers[layer])
    prove any op in layers[layer] { a.holds(id, op) }
  }
}
