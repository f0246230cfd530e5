// Two sequences are equal just when they list alike.
part of proved

type Listing = List<List<Op<Int, Int>>>

spec fn is_listing(sequence: Numbers, layers: Listing) -> Bool {
  layers.size == sequence.depth() and every layer, ops in layers { sequence.is_layer(layer, ops) }
}

fn ranked_layers(sequence: Numbers, ranks: Map<Int, Int>) -> Listing {
  claim is_listing(sequence, result)
    and every ops in result { is_ranked(ops, lane => rank_in(ranks, lane)) }

  sequence.layers_by(lane => rank_in(ranks, lane))
}

// Under an order that tells the lanes apart, each layer has only one listing.
proof fn listings_agree(
  a: Numbers,
  left: Listing,
  b: Numbers,
  right: Listing,
  rank: fn(Int) -> Int,
) {
  require tells_lanes_apart(rank, a)
  require is_listing(a, left) and every ops in left { is_ranked(ops, rank) }
  require is_listing(b, right) and every ops in right { is_ranked(ops, rank) }
  claim a.has_same_layers(b) == (left == right)

  if a.has_same_layers(b) {
    is_no_deeper(a, b)
    is_no_deeper(b, a)  // This is the same argument from the other side.
    prove every layer in 0..left.size { left[layer] == right[layer] } by {
      is_listed_too(a, left[layer], b, right[layer], layer)
      is_listed_too(b, right[layer], a, left[layer], layer)

      // The first lanes are all in use, so the ranks tell them apart.
      prove every op in left[layer] { a.has_lane(op.lanes[0]) }

      // The same goes for this side.
      prove every op in right[layer] { a.has_lane(op.lanes[0]) }
      same_members_sorted(
        left[layer],
        right[layer],
        (x, y) => rank(x.lanes.first() else 0) < rank(y.lanes.first() else 0),
      )
    }
  }

  if left == right {
    listing_finds_twins(a, b, left)
    listing_finds_twins(b, a, left)  // This is the same argument from the other side.
  }
}

proof fn is_no_deeper(a: Numbers, b: Numbers) {
  require a.is_within(b)
  claim a.depth() <= b.depth()
}

proof fn is_listed_too(
  a: Numbers,
  left: [Op<Int, Int>],
  b: Numbers,
  right: [Op<Int, Int>],
  layer: Int,
) {
  require a.is_within(b) and a.is_layer(layer, left) and b.is_layer(layer, right)
  claim every op in left { right.has(op) }
}

proof fn listing_finds_twins(a: Numbers, b: Numbers, layers: Listing) {
  require is_listing(a, layers) and is_listing(b, layers)
  claim a.is_within(b)

  prove every id: Id {
    if a.has(id) { a.has_twin_in(id, b) }
  } by {
    layer = a.level(id)
    prove a.is_layer(layer, layers[layer]) and b.is_layer(layer, layers[layer])
  }
}
