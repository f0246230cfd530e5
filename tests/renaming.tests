import lanepack { RenameRefusal, Rewrite, Sequence }
import ./helpers { id_of, named, sorted_ops_by_layer, start, values }

test "a rename keeps the ids, the values and the layers" {
  var sequence = start("p(a) q(a,b) r(b) s(c)")
  ids = ["p", "q", "r", "s"].map(word => id_of(sequence, word))
  sequence.rename_lane('a', 'x')
  expect sorted_ops_by_layer(sequence) == "p(x) s(c) | q(x,b) | r(b)"
  expect values(sequence, ids) == "p q r s"
  expect sequence.lanes().sorted() == ['b', 'c', 'x']
  expect sequence.lane('x') == ids[..2] and sequence.next(ids[0], 'x') == ids[1]
  expect sequence.lane('a').is_empty()
  expect sequence == start("p(x) q(x,b) r(b) s(c)")
}

test "the new name is at each spot where the old one was" {
  var sequence = start("p(b,a,c) q(a,b,a)")
  sequence.rename_lane('a', 'x')
  expect sorted_ops_by_layer(sequence) == "p(b,x,c) | q(x,b,x)" and sequence.lane_size('x') == 2
}

test "the new name carries the lane on, and the old one starts afresh" {
  var sequence = start("p(a) q(b)")
  sequence.rename_lane('a', 'x')
  _ = sequence.append("r", ['x'])
  _ = sequence.append("s", ['a'])
  expect sorted_ops_by_layer(sequence) == "p(x) q(b) s(a) | r(x)"
}

test "runs and rewrites go by the new name" {
  var sequence = start("p(a) q(a,b) r(a) s(b)")
  sequence.rename_lane('a', 'x')
  runs = sequence.runs((_, _) => true)
  expect runs.map(run => values(sequence, run).words().list().sorted().join(" ")) == ["p", "q r s"]

  q = id_of(sequence, "q")
  expect sequence.rewrite([Rewrite { block: [q], ops: named("u(a,b)") }]) fails :foreign_lane(
    0,
    'a',
  )
  _ = sequence.rewrite([Rewrite { block: [q], ops: named("u(b) v(x,b)") }])
  expect sorted_ops_by_layer(sequence) == "p(x) u(b) | v(x,b) | r(x) s(b)"
}

test "an old name that nothing uses is refused" {
  var sequence = start("p(a) q(b)")
  p = id_of(sequence, "p")
  sequence.remove(id_of(sequence, "q"))
  (old_name, new_name) = each(('z', 'x'), ('b', 'x'), ('z', 'z'), ('z', 'a'))
  expect sequence.rename_lane(old_name, new_name) fails :unknown_lane(lane) and lane == old_name
  expect sorted_ops_by_layer(sequence) == "p(a)" and values(sequence, [p]) == "p"
}

test "renaming a lane to its own name changes nothing" {
  var sequence = start("p(a) q(b)")
  p = id_of(sequence, "p")
  sequence.remove(id_of(sequence, "q"))
  sequence.rename_lane('a', 'a')
  expect sorted_ops_by_layer(sequence) == "p(a)" and values(sequence, [p]) == "p"
}

// The two lanes meet in a layer, never meet, or have the same operations.
test "a new name that another lane has is refused" {
  before = start(each("p(a) q(b)", "p(a,c) q(c,b)", "p(a,b) q(b,a)"))
  var sequence = copy before
  expect sequence.rename_lane('a', 'b') fails :name_taken('b')
  expect sorted_ops_by_layer(sequence) == sorted_ops_by_layer(before)
  expect ['a', 'b'].all(lane => sequence.lane(lane) == before.lane(lane))
}

test "a name is free again once its last operation has gone" {
  var sequence = start("p(a) q(b)")
  sequence.remove(id_of(sequence, "q"))
  sequence.rename_lane('a', 'b')
  expect sorted_ops_by_layer(sequence) == "p(b)"
}

test "two lanes swap names by way of a third" {
  var sequence = start("p(a) q(a,b) r(b)")
  for (old_name, new_name) in [('a', 't'), ('b', 'a'), ('t', 'b')] {
    sequence.rename_lane(old_name, new_name)
  }

  expect sorted_ops_by_layer(sequence) == "p(b) | q(b,a) | r(a)"
}

test "earlier copies and extracts keep the old name" {
  var sequence = start("p(a) q(b) r(a,b)")
  (saved, extracted) = (copy sequence, sequence.extract(id_of(sequence, "r")))
  sequence.rename_lane('a', 'x')
  expect sorted_ops_by_layer(sequence) == "p(x) q(b) | r(x,b)"
  expect sorted_ops_by_layer(saved) == "p(a) q(b) | r(a,b)"
    and sorted_ops_by_layer(extracted) == "p(a) q(b) | r(a,b)"
  expect sequence != saved
  sequence.rename_lane('x', 'a')
  expect sequence == saved
}

unique type Ticket { number: Int }

test "a rename needs no copy of a value" {
  var sequence = Sequence<Ticket, Text>.new()
  id = sequence.append(Ticket { number: 7 }, ["old saw"])
  sequence.rename_lane("old saw", "new saw")
  expect sequence.get(id) is some(op) and op.value.number == 7 and op.lanes == ["new saw"]
}
