// Corner cases that cross several calls, with Text for lanes as well as for values.
import lanepack { Op, Rewrite, Sequence }
import ./helpers { id_of, named, values, values_by_layer }

type Texts = Sequence<Text, Text>

fn text_ops(words: Str) -> List<Op<Text, Text>> {
  named(words).map(op => Op<Text, Text> { value: op.value, lanes: op.lanes.map(lane => "{lane}") })
}

fn texts(words: Str) -> Texts { Texts.of(text_ops(words)) }

test "a bad block has the same message from replace and from rewrite" {
  var sequence = texts("p(a) q(a) r(a) g(b)")
  (words, message) = each(
    ("", "an empty block doesn't say where its replacement goes"),
    ("g", "the operation isn't in the sequence"),
    ("p r", "an operation outside the block has to run in the middle of it"),
  )

  block = words.words().map(word => id_of(sequence, word))
  sequence.remove(id_of(sequence, "g"))
  expect sequence.replace(block, text_ops("x(a)")) fails refusal and "{refusal}" == message
  expect sequence.rewrite([Rewrite { block, ops: text_ops("x(a)") }]) fails refusal
    and "{refusal}" == "rewrite 0: {message}"
  expect values_by_layer(sequence) == "p | q | r"
}

// Operations are equal only if they name their lanes alike.
expect texts("p(a,b)") == texts("p(a,b)")
expect texts("p(a,b)") != texts("p(b,a)")
expect texts("p(a)") != texts("p(a,a)")

test "an insertion beside an operation that shares no lane goes by that one's layer" {
  var before = texts("p(a) q(a) r(b) s(b) t(b)"), after = copy before
  q = id_of(before, "q")
  _ = before.insert_before(q, "x", ["b"])
  expect values_by_layer(before) == "p r | q x | s | t"
  _ = after.insert_after(q, "y", ["b"])
  expect values_by_layer(after) == "p r | q s | y | t"
}

test "a layer is listed by the first lane that each operation names, even after a rename" {
  var sequence = texts("p(c,a) q(b)")
  expect values_by_layer(sequence) == "q p"
  sequence.rename_lane("b", "d")
  expect values_by_layer(sequence) == "p q"
}

test "a copy takes the original's ids, and is edited apart from it" {
  original = texts("p(a) q(a,b) r(b)")
  (q, r) = (id_of(original, "q"), id_of(original, "r"))
  var edited = copy original
  edited.remove(q)
  expect values_by_layer(edited) == "p r" and values(edited, [r]) == "r" and edited.layer_of(r) == 0
  expect values_by_layer(original) == "p | q | r" and values(original, [q]) == "q"
  expect original.layer_of(q) == 1
}

test "what replaces a block that names an id twice can be rewritten in turn" {
  var sequence = texts("p(a) q(a,b) r(b)")
  (p, q) = (id_of(sequence, "p"), id_of(sequence, "q"))
  [x, y] = sequence.replace([q, q], text_ops("x(a) y(b)")) else panic("two were added")
  expect values_by_layer(sequence) == "p y | x r"

  added = sequence.rewrite([
    Rewrite { block: [x], ops: text_ops("u(a) v(a)") },
    Rewrite { block: [p], ops: [] },
  ])

  expect values_by_layer(sequence) == "u y | v r"
  expect added.map(ids => values(sequence, ids)) == ["u v", ""]
  expect [p, q, x].all(id => sequence.get(id) is none) and values(sequence, [y]) == "y"
}

test "inserting no operations changes nothing" {
  var sequence = texts("p(a) q(a,b)")
  ids = sequence.ids()
  expect sequence.insert_all(0, []).is_empty()
  expect values_by_layer(sequence) == "p | q"
    and sequence.ids() == ids
    and values(sequence, ids) == "p q"
}
