import lanepack { Op, Sequence }
import ./helpers { Words, id_of, ops, packed, values_by_layer }

expect values_by_layer(packed("")) == ""
expect values_by_layer(packed("c b a")) == "a b c"
expect values_by_layer(packed("a1 a2 a3")) == "a1 | a2 | a3"
expect values_by_layer(packed("a1 a2 ab c bc d")) == "a1 c d | a2 | ab | bc"

expect packed("a b ab c") == packed("c b a ab")
expect packed("a ab") != packed("ab a")
expect packed("a1") != packed("a2")
expect packed("a") != packed("a b") and packed("a b") != packed("a")

test "an id finds its operation and its layer" {
  var sequence = packed("a b")
  id = sequence.append("both", ['b', 'a'])
  expect sequence.get(id) == Op<Text, Char> { value: "both", lanes: ['b', 'a'] }
  expect sequence.has(id) and sequence.layer_of(id) == 1 and sequence.layer(1) == [id]
  expect sequence.size() == 3 and sequence.depth() == 2
  expect sequence.layer(-1).is_empty() and sequence.layer(2).is_empty()
}

test "a lane that's named twice is occupied once" {
  sequence = packed("aab ba")
  expect values_by_layer(sequence) == "aab | ba"
  expect sequence.get(id_of(sequence, "aab"))?.lanes == ['a', 'a', 'b']
}

test "an operation needs a lane" {
  var sequence = packed("a")
  expect sequence.append("nowhere", []) fails :no_lanes
  expect values_by_layer(sequence) == "a" and sequence.size() == 1
  expect Words.of(ops("a 1")) fails :no_lanes
}

type Track = drums | bass
unique type Take { number: Int }

test "a lane needn't be ordered, and a value needn't be copied" {
  var song = Sequence<Take, Track>.new()
  _ = song.append(Take { number: 1 }, [:drums])
  both = song.append(Take { number: 2 }, [:bass, :drums])
  expect song.layer_of(both) == 1 and song.get(both)?.value.number == 2
}
