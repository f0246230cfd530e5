import ./helpers { id_of, lanes, ops, packed, values_by_layer }

fn inserted(words: Str, layer: Size, word: Str) -> Text {
  var sequence = packed(words)
  _ = sequence.insert(layer, word, lanes(word))
  values_by_layer(sequence)
}

// It pushes back only what has to follow it.
expect inserted("a1 a2 b1 b2 c1 c2", 1, "ab") == "a1 b1 c1 | ab c2 | a2 b2"
expect inserted("a1 ab bc", 0, "a0") == "a0 | a1 | ab | bc"

// It fills a gap without moving anything.
expect inserted("a1 a2 ab", 1, "b") == "a1 b | a2 | ab"

// Past the last layer, it's an append.
expect inserted("a1 a2", 99, "ab") == "a1 | a2 | ab"

test "an operation goes just before or just after another" {
  var sequence = packed("a1 ab b1")
  ab = id_of(sequence, "ab")
  before = sequence.insert_before(ab, "ac", ['a', 'c'])
  after = sequence.insert_after(ab, "b2", ['b'])
  expect values_by_layer(sequence) == "a1 | ac | ab | b2 | b1"
  expect sequence.previous(ab, 'a') == before and sequence.next(ab, 'b') == after
}

test "several operations go in together, in order" {
  var sequence = packed("a1 c1 a2 c2")
  ids = sequence.insert_all(1, ops("ab bc"))
  expect values_by_layer(sequence) == "a1 c1 | ab | a2 bc | c2"
  expect ids == [id_of(sequence, "ab"), id_of(sequence, "bc")]
}

test "one operation without lanes keeps all of them out" {
  var sequence = packed("a1")
  expect sequence.insert_all(0, ops("a2 3")) fails :no_lanes
  expect sequence.insert(0, "4", []) fails :no_lanes
  expect values_by_layer(sequence) == "a1" and sequence.size() == 1
}
