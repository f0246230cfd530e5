import ./helpers { id_of, packed, values_by_layer }

fn extracted(words: Str, word: Str) -> Text {
  sequence = packed(words)
  values_by_layer(sequence.extract(id_of(sequence, word)))
}

expect extracted("a b", "a") == "a"
expect extracted("a1 c1 d1 ab bc a2 b2", "bc") == "a1 c1 | ab | bc"

// The lane c is used, but only up to the point where it leads here.
expect extracted("c1 bc c2 b1 b2 ab", "ab") == "c1 | bc | b1 | b2 | ab"

test "an operation that's reached in two ways is listed once" {
  sequence = packed("ab a1 b1 ba")
  (top, bottom) = (id_of(sequence, "ab"), id_of(sequence, "ba"))
  expect sequence.dependencies(bottom).size == 3 and sequence.dependencies(bottom)[0] == top
  expect sequence.dependents(top).size == 3 and sequence.dependents(top)[2] == bottom
  expect sequence.dependencies(top).is_empty() and sequence.dependents(bottom).is_empty()
}

test "a removed operation isn't taken for one that depends on nothing" {
  var sequence = packed("a")
  id = id_of(sequence, "a")
  sequence.remove(id)
  expect sequence.dependencies(id) fails :unknown_id(named) and named == id
  expect sequence.dependents(id) fails :unknown_id(named) and named == id
  expect sequence.extract(id) fails :unknown_id(named) and named == id
}

test "an id from the original doesn't find some other operation in what's extracted" {
  sequence = packed("a1 b1 b2")
  var extracted = sequence.extract(id_of(sequence, "b2"))
  expect extracted.remove(id_of(sequence, "a1")) is none
  expect values_by_layer(extracted) == "b1 | b2"
}

test "an id from what's extracted doesn't find some other operation in the original" {
  var sequence = packed("a1 b1 b2")
  extracted = sequence.extract(id_of(sequence, "b2"))
  expect sequence.remove_all(extracted.ids()) fails :unknown_id(_)
  expect values_by_layer(sequence) == "a1 b1 | b2"
}
