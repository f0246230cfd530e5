import lanepack { Id }
import ./helpers { id_of, packed, values_by_layer }

fn without(words: Str, gone: Str) -> Text {
  var sequence = packed(words)
  sequence.remove_all(gone.words().map(word => id_of(sequence, word)))
  values_by_layer(sequence)
}

expect without("a1 ab bc c1", "a1") == "ab | bc | c1"
expect without("a1 a2 ab b1 b2", "ab") == "a1 b1 | a2 b2"
expect without("a1 a2 a3 a4 a5", "a4 a2 a4") == "a1 | a3 | a5"
expect without("a b", "") == "a b"
expect without("a ab", "a ab") == ""

// An operation stays where it is if another lane still holds it there.
expect without("a1 b1 ab", "a1") == "b1 | ab"

test "a removed id finds nothing, even once its memory is reused" {
  var sequence = packed("a1 a2")
  a1 = id_of(sequence, "a1")
  expect sequence.remove(a1)?.value == "a1"
  expect sequence.append("a3", ['a']) != a1
  expect not sequence.has(a1) and sequence.get(a1) is none and sequence.remove(a1) is none
  expect sequence.insert_before(a1, "a4", ['a']) fails :unknown_id(named) and named == a1
  expect sequence.insert_after(a1, "a4", ['a']) fails :unknown_id(named) and named == a1
  expect sequence.remove_all([id_of(sequence, "a2"), a1]) fails :unknown_id(named) and named == a1
  expect values_by_layer(sequence) == "a2 | a3"
}

data Stop {}

test "retain removes nothing if its closure fails" {
  var sequence = packed("a1 a2")
  expect sequence.retain((_, op) => if op.value == "a2" { fail Stop {} } else { false }) fails Stop
  expect values_by_layer(sequence) == "a1 | a2"
}

test "retain asks about each operation once, layer by layer, and goes by each answer" {
  var sequence = packed("a1 a2 a3 a4 b1 b2")
  before = copy sequence
  var asked = List<Id>()
  sequence.retain((id, _) => {
    asked.push(id)
    asked.size > 2
  })

  expect asked.size == before.size() and before.ids().all(id => asked.has(id))
  expect asked.filter_map(id => before.layer_of(id)) == [0, 0, 1, 1, 2, 3]
  expect values_by_layer(sequence) == "a2 b2 | a3 | a4"
}
