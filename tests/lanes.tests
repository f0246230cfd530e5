import ./helpers { id_of, packed, values_by_layer }

test "an operation is found by layer and lane, or by its position on a lane" {
  sequence = packed("b1 a1 a2 ab")
  ab = id_of(sequence, "ab")
  expect values_by_layer(sequence) == "a1 b1 | a2 | ab"
  expect sequence.at(2, 'b') == ab and sequence.at(1, 'b') is none
  expect sequence.nth('b', 1) == ab and sequence.nth('a', 2) == ab
  expect sequence.position(ab, 'b') == 1 and sequence.position(ab, 'c') is none
}

test "next and previous skip the layers in which a lane is idle" {
  sequence = packed("b1 a1 a2 ab")
  (b1, ab) = (id_of(sequence, "b1"), id_of(sequence, "ab"))
  expect sequence.next(b1, 'b') == ab and sequence.previous(ab, 'b') == b1
  expect sequence.next(ab, 'b') is none and sequence.previous(b1, 'b') is none
}

test "on a lane that the operation doesn't use, they look past its own layer" {
  sequence = packed("a1 a2 a3 b1 b2 b3")
  a2 = id_of(sequence, "a2")
  expect sequence.next(a2, 'b') == id_of(sequence, "b3")
  expect sequence.previous(a2, 'b') == id_of(sequence, "b1")
  expect sequence.next(a2, 'z') is none and sequence.previous(a2, 'z') is none
}

test "the farthest layers and positions have nothing" {
  sequence = packed("a")
  far = each(Int.min_value(), Int.max_value())
  expect sequence.at(far, 'a') is none and sequence.nth('a', far) is none
}
