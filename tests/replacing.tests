import ./helpers { id_of, ops, packed, values_by_layer }

fn replaced(words: Str, block: Str, new: Str) -> Text {
  var sequence = packed(words)
  _ = sequence.replace(block.words().map(word => id_of(sequence, word)), ops(new))
  values_by_layer(sequence)
}

expect replaced("a1 ab b1", "ab", "ab1 ba ab2") == "a1 | ab1 | ba | ab2 | b1"
expect replaced("a1 ab1 ba ab2 b1", "ab2 ab1 ba", "ab") == "a1 | ab | b1"
expect replaced("a1 ab b1", "ab", "") == "a1 b1"

// The parts of a block needn't touch, or be in one layer.
expect replaced("a1 a2 b1 b2 b3 b4", "a1 b3", "ab") == "b1 | b2 | ab | a2 b4"

// On a lane that's new to it, the replacement goes in at the block's last layer...
expect replaced("a1 a2 c1 c2", "a2", "ac") == "a1 c1 | ac | c2"

// ...unless it has to stay ahead of something that depends on the block, as bc does.
expect replaced("a1 a2 ab bc d1 d2 d3 d4 d5 d6", "a1 d6", "cd a3")
  == "a3 d1 | a2 d2 | ab d3 | d4 | d5 | cd | bc"

test "a block can't leave out what has to run in the middle of it" {
  var sequence = packed("ab bc cd ad")
  block = [id_of(sequence, "ab"), id_of(sequence, "ad")]
  cd = id_of(sequence, "cd")
  expect sequence.replace(block, ops("a")) fails :interrupted_by(id) and id == cd
  expect values_by_layer(sequence) == "ab | bc | cd | ad"
}

test "a replacement that's refused changes nothing" {
  var sequence = packed("a1 a2 a3")
  (a1, a2) = (id_of(sequence, "a1"), id_of(sequence, "a2"))
  sequence.remove(a2)
  expect sequence.replace([], ops("a4")) fails :empty_block
  expect sequence.replace([a1], ops("a4 5")) fails :no_lanes
  expect sequence.replace([a1, a2], ops("a4")) fails :unknown_id(_)
  expect values_by_layer(sequence) == "a1 | a3"
}
