// The comparison with the plain version gives every operation its own value. Here they repeat.
import ./helpers { Words, packed }

// Every list of up to three of these operations.
fn short_lists() -> List<Text> {
  words = ["", "a", "a1", "b", "ab", "ba"]
  words.flat_map(x => words.flat_map(y => words.map(z => "{x} {y} {z}")))
}

fn on_lane(words: Str, lane: Char) -> List<Text> {
  words.words().filter(word => word.char_list().has(lane)).map(word => Text(word))
}

test "sequences are equal just if each lane has the same operations in the same order" {
  all_words = short_lists()
  sequences = all_words.map(words => packed(words))
  for i, left in all_words {
    for j, right in all_words {
      is_same = ['a', 'b'].all(lane => on_lane(left, lane) == on_lane(right, lane))
      expect (sequences[i] == sequences[j]) == is_same
      expect (sequences[i].layers() == sequences[j].layers()) == is_same
    }
  }
}
