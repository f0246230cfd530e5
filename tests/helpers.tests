// Lets a test write operations in a few letters. "ab c" is one operation on the lanes a and b, and
// then one on c. Each operation's value is its own word, whose digits aren't lanes.
import lanepack { Id, Op, Sequence }

pub type Words = Sequence<Text, Char>

pub fn ops(words: Str) -> List<Op<Text, Char>> {
  words.words().map(word => Op<Text, Char> { value: word, lanes: lanes(word) })
}

pub fn lanes(word: Str) -> List<Char> { word.char_list().filter(char => not char.is_digit()) }

pub fn packed(words: Str) -> Words { Sequence.of(ops(words)) }

// Writes the layers as in "ab c | bc".
pub fn shown(sequence: Words) -> Text {
  sequence.layers().map(layer => layer.map(op => op.value).join(" ")).join(" | ")
}

pub fn id_of(sequence: Words, word: Str) -> Id {
  sequence.ids().first_where(id => sequence.get(id)?.value == word) else panic("no {word}")
}
