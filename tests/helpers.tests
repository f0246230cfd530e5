// Lets a test write operations in a few letters. "ab c" is one operation on the lanes a and b, and
// then one on c. Each operation's value is its own word, whose digits aren't lanes.
import lanepack { Id, Op, Sequence }

pub type Words = Sequence<Text, Char>

pub fn ops(words: Str) -> List<Op<Text, Char>> {
  words.words().map(word => Op<Text, Char> { value: word, lanes: lanes(word) })
}

pub fn lanes(word: Str) -> List<Char> { word.char_list().filter(char => not char.is_digit()) }

pub fn packed(words: Str) -> Words { Sequence.of(ops(words)) }

// Writes the layers as in "ab c | bc".
pub fn shown<Lane: Key + Copy + Owned + Ordered>(sequence: Sequence<Text, Lane>) -> Text {
  sequence.layers().map(layer => layer.map(op => op.value).join(" ")).join(" | ")
}

pub fn id_of<Lane: Key + Copy + Owned>(sequence: Sequence<Text, Lane>, word: Str) -> Id {
  sequence.ids().first_where(id => sequence.get(id)?.value == word) else panic("no {word}")
}

// Reads operations that are named apart from their lanes. "p(a) q(a,b)" is p on a, and then q on a
// and b.
pub fn named(words: Str) -> List<Op<Text, Char>> {
  words.words().map(word => {
    (name, rest) = word.cut('(')
    letters = (rest else panic("{word} has no lanes")).char_list()
    Op<Text, Char> { value: name, lanes: letters.filter(char => char is 'a'..='z') }
  })
}

pub fn values<Lane: Key + Copy + Owned>(sequence: Sequence<Text, Lane>, ids: [Id]) -> Text {
  ids.map(id => sequence.get(id)?.value else panic("an id finds nothing")).join(" ")
}
