// Lets a test write operations in a few letters. "ab c" is one operation on the lanes a and b, and
// then one on c. Each operation's value is its own word, whose digits aren't lanes.
import lanepack { Id, Op, Sequence }

pub type Words = Sequence<Text, Char>

pub fn ops(words: Str) -> List<Op<Text, Char>> {
  words.words().map(word => Op<Text, Char> { value: word, lanes: lanes(word) })
}

pub fn lanes(word: Str) -> List<Char> { word.char_list().filter(char => not char.is_digit()) }

pub fn packed(words: Str) -> Words { Sequence.of(ops(words)) }

pub fn id_of<Lane: Key + Copy + Owned>(sequence: Sequence<Text, Lane>, word: Str) -> Id {
  sequence.ids().first_where(id => sequence.get(id)?.value == word) else panic("no {word}")
}

// Reads operations that are named apart from their lanes. "p(a) q(a,b)" is p on a, and then q on a
// and b.
pub fn named(words: Str) -> List<Op<Text, Char>> {
  words.words().map(word => {
    (name, rest) = word.cut('(')
    letters = (rest else panic("{word} has no lanes")).char_list()
    Op<Text, Char> { value: name, lanes: letters.filter(char => char is 'a'..='z') }
  })
}

pub fn start(words: Str) -> Words { Sequence.of(named(words)) }

pub fn values<Lane: Key + Copy + Owned>(sequence: Sequence<Text, Lane>, ids: [Id]) -> Text {
  ids.map(id => sequence.get(id)?.value else panic("an id finds nothing")).join(" ")
}

// Writes the values in the order that `layers` lists them, as in "p s | q".
pub fn values_by_layer<Lane: Key + Copy + Owned + Ordered>(sequence: Sequence<Text, Lane>) -> Text {
  values_in_listing(sequence.layers())
}

// Does the same for layers that have already been listed, in whatever order.
pub fn values_in_listing<Lane: Owned>(listing: [List<Op<Text, Lane>>]) -> Text {
  joined(listing.map(layer => layer.map(op => op.value)))
}

// Writes whole operations, as in "p(a) s(c) | q(a,b)". Each layer is sorted by its values, so that
// a rename doesn't reorder it.
pub fn sorted_ops_by_layer(sequence: Words) -> Text {
  joined(sequence.layers().map(layer => layer.map(spelled).sorted()))
}

fn spelled(op: Op<Text, Char>) -> Text { "{op.value}({op.lanes.map(lane => "{lane}").join(",")})" }

fn joined(layers: [List<Text>]) -> Text { layers.map(layer => layer.join(" ")).join(" | ") }
