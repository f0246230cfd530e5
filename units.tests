// Each word is a slot, numbered from 0, on the lanes that its letters name.
fn order_of(words: Str, blocks: [List<Slot>]) -> List<Unit> {
  var grid = Grid<Char>.new(), owners = Owners()
  for slot, word in words.words().list() { grid.append(slot, word.char_list()) }
  for position, block in blocks {
    for slot in block { owners[slot] = position }
  }

  in_order(grid, owners)
}

expect order_of("a ab b", []) == [:lone(0), :lone(1), :lone(2)]
expect order_of("a ab b", [[1, 2], [0]]) == [:block(1), :block(0)]

// What's ahead of one part of a block is ahead of all of it, even if it's in a later layer.
expect order_of("a a b b b", [[0, 4]]) == [:lone(2), :lone(3), :block(0), :lone(1)]

expect order_of("c a ab b", [[0], [1, 3]]) fails :intruder(1, 2)
expect order_of("a b a b a b", [[0, 5], [1, 4]]) fails :tangle([0, 1])

// The search meets this loop at slot 2, by way of the block at position 0, which isn't on it.
expect order_of("z a abc b c", [[0, 4], [1, 3]]) fails :intruder(1, 2)
