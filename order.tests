// With only a few nodes, loops are common.
type Node = Int where 0 <= it < 6

fn needs_of(count: Size, edges: [(Int, Int)]) -> Map<Int, List<Int>> {
  var needs = Map<Int, List<Int>>()
  for node in 0..count { needs[node] = [] }
  for (node, needed) in edges { needs.get_or_insert(node, []).push(needed) }
  needs
}

expect sorted(needs_of(0, [])).is_empty()
expect sorted(needs_of(3, [(0, 2), (2, 1), (0, 1), (0, 2)])) == [1, 2, 0]

// The way into a loop isn't part of it.
expect sorted(needs_of(4, [(0, 1), (1, 2), (2, 3), (3, 1)])) fails Loop { nodes: [1, 2, 3] }

test "it finds an order or a loop" (edges: List<(Node, Node)>) {
  needs = needs_of(6, edges.map(((node, needed)) => (Int(node), Int(needed))))
  order = sorted(needs) catch found {
    nodes = found.nodes
    expect not nodes.is_empty() and Set.of(nodes).size == nodes.size
    for at, node in nodes { expect needs[node].has(nodes[(at + 1) % nodes.size]) }
    return
  }

  expect order.sorted() == needs.keys()
  for at, node in order { expect needs[node].all(needed => order[..at].has(needed)) }
}

test "a long path doesn't run out of stack" {
  count = 100_000
  order = sorted(needs_of(count, List.filled_by(count - 1, node => (node, node + 1))))
  expect order == List.filled_by(count, at => count - 1 - at)
}
