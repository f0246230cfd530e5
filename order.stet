// Puts nodes in an order in which each comes after those that it needs, or finds a loop that rules
// one out. It knows nothing about slots or lanes.
//
// Stet's graph package sorts too, but claims nothing of the loop that it finds, and a refusal has
// to be proved true.

// Each node needs the next, and the last needs the first. None is listed twice.
internal data Loop<Node> { nodes: List<Node> }

// Where a node is, in a search's path or in its order.
type Mark = on_path(Size) | placed(Size)

// A node that's waiting, and how many of its needs are known to be placed.
data Step<Node> { node: Node, met: Size = 0 }

// A depth-first search. It keeps its own stack, since a path can be as long as a sequence.
type Search<Node: Key + Copy + Owned> {
  path: List<Step<Node>> = [],
  order: List<Node> = [],
  marks: Map<Node, Mark> = Map(),
}

// Every node that's needed has to be a key too.
internal fn sorted<Node: Key + Copy + Owned>(needs: Map<Node, List<Node>>) -> List<Node>
    fails Loop<Node> {
  var search = Search<Node> {}
  for node, _ in needs {
    if not search.marks.has(node) { search.enter(node) }
    while not search.path.is_empty() { search.advance(needs) }
  }

  search.order
}

// Looks at the next need of the node at the end of the path, or places that node if it has no more.
fn Search.advance(edit self, needs: Map<Node, List<Node>>) fails Loop<Node> {
  top = @path.size - 1
  needed = needs[@path[top].node].get(@path[top].met) else return @place_last()
  match @marks.get(needed) {
    none => @enter(needed)
    some(:placed(_)) => @path[top].met += 1
    some(:on_path(start)) => fail Loop { nodes: @path[start..].map(step => step.node) }
  }
}

fn Search.enter(edit self, node: Node) {
  @marks[node] = :on_path(@path.size)
  @path.push(Step { node })
}

fn Search.place_last(edit self) {
  step = @path.pop() else panic("the path isn't empty")
  @marks[step.node] = :placed(@order.size)
  @order.push(step.node)
}
