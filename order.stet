// Puts nodes in an order in which each comes after those that it needs, or finds a loop that rules
// one out. It knows nothing about slots or lanes.
//
// Stet's graph package sorts too, but claims nothing of the loop that it finds, and a refusal has
// to be proved true.
part proofs/order

// Each node needs the next, and the last needs the first. None is listed twice.
internal data Loop<Node> { nodes: List<Node> }

// Where a node is, in a search's path or in its order.
type Mark = on_path(Size) | placed(Size)

// A node that's waiting, and how many of its needs are known to be placed.
data Step<Node> { node: Node, met: Size = 0 }

// A depth-first search. It keeps its own stack, since a path can be as long as a sequence.
type Search<Node: Key + Copy + Owned> {
  path: List<Step<Node>> = [],
  order: List<Node> = [],
  marks: Map<Node, Mark> = Map(),
}

internal fn sorted<Node: Key + Copy + Owned>(needs: Map<Node, List<Node>>) -> List<Node>
    fails Loop<Node> {
  proved require is_closed(needs)
  claim if fails Loop { nodes } { is_loop(needs, nodes) }
  claim if succeeds {
    is_order(needs, result) and every node: Node { result.has(node) == needs.has(node) }
  }

  var search = Search<Node> {}
  for node, _ in needs {
    invariant search.is_sound(needs) and search.path.is_empty()
    invariant every other: Node {
      if needs.has(other) and not _rest.has(other) { search.marks.has(other) }
    }

    spec before = search.marks
    if not search.marks.has(node) { search.enter(node) }
    while not search.path.is_empty() {
      invariant search.is_sound(needs) and search.marks.has(node)
      invariant every other: Node {
        if before.has(other) { search.marks.has(other) }
      }

      search.advance(needs)
    }
  }

  search.order
}

// Looks at the next need of the node at the end of the path, or places that node if it has no more.
fn Search.advance(edit self, needs: Map<Node, List<Node>>) fails Loop<Node> {
  proved require is_closed(needs) and @is_sound(needs) and not @path.is_empty()
  claim if fails Loop { nodes } { is_loop(needs, nodes) }
  claim if succeeds { @is_sound(needs) }
  claim every node: Node {
    if (old @marks).has(node) { @marks.has(node) }
  }

  top = @path.size - 1
  needed = needs[@path[top].node].get(@path[top].met) else return @place_last()
  match @marks.get(needed) {
    none => @enter(needed)
    some(:placed(_)) => @path[top].met += 1
    some(:on_path(start)) => fail Loop { nodes: @path[start..].map(step => step.node) }
  }
}

fn Search.enter(edit self, node: Node) {
  @marks[node] = :on_path(@path.size)
  @path.push(Step { node })
}

fn Search.place_last(edit self) {
  step = @path.pop() else panic("the path isn't empty")
  @marks[step.node] = :placed(@order.size)
  @order.push(step.node)
}

// Whether one node is among those that another needs.
internal spec fn has_need<Node: Key>(
  needs: Map<Node, List<Node>>,
  node: Node,
  needed: Node,
) -> Bool {
  needs.get(node) is some(own) and own.has(needed)
}

// Whether every node that's needed is a key too.
internal spec fn is_closed<Node: Key>(needs: Map<Node, List<Node>>) -> Bool {
  every node: Node {
    every needed: Node {
      if has_need(needs, node, needed) { needs.has(needed) }
    }
  }
}

internal spec fn is_loop<Node: Key>(needs: Map<Node, List<Node>>, nodes: [Node]) -> Bool {
  not nodes.is_empty()
    and nodes.all_distinct(node => node)
    and (every at in 1..nodes.size { has_need(needs, nodes[at - 1], nodes[at]) })
    and has_need(needs, nodes[nodes.size - 1], nodes[0])
}

// Whether each node is listed once, after all that it needs.
internal spec fn is_order<Node: Key>(needs: Map<Node, List<Node>>, nodes: [Node]) -> Bool {
  nodes.all_distinct(node => node) and every at, node in nodes {
    every needed: Node {
      if has_need(needs, node, needed) { nodes[..at].has(needed) }
    }
  }
}
