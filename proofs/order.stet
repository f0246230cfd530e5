part of order

// Whether the marks say just where each node is, the order is right so far, and each node on the
// path needs the next.
spec fn Search.is_sound(self, needs: Map<Node, List<Node>>) -> Bool {
  (every node, mark in @marks {
    needs.has(node) and match mark {
      :on_path(at) => at < @path.size and @path[at].node == node
      :placed(at) => at < @order.size and @order[at] == node
    }
  })
    and (every at, step in @path { @marks.get(step.node) is some(:on_path(own)) and own == at })
    and (every at, node in @order { @marks.get(node) is some(:placed(own)) and own == at })
    and (every at in 1..@path.size { has_need(needs, @path[at - 1].node, @path[at].node) })
    and (every step in @path {
      needs.get(step.node) is some(own)
        and every i, needed in own { i >= step.met or @order.has(needed) }
    })
    and is_order(needs, @order)
}
