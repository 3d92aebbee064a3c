part of atlas

// A node is listed or waiting, once, just if its parent is the root or is listed.
spec fn has_reached_children(tree: Tree, order: [Size], waiting: [Size]) -> Bool {
  nodes = tree.shape.nodes
  (every at in order { root < at < nodes.size })
    and (every at in waiting { root < at < nodes.size })
    and every at in 1..nodes.size {
      is_reached = nodes[at].parent == root or order.has(nodes[at].parent)
      order.count_of(at) + waiting.count_of(at) == Int(is_reached)
    }
}

// Any node that's waiting could be listed next, and the deepest are at the end.
spec fn would_nest(tree: Tree, order: [Size], waiting: [Size]) -> Bool {
  every later, at in waiting {
    is_under_parent(tree, order, at)
      and every earlier in 0..later { level(tree, waiting[earlier]) <= level(tree, at) }
  }
}

proof fn still_reached(tree: Tree, order: [Size], waiting: [Size], at: Size) {
  require has_reached_children(tree, order, waiting + [at])
  claim has_reached_children(tree, order + [at], waiting + tree.children[at].reversed())

  prove not order.has(at)
  prove every child in 1..tree.shape.nodes.size {
    tree.children[at].reversed().count_of(child) == Int(tree.shape.nodes[child].parent == at)
  } by {
    counted_once(tree.children[at].reversed(), child)
  }
}

proof fn counted_once(nodes: [Size], at: Size) {
  require nodes.all_distinct(it => it)
  claim nodes.count_of(at) == Int(nodes.has(at))
}

proof fn still_nests(tree: Tree, order: [Size], waiting: [Size], at: Size) {
  require at < tree.children.size
  require nests_by_depth(tree, order) and would_nest(tree, order, waiting + [at])
  claim nests_by_depth(tree, order + [at])
  claim would_nest(tree, order + [at], waiting + tree.children[at].reversed())
}

proof fn all_are_reached(tree: Tree, order: [Size]) {
  require has_reached_children(tree, order, [])
  claim lists_each_node_once(tree, order)

  prove every end in 1..=tree.shape.nodes.size {
    every at in 1..end { order.count_of(at) == 1 }
  }
}
