part of atlas

// A node is listed or waiting, once, just if its parent is the root or is listed.
spec fn has_reached_children(tree: Tree, order: [Size], waiting: [Size]) -> Bool {
  nodes = tree.shape.nodes
  (every at in order { root < at < nodes.size })
    and (every at in waiting { root < at < nodes.size })
    and every at in 1..nodes.size {
      is_reached = nodes[at].parent == root or order.has(nodes[at].parent)
      order.count_of(at) + waiting.count_of(at) == Int(is_reached)
    }
}

// Any node that's waiting could be listed next, and the deepest are at the end.
spec fn would_nest(tree: Tree, order: [Size], waiting: [Size]) -> Bool {
  every later, at in waiting {
    is_under_parent(tree, order, at)
      and every earlier in 0..later { level(tree, waiting[earlier]) <= level(tree, at) }
  }
}

proof fn still_reached(tree: Tree, order: [Size], waiting: [Size], at: Size) {
  require has_reached_children(tree, order, waiting + [at])
  claim has_reached_children(tree, order + [at], waiting + tree.children[at].reversed())

  prove not order.has(at)
  prove every child in 1..tree.shape.nodes.size {
    tree.children[at].reversed().count_of(child) == Int(tree.shape.nodes[child].parent == at)
  } by {
    counted_once(tree.children[at].reversed(), child)
  }
}

proof fn counted_once(nodes: [Size], at: Size) {
  require nodes.all_distinct(it => it)
  claim nodes.count_of(at) == Int(nodes.has(at))
}

proof fn still_nests(tree: Tree, order: [Size], waiting: [Size], at: Size) {
  require at < tree.children.size
  require nests_by_depth(tree, order) and would_nest(tree, order, waiting + [at])
  claim nests_by_depth(tree, order + [at])
  claim would_nest(tree, order + [at], waiting + tree.children[at].reversed())
}

proof fn all_are_reached(tree: Tree, order: [Size]) {
  require has_reached_children(tree, order, [])
  claim lists_each_node_once(tree, order)

  prove every end in 1..=tree.shape.nodes.size {
    every at in 1..end { order.count_of(at) == 1 }
  }
}

spec fn namesakes_before(tree: Tree, name: Text, end: Int) -> [Int] {
  range_list(1, end).filter(at => tree.shape.nodes.get(at)?.name == name)
}

// How many nodes before this one have its function and its line.
spec fn earlier_calls(tree: Tree, at: Int) -> Int {
  require 0 <= at < tree.shape.nodes.size

  node = tree.shape.nodes[at]
  namesakes_before(tree, node.name, at).count(it => tree.shape.nodes.get(it)?.line == node.line)
}

spec fn key_of(tree: Tree, at: Int) -> [u8] {
  require 0 <= at < tree.shape.nodes.size

  "{tree.shape.nodes[at].line}.{earlier_calls(tree, at)} {tree.shape.nodes[at].name}"
}

proof fn earlier_calls_are_last(tree: Tree, at: Size, namesakes: [Size], first: Int) {
  spec nodes = tree.shape.nodes

  require 1 <= at < nodes.size and has_lines_in_order(tree.shape)
  require namesakes == namesakes_before(tree, nodes[at].name, at)
  require 0 <= first <= namesakes.size
  require first == 0 or (nodes.get(namesakes[first - 1])?.line else 0) < nodes[at].line
  require first == namesakes.size or (nodes.get(namesakes[first])?.line else 0) >= nodes[at].line

  claim earlier_calls(tree, at) == namesakes.size - first

  prove every j in 0..namesakes.size {
    1 <= namesakes[j] < at and every i in 0..j { namesakes[i] < namesakes[j] }
  }

  // The lines are in order, so the search has found where this node's line begins.
  prove every i, it in namesakes { (nodes[it].line == nodes[at].line) == (i >= first) }
  spec listed = namesakes_before(tree, nodes[at].name, at)

  // None of the namesakes before that is on this line, and all the rest are.
  prove listed[..first].count(it => tree.shape.nodes.get(it)?.line == nodes[at].line) == 0
  prove listed[first..].count(it => tree.shape.nodes.get(it)?.line == nodes[at].line)
    == listed.size - first
}

proof fn key_is_new(tree: Tree, at: Size) {
  spec nodes = tree.shape.nodes

  require 1 <= at < nodes.size

  claim every it in 1..at { key_of(tree, it) != key_of(tree, at) }

  prove every it in 1..at { key_of(tree, it) != key_of(tree, at) } by {
    if key_of(tree, it) == key_of(tree, at) {
      keys_differ(
        nodes[it].line,
        earlier_calls(tree, it),
        nodes[it].name,
        nodes[at].line,
        earlier_calls(tree, at),
        nodes[at].name,
      )
      prove range_list(1, at) == range_list(1, it) + [it] + range_list(it + 1, at)
      prove namesakes_before(tree, nodes[at].name, at)
        == namesakes_before(tree, nodes[at].name, it)
          + [it]
          + range_list(it + 1, at)
            .filter(other => tree.shape.nodes.get(other)?.name == nodes[at].name)

      // The earlier node is itself one of the later one's earlier calls, so their numbers differ.
      prove earlier_calls(tree, it) < earlier_calls(tree, at)
    }
  }
}

// A key can be taken apart in only one way, whatever its name holds.
proof fn keys_differ(a: Int, b: Int, name: Text, c: Int, d: Int, other: Text) {
  require "{a}.{b} {name}" == "{c}.{d} {other}"
  claim a == c and b == d and name == other
}
