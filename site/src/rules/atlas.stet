// Ways to find a tree's nodes, for the views that draw it.
import ./folded
import ./replay { replay, upside_down }
import ./shape { has_lines_in_order, root }
import ./stacks { Stack }
import ./steps { Step }
import ./tree { Tree, build, is_heaviest_first }

part proofs/atlas

// A node's key is made of its function and the first line of the capture that reaches it.
// bookmarks.stet says when to go by a node, by a key or by a chain of calls.
//
// `order` has every node but the root, as the outline lists them. `places` has each function's
// nodes, heaviest first.
pub type Atlas {
  pub readonly order: List<Size>,
  pub readonly depths: List<Int>,
  pub readonly keys: List<Text>,
  pub readonly by_key: Map<Text, Size>,
  pub readonly places: Map<Text, List<Size>>,
}

pub fn Atlas.new(tree: Tree) -> Atlas {
  claim lists_each_node_once(tree, result.order)
  claim nests_by_depth(tree, result.order)
  claim result.depths.size == tree.size() and result.keys.size == tree.size()
  claim every at, path in tree.shape.paths { result.depths[at] == path.size - 1 }
  claim are_places(tree, result.places, tree.size())
  claim every _, nodes in result.places { is_heaviest_first(nodes, tree.total) }
  claim if has_lines_in_order(tree.shape) { are_keys_their_own(tree, result) }

  var depths: List<Int> = [-1], keys: List<Text> = [""]
  var by_key = Map<Text, Size>(), places = Map<Text, List<Size>>()
  for at in 1..tree.size() {
    invariant are_places(tree, places, at)
    invariant every name: Text {
      (places.get(name) else []) == namesakes_before(tree, name, at)
    }

    invariant if has_lines_in_order(tree.shape) {
      every it in 1..at { keys[it] == key_of(tree, it) and by_key.get(keys[it]) == it }
    }

    node = tree.shape.nodes[at]
    edit namesakes = places.get_or_insert(node.name, [])

    // A line's nodes are made one after another, so its recursive calls are at the end of the list.
    earlier =
      namesakes.size - namesakes.partition_point(it => tree.shape.nodes[it].line < node.line)
    key = "{node.line}.{earlier} {node.name}"
    proof key_is_new(tree, at)
    prove if has_lines_in_order(tree.shape) { earlier == earlier_calls(tree, at) } by {
      earlier_calls_are_last(tree, at, namesakes, namesakes.size - earlier)
    }

    namesakes.push(at)
    by_key[key] = at
    keys.push(key)
    depths.push(depths[node.parent] + 1)
  }

  for _, edit nodes in places {
    invariant every name, found in places {
      _rest.has(name) or is_heaviest_first(found, tree.total)
    }

    nodes.sort_by(at => -tree.total[at])
  }

  Atlas { order: top_down(tree), depths, keys, by_key, places }
}

fn top_down(tree: Tree) -> List<Size> {
  claim lists_each_node_once(tree, result)
  claim nests_by_depth(tree, result)

  var order = List<Size>(), waiting = tree.children[root].reversed()
  while waiting.pop() is some(at) {
    invariant has_reached_children(tree, order, waiting)
    invariant nests_by_depth(tree, order) and would_nest(tree, order, waiting)

    spec (listed, others) = (order, waiting)
    order.push(at)
    for child in reverse tree.children[at] { waiting.push(child) }
    prove waiting == others + tree.children[at].reversed()
    proof still_reached(tree, listed, others, at)
    proof still_nests(tree, listed, others, at)
  }

  proof all_are_reached(tree, order)
  order
}

pub fn Atlas.find(self, key: Str) -> Size? { try @by_key.get(key) }

pub fn Atlas.place_count(self, function: Str) -> Int { @places.get(function)?.size else 0 }

// A row of the outline finds its figures by its key. Whatever was pasted, and whichever way up the
// tree is, it finds its own.
pub proof fn each_row_finds_its_node(text: Str, steps: [Step]) {
  claim if folded.parse(text) returns reading {
    if replay(reading.stacks, steps) returns done {
      has_good_keys(done.stacks)
        and if upside_down(done.stacks) returns turned { has_good_keys(turned) }
    }
  }
}

spec fn has_good_keys(stacks: [Stack]) -> Bool {
  if build(stacks) returns tree {
    if Atlas(tree) returns atlas { are_keys_their_own(tree, atlas) }
  }
}

spec fn are_keys_their_own(tree: Tree, atlas: Atlas) -> Bool {
  every at in 1..tree.shape.nodes.size { atlas.keys.get(at) is some(key) and atlas.find(key) == at }
}

spec fn lists_each_node_once(tree: Tree, order: [Size]) -> Bool {
  (every at in order { root < at < tree.shape.nodes.size })
    and every at in 1..tree.shape.nodes.size { order.count_of(at) == 1 }
}

// Each node before `end` is listed once, under its own function, and nothing else is listed.
spec fn are_places(tree: Tree, places: Map<Text, List<Size>>, end: Size) -> Bool {
  nodes = tree.shape.nodes
  end <= nodes.size
    and (every at in 1..end { places.get(nodes[at].name) is some(found) and found.has(at) })
    and every name, found in places {
      found.all_distinct(at => at)
        and every at in found { root < at < end and nodes[at].name == name }
    }
}

// An outline that's indented by depth shows each node under its own parent.
spec fn nests_by_depth(tree: Tree, order: [Size]) -> Bool {
  every row, at in order { is_under_parent(tree, order[..row], at) }
}

spec fn is_under_parent(tree: Tree, rows_above: [Size], at: Size) -> Bool {
  tree.shape.nodes.get(at)?.parent == last_shallower(tree, rows_above, level(tree, at))
}

spec fn last_shallower(tree: Tree, rows: [Size], than: Int) -> Size {
  last = rows.last() else return root
  if level(tree, last) < than { last } else { last_shallower(tree, rows[..rows.size - 1], than) }
}

spec fn level(tree: Tree, at: Size) -> Int { tree.shape.paths.get(at)?.size else 0 }
