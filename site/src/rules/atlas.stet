// Ways to find a tree's nodes, for the views that draw it.
import ./shape { root }
import ./tree { Tree }

// A node's key is made of its function and the first line of the capture that reaches it. Most
// steps change neither, so open branches and the selection outlast them.
//
// `order` has every node but the root, each before its children. `places` has each function's
// nodes, heaviest first.
pub type Atlas {
  pub readonly order: List<Size>,
  pub readonly depths: List<Int>,
  pub readonly keys: List<Text>,
  pub readonly by_key: Map<Text, Size>,
  pub readonly places: Map<Text, List<Size>>,
}

pub fn Atlas.new(tree: Tree) -> Atlas {
  var depths: List<Int> = [-1], keys: List<Text> = [""]
  var by_key = Map<Text, Size>(), places = Map<Text, List<Size>>()
  for at in 1..tree.size() {
    node = tree.shape.nodes[at]
    edit namesakes = places.get_or_insert(node.name, [])

    // A line's nodes are made one after another, so its recursive calls are at the end of the list.
    earlier =
      namesakes.size - namesakes.partition_point(it => tree.shape.nodes[it].line < node.line)
    key = "{node.line}.{earlier} {node.name}"
    namesakes.push(at)
    by_key[key] = at
    keys.push(key)
    depths.push(depths[node.parent] + 1)
  }

  for _, edit nodes in places { nodes.sort_by(at => -tree.total[at]) }
  Atlas { order: top_down(tree), depths, keys, by_key, places }
}

fn top_down(tree: Tree) -> List<Size> {
  var order = List<Size>(), waiting = tree.children[root].reversed()
  while waiting.pop() is some(at) {
    order.push(at)
    for child in reverse tree.children[at] { waiting.push(child) }
  }

  order
}

pub fn Atlas.find(self, key: Str) -> Size? { try @by_key.get(key) }

pub fn Atlas.place_count(self, function: Str) -> Int { @places.get(function)?.size else 0 }
