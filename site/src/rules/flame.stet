// Lays a tree out as a flame graph, in which each node is a box under its caller's.
import ./figures { percent }
import ./shape { root }
import ./tree { Tree }

// A box that's narrower than this part of the graph is left out, unless it's lit.
const finest_detail = 1000

// A browser can move about this many boxes smoothly.
const most_boxes = 1500
const most_lit_boxes = 600

// `left` and `width` are percentages of the graph.
pub data Span { left: F64, width: F64, depth: Int }
pub data Block { node: Size, span: Span }

// `focus` is the node that fills the graph's width. `starts` has how many samples lie to the left
// of each node when the whole tree is drawn.
pub type Layout { focus: Size, starts: List<Int>, depths: List<Int> }

pub fn Layout.new(tree: Tree, focus: Size) -> Layout {
  var starts = List.filled(tree.size(), 0), depths = List.filled(tree.size(), -1)
  for parent, children in tree.children {
    var next = starts[parent]
    for child in children {
      starts[child] = next
      depths[child] = depths[parent] + 1
      next += tree.total[child]
    }
  }

  Layout { focus, starts, depths }
}

// Returns where some of a node's samples are drawn, or none if they're outside the focus.
pub fn Layout.span(self, tree: Tree, node: Size, skipped: Int, count: Int) -> Span? {
  whole = tree.total[@focus]
  start = @starts[node] + skipped - @starts[@focus]
  if @depths[node] < @depths[@focus] or not 0 <= start < whole { return none }
  Span { left: percent(start, whole), width: percent(count, whole), depth: @depths[node] }
}

// The callers of the focus come first, and fill the width. `lit` has the heaviest first.
pub fn Layout.blocks(self, tree: Tree, lit: [Size]) -> List<Block> {
  callers = tree.path_to(tree.parent(@focus))
    .map(node => Block { node, span: Span { left: 0.0, width: 100.0, depth: @depths[node] } })

  var nodes = Set.of(@widest(tree))
  for node in lit.filter(it => @span(tree, it, 0, 0) is not none).first_items(most_lit_boxes) {
    nodes.add(node)
  }

  callers + nodes.keys()
    .filter_map(node => Block { node, span: try @span(tree, node, 0, tree.total[node]) })
}

fn Layout.widest(self, tree: Tree) -> List<Size> {
  var found = List<Size>(), waiting: List<Size> = [@focus]
  while waiting.pop() is some(node) {
    if tree.total[node] * finest_detail < tree.total[@focus] { continue }
    if node != root { found.push(node) }
    waiting.extend(tree.children[node])
  }

  // The sort is stable, so a caller stays ahead of a callee that's just as wide.
  found.sort_by(node => -tree.total[node])
  found.truncate(most_boxes)
  found
}
