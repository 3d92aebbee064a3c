// Lays a tree out as a flame graph, in which each node is a box under its caller's.
import ./figures { percent }
import ./shape { root }
import ./tree { Tree }

// A box that's narrower than this part of the graph is left out, unless it's lit.
const finest_detail = 2000

// About this many boxes can be moved smoothly.
const most_boxes = 4000
const most_lit_boxes = 2000

// `left` and `width` are percentages of the graph. `depth` is whole unless the box is moving.
pub data Span { left: F64, width: F64, depth: F64 }
pub data Block { node: Size, span: Span }

// `focus` is the node that fills the graph's width. `starts` has how many samples lie to the left
// of each node when the whole tree is drawn.
pub type Layout { focus: Size, starts: List<Int>, depths: List<Int> }

pub fn Layout.new(tree: Tree, focus: Size) -> Layout {
  var starts = List.filled(tree.size(), 0), depths = List.filled(tree.size(), -1)
  for parent, children in tree.children {
    var next = starts[parent]
    for child in children {
      starts[child] = next
      depths[child] = depths[parent] + 1
      next += tree.total[child]
    }
  }

  Layout { focus, starts, depths }
}

// Returns none for a node that isn't the focus or under it.
fn Layout.span(self, tree: Tree, node: Size) -> Span? {
  whole = tree.total[@focus]
  start = @starts[node] - @starts[@focus]
  if @depths[node] < @depths[@focus] or not 0 <= start < whole { return none }
  Span {
    left: percent(start, whole),
    width: percent(tree.total[node], whole),
    depth: F64(@depths[node]),
  }
}

// The callers of the focus come first, and fill the width. `lit` has the heaviest first.
pub fn Layout.blocks(self, tree: Tree, lit: [Size]) -> List<Block> {
  callers = tree.path_to(tree.parent(@focus))
    .map(node => Block { node, span: Span { left: 0.0, width: 100.0, depth: F64(@depths[node]) } })

  var nodes = Set.of(@widest(tree))
  for node in lit.filter(it => @span(tree, it) is not none).first_items(most_lit_boxes) {
    nodes.add(node)
  }

  callers + nodes.keys().filter_map(node => Block { node, span: try @span(tree, node) })
}

fn Layout.widest(self, tree: Tree) -> List<Size> {
  var found = List<Size>(), waiting: List<Size> = [@focus]
  while waiting.pop() is some(node) {
    if tree.total[node] * finest_detail < tree.total[@focus] { continue }
    if node != root { found.push(node) }
    waiting.extend(tree.children[node])
  }

  // The sort is stable, so a caller stays ahead of a callee that's just as wide.
  found.sort_by(node => -tree.total[node])
  found.truncate(most_boxes)
  found
}

// Returns the node that's drawn at a point. A lit box may be a sliver, so it's found from `reach`
// away, as a percentage.
pub fn node_at(blocks: [Block], lit: [Size], left: F64, depth: F64, reach: F64) -> Size? {
  row = blocks.filter(block => block.span.depth == depth.floor())
  near = row.filter(
    block => block.span.width < reach and block.span.covers(left, reach) and lit.has(block.node)
  )
  near.first()?.node else row.first_where(block => block.span.covers(left, 0.0))?.node
}

fn Span.covers(self, point: F64, reach: F64) -> Bool {
  @left - reach <= point < @left + @width + reach
}

// There's always one, even if it's empty.
pub fn levels(blocks: [Block]) -> F64 {
  var deepest = 0.0
  for block in blocks { deepest = max(deepest, block.span.depth) }
  deepest + 1.0
}
