// Lays a tree out as a flame graph, in which each node is a box under its caller's.
import ./atlas { Atlas }
import ./figures { percent }
import ./shape { root }
import ./tree { Tree }

// A place that's narrower than this part of the graph gets no box, unless it's lit.
const finest_detail = 2000

// About this many boxes can be moved smoothly.
const most_boxes = 8000
const most_lit_boxes = 2000

// `left` and `width` are percentages of the graph. `depth` is whole unless the box is moving.
pub data Span { left: F64, width: F64, depth: F64 }

// A mark fills the width of neighboring places that get no box, since a blank there would read as
// their caller's own time. `first` is the leftmost of them.
pub data Mark { first: Size, samples: Int }
pub type Content = place(Size) | mark(Mark)
pub data Block { content: Content, span: Span }

// `zoom` is the node that fills the graph's width. `starts` has how many samples lie to the left
// of each node when the whole tree is drawn.
pub type Layout { zoom: Size, starts: List<Int>, depths: List<Int> }

pub fn Layout.new(tree: Tree, atlas: Atlas, zoom: Size) -> Layout {
  var starts = List.filled(tree.size(), 0)
  for parent, children in tree.children {
    var next = starts[parent]
    for child in children {
      starts[child] = next
      next += tree.total[child]
    }
  }

  Layout { zoom, starts, depths: atlas.depths }
}

// Whether a node is the one that's zoomed in on, or is under it.
fn Layout.shows(self, tree: Tree, node: Size) -> Bool {
  @depths[node] >= @depths[@zoom] and 0 <= @starts[node] - @starts[@zoom] < tree.total[@zoom]
}

// The span begins where the node does.
fn Layout.span(self, tree: Tree, node: Size, samples: Int) -> Span {
  whole = tree.total[@zoom]
  Span {
    left: percent(@starts[node] - @starts[@zoom], whole),
    width: percent(samples, whole),
    depth: F64(@depths[node]),
  }
}

// The callers above the zoom come first, and fill the width. `lit` has the heaviest first.
pub fn Layout.blocks(self, tree: Tree, lit: [Size]) -> List<Block> {
  var blocks = tree.path_to(tree.parent(@zoom)).map(node => Block {
    content: :place(node),
    span: Span { left: 0.0, width: 100.0, depth: F64(@depths[node]) },
  })

  var drawn = Set.of(@widest(tree))
  for node in lit.filter(it => @shows(tree, it)).first_items(most_lit_boxes) { drawn.add(node) }

  for node in drawn {
    if node != root {
      blocks.push(Block { content: :place(node), span: @span(tree, node, tree.total[node]) })
    }

    for mark in marks_among(tree.children[node], tree.total, drawn) {
      blocks.push(Block { content: :mark(mark), span: @span(tree, mark.first, mark.samples) })
    }
  }

  blocks
}

// The node that's zoomed in on comes first, even if it's the root.
fn Layout.widest(self, tree: Tree) -> List<Size> {
  var found = List<Size>(), waiting: List<Size> = [@zoom]
  while waiting.pop() is some(node) {
    if tree.total[node] * finest_detail < tree.total[@zoom] { continue }
    found.push(node)
    waiting.extend(tree.children[node])
  }

  // Going by the caller's width, too many boxes cut each branch short, and don't drop some whole.
  found.sort_by(node => (-tree.total[tree.parent(node)], @depths[node], -tree.total[node]))
  found.truncate(most_boxes)
  found
}

// Returns a mark for each run of siblings that aren't drawn.
fn marks_among(siblings: [Size], total: [Int], drawn: Set<Size>) -> List<Mark> {
  var marks = List<Mark>(), is_in_run = false
  for node in siblings {
    if not drawn.has(node) {
      if not is_in_run { marks.push(Mark { first: node, samples: 0 }) }
      marks[marks.size - 1].samples += total[node]
    }

    is_in_run = not drawn.has(node)
  }

  marks
}

// Returns what's drawn at a point. A lit box may be a sliver, so it's found from `reach` away, as a
// percentage.
pub fn content_at(blocks: [Block], lit: [Size], left: F64, depth: F64, reach: F64) -> Content? {
  row = blocks.filter(block => block.span.depth == depth.floor())
  near = row.filter(block => {
    is_near = block.span.width < reach and block.span.covers(left, reach)
    is_near and block.content is :place(node) and lit.has(node)
  })

  near.first()?.content else row.first_where(block => block.span.covers(left, 0.0))?.content
}

fn Span.covers(self, point: F64, reach: F64) -> Bool {
  @left - reach <= point < @left + @width + reach
}

// There's always one, even if it's empty.
pub fn levels(blocks: [Block]) -> F64 {
  var deepest = 0.0
  for block in blocks { deepest = max(deepest, block.span.depth) }
  deepest + 1.0
}
