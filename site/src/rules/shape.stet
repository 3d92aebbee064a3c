// The branches of a call tree, before any samples are counted. They're kept in one flat list, so a
// stack may be as deep as it likes.

// The node above all the outermost calls. It stands for no function.
pub const root = 0

// `line` is the capture's line for the first stack that came this way.
pub data Node { name: Text, parent: Size, line: Int }

// `paths` has each node's chain of calls.
pub type Shape {
  pub readonly nodes: List<Node>,
  pub readonly paths: ProofOnly<List<List<Text>>>,
  index: Map<(Size, Text), Size>,
}
  claim @nodes.size == @paths.size and @nodes.size > 0 and @paths[root].is_empty()
  claim every at in 1..@nodes.size {
    @nodes[at].parent < at and @paths[at] == @paths[@nodes[at].parent] + [@nodes[at].name]
  }
  // No chain of calls has two nodes.
  claim every a in 0..@paths.size {
    every b in 0..@paths.size { a == b or @paths[a] != @paths[b] }
  }
  // The index has every node but the root, and nothing else.
  claim every at in 1..@nodes.size { @index.has((@nodes[at].parent, @nodes[at].name)) }
  claim every call, at in @index {
    0 < at < @nodes.size and call == (@nodes[at].parent, @nodes[at].name)
  }

pub fn Shape.new() -> Shape {
  Shape { nodes: [Node { name: "", parent: root, line: 0 }], paths: proof_only([[]]), index: Map() }
}

// Returns the node where this chain of calls ends, and adds any that it needs on the way.
pub fn Shape.place(edit self, frames: [Text], line: Int) -> Size {
  claim result < @nodes.size and @paths[result] == frames
  claim (old @paths).is_prefix_of(@paths)
  claim (old @nodes).is_prefix_of(@nodes)
  claim every added in (old @paths).size..@paths.size {
    @paths[added].is_prefix_of(frames) and @nodes[added].line == line
  }

  var at: Size = root
  for name in frames { at = @child(at, name, line) }

  at
}

pub fn Shape.child(edit self, parent: Size, name: Text, line: Int) -> Size {
  proved require parent < @nodes.size
  claim result < @nodes.size and @paths[result] == (old @paths)[parent] + [name]
  claim (old @paths).is_prefix_of(@paths)
  claim (old @nodes).is_prefix_of(@nodes)
  claim every added in (old @paths).size..@paths.size {
    added == result and @nodes[added].line == line
  }

  if @index.get((parent, name)) is some(known) { return known }

  added = @nodes.size
  @nodes.push(Node { name, parent, line })
  @paths = proof_only(@paths + [@paths[parent] + [name]])
  @index[(parent, name)] = added
  added
}

// Returns, for each node, the other shape's node that has the same chain of calls.
pub fn Shape.twins_in(self, other: Shape) -> List<Size?> {
  claim result.size == @paths.size
  claim every at, twin in result {
    if twin is some(it) {
      other.paths.get(it) == @paths[at]
    } else {
      not other.paths.has(@paths[at])
    }
  }

  var twins: List<Size?> = [root]
  for node in @nodes[1..] {
    twins.push(
      if twins[node.parent] is some(parent) { other.index.get((parent, node.name)) } else { none }
    )
  }

  twins
}

pub spec fn has_lines_in_order(shape: Shape) -> Bool {
  every later in 1..shape.nodes.size {
    every earlier in 1..later { shape.nodes[earlier].line <= shape.nodes[later].line }
  }
}
