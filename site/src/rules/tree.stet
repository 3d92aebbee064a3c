// A call tree: one node for each chain of calls, with the samples that end there or pass through.
import ./shape { Shape, has_lines_in_order, root }
import ./stacks { Stack, are_in_line_order }

// The node where the samples from one of the capture's lines end.
pub data Ending { line: Int, count: Int, node: Size }

// `endings` has an item for each stack, and the other lists for each of the shape's nodes.
pub type Tree {
  pub readonly shape: Shape,
  pub readonly own: List<Int>,
  pub readonly total: List<Int>,
  pub readonly children: List<List<Size>>,
  pub readonly endings: List<Ending>,
}
  claim @own.size == @shape.nodes.size and @total.size == @shape.nodes.size
  claim are_children(@shape, @children)
  claim every siblings in @children { is_heaviest_first(siblings, @total) }

// Each node but the root is listed once, under its own parent, and nothing else is listed.
spec fn are_children(shape: Shape, children: [List<Size>]) -> Bool {
  nodes = shape.nodes
  children.size == nodes.size
    and (every at in 1..nodes.size { children[nodes[at].parent].has(at) })
    and every parent, siblings in children {
      siblings.all_distinct(at => at)
        and every at in siblings { root < at < nodes.size and nodes[at].parent == parent }
    }
}

pub spec fn is_heaviest_first(nodes: [Size], total: [Int]) -> Bool {
  every i in 1..nodes.size {
    (total.get(nodes[i - 1]) else 0) >= (total.get(nodes[i]) else 0)
  }
}

pub fn build(stacks: [Stack]) -> Tree {
  spec paths = result.shape.paths

  // Every sample is in the tree exactly once, and at the end of its own chain of calls.
  claim result.own.sum() == stacks.sum(stack => stack.count)
  claim result.total.get(root) == stacks.sum(stack => stack.count)
  claim every at in 0..paths.size { result.own[at] == ending_at(stacks, paths[at]) }
  claim every at in 0..paths.size { result.total[at] == passing_through(stacks, paths[at]) }

  // Each stack has a node, and no node but the root is without a sample.
  claim every stack in stacks { paths.has(stack.frames) }
  claim every at in 1..paths.size { result.total[at] > 0 }

  // The atlas makes its keys from these lines.
  claim if are_in_line_order(stacks) { has_lines_in_order(result.shape) }

  (shape, ends) = place_all(stacks)
  own = count_own(shape, stacks, ends)
  total = count_totals(shape, stacks, ends)
  children = order_children(shape, total)
  endings = List.filled_by(stacks.size, i => Ending {
    line: stacks[i].line,
    count: stacks[i].count,
    node: ends[i],
  })

  Tree { shape, own, total, children, endings }
}

pub spec fn ending_at(stacks: [Stack], path: [Text]) -> Int {
  stacks.sum(stack => if stack.frames == path { stack.count } else { 0 })
}

pub spec fn passing_through(stacks: [Stack], path: [Text]) -> Int {
  stacks.sum(stack => if path.is_prefix_of(stack.frames) { stack.count } else { 0 })
}

spec fn are_ends(shape: Shape, stacks: [Stack], ends: [Size]) -> Bool {
  ends.size == stacks.size and every i in 0..ends.size {
    ends[i] < shape.paths.size and shape.paths[ends[i]] == stacks[i].frames
  }
}

// Also returns the node where each stack ends.
fn place_all(stacks: [Stack]) -> (Shape, List<Size>) {
  claim are_ends(result.0, stacks, result.1)
  claim every at in 1..result.0.paths.size { passing_through(stacks, result.0.paths[at]) > 0 }
  claim if are_in_line_order(stacks) { has_lines_in_order(result.0) }

  var shape = Shape(), ends = List<Size>()
  for i, stack in stacks {
    invariant if are_in_line_order(stacks) {
      has_lines_in_order(shape)
        and every at in 1..shape.nodes.size { i > 0 and shape.nodes[at].line <= stacks[i - 1].line }
    }

    ends.push(shape.place(stack.frames, stack.line))
  }

  (shape, ends)
}

fn count_own(shape: Shape, stacks: [Stack], ends: [Size]) -> List<Int> {
  proved require are_ends(shape, stacks, ends)
  claim result.size == shape.paths.size and result.sum() == stacks.sum(stack => stack.count)
  claim every at in 0..result.size { result[at] == ending_at(stacks, shape.paths[at]) }

  var own = List.filled(shape.nodes.size, 0)
  for i, stack in stacks { own[ends[i]] += stack.count }

  own
}

fn count_totals(shape: Shape, stacks: [Stack], ends: [Size]) -> List<Int> {
  proved require are_ends(shape, stacks, ends)
  claim result.size == shape.paths.size
  claim every at in 0..result.size { result[at] == passing_through(stacks, shape.paths[at]) }

  var total = List.filled(shape.nodes.size, 0)
  for i, stack in stacks { charge_upward(shape, edit total, ends[i], stack.count) }

  total
}

// Adds the count to a node and to all that are above it.
fn charge_upward(shape: Shape, edit total: List<Int>, end: Size, count: Int) {
  proved require end < shape.paths.size and total.size == shape.paths.size
  claim total.size == shape.paths.size
  claim every at in 0..total.size {
    total[at]
      == (old total)[at] + if shape.paths[at].is_prefix_of(shape.paths[end]) { count } else { 0 }
  }

  var next = end
  while next != root {
    // The nodes that have been charged are those on the way to `end` that are below `next`.
    invariant shape.paths[next].is_prefix_of(shape.paths[end])
    invariant every at in 0..total.size {
      is_done = shape.paths[at].is_prefix_of(shape.paths[end])
        and shape.paths[at].size > shape.paths[next].size
      total[at] == (old total)[at] + if is_done { count } else { 0 }
    }

    total[next] += count
    next = shape.nodes[next].parent
  }

  total[root] += count
}

// Ties go by name, so that the order of a capture's lines makes no difference.
fn order_children(shape: Shape, total: [Int]) -> List<List<Size>> {
  claim are_children(shape, result)
  claim every siblings in result { is_heaviest_first(siblings, total) }

  var children = List.filled(shape.nodes.size, List<Size>())
  for at in 1..shape.nodes.size {
    invariant every parent, siblings in children {
      siblings.all_distinct(it => it)
        and every it in siblings { root < it < at and shape.nodes[it].parent == parent }
    }

    children[shape.nodes[at].parent].push(at)
  }

  for edit siblings in children {
    siblings.sort_by(at => (-total[at], shape.nodes[at].name[..]))
  }

  children
}

// This counts the root too.
pub fn Tree.size(self) -> Size { @shape.nodes.size }

pub fn Tree.samples(self) -> Int { @total[root] }

pub fn Tree.name(self, at: Size) -> Str {
  claim at == root or @shape.paths[at].last() == result

  @shape.nodes[at].name
}

pub fn Tree.parent(self, at: Size) -> Size { @shape.nodes[at].parent }

// Returns the nodes from an outermost call down to this one.
pub fn Tree.path_to(self, end: Size) -> List<Size> {
  require end < @shape.nodes.size
  claim result.size == @shape.paths[end].size
  claim every depth, at in result { @shape.paths.get(at) == @shape.paths[end][..depth + 1] }

  var path = List<Size>(), at = end
  while at != root {
    invariant at < @shape.paths.size and @shape.paths[at].is_prefix_of(@shape.paths[end])
    invariant path.size + @shape.paths[at].size == @shape.paths[end].size
    invariant every up, it in path {
      @shape.paths.get(it) == @shape.paths[end][..@shape.paths[end].size - up]
    }

    path.push(at)
    at = @parent(at)
  }

  path.reversed()
}
