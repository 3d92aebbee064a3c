// A call tree: one node for each chain of calls, with the samples that end there or pass through.
import ./shape { Shape, root }
import ./stacks { Stack }

// The lists have an item for each of the shape's nodes. Children are in order, heaviest first.
pub type Tree {
  pub readonly shape: Shape,
  pub readonly own: List<Int>,
  pub readonly total: List<Int>,
  pub readonly children: List<List<Size>>,
}

pub fn build(stacks: [Stack]) -> Tree {
  spec paths = result.shape.paths

  // Every sample is in the tree exactly once, and at the end of its own chain of calls.
  claim result.own.sum() == stacks.sum(stack => stack.count)
  claim result.total.get(root) == stacks.sum(stack => stack.count)
  claim result.own.size == paths.size and result.total.size == paths.size
  claim every at in 0..paths.size { result.own[at] == ending_at(stacks, paths[at]) }
  claim every at in 0..paths.size { result.total[at] == passing_through(stacks, paths[at]) }

  (shape, ends) = place_all(stacks)
  own = count_own(shape, stacks, ends)
  total = count_totals(shape, stacks, ends)
  children = order_children(shape, total)
  Tree { shape, own, total, children }
}

pub spec fn ending_at(stacks: [Stack], path: [Text]) -> Int {
  stacks.sum(stack => if stack.frames == path { stack.count } else { 0 })
}

pub spec fn passing_through(stacks: [Stack], path: [Text]) -> Int {
  stacks.sum(stack => if path.is_prefix_of(stack.frames) { stack.count } else { 0 })
}

spec fn are_ends(shape: Shape, stacks: [Stack], ends: [Size]) -> Bool {
  ends.size == stacks.size and every i in 0..ends.size {
    ends[i] < shape.paths.size and shape.paths[ends[i]] == stacks[i].frames
  }
}

// Also returns the node where each stack ends.
fn place_all(stacks: [Stack]) -> (Shape, List<Size>) {
  claim are_ends(result.0, stacks, result.1)

  var shape = Shape(), ends = List<Size>()
  for stack in stacks { ends.push(shape.place(stack.frames, stack.line)) }

  (shape, ends)
}

fn count_own(shape: Shape, stacks: [Stack], ends: [Size]) -> List<Int> {
  proved require are_ends(shape, stacks, ends)
  claim result.size == shape.paths.size and result.sum() == stacks.sum(stack => stack.count)
  claim every at in 0..result.size { result[at] == ending_at(stacks, shape.paths[at]) }

  var own = List.filled(shape.nodes.size, 0)
  for i, stack in stacks { own[ends[i]] += stack.count }

  own
}

fn count_totals(shape: Shape, stacks: [Stack], ends: [Size]) -> List<Int> {
  proved require are_ends(shape, stacks, ends)
  claim result.size == shape.paths.size
  claim every at in 0..result.size { result[at] == passing_through(stacks, shape.paths[at]) }

  var total = List.filled(shape.nodes.size, 0)
  for i, stack in stacks { charge_upward(shape, edit total, ends[i], stack.count) }

  total
}

// Adds the count to a node and to all that are above it.
fn charge_upward(shape: Shape, edit total: List<Int>, end: Size, count: Int) {
  proved require end < shape.paths.size and total.size == shape.paths.size
  claim total.size == shape.paths.size
  claim every at in 0..total.size {
    total[at]
      == (old total)[at] + if shape.paths[at].is_prefix_of(shape.paths[end]) { count } else { 0 }
  }

  var next = end
  while next != root {
    // The nodes that have been charged are those on the way to `end` that are below `next`.
    invariant shape.paths[next].is_prefix_of(shape.paths[end])
    invariant every at in 0..total.size {
      is_done = shape.paths[at].is_prefix_of(shape.paths[end])
        and shape.paths[at].size > shape.paths[next].size
      total[at] == (old total)[at] + if is_done { count } else { 0 }
    }

    total[next] += count
    next = shape.nodes[next].parent
  }

  total[root] += count
}

// Ties go by name, so that the order of a capture's lines makes no difference.
fn order_children(shape: Shape, total: [Int]) -> List<List<Size>> {
  var children = List.filled(shape.nodes.size, List<Size>())
  for at in 1..shape.nodes.size { children[shape.nodes[at].parent].push(at) }
  for edit siblings in children {
    siblings.sort_by(at => (-total[at], shape.nodes[at].name[..]))
  }

  children
}

// This counts the root too.
pub fn Tree.size(self) -> Size { @shape.nodes.size }

pub fn Tree.samples(self) -> Int { @total[root] }

pub fn Tree.name(self, at: Size) -> Str { @shape.nodes[at].name }

pub fn Tree.parent(self, at: Size) -> Size { @shape.nodes[at].parent }

// Returns the nodes from an outermost call down to this one.
pub fn Tree.path_to(self, end: Size) -> List<Size> {
  var path = List<Size>(), at = end
  while at != root {
    path.push(at)
    at = @parent(at)
  }

  path.reversed()
}
