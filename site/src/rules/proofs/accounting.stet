part of accounting

// What `build` claims of the stacks that it's given is then true of the capture that they came
// from.
proof fn counts_carry_over(
  tree: Tree,
  drawn: [Stack],
  done: Replay,
  capture: [Stack],
  steps: [Step],
  is_turned: Bool,
) {
  require as_traced(drawn, done.captured) == as_drawn(capture, steps, is_turned)
  require every at, path in tree.shape.paths {
    tree.own.get(at) == ending_at(drawn, path)
      and tree.total.get(at) == passing_through(drawn, path)
  }

  claim is_tree_of(tree, capture, steps, is_turned)

  prove every path in tree.shape.paths {
    ending_at(drawn, path) == put_at(path, capture, steps, is_turned)
      and passing_through(drawn, path) == put_under(path, capture, steps, is_turned)
  } by {
    sums_of_capture(capture, steps, is_turned, path)
  }
}

proof fn sums_of_capture(capture: [Stack], steps: [Step], is_turned: Bool, path: [Text]) {
  spec drawn = as_drawn(capture, steps, is_turned)
  claim put_at(path, capture, steps, is_turned)
    == drawn.sum(it => if it.frames == path { it.count } else { 0 })
  claim put_under(path, capture, steps, is_turned)
    == drawn.sum(it => if path.is_prefix_of(it.frames) { it.count } else { 0 })
}

spec fn as_drawn(capture: [Stack], steps: [Step], is_turned: Bool) -> [Traced] {
  traced(capture, steps).map(it => Traced { ..it, frames: turned(it.frames, is_turned) })
}
