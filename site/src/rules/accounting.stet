// The page's first rule, from the capture to the figures that the page shows.
import ./meaning { after_steps }
import ./replay { Replay, Traced, as_traced, replay, traced, upside_down }
import ./shape { root }
import ./stacks { Stack, sample_count }
import ./steps { Step }
import ./tree { Tree, build, ending_at, passing_through }

part proofs/accounting

// Whichever way up the tree is, each sample is on the chain that the steps give it, or else in the
// excluded count.
pub proof fn every_sample_is_counted_once(capture: [Stack], steps: [Step]) {
  claim if replay(capture, steps) returns done {
    if build(done.stacks) returns tree {
      adds_up(capture, done, tree) and is_tree_of(tree, capture, steps, false)
    }
  }

  claim if replay(capture, steps) returns done {
    if build(upside_down(done.stacks)) returns tree {
      adds_up(capture, done, tree) and is_tree_of(tree, capture, steps, true)
    }
  }

  if replay(capture, steps) returns done {
    if build(done.stacks) returns tree {
      counts_carry_over(tree, done.stacks, done, capture, steps, false)
    }

    if upside_down(done.stacks) returns drawn {
      if build(drawn) returns tree { counts_carry_over(tree, drawn, done, capture, steps, true) }
    }
  }
}

// These are the ledger's figures, so "In the tree" and "Excluded" add up to "Captured".
spec fn adds_up(capture: [Stack], done: Replay, tree: Tree) -> Bool {
  in_tree = tree.own.sum()
  excluded = done.stackless + done.effects.sum(effect => effect.excluded)
  captured = capture.sum(stack => stack.count)
  in_tree + excluded == captured
    and tree.total.get(root) == in_tree
    and tree.samples() == in_tree
    and (if done.excluded() returns shown { shown == excluded })
    and (if sample_count(capture) returns shown { shown == captured })
}

// Each node has just those of the capture's samples that the steps put on its chain, or under it.
pub spec fn is_tree_of(tree: Tree, capture: [Stack], steps: [Step], is_turned: Bool) -> Bool {
  every at, path in tree.shape.paths {
    tree.own.get(at) == put_at(path, capture, steps, is_turned)
      and tree.total.get(at) == put_under(path, capture, steps, is_turned)
  }
}

spec fn put_at(path: [Text], capture: [Stack], steps: [Step], is_turned: Bool) -> Int {
  capture.sum(stack => {
    chain = turned(after_steps(steps, stack.frames), is_turned)
    if not chain.is_empty() and chain == path { stack.count } else { 0 }
  })
}

spec fn put_under(path: [Text], capture: [Stack], steps: [Step], is_turned: Bool) -> Int {
  capture.sum(stack => {
    chain = turned(after_steps(steps, stack.frames), is_turned)
    if not chain.is_empty() and path.is_prefix_of(chain) { stack.count } else { 0 }
  })
}

spec fn turned(chain: [Text], is_turned: Bool) -> [Text] {
  if is_turned { chain.reversed() } else { chain }
}
