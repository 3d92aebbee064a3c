// The page's first rule, from the capture to the tree.
import ./replay { Replay, replay, upside_down }
import ./shape { root }
import ./stacks { Stack }
import ./steps { Step }
import ./tree { Tree, build }

// Whichever way up the tree is, the samples that end at its nodes and those that are excluded add
// up to the capture.
pub proof fn every_sample_is_counted_once(capture: [Stack], steps: [Step]) {
  claim if replay(capture, steps) returns done {
    if build(done.stacks) returns tree { adds_up(capture, done, tree) }
  }

  claim if replay(capture, steps) returns done {
    if build(upside_down(done.stacks)) returns tree { adds_up(capture, done, tree) }
  }
}

spec fn adds_up(capture: [Stack], done: Replay, tree: Tree) -> Bool {
  in_tree = tree.own.sum()
  excluded = done.stackless + done.effects.sum(effect => effect.excluded)
  in_tree + excluded == capture.sum(stack => stack.count) and tree.total.get(root) == in_tree
}
