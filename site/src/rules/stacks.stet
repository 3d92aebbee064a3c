// What a capture is made of.

pub type Count = Int where it >= 1

// A chain of calls that was sampled `count` times. Its frames run from the outermost caller to the
// function that was running. `line` is where it stood in the capture, and no step changes that.
pub data Stack { frames: List<Text>, count: Count, line: Int = 0 }

pub fn sample_count(stacks: [Stack]) -> Int { stacks.sum(stack => stack.count) }

pub spec fn are_in_line_order(stacks: [Stack]) -> Bool {
  every later in 0..stacks.size {
    every earlier in 0..later { stacks[earlier].line < stacks[later].line }
  }
}
