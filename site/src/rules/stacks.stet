// What a capture is made of.

pub type Count = Int where it >= 1

// A chain of calls that was sampled `count` times. Its frames run from the outermost caller to the
// function that was running. `line` is where it stood in the capture, and no step changes that.
pub data Stack { frames: List<Text>, count: Count, line: Int = 0 }

pub fn sample_count(stacks: [Stack]) -> Int { stacks.sum(stack => stack.count) }
