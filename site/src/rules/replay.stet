// Takes a capture through a list of steps, and accounts for every sample on the way.
import ./stacks { Stack }
import ./steps { Step }

// How many samples a step moved, and how many it left with no place in the tree.
pub data Effect { moved: Int = 0, excluded: Int = 0 }

// `stackless` counts the samples that had no frames to begin with. Each step has an effect.
pub data Replay { stacks: List<Stack>, stackless: Int, effects: List<Effect> }

pub fn Replay.excluded(self) -> Int { @stackless + @effects.sum(effect => effect.excluded) }

// This always starts from the capture itself, so a step that's no longer listed leaves no trace.
pub fn replay(capture: [Stack], steps: [Step]) -> Replay {
  claim samples(result.stacks) + result.stackless + result.effects.sum(it => it.excluded)
    == samples(capture)
  claim result.stackless == samples(capture.filter(stack => stack.frames.is_empty()))
  claim every stack in result.stacks { not stack.frames.is_empty() }
  claim result.effects.size == steps.size
  claim every effect in result.effects { effect.excluded >= 0 }

  stackless = capture.filter(stack => stack.frames.is_empty()).sum(stack => stack.count)
  var stacks = capture.filter(stack => not stack.frames.is_empty())
  var effects = List<Effect>()
  for step in steps {
    (kept, effect) = apply(step, stacks)
    stacks = kept
    effects.push(effect)
  }

  Replay { stacks, stackless, effects }
}

fn apply(step: Step, stacks: [Stack]) -> (List<Stack>, Effect) {
  claim samples(result.0) + result.1.excluded == samples(stacks)
  claim result.1.excluded == samples(stacks.filter(stack => step.reshape(stack.frames).is_empty()))
  claim every stack in result.0 { not stack.frames.is_empty() }

  var kept = List<Stack>(), effect = Effect {}
  for stack in stacks {
    frames = step.reshape(stack.frames)
    if frames.is_empty() {
      effect.excluded += stack.count
      continue
    }

    if frames != stack.frames { effect.moved += stack.count }
    kept.push(Stack { frames, count: stack.count, line: stack.line })
  }

  (kept, effect)
}

// Each chain then runs from the function that was running out to its outermost caller.
pub fn upside_down(stacks: [Stack]) -> List<Stack> {
  claim samples(result) == samples(stacks)

  stacks.map(stack => Stack {
    frames: stack.frames.reversed(),
    count: stack.count,
    line: stack.line,
  })
}

spec fn samples(stacks: [Stack]) -> Int { stacks.sum(stack => stack.count) }
