// Takes a capture through a list of steps, and accounts for every sample on the way.
import ./meaning { after_step, after_steps, calls_left, captured_names, names_at }
import ./stacks { Stack, are_in_line_order }
import ./steps { Reshaped, Reshaper, Step }

// How many samples a step moved, and how many it left with no place in the tree.
pub data Effect { moved: Int = 0, excluded: Int = 0 }

// `stackless` counts the samples that had no frames to begin with. Each step has an effect.
pub data Replay { stacks: List<Stack>, stackless: Int, effects: List<Effect> }

pub fn Replay.excluded(self) -> Int { @stackless + @effects.sum(effect => effect.excluded) }

// This always starts from the capture itself, so a step that's no longer listed leaves no trace.
pub fn replay(capture: [Stack], steps: [Step]) -> Replay {
  // Each stack that's kept has the chain that the steps give it, their captured names, and its own
  // count and line.
  claim as_traced(result.stacks) == traced(capture, steps)
  claim if are_in_line_order(capture) { are_in_line_order(result.stacks) }

  // Each step is charged with just the samples that it moved or excluded.
  claim result.effects.size == steps.size
  claim every at, effect in result.effects {
    effect.moved == moved_by(steps[at], traced(capture, steps[..at]))
      and effect.excluded == excluded_by(steps[at], traced(capture, steps[..at]))
  }

  claim samples(result.stacks) + result.stackless + result.effects.sum(it => it.excluded)
    == samples(capture)
  claim result.stackless == samples(capture.filter(stack => stack.frames.is_empty()))
  claim every stack in result.stacks { not stack.frames.is_empty() }
  claim every effect in result.effects { effect.excluded >= 0 }

  stackless = capture.filter(stack => stack.frames.is_empty()).sum(stack => stack.count)
  var stacks = capture
    .filter(stack => not stack.frames.is_empty())
    .map(stack => Stack { ..stack, captured: stack.frames })
  var effects = List<Effect>()
  for at, step in steps {
    invariant as_traced(stacks) == traced(capture, steps[..at])

    proof one_more_step(capture, steps[..at + 1])
    (kept, effect) = apply(step, stacks)
    stacks = kept
    effects.push(effect)
  }

  Replay { stacks, stackless, effects }
}

fn apply(step: Step, stacks: [Stack]) -> (List<Stack>, Effect) {
  claim as_traced(result.0) == taken_through(step, as_traced(stacks))
  claim if are_in_line_order(stacks) { are_in_line_order(result.0) }
  claim result.1.moved == moved_by(step, as_traced(stacks))
  claim result.1.excluded == excluded_by(step, as_traced(stacks))
  claim samples(result.0) + result.1.excluded == samples(stacks)
  claim every stack in result.0 { not stack.frames.is_empty() }

  var kept = List<Stack>(), effect = Effect {}, reshaper = Reshaper(step)
  for stack in stacks {
    invariant reshaper.step == step

    Reshaped { frames, calls } = reshaper.reshape(stack.frames)
    if frames.is_empty() {
      effect.excluded += stack.count
      continue
    }

    if frames != stack.frames { effect.moved += stack.count }
    captured = calls.map(at => stack.captured[at])
    prove captured == names_at(stack.captured, calls_left(step, stack.frames))
    kept.push(Stack { frames, count: stack.count, line: stack.line, captured })
  }

  (kept, effect)
}

// Each chain then runs from the function that was running out to its outermost caller. It's only
// for drawing, so it has no captured names.
pub fn upside_down(stacks: [Stack]) -> List<Stack> {
  claim as_traced(result)
    == as_traced(stacks).map(it => Traced { ..it, frames: it.frames.reversed(), captured: [] })
  claim samples(result) == samples(stacks)

  stacks.map(stack => Stack {
    frames: stack.frames.reversed(),
    count: stack.count,
    line: stack.line,
  })
}

spec fn samples(stacks: [Stack]) -> Int { stacks.sum(stack => stack.count) }

// A stack as a claim works it out, which can't be put in a Stack.
pub spec data Traced { frames: [Text], count: Int, line: Int, captured: [Text] }

pub spec fn as_traced(stacks: [Stack]) -> [Traced] {
  stacks.map(stack => Traced {
    frames: stack.frames,
    count: stack.count,
    line: stack.line,
    captured: stack.captured,
  })
}

// The capture's stacks that the steps keep, each with the chain that they give it.
pub spec fn traced(capture: [Stack], steps: [Step]) -> [Traced] {
  as_traced(capture)
    .map(it => Traced {
      ..it,
      frames: after_steps(steps, it.frames),
      captured: captured_names(steps, it.frames),
    })
    .filter(it => not it.frames.is_empty())
}

spec fn taken_through(step: Step, stacks: [Traced]) -> [Traced] {
  stacks
    .map(it => Traced {
      ..it,
      frames: after_step(step, it.frames),
      captured: names_at(it.captured, calls_left(step, it.frames)),
    })
    .filter(it => not it.frames.is_empty())
}

spec fn moved_by(step: Step, stacks: [Traced]) -> Int {
  stacks.sum(it => {
    after = after_step(step, it.frames)
    if after.is_empty() or after == it.frames { 0 } else { it.count }
  })
}

spec fn excluded_by(step: Step, stacks: [Traced]) -> Int {
  stacks.sum(it => if after_step(step, it.frames).is_empty() { it.count } else { 0 })
}

proof fn one_more_step(capture: [Stack], steps: [Step]) {
  require not steps.is_empty()
  claim traced(capture, steps)
    == taken_through(steps[steps.size - 1], traced(capture, steps[..steps.size - 1]))
}
