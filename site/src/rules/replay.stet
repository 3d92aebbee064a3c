// Takes a capture through a list of steps, and accounts for every sample on the way.
import ./meaning { after_step, after_steps, calls_left, captured_names, names_at }
import ./stacks { Stack, are_in_line_order }
import ./steps { Reshaped, Reshaper, Step }

// How many samples a step moved, and how many it left with no place in the tree.
pub data Effect { moved: Int = 0, excluded: Int = 0 }

// `captured` has, for each of the stacks, the name that each of its frames had in the capture.
// `stackless` counts the samples that had no frames to begin with. Each step has an effect.
pub type Replay {
  pub readonly stacks: List<Stack>,
  pub readonly captured: List<List<Text>>,
  pub readonly stackless: Int,
  pub readonly effects: List<Effect>,
}
  claim names_each_frame(@captured, @stacks)

spec fn names_each_frame(captured: [List<Text>], stacks: [Stack]) -> Bool {
  captured.size == stacks.size
    and every at, stack in stacks { captured[at].size == stack.frames.size }
}

pub fn Replay.excluded(self) -> Int { @stackless + @effects.sum(effect => effect.excluded) }

// This always starts from the capture itself, so a step that's no longer listed leaves no trace.
pub fn replay(capture: [Stack], steps: [Step]) -> Replay {
  // Each stack that's kept has the chain that the steps give it, their captured names, and its own
  // count and line.
  claim as_traced(result.stacks, result.captured) == traced(capture, steps)
  claim if are_in_line_order(capture) { are_in_line_order(result.stacks) }

  // Each step is charged with just the samples that it moved or excluded.
  claim result.effects.size == steps.size
  claim every at, effect in result.effects {
    effect.moved == moved_by(steps[at], traced(capture, steps[..at]))
      and effect.excluded == excluded_by(steps[at], traced(capture, steps[..at]))
  }

  claim samples(result.stacks) + result.stackless + result.effects.sum(it => it.excluded)
    == samples(capture)
  claim result.stackless == samples(capture.filter(stack => stack.frames.is_empty()))
  claim every stack in result.stacks { not stack.frames.is_empty() }
  claim every effect in result.effects { effect.excluded >= 0 }

  stackless = capture.filter(stack => stack.frames.is_empty()).sum(stack => stack.count)
  var stacks = capture.filter(stack => not stack.frames.is_empty())
  var captured = stacks.map(stack => stack.frames), effects = List<Effect>()
  prove as_traced(stacks, captured) == stacks.map(it => Traced {
    frames: it.frames,
    count: it.count,
    line: it.line,
    captured: it.frames,
  })

  for at, step in steps {
    invariant as_traced(stacks, captured) == traced(capture, steps[..at])

    proof one_more_step(capture, steps[..at + 1])
    (kept, kept_names, effect) = apply(step, stacks, captured)
    (stacks, captured) = (kept, kept_names)
    effects.push(effect)
  }

  Replay { stacks, captured, stackless, effects }
}

// Returns the stacks that are left, their captured names, and what the step did.
fn apply(
  step: Step,
  stacks: [Stack],
  captured: [List<Text>],
) -> (List<Stack>, List<List<Text>>, Effect) {
  proved require names_each_frame(captured, stacks)
  spec before = as_traced(stacks, captured)
  claim as_traced(result.0, result.1) == taken_through(step, before)
  claim names_each_frame(result.1, result.0)
  claim if are_in_line_order(stacks) { are_in_line_order(result.0) }
  claim result.2.moved == moved_by(step, before)
  claim result.2.excluded == excluded_by(step, before)
  claim samples(result.0) + result.2.excluded == samples(stacks)
  claim every stack in result.0 { not stack.frames.is_empty() }

  var kept = List<Stack>(), kept_names = List<List<Text>>()
  var effect = Effect {}, reshaper = Reshaper(step)
  for at, stack in stacks {
    invariant reshaper.step == step
    invariant names_each_frame(kept_names, kept)
    invariant as_traced(kept, kept_names) == taken_through(step, before[..at])
    invariant effect.moved == moved_by(step, before[..at])
    invariant effect.excluded == excluded_by(step, before[..at])

    Reshaped { frames, calls } = reshaper.reshape(stack.frames)
    if frames.is_empty() {
      effect.excluded += stack.count
      continue
    }

    if frames != stack.frames { effect.moved += stack.count }
    names = calls.map(call => captured[at][call])
    prove names == names_at(captured[at], calls_left(step, stack.frames))
    kept.push(Stack { frames, count: stack.count, line: stack.line })
    kept_names.push(names)
  }

  (kept, kept_names, effect)
}

// Each chain then runs from the function that was running out to its outermost caller.
pub fn upside_down(stacks: [Stack]) -> List<Stack> {
  claim result.size == stacks.size and every at, stack in stacks {
    result[at].frames == stack.frames.reversed()
      and result[at].count == stack.count
      and result[at].line == stack.line
  }

  claim samples(result) == samples(stacks)

  stacks.map(stack => Stack {
    frames: stack.frames.reversed(),
    count: stack.count,
    line: stack.line,
  })
}

spec fn samples(stacks: [Stack]) -> Int { stacks.sum(stack => stack.count) }

// A stack as a claim works it out, which can't be put in a Stack.
pub spec data Traced { frames: [Text], count: Int, line: Int, captured: [Text] }

pub spec fn as_traced(stacks: [Stack], captured: [List<Text>]) -> [Traced] {
  range_list(0, stacks.size).map(at => Traced {
    frames: stacks[at].frames,
    count: stacks[at].count,
    line: stacks[at].line,
    captured: captured.get(at) else [],
  })
}

// The capture's stacks that the steps keep, each with the chain that they give it.
pub spec fn traced(capture: [Stack], steps: [Step]) -> [Traced] {
  capture
    .map(it => Traced {
      frames: after_steps(steps, it.frames),
      count: it.count,
      line: it.line,
      captured: captured_names(steps, it.frames),
    })
    .filter(it => not it.frames.is_empty())
}

spec fn taken_through(step: Step, stacks: [Traced]) -> [Traced] {
  stacks
    .map(it => Traced {
      ..it,
      frames: after_step(step, it.frames),
      captured: names_at(it.captured, calls_left(step, it.frames)),
    })
    .filter(it => not it.frames.is_empty())
}

spec fn moved_by(step: Step, stacks: [Traced]) -> Int {
  stacks.sum(it => {
    after = after_step(step, it.frames)
    if after.is_empty() or after == it.frames { 0 } else { it.count }
  })
}

spec fn excluded_by(step: Step, stacks: [Traced]) -> Int {
  stacks.sum(it => if after_step(step, it.frames).is_empty() { it.count } else { 0 })
}

proof fn one_more_step(capture: [Stack], steps: [Step]) {
  require not steps.is_empty()
  claim traced(capture, steps)
    == taken_through(steps[steps.size - 1], traced(capture, steps[..steps.size - 1]))
}
