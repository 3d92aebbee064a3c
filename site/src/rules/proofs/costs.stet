part of costs

// The page's second rule, from the capture on: after any steps, a function's total has each of the
// capture's samples once if it's still on that sample's chain.
pub proof fn a_function_is_charged_once(capture: [Stack], steps: [Step], name: Text) {
  claim if replay(capture, steps) returns done {
    if Appearances(done.stacks) returns found {
      (found.totals.get(name) else 0)
        == capture.sum(stack => if after_steps(steps, stack.frames).has(name) {
          stack.count
        } else {
          0
        })
    }
  }

  if replay(capture, steps) returns done {
    prove containing(done.stacks, name)
      == as_traced(done.stacks, done.captured)
        .sum(it => if it.frames.has(name) { it.count } else { 0 })
    prove traced(capture, steps).sum(it => if it.frames.has(name) { it.count } else { 0 })
      == capture.sum(stack => if after_steps(steps, stack.frames).has(name) {
        stack.count
      } else {
        0
      })
  }
}

// Each function's list has just the positions of the stacks that it's in.
spec fn are_listed(stacks: [Stack], totals: Map<Text, Int>, lists: [List<Size>]) -> Bool {
  lists.size == totals.size and every name: Text {
    every at: Size {
      is_listed(name, at, totals, lists) == (at < stacks.size and stacks[at].frames.has(name))
    }
  }
}

spec fn is_listed(name: Text, at: Size, totals: Map<Text, Int>, lists: [List<Size>]) -> Bool {
  totals.position(name) is some(number) and number < lists.size and lists[number].has(at)
}

spec fn has_numbered(stack: Stack, totals: Map<Text, Int>, numbers: [Int?]) -> Bool {
  any number in numbers {
    number is some(it) and 0 <= it < totals.size and stack.frames.has(totals.key_at(it))
  }
}
