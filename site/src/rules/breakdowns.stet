// A function's three lists, each of which shares out its total: Called by, Time goes to and Made
// from.
import ./charges { called_by, calling, captured_as, charged_to, containing, running }
import ./costs { Appearances }
import ./replay { Replay, as_traced, replay, traced }
import ./stacks { Stack }
import ./steps { Step }

part proofs/breakdowns

// Shares out a function's total by who made its outermost call. None is for the top of the tree.
pub fn callers(stacks: [Stack], function: Text) -> Map<Text?, Int> {
  claim every caller: Text? {
    (result.get(caller) else 0) == called_by(stacks, function, caller)
  }

  claim result.values().sum() == containing(stacks, function)

  // Recursion never hides the real callers, and nobody is listed who made no call.
  claim every caller, count in result { caller != function and count > 0 }

  var found = Map<Text?, Int>()
  for stack in stacks {
    outermost = stack.frames.find(function) else continue
    found.get_or_insert(name_at(stack.frames, outermost - 1), 0) += stack.count
  }

  found
}

// Shares out a function's total by what its innermost call was calling. None is for its self time.
pub fn callees(stacks: [Stack], function: Text) -> Map<Text?, Int> {
  claim every callee: Text? {
    (result.get(callee) else 0) == calling(stacks, function, callee)
  }

  claim result.values().sum() == containing(stacks, function)
  claim every callee, count in result { callee != function and count > 0 }

  // "Its own code" agrees with the self time that's shown above it.
  claim (result.get(none) else 0) == running(stacks, function)

  var found = Map<Text?, Int>()
  for stack in stacks {
    innermost = stack.frames.find_last(function) else continue
    found.get_or_insert(name_at(stack.frames, innermost + 1), 0) += stack.count
  }

  found
}

// Shares out a function's total by the name that its outermost call had in the capture.
pub fn made_from(done: Replay, function: Text) -> Map<Text, Int> {
  claim every name: Text {
    (result.get(name) else 0) == captured_as(as_traced(done.stacks, done.captured), function, name)
  }

  claim result.values().sum() == containing(done.stacks, function)
  claim every _, count in result { count > 0 }

  var found = Map<Text, Int>()
  for at, stack in done.stacks {
    outermost = stack.frames.find(function) else continue
    found.get_or_insert(done.captured[at][outermost], 0) += stack.count
  }

  found
}

fn name_at(frames: [Text], at: Int) -> Text? { copy try frames.get(at) }
