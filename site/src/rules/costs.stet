// What each function costs, wherever it's called from.
import ./stacks { Stack }

// A function's total has each sample that it appears in, once, however deeply it recurses there.
pub fn totals(stacks: [Stack]) -> Map<Text, Int> {
  claim every name: Text { (result.get(name) else 0) == containing(stacks, name) }

  // So no function can ever seem to take more than all of the time.
  claim every _, total in result { total <= stacks.sum(stack => stack.count) }

  var found = Map<Text, Int>()
  for stack in stacks { charge_once(edit found, stack) }

  found
}

fn charge_once(edit found: Map<Text, Int>, stack: Stack) {
  claim every name: Text {
    charge = if stack.frames.has(name) { stack.count } else { 0 }
    (found.get(name) else 0) == ((old found).get(name) else 0) + charge
  }

  for name in Set.of(stack.frames) { found.get_or_insert(name, 0) += stack.count }
}

// A function's self time has the samples in which it was the one running.
pub fn self_times(stacks: [Stack]) -> Map<Text, Int> {
  claim every name: Text { (result.get(name) else 0) == running(stacks, name) }

  var found = Map<Text, Int>()
  for i, stack in stacks {
    invariant every name: Text { (found.get(name) else 0) == running(stacks[..i], name) }

    if stack.frames.last() is some(name) { found.get_or_insert(name, 0) += stack.count }
  }

  found
}

// Shares out a function's total by who made its outermost call. None is for the top of the tree.
pub fn callers(stacks: [Stack], function: Text) -> Map<Text?, Int> {
  claim result.values().sum() == containing(stacks, function)

  var found = Map<Text?, Int>()
  for stack in stacks {
    outermost = stack.frames.find(function) else continue
    found.get_or_insert(name_at(stack.frames, outermost - 1), 0) += stack.count
  }

  found
}

// Shares out a function's total by what its innermost call was calling. None is for its self time.
pub fn callees(stacks: [Stack], function: Text) -> Map<Text?, Int> {
  claim result.values().sum() == containing(stacks, function)

  var found = Map<Text?, Int>()
  for stack in stacks {
    innermost = stack.frames.find_last(function) else continue
    found.get_or_insert(name_at(stack.frames, innermost + 1), 0) += stack.count
  }

  found
}

fn name_at(frames: [Text], at: Int) -> Text? { copy try frames.get(at) }

spec fn containing(stacks: [Stack], name: Text) -> Int {
  stacks.sum(stack => if stack.frames.has(name) { stack.count } else { 0 })
}

spec fn running(stacks: [Stack], name: Text) -> Int {
  stacks.sum(stack => if stack.frames.last() == name { stack.count } else { 0 })
}
