// What each function costs, wherever it's called from.
import ./meaning { after_steps, captured_names }
import ./replay { Replay, Traced, as_traced, replay, traced }
import ./stacks { Stack }
import ./steps { Step }

// Each function's total, and which stacks it appears in. With that, the total of several functions
// needs no look at the frames, of which a large capture has millions.
//
// A function's number is its position in `totals`, and `lists` has its stacks' positions there.
pub type Appearances {
  pub readonly stacks: ProofOnly<List<Stack>>,
  pub readonly totals: Map<Text, Int>,
  lists: List<List<Size>>,
  counts: List<Int>,
}
  // A function's total has each sample that it appears in, once, however deeply it recurses there.
  claim every name: Text { (@totals.get(name) else 0) == containing(@stacks, name) }
  // So no function can ever seem to take more than all of the time.
  claim every _, total in @totals { total <= @stacks.sum(stack => stack.count) }
  // A function that isn't there isn't listed.
  claim every _, total in @totals { total > 0 }
  claim are_listed(@stacks, @totals, @lists)
  claim @counts.size == @stacks.size and every at, stack in @stacks { @counts[at] == stack.count }

// Each function's list has just the positions of the stacks that it's in.
spec fn are_listed(stacks: [Stack], totals: Map<Text, Int>, lists: [List<Size>]) -> Bool {
  lists.size == totals.size and every name: Text {
    every at: Size {
      is_listed(name, at, totals, lists) == (at < stacks.size and stacks[at].frames.has(name))
    }
  }
}

spec fn is_listed(name: Text, at: Size, totals: Map<Text, Int>, lists: [List<Size>]) -> Bool {
  totals.position(name) is some(number) and number < lists.size and lists[number].has(at)
}

pub fn Appearances.new(stacks: [Stack]) -> Appearances {
  claim result.stacks == stacks

  var totals = Map<Text, Int>(), lists = List<List<Size>>()
  for at, stack in stacks {
    invariant are_listed(stacks[..at], totals, lists)

    charge_once(edit totals, edit lists, stack, at)
  }

  Appearances { stacks: proof_only(stacks), totals, lists, counts: stacks.map(it => it.count) }
}

fn charge_once(edit totals: Map<Text, Int>, edit lists: List<List<Size>>, stack: Stack, at: Size) {
  proved require lists.size == totals.size and every _, total in totals { total > 0 }
  proved require every name: Text { not is_listed(name, at, totals, lists) }
  claim lists.size == totals.size and every _, total in totals { total > 0 }
  claim every name: Text {
    charge = if stack.frames.has(name) { stack.count } else { 0 }
    (totals.get(name) else 0) == ((old totals).get(name) else 0) + charge
  }

  claim every name: Text {
    every it: Size {
      is_listed(name, it, totals, lists)
        == (is_listed(name, it, old totals, old lists) or (it == at and stack.frames.has(name)))
    }
  }

  for depth, frame in stack.frames {
    invariant lists.size == totals.size and every _, total in totals { total > 0 }
    invariant every name: Text {
      charge = if stack.frames[..depth].has(name) { stack.count } else { 0 }
      (totals.get(name) else 0) == ((old totals).get(name) else 0) + charge
    }

    invariant every name: Text {
      every it: Size {
        is_listed(name, it, totals, lists)
          == (is_listed(name, it, old totals, old lists)
            or (it == at and stack.frames[..depth].has(name)))
      }
    }

    invariant every name in stack.frames[..depth] {
      totals.position(name) is some(number) and lists[number].last() == at
    }

    number = totals.position_or_insert(frame, 0)
    if number == lists.size { lists.push([]) }
    if lists[number].last() == at { continue }

    lists[number].push(at)
    totals.value_at(number) += stack.count
  }
}

// The total of several functions has each sample once too, even if one of them calls another. They
// go by number, since looking up 100,000 names would hold up typing.
pub fn Appearances.total_of(self, numbers: [Int?]) -> Int {
  claim result
    == @stacks.sum(stack => if has_numbered(stack, @totals, numbers) { stack.count } else { 0 })

  var is_charged = List.filled(@counts.size, false)
  for done, number in numbers {
    invariant is_charged.size == @stacks.size
    invariant every at, stack in @stacks {
      is_charged[at] == has_numbered(stack, @totals, numbers[..done])
    }

    mark(edit is_charged, @lists[number else continue])
  }

  var total = 0
  for at, count in @counts {
    invariant total == @stacks[..at].sum(stack => if has_numbered(stack, @totals, numbers) {
      stack.count
    } else {
      0
    })

    if is_charged[at] { total += count }
  }

  total
}

fn mark(edit marks: List<Bool>, positions: [Size]) {
  claim marks.size == (old marks).size
  claim every at: Size {
    if at < marks.size { marks[at] == ((old marks)[at] or positions.has(at)) }
  }

  for at in positions { marks[at] = true }
}

spec fn has_numbered(stack: Stack, totals: Map<Text, Int>, numbers: [Int?]) -> Bool {
  any number in numbers {
    number is some(it) and 0 <= it < totals.size and stack.frames.has(totals.key_at(it))
  }
}

// A function's self time has the samples in which it was the one running.
pub fn self_times(stacks: [Stack]) -> Map<Text, Int> {
  claim every name: Text { (result.get(name) else 0) == running(stacks, name) }

  var found = Map<Text, Int>()
  for i, stack in stacks {
    invariant every name: Text { (found.get(name) else 0) == running(stacks[..i], name) }

    if stack.frames.last() is some(name) { found.get_or_insert(name, 0) += stack.count }
  }

  found
}

// Shares out a function's total by who made its outermost call. None is for the top of the tree.
pub fn callers(stacks: [Stack], function: Text) -> Map<Text?, Int> {
  claim every caller: Text? {
    (result.get(caller) else 0) == called_by(stacks, function, caller)
  }

  claim result.values().sum() == containing(stacks, function)

  // Recursion never hides the real callers, and nobody is listed who made no call.
  claim every caller, count in result { caller != function and count > 0 }

  var found = Map<Text?, Int>()
  for stack in stacks {
    outermost = stack.frames.find(function) else continue
    found.get_or_insert(name_at(stack.frames, outermost - 1), 0) += stack.count
  }

  found
}

// Shares out a function's total by what its innermost call was calling. None is for its self time.
pub fn callees(stacks: [Stack], function: Text) -> Map<Text?, Int> {
  claim every callee: Text? {
    (result.get(callee) else 0) == calling(stacks, function, callee)
  }

  claim result.values().sum() == containing(stacks, function)
  claim every callee, count in result { callee != function and count > 0 }

  // "Its own code" agrees with the self time that's shown above it.
  claim (result.get(none) else 0) == running(stacks, function)

  var found = Map<Text?, Int>()
  for stack in stacks {
    innermost = stack.frames.find_last(function) else continue
    found.get_or_insert(name_at(stack.frames, innermost + 1), 0) += stack.count
  }

  found
}

// Shares out a function's total by the name that its outermost call had in the capture.
pub fn made_from(done: Replay, function: Text) -> Map<Text, Int> {
  claim every name: Text {
    (result.get(name) else 0) == captured_as(as_traced(done.stacks, done.captured), function, name)
  }

  claim result.values().sum() == containing(done.stacks, function)
  claim every _, count in result { count > 0 }

  var found = Map<Text, Int>()
  for at, stack in done.stacks {
    outermost = stack.frames.find(function) else continue
    found.get_or_insert(done.captured[at][outermost], 0) += stack.count
  }

  found
}

fn name_at(frames: [Text], at: Int) -> Text? { copy try frames.get(at) }

// The page's second rule, from the capture on: after any steps, a function's total has each of the
// capture's samples once if it's still on that sample's chain.
pub proof fn a_function_is_charged_once(capture: [Stack], steps: [Step], name: Text) {
  claim if replay(capture, steps) returns done {
    if Appearances(done.stacks) returns found {
      (found.totals.get(name) else 0)
        == capture.sum(stack => if after_steps(steps, stack.frames).has(name) {
          stack.count
        } else {
          0
        })
    }
  }

  if replay(capture, steps) returns done {
    prove containing(done.stacks, name)
      == as_traced(done.stacks, done.captured)
        .sum(it => if it.frames.has(name) { it.count } else { 0 })
    prove traced(capture, steps).sum(it => if it.frames.has(name) { it.count } else { 0 })
      == capture.sum(stack => if after_steps(steps, stack.frames).has(name) {
        stack.count
      } else {
        0
      })
  }
}

// From the capture on: after any steps, a function's Made from list adds up to its total, and each
// name in it has just the samples whose outermost call had that name.
pub proof fn made_from_shares_out_the_total(
  capture: [Stack],
  steps: [Step],
  function: Text,
  name: Text,
) {
  claim if replay(capture, steps) returns done {
    if made_from(done, function) returns found {
      (if Appearances(done.stacks) returns all {
        found.values().sum() == (all.totals.get(function) else 0)
      }) and (found.get(name) else 0) == charged_to(name, function, capture, steps)
    }
  }

  if replay(capture, steps) returns _ {
    prove captured_as(traced(capture, steps), function, name)
      == charged_to(name, function, capture, steps)
  }
}

spec fn charged_to(name: Text, function: Text, capture: [Stack], steps: [Step]) -> Int {
  capture.sum(stack => {
    (chain, captured) = (after_steps(steps, stack.frames), captured_names(steps, stack.frames))
    if was_named(chain, captured, function, name) { stack.count } else { 0 }
  })
}

spec fn captured_as(stacks: [Traced], function: Text, name: Text) -> Int {
  stacks.sum(it => if was_named(it.frames, it.captured, function, name) { it.count } else { 0 })
}

spec fn was_named(frames: [Text], captured: [Text], function: Text, name: Text) -> Bool {
  frames.find(function) is some(outermost) and captured.get(outermost) == name
}

pub spec fn containing(stacks: [Stack], name: Text) -> Int {
  stacks.sum(stack => if stack.frames.has(name) { stack.count } else { 0 })
}

pub spec fn containing_any(stacks: [Stack], names: [Text]) -> Int {
  stacks.sum(stack => if names.any(name => stack.frames.has(name)) { stack.count } else { 0 })
}

pub spec fn running_any(stacks: [Stack], names: [Text]) -> Int {
  stacks.sum(stack => if stack.frames.last() is some(name) and names.has(name) {
    stack.count
  } else {
    0
  })
}

pub proof fn one_is_within_all(stacks: [Stack], names: [Text], name: Text) {
  require names.has(name)
  claim containing(stacks, name) <= containing_any(stacks, names)
}

// Only one function is running in a sample, so self times add up.
pub proof fn self_times_add_up(stacks: [Stack], names: [Text]) {
  require names.all_distinct(name => name)
  claim names.sum(name => running(stacks, name)) == running_any(stacks, names)

  if not names.is_empty() { self_times_add_up(stacks, names[..names.size - 1]) }
}

pub spec fn running(stacks: [Stack], name: Text) -> Int {
  stacks.sum(stack => if stack.frames.last() == name { stack.count } else { 0 })
}

spec fn called_by(stacks: [Stack], function: Text, caller: Text?) -> Int {
  stacks.sum(stack => if is_first_called_by(stack.frames, function, caller) {
    stack.count
  } else {
    0
  })
}

spec fn calling(stacks: [Stack], function: Text, callee: Text?) -> Int {
  stacks.sum(stack => if last_calls(stack.frames, function, callee) { stack.count } else { 0 })
}

spec fn is_first_called_by(frames: [Text], function: Text, caller: Text?) -> Bool {
  any at, frame in frames {
    frame == function and not frames[..at].has(function) and frames[..at].last() == caller
  }
}

spec fn last_calls(frames: [Text], function: Text, callee: Text?) -> Bool {
  any at, frame in frames {
    frame == function and not frames[at + 1..].has(function) and frames[at + 1..].first() == callee
  }
}
