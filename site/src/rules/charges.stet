// What a function is charged with, for claims to refer to. Like meaning.stet, none of this runs,
// and it calls none of the code that it judges.
import ./meaning { after_steps, captured_names }
import ./replay { Traced }
import ./stacks { Stack }
import ./steps { Step }

pub spec fn containing(stacks: [Stack], name: Text) -> Int {
  stacks.sum(stack => if stack.frames.has(name) { stack.count } else { 0 })
}

pub spec fn containing_any(stacks: [Stack], names: [Text]) -> Int {
  stacks.sum(stack => if names.any(name => stack.frames.has(name)) { stack.count } else { 0 })
}

pub spec fn running(stacks: [Stack], name: Text) -> Int {
  stacks.sum(stack => if stack.frames.last() == name { stack.count } else { 0 })
}

pub spec fn running_any(stacks: [Stack], names: [Text]) -> Int {
  stacks.sum(stack => if stack.frames.last() is some(name) and names.has(name) {
    stack.count
  } else {
    0
  })
}

pub spec fn called_by(stacks: [Stack], function: Text, caller: Text?) -> Int {
  stacks.sum(stack => if is_first_called_by(stack.frames, function, caller) {
    stack.count
  } else {
    0
  })
}

pub spec fn calling(stacks: [Stack], function: Text, callee: Text?) -> Int {
  stacks.sum(stack => if last_calls(stack.frames, function, callee) { stack.count } else { 0 })
}

spec fn is_first_called_by(frames: [Text], function: Text, caller: Text?) -> Bool {
  any at, frame in frames {
    frame == function and not frames[..at].has(function) and frames[..at].last() == caller
  }
}

spec fn last_calls(frames: [Text], function: Text, callee: Text?) -> Bool {
  any at, frame in frames {
    frame == function and not frames[at + 1..].has(function) and frames[at + 1..].first() == callee
  }
}

pub spec fn charged_to(name: Text, function: Text, capture: [Stack], steps: [Step]) -> Int {
  capture.sum(stack => {
    (chain, captured) = (after_steps(steps, stack.frames), captured_names(steps, stack.frames))
    if was_named(chain, captured, function, name) { stack.count } else { 0 }
  })
}

pub spec fn captured_as(stacks: [Traced], function: Text, name: Text) -> Int {
  stacks.sum(it => if was_named(it.frames, it.captured, function, name) { it.count } else { 0 })
}

spec fn was_named(frames: [Text], captured: [Text], function: Text, name: Text) -> Bool {
  frames.find(function) is some(outermost) and captured.get(outermost) == name
}
