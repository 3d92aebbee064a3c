// What the steps mean, for claims to refer to. None of this runs, and it calls none of the code
// that it judges. It takes on trust what a name is trimmed to, and whether it matches a pattern.
import ./patterns
import ./steps { Step }
import ./trimming

// Where a list of steps puts a sample, taken in order. No frames means that it's excluded.
pub spec fn after_steps(steps: [Step], frames: [Text]) -> [Text] {
  last = steps.last() else return frames
  after_step(last, after_steps(steps[..steps.size - 1], frames))
}

pub spec fn after_step(step: Step, frames: [Text]) -> [Text] {
  // A sample that's excluded never comes back.
  claim if frames.is_empty() { result.is_empty() }

  match step {
    :dissolve(function) => frames.filter(frame => frame != function)
    :collapse(library) => collapsed(frames, library)
    :fold(function) => folded(frames, function)
    :fold_all => all_folded(frames)
    :hoist(function) => frames[outermost_call(frames, function)..]
    :absorb(function) => frames[..min(outermost_call(frames, function) + 1, frames.size)]
    :exclude(function) => if frames.has(function) { [] } else { frames }
    :trim_offsets | :trim_names | :merge(_, _) => frames.map(frame => renamed(step, frame))
  }
}

pub spec fn renamed(step: Step, name: Text) -> Text {
  // Only a proof can make up a name that's too long to pass to code.
  if name.size > Size.max_items() { return name }

  match step {
    :collapse(library) if name.starts_with(library) => "{library}*"
    :trim_offsets => trimming.trim_offsets(name)
    :trim_names => trimming.trim_names(name)
    :merge(pattern, merged) if patterns.matches(pattern, name) => merged
    else => name
  }
}

// For each frame that the steps leave, the name that it had in the capture.
pub spec fn captured_names(steps: [Step], frames: [Text]) -> [Text] {
  last = steps.last() else return frames
  earlier = steps[..steps.size - 1]
  names_at(captured_names(earlier, frames), calls_left(last, after_steps(earlier, frames)))
}

// The positions of the calls that a step leaves. Where several become one, that's the outermost.
pub spec fn calls_left(step: Step, frames: [Text]) -> [Int] {
  all = range_list(0, frames.size)
  match step {
    :dissolve(function) => all.filter(at => frames.get(at) != function)
    :collapse(library) =>
      all.filter(at => not (is_in(frames, at, library) and is_in(frames, at - 1, library)))
    :fold(function) => {
      innermost = frames.find_last_where(frame => frame == function) else return all
      all[..outermost_call(frames, function) + 1] + all[innermost + 1..]
    }
    :fold_all => left_by_folding(frames)
    :hoist(function) => all[outermost_call(frames, function)..]
    :absorb(function) => all[..min(outermost_call(frames, function) + 1, frames.size)]
    :exclude(function) => if frames.has(function) { [] } else { all }
    :trim_offsets | :trim_names | :merge(_, _) => all
  }
}

pub spec fn is_in(frames: [Text], at: Int, library: Text) -> Bool {
  frames.get(at) is some(frame) and frame.starts_with(library)
}

// A call that cuts the chain back leaves the earlier call in its place.
pub spec fn left_by_folding(frames: [Text]) -> [Int] {
  if frames.is_empty() { return [] }
  left = left_by_folding(frames[..frames.size - 1]) + [frames.size - 1]
  left[..min(all_folded(frames).size, left.size)]
}

// The names at these positions.
pub spec fn names_at(names: [Text], calls: [Int]) -> [Text] {
  calls.map(at => names.get(at) else "")
}

// A function that isn't there is past the end.
spec fn outermost_call(frames: [Text], function: Text) -> Int {
  frames.find(function) else frames.size
}

// A call into the library is shown under the library's name, and a call within it isn't shown.
pub spec fn collapsed(frames: [Text], library: Text) -> [Text] {
  running = frames.last() else return []
  callers = frames[..frames.size - 1]
  if not running.starts_with(library) { return collapsed(callers, library) + [running] }

  is_within = callers.last() is some(caller) and caller.starts_with(library)
  collapsed(callers, library) + if is_within { [] } else { ["{library}*"] }
}

// The library shows only under its own name, and never calls itself.
pub spec fn is_fully_collapsed(chain: [Text], library: Text) -> Bool {
  every at, frame in chain {
    not frame.starts_with(library)
      or (frame == "{library}*" and (at == 0 or not chain[at - 1].starts_with(library)))
  }
}

// What's below the outermost call goes, down to the innermost.
spec fn folded(frames: [Text], function: Text) -> [Text] {
  innermost = frames.find_last_where(frame => frame == function) else return frames
  frames[..outermost_call(frames, function) + 1] + frames[innermost + 1..]
}

// The calls are taken from the outermost in, and each is added to the chain so far.
pub spec fn all_folded(frames: [Text]) -> [Text] {
  running = frames.last() else return []
  chain = all_folded(frames[..frames.size - 1])
  if chain.find_last_where(frame => frame == running) is some(at)
      and has_nothing_new_below(chain, at) {
    chain[..at + 1]
  } else {
    chain + [running]
  }
}

// Each function below this frame is above it too, so cutting the chain there loses none.
pub spec fn has_nothing_new_below(chain: [Text], at: Int) -> Bool {
  require 0 <= at < chain.size

  every below in at + 1..chain.size { chain[..at].has(chain[below]) }
}

// Between any two calls of a function, another function is called for the first time.
pub spec fn is_fully_folded(chain: [Text]) -> Bool {
  every later in 0..chain.size {
    every earlier in 0..later {
      chain[earlier] != chain[later]
        or any between in earlier + 1..later { not chain[..between].has(chain[between]) }
    }
  }
}

// Some run of calls comes twice in a row.
pub spec fn has_repeating_cycle(chain: [Text]) -> Bool {
  any second in 1..chain.size {
    any length in 1..=min(second, chain.size - second) {
      chain[second - length..second] == chain[second..second + length]
    }
  }
}

pub spec fn has_no_recursion(chain: [Text]) -> Bool { chain.all_distinct(frame => frame) }

// Wherever the chain shows one function calling another, the original has that call too.
pub spec fn has_only_calls_of(chain: [Text], original: [Text]) -> Bool {
  every at in 1..chain.size { has_call(original, chain[at - 1], chain[at]) }
}

spec fn has_call(chain: [Text], caller: Text, callee: Text) -> Bool {
  any at in 1..chain.size { chain[at - 1] == caller and chain[at] == callee }
}
