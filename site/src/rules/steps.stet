// What each kind of step does to one chain of calls.
//
// A step names its function or library by text and never by a place in a tree, so it means the same
// thing in any capture, and whatever steps come before it.
import json { Json }
import ./meaning

// A library is the prefix that its functions' names share, such as "physx!" or "std::".
pub table Step             | verb: Str  | purpose: Str {
  dissolve(function: Text) | "Dissolve" | "Give its time and its callees to its callers"
  collapse(library: Text)  | "Collapse" | "Make each visit to the library one frame"
  fold(function: Text)     | "Fold"     | "Merge nested calls to it, and drop what's between"
  fold_all                 | "Fold"     | "Merge calls that repeat, and keep every total"
  hoist(function: Text)    | "Hoist"    | "Gather all its calls at the top, and exclude the rest"
  absorb(function: Text)   | "Absorb"   | "Count all that it calls as its own time"
  exclude(function: Text)  | "Exclude"  | "Leave out each sample that it's in"
}

pub Step is Json

// What the verb acts on, as a person reads it.
pub fn Step.target(self) -> Text {
  match self {
    :dissolve(name) | :fold(name) | :hoist(name) | :absorb(name) | :exclude(name) => name
    :collapse(library) => collapsed_name(library)
    :fold_all => "all recursion"
  }
}

pub fn Step.title(self) -> Text { "{@verb} {@target()}" }

// Returns no frames if the step leaves the sample with nowhere to be in the tree.
pub fn Step.reshape(self, frames: [Text]) -> List<Text> {
  claim result == meaning.after_step(self, frames)

  // These only tidy the tree, so they must never cost it a sample.
  claim if self is :collapse(_) | :fold(_) | :fold_all | :absorb(_) {
    result.is_empty() == frames.is_empty()
  }

  claim if self is :hoist(function) { result.is_empty() == not frames.has(function) }
  claim if self is :fold_all {
    result.last() == frames.last() and every name: Text { result.has(name) == frames.has(name) }
  }

  // Folding leaves no cycle that repeats, spares a chain with no recursion, and makes up no call.
  claim if self is :fold_all { not meaning.has_repeating_cycle(result) }
  claim if self is :fold_all and meaning.has_no_recursion(frames) { result == frames }
  claim if self is :fold(_) | :fold_all { meaning.has_only_calls_of(result, frames) }

  match self {
    :dissolve(function) => dissolve(frames, function)
    :collapse(library) => collapse(frames, library)
    :fold(function) => fold(frames, function)
    :fold_all => fold_all(frames)
    :hoist(function) => hoist(frames, function)
    :absorb(function) => absorb(frames, function)
    :exclude(function) => exclude(frames, function)
  }
}

// The function's callees, and its own time, go to its caller.
fn dissolve(frames: [Text], function: Text) -> List<Text> {
  claim not result.has(function)
  claim every frame in frames { frame == function or result.has(frame) }

  frames.filter(frame => frame != function)
}

// Each run of the library's frames becomes one. What the library calls back stays in view.
fn collapse(frames: [Text], library: Text) -> List<Text> {
  claim result == meaning.collapsed(frames, library)
  claim result.filter(it => not it.starts_with(library))
    == frames.filter(it => not it.starts_with(library))
  claim every frame in result {
    not frame.starts_with(library) or frame == collapsed_name(library)
  }

  claim result.is_empty() == frames.is_empty()

  // It collapses all that it can, and nothing else.
  claim meaning.is_fully_collapsed(result, library)
  claim if meaning.is_fully_collapsed(frames, library) { result == frames }

  var kept = List<Text>(), was_inside = false
  for frame in frames {
    is_inside = frame.starts_with(library)
    if not is_inside {
      kept.push(frame)
    } else if not was_inside {
      kept.push(collapsed_name(library))
    }

    was_inside = is_inside
  }

  kept
}

pub fn collapsed_name(library: Str) -> Text { "{library}*" }

// The outermost call takes over the innermost one's callees, and whatever lay between them goes.
fn fold(frames: [Text], function: Text) -> List<Text> {
  claim result.has(function) == frames.has(function)
  claim result.find(function) == result.find_last(function)
  claim result.first() == frames.first() and result.last() == frames.last()

  outermost = frames.find(function) else return frames.list()
  innermost = frames.find_last(function) else return frames.list()
  frames[..outermost].list() + frames[innermost..].list()
}

// When a function is entered again, the chain goes back to its last call, unless that would lose a
// function. A wrapper that's used at two levels looks like recursion, and nobody asked for what
// lies between those levels to vanish.
fn fold_all(frames: [Text]) -> List<Text> {
  claim result == meaning.all_folded(frames)

  // No function's total or self time changes.
  claim every name: Text { result.has(name) == frames.has(name) }
  claim result.first() == frames.first() and result.last() == frames.last()
  claim every at in 1..result.size { result[at - 1] != result[at] }

  // It folds all that it can, and nothing else.
  claim meaning.is_fully_folded(result)
  claim if meaning.is_fully_folded(frames) { result == frames }
  claim meaning.has_only_calls_of(result, frames)

  var kept = List<Text>()
  for frame in frames {
    if kept.find_last(frame) is some(at) and kept[at + 1..].all(name => kept[..at].has(name)) {
      kept.truncate(at + 1)
    } else {
      kept.push(frame)
    }
  }

  kept
}

// The chain starts at the function's outermost call, so that all its calls meet at one root.
fn hoist(frames: [Text], function: Text) -> List<Text> {
  claim result.is_empty() == not frames.has(function)
  claim result.is_empty() or (result[0] == function and frames.ends_with(result))
  claim not frames[..frames.size - result.size].has(function)

  outermost = frames.find(function) else return []
  frames[outermost..].list()
}

// The chain ends at the function's outermost call, so that its callees' time becomes its own.
fn absorb(frames: [Text], function: Text) -> List<Text> {
  claim frames.starts_with(result)
  claim if frames.has(function) {
    result.find(function) == result.size - 1
  } else {
    result == frames
  }

  outermost = frames.find(function) else return frames.list()
  frames[..outermost + 1].list()
}

fn exclude(frames: [Text], function: Text) -> List<Text> {
  claim if frames.has(function) { result.is_empty() } else { result == frames }

  if frames.has(function) { [] } else { frames.list() }
}

// The page leaves out a step that's the same as the last, which must make no difference to the
// tree.
pub proof fn twice_is_the_same_as_once(step: Step, frames: [Text]) {
  claim if step.reshape(frames) returns once {
    if step.reshape(once) returns twice { twice == once }
  }
}
