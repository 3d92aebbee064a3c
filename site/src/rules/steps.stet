// What each kind of step does to one chain of calls.
//
// A step names its function or library by text and never by a place in a tree, so it means the same
// thing in any capture, and whatever steps come before it.
import json { Json }
import ./meaning { picked }
import ./patterns
import ./trimming

// A library is the prefix that its functions' names share, such as "physx!" or "std::".
pub table Step                     | verb: Str  | purpose: Str {
  dissolve(function: Text)         | "Dissolve" | "Give its time and its callees to its callers"
  collapse(library: Text)          | "Collapse" | "Make each visit to the library one frame"
  fold(function: Text)             | "Fold"     | "Merge nested calls to it, and drop what's between"
  fold_all                         | "Fold"     | "Merge calls that repeat, and keep every total"
  hoist(function: Text)            | "Hoist"    | "Gather all its calls at the top, and exclude the rest"
  absorb(function: Text)           | "Absorb"   | "Count all that it calls as its own time"
  exclude(function: Text)          | "Exclude"  | "Leave out each sample that it's in"
  trim_offsets                     | "Trim"     | "Drop each name's offset, and any note of a clone"
  trim_names                       | "Trim"     | "Drop offsets, template arguments and parameters"
  merge(pattern: Text, name: Text) | "Merge"    | "Give one name to all that match, with * for anything"
}

pub Step is Json

// What the verb acts on, as a person reads it.
pub fn Step.target(self) -> Text {
  match self {
    :dissolve(name) | :fold(name) | :hoist(name) | :absorb(name) | :exclude(name) => name
    :collapse(library) => collapsed_name(library)
    :fold_all => "all recursion"
    :trim_offsets => "offsets"
    :trim_names => "names"
    :merge(pattern, name) => "{pattern} into {name}"
  }
}

pub fn Step.title(self) -> Text { "{@verb} {@target()}" }

// Returns no frames if the step leaves the sample with nowhere to be in the tree.
pub fn Step.reshape(self, frames: [Text]) -> List<Text> {
  claim result == meaning.after_step(self, frames)

  // These only tidy the tree, so they must never cost it a sample.
  claim if self is :collapse(_) | :fold(_) | :fold_all | :absorb(_) {
    result.is_empty() == frames.is_empty()
  }

  claim if self is :hoist(function) { result.is_empty() == not frames.has(function) }
  claim if self is :fold_all {
    result.last() == frames.last() and every name: Text { result.has(name) == frames.has(name) }
  }

  // Folding leaves no cycle that repeats, spares a chain with no recursion, and makes up no call.
  claim if self is :fold_all { not meaning.has_repeating_cycle(result) }
  claim if self is :fold_all and meaning.has_no_recursion(frames) { result == frames }
  claim if self is :fold(_) | :fold_all { meaning.has_only_calls_of(result, frames) }

  // Renaming changes only names, so it excludes no sample and every call stays where it was.
  claim if self is :trim_offsets | :trim_names | :merge(_, _) {
    result.size == frames.size and every at, frame in frames { result[at] == @rename(frame) }
  }

  @calls_left(frames).map(at => @rename(frames[at]))
}

// Returns the positions of the frames that stay. Where several become one, the outermost stays.
pub fn Step.calls_left(self, frames: [Text]) -> List<Size> {
  claim result == meaning.calls_left(self, frames)

  match self {
    :dissolve(function) => dissolve(frames, function)
    :collapse(library) => collapse(frames, library)
    :fold(function) => fold(frames, function)
    :fold_all => fold_all(frames)
    :hoist(function) => hoist(frames, function)
    :absorb(function) => absorb(frames, function)
    :exclude(function) => exclude(frames, function)
    :trim_offsets | :trim_names | :merge(_, _) => positions(0, frames.size)
  }
}

fn Step.rename(self, name: Text) -> Text {
  match self {
    :collapse(library) if name.starts_with(library) => collapsed_name(library)
    :trim_offsets => trimming.trim_offsets(name)
    :trim_names => trimming.trim_names(name)
    :merge(pattern, merged) if patterns.matches(pattern, name) => merged
    else => name
  }
}

// Trimming is slow, and a capture has far fewer names than frames, so this trims each name once.
pub type Renamer { pub readonly step: Step, trimmed: Map<Text, Text> = Map() }
  claim every name, renamed in @trimmed { renamed == @step.rename(name) }

pub fn Renamer.new(step: Step) -> Renamer { Renamer { step } }

pub fn Renamer.rename(edit self, name: Text) -> Text {
  claim result == @step.rename(name) and @step == old @step

  if @step is not :trim_offsets | :trim_names { return @step.rename(name) }
  if @trimmed.get(name) is some(known) { return known }

  renamed = @step.rename(name)
  @trimmed[name] = renamed
  renamed
}

// The function's callees, and its own time, go to its caller.
fn dissolve(frames: [Text], function: Text) -> List<Size> {
  spec chain = picked(frames, result)
  claim not chain.has(function)
  claim every frame in frames { frame == function or chain.has(frame) }

  positions(0, frames.size).filter(at => frames[at] != function)
}

// Each run of the library's frames becomes one. What the library calls back stays in view.
fn collapse(frames: [Text], library: Text) -> List<Size> {
  spec chain = picked(frames, result)
    .map(it => if it.starts_with(library) { collapsed_name(library) } else { it })
  claim chain == meaning.collapsed(frames, library)
  claim chain.filter(it => not it.starts_with(library))
    == frames.filter(it => not it.starts_with(library))
  claim every frame in chain {
    not frame.starts_with(library) or frame == collapsed_name(library)
  }

  claim chain.is_empty() == frames.is_empty()

  // It collapses all that it can, and nothing else.
  claim meaning.is_fully_collapsed(chain, library)
  claim if meaning.is_fully_collapsed(frames, library) { chain == frames }

  var left = List<Size>(), was_inside = false
  for at, frame in frames {
    is_inside = frame.starts_with(library)
    if not (is_inside and was_inside) { left.push(at) }
    was_inside = is_inside
  }

  left
}

pub fn collapsed_name(library: Str) -> Text { "{library}*" }

// The outermost call takes over the innermost one's callees, and whatever lay between them goes.
fn fold(frames: [Text], function: Text) -> List<Size> {
  spec chain = picked(frames, result)
  claim chain.has(function) == frames.has(function)
  claim chain.find(function) == chain.find_last(function)
  claim chain.first() == frames.first() and chain.last() == frames.last()

  outermost = frames.find(function) else return positions(0, frames.size)
  innermost = frames.find_last(function) else return positions(0, frames.size)
  positions(0, outermost + 1) + positions(innermost + 1, frames.size)
}

// When a function is entered again, the chain goes back to its last call, unless that would lose a
// function. A wrapper that's used at two levels looks like recursion, and nobody asked for what
// lies between those levels to vanish.
fn fold_all(frames: [Text]) -> List<Size> {
  spec chain = picked(frames, result)
  claim chain == meaning.all_folded(frames)

  // No function's total or self time changes.
  claim every name: Text { chain.has(name) == frames.has(name) }
  claim chain.first() == frames.first() and chain.last() == frames.last()
  claim every at in 1..chain.size { chain[at - 1] != chain[at] }

  // It folds all that it can, and nothing else.
  claim meaning.is_fully_folded(chain)
  claim if meaning.is_fully_folded(frames) { chain == frames }
  claim meaning.has_only_calls_of(chain, frames)

  var kept = List<Text>(), left = List<Size>()
  for position, frame in frames {
    if kept.find_last(frame) is some(at) and kept[at + 1..].all(name => kept[..at].has(name)) {
      kept.truncate(at + 1)
      left.truncate(at + 1)
    } else {
      kept.push(frame)
      left.push(position)
    }
  }

  left
}

// The chain starts at the function's outermost call, so that all its calls meet at one root.
fn hoist(frames: [Text], function: Text) -> List<Size> {
  spec chain = picked(frames, result)
  claim chain.is_empty() == not frames.has(function)
  claim chain.is_empty() or (chain[0] == function and frames.ends_with(chain))
  claim not frames[..frames.size - chain.size].has(function)

  outermost = frames.find(function) else return []
  positions(outermost, frames.size)
}

// The chain ends at the function's outermost call, so that its callees' time becomes its own.
fn absorb(frames: [Text], function: Text) -> List<Size> {
  spec chain = picked(frames, result)
  claim frames.starts_with(chain)
  claim if frames.has(function) { chain.find(function) == chain.size - 1 } else { chain == frames }

  outermost = frames.find(function) else return positions(0, frames.size)
  positions(0, outermost + 1)
}

fn exclude(frames: [Text], function: Text) -> List<Size> {
  spec chain = picked(frames, result)
  claim if frames.has(function) { chain.is_empty() } else { chain == frames }

  if frames.has(function) { [] } else { positions(0, frames.size) }
}

fn positions(from: Size, to: Size) -> List<Size> { List.filled_by(to - from, it => from + it) }

// The page leaves out a step that's the same as the last, which must make no difference to the
// tree.
pub proof fn twice_is_the_same_as_once(step: Step, frames: [Text]) {
  claim if step.reshape(frames) returns once {
    if step.reshape(once) returns twice { twice == once }
  }
}
