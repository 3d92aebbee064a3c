// What each kind of step does to one chain of calls.
//
// A step names its function or library by text and never by a place in a tree, so it means the same
// thing in any capture, and whatever steps come before it.
import json { Json }
import ./meaning { names_at }
import ./patterns
import ./trimming

// A library is the prefix that its functions' names share, such as "physx!" or "std::".
pub table Step                     | verb: Str  | purpose: Str {
  dissolve(function: Text)         | "Dissolve" | "Give its time and its callees to its callers"
  collapse(library: Text)          | "Collapse" | "Make each visit to the library one frame"
  fold(function: Text)             | "Fold"     | "Merge nested calls to it, and drop what's between"
  fold_all                         | "Fold"     | "Merge calls that repeat, and keep every total"
  hoist(function: Text)            | "Hoist"    | "Gather all its calls at the top, and exclude the rest"
  absorb(function: Text)           | "Absorb"   | "Count all that it calls as its own time"
  exclude(function: Text)          | "Exclude"  | "Leave out each sample that it's in"
  trim_offsets                     | "Trim"     | "Drop each name's offset, and any note of a clone"
  trim_names                       | "Trim"     | "Drop offsets, template arguments and parameters"
  merge(pattern: Text, name: Text) | "Merge"    | "Give one name to all that match, with * for anything"
}

pub Step is Json

// What the verb acts on, as a person reads it.
pub fn Step.target(self) -> Text {
  match self {
    :dissolve(name) | :fold(name) | :hoist(name) | :absorb(name) | :exclude(name) => name
    :collapse(library) => collapsed_name(library)
    :fold_all => "all recursion"
    :trim_offsets => "offsets"
    :trim_names => "names"
    :merge(pattern, name) => "{pattern} into {name}"
  }
}

pub fn Step.title(self) -> Text { "{@verb} {@target()}" }

// Takes a step on one chain after another. Trimming is slow, and a capture has far fewer names than
// frames, so this trims each name once.
pub type Reshaper { pub readonly step: Step, trimmed: Map<Text, Text> = Map() }
  claim every name, renamed in @trimmed { is_renamed(@step, name, renamed) }

pub fn Reshaper.new(step: Step) -> Reshaper { Reshaper { step } }

// `calls` has the position that each frame had before the step. There are no frames if the step
// leaves the sample with nowhere to be in the tree.
pub data Reshaped { frames: List<Text>, calls: List<Size> }

// This is the only way to take a step. A replay runs it on each stack, so these claims are true of
// every chain in the tree.
pub fn Reshaper.reshape(edit self, frames: [Text]) -> Reshaped {
  spec step = old @step
  spec chain = result.frames
  claim @step == step
  claim chain == meaning.after_step(step, frames)
  claim result.calls == meaning.calls_left(step, frames)

  // These only tidy the tree, so they must never cost it a sample.
  claim if step is :collapse(_) | :fold(_) | :fold_all | :absorb(_) {
    chain.is_empty() == frames.is_empty()
  }

  claim if step is :collapse(library) {
    every frame in chain {
      not frame.starts_with(library) or frame == collapsed_name(library)
    }
  }

  claim if step is :hoist(function) { chain.is_empty() == not frames.has(function) }
  claim if step is :fold_all {
    chain.last() == frames.last() and every name: Text { chain.has(name) == frames.has(name) }
  }

  // Folding leaves no cycle that repeats, spares a chain with no recursion, and makes up no call.
  claim if step is :fold_all { not meaning.has_repeating_cycle(chain) }
  claim if step is :fold_all and meaning.has_no_recursion(frames) { chain == frames }
  claim if step is :fold(_) | :fold_all { meaning.has_only_calls_of(chain, frames) }

  // Renaming changes only names, so it excludes no sample and every call stays where it was.
  claim if step is :trim_offsets | :trim_names | :merge(_, _) {
    chain.size == frames.size and every at, frame in frames { is_renamed(step, frame, chain[at]) }
  }

  calls = @step.calls_left(frames)
  Reshaped { frames: @names_of(frames, calls), calls }
}

// For a chain that's by itself, as in the help.
pub fn Step.reshape_one(self, frames: [Text]) -> List<Text> {
  var reshaper = Reshaper(self)
  reshaper.reshape(frames).frames
}

// Returns the positions of the frames that stay. Where several become one, the outermost stays.
pub fn Step.calls_left(self, frames: [Text]) -> List<Size> {
  claim result == meaning.calls_left(self, frames)
  claim names_at(frames, result).map(it => meaning.renamed(self, it))
    == meaning.after_step(self, frames)

  match self {
    :dissolve(function) => dissolve(frames, function)
    :collapse(library) => collapse(frames, library)
    :fold(function) => fold(frames, function)
    :fold_all => fold_all(frames)
    :hoist(function) => hoist(frames, function)
    :absorb(function) => absorb(frames, function)
    :exclude(function) => exclude(frames, function)
    :trim_offsets | :trim_names | :merge(_, _) => positions(0, frames.size)
  }
}

fn Step.rename(self, name: Text) -> Text {
  claim result == meaning.renamed(self, name)

  match self {
    :collapse(library) if name.starts_with(library) => collapsed_name(library)
    :trim_offsets => trimming.trim_offsets(name)
    :trim_names => trimming.trim_names(name)
    :merge(pattern, merged) if patterns.matches(pattern, name) => merged
    else => name
  }
}

// What the frames at these positions are called after the step.
fn Reshaper.names_of(edit self, frames: [Text], calls: [Size]) -> List<Text> {
  claim result == names_at(frames, calls).map(it => meaning.renamed(@step, it))
  claim every at, name in result { is_renamed(@step, frames[calls[at]], name) }
  claim @step == old @step

  var names = List<Text>()
  for at in calls { names.push(@rename(frames[at])) }

  names
}

fn Reshaper.rename(edit self, name: Text) -> Text {
  claim is_renamed(@step, name, result) and @step == old @step

  if @step is not :trim_offsets | :trim_names { return @step.rename(name) }
  if @trimmed.get(name) is some(known) { return known }

  renamed = @step.rename(name)
  @trimmed[name] = renamed
  renamed
}

// It says that the renaming returned, since only then can a proof use what trimming claims.
spec fn is_renamed(step: Step, name: Text, after: Text) -> Bool {
  after == meaning.renamed(step, name)
    and step.rename(name) returns _
    and after == step.rename(name)
}

// The function's callees, and its own time, go to its caller.
fn dissolve(frames: [Text], function: Text) -> List<Size> {
  spec chain = names_at(frames, result)
  claim result == meaning.calls_left(:dissolve(function), frames)
  claim chain == frames.filter(frame => frame != function)
  claim not chain.has(function)
  claim every frame in frames { frame == function or chain.has(frame) }

  var left = List<Size>()
  for at, frame in frames {
    invariant left == range_list(0, at).filter(it => frames.get(it) != function)
    invariant names_at(frames, left) == frames[..at].filter(it => it != function)

    if frame != function { left.push(at) }
  }

  left
}

// Each run of the library's frames becomes one. What the library calls back stays in view.
fn collapse(frames: [Text], library: Text) -> List<Size> {
  spec chain = as_collapsed(frames, result, library)
  claim result == meaning.calls_left(:collapse(library), frames)
  claim chain == meaning.collapsed(frames, library)
  claim chain.filter(it => not it.starts_with(library))
    == frames.filter(it => not it.starts_with(library))
  claim chain.is_empty() == frames.is_empty()

  // It collapses all that it can, and nothing else.
  claim meaning.is_fully_collapsed(chain, library)
  claim if meaning.is_fully_collapsed(frames, library) { chain == frames }

  var left = List<Size>(), was_inside = false
  for at, frame in frames {
    invariant was_inside == meaning.is_in(frames, at - 1, library)
    invariant left == range_list(0, at).filter(
      it => not (meaning.is_in(frames, it, library) and meaning.is_in(frames, it - 1, library))
    )
    invariant as_collapsed(frames, left, library) == meaning.collapsed(frames[..at], library)
    invariant meaning.is_fully_collapsed(as_collapsed(frames, left, library), library)
    invariant if meaning.is_fully_collapsed(frames, library) {
      as_collapsed(frames, left, library) == frames[..at]
    }

    invariant as_collapsed(frames, left, library).filter(it => not it.starts_with(library))
      == frames[..at].filter(it => not it.starts_with(library))

    is_inside = frame.starts_with(library)
    if not (is_inside and was_inside) {
      spec before = as_collapsed(frames, left, library)
      left.push(at)
      prove as_collapsed(frames, left, library)
        == before + [if is_inside { collapsed_name(library) } else { frame }]
    }

    was_inside = is_inside
  }

  left
}

spec fn as_collapsed(frames: [Text], calls: [Size], library: Text) -> [Text] {
  names_at(frames, calls).map(it => if it.starts_with(library) { "{library}*" } else { it })
}

pub fn collapsed_name(library: Str) -> Text { "{library}*" }

// The outermost call takes over the innermost one's callees, and whatever lay between them goes.
fn fold(frames: [Text], function: Text) -> List<Size> {
  spec chain = names_at(frames, result)
  claim chain.has(function) == frames.has(function)
  claim chain.find(function) == chain.find_last(function)
  claim chain.first() == frames.first() and chain.last() == frames.last()

  outermost = frames.find(function) else return positions(0, frames.size)
  innermost = frames.find_last(function) else return positions(0, frames.size)
  positions(0, outermost + 1) + positions(innermost + 1, frames.size)
}

// When a function is entered again, the chain goes back to its last call, unless that would lose a
// function. A wrapper that's used at two levels looks like recursion, and nobody asked for what
// lies between those levels to vanish.
fn fold_all(frames: [Text]) -> List<Size> {
  spec chain = names_at(frames, result)
  claim result == meaning.left_by_folding(frames)
  claim chain == meaning.all_folded(frames)

  // No function's total or self time changes.
  claim every name: Text { chain.has(name) == frames.has(name) }
  claim chain.first() == frames.first() and chain.last() == frames.last()
  claim every at in 1..chain.size { chain[at - 1] != chain[at] }

  // It folds all that it can, and nothing else.
  claim meaning.is_fully_folded(chain) and not meaning.has_repeating_cycle(chain)
  claim if meaning.is_fully_folded(frames) { chain == frames }
  claim meaning.has_only_calls_of(chain, frames)

  var kept = List<Text>(), left = List<Size>()
  for position, frame in frames {
    invariant left == meaning.left_by_folding(frames[..position])
    invariant kept == meaning.all_folded(frames[..position]) and kept == names_at(frames, left)
    invariant meaning.is_fully_folded(kept)
    invariant if meaning.is_fully_folded(frames) { kept == frames[..position] }

    if kept.find_last(frame) is some(at) and kept[at + 1..].all(name => kept[..at].has(name)) {
      kept.truncate(at + 1)
      left.truncate(at + 1)
    } else {
      kept.push(frame)
      left.push(position)
    }
  }

  left
}

// The chain starts at the function's outermost call, so that all its calls meet at one root.
fn hoist(frames: [Text], function: Text) -> List<Size> {
  spec chain = names_at(frames, result)
  claim chain.is_empty() == not frames.has(function)
  claim chain.is_empty() or (chain[0] == function and frames.ends_with(chain))
  claim not frames[..frames.size - chain.size].has(function)

  outermost = frames.find(function) else return []
  positions(outermost, frames.size)
}

// The chain ends at the function's outermost call, so that its callees' time becomes its own.
fn absorb(frames: [Text], function: Text) -> List<Size> {
  spec chain = names_at(frames, result)
  claim frames.starts_with(chain)
  claim if frames.has(function) { chain.find(function) == chain.size - 1 } else { chain == frames }

  outermost = frames.find(function) else return positions(0, frames.size)
  positions(0, outermost + 1)
}

fn exclude(frames: [Text], function: Text) -> List<Size> {
  spec chain = names_at(frames, result)
  claim if frames.has(function) { chain.is_empty() } else { chain == frames }

  if frames.has(function) { [] } else { positions(0, frames.size) }
}

fn positions(from: Size, to: Size) -> List<Size> {
  claim result == range_list(from, to)

  List.filled_by(to - from, it => from + it)
}

// The page leaves out a step that's the same as the last, which must make no difference to the
// tree.
pub proof fn twice_is_the_same_as_once(step: Step, frames: [Text]) {
  claim if step.reshape_one(frames) returns once {
    if step.reshape_one(once) returns twice { twice == once }
  }
}
