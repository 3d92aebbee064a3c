import ./breakdowns
import ./costs
import ./helpers { Choice, Drawn, stacks_from, step_for }
import ./replay { Effect }

// Says of each frame whether it stays, from the words in the help, and shares no code with the
// steps.
fn left_by(choice: Choice, frames: [Text]) -> List<Int> {
  var left = List<Int>()
  for at, frame in frames {
    (above, below) = (frames[..at], frames[at + 1..])
    stays = match choice {
      :dissolve(name) => frame != name.text
      :collapse => not (frame.starts_with("lib!") and at > 0 and frames[at - 1].starts_with("lib!"))
      :fold(name) => not (above.has(name.text) and (frame == name.text or below.has(name.text)))
      :fold_all => left_by_folding(frames).has(at)
      :hoist(name) => frame == name.text or above.has(name.text)
      :absorb(name) => not above.has(name.text)
      :exclude(name) => not frames.has(name.text)
      :trim_offsets | :trim_names | :merge_library(_) | :merge_a(_) => true
    }

    if stays { left.push(at) }
  }

  left
}

fn model(choice: Choice, frames: [Text]) -> List<Text> {
  left_by(choice, frames).map(at => renamed(choice, frames[at]))
}

fn renamed(choice: Choice, frame: Str) -> Text {
  match choice {
    :collapse if frame.starts_with("lib!") => "lib!*"
    :trim_offsets => frame.cut('+').0
    :trim_names if frame.starts_with("a") or frame.starts_with("void a") => "a"
    :merge_library(name) if frame.starts_with("lib!") => name.text
    :merge_a(name) if frame.starts_with("a") => name.text
    else => frame
  }
}

// The step cuts back the chain that it has so far, and this looks ahead instead. From each frame
// that stays, it skips to that function's last call before any function's first.
fn left_by_folding(frames: [Text]) -> List<Int> {
  var left = List<Int>(), at = 0
  while at < frames.size {
    left.push(at)
    for ahead in at + 1..frames.size {
      if not frames[..ahead].has(frames[ahead]) { break }
      if frames[ahead] == frames[at] { at = ahead }
    }

    at += 1
  }

  left
}

// Generated steps often exclude a sample before it's folded, so this tries all the short chains.
test "folding everything agrees with the model on each chain of eight calls to four functions" {
  for number in 0..4.pow(8) {
    frames = List.filled_by(8, at => "f{number / 4.pow(at) % 4}")
    expect Step.fold_all.reshape_one(frames) == model(:fold_all, frames)
  }
}

test "each sample ends up where a plain model puts it" (
  drawn: List<Drawn>,
  choices: List<Choice>,
  is_upside_down: Bool,
) {
  capture = stacks_from(drawn)
  var expected = Map<List<Text>, Int>(), excluded = 0
  var effects = List.filled(choices.size, Effect {})
  for stack in capture {
    var frames = copy stack.frames
    for at, choice in choices {
      after = model(choice, frames)
      if after != frames and after.is_empty() { effects[at].excluded += stack.count }
      if after != frames and not after.is_empty() { effects[at].moved += stack.count }
      frames = after
    }

    if is_upside_down { frames.reverse() }
    if frames.is_empty() {
      excluded += stack.count
    } else {
      expected.get_or_insert(frames, 0) += stack.count
    }
  }

  done = replay(capture, choices.map(step_for))
  tree = if is_upside_down { build(upside_down(done.stacks)) } else { build(done.stacks) }
  var found = Map<List<Text>, Int>()
  for at, own in tree.own {
    if own > 0 {
      found[tree.path_to(at).map(node => Text(tree.name(node)))] = own
    }
  }

  expect found == expected and done.excluded() == excluded and done.effects == effects
}

test "each function is made from the names that a plain model gives it, which add up to its total" (
  drawn: List<Drawn>,
  choices: List<Choice>,
) {
  capture = stacks_from(drawn)

  // A long list of steps leaves few samples, so each beginning of it is tried too.
  for taken in 0..=min(choices.size, 8) {
    var expected = Map<Text, Map<Text, Int>>()
    for stack in capture {
      var frames = copy stack.frames, captured = copy stack.frames
      for choice in choices[..taken] {
        (frames, captured) =
          (model(choice, frames), left_by(choice, frames).map(at => captured[at]))
      }

      for at, frame in frames {
        if frames[..at].has(frame) { continue }
        expected.get_or_insert(frame, Map()).get_or_insert(captured[at], 0) += stack.count
      }
    }

    done = replay(capture, choices[..taken].map(step_for))
    expect costs.Appearances(done.stacks).totals
      == Map.of(expected.keys(), name => (name, expected[name].values().sum()))
    for function, names in expected { expect breakdowns.made_from(done, function) == names }
  }
}
