// Two captures of an imaginary game, so that there's something to explore before one is pasted.
//
// Each line of engine.txt has a function, its typical self time, and then what it calls. A call
// that goes through wrappers names those first.
import random

const engine: Str = embed "engine.txt"
pub const culprit = "Core::HashString"
const deepest_recursion = 6

data Routine { own: Int, calls: List<List<Text>> }

// Nothing in it looks slow, since the culprit's time is spread over two hundred places.
pub fn slow_frame() -> Text { capture(seed: 7, culprit_places: 200) }

// Most callers now keep their hashes.
pub fn after_the_fix() -> Text { capture(seed: 8, culprit_places: 24) }

fn capture(seed: Int = 0, culprit_places: Int = 0) -> Text {
  routines = Map.of(engine.lines(), read_routine)
  var places = List<(List<Text>, Int)>()
  for thread in ["main", "WorkerThread"] { walk(routines, [thread], edit places) }

  var rng = random.new(seed), text = ""
  for (frames, own) in places {
    text.add("{frames.join(";")} {own * (85 + rng.below(31)) / 100}\n")
  }

  var callers = places.filter(((frames, _)) => could_hash(frames))
  rng.shuffle(edit callers)
  for (frames, _) in callers[..culprit_places] {
    chain = "{frames.join(";")};{culprit}"
    text.add("{chain} {8 + rng.below(24)}\n{chain};libc!tolower {rng.below(7)}\n")
  }

  // A real profiler fails to walk a few stacks.
  text + "{20 + rng.below(30)}\n"
}

fn read_routine(line: Str) -> (Text, Routine) {
  parts = line.split_text(" | ").list()
  (name, own) = parts[0].cut(' ')
  calls = parts[1..].map(call => call.split(';').list().map(frame => Text(frame)))
  (name, Routine { own: own?.to_int() else panic("each routine has a self time"), calls })
}

// Lists each chain of calls that starts with `frames`, and its self time.
fn walk(routines: Map<Text, Routine>, frames: [Text], edit places: List<(List<Text>, Int)>) {
  name = frames[frames.size - 1]
  routine = routines.get(name) else panic("{name} isn't in engine.txt")
  depth = frames.map(outer => frames.count(frame => frame == outer)).max() else 1
  if frames.count(frame => frame == name) > deepest_recursion { return }

  places.push((frames.list(), routine.own * 3 / (depth + 2)))
  for call in routine.calls { walk(routines, frames.list() + call, edit places) }
}

// Only the game's own code would call the culprit.
fn could_hash(frames: [Text]) -> Bool {
  name = frames[frames.size - 1]
  ["AI::", "Anim::", "Audio::", "Fx::", "Game::", "Render::", "Scene::", "UI::"].any(
    it => name.starts_with(it)
  )
}
