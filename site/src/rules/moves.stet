// Where a change of steps has put a place whose chain of calls is gone.
import ./shape { root }
import ./tree { Tree }

// This many samples went from a node of the old tree to one of the new.
pub data Move { from: Size, to: Size, samples: Int }

// A lost node moves to the place of its function that got the most of its samples, if any did. A
// tie goes by the chain of calls, so that the order of the capture's lines makes no difference.
pub fn find(before: Tree, after: Tree, lost: Set<Size>) -> Map<Size, Move> {
  var moves = Map<Size, Move>()
  for (from, to), samples in flows(before, after, lost) {
    is_best = if moves.get(from) is some(best) {
      samples > best.samples
        or (samples == best.samples and chain_of(after, to) < chain_of(after, best.to))
    } else {
      true
    }

    if is_best { moves[from] = Move { from, to, samples } }
  }

  moves
}

fn chain_of(tree: Tree, at: Size) -> List<Text> { tree.path_to(at).map(it => Text(tree.name(it))) }

// How many samples went from each lost node to each new one. A sample's calls to a function are
// paired off from the outermost in.
fn flows(before: Tree, after: Tree, lost: Set<Size>) -> Map<(Size, Size), Int> {
  var samples = Map<(Size, Size), Int>()
  if lost.is_empty() { return samples }

  functions = Set.of(lost.keys().map(at => Text(before.name(at))))
  ends = Map.of(after.endings, it => (it.line, it.node))
  for ending in before.endings {
    end = ends.get(ending.line) else continue
    earlier = calls_to(functions, before, ending.node)
    if not earlier.any(at => lost.has(at)) { continue }

    var later = Map<Text, List<Size>>()
    for to in calls_to(functions, after, end) { later.get_or_insert(after.name(to), []).push(to) }
    for from in reverse earlier {
      if edit later.get(before.name(from)) is some(calls) and calls.pop() is some(to) {
        if lost.has(from) { samples.get_or_insert((from, to), 0) += ending.count }
      }
    }
  }

  samples
}

// Returns the nodes of these functions on the way to `end`, from the innermost out.
fn calls_to(functions: Set<Text>, tree: Tree, end: Size) -> List<Size> {
  var calls = List<Size>(), at = end
  while at != root {
    if functions.has(tree.name(at)) { calls.push(at) }
    at = tree.parent(at)
  }

  calls
}
