import ./folded
import ./helpers { Drawn, Name, stacks_from }
import ./tree { build }

// How many rows have these names, and what they cost together.
fn line_for(names: [Text], stacks: [Stack], baseline: [Stack]) -> (Int, Tally) {
  (current, in_baseline) = (Appearances(stacks), Appearances(baseline))
  rows = rank(current.totals, costs.self_times(stacks), Atlas(build(stacks)), in_baseline.totals)
  found = rows.filter(row => names.has(row.name))
  (found.size, together(found, current, in_baseline))
}

test "a sample counts once when one of the functions calls another, in both captures" {
  stacks = folded.parse("m;mix;decode 6\nm;mix;copy;mix 3\nm;decode;copy 2\nm 9").stacks
  baseline = folded.parse("m;mix;reverb;mix 4\nm;reverb 1\nm 7").stacks
  expect line_for(["mix", "decode", "reverb"], stacks, baseline)
    == (3, Tally { own: 9, total: 11, places: 4, baseline_total: 5, change: 6 })
}

// Goes through the frames, and shares no code with the line.
fn model(names: [Text], stacks: [Stack], baseline: [Stack]) -> (Int, Tally) {
  var found = Set<Text>(), chains = Set<List<Text>>(), own = 0, total = 0, baseline_total = 0
  for stack in stacks {
    if stack.frames.last() is some(running) and names.has(running) { own += stack.count }
    if stack.frames.any(frame => names.has(frame)) { total += stack.count }
    for at, frame in stack.frames {
      if not names.has(frame) { continue }
      found.add(frame)
      chains.add(stack.frames[..at + 1])
    }
  }

  for stack in baseline {
    hits = stack.frames.filter(frame => names.has(frame))
    if not hits.is_empty() { baseline_total += stack.count }
    for frame in hits { found.add(frame) }
  }

  (
    found.size,
    Tally { own, total, places: chains.size, baseline_total, change: total - baseline_total },
  )
}

test "any functions cost together what a plain model says" (
  chosen: List<Name>,
  drawn: List<Drawn>,
  drawn_baseline: List<Drawn>,
) {
  (stacks, baseline) = (stacks_from(drawn), stacks_from(drawn_baseline))

  // A long list has every name, so each beginning of it is tried too.
  for taken in 0..=min(chosen.size, 8) {
    names = chosen[..taken].map(name => Text(name.text))
    expect line_for(names, stacks, baseline) == model(names, stacks, baseline)
  }
}
