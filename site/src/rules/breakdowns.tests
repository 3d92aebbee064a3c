import ./folded

test "callers and callees look past the recursion" {
  text = "main;walk;walk;walk 10\nmain;walk;visit;walk;hash 4\nmain;draw;walk 2\nmain;draw;hash 1\nwalk;hash 20"
  stacks = folded.parse(text).stacks
  expect callers(stacks, "walk").map((name, n) => "{name else "top"} {n}")
    == ["main 14", "draw 2", "top 20"]
  expect callees(stacks, "walk").map((name, n) => "{name else "self"} {n}")
    == ["self 12", "hash 24"]
  expect callers(stacks, "absent").is_empty()
}

fn made_from_after(text: Str, steps: [Step], function: Text) -> List<Text> {
  made_from(replay(folded.parse(text).stacks, steps), function).map((name, n) => "{name} {n}")
}

test "a joined function has each sample once, under the outermost call that the steps left" {
  walks = "main;Walk<A>();Walk<B>();hash 6\nmain;Walk<B>() 4"
  stacks = replay(folded.parse(walks).stacks, [:trim_names]).stacks
  expect Appearances(stacks).totals.get("Walk") == 10 and costs.self_times(stacks).get("Walk") == 4
  expect made_from_after(walks, [:trim_names], "Walk") == ["Walk<A>() 6", "Walk<B>() 4"]
  for fold in [Step.fold("Walk"), Step.fold_all] {
    expect folded.write(replay(stacks, [fold]).stacks) == "main;Walk;hash 6\nmain;Walk 4\n"
    expect made_from_after(walks, [:trim_names, fold], "Walk") == ["Walk<A>() 6", "Walk<B>() 4"]
  }

  expect made_from_after(walks, [:dissolve("Walk<A>()"), :trim_names, :fold("Walk")], "Walk")
    == ["Walk<B>() 10"]
}

test "a call that a later step drops isn't charged" {
  text = "f;g+0x1;f;g+0x2 5"
  expect made_from_after(text, [:trim_offsets, :fold("f")], "g") == ["g+0x2 5"]
  expect made_from_after("g+0x1;f;g+0x2 5", [:trim_offsets, :hoist("f")], "g") == ["g+0x2 5"]
}

test "a collapsed frame counts as the call that entered the library" {
  text = "px!step+0x1;px!solve;hit;px!ray 3\npx!solve 2"
  expect made_from_after(
    text,
    [:trim_offsets, :collapse("px!"), :merge("px*", "Physics")],
    "Physics",
  ) == ["px!step+0x1 3", "px!solve 2"]
}
