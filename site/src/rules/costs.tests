import ./folded

const capture = """
  main;walk;walk;walk 10
  main;walk;visit;walk;hash 4
  main;draw;walk 2
  main;draw;hash 1
  walk;hash 20
  """

test "a recursive function is charged once for each sample" {
  found = Appearances(folded.parse(capture).stacks).totals
  expect found.map((name, total) => "{name} {total}")
    == ["main 17", "walk 36", "visit 4", "hash 25", "draw 3"]
}

test "self time goes to the function that was running" {
  expect self_times(folded.parse(capture).stacks).map((name, own) => "{name} {own}")
    == ["walk 12", "hash 25"]
}
