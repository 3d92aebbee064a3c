import ./folded

const capture = """
  main;walk;walk;walk 10
  main;walk;visit;walk;hash 4
  main;draw;walk 2
  main;draw;hash 1
  walk;hash 20
  """

test "a recursive function is charged once for each sample" {
  found = totals(folded.parse(capture).stacks)
  expect found.map((name, total) => "{name} {total}")
    == ["main 17", "walk 36", "visit 4", "hash 25", "draw 3"]
}

test "self time goes to the function that was running" {
  expect self_times(folded.parse(capture).stacks).map((name, own) => "{name} {own}")
    == ["walk 12", "hash 25"]
}

test "callers and callees look past the recursion" {
  stacks = folded.parse(capture).stacks
  expect callers(stacks, "walk").map((name, n) => "{name else "top"} {n}")
    == ["main 14", "draw 2", "top 20"]
  expect callees(stacks, "walk").map((name, n) => "{name else "self"} {n}")
    == ["self 12", "hash 24"]
  expect callers(stacks, "absent").is_empty()
}
