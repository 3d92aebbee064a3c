import ./folded

const capture = """
  main;wrap;draw 5
  main;wrap 3
  main;idle 20
  wrap 7
  11
  """

test "each step says how many samples it moved and excluded" {
  done = replay(folded.parse(capture).stacks, [:dissolve("wrap"), :fold("absent"), :hoist("draw")])
  expect folded.write(done.stacks) == "draw 5\n"
  expect done.stackless == 11
  expect done.effects
    == [Effect { moved: 8, excluded: 7 }, Effect {}, Effect { moved: 5, excluded: 23 }]
  expect done.excluded() == 41
}

test "steps are taken in order" {
  stacks = folded.parse(capture).stacks
  expect folded.write(replay(stacks, [:hoist("wrap"), :dissolve("wrap")]).stacks) == "draw 5\n"
  expect replay(stacks, [:dissolve("wrap"), :hoist("wrap")]).stacks.is_empty()
}

test "upside down, a chain starts at the function that was running" {
  expect folded.write(upside_down(folded.parse("a;b;c 2").stacks)) == "c;b;a 2\n"
}
