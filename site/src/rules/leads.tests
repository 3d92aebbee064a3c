import ../examples/harbor
import ./costs
import ./folded
import ./tree { build }

fn leads_after(text: Str, steps: [Step]) -> List<Lead> {
  stacks = replay(folded.parse(text).stacks, steps).stacks
  tree = build(stacks)
  find(stacks, tree, Atlas(tree), costs.totals(stacks))
}

test "the example's culprit, wrappers, recursion and physics library are all found" {
  expect leads_after(harbor.slow_frame(), []).map(lead => lead.step().title()) == [
    "Hoist Core::HashString",
    "Dissolve Profile::Scope",
    "Dissolve Jobs::Run",
    "Dissolve std::invoke",
    "Fold all recursion",
    "Collapse physx!*",
  ]
}

test "a lead goes once it has been followed" {
  text = harbor.slow_frame()
  for step in leads_after(text, []).map(lead => lead.step()) {
    expect leads_after(text, [step]).all(lead => lead.step() != step)
  }
}

test "a plain tree has no leads, and the game's own module isn't one" {
  expect leads_after("", []) == []
  expect leads_after("game!main;game!a;game!b;game!c 9\ngame!main;game!d 1", []) == []
}
