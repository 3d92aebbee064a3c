import ../examples/harbor
import ./costs
import ./folded
import ./helpers { Drawn, stacks_from }
import ./replay { replay }
import ./tree { build }

fn leads_after(text: Str, steps: [Step]) -> List<Lead> {
  stacks = replay(folded.parse(text).stacks, steps).stacks
  tree = build(stacks)
  find(stacks, tree, Atlas(tree), costs.Appearances(stacks).totals)
}

test "the example's culprit, wrappers, recursion and physics library are all found" {
  expect leads_after(harbor.slow_frame(), []).map(lead => lead.step().title()) == [
    "Hoist Core::HashString",
    "Dissolve Profile::Scope",
    "Dissolve Jobs::Run",
    "Dissolve std::invoke",
    "Fold all recursion",
    "Collapse physx!*",
  ]
}

test "a lead goes once it has been followed" {
  text = harbor.slow_frame()
  for step in leads_after(text, []).map(lead => lead.step()) {
    expect leads_after(text, [step]).all(lead => lead.step() != step)
  }
}

test "a plain tree has no leads, and the game's own module isn't one" {
  expect leads_after("", []) == []
  expect leads_after("game!main;game!a;game!b;game!c 9\ngame!main;game!d 1", []) == []
}

fn joining_in(text: Str, steps: [Step] = []) -> (Text, Int, Int)? {
  :many_names(it) = try leads_after(text, steps).first() else return none
  (it.function, it.names, it.total)
}

test "trimming is suggested from 3% of the tree, with each sample counted once" {
  expect joining_in("f+0x1 2\nf 1\nidle 97") == ("f", 2, 3)
  expect joining_in("f+0x1 2\nf 1\nidle 98") is none
  expect joining_in("f+0x1 2\nf 1\nidle 98", steps: [:exclude("idle")]) == ("f", 2, 3)
  expect joining_in("f<A>();f<B>() 2\nidle 98") is none
}

test "trimming isn't suggested where it would only rename, or join what has left the tree" {
  expect joining_in("f(int)+0x1;g() 5") is none
  expect joining_in("f+0x1;f+0x2 5", steps: [:dissolve("f+0x2")]) is none
  expect joining_in("f+0x1;f+0x2 5", steps: [:trim_names]) is none
}

test "the function that's named joins the most, then is heaviest, and then is first by name" {
  expect joining_in("a+0x1;a+0x2 90\nb+0x1;b+0x2;b+0x3 9\nc+0x1;c+0x2;c+0x3;c 1") == ("b", 3, 9)
  expect joining_in("a+0x1;a+0x2 4\nb+0x1;b+0x2 5") == ("b", 2, 5)
  expect joining_in("b+0x1;b+0x2 5\na+0x1;a+0x2 5\nc+0x1;c+0x2 5") == ("a", 2, 5)
}

test "each joining has the total that taking the step gives its function" (drawn: List<Drawn>) {
  stacks = replay(stacks_from(drawn), []).stacks
  tree = build(stacks)
  found = joinings(tree, Atlas(tree))
  expect Map.of(found, it => (it.function, it.total))
    == costs.Appearances(replay(stacks, [:trim_names]).stacks).totals
  expect found.sum(it => it.names) == costs.Appearances(stacks).totals.size
}
