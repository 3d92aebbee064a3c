import ./folded
import ./helpers { Drawn, stacks_from }
import ./replay { replay }
import ./tree { build }

test "nodes are listed from the top down, and a function's places from the heaviest" {
  tree = build(folded.parse("m;f;f 1\nm;g;f 5\nm 1").stacks)
  atlas = Atlas(tree)
  expect atlas.order.map(at => "{atlas.depths[at]} {tree.name(at)}")
    == ["0 m", "1 g", "2 f", "1 f", "2 f"]
  expect atlas.places.get("f")?.map(at => tree.total[at]) == [5, 1, 1]
}

test "a node keeps its key when a caller is dissolved" {
  capture = folded.parse("m;a 1\nm;wrap;f 2").stacks
  before = Atlas(build(capture))
  after = build(replay(capture, [:dissolve("wrap")]).stacks)
  expect Atlas(after).find(before.keys[4]) is some(at) and after.name(at) == "f"
}

test "each node is listed once, and has a key of its own" (drawn: List<Drawn>) {
  tree = build(stacks_from(drawn))
  atlas = Atlas(tree)
  expect atlas.order.sorted() == List.filled_by(tree.size() - 1, at => at + 1)
  expect atlas.order.all(at => atlas.find(atlas.keys[at]) == at)
}
