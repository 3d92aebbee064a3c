import ./folded
import ./helpers { Drawn, stacks_from }

fn rows(tree: Tree, at: Size = root) -> List<Text> {
  tree.children[at].flat_map(child => {
    chain = tree.path_to(child).map(node => Text(tree.name(node))).join(";")
    ["{chain} {tree.total[child]} {tree.own[child]}"] + rows(tree, at: child)
  })
}

test "stacks that start alike share nodes, and the heaviest come first" {
  tree = build(folded.parse("m;b 2\nm;c;b 4\nm 1\nm;a 2\nm;c 3\nm;c;b 1\nz 20").stacks)
  expect rows(tree) == ["z 20 20", "m 13 1", "m;c 8 3", "m;c;b 5 5", "m;a 2 2", "m;b 2 2"]
  expect tree.samples() == 33
}

test "no stacks make a tree with only its root" {
  expect build([]).size() == 1 and build([]).samples() == 0
}

test "going down from the root reaches every node once, whatever the lines' order" (
  drawn: List<Drawn>,
) {
  stacks = stacks_from(drawn)
  tree = build(stacks)
  expect rows(tree).size == tree.size() - 1 and Set.of(rows(tree)).size == tree.size() - 1
  expect rows(build(stacks.reversed())) == rows(tree)
}

test "a stack may be very deep" {
  tree = build([Stack { frames: List.filled(20_000, Text("f")), count: 3 }])
  expect tree.size() == 20_001 and tree.total[20_000] == 3 and tree.own[19_999] == 0
}
