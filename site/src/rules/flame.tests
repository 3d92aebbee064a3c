import ./folded
import ./helpers { Drawn, stacks_from, two_hundred_places }
import ./tree { build }

fn drawing(tree: Tree, focus: Size, lit: [Size] = []) -> List<Text> {
  Layout(tree, focus).blocks(tree, lit).map(block => {
    span = block.span
    "{tree.name(block.node)} {span.depth.to_fixed(0)} {span.left.to_fixed(0)}+{span.width.to_fixed(0)}"
  })
}

test "boxes are as wide as their totals, with the heaviest on the left" {
  tree = build(folded.parse("m;a 2\nm;b;c 1\nm;b;d 3\nm 1\nz 3").stacks)
  expect drawing(tree, root)
    == ["m 0 0+70", "b 1 0+40", "z 0 70+30", "d 2 0+30", "a 1 40+20", "c 2 30+10"]
  expect drawing(tree, 3, lit: [2]) == ["m 0 0+100", "b 1 0+100", "d 2 0+75", "c 2 75+25"]
}

test "a sliver is only drawn if it's lit" {
  tree = build(folded.parse("big 5000\nsliver 1").stacks)
  expect drawing(tree, root) == ["big 0 0+100"]
  expect drawing(tree, root, lit: [2]) == ["big 0 0+100", "sliver 0 100+0"]
}

test "a lit sliver is found from a little way off" {
  tree = build(folded.parse("big 5000\nsliver 1").stacks)
  blocks = Layout(tree, root).blocks(tree, [2])
  expect node_at(blocks, [2], 99.8, 0.5, 0.3) == 2 and node_at(blocks, [2], 99.0, 0.5, 0.3) == 1
  expect node_at(blocks, [2], 50.0, 1.5, 0.3) is none
}

test "two hundred deep branches are all drawn, and each is found at its middle" {
  are_tied = each(true, false)
  text = two_hundred_places(number => if are_tied { 10 } else { 100 + number })
  tree = build(folded.parse(text).stacks)
  blocks = Layout(tree, root).blocks(tree, [])
  expect blocks.size == 1 + 200 * 30

  var left = 0.0
  for system in tree.children[1] {
    width = percent(tree.total[system], tree.samples())
    expect node_at(blocks, [], left + width / 2.0, 1.5, 0.3) == system
    left += width
  }
}

test "an empty tree has no boxes" { expect drawing(build([]), root) == [] }

test "no two boxes overlap, wherever the focus is" (drawn: List<Drawn>, choice: u8) {
  tree = build(stacks_from(drawn))
  every_node = List.filled_by(tree.size() - 1, at => Size(at + 1))
  blocks = Layout(tree, Int(choice) % tree.size()).blocks(tree, every_node)
  spans = blocks
    .map(block => block.span)
    .sorted_by(span => (span.depth * 1e12 + span.left * 1e9).to_int() else 0)
  for at in 1..spans.size {
    before = spans[at - 1]
    expect before.depth < spans[at].depth or before.left + before.width <= spans[at].left + 1e-9
  }
}

test "each node under the focus has one box, as wide as its total and under its caller's" (
  drawn: List<Drawn>,
  choice: u8,
) {
  tree = build(stacks_from(drawn))
  focus = Int(choice) % tree.size()
  every_node = List.filled_by(tree.size() - 1, at => Size(at + 1))
  blocks = Layout(tree, focus).blocks(tree, every_node)
  callers = tree.path_to(focus).filter(at => at != focus)
  inside = every_node.filter(at => focus == root or tree.path_to(at).has(focus))
  expect blocks.map(block => block.node).sorted() == (callers + inside).sorted()

  spans = Map.of(blocks, block => (block.node, block.span))
  for node, span in spans {
    samples = if callers.has(node) { tree.total[focus] } else { tree.total[node] }
    expect (span.width * F64(tree.total[focus]) - 100.0 * F64(samples)).abs() < 1e-6
    expect span.depth == F64(tree.path_to(node).size - 1)

    above = spans.get(tree.parent(node)) else Span { left: 0.0, width: 100.0, depth: -1.0 }
    expect above.left <= span.left and span.left + span.width <= above.left + above.width + 1e-9
  }
}
