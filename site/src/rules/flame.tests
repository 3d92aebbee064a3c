import ./folded
import ./helpers { Drawn, Name, stacks_from, two_hundred_places }
import ./replay { upside_down }
import ./stacks { Stack }
import ./tree { build }

fn drawing(tree: Tree, zoom: Size, lit: [Size] = []) -> List<Text> {
  Layout(tree, Atlas(tree), zoom).blocks(tree, lit).map(block => {
    span = block.span
    label = match block.content {
      :place(node) => Text(tree.name(node))
      :mark(mark) => "({mark.samples})"
    }

    "{label} {span.depth.to_fixed(0)} {span.left.to_fixed(0)}+{span.width.to_fixed(0)}"
  })
}

test "boxes are as wide as their totals, with the heaviest on the left" {
  tree = build(folded.parse("m;a 2\nm;b;c 1\nm;b;d 3\nm 1\nz 3").stacks)
  expect drawing(tree, root)
    == ["m 0 0+70", "z 0 70+30", "b 1 0+40", "a 1 40+20", "d 2 0+30", "c 2 30+10"]
  expect drawing(tree, 3, lit: [2]) == ["m 0 0+100", "b 1 0+100", "d 2 0+75", "c 2 75+25"]
}

test "a sliver has a box only if it's lit, and otherwise a mark" {
  tree = build(folded.parse("big 5000\nsliver 1").stacks)
  expect drawing(tree, root) == ["(1) 0 100+0", "big 0 0+100"]
  expect drawing(tree, root, lit: [2]) == ["big 0 0+100", "sliver 0 100+0"]
}

test "a lit sliver splits a mark, and has one of its own under it" {
  tree = build(folded.parse("m;a 4\nm;b;f 3\nm;c 2\nm;d 1\nm 90000").stacks)
  expect drawing(tree, root, lit: [3])
    == ["m 0 0+100", "(4) 1 0+0", "(3) 1 0+0", "b 1 0+0", "(3) 2 0+0"]
}

test "a lit sliver is found from a little way off" {
  tree = build(folded.parse("big 5000\nsliver 1").stacks)
  blocks = Layout(tree, Atlas(tree), root).blocks(tree, [2])
  expect content_at(blocks, [2], 99.8, 0.5, 0.3) == :place(2)
  expect content_at(blocks, [2], 99.0, 0.5, 0.3) == :place(1)
  expect content_at(blocks, [2], 50.0, 1.5, 0.3) is none
}

test "two hundred deep branches are all drawn, and each is found at its middle" {
  are_tied = each(true, false)
  text = two_hundred_places(number => if are_tied { 10 } else { 100 + number })
  tree = build(folded.parse(text).stacks)
  blocks = Layout(tree, Atlas(tree), root).blocks(tree, [])
  expect blocks.size == 1 + 200 * 30

  var left = 0.0
  for system in tree.children[1] {
    width = percent(tree.total[system], tree.samples())
    expect content_at(blocks, [], left + width / 2.0, 1.5, 0.3) == :place(system)
    left += width
  }
}

test "branches that have too many boxes are cut short evenly, and none is dropped" {
  text = List.filled_by(200, at => "main;System{at};{"call;".repeat(98)}hash 10").join("\n")
  tree = build(folded.parse(text).stacks)
  marks =
    Layout(tree, Atlas(tree), root).blocks(tree, []).filter(block => block.content is :mark(_))
  expect marks.size == 200 and marks.all(block => 40.0 <= block.span.depth <= 41.0)
}

test "an empty tree has no boxes" { expect drawing(build([]), root) == [] }

test "no two boxes overlap, wherever the zoom is" (drawn: List<Drawn>, choice: u8) {
  tree = build(stacks_from(drawn))
  every_node = List.filled_by(tree.size() - 1, at => Size(at + 1))
  blocks = Layout(tree, Atlas(tree), Int(choice) % tree.size()).blocks(tree, every_node)
  spans = blocks
    .map(block => block.span)
    .sorted_by(span => (span.depth * 1e12 + span.left * 1e9).to_int() else 0)
  for at in 1..spans.size {
    before = spans[at - 1]
    expect before.depth < spans[at].depth or before.left + before.width <= spans[at].left + 1e-9
  }
}

fn node_of(block: Block) -> Size {
  :place(node) = block.content else panic("a lit node needs no mark")
  node
}

test "each node under the zoom has one box, as wide as its total and under its caller's" (
  drawn: List<Drawn>,
  choice: u8,
) {
  tree = build(stacks_from(drawn))
  zoom = Int(choice) % tree.size()
  every_node = List.filled_by(tree.size() - 1, at => Size(at + 1))
  blocks = Layout(tree, Atlas(tree), zoom).blocks(tree, every_node)
  callers = tree.path_to(zoom).filter(at => at != zoom)
  inside = every_node.filter(at => zoom == root or tree.path_to(at).has(zoom))
  expect blocks.map(node_of).sorted() == (callers + inside).sorted()

  spans = Map.of(blocks, block => (node_of(block), block.span))
  for node, span in spans {
    samples = if callers.has(node) { tree.total[zoom] } else { tree.total[node] }
    expect (span.width * F64(tree.total[zoom]) - 100.0 * F64(samples)).abs() < 1e-6
    expect span.depth == F64(tree.path_to(node).size - 1)

    above = spans.get(tree.parent(node)) else Span { left: 0.0, width: 100.0, depth: -1.0 }
    expect above.left <= span.left and span.left + span.width <= above.left + above.width + 1e-9
  }
}

// A fan is some branches under one caller. These can be too thin to draw, or too many.
table Spread | branches: Int | depth: Int {
  single     | 1             | 1
  few        | 5             | 3
  wide       | 2500          | 1
  deep       | 150           | 70
}

table Weight | samples: Int {
  faint      | 1
  light      | 40
  heavy      | 9000
}

data Fan { caller: Name?, spread: Spread, weight: Weight, leaf: Name? }

fn stacks_of(fans: [Fan]) -> List<Stack> {
  var stacks = List<Stack>()
  for fan in fans {
    for branch in 0..fan.spread.branches {
      var frames = List.filled(fan.spread.depth, "f{branch}")
      if fan.caller is some(name) { frames.insert(0, name.text) }
      if fan.leaf is some(name) { frames.push(name.text) }
      stacks.push(Stack { frames, count: fan.weight.samples + branch % 3 })
    }
  }

  stacks
}

// Where a span begins and ends, in samples, if the graph's width has `whole` of them.
fn extent(span: Span, whole: Int) -> (Int, Int) {
  [from, to] = [span.left, span.left + span.width].map(
    edge => (edge * F64(whole) / 100.0).round().to_int() else panic("an edge is a number")
  ) else panic("there are two edges")
  (from, to)
}

// How many samples' width is blank in a row, which is in order, between two edges.
fn blank_between(row: [(Int, Int)], from: Int, to: Int) -> Int {
  var blank = 0, reached = from
  for (left, right) in row[row.partition_point(it => it.1 <= from)..] {
    if left >= to { break }
    expect reached <= left < right <= to
    blank += left - reached
    reached = right
  }

  blank + to - reached
}

test "the blank under a box is just the samples that end there, for any zoom and whatever is lit" (
  fans: (Fan, Fan?, Fan?),
  is_upside_down: Bool,
  choice: u8?,
  lit_name: Name?,
) {
  set_time_limit(2m)
  stacks = stacks_of([some(fans.0), fans.1, fans.2].filter_map(fan => fan))
  tree = build(if is_upside_down { upside_down(stacks) } else { stacks })
  zoom = Int(choice else 0) % tree.size()
  lit = List.filled_by(tree.size(), at => Size(at)).filter(at => tree.name(at) == lit_name?.text)
  blocks = Layout(tree, Atlas(tree), zoom).blocks(tree, lit)

  whole = tree.total[zoom]
  var rows = List.filled(80, List<(Int, Int)>())
  for block in blocks { rows[level_of(block)].push(extent(block.span, whole)) }
  for edit row in rows { row.sort() }

  expect blank_between(rows[0], 0, whole) == 0
  callers = tree.path_to(tree.parent(zoom))
  for block in blocks {
    (from, to) = extent(block.span, whole)
    match block.content {
      :place(node) => {
        ending_here = if callers.has(node) { 0 } else { tree.own[node] }
        expect blank_between(rows[level_of(block) + 1], from, to) == ending_here
      }
      :mark(mark) => expect mark.samples == to - from
    }
  }
}

fn level_of(block: Block) -> Int { block.span.depth.to_int() else panic("a depth is whole") }
