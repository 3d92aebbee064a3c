import ../rules/helpers { Drawn, stacks_from }
import ../rules/replay { upside_down }
import ../rules/tree { build }

// The rows that some stacks should have under a chain, worked out with no tree.
fn expected_rows(stacks: [(List<Text>, Int)], chain: [Text]) -> List<Text> {
  var totals = Map<Text, Int>()
  for (frames, count) in stacks {
    if frames.size > chain.size and frames.starts_with(chain) {
      totals.get_or_insert(frames[chain.size], 0) += count
    }
  }

  var rows = List<Text>()
  for (less, name) in totals.map((callee, total) => (-total, callee)).sorted() {
    longer = chain.list() + [name]
    rows.push("{longer.join(";")} {-less}")
    rows.append(expected_rows(stacks, longer))
  }

  rows
}

test "the rows nest as the stacks do, heaviest first, and each finds its own figures" (
  drawn: List<Drawn>,
  is_upside_down: Bool,
) {
  stacks = if is_upside_down { upside_down(stacks_from(drawn)) } else { stacks_from(drawn) }
  tree = build(stacks)
  atlas = Atlas(tree)
  content = outline_of(tree, atlas)
  nodes = content.nodes.map(row => atlas.find(row.value.id) else panic("each row has a node"))
  rows = List.filled_by(nodes.size, row => {
    chain = content.path_to(row).map(above => Text(tree.name(nodes[above])))
    "{chain.join(";")} {tree.total[nodes[row]]}"
  })

  expect rows == expected_rows(stacks.map(stack => (stack.frames, stack.count)), [])
  expect content.nodes.all(row => row.is_branch == (row.child_count > 0))
}
