import ./folded
import ./helpers { Choice, Drawn, stacks_from, step_for }
import ./replay { replay, upside_down }
import ./stacks { Stack }

fn chain_of(tree: Tree, at: Size) -> Text {
  tree.path_to(at).map(it => Text(tree.name(it))).join(";")
}

fn every_chain(tree: Tree) -> List<Text> { List.filled_by(tree.size(), at => chain_of(tree, at)) }

// The bookmarks that are in the tree, by their chains of calls.
data Shown { branches: Map<Text, Bool>, zoom: Text, selection: Text? }

fn Bookmarks.shown(self) -> Shown {
  nodes = @nodes()
  Shown {
    branches: Map.of(nodes.branches.keys(), at => (chain_of(@tree, at), nodes.branches[at])),
    zoom: chain_of(@tree, nodes.zoom),
    selection: nodes.selection.map(at => chain_of(@tree, at)),
  }
}

fn Bookmarks.show(edit self, capture: [Stack], steps: [Step], is_upside_down: Bool = false) {
  stacks = replay(capture, steps).stacks
  @move_to(build(if is_upside_down { upside_down(stacks) } else { stacks }), Source { steps })
}

// Opens a place, zooms in on it and selects it, under the first list of steps. Returns where those
// three are after the others.
fn follow(text: Str, chain: Str, lists: [List<Step>]) -> Text {
  capture = folded.parse(text).stacks
  var bookmarks = Bookmarks()
  bookmarks.show(capture, lists[0])
  at = every_chain(bookmarks.tree).find(chain) else panic("the place is in the tree")
  bookmarks.set_open([at], true)
  bookmarks.zoom_to(at)
  bookmarks.select(at)
  for steps in lists[1..] { bookmarks.show(capture, steps) }

  shown = bookmarks.shown()
  expect (shown.selection else "") == shown.zoom
  "open [{shown.branches.keys().sorted().join(" ")}] on {shown.zoom}"
}

const dissolved: List<Step> = [:dissolve("w")]

test "a place that a step moves is followed, and then kept by its new chain" {
  expect follow("m;w;a;x 1\nm;w;a;b 2", "m;w;a", [[], dissolved]) == "open [m;a] on m;a"
  expect follow("m;w;a;x 3\nm;w;w;a 1", "m;w;a", [[], dissolved, dissolved + [:exclude("x")]])
    == "open [m;a] on m;a"
  expect follow("m;w;f;f 1", "m;w;f;f", [[], dissolved]) == "open [m;f;f] on m;f;f"
  expect follow("m;h;a 1\nz 1", "m;h;a", [[], [:hoist("h")]]) == "open [h;a] on h;a"
}

test "a place that joins another doesn't open it, and comes back out when the step is removed" {
  expect follow("m;w;a 9\nm;a 1", "m;w;a", [[], dissolved]) == "open [] on m;a"
  expect follow("m;w;a 1\nm;w;w;a 9", "m;w;a", [[], dissolved]) == "open [] on m;a"
  expect follow("m;w;a 1\nm;a 9", "m;w;a", [[], dissolved, []]) == "open [m;w;a] on m;w;a"
}

test "a place that's split goes with most of its samples, and a tie goes by name" {
  expect follow("m;w;a 1\nm;w;w;a 2", "m;a", [dissolved, []]) == "open [m;w;w;a] on m;w;w;a"
  for text in ["m;w;a 1\nm;w;w;a 1", "m;w;w;a 1\nm;w;a 1"] {
    expect follow(text, "m;a", [dissolved, []]) == "open [m;w;a] on m;w;a"
  }
}

test "a place that's excluded comes back, even under other steps" {
  expect follow("m;a 1\nm;b 1\nz 1", "m;a", [[], [:exclude("a")]]) == "open [] on "
  expect follow("m;a 1\nm;b 1\nz 1", "m;a", [[], [:exclude("a")], [:exclude("b")]])
    == "open [m;a] on m;a"
}

// Bookmarks some of the tree's places, which are counted in the order of their chains.
fn Bookmarks.visit(edit self, choices: [(u8, Bool)]) {
  chains = every_chain(@tree)
  nodes = List.filled_by(chains.size, at => Size(at)).sorted_by(at => chains[at][..])
  for (choice, is_open) in choices {
    at = nodes[choice % nodes.size]
    @set_open([at], is_open)
    @zoom_to(at)
    @select(at)
  }
}

test "any step keeps the places that are still there, whatever the order of the lines" (
  drawn: List<Drawn>,
  choices: List<(u8, Bool)>,
  taken: List<Choice>,
  is_upside_down: Bool,
) {
  captures = [stacks_from(drawn), stacks_from(drawn.reversed())]
  steps = taken.map(step_for)
  var both = [Bookmarks(), Bookmarks()]
  for at, edit bookmarks in both {
    bookmarks.show(captures[at], [], is_upside_down: is_upside_down)
    bookmarks.visit(choices)
  }

  first = both[0].shown()
  for count in 1..=steps.size {
    (chains, before) = (every_chain(both[0].tree), both[0].shown())
    for at, edit bookmarks in both {
      bookmarks.show(captures[at], steps[..count], is_upside_down: is_upside_down)
    }

    after = both[0].shown()
    expect after == both[1].shown()
    for chain in every_chain(both[0].tree).filter(it => not it.is_empty() and chains.has(it)) {
      expect after.branches.get(chain) == before.branches.get(chain)
      if before.zoom == chain { expect after.zoom == chain }
      if before.selection == chain { expect after.selection == chain }
    }
  }

  both[0].show(captures[0], [], is_upside_down: is_upside_down)
  expect (both[0].shown().zoom, both[0].shown().selection) == (first.zoom, first.selection)
}
