// The branches that a person has opened or closed, and the places that she has zoomed in on and
// picked. Each is known by its chain of calls, so it outlasts any step that leaves that in the
// tree.
import ./moves
import ./shape { Shape, root }
import ./steps { Step }
import ./tree { Tree, build }

// What a tree was made from. `capture` is an id.
pub data Source { capture: Text = "", steps: List<Step> = [] }

// Methods take and return nodes of `tree`. `chains` has every chain of calls that's been marked,
// even one that's out of the tree for now, and the fields after it hold its nodes. `chosen` says
// whether a branch is open.
pub type Bookmarks {
  tree: Tree,
  source: Source = Source {},
  chains: Shape = Shape(),
  chosen: Map<Size, Bool> = Map(),
  zoomed: Pin = Pin {},
  picked: Pin = Pin {},
}

// The root stands for no place. `earlier` has where it was in each tree since it was set, because a
// step can join it to a place that's still there after Undo.
data Pin { chain: Size = root, earlier: Map<Source, Size> = Map() }

// The bookmarks that are in the tree.
pub data Found { chosen: Map<Size, Bool>, zoomed: Size, picked: Size? }

// Where a lost chain has gone, and whether it makes up most of the place that's there.
data Heir { chain: Size, is_mostly_it: Bool }

pub fn Bookmarks.new() -> Bookmarks { Bookmarks { tree: build([]) } }

pub fn Bookmarks.found(self) -> Found {
  spec marked = @chains.paths
  spec paths = @tree.shape.paths

  // Each place that has a bookmark's chain of calls gets that bookmark.
  claim every at in 1..paths.size {
    (result.zoomed == at) == (marked.get(@zoomed.chain) == paths[at])
      and (result.picked == at) == (marked.get(@picked.chain) == paths[at])
  }

  claim every chain, is_open in @chosen {
    every at, path in paths {
      if marked.get(chain) == path { result.chosen.get(at) == is_open }
    }
  }

  nodes = @chains.twins_in(@tree.shape)
  var chosen = Map<Size, Bool>()
  for chain, is_open in @chosen {
    if nodes[chain] is some(at) { chosen[at] = is_open }
  }

  picked = if @picked.chain == root { none } else { nodes[@picked.chain] }
  Found { chosen, zoomed: nodes[@zoomed.chain] else root, picked }
}

pub fn Bookmarks.set_open(edit self, branches: [Size], is_open: Bool) {
  for chain in add_chains(edit @chains, @tree, branches) { @chosen[chain] = is_open }
}

pub fn Bookmarks.zoom_to(edit self, at: Size) {
  @zoomed = Pin { chain: add_chains(edit @chains, @tree, [at])[0] }
}

pub fn Bookmarks.unpick(edit self) { @picked = Pin {} }

// Unless this follows `unpick`, the place is a stand-in, and an earlier tree brings back its own.
pub fn Bookmarks.pick(edit self, at: Size) {
  @picked.chain = add_chains(edit @chains, @tree, [at])[0]
}

// This is for another capture. It keeps only the pick, and lets go of the tree.
pub fn Bookmarks.start_afresh(edit self) { (@tree, @chosen, @zoomed) = (build([]), Map(), Pin {}) }

// A bookmark whose chain of calls is still there stays on it, and any other follows its samples.
pub fn Bookmarks.move_to(edit self, tree: Tree, source: Source) {
  spec marked = old @chains.paths
  claim marked.is_prefix_of(@chains.paths) and identical(@tree, tree)
  claim stays(old @zoomed, @zoomed, marked, tree, source)
  claim stays(old @picked, @picked, marked, tree, source)

  // A branch that both trees have stays open, or closed, or left to itself.
  claim every chain, path in @chains.paths {
    if (old @tree).shape.paths.has(path) and tree.shape.paths.has(path) {
      @chosen.get(chain) == (old @chosen).get(chain)
    }
  }

  if source != @source {
    heirs = if source.capture == @source.capture { @heirs_in(tree) } else { Map<Size, Heir>() }
    @pass_on_choices(heirs)
    @zoomed.move(@source, source, heirs)
    @picked.move(@source, source, heirs)
  }

  (@tree, @source) = (tree, source)
}

// A pin stays on its chain if the tree has that, unless it has been in this tree before.
spec fn stays(before: Pin, after: Pin, marked: [List<Text>], tree: Tree, source: Source) -> Bool {
  if marked.get(before.chain) is some(path) and tree.shape.paths.has(path) {
    after.chain == before.chain or after.chain == before.earlier.get(source)
  }
}

// Finds where each marked chain has gone, if it's in this tree and not in the next.
fn Bookmarks.heirs_in(edit self, next: Tree) -> Map<Size, Heir> {
  claim identical(self, Bookmarks { ..old self, chains: @chains })
  claim (old @chains.paths).is_prefix_of(@chains.paths)
  claim every chain, _ in result {
    (old @chains.paths).get(chain) is some(path) and not next.shape.paths.has(path)
  }

  (before, after) = (@chains.twins_in(@tree.shape), @chains.twins_in(next.shape))
  var lost = Map<Size, Size>()
  for chain in @chosen.keys() + [@zoomed.chain, @picked.chain] {
    invariant every _, it in lost { after.get(it) is some(none) }

    if before[chain] is some(at) and after[chain] is none { lost[at] = chain }
  }

  found = moves.find(@tree, next, Set.of(lost.keys())).values()
  chains = add_chains(edit @chains, next, found.map(move => move.to))
  var heirs = Map<Size, Heir>()
  for at, move in found {
    is_mostly_it = move.samples * 2 > next.total[move.to]
    heirs[lost[move.from]] = Heir { chain: chains[at], is_mostly_it }
  }

  heirs
}

// A branch doesn't open or close one that was there already, or that's mostly made of others.
fn Bookmarks.pass_on_choices(edit self, heirs: Map<Size, Heir>) {
  before = @chains.twins_in(@tree.shape)
  for chain, heir in heirs {
    is_open = @chosen.get(chain) else continue
    if heir.is_mostly_it and before[heir.chain] is none { @chosen[heir.chain] = is_open }
  }
}

fn Pin.move(edit self, from: Source, to: Source, heirs: Map<Size, Heir>) {
  if @chain != root { @earlier[from] = @chain }
  @chain = @earlier.get(to) else heirs.get(@chain)?.chain else @chain
}

// Returns the chain of each of these nodes. Their callers are looked up only once, since a stack
// may be very deep.
fn add_chains(edit chains: Shape, tree: Tree, nodes: [Size]) -> List<Size> {
  claim (old chains.paths).is_prefix_of(chains.paths)

  var known = Map<Size, Size>()
  known[root] = root
  for node in nodes {
    invariant every _, chain in known { chain < chains.nodes.size }

    var way = List<Size>(), at = node
    while not known.has(at) {
      way.push(at)
      at = tree.parent(at)
    }

    for below in reverse way {
      known[below] = chains.child(known[tree.parent(below)], tree.name(below), 0)
    }
  }

  nodes.map(node => known[node])
}
