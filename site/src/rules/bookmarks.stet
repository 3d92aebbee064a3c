// The branches that a person has opened or closed, and the places that she has zoomed in on and
// selected, kept in a form that outlasts her steps.
//
// A place goes by three names, since each lasts longer than the one before and costs more:
// - Its node is its number in one tree, and finds its figures at once. Each step builds a new tree,
//   with new numbers.
// - Its key is a text from the atlas, which most steps leave alone, even as they move the place.
//   The views go by keys, so that a row stays a row and a box glides. But a key depends on the
//   order of the capture's lines, so nothing that a person chose is kept by one.
// - Its chain is the list of functions that lead to it, which means the same in every tree. So
//   that's what is kept here.
import ./moves
import ./shape { Shape, root }
import ./steps { Step }
import ./tree { Tree, build }

// What a tree was made from. `capture` is an id.
pub data Source { capture: Text = "", steps: List<Step> = [] }

// A bookmark is a chain's number in `Bookmarks.chains`. The root stands for no place.
type Bookmark = Size

// Methods take and return nodes of `tree`. `chains` has every chain that has had a bookmark, even
// one that's out of the tree for now. `branches` says whether each is open.
pub type Bookmarks {
  tree: Tree,
  source: Source = Source {},
  chains: Shape = Shape(),
  branches: Map<Bookmark, Bool> = Map(),
  zoom: Pin = Pin {},
  selection: Pin = Pin {},
}

// `history` has where it was in each tree since it was set, because a step can join it to a place
// that's still there after Undo.
data Pin { bookmark: Bookmark = root, history: Map<Source, Bookmark> = Map() }

// The bookmarks that are in the tree, as its nodes.
pub data Nodes { branches: Map<Size, Bool>, zoom: Size, selection: Size? }

// Where a lost bookmark has gone, and whether it makes up most of the place that's there.
data Heir { bookmark: Bookmark, is_mostly_it: Bool }

pub fn Bookmarks.new() -> Bookmarks { Bookmarks { tree: build([]) } }

pub fn Bookmarks.nodes(self) -> Nodes {
  spec kept = @chains.paths
  spec paths = @tree.shape.paths

  // Each place that has a bookmark's chain of calls gets that bookmark.
  claim every at in 1..paths.size {
    (result.zoom == at) == (kept.get(@zoom.bookmark) == paths[at])
      and (result.selection == at) == (kept.get(@selection.bookmark) == paths[at])
  }

  claim every bookmark, is_open in @branches {
    every at, path in paths {
      if kept.get(bookmark) == path { result.branches.get(at) == is_open }
    }
  }

  node_of = @chains.twins_in(@tree.shape)
  var branches = Map<Size, Bool>()
  for bookmark, is_open in @branches {
    if node_of[bookmark] is some(at) { branches[at] = is_open }
  }

  selection = if @selection.bookmark == root { none } else { node_of[@selection.bookmark] }
  Nodes { branches, zoom: node_of[@zoom.bookmark] else root, selection }
}

pub fn Bookmarks.set_open(edit self, nodes: [Size], is_open: Bool) {
  for bookmark in add_chains(edit @chains, @tree, nodes) { @branches[bookmark] = is_open }
}

pub fn Bookmarks.zoom_to(edit self, at: Size) { @zoom = Pin { bookmark: @bookmark_for(at) } }

// A person's own choice holds under any list of steps, even one that she goes back to.
pub fn Bookmarks.select(edit self, at: Size) { @selection = Pin { bookmark: @bookmark_for(at) } }

// A stand-in isn't her choice, so going back to an earlier list brings back the place that it had.
pub fn Bookmarks.select_stand_in(edit self, at: Size) { @selection.bookmark = @bookmark_for(at) }

pub fn Bookmarks.deselect(edit self) { @selection = Pin {} }

fn Bookmarks.bookmark_for(edit self, at: Size) -> Bookmark {
  add_chains(edit @chains, @tree, [at])[0]
}

// This is for another capture. It keeps only the selection, and lets go of the tree.
pub fn Bookmarks.start_afresh(edit self) { (@tree, @branches, @zoom) = (build([]), Map(), Pin {}) }

// A bookmark whose chain of calls is still there stays on it, and any other follows its samples.
pub fn Bookmarks.move_to(edit self, tree: Tree, source: Source) {
  spec kept = old @chains.paths
  claim kept.is_prefix_of(@chains.paths) and identical(@tree, tree)
  claim stays(old @zoom, @zoom, kept, tree, source)
  claim stays(old @selection, @selection, kept, tree, source)

  // A branch that both trees have stays open, or closed, or left to itself.
  claim every bookmark, path in @chains.paths {
    if (old @tree).shape.paths.has(path) and tree.shape.paths.has(path) {
      @branches.get(bookmark) == (old @branches).get(bookmark)
    }
  }

  if source != @source {
    heirs = if source.capture == @source.capture { @heirs_in(tree) } else { Map<Bookmark, Heir>() }
    @pass_on_branches(heirs)
    @zoom.move(@source, source, heirs)
    @selection.move(@source, source, heirs)
  }

  (@tree, @source) = (tree, source)
}

// A pin stays on its chain if the tree has that, unless it has been in this tree before.
spec fn stays(before: Pin, after: Pin, kept: [List<Text>], tree: Tree, source: Source) -> Bool {
  if kept.get(before.bookmark) is some(path) and tree.shape.paths.has(path) {
    after.bookmark == before.bookmark or after.bookmark == before.history.get(source)
  }
}

// Finds where each bookmark has gone, if its chain is in this tree and not in the next.
fn Bookmarks.heirs_in(edit self, next: Tree) -> Map<Bookmark, Heir> {
  claim identical(self, Bookmarks { ..old self, chains: @chains })
  claim (old @chains.paths).is_prefix_of(@chains.paths)
  claim every bookmark, _ in result {
    (old @chains.paths).get(bookmark) is some(path) and not next.shape.paths.has(path)
  }

  (before, after) = (@chains.twins_in(@tree.shape), @chains.twins_in(next.shape))
  var lost = Map<Size, Bookmark>()
  for bookmark in @branches.keys() + [@zoom.bookmark, @selection.bookmark] {
    invariant every _, it in lost { after.get(it) is some(none) }

    if before[bookmark] is some(at) and after[bookmark] is none { lost[at] = bookmark }
  }

  found = moves.find(@tree, next, Set.of(lost.keys())).values()
  added = add_chains(edit @chains, next, found.map(move => move.to))
  var heirs = Map<Bookmark, Heir>()
  for at, move in found {
    is_mostly_it = move.samples * 2 > next.total[move.to]
    heirs[lost[move.from]] = Heir { bookmark: added[at], is_mostly_it }
  }

  heirs
}

// A branch doesn't open or close one that was there already, or that's mostly made of others.
fn Bookmarks.pass_on_branches(edit self, heirs: Map<Bookmark, Heir>) {
  before = @chains.twins_in(@tree.shape)
  for bookmark, heir in heirs {
    is_open = @branches.get(bookmark) else continue
    if heir.is_mostly_it and before[heir.bookmark] is none { @branches[heir.bookmark] = is_open }
  }
}

fn Pin.move(edit self, from: Source, to: Source, heirs: Map<Bookmark, Heir>) {
  if @bookmark != root { @history[from] = @bookmark }
  @bookmark = @history.get(to) else heirs.get(@bookmark)?.bookmark else @bookmark
}

// Returns a bookmark for each of these nodes. Their callers are looked up only once, since a stack
// may be very deep.
fn add_chains(edit chains: Shape, tree: Tree, nodes: [Size]) -> List<Bookmark> {
  claim (old chains.paths).is_prefix_of(chains.paths)

  var known = Map<Size, Bookmark>()
  known[root] = root
  for node in nodes {
    invariant every _, bookmark in known { bookmark < chains.nodes.size }

    var way = List<Size>(), at = node
    while not known.has(at) {
      way.push(at)
      at = tree.parent(at)
    }

    for below in reverse way {
      known[below] = chains.child(known[tree.parent(below)], tree.name(below), 0)
    }
  }

  nodes.map(node => known[node])
}
