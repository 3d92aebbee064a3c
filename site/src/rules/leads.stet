// Guesses at which steps would pay. They're rules of thumb, and no figure depends on them.
import ./atlas { Atlas }
import ./names
import ./stacks { Stack }
import ./steps { Step }
import ./tree { Tree }
import ./trimming

// Anything with less of the tree than this isn't worth a mention.
const least_percent = 3
const most_wrappers = 3

// `heaviest` is the total of the function's heaviest place.
pub data Suspect { name: Text, total: Int, own: Int, places: Int, heaviest: Int }

// `function` is what Trim names would make of this many of the tree's functions.
pub data Joining { function: Text, names: Int, total: Int }

pub type Lead =
  | many_names(Joining)
  | scattered(Suspect)
  | wrapper(Suspect)
  | recursion(samples: Int)
  | library(prefix: Text, inner_calls: Int)

pub fn Lead.step(self) -> Step {
  match self {
    :many_names(_) => :trim_names
    :scattered(suspect) => :hoist(suspect.name)
    :wrapper(suspect) => :dissolve(suspect.name)
    :recursion(_) => :fold_all
    :library(prefix, _) => :collapse(prefix)
  }
}

// The tree has to be the right way up.
pub fn find(stacks: [Stack], tree: Tree, atlas: Atlas, totals: Map<Text, Int>) -> List<Lead> {
  suspects = weigh(tree, atlas, totals)
  var leads = List<Lead>()
  if widest_joining(tree, atlas) is some(joining) { leads.push(:many_names(joining)) }
  if suspects.first_where(is_scattered) is some(suspect) { leads.push(:scattered(suspect)) }
  for suspect in suspects.filter(is_wrapper).first_items(most_wrappers) {
    leads.push(:wrapper(suspect))
  }

  recursive = stacks.sum(it => if Step.fold_all.calls_left(it.frames).size < it.frames.size {
    it.count
  } else {
    0
  })

  if matters(recursive, tree) { leads.push(:recursion(recursive)) }
  if busiest_library(tree, suspects) is some(lead) { leads.push(lead) }
  leads
}

fn matters(samples: Int, tree: Tree) -> Bool {
  samples > 0 and samples * 100 >= tree.samples() * least_percent
}

fn widest_joining(tree: Tree, atlas: Atlas) -> Joining? {
  joinings(tree, atlas)
    .filter(it => it.names >= 2 and matters(it.total, tree))
    .min_by(it => (-it.names, -it.total, it.function))
}

// This is worked out on the tree, which is much quicker than taking the step.
fn joinings(tree: Tree, atlas: Atlas) -> List<Joining> {
  var found = List<Joining>(), numbers = Map<Text, Size>()
  var number_of = List.filled(tree.size(), 0)
  for name, nodes in atlas.places {
    function = trimming.trim_names(name)
    number = copy numbers.get_or_insert(function, found.size)
    if number == found.size { found.push(Joining { function, names: 0, total: 0 }) }
    found[number].names += 1
    for at in nodes { number_of[at] = number }
  }

  // A sample may have several of the names, so a node counts only if none above it does.
  var path = List<Size>(), calls_above = List.filled(found.size, 0)
  for at in atlas.order {
    for done in path[atlas.depths[at]..] { calls_above[number_of[done]] -= 1 }
    path.truncate(atlas.depths[at])

    if calls_above[number_of[at]] == 0 { found[number_of[at]].total += tree.total[at] }
    calls_above[number_of[at]] += 1
    path.push(at)
  }

  found
}

// The heaviest come first.
fn weigh(tree: Tree, atlas: Atlas, totals: Map<Text, Int>) -> List<Suspect> {
  var suspects = List<Suspect>()
  for name, nodes in atlas.places {
    total = totals.get(name) else panic("each function in the tree has a total")
    if not matters(total, tree) { continue }
    own = nodes.sum(at => tree.own[at])
    suspects.push(Suspect { name, total, own, places: nodes.size, heaviest: tree.total[nodes[0]] })
  }

  suspects.sorted_by(it => -it.total)
}

// It does most of its own work, and no one place has more than a quarter of that.
fn is_scattered(it: Suspect) -> Bool { it.own * 2 >= it.total and it.heaviest * 4 <= it.total }

// It turns up in several places, and does next to nothing itself.
fn is_wrapper(it: Suspect) -> Bool { it.places >= 3 and it.own * 100 <= it.total }

// A namespace, or a module that holds most of the time, is more likely the game's own code.
fn busiest_library(tree: Tree, suspects: [Suspect]) -> Lead? {
  own_code =
    suspects.filter(it => it.total * 2 > tree.samples()).filter_map(it => names.library_of(it.name))
  for suspect in suspects {
    prefix = names.library_of(suspect.name) else continue
    if prefix.ends_with("::") or own_code.has(prefix) { continue }

    inner_calls = tree.shape.nodes.count(
      node => node.name.starts_with(prefix) and tree.name(node.parent).starts_with(prefix)
    )
    if inner_calls >= 3 { return :library(prefix, inner_calls) }
  }

  none
}
