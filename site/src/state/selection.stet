// Which function a person has picked, and which of its places in the tree.
import ./place
import ./profile

// A place has no twin in the tree that's the other way up, so `key` is for just one of them.
data Pick { function: Text, key: Text = "", is_upside_down: Bool = false }

var pick: Pick? = none

// It's none while a step has taken the function out of the tree, and comes back if that's undone.
pub live function: Text? = if @pick is some(it) and profile.totals.has(it.function) {
  it.function
} else {
  none
}

pub live places: List<Size> = profile.atlas.places.get(@function else "") else []

// With nothing selected, the function that's most scattered is lit.
pub live lit: Text? = @function else @scattered

live scattered: Text? =
  profile.leads.filter_map(lead => if lead is :scattered(it) { it.name } else { none }).first()

pub live lit_places: List<Size> = profile.atlas.places.get(@lit else "") else []

// If the place that was picked has gone, the function's heaviest one stands in.
pub live node: Size? = if @pick is some(it) {
  key = if it.is_upside_down == profile.is_upside_down { it.key } else { "" }
  profile.atlas.find(key) else @places.first()
} else {
  none
}

// These are the branches above the selection that aren't open.
live in_the_way: List<Size> = if @node is some(at) {
  profile.tree.path_to(profile.tree.parent(at)).filter(branch => not place.is_open(branch))
} else {
  []
}

pub live is_hidden = not @in_the_way.is_empty()

// A step or turning over may put the selection somewhere new. The way to it then opens, except
// where the person has closed it.
task follow {
  run while @in_the_way.any(branch => not place.was_closed(branch))

  open(@in_the_way.filter(branch => not place.was_closed(branch)))
}

fn open(branches: [Size]) {
  for at in branches { place.set_open(profile.atlas.keys[at], true) }
}

fn select(pick: Pick) {
  @pick = pick
  open(@in_the_way)
}

pub fn pick_function(function: Str) { select(Pick { function }) }

pub fn pick_node(at: Size) {
  select(Pick {
    function: profile.tree.name(at),
    key: profile.atlas.keys[at],
    is_upside_down: profile.is_upside_down,
  })
}

// Moves through the function's places, from heaviest to lightest and round again.
pub fn move_by(distance: Int) {
  at = @places.find(@node else return) else return
  pick_node(@places[(at + distance).floor_mod(@places.size)])
}

pub fn clear() { @pick = none }
