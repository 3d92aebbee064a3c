// Which function a person has selected, and which of its places in the tree.
import ./profile
import ./viewpoint

var selected_name: Text? = none

// It's none while a step has taken the function out of the tree, and comes back if that's undone.
pub live function: Text? = if @selected_name is some(name) and profile.totals.has(name) {
  name
} else {
  none
}

pub live places: List<Size> = profile.atlas.places.get(@function else "") else []

// With nothing selected, the function that's most scattered is lit.
pub live lit: Text? = @function else @scattered

live scattered: Text? =
  profile.leads.filter_map(lead => if lead is :scattered(it) { it.name } else { none }).first()

pub live lit_places: List<Size> = profile.atlas.places.get(@lit else "") else []

// If the place that was selected has gone, the function's heaviest one stands in.
pub live node: Size? = viewpoint.selected_node else @places.first()

// From then on it's kept like any other, even if a step leaves another place heavier.
task keep_stand_in {
  run while viewpoint.selected_node is none and @node is some(at)

  viewpoint.select_stand_in(at)
}

// These are the branches above the selection that aren't open.
live in_the_way: List<Size> = if @node is some(at) {
  profile.tree.path_to(profile.tree.parent(at)).filter(branch => not viewpoint.is_open(branch))
} else {
  []
}

pub live is_hidden = not @in_the_way.is_empty()

// A step or turning over may put the selection somewhere new. The way to it then opens, except
// where the person has closed it.
task follow {
  run while @in_the_way.any(branch => not viewpoint.was_closed(branch))

  viewpoint.set_open(@in_the_way.filter(branch => not viewpoint.was_closed(branch)), true)
}

// A name doesn't say which place, so the heaviest stands in.
pub fn select_function(function: Str) {
  @selected_name = function
  viewpoint.deselect()
  viewpoint.set_open(@in_the_way, true)
}

pub fn select_node(at: Size) {
  @selected_name = profile.tree.name(at)
  viewpoint.select(at)
  viewpoint.set_open(@in_the_way, true)
}

// Moves through the function's places, from heaviest to lightest and round again.
pub fn move_by(distance: Int) {
  at = @places.find(@node else return) else return
  select_node(@places[(at + distance).floor_mod(@places.size)])
}

pub fn clear() {
  @selected_name = none
  viewpoint.deselect()
}
