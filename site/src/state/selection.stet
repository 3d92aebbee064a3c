// Which function a person has picked, and which of its places in the tree.
import ./profile

data Pick { function: Text, key: Text = "" }

var pick: Pick? = none

// It's none while a step has taken the function out of the tree, and comes back if that's undone.
pub live function: Text? = if @pick is some(it) and profile.totals.has(it.function) {
  it.function
} else {
  none
}

pub live places: List<Size> = profile.atlas.places.get(@function else "") else []

// With nothing selected, the function that's most scattered is lit.
pub live lit: Text? = @function else @scattered
live scattered: Text? = if profile.leads.first() is some(:scattered(it)) { it.name } else { none }
pub live lit_places: List<Size> = profile.atlas.places.get(@lit else "") else []

// If the place that was picked has gone, the function's heaviest one stands in.
pub live node: Size? = profile.atlas.find(@pick?.key else "") else @places.first()

pub fn pick_function(function: Str) { @pick = Pick { function } }

pub fn pick_node(at: Size) {
  @pick = Pick { function: profile.tree.name(at), key: profile.atlas.keys[at] }
}

// Moves through the function's places, from heaviest to lightest and round again.
pub fn move_by(distance: Int) {
  at = @places.find(@node else return) else return
  pick_node(@places[(at + distance).floor_mod(@places.size)])
}

pub fn clear() { @pick = none }

// A place has no twin in the tree that's the other way up, so only the function stays picked.
pub fn turn(is_upside_down: Bool) {
  if is_upside_down == profile.is_upside_down { return }
  profile.turn(is_upside_down)
  if edit @pick is some(it) { it.key = "" }
}
