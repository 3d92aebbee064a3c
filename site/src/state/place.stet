// Where a person has got to. It's kept here since the views that show it come and go, as they do
// when the window's layout changes.
import extra/data_table { Query }
import ./captures
import ./profile

// A branch is open if it has at least this much of the tree, unless the person has closed it.
const open_percent = 10

// Both fields hold nodes' keys. `chosen` says whether a branch is open. It leaves out those that
// opened by themselves, so a branch that a step makes heavy opens too.
data Place { chosen: Map<Text, Bool> = Map(), zoomed_key: Text = "" }

var upright = Place {}
var upside_down = Place {}

// The search and the sorting under Functions.
pub var query = Query {}

live here = if profile.is_upside_down { @upside_down } else { @upright }

pub live zoomed_key = @here.zoomed_key

live heavy = profile.atlas.order.filter(is_heavy).map(at => profile.atlas.keys[at])

pub live open_keys = @heavy.filter(key => not @here.chosen.has(key))
  + @here.chosen.filter((_, is_open) => is_open).map((key, _) => key)

task start_tree_afresh {
  restart on captures.current.id

  (@upright, @upside_down) = (Place {}, Place {})
}

// A comparison has other columns, and an order of its own.
task start_table_afresh {
  restart on captures.baseline is none

  @query = Query {}
}

fn is_heavy(at: Size) -> Bool {
  profile.tree.total[at] * 100 >= profile.tree.samples() * open_percent
    and not profile.tree.children[at].is_empty()
}

pub fn is_open(at: Size) -> Bool { @here.chosen.get(profile.atlas.keys[at]) else is_heavy(at) }

pub fn was_closed(at: Size) -> Bool { @here.chosen.get(profile.atlas.keys[at]) == false }

pub fn set_open(key: Str, is_open: Bool) {
  edit place = if profile.is_upside_down { @upside_down } else { @upright }
  place.chosen[key] = is_open
}

pub fn zoom_to(key: Str) {
  edit place = if profile.is_upside_down { @upside_down } else { @upright }
  place.zoomed_key = key
}

pub fn set_query(query: Query) { @query = query }
