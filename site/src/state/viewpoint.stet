// Where a person has got to in the tree: her branches, her zoom and her selected place. They're
// kept here since the views that show them come and go, as they do when the window's layout
// changes.
import ../rules/bookmarks { Bookmarks, Source }
import ./captures
import ./profile

// A branch is open if it has at least this much of the tree, unless the person has closed it.
const open_percent = 10

// These leave out the branches that opened by themselves, so one that a step makes heavy opens too.
var upright = Bookmarks()
var upside_down = Bookmarks()

live source = Source { capture: captures.current.id, steps: profile.steps }

// This is right for the tree at once, before `keep_up` has stored it.
live here = moved_here(if profile.is_upside_down { @upside_down } else { @upright })
live nodes = @here.nodes()

// The node that fills the flame graph's width.
pub live zoom = @nodes.zoom

// It's none if no place has been selected, or if that one isn't in this tree.
pub live selected_node = @nodes.selection

live heavy = profile.atlas.order.filter(is_heavy)

pub live open_branches = @heavy.filter(at => not @nodes.branches.has(at))
  + @nodes.branches.filter((_, is_open) => is_open).map((at, _) => at)

// Each step starts from where the one before it left things.
task keep_up {
  run while not captures.is_loading and captures.in_question is none
  restart on @source, profile.is_upside_down

  store(@here)
}

task start_afresh {
  run while not captures.is_loading
  restart on captures.current.id

  @upright.start_afresh()
  @upside_down.start_afresh()
  store(@here)
}

fn moved_here(take bookmarks: Bookmarks) -> Bookmarks {
  bookmarks.move_to(profile.tree, @source)
  bookmarks
}

fn store(take bookmarks: Bookmarks) {
  if profile.is_upside_down { @upside_down = bookmarks } else { @upright = bookmarks }
}

fn change(make_change: fn(edit Bookmarks)) {
  var changed = copy @here
  make_change(edit changed)
  store(changed)
}

fn is_heavy(at: Size) -> Bool {
  profile.tree.total[at] * 100 >= profile.tree.samples() * open_percent
    and not profile.tree.children[at].is_empty()
}

pub fn is_open(at: Size) -> Bool { @nodes.branches.get(at) else is_heavy(at) }

pub fn was_closed(at: Size) -> Bool { @nodes.branches.get(at) == false }

pub fn set_open(branches: [Size], is_open: Bool) { change(it => it.set_open(branches, is_open)) }

pub fn zoom_to(at: Size) { change(it => it.zoom_to(at)) }

// The other way up forgets its selected place, which may be another function's.
pub fn select(at: Size) {
  deselect()
  change(it => it.select(at))
}

pub fn select_stand_in(at: Size) { change(it => it.select_stand_in(at)) }

pub fn deselect() {
  @upright.deselect()
  @upside_down.deselect()
}
