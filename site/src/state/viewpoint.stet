// Where a person has got to in the tree: her branches, her zoom and her selected place. They're
// kept here since the views that show them come and go, as they do when the window's layout
// changes.
import ../rules/bookmarks { Bookmarks, Source }
import ./captures
import ./profile

// A branch is open if it has at least this much of the tree, unless the person has closed it.
const open_percent = 10

// These leave out the branches that opened by themselves, so one that a step makes heavy opens too.
var upright = Bookmarks()
var upside_down = Bookmarks()

live source = Source { capture: captures.current.id, steps: profile.steps }

// This is right for the tree at once, before `keep_up` has run.
live here = moved_here(if profile.is_upside_down { @upside_down } else { @upright })
live found = @here.found()

pub live focus = @found.zoomed
pub live picked = @found.picked

live heavy = profile.atlas.order.filter(is_heavy)

pub live open_branches = @heavy.filter(at => not @found.chosen.has(at))
  + @found.chosen.filter((_, is_open) => is_open).map((at, _) => at)

// Each step starts from where the one before it left things.
task keep_up {
  run while not captures.is_loading and captures.in_question is none
  restart on @source, profile.is_upside_down

  change(_ => {})
}

task start_afresh {
  run while not captures.is_loading
  restart on captures.current.id

  @upright.start_afresh()
  @upside_down.start_afresh()
  change(_ => {})
}

fn moved_here(take marks: Bookmarks) -> Bookmarks {
  marks.move_to(profile.tree, @source)
  marks
}

fn change(make_change: fn(edit Bookmarks)) {
  var changed = copy @here
  make_change(edit changed)
  if profile.is_upside_down { @upside_down = changed } else { @upright = changed }
}

fn is_heavy(at: Size) -> Bool {
  profile.tree.total[at] * 100 >= profile.tree.samples() * open_percent
    and not profile.tree.children[at].is_empty()
}

pub fn is_open(at: Size) -> Bool { @found.chosen.get(at) else is_heavy(at) }

pub fn was_closed(at: Size) -> Bool { @found.chosen.get(at) == false }

pub fn set_open(branches: [Size], is_open: Bool) { change(it => it.set_open(branches, is_open)) }

pub fn zoom_to(at: Size) { change(it => it.zoom_to(at)) }

pub fn pick(at: Size) { change(it => it.pick(at)) }

pub fn unpick() {
  @upright.unpick()
  @upside_down.unpick()
}
