// The tree as rows that open and close.
import extra/tree_view
import extra/viewers/outline
import extra/viewers/trees
import ../rules/atlas { Atlas }
import ../rules/tree { Tree }
import ../state/commands
import ../state/profile
import ../state/selection
import ../state/viewpoint
import ./parts { FunctionName, Share }
import ./step_menu

// tree_view indents no further than this, so from here down each row says what level it's on.
const last_indented_level = 25

pub view Outline() {
  live content = outline_of(profile.tree, profile.atlas)

  // tree_view opens the way to whatever it's told is selected, even through a branch that was
  // closed.
  live rows = tree_view.tree(
    @content,
    selected: if selection.node is some(at) and not selection.is_hidden {
      profile.atlas.keys[at]
    } else {
      none
    },
    open: viewpoint.open_branches.map(at => profile.atlas.keys[at]),
    selects_branches: true,
    on.open: note_choices(value),
    on.select: select_row(value),
  )

  fn follow_keys(event: KeyEvent) {
    // The tree keeps what's typed from the rest of the page, so the shortcuts are run from here.
    if event.key.size == 1 {
      event.stop_propagation()
      return commands.press(event)
    }

    // The selection follows the arrows, so that a step's key acts on the row that they're on.
    if not (event.key.starts_with("Arrow") or event.key is "Home" | "End" | "PageUp" | "PageDown") {
      return
    }

    current = @rows.shown.nodes.get(@rows.shown.current) else return
    select_row(current.value.id)
  }

  fn note_choices(now_open: [Text]) {
    before = Set.of(viewpoint.open_branches)
    after = Set.of(now_open.filter_map(key => profile.atlas.find(key)))
    viewpoint.set_open(before.keys().filter(at => not after.has(at)), false)
    viewpoint.set_open(after.keys().filter(at => not before.has(at)), true)
  }

  <div class="outline" style.--digits={profile.captured.with_commas().size}>
    <div class="outline-head" aria-hidden="true">
      <span class="figures">
        <span class="figure share">"Share"</span>
        <span class="figure">
          if profile.is_upside_down { "Samples" } else { "Total" }
        </span>
        if not profile.is_upside_down { <span class="figure">"Self"</span> }
      </span>
      <span>"Function"</span>
    </div>
    <tree_view.Rows
      tree={@rows}
      label="Call tree"
      class="outline-rows"
      on.keydown={follow_keys(event)}
    >
      view row(it) {
        <tree_view.TreeRow
          tree={@rows}
          row={it}
          class="outline-row"
          on.contextmenu={if profile.atlas.find(it.id) is some(at) { step_menu.open(at, event) }}
        >
          if profile.atlas.find(it.id) is some(at) { <Cells at={at}/> }
        </tree_view.TreeRow>
      }
    </tree_view.Rows>
  </div>
}

fn select_row(key: Str) { selection.select_node(profile.atlas.find(key) else return) }

view Cells(at: Size) {
  total = profile.tree.total.get(at) else return
  name = profile.tree.name(at)
  own = profile.tree.own[at]
  level = profile.atlas.depths[at] + 1

  // A screen reader is told the level already.
  if level >= last_indented_level {
    <span class="level" title="Level {level}" aria-hidden="true">"{level}"</span>
  }
  <FunctionName name={name} class.lit={selection.lit == name}/>
  <span class="figures">
    <Share part={total} whole={profile.captured}/>
    <span class="figure">{total.with_commas()}</span>
    // Upside down, a chain ends at an outermost caller, so what ends there isn't self time.
    if not profile.is_upside_down {
      <span class="figure" class.muted={own == 0}>{own.with_commas()}</span>
    }
  </span>
}

fn outline_of(tree: Tree, atlas: Atlas) -> trees.Tree {
  var builder = outline.builder<trees.Entry>(), open_branches = 0
  for at in atlas.order {
    while open_branches > atlas.depths[at] {
      builder.end()
      open_branches -= 1
    }

    // With labels, the letters that take steps would also jump to rows that begin with them.
    entry = trees.Entry { id: atlas.keys[at], label: "" }
    if tree.children[at].is_empty() {
      builder.leaf(entry)
    } else {
      builder.begin(entry, false)
      open_branches += 1
    }
  }

  builder.finish()
}
