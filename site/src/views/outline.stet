// The tree as rows that open and close.
import extra/tree_view
import extra/viewers/outline
import extra/viewers/trees
import ../rules/atlas { Atlas }
import ../rules/tree { Tree }
import ../state/profile
import ../state/selection
import ./parts { FunctionName, Share }

// A branch starts open if it has at least this much of the tree.
const open_percent = 10

pub view Outline() {
  live content = outline_of(profile.tree, profile.atlas)
  live rows = tree_view.tree(
    @content,
    selected: if selection.node is some(at) { profile.atlas.keys[at] } else { none },
    selects_branches: true,
    on.select: if profile.atlas.find(value) is some(at) { selection.pick_node(at) },
  )

  <div class="outline" style.--digits={profile.captured.with_commas().size}>
    <div class="outline-head" aria-hidden="true">
      <span class="figures">
        <span class="figure share">"Share"</span>
        <span class="figure">
          if profile.is_upside_down { "Samples" } else { "Total" }
        </span>
        if not profile.is_upside_down { <span class="figure">"Self"</span> }
      </span>
      <span>"Function"</span>
    </div>
    <tree_view.Rows tree={@rows} label="Call tree" class="outline-rows">
      view row(it) {
        <tree_view.TreeRow tree={@rows} row={it} class="outline-row">
          if profile.atlas.find(it.id) is some(at) { <Cells at={at}/> }
        </tree_view.TreeRow>
      }
    </tree_view.Rows>
  </div>
}

view Cells(at: Size) {
  total = profile.tree.total.get(at) else return
  name = profile.tree.name(at)
  own = profile.tree.own[at]

  <FunctionName name={name} class.lit={selection.function == name}/>
  <span class="figures">
    <Share part={total} whole={profile.captured}/>
    <span class="figure">{total.with_commas()}</span>
    // Upside down, a chain ends at an outermost caller, so what ends there isn't self time.
    if not profile.is_upside_down {
      <span class="figure" class.muted={own == 0}>{own.with_commas()}</span>
    }
  </span>
}

fn outline_of(tree: Tree, atlas: Atlas) -> trees.Tree {
  var builder = outline.builder<trees.Entry>(), open_branches = 0
  for at in atlas.order {
    while open_branches > atlas.depths[at] {
      builder.end()
      open_branches -= 1
    }

    entry = trees.Entry { id: atlas.keys[at], label: tree.name(at) }
    if tree.children[at].is_empty() {
      builder.leaf(entry)
    } else {
      builder.begin(entry, tree.total[at] * 100 >= tree.samples() * open_percent)
      open_branches += 1
    }
  }

  builder.finish()
}
