// The tree as a flame graph. Boxes keep their keys through a step, so they glide to their new
// places.
import icons { Icon }
import ../rules/figures
import ../rules/flame { Block, Layout }
import ../rules/names
import ../rules/shape { root }
import ../state/captures
import ../state/profile
import ../state/selection
import ./parts { FunctionName }

// A box that's narrower than this percentage has no room for a word.
const narrowest_label = 3.0

// Hues run from yellow-green to pink, since orange is kept for the function that's lit.
const first_hue = 100
const hue_range = 240

pub view FlameGraph() {
  var zoomed_key = ""
  var hovered_key = ""

  live focus = profile.atlas.find(@zoomed_key) else root
  live layout = Layout(profile.tree, @focus)

  // Moving an element in the document would cut its glide short, so their order mustn't change.
  live blocks = @layout.blocks(profile.tree, selection.lit_places)
    .map(block => (profile.atlas.keys[block.node], block))
    .sorted_by(it => it.0[..])
  live levels = (@blocks.map(it => it.1.span.depth).max() else 0) + 1

  task start_zoomed_out {
    restart on captures.current.id, profile.is_upside_down

    @zoomed_key = ""
  }

  <figure class="flame">
    <div class="scroller">
      <div
        class="graph"
        role="img"
        aria-label="Flame graph"
        style.--levels={@levels}
        on.pointerleave={@hovered_key = ""}
      >
        for (key, block) in @blocks key key {
          <Box
            block={block}
            on.pointerenter={@hovered_key = key}
            on.click={selection.pick_node(block.node)}
            on.dblclick={@zoomed_key = if @zoomed_key == key { "" } else { key }}
          />
        }
      </div>
    </div>
    <figcaption>
      <Caption hovered={profile.atlas.find(@hovered_key)}/>
      if @focus != root {
        <button class="small end" on.click={@zoomed_key = ""}>
          <Icon name={icons.zoom_out}/>"Zoom out"
        </button>
      }
    </figcaption>
  </figure>
}

view Box(block: Block, ...div) {
  name = profile.tree.name(block.node)

  <div
    class="box"
    class.lit={selection.lit == name}
    class.picked={selection.node == block.node}
    style.left="{block.span.left}%"
    style.width="{block.span.width}%"
    style.--depth={block.span.depth}
    style.--hue={hue_of(name)}
    ...
  >
    if block.span.width >= narrowest_label { <span>{label_of(name, block.span.width)}</span> }
  </div>
}

view Caption(hovered: Size?) {
  if hovered is some(node) {
    total = profile.tree.total[node]
    <FunctionName name={profile.tree.name(node)}/>
    <span class="figure">"{figures.share(total, profile.captured)}, {figures.samples(total)}"</span>
  } else {
    if selection.lit is some(name) {
      <span class="swatch"></span><FunctionName name={name} class="lit"/>
    }
    <span class="muted hint">"Click a box to select it, or double-click to zoom."</span>
  }
}

// The library's prefix is the first thing to go when there's little room.
fn label_of(name: Str, width: F64) -> Text {
  (_, rest) = names.split_name(name)
  if width > F64(name.size) or rest == "*" { name } else { rest }
}

// A library's functions all get the same color.
fn hue_of(name: Str) -> Int {
  var hash = 0
  for byte in (names.library_of(name) else name).bytes { hash = (hash * 131 + byte) % 9973 }
  first_hue + hash % hue_range
}
