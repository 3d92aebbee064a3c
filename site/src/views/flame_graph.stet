// The tree as a flame graph. It's on a canvas, since thousands of boxes move at each step.
import browser
import icons { Icon }
import ../rules/figures
import ../rules/flame { Block, Content, Layout }
import ../rules/glide { Box, Look }
import ../rules/shape { root }
import ../state/profile
import ../state/selection
import ../state/viewpoint
import ./flame_canvas { FlameCanvas }
import ./flame_paint { Frame }
import ./parts { FunctionName }
import ./step_menu

// Rows shrink to fit the pane, until their words would be too small to read.
const least_row = 15.0
const most_row = 26.0

// How many pixels the pointer may be from a lit sliver.
const reach = 2.0

pub view FlameGraph() {
  var pointer: (F64, F64)? = none
  var size = (0.0, 0.0)
  var scrolled = 0.0

  live layout = Layout(profile.tree, profile.atlas, viewpoint.zoom)
  live blocks = @layout.blocks(profile.tree, selection.lit_places)
  live boxes = @blocks.map(block => box_for(block))
  live levels = flame.levels(@blocks)
  live row = (@size.1 / @levels).floor().clamp(least_row, most_row)
  live hovered = if @pointer is some((x, y)) { content_at(x, y) } else { none }

  live frame = Frame {
    width: @size.0,
    height: @size.1,
    row: @row,
    scrolled: @scrolled,
    selected_key: key_of(selection.node),
    hovered_key: if @hovered is some(:place(node)) { key_of(node) } else { "" },
  }

  fn watch(scroller: HTMLElement) {
    ResizeObserver(_ => @size = (F64(scroller.client_width), F64(scroller.client_height)))
      .observe(scroller)
    scroller.on_scroll(_ => @scrolled = scroller.scroll_top)
  }

  fn content_at(x: F64, y: F64) -> Content? {
    pixel = 100.0 / @size.0
    flame.content_at(@blocks, selection.lit_places, x * pixel, y / @row, reach * pixel)
  }

  // A click's own position is rounded to a pixel, which may be in the next box. A finger has left
  // by then, so that's all there is for a tap.
  fn clicked(event: PointerEvent) -> Content? {
    if @pointer is none { content_at(event.x, event.y) } else { @hovered }
  }

  fn select_clicked(event: PointerEvent) {
    // Selecting can move the rows, so a double click's second click may be on another box.
    if event.click_count > 1 { return }

    if clicked(event) is some(:place(node)) {
      selection.select_node(node)
    } else {
      selection.clear()
    }
  }

  // The first click of a double click has already selected the box, or nothing.
  fn zoom_to_selection() { viewpoint.zoom_to(selection.node else root) }

  <figure class="flame">
    <div class="scroller" on.mount={watch(element)}>
      // The outline has the same nodes, for the keyboard and for screen readers.
      <div
        class="graph"
        role="presentation"
        class.on-box={@hovered is some(:place(_))}
        style.height="{@levels * @row}px"
        on.pointermove={@pointer = (event.x, event.y)}
        on.pointerdown={@pointer = (event.x, event.y)}
        on.pointerleave={@pointer = none}
        on.click={select_clicked(event)}
        on.contextmenu={if clicked(event) is some(:place(node)) { step_menu.open(node, event) }}
        on.dblclick={zoom_to_selection()}
      >
        <FlameCanvas boxes={@boxes} frame={@frame} class="picture"/>
      </div>
    </div>
    <figcaption>
      <p class="caption"><Caption hovered={@hovered}/></p>
      if selection.node is some(node) and node != viewpoint.zoom {
        <button class="small ghost" on.click={zoom_to_selection()}>
          <Icon name={icons.zoom_in}/>"Zoom in"
        </button>
      }
      if viewpoint.zoom != root {
        <button class="small ghost" on.click={viewpoint.zoom_to(root)}>
          <Icon name={icons.zoom_out}/>"Zoom out"
        </button>
      }
    </figcaption>
  </figure>
}

fn box_for(block: Block) -> Box {
  match block.content {
    :place(node) => {
      name = profile.tree.name(node)
      look: Look = if selection.lit == name { :lit(name) } else { :plain(name) }
      Box { key: key_of(node), look, span: block.span }
    }
    :mark(mark) => Box { key: "mark {key_of(mark.first)}", look: :mark, span: block.span }
  }
}

fn key_of(node: Size?) -> Text { profile.atlas.keys[node else root] }

view Caption(hovered: Content?) {
  match hovered {
    some(:place(node)) => {
      <FunctionName name={profile.tree.name(node)}/>
      <Samples count={profile.tree.total[node]}/>
    }
    some(:mark(mark)) => {
      <span class="muted undrawn">"Places too thin or too many to draw"</span>
      <Samples count={mark.samples}/>
    }
    none => {
      if selection.lit is some(name) {
        <span class="swatch"></span><FunctionName name={name} class="lit"/>
      }
      <span class="muted hint wide-only">"Click a box to select it, or double-click to zoom."</span>
    }
  }
}

view Samples(count: Int) {
  <span class="figure">"{figures.share(count, profile.captured)}, {figures.samples(count)}"</span>
}
