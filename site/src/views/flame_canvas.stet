// A canvas whose boxes glide to wherever they've been put.
import browser
import ../rules/glide { Box }
import ./flame_paint { Frame, paint }

const glide_ms = 750.0

pub view FlameCanvas(boxes: List<Box>, frame: Frame, ...canvas) {
  var surface: HTMLCanvasElement? = none
  var is_dark = false
  var shown = List<Box>()
  var row = 0.0

  task move_boxes {
    restart on boxes, frame.row

    if not @shown.is_empty() and not Window.matches_media("(prefers-reduced-motion)") {
      glides = glide.plan(@shown.filter(box => box.opacity > 0.5), boxes)
      first_row = @row
      start = await Window.next_frame()
      loop {
        progress = ((await Window.next_frame()) - start) / glide_ms
        if progress >= 1.0 { break }
        @shown = glides.map(it => it.at(progress))
        @row = first_row + (frame.row - first_row) * progress
      }
    }

    (@shown, @row) = (boxes, frame.row)
  }

  task repaint {
    restart on @surface is none, @is_dark, @shown, @row, frame

    if @surface is some(canvas) {
      paint(canvas, @shown, Frame { ..frame, row: @row }, @is_dark)
    }
  }

  fn attach(canvas: HTMLCanvasElement) {
    @surface = canvas
    dark = window.match_media("(prefers-color-scheme: dark)")
    @is_dark = dark.matches
    dark.on_change(_ => @is_dark = dark.matches)
  }

  // A size in whole pixels keeps the words sharp.
  <canvas
    style.width="{frame.width}px"
    style.height="{frame.height}px"
    role="img"
    aria-label="Flame graph"
    on.mount={attach(element)}
    ...
  ></canvas>
}
