// Paints the flame graph's boxes.
import browser
import ../rules/glide { Box }
import ../rules/names

const narrowest_label = 26.0
const padding = 4.0

// A lit box is never thinner than this, so that the smallest call still shows.
const narrowest_lit = 1.5

// How far apart a mark's stripes are.
const stripe_gap = 6.0

// Hues run from yellow-green to pink, since orange is kept for the function that's lit.
const first_hue = 100
const hue_range = 240

// Sizes are in CSS pixels.
pub data Frame {
  width: F64,
  height: F64,
  row: F64,
  scrolled: F64,
  selected_key: Text,
  hovered_key: Text,
}

// `tone` is a box's lightness and chroma. `ember` is the same as --ember in style.css.
table Theme | tone: Str    | hovered_tone: Str | ink: Str  | ember: Str | on_ember: Str {
  light     | "0.88 0.055" | "0.8 0.09"        | "#1c2320" | "#d9400b"  | "#fff"
  dark      | "0.41 0.055" | "0.51 0.08"       | "#eef3f0" | "#ff7a3d"  | "#1d0b02"
}

data Rect { x: F64, y: F64, width: F64, height: F64 }

pub fn paint(canvas: HTMLCanvasElement, boxes: [Box], frame: Frame, is_dark: Bool) {
  ratio = window.device_pixel_ratio
  canvas.width = (frame.width * ratio).to_int_clamped(1, 16_000)
  canvas.height = (frame.height * ratio).to_int_clamped(1, 16_000)
  pen = canvas.get_context("2d") else return
  pen.scale(ratio, ratio)
  pen.font = "12px {window.get_computed_style(canvas).get_property_value("font-family")}"
  pen.text_baseline = :middle

  theme = if is_dark { Theme.dark } else { Theme.light }
  visible = boxes.filter(box => is_visible(box, frame))

  // The lit boxes go on top, since a sliver is drawn wider than it is.
  for is_lit in [false, true] {
    for box in visible {
      if box.is_lit() == is_lit { paint_box(pen, box, frame, theme) }
    }
  }

  if visible.first_where(box => box.key == frame.selected_key) is some(box) {
    rect = rect_of(box, frame)
    pen.global_alpha = box.opacity
    pen.stroke_style = theme.ink
    pen.line_width = 1.5
    pen.stroke_rect(rect.x, rect.y + 0.5, rect.width, rect.height - 1.0)
  }
}

fn is_visible(box: Box, frame: Frame) -> Bool {
  box.opacity > 0.02 and -frame.row < box.span.depth * frame.row - frame.scrolled < frame.height
}

// Boxes that are wide enough leave a gap between them, but a mark fills its width.
fn rect_of(box: Box, frame: Frame) -> Rect {
  width = box.span.width * frame.width / 100.0
  gap = if box.look is :mark { 0.0 } else { min(1.0, width / 4.0) }
  Rect {
    x: box.span.left * frame.width / 100.0,
    y: box.span.depth * frame.row - frame.scrolled,
    width: max(width - gap, if box.is_lit() { narrowest_lit } else { 0.0 }),
    height: frame.row - 1.0,
  }
}

fn paint_box(pen: CanvasRenderingContext2D, box: Box, frame: Frame, theme: Theme) {
  rect = rect_of(box, frame)
  pen.global_alpha = box.opacity
  match box.look {
    :plain(name) => {
      tone = if box.key == frame.hovered_key { theme.hovered_tone } else { theme.tone }
      fill(pen, rect, "oklch({tone} {hue_of(name)})")
      paint_label(pen, rect, name, theme.ink)
    }
    :lit(name) => {
      fill(pen, rect, theme.ember)
      paint_label(pen, rect, name, theme.on_ember)
    }
    :piece => fill(pen, rect, theme.ember)
    :mark => paint_mark(pen, rect)
  }
}

fn fill(pen: CanvasRenderingContext2D, rect: Rect, color: Str) {
  pen.fill_style = color
  pen.fill_rect(rect.x, rect.y, rect.width, rect.height)
}

fn paint_label(pen: CanvasRenderingContext2D, rect: Rect, name: Str, color: Str) {
  if rect.width < narrowest_label { return }

  pen.fill_style = color
  pen.fill_text(
    label_of(pen, name, rect.width - 2.0 * padding),
    rect.x + padding,
    rect.y + rect.height / 2.0 + 0.5,
  )
}

// A mark is gray and hatched, as no function's box is. The same grays suit both themes.
fn paint_mark(pen: CanvasRenderingContext2D, rect: Rect) {
  fill(pen, rect, "#8888")
  if rect.width < stripe_gap { return }

  pen.save()
  pen.begin_path()
  pen.rect(rect.x, rect.y, rect.width, rect.height)
  pen.clip()
  pen.begin_path()
  var x = rect.x - rect.height
  while x < rect.x + rect.width {
    pen.move_to(x, rect.y + rect.height)
    pen.line_to(x + rect.height, rect.y)
    x += stripe_gap
  }

  pen.stroke_style = "#888"
  pen.stroke()
  pen.restore()
}

// The library's prefix is the first thing to go when there's little room, and then the name's end.
fn label_of(pen: CanvasRenderingContext2D, name: Str, room: F64) -> Text {
  if pen.measure_text(name).width <= room { return name }

  (_, rest) = names.split_name(name)
  short = if rest == "*" { Text(name) } else { rest }
  width = pen.measure_text(short).width
  if width <= room { return short }

  fitting = (F64(short.size) * room / width - 1.7).to_int_clamped(0, short.size)
  if fitting < 2 { "" } else { "{short.first_bytes(fitting)}…" }
}

// A library's functions all get the same color.
fn hue_of(name: Str) -> Int {
  var hash = 0
  for byte in (names.library_of(name) else name).bytes { hash = (hash * 131 + byte) % 9973 }
  first_hue + hash % hue_range
}
