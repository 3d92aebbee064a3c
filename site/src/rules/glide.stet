// How one picture of the flame graph turns into the next.
import ./flame { Span }

// A box is a function's place, which may be lit, or else a mark. A `piece` is a lit place that's
// flying to join the others, and goes without a label.
pub type Look = plain(name: Text) | lit(name: Text) | piece | mark

// A box that has the same `key` in both pictures slides from one place to the other.
pub data Box { key: Text, look: Look, span: Span, opacity: F64 = 1.0 }

pub fn Box.is_lit(self) -> Bool { @look is :lit(_) | :piece }

pub data Glide { from: Box, to: Box }

pub fn plan(before: [Box], after: [Box]) -> List<Glide> {
  if gathering(before, after) is some(glides) { return glides }
  if gathering(after, before) is some(glides) {
    return glides.map(glide => Glide { from: glide.to, to: glide.from })
  }

  match_up(before, after)
}

// Boxes that are in only one of the pictures fade.
fn match_up(before: [Box], after: [Box]) -> List<Glide> {
  var unmatched = Map.of(before, box => (box.key, box))
  staying = after.map(to => Glide { from: unmatched.swap_remove(to.key) else hidden(to), to })
  unmatched.map((_, from) => Glide { from, to: hidden(from) }) + staying
}

fn hidden(box: Box) -> Box { Box { ..box, opacity: 0.0 } }

// If the lit function's pieces come together in one box, each flies to its own part of that.
fn gathering(before: [Box], after: [Box]) -> List<Glide>? {
  whole = try main_lit_box(after)
  pieces = before.filter(box => box.look == whole.look)
  if pieces.is_empty() or main_lit_box(before) is not none { return none }

  var glides =
    match_up(before.filter(box => not box.is_lit()), after.filter(box => box.key != whole.key))
  glides.push(Glide { from: hidden(whole), to: whole })

  scale = whole.span.width / pieces.sum(piece => piece.span.width)
  var left = whole.span.left
  for piece in pieces.sorted_by(it => (it.span.left * 1e6).to_int() else 0) {
    span = Span { left, width: piece.span.width * scale, depth: whole.span.depth }
    flying = Box { ..piece, look: :piece }
    glides.push(Glide { from: flying, to: Box { ..flying, span } })
    left += span.width
  }

  glides
}

// Returns the lit box that has most of the lit width, if there is one.
fn main_lit_box(boxes: [Box]) -> Box? {
  lit = boxes.filter(box => box.is_lit())
  width = lit.sum(box => box.span.width)
  copy try lit.first_where(box => box.span.width * 2.0 > width)
}

// `progress` goes from 0 to 1. Boxes go early and come late, to leave the moving ones in plain
// view.
pub fn Glide.at(self, progress: F64) -> Box {
  (from, to) = (@from.span, @to.span)
  rest = 1.0 - progress
  eased = progress * progress * (3.0 - 2.0 * progress)
  faded = if @to.opacity > @from.opacity { progress.pow(6.0) } else { 1.0 - rest.pow(3.0) }
  span = Span {
    left: mix(from.left, to.left, eased),
    width: mix(from.width, to.width, eased),
    depth: mix(from.depth, to.depth, eased),
  }

  Box { ..@to, span, opacity: mix(@from.opacity, @to.opacity, faded) }
}

fn mix(from: F64, to: F64, part: F64) -> F64 { from + (to - from) * part }
