fn box(key: Str, left: F64, width: F64, depth: F64, is_lit: Bool = false) -> Box {
  name = key.first_bytes(1)
  Box {
    key,
    look: if is_lit { :lit(name) } else { :plain(name) },
    span: Span { left, width, depth },
  }
}

fn picture(glides: [Glide], progress: F64) -> List<Text> {
  glides.map(glide => glide.at(progress)).filter(it => it.opacity > 0.5).map(it => {
    "{it.key} {it.span.left.to_fixed(0)}+{it.span.width.to_fixed(0)} {it.span.depth.to_fixed(0)}"
  })
}

test "a box that's in both pictures slides, and the others fade" {
  glides = plan(
    [box("a", 0.0, 10.0, 0.0), box("b", 10.0, 5.0, 0.0)],
    [box("a", 20.0, 30.0, 2.0), box("c", 0.0, 5.0, 0.0)],
  )
  expect picture(glides, 0.0) == ["b 10+5 0", "a 0+10 0"]
  expect picture(glides, 0.5) == ["a 10+20 1"]
  expect picture(glides, 1.0) == ["a 20+30 2", "c 0+5 0"]
}

test "lit pieces fly together to fill their new box, and apart again" {
  pieces = [box("f1", 50.0, 2.0, 3.0, is_lit: true), box("f2", 10.0, 2.0, 5.0, is_lit: true)]
  whole = [box("f1", 20.0, 60.0, 0.0, is_lit: true)]
  expect picture(plan(pieces, whole), 1.0) == ["f1 20+60 0", "f2 20+30 0", "f1 50+30 0"]
  expect picture(plan(whole, pieces), 1.0) == ["f2 10+2 5", "f1 50+2 3"]
}
