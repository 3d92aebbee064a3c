import ./stacks { Stack }

// There are few names, so that generated stacks often share calls and recurse.
pub table Name | text: Str {
  a            | "a"
  b            | "b"
  c            | "c"
  open         | "lib!open"
  seek         | "lib!seek"
  a_offset     | "a+0x8"
  a_template   | "void a<T>(T)+0x4"
}

pub data Drawn { names: List<Name>, extra: u8 }

pub fn stacks_from(drawn: [Drawn]) -> List<Stack> {
  List.filled_by(drawn.size, i => Stack {
    frames: drawn[i].names.map(name => Text(name.text)),
    count: Int(drawn[i].extra) + 1,
    line: i + 1,
  })
}
