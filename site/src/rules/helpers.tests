import ./stacks { Stack }
import ./steps { Step }

// There are few names, so that generated stacks often share calls and recurse.
pub table Name | text: Str {
  a            | "a"
  b            | "b"
  c            | "c"
  open         | "lib!open"
  seek         | "lib!seek"
  a_offset     | "a+0x8"
  a_template   | "void a<T>(T)+0x4"
}

pub data Drawn { names: List<Name>, extra: u8 }

pub fn stacks_from(drawn: [Drawn]) -> List<Stack> {
  List.filled_by(drawn.size, i => Stack {
    frames: drawn[i].names.map(name => Text(name.text)),
    count: Int(drawn[i].extra) + 1,
    line: i + 1,
  })
}

// A step to draw, on those names. Each merge has its own pattern, and holds the new name.
pub type Choice =
  | dissolve(Name)
  | collapse
  | fold(Name)
  | fold_all
  | hoist(Name)
  | absorb(Name)
  | exclude(Name)
  | trim_offsets
  | trim_names
  | merge_library(Name)
  | merge_a(Name)

pub fn step_for(choice: Choice) -> Step {
  match choice {
    :dissolve(name) => :dissolve(name.text)
    :collapse => :collapse("lib!")
    :fold(name) => :fold(name.text)
    :fold_all => :fold_all
    :hoist(name) => :hoist(name.text)
    :absorb(name) => :absorb(name.text)
    :exclude(name) => :exclude(name.text)
    :trim_offsets => :trim_offsets
    :trim_names => :trim_names
    :merge_library(name) => :merge("*!*", name.text)
    :merge_a(name) => :merge("a*", name.text)
  }
}

// `hash` is called from 200 places, each 31 deep. `count` is given a place's number, from 1.
pub fn two_hundred_places(count: fn(Int) -> Int) -> Text {
  List
    .filled_by(200, at => "main;System{at + 1};{"call;".repeat(28)}hash {count(at + 1)}")
    .join("\n")
}
