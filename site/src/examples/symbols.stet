// The imaginary game again, with its functions named as a C++ profiler would name them.
import ../rules/folded
import ../rules/replay { replay }
import ../rules/stacks { Stack }
import ./harbor

const keys: List<Text> = [
  "ActorId", "AssetId", "BoneId", "EventId", "Guid", "LayerId", "Name", "NodeId", "Path",
  "ShaderId", "SlotId", "String", "StringView", "Tag", "TypeId", "char const*", "unsigned int",
]

const values: List<Text> = [
  "Actor*", "Bone", "Clip*", "Font", "Handle<Mesh>", "Handle<Sound>", "Handle<Texture>",
  "Material*", "Matrix", "Pair<int, int>", "Pipeline", "Script*", "Style", "Uniform", "Variant",
  "Vec3", "Widget*", "float", "int",
]

// The culprit here is a map's lookup, which has a name for each type of map and each offset.
pub fn raw_names() -> Text {
  stacks = replay(folded.parse(harbor.slow_frame()).stacks, [:absorb(harbor.culprit)]).stacks
  folded.write(stacks.map(stack => Stack {
    frames: List.filled_by(stack.frames.size, at => symbol(stack, at)),
    count: stack.count,
  }))
}

// A caller's offset is that of its call, and the running function is caught at one of a few.
fn symbol(stack: Stack, at: Size) -> Text {
  frames = stack.frames
  instruction = if at + 1 < frames.size {
    scramble(frames[at..at + 2]) % 64
  } else {
    stack.line % 3
  }

  "{signature(frames[at], frames[..at])}+0x{(4 + instruction * 4).hex(1)}"
}

fn signature(function: Str, callers: [Text]) -> Text {
  match function {
    harbor.culprit => {
      number = scramble(callers)
      (key, value) = (keys[number % keys.size], values[number % values.size])
      "Core::Map<{key}, {value}>::Find({key} const&) const"
    }
    "std::invoke" => "void std::invoke<Job&>(Job&)"
    "std::sort" => "void std::sort<Draw*>(Draw*, Draw*)"
    "std::vector::push_back" => "std::vector<Event>::push_back(Event const&)"
    "Fx::Emit" => "Fx::Emit(Vec3 const&) [clone .isra.0]"
    _ if function.contains("::") => "{function}()"
    else => function
  }
}

// The same names always give the same number.
fn scramble(names: [Text]) -> Int {
  var number = 0
  for byte in names.join(";").bytes { number = (number * 31 + Int(byte)) % 1_000_003 }

  number
}
