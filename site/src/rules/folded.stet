// The "folded stacks" format, which most profilers can write: `main;update;tick 42` on each line.
import ./stacks { Count, Stack, are_in_line_order }

// Counts may be nanoseconds. This many is eleven days of them, and is still exact as a float.
const most_samples = 1_000_000_000_000_000

// This stands for a frame with no name, as it does in perf.
const unknown_frame = "[unknown]"

// Windows tools often begin a file with this, and it stays there when files are joined.
const byte_order_mark = "\u{feff}"

pub table Flaw | explanation: Str {
  no_count     | "doesn't end in a space and a count"
  not_whole    | "has a count that isn't a plain whole number"
  too_many     | "takes the capture past a quadrillion samples"
}

pub data BadLine { key line: Int, flaw: Flaw, text: Text }
pub data Reading { stacks: List<Stack> = [], bad_lines: List<BadLine> = [] }

// Blank lines, comments and counts of zero hold no samples, and are passed over.
pub fn parse(text: Str) -> Reading {
  // No line is read twice, and the counts stay within the limit.
  claim are_in_line_order(result.stacks)
  claim result.stacks.sum(stack => stack.count) <= 1_000_000_000_000_000

  // A file's lines end where they would if it were pasted into a field.
  plain = text.replace(byte_order_mark, "").replace("\r\n", "\n").replace("\r", "\n")

  var reading = Reading {}, room = most_samples
  for index, written in plain.lines() {
    invariant room >= 0 and room + reading.stacks.sum(stack => stack.count) == most_samples

    line = written.trim()
    if line.is_empty() or is_comment(line) { continue }

    (chain, count_text) = split_off_count(line)
    number = parse_count(count_text, room) catch flaw {
      reading.bad_lines.push(BadLine { line: index + 1, flaw, text: line.first_bytes(120) })
      continue
    }

    count = Count.of(number) else continue
    room -= count
    reading.stacks.push(Stack { frames: parse_frames(chain), count, line: index + 1 })
  }

  reading
}

// A name may begin with # too, as a private method's does in JavaScript.
fn is_comment(line: Str) -> Bool { line == "#" or line.starts_with("# ") }

// Names may have spaces in them, so the count is the last word. A count that stands alone is for
// samples whose stack the profiler couldn't walk.
fn split_off_count(line: Str) -> (Str, Str) {
  gap = max(line.find_last(' ') else -1, line.find_last('\t') else -1)
  (line[..gap + 1].trim(), line[gap + 1..])
}

fn parse_count(word: Str, room: Int) -> Int {
  if not word.bytes.all(byte => byte.is_digit()) {
    looks_like_number = word.bytes.all(byte => byte is '0'..='9' | '.' | ',' | '-' | '+')
    fail if looks_like_number { Flaw.not_whole } else { Flaw.no_count }
  }

  number = word.to_int() else fail Flaw.too_many
  if number > room { fail Flaw.too_many }
  number
}

fn parse_frames(chain: Str) -> List<Text> {
  var frames = List<Text>()
  if chain.is_empty() { return frames }

  // Some tools end every frame with a semicolon, even the last.
  for written in (chain.strip_suffix(";") else chain).split(';') {
    name = written.trim()
    frames.push(if name.is_empty() { unknown_frame } else { name })
  }

  frames
}

// Stacks with the same frames share a line.
pub fn write(stacks: [Stack]) -> Text {
  var counts = Map<Text, Int>(), text = ""
  for stack in stacks {
    counts.get_or_insert(stack.frames.join(";"), 0) += stack.count
  }

  for chain, count in counts {
    // A step can bring a name such as "#" to the front, where a space after it would make a
    // comment.
    line = "{chain} {count}\n"
    text.add(if line.strip_prefix("# ") is some(rest) { "#\t{rest}" } else { line })
  }

  text
}
