// Steps as text, one to a line, for sending to someone or keeping beside the code.
import ./recipe { Entry }
import ./steps { Step }

// This begins a step that's switched off.
const off = "off "

pub data Line { step: Step, is_on: Bool }
pub data UnknownStep { line: Int }

pub fn write(entries: [Entry]) -> Text {
  entries.map(entry => "{if entry.is_on { "" } else { off }}{write_step(entry.step)}\n").join("")
}

// A bare "fold" is for all recursion, and so is that step's title. A function that has those words
// for its name is told apart by a semicolon, which no name contains.
fn write_step(step: Step) -> Text {
  verb = step.verb.lower_ascii()
  match step {
    :fold_all => verb
    :fold(function) if means_all_recursion(function) => "{verb} {function};"
    else => "{verb} {step.target()}"
  }
}

fn means_all_recursion(target: Str) -> Bool { target.equals_no_case_ascii(Step.fold_all.target()) }

pub fn parse(text: Str) -> List<Line> {
  var lines = List<Line>()
  for index, written in text.lines() {
    line = written.trim()
    if line.is_empty() or line.starts_with("#") { continue }

    step = parse_step(line.strip_prefix(off) else line) else fail UnknownStep { line: index + 1 }
    lines.push(Line { step, is_on: not line.starts_with(off) })
  }

  lines
}

fn parse_step(text: Str) -> Step? {
  (verb, rest) = text.trim().cut(' ')
  target = rest?.trim() else return if verb.lower_ascii() == "fold" { Step.fold_all } else { none }
  match verb.lower_ascii() {
    "dissolve" => :dissolve(target)
    "collapse" => :collapse(target.strip_suffix("*") else target)
    "fold" if means_all_recursion(target) => :fold_all
    "fold" => :fold(target.strip_suffix(";") else target)
    "hoist" => :hoist(target)
    "absorb" => :absorb(target)
    "exclude" => :exclude(target)
    "trim" if target.equals_no_case_ascii("offsets") => :trim_offsets
    "trim" if target.equals_no_case_ascii("names") => :trim_names
    "merge" => parse_merge(target)
    else => none
  }
}

// Reads what follows the verb. A semicolon would split the name in two in the downloaded stacks.
pub fn parse_merge(target: Str) -> Step? {
  (pattern, some(name)) = target.cut_last_text(" into ") else return none
  if pattern.is_blank() or name.is_blank() or name.has(';') { return none }
  :merge(pattern.trim(), name.trim())
}
