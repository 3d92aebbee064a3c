// Takes off the parts of a name that split one function into many.

const hex_digits = ascii_set("0123456789abcdefABCDEF")
const word_letters = ascii_set_where(it => it is 'a'..='z' | 'A'..='Z' | '0'..='9' | '_' | '$')
const pointer_signs = ascii_set("*&")

// Each comes before any that it begins with.
const operator_signs: List<Text> = [
  "<=>", "<<=", ">>=", "->*", "()", "<<", ">>", "<=", ">=", "->", "!=", "<", ">", "!",
]

// Drops every ending such as "+0x1c" or " [clone .cold]".
pub fn trim_offsets(name: Str) -> Text {
  claim result.is_empty() == name.is_empty()
  claim before_ending(result) is none
  claim if before_ending(name) is none { result == name }

  var rest = name
  while before_ending(rest) is some(shorter) { rest = shorter }

  rest
}

// It's none if the name has no such ending, or is nothing else.
fn before_ending(name: Str) -> Str? {
  rest = (before_offset(name) else try before_clone(name)).trim_end()
  if rest.is_empty() { none } else { rest }
}

fn before_offset(name: Str) -> Str? {
  rest = name.trim_end_chars(hex_digits)
  if rest.size == name.size { none } else { rest.strip_suffix("+0x") }
}

fn before_clone(name: Str) -> Str? {
  (rest, note) = (try name.strip_suffix("]")).cut_last_text(" [clone ")
  if (try note).has(']') { none } else { rest }
}

// Drops the endings, the template arguments, the parameters and a template's return type.
pub fn trim_names(name: Str) -> Text {
  claim result.is_empty() == name.is_empty()
  claim is_fully_trimmed(result)
  claim if is_fully_trimmed(name) { result == name }

  // One cut can uncover another, as in "f+0x8(int)".
  var trimmed = trim_offsets(name)
  while without_signature(trimmed) is some(bare) and 0 < bare.size < trimmed.size {
    trimmed = trim_offsets(bare)
  }

  trimmed
}

spec fn is_fully_trimmed(name: Str) -> Bool {
  before_ending(name) is none
    and not (without_signature(name) is some(bare) and 0 < bare.size < name.size)
}

// It's none if the brackets don't pair up.
fn without_signature(name: Str) -> Text? {
  module = module_of(name) else ""
  var kept = "", at = 0

  // These are positions in `kept`. A return type runs from the module to the function's own word.
  var module_end = 0, word_start = 0, return_type = (0, 0)

  // A space doesn't start a word in "operator new", "{unnamed type}" or "`anonymous namespace'".
  var is_in_operator = false, is_in_label = false

  var signs_end = -1, arguments_end = -1
  while at < name.size {
    if operator_end(name, at) is some(end) {
      kept.add(name[at..end])
      (at, signs_end, is_in_operator) = (end, end, true)
    } else if is_in_operator and name[at..].starts_with(" <") {
      at = try group_end(name, at + 1)
      arguments_end = at
    } else if name[at] is '<' | '(' {
      end = try group_end(name, at)
      if at != signs_end and begins_a_part(name, at) {
        kept.add(name[at..end])
        at = end
      } else if name[at] == '<' {
        (at, arguments_end) = (end, end)
      } else {
        if at == arguments_end { return_type = (module_end, word_start) }
        (at, is_in_operator) = (qualifiers_end(name, end), false)
      }
    } else {
      end = plain_end(name, at)
      kept.add(name[at..end])
      match name[at] {
        '>' | ')' => return none
        '!' | '`' if end == module.size => (module_end, word_start) = (kept.size, kept.size)
        '{' | '`' => is_in_label = true
        '}' | '\'' => is_in_label = false
        ' ' if not is_in_operator and not is_in_label => word_start = kept.size
        else => {}
      }

      at = end
    }
  }

  (from, to) = return_type
  if from < to {
    kept = kept[..from] + kept[to..].trim_start_chars(pointer_signs)
  }

  // A space at either end would keep it apart from its namesakes.
  kept.trim()
}

// A module runs to the first `!` or backtick that isn't in brackets or an operator, and doesn't
// begin a part, as in "Mesh::`scalar deleting destructor'". It's returned with that sign.
pub fn module_of(name: Str) -> Str? {
  last_sign = max(name.find_last('!') else -1, name.find_last('`') else -1)
  var at = 0
  while at <= last_sign {
    match name[at] {
      '!' | '`' if not begins_a_part(name, at) => return name[..=at]
      '<' | '(' => at = try group_end(name, at)
      else => at = operator_end(name, at) else plain_end(name, at)
    }
  }

  none
}

// Brackets here are a part of the name, as in "(anonymous namespace)::Load" or "tick (game.js:12)".
fn begins_a_part(name: Str, at: Int) -> Bool {
  at == 0 or name[at - 1] is ' ' | '!' | '`' or name.bytes[..at].ends_with("::")
}

// Returns where a word ends, or else a single sign.
fn plain_end(name: Str, start: Int) -> Int {
  var at = start
  while at < name.size and is_in_word(name[at]) { at += 1 }

  max(at, start + 1)
}

fn is_in_word(byte: u8) -> Bool { byte >= 128 or word_letters.has(byte) }

// Returns where the bracket that opens here is closed, or none if those inside it don't pair up.
fn group_end(name: Str, start: Int) -> Int? {
  var awaited = List<u8>(), at = start
  while at < name.size {
    match name[at] {
      '<' => awaited.push('>')
      '(' => awaited.push(')')
      '>' | ')' => if awaited.pop() != name[at] { return none }
      else => {}
    }

    at = operator_end(name, at) else plain_end(name, at)
    if awaited.is_empty() { return at }
  }

  none
}

// If the word "operator" starts here, returns where it ends, with any signs that could be taken for
// brackets or for the end of a module.
fn operator_end(name: Str, start: Int) -> Int? {
  if name[start] != 'o' or name[start..plain_end(name, start)] != "operator" { return none }

  word_end = plain_end(name, start)
  rest = name[word_end..].trim_prefix(" ")
  signs = operator_signs.first_where(it => rest.starts_with(it)) else return word_end

  // In "operator<<Id>", the second sign opens the template arguments.
  opens_arguments = signs == "<<" and rest.get(2) is some(next) and is_in_word(next)
  name.size - rest.size + if opens_arguments { 1 } else { signs.size }
}

// Returns the end of any run such as " const &&" that starts here.
fn qualifiers_end(name: Str, start: Int) -> Int {
  var at = start
  loop {
    next = name.bytes.skip(at, " ")
    if next == name.size { return at }
    end = plain_end(name, next)
    if name[next..end] is not "const" | "volatile" | "&" { return at }
    at = end
  }
}
