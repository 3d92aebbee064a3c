// Takes off the parts of a name that split one function into many.

const hex_digits = ascii_set("0123456789abcdefABCDEF")
const word_letters = ascii_set_where(it => it is 'a'..='z' | 'A'..='Z' | '0'..='9' | '_' | '$')
const pointer_signs = ascii_set("*&")
const brackets = ascii_set("<>()")

// Each comes before any that it begins with.
const operator_signs: List<Text> = [
  "<=>", "<<=", ">>=", "->*", "()", "<<", ">>", "<=", ">=", "->", "!=", "<", ">", "!",
]

// Drops every ending such as "+0x1c" or " [clone .cold]".
pub fn trim_offsets(name: Str) -> Text {
  claim result.is_empty() == name.is_empty()
  claim before_ending(result) is none
  claim if before_ending(name) is none { result == name }

  var rest = name
  while before_ending(rest) is some(shorter) { rest = shorter }

  rest
}

// It's none if the name has no such ending, or is nothing else.
fn before_ending(name: Str) -> Str? {
  rest = (before_offset(name) else try before_clone(name)).trim_end()
  if rest.is_empty() { none } else { rest }
}

fn before_offset(name: Str) -> Str? {
  rest = name.trim_end_chars(hex_digits)
  if rest.size == name.size { none } else { rest.strip_suffix("+0x") }
}

fn before_clone(name: Str) -> Str? {
  (rest, note) = (try name.strip_suffix("]")).cut_last_text(" [clone ")
  if (try note).has(']') { none } else { rest }
}

// Drops the endings, the template arguments, the parameters and a template's return type.
pub fn trim_names(name: Str) -> Text {
  claim result.is_empty() == name.is_empty()
  claim is_fully_trimmed(result)
  claim if is_fully_trimmed(name) { result == name }

  // One cut can uncover another, as in "f+0x8(int)".
  var trimmed = trim_offsets(name)
  while without_signature(trimmed) is some(bare) and 0 < bare.size < trimmed.size {
    trimmed = trim_offsets(bare)
  }

  trimmed
}

spec fn is_fully_trimmed(name: Str) -> Bool {
  before_ending(name) is none
    and not (without_signature(name) is some(bare) and 0 < bare.size < name.size)
}

// It's none if the brackets don't pair up.
fn without_signature(name: Str) -> Text? {
  // Every name in the tree comes this way after each step, and most have nothing to drop.
  if name.bytes.find_in(brackets) is none { return name.trim() }

  pieces = try pieces_of(name)
  bare = if return_type_in(name, pieces) is some((from, to)) {
    kept_text(name, pieces[..from]) + kept_text(name, pieces[to..]).trim_start_chars(pointer_signs)
  } else {
    kept_text(name, pieces)
  }

  // A space at either end would keep it apart from its namesakes.
  bare.trim()
}

// `arguments` are a template's, and `parameters` take in any qualifiers after them. `other` is a
// word, a sign, or brackets that are a part of the name.
type Kind = operator | arguments | parameters | space | other

// A stretch of a name, by its positions there.
data Piece { kind: Kind, start: Int, end: Int }

// It's none if the brackets don't pair up.
fn pieces_of(name: Str) -> List<Piece>? {
  var pieces = List<Piece>(), start = 0, is_in_operator = false
  while start < name.size {
    (kind, end) = try piece_at(name, start, pieces.last()?.kind, is_in_operator)
    pieces.push(Piece { kind, start, end })
    start = end

    // An operator's name runs up to its parameters, and may have spaces, as "operator new" does.
    if kind is :operator | :parameters { is_in_operator = kind == :operator }
  }

  pieces
}

// Returns the kind of piece that starts here, and where it ends.
fn piece_at(name: Str, at: Int, previous: Kind?, is_in_operator: Bool) -> (Kind, Int)? {
  if operator_end(name, at) is some(end) { return (:operator, end) }

  match name[at] {
    '<' | '(' if previous != :operator and begins_a_part(name, at) =>
      (:other, try group_end(name, at))
    '<' => (:arguments, try group_end(name, at))
    '(' => (:parameters, qualifiers_end(name, try group_end(name, at)))
    '>' | ')' => none
    ' ' if not is_in_operator => (:space, at + 1)
    ' ' if name.get(at + 1) == '<' => (:arguments, try group_end(name, at + 1))
    else => (:other, plain_end(name, at))
  }
}

// Leaves out the template arguments and the parameters.
fn kept_text(name: Str, pieces: [Piece]) -> Text {
  var kept = ""
  for piece in pieces {
    if piece.kind is not :arguments | :parameters { kept.add(name[piece.start..piece.end]) }
  }

  kept
}

// Returns the range of pieces that are a template function's return type. They run from the module
// to the last space before the function's own name.
fn return_type_in(name: Str, pieces: [Piece]) -> (Size, Size)? {
  head = pieces[..try last_template_call(pieces)]
  module_size = module_of(name)?.size else 0
  from = if head.find_where(piece => piece.end == module_size) is some(sign) { sign + 1 } else { 0 }
  space = try last_space_outside_labels(name, head, module_size)
  if space < from { none } else { (from, space + 1) }
}

// Returns where the last arguments are that have parameters straight after them.
fn last_template_call(pieces: [Piece]) -> Size? {
  for at in reverse 1..pieces.size {
    if pieces[at - 1].kind == :arguments and pieces[at].kind == :parameters { return at - 1 }
  }

  none
}

// A label is such as "{unnamed type}" or "`anonymous namespace'". A module's backtick begins none.
fn last_space_outside_labels(name: Str, pieces: [Piece], module_size: Int) -> Size? {
  var found: Size? = none, is_in_label = false
  for at, piece in pieces {
    match name[piece.start] {
      '{' | '`' if piece.end != module_size => is_in_label = true
      '}' | '\'' => is_in_label = false
      else => if piece.kind == :space and not is_in_label { found = at }
    }
  }

  found
}

// A module runs to the first `!` or backtick that isn't in brackets or an operator, and doesn't
// begin a part, as in "Mesh::`scalar deleting destructor'". It's returned with that sign.
pub fn module_of(name: Str) -> Str? {
  last_sign = max(name.find_last('!') else -1, name.find_last('`') else -1)
  var at = 0
  while at <= last_sign {
    match name[at] {
      '!' | '`' if not begins_a_part(name, at) => return name[..=at]
      '<' | '(' => at = try group_end(name, at)
      else => at = operator_end(name, at) else plain_end(name, at)
    }
  }

  none
}

// Brackets here are a part of the name, as in "(anonymous namespace)::Load" or "tick (game.js:12)".
fn begins_a_part(name: Str, at: Int) -> Bool {
  at == 0 or name[at - 1] is ' ' | '!' | '`' or name.bytes[..at].ends_with("::")
}

// Returns where a word ends, or else a single sign.
fn plain_end(name: Str, start: Int) -> Int {
  var at = start
  while at < name.size and is_in_word(name[at]) { at += 1 }

  max(at, start + 1)
}

fn is_in_word(byte: u8) -> Bool { byte >= 128 or word_letters.has(byte) }

// Returns where the bracket that opens here is closed, or none if those inside it don't pair up.
fn group_end(name: Str, start: Int) -> Int? {
  var awaited = List<u8>(), at = start
  while at < name.size {
    match name[at] {
      '<' => awaited.push('>')
      '(' => awaited.push(')')
      '>' | ')' => if awaited.pop() != name[at] { return none }
      else => {}
    }

    at = operator_end(name, at) else plain_end(name, at)
    if awaited.is_empty() { return at }
  }

  none
}

// If the word "operator" starts here, returns where it ends, with any signs that could be taken for
// brackets or for the end of a module.
fn operator_end(name: Str, start: Int) -> Int? {
  if name[start] != 'o' or name[start..plain_end(name, start)] != "operator" { return none }

  word_end = plain_end(name, start)
  rest = name[word_end..].trim_prefix(" ")
  signs = operator_signs.first_where(it => rest.starts_with(it)) else return word_end

  // In "operator<<Id>", the second sign opens the template arguments.
  opens_arguments = signs == "<<" and rest.get(2) is some(next) and is_in_word(next)
  name.size - rest.size + if opens_arguments { 1 } else { signs.size }
}

// Returns the end of any run such as " const &&" that starts here.
fn qualifiers_end(name: Str, start: Int) -> Int {
  var at = start
  loop {
    next = name.bytes.skip(at, " ")
    if next == name.size { return at }
    end = plain_end(name, next)
    if name[next..end] is not "const" | "volatile" | "&" { return at }
    at = end
  }
}
