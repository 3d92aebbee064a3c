// Patterns for functions' names, in which `*` stands for any characters, or none.

pub fn matches(pattern: Str, name: Str) -> Bool {
  (first, some(after_first)) = pattern.cut('*') else return name == pattern
  var rest = name.strip_prefix(first) else return false
  var unmatched = after_first

  // The earliest place for a part leaves the most room for the others, so no later one is tried.
  while unmatched.cut('*') is (part, some(later)) {
    (_, some(after)) = rest.cut_text(part) else return false
    (rest, unmatched) = (after, later)
  }

  rest.ends_with(unmatched)
}
