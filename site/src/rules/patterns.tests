test "a pattern matches the whole name, with the same capitals" {
  expect ["malloc", "Pool::alloc", "alloc", "é::alloc::ü"].all(name => matches("*alloc*", name))
  expect not matches("*alloc*", "Allocate") and not matches("alloc", "malloc")
  expect not matches("alloc*", "malloc") and not matches("*alloc", "allocate")
}

test "nothing but the star is special" {
  expect not matches("a?c", "abc") and not matches("a.c", "abc") and not matches("[ab]", "a")
  expect matches(`f(?.[a]\*)`, `f(?.[a]\int)`)
}

// Tries every way for each star to match.
fn model(pattern: Str, name: Str) -> Bool {
  if pattern.is_empty() { return name.is_empty() }
  if pattern[0] != '*' {
    return name.get(0) == pattern[0] and model(pattern[1..], name[1..])
  }

  model(pattern[1..], name) or (not name.is_empty() and model(pattern, name[1..]))
}

fn all_texts(longest: Int) -> List<Text> {
  if longest == 0 { return [""] }
  [Text()] + all_texts(longest - 1).flat_map(text => [Text("a{text}"), "b{text}", "*{text}"])
}

test "every short pattern agrees with a plain model on every short name" {
  names = all_texts(5)
  for pattern in all_texts(6) {
    for name in names { expect matches(pattern, name) == model(pattern, name) }
  }
}

test "many stars don't make a pattern slow" {
  expect not matches("*a*a*a*a*a*a*a*a*a*a*b", "a".repeat(5000))
  expect not matches("*a*a*a*a*a*a*a*a*a*a*b*", "a".repeat(5000))
  expect matches("*a*a*a*a*a*a*a*a*a*a*b", "{"a".repeat(5000)}b")
}
