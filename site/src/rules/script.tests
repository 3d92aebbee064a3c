import ./offers

test "every kind of step reads back as it was written, on or off" {
  name = each("f", "all recursion", "off x", "#1", "lib!operator new(char *)", "lib!*", "é::ü")
  for step in offers.for_function(name) + [Step.fold_all, Step.trim_offsets, Step.trim_names] {
    for is_on in [true, false] {
      expect parse(write([Entry { id: 1, step, is_on }])) == [Line { step, is_on }]
    }
  }
}

test "a script may have comments, capitals and stray spaces" {
  expect parse("# Mine\n\n  Collapse  lua_ \r\noff  FOLD")
    == [Line { step: :collapse("lua_"), is_on: true }, Line { step: :fold_all, is_on: false }]
}

test "a line that isn't a step is refused" {
  expect parse("fold\nhoist") fails UnknownStep { line: 2 }
  expect parse("disolve f") fails UnknownStep { line: 1 }
  for line in ["trim", "trim Hash"] { expect parse(line) fails UnknownStep { line: 1 } }
}

test "folding all recursion can be written as the list of steps shows it" {
  expect parse("Fold all recursion") == [Line { step: :fold_all, is_on: true }]
}

// Some differ only in case, contain another, or look like a verb.
table Tricky     | text: Str {
  update         | "update"
  capital        | "Update"
  longer         | "update all"
  all_word       | "all"
  verb           | "fold"
  trim           | "trim"
  names          | "names"
  member         | "ui::update"
  capital_member | "UI::update"
}

test "a step's title means that step, in a script and in the field" (drawn: List<Tricky>) {
  functions = drawn.map(name => Text(name.text))
  for step in [Step.fold_all, Step.trim_offsets, Step.trim_names]
      + functions.flat_map(function => offers.for_function(function)) {
    expect offers.matching(step.title(), functions).first() == step
    expect parse(step.title()) == [Line { step, is_on: true }]
  }
}
