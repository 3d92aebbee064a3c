import ./offers

test "every kind of step reads back as it was written, on or off" {
  name = each("f", "all recursion", "off x", "#1", "lib!operator new(char *)", "lib!*", "é::ü")
  others: List<Step> = [:fold_all, :trim_offsets, :trim_names, :merge("{name} into *", name)]
  for step in offers.for_function(name) + others {
    for is_on in [true, false] {
      expect parse(write([Entry { id: 1, step, is_on }])) == [Line { step, is_on }]
    }
  }
}

test "a script may have comments, capitals and stray spaces" {
  expect parse("# Mine\n\n  Collapse  lua_ \r\noff  FOLD")
    == [Line { step: :collapse("lua_"), is_on: true }, Line { step: :fold_all, is_on: false }]
}

test "a merge's name is what follows the last “into”" {
  expect parse("merge cast into * into Casts")[0].step == :merge("cast into *", "Casts")
  expect parse("Merge  a into into  b* ")[0].step == :merge("a into", "b*")
}

test "a line that isn't a step is refused" {
  expect parse("fold\nhoist") fails UnknownStep { line: 2 }
  expect parse("disolve f") fails UnknownStep { line: 1 }
  for line in [
    "trim", "trim Hash", "merge", "merge a", "merge a into", "merge a into  ", "merge  into b",
    "merge a into b;c",
  ] {
    expect parse(line) fails UnknownStep { line: 1 }
  }
}

test "folding all recursion can be written as the list of steps shows it" {
  expect parse("Fold all recursion") == [Line { step: :fold_all, is_on: true }]
}

// Some differ only in case, contain another, or look like a verb.
table Tricky     | text: Str {
  update         | "update"
  capital        | "Update"
  longer         | "update all"
  all_word       | "all"
  verb           | "fold"
  trim           | "trim"
  names          | "names"
  member         | "ui::update"
  capital_member | "UI::update"
}

test "a step's title means that step, in a script and in the field" (drawn: List<Tricky>) {
  functions = drawn.map(name => Text(name.text))
  for step in [Step.fold_all, Step.trim_offsets, Step.trim_names]
      + functions.flat_map(function => offers.for_function(function)) {
    expect offers.matching(step.title(), functions).first() == step
    expect parse(step.title()) == [Line { step, is_on: true }]
  }
}
