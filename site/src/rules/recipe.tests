fn three_steps() -> Recipe {
  var recipe = Recipe()
  for step in [Step.dissolve("a"), Step.fold_all, Step.hoist("b")] { recipe.add(step) }
  recipe
}

test "a step can be removed from the middle, and a second removal does nothing" {
  var recipe = three_steps()
  recipe.remove(2)
  recipe.remove(2)
  expect recipe.steps() == [:dissolve("a"), :hoist("b")]
}

test "a step that's switched off is listed, but isn't taken" {
  var recipe = three_steps()
  recipe.switch(1, false)
  expect recipe.entries.size == 3 and recipe.steps() == [:fold_all, :hoist("b")]
  recipe.switch(1, true)
  expect recipe == three_steps()
}

test "a step can be moved either way" {
  var recipe = three_steps()
  recipe.move(3, 0)
  expect recipe.steps() == [:hoist("b"), :dissolve("a"), :fold_all]
  recipe.move(1, 99)
  expect recipe.steps() == [:hoist("b"), :fold_all, :dissolve("a")]
}

test "a click on an entry that has gone doesn't reach the one that took its place" {
  var recipe = three_steps()
  recipe.clear()
  for step in [Step.absorb("c"), Step.exclude("d")] { recipe.add(step) }
  recipe.switch(1, false)
  recipe.move(2, 0)
  recipe.remove(1)
  expect recipe.steps() == [:absorb("c"), :exclude("d")]
}

test "a saved recipe reads back, unless two of its entries share an id" {
  saved = json.encode(three_steps())
  expect json.try_decode<Recipe>(saved) == three_steps()
  expect json.try_decode<Recipe>(saved.replace(`"id":2`, `"id":1`)) is none
}
