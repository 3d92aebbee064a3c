import ./helpers { Name }

fn after(step: Step, chain: Str) -> Text {
  step.reshape_one(chain.words().list().map(word => Text(word))).join(" ")
}

test "dissolving takes out every call of the function" {
  expect after(:dissolve("w"), "main w f w g w") == "main f g"
  expect after(:dissolve("w"), "w w") == ""
  expect after(:dissolve("w"), "main wide") == "main wide"
}

test "collapsing leaves one frame for each visit to the library, and keeps its callbacks" {
  expect after(:collapse("px!"), "main px!step px!solve hit px!query px!ray")
    == "main px!* hit px!*"
  expect after(:collapse("px!"), "px!* px!step") == "px!*"
  expect after(:collapse("px!"), "main apx!step px") == "main apx!step px"
}

test "folding one function covers indirect recursion, and leaves other functions' alone" {
  expect after(:fold("f"), "main f f f g") == "main f g"
  expect after(:fold("f"), "main f visit f g g") == "main f g g"
  expect after(:fold("f"), "main g g") == "main g g"
}

test "folding everything takes out each cycle that repeats" {
  expect after(:fold_all, "main f f f g g") == "main f g"
  expect after(:fold_all, "a b a b a b leaf") == "a b leaf"
  expect after(:fold_all, "a b c a b c a b c a") == "a b c a"
}

test "folding everything doesn't take a wrapper for recursion" {
  expect after(:fold_all, "scope update scope think") == "scope update scope think"
}

test "folding everything takes out a cycle that's made once, if its functions are above it too" {
  expect after(:fold_all, "scope update lock scope lock") == "scope update lock"
  expect after(:fold_all, "scope update lock think lock") == "scope update lock think lock"
}

test "hoisting starts at the outermost call" {
  expect after(:hoist("f"), "main f g f h") == "f g f h"
  expect after(:hoist("f"), "main g") == ""
}

test "absorbing ends at the outermost call" {
  expect after(:absorb("f"), "main f g f h") == "main f"
  expect after(:absorb("f"), "main g") == "main g"
}

test "excluding takes out the whole sample" {
  expect after(:exclude("wait"), "main wait futex") == ""
  expect after(:exclude("wait"), "main work") == "main work"
}

test "merging renames each frame that matches, and the other steps read a star as they did" {
  chain = "main Pool::alloc malloc Allocate"
  expect after(:merge("*alloc*", "Memory"), chain) == "main Memory Memory Allocate"
  expect after(:merge("*", "a*"), "a b") == "a* a*"
  expect after(:dissolve("*alloc*"), chain) == chain and after(:collapse("*all"), chain) == chain
}

test "where several frames become one, the outermost is the one that's left" {
  expect Step.fold("f").calls_left(["main", "f", "g", "f", "g"]) == [0, 1, 4]
  expect Step.fold_all.calls_left(["a", "b", "a", "b", "a", "b", "leaf"]) == [0, 1, 6]
  expect Step.collapse("px!").calls_left(["px!a", "px!b", "hit", "px!c", "px!d"]) == [0, 2, 3]
}

test "folding never shows a call that wasn't made" (names: List<Name>) {
  frames = names.map(name => Text(name.text))
  for step in [Step.fold("a"), Step.fold_all] {
    folded = step.reshape_one(frames)
    for at in 1..folded.size {
      expect any i in 1..frames.size { frames[i - 1..i + 1] == folded[at - 1..at + 1] }
    }
  }
}

test "taking a step twice is the same as taking it once" (names: List<Name>) {
  steps: List<Step> = [
    :dissolve("a"), :collapse("lib!"), :fold("a"), :fold_all, :hoist("a"), :absorb("a"),
    :exclude("a"), :trim_offsets, :trim_names, :merge("lib!*", "lib!all"), :merge("a", "b"),
  ]
  for step in steps {
    once = step.reshape_one(names.map(name => Text(name.text)))
    expect step.reshape_one(once) == once
  }
}
