import test_tabs { css, wait }
import ../helpers {
  add_capture, allocators, capture, ledger, open_page, open_with, reload, rows, step_titles,
  take_step, templated,
}

with test_tabs

test "each step says what it did, and the ledger adds up to the capture" {
  tab = open_with(capture)
  expect ledger(tab) == ["In the tree 97", "Excluded 3", "No stack 3", "Captured 100"]
  for title in [
    "Dissolve wrap", "Fold walk", "Collapse px!*", "Exclude idle", "Fold all", "Hoist hash",
  ] {
    take_step(tab, title)
  }

  expect tab.texts(css(".effect")) == [
    "Moves 24, excludes 1",
    "Moves 14 samples",
    "Moves 25 samples",
    "Excludes 26 samples",
    "Changes nothing here",
    "Moves 30, excludes 40",
  ]
  meter = tab.bounding_box(css(".meter div")).width / tab.bounding_box(css(".meter")).width
  expect meter.to_fixed(2) == "0.30"
  expect rows(tab) == ["hash 30.0% 30 25", ".px!* 5.0% 5 5"]
  expect ledger(tab) == [
    "In the tree 30",
    "Excluded 70",
    "No stack 3",
    "Dissolve wrap 1",
    "Exclude idle 26",
    "Hoist hash 40",
    "Captured 100",
  ]
}

test "removing a step from the middle, or switching it off, is like never having taken it" {
  tab = open_with(capture)
  for title in ["Dissolve wrap", "Fold walk"] { take_step(tab, title) }
  expected = (rows(tab), ledger(tab))
  tab.click("Remove all steps")

  for title in ["Dissolve wrap", "Exclude idle", "Fold walk"] { take_step(tab, title) }
  expect rows(tab) != expected.0
  tab.click("Exclude idle")
  expect (rows(tab), ledger(tab)) == expected
  expect tab.texts(css(".effect")) == ["Moves 24, excludes 1", "Switched off", "Moves 14 samples"]
  tab.click("Exclude idle")
  tab.double_click("Remove Exclude idle")
  expect step_titles(tab) == ["Dissolve wrap", "Fold walk"]
  expect (rows(tab), ledger(tab)) == expected
}

test "a step can be taken again after another, which may have given it more to do" {
  tab = open_with("px!a;back;px!b 1")
  for title in ["Collapse px!*", "Dissolve back", "Collapse px!*"] { take_step(tab, title) }
  expect rows(tab) == ["px!* 100.0% 1 1"]
}

test "steps are replayed on the next capture, and outlast a reload" {
  tab = open_with(capture)
  for title in ["Dissolve wrap", "Fold walk"] { take_step(tab, title) }
  add_capture(tab, "Next", "top;wrap;new 3\ntop;new 1\noops")
  reload(tab)
  expect rows(tab) == ["top 100.0% 4 0", ".new 100.0% 4 4"]
  expect tab.texts(css(".effect")) == ["Moves 3 samples", "Changes nothing here"]
  expect tab.is_visible("1 line couldn't be read")
}

test "dragging a step changes the order that they're taken in" {
  tab = open_with(capture)
  for title in ["Hoist wrap", "Dissolve wrap"] { take_step(tab, title) }
  expect rows(tab) == ["draw 24.0% 24 14", ".hash 10.0% 10 10"]
  tab.drag(css(".title", text: "Dissolve wrap"), css(".title", text: "Hoist wrap"))
  expect step_titles(tab) == ["Dissolve wrap", "Hoist wrap"]
  expect ledger(tab)[0] == "In the tree 0"
}

test "trimming joins functions, in the tree and in the downloaded stacks" {
  tab = open_with(templated)
  take_step(tab, "Trim offsets")
  expect rows(tab).filter(row => row.starts_with(".."))
    == ["..Map<Light>::Find(int) const 30.0% 30 30", "..Map<Mesh>::Find(int) const 30.0% 30 30"]
  tab.click("Undo")

  for _ in 0..2 { take_step(tab, "Trim names") }
  reload(tab)
  expect tab.texts(css(".effect")) == ["Moves 95 samples"]
  expect rows(tab) == [
    "main 95.0% 95 0",
    ".Tick 60.0% 60 0",
    "..Map::Find 60.0% 60 60",
    ".Draw 35.0% 35 35",
    "idle 5.0% 5 5",
  ]
  tab.click("Download the reshaped stacks")
  wait(100ms)
  expect tab.downloads()[0].text()
    == "# Samples excluded by reshaping: 0.\nmain;Tick;Map::Find 60\nmain;Draw 35\nidle 5\n"
}

test "only the steps after a trim see its names" {
  tab = open_with(templated)
  for title in ["Trim names", "Hoist Map::Find"] { take_step(tab, title) }
  expect ledger(tab)[..2] == ["In the tree 60", "Excluded 40"]
  tab.click("Remove Trim names")
  expect ledger(tab)[..2] == ["In the tree 0", "Excluded 100"]
  tab.click("Undo")
  expect ledger(tab)[..2] == ["In the tree 60", "Excluded 40"]
  tab.drag(css(".title", text: "Hoist Map::Find"), css(".title", text: "Trim names"))
  expect step_titles(tab) == ["Hoist Map::Find", "Trim names"]
  expect ledger(tab)[..2] == ["In the tree 0", "Excluded 100"]
}

test "a merge says how many functions match as it's typed, and later steps see its name" {
  tab = open_with(allocators)
  for typed in ["merge *alloc*", "merge *alloc* into", "merge *alloc* into Memory"] {
    tab.type("Add a step", typed)
    expect tab.texts(css(".match-count")) == ["2 functions match"]
  }

  tab.press("enter")
  expect step_titles(tab) == ["Merge *alloc* into Memory"]
  expect tab.texts(css(".effect")) == ["Moves 7 samples"]
  expect rows(tab)
    == ["main 100.0% 10 0", ".Memory 80.0% 8 5", "..Memory 30.0% 3 3", ".Allocate 20.0% 2 2"]

  // The count is of the functions that the steps have left.
  tab.type("Add a step", "merge *llo* into x")
  expect tab.texts(css(".match-count")) == ["1 function matches"]
  take_step(tab, "Dissolve Memory")
  expect rows(tab) == ["main 100.0% 10 8", ".Allocate 20.0% 2 2"]
}

test "a merge can be taken though nothing matches" {
  tab = open_page()
  tab.paste("Call tree", "{"a".repeat(5000)} 1")
  tab.click(css("dialog .primary"))
  expect ledger(tab)[0] == "In the tree 1"
  tab.type("Add a step", "merge *a*a*a*a*a*a*a*a*a*a*b into x")
  expect tab.texts(css(".match-count")) == ["0 functions match"]
  tab.press("enter")
  expect tab.texts(css(".effect")) == ["Changes nothing here"]
}

test "the field offers the renaming steps, and takes no merge until it's finished" {
  tab = open_with(allocators)
  tab.press_in("Add a step", "down")
  expect tab.texts(css("[role=option] > b"))[..5] == ["Fold", "Trim", "Trim", "Merge", "Hoist"]
  tab.click(css("[role=option] > b", text: "Merge"))
  expect tab.value("Add a step") == "merge " and tab.is_focused("Add a step")
  for typed in ["merge m*", "merge m* into", "merge m* into b;c"] {
    take_step(tab, typed)
    expect tab.value("Add a step") == "merge m* into " and step_titles(tab) == []
  }
}

test "the count of matches can be seen on a phone, however long the pattern is" {
  tab = open_with(allocators)
  tab.resize(390, 800)
  tab.type("Add a step", "merge Core::Map<*, Handle<Texture>>::Find(*) const* into Lookup")
  count = tab.bounding_box(css(".match-count"))
  expect count.x >= 0.0 and count.x + count.width <= 390.0
}
