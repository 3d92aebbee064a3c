import test_tabs { BrowserTab, css }
import ../helpers {
  allocators, capture, details_title, open_page, open_wide, open_with, rows, select_row,
  selected_row, step_titles, take_step, templated, use_script,
}

with test_tabs

fn neighbors(tab: BrowserTab, title: Str) -> Text {
  tab.texts(css("[aria-label='{title}'] li > *")).join(" ")
}

test "a recursive function's total has each sample once" {
  tab = open_with(capture)
  select_row(tab, 9)
  expect details_title(tab) == "walk"
  expect tab.texts(css(".costs dd")) == ["21.0%", "21 samples", "6.0%", "6 samples"]
  expect tab.is_visible("Place 2 of 3 has 14.0%.")
  expect neighbors(tab, "Called by") == "main 21.0%"
  expect neighbors(tab, "Time goes to") == "hash 15.0% Its own code 6.0%"
}

test "a function's costs and neighbors are those after the steps, whichever way up the tree is" {
  tab = open_with("m;w;f;g 3\nm;w;f;w;h 2\nm;f 1\nm 4")
  for title in ["Dissolve w", "Dissolve g"] { take_step(tab, title) }
  select_row(tab, 2)
  for direction in ["Callers first", "Upside down"] {
    tab.click(direction)
    expect tab.texts(css(".costs dd")) == ["60.0%", "6 samples", "40.0%", "4 samples"]
    expect neighbors(tab, "Called by") == "m 60.0%"
    expect neighbors(tab, "Time goes to") == "Its own code 40.0% h 20.0%"
  }
}

test "in a tie, the top of the tree and a function's own code come before any function" {
  tab = open_wide("f 2\nA;f;B 2")
  select_row(tab, 2)
  expect neighbors(tab, "Called by") == "Top of the tree 50.0% A 50.0%"
  expect neighbors(tab, "Time goes to") == "Its own code 50.0% B 50.0%"
}

test "a function's places can be gone through, even in closed branches" {
  tab = open_with(capture)
  select_row(tab, 7)
  expect neighbors(tab, "Called by") == "walk 15.0% draw 10.0% hit 5.0%"
  tab.click("Next place")
  expect selected_row(tab) == "hash 8.0% 8 8"
  tab.click("Previous place")
  tab.click("Previous place")
  expect selected_row(tab) == "hash 5.0% 5 0" and tab.is_visible("Place 4 of 4 has 5.0%.")
  tab.click(css("[aria-label='Called by'] button", text: "draw"))
  expect selected_row(tab) == "draw 24.0% 24 14" and tab.is_visible("It's in one place.")
}

test "hoisting gathers the function's places into one, which stays selected" {
  tab = open_with(capture)
  select_row(tab, 11)
  tab.double_click("Hoist hash")
  expect step_titles(tab) == ["Hoist hash"]
  expect rows(tab) == ["hash 30.0% 30 25", ".px!alloc 5.0% 5 5"]
  expect selected_row(tab) == "hash 30.0% 30 25"
  expect neighbors(tab, "Called by") == "Top of the tree 30.0%"
}

test "a function that's dissolved is no longer selected, until that's undone" {
  tab = open_with(capture)
  select_row(tab, 5)
  tab.click("Dissolve wrap")
  expect not tab.is_visible("Deselect") and selected_row(tab) == ""
  tab.click("Undo")
  expect selected_row(tab) == "wrap 24.0% 24 0"
  tab.click("Deselect")
  expect selected_row(tab) == ""
}

test "a long list of callers can be shown in full" {
  tab = open_with("f 9\na;f 1\nb;f 1\nc;f 1\nd;f 1\ne;f 1\ng;f 1\nh;f 1")
  select_row(tab, 1)
  expect tab.count(css("[aria-label='Called by'] li")) == 6
  tab.click("Show 2 more")
  expect tab.count(css("[aria-label='Called by'] li")) == 8
}

test "a joined function lists its captured names, and any other has no such list" {
  tab = open_with(templated)
  take_step(tab, "Trim names")
  select_row(tab, 5)
  expect details_title(tab) == "idle" and not tab.is_visible("Made from")

  select_row(tab, 3)
  expected = "Map<Mesh>::Find(int) const+0x4 30.0% Map<Light>::Find(int) const+0x4 20.0% "
    + "Map<Light>::Find(int) const+0x1c 10.0%"
  expect tab.is_visible("Made from") and neighbors(tab, "Made from") == expected
  take_step(tab, "Hoist Map::Find")
  expect neighbors(tab, "Made from") == expected
  tab.click("Upside down")
  expect neighbors(tab, "Made from") == expected
}

test "Made from follows the steps, and lists a single name that isn't the function's own" {
  tab = open_with("main;Walk<A>();Walk<B>();hash 6\nmain;Walk<B>() 4")
  take_step(tab, "Trim names")
  select_row(tab, 2)
  expect tab.texts(css(".costs dd")) == ["100.0%", "10 samples", "40.0%", "4 samples"]
  expect neighbors(tab, "Made from") == "Walk<A>() 60.0% Walk<B>() 40.0%"
  tab.click("Fold Walk")
  expect rows(tab) == ["main 100.0% 10 0", ".Walk 100.0% 10 4", "..hash 60.0% 6 6"]
  expect neighbors(tab, "Made from") == "Walk<A>() 60.0% Walk<B>() 40.0%"

  use_script(tab, "dissolve Walk<A>()\ntrim names\nfold Walk")
  expect neighbors(tab, "Made from") == "Walk<B>() 100.0%"
}

test "a merged function lists its own name among the others, and a library the call into it" {
  tab = open_with(allocators)
  take_step(tab, "merge *alloc* into Memory")
  select_row(tab, 2)
  expect tab.texts(css(".costs dd")) == ["80.0%", "8 samples", "80.0%", "8 samples"]
  expect neighbors(tab, "Made from") == "malloc 40.0% Pool::alloc 30.0% Memory 10.0%"

  tab.click("Undo")
  take_step(tab, "Collapse Pool::*")
  tab.click(css(".outline-row [title='Pool::*']"))
  expect neighbors(tab, "Made from") == "Pool::alloc 30.0%"
}

test "Made from comes last, so its long names don't push the callers out of view" {
  tab = open_page()
  tab.resize(1500, 950)
  tab.type("Capture", "Harbor, raw C++ names (example)")
  take_step(tab, "Trim names")
  tab.click("Functions")
  tab.click(css(".pick", text: "Core::Map::Find"))
  expect tab.texts(css(".details h3")) == ["Called by", "Time goes to", "Made from"]
  caller = tab.bounding_boxes(css("[aria-label='Called by'] li"))[0]
  expect caller.y >= 0.0 and caller.y + caller.height <= 950.0
}
