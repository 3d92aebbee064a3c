import test_tabs
import ../helpers { capture, details_title, open_with, rows, select_row, step_titles }

with test_tabs

test "the tree can be reshaped without the pointer" {
  tab = open_with("m;w;a;f 3\nm;w;b;f 1")
  tab.focus("Call tree")
  tab.press("down")
  expect details_title(tab) == "w"
  tab.press("d")
  expect step_titles(tab) == ["Dissolve w"]
  tab.press("end")
  tab.press("h")
  expect rows(tab) == ["f 100.0% 4 4"]
  tab.press("ctrl+z")
  tab.press("u")
  expect rows(tab)[..2] == ["f 100.0% 4", ".a 75.0% 3"]
  tab.press("escape")
  expect details_title(tab) == "Worth a look"
}

test "keys go through a function's places, and redo a step" {
  tab = open_with(capture)
  select_row(tab, 7)
  tab.press("n")
  expect tab.is_visible("Place 2 of 4 has 8.0%.")
  tab.press("p")
  expect tab.is_visible("Place 1 of 4 has 10.0%.")
  tab.press("x")
  tab.press("ctrl+z")
  expect step_titles(tab) == []
  tab.press("ctrl+shift+z")
  expect step_titles(tab) == ["Exclude hash"]
}

test "typing in a field takes no steps" {
  tab = open_with(capture)
  select_row(tab, 5)
  tab.press("/")
  expect tab.is_focused("Add a step")
  tab.press("d")
  expect step_titles(tab) == []
}

test "the key for Collapse gathers a namespace that has MSVC's backtick in it" {
  tab = open_with("main;physx::Scene::simulate;physx::`anonymous namespace'::solve;physx::dot 10")
  select_row(tab, 3)
  tab.press("c")
  expect step_titles(tab) == ["Collapse physx::*"]
  expect rows(tab) == ["main 100.0% 10 0", ".physx::* 100.0% 10 10"]
}
