import test_tabs { wait }
import ../helpers { capture, open_with, reload, rows, step_titles, take_step, use_script }

with test_tabs

test "steps can be copied as text, and replaced by someone else's" {
  tab = open_with(capture)
  for title in ["Collapse px!*", "Fold all"] { take_step(tab, title) }
  tab.click("Fold all recursion")
  tab.click("Steps as text")
  tab.click("Copy")
  wait(100ms)
  expect tab.copied() == "collapse px!*\noff fold\n"

  tab.type("Script", "dissolve wrap\nmelt draw")
  expect tab.is_visible("Line 2 isn't a step.") and tab.is_disabled("Use these steps")
  tab.type("Script", "dissolve wrap\noff hoist draw")
  tab.click("Use these steps")
  expect step_titles(tab) == ["Dissolve wrap", "Hoist draw"] and not tab.is_checked("Hoist draw")
  tab.click("Undo")
  expect step_titles(tab) == ["Collapse px!*", "Fold all recursion"]
}

test "a teammate's steps can be used without the pointer" {
  tab = open_with(capture)
  tab.press_in("Steps as text", "enter")
  tab.type("Script", "dissolve wrap")
  for _ in 0..3 { tab.press("tab") }
  expect tab.is_focused("Use these steps")
  tab.press("enter")
  expect step_titles(tab) == ["Dissolve wrap"]
}

test "a script that's being written outlasts narrowing the window" {
  tab = open_with(capture)
  tab.click("Steps as text")
  tab.type("Script", "dissolve wrap")
  tab.resize(900, 1000)
  tab.click("Use these steps")
  expect step_titles(tab) == ["Dissolve wrap"]
}

test "Escape or a reload discards a script" {
  tab = open_with(capture)
  tab.click("Steps as text")
  for is_reloaded in [false, true] {
    tab.type("Script", "dissolve wrap")
    if is_reloaded { reload(tab) } else { tab.press("escape") }
    tab.click("Steps as text")
    expect tab.value("Script") == "" and step_titles(tab) == []
  }
}

test "a script that renames functions reads the same after a reload" {
  text = "off trim offsets\ntrim names\nmerge cast into * into Casts\n"
  tab = open_with("cast into int 3\ncast 1")
  use_script(tab, text)
  reload(tab)
  expect rows(tab) == ["Casts 75.0% 3 3", "cast 25.0% 1 1"]
  tab.click("Steps as text")
  expect tab.value("Script") == text
}
