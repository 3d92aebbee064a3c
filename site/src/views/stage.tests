import test_tabs
import ../helpers { capture, ledger_count, open_with, rows, take_step }

with test_tabs

test "upside down, the top rows are self times, and their callers are under them" {
  tab = open_with(capture)
  take_step(tab, "Fold walk")
  tab.click("Upside down")
  expect rows(tab)[..7] == [
    "idle 26.0% 26",
    "hash 25.0% 25",
    ".walk 15.0% 15",
    "..main 15.0% 15",
    ".draw 10.0% 10",
    "..wrap 10.0% 10",
    "...main 10.0% 10",
  ]
  expect ledger_count(tab, "In the tree") == "97"
  tab.click("Callers first")
  expect rows(tab)[0] == "main 70.0% 70 0"
}

test "the page says so when no sample is left" {
  tab = open_with("a 1")
  take_step(tab, "Exclude a")
  expect tab.is_visible("Every sample is excluded")
  tab.click("Start with no steps")
  expect rows(tab) == ["a 100.0% 1 1"]
}
